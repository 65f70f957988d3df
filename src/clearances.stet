// Moderators' records of the groups that they've checked and found honest. A clearance takes no
// stamp, since it's no part of the history that scores and reviews replay.
import error
import ./access { MemberId }
import ./proposals { Reason }
import ./state { State }

pub type ClearanceId = Text

pub data Clearance { moderator: MemberId, members: Set<MemberId>, reason: Reason, made_at: Moment }

pub fn make(edit state: State, id: ClearanceId, clearance: Clearance) {
  if clearance.members.has(clearance.moderator) {
    fail error.forbidden("you can't clear a group that you're in", code: "own_group")
  }

  state.clearances.insert(id, clearance)
}

pub fn withdraw(edit state: State, id: ClearanceId) {
  if not state.clearances.has(id) { fail error.not_found() }
  state.clearances.remove(id)
}
