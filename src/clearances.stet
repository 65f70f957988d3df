// Moderators' records of the groups that they've checked and found honest. A clearance takes no
// stamp, since it's no part of the history that scores and reviews replay.
import error
import server/store
import ./access { MemberId }
import ./proposals { Reason }
import ./rings
import ./rings/certain_rings
import ./rings/definitions { has_certain_ring, has_every_certain_ring }
import ./rings/ties { Ties }
import ./state { State }

pub type ClearanceId = Text

pub data Clearance { moderator: MemberId, members: Set<MemberId>, reason: Reason, made_at: Moment }

pub data ClearanceIndexes { member: store.Index<MemberId> }

pub ClearanceIndexes is store.Indexes<ClearanceId, Clearance> {
  fn add_keys(edit self, _id: ClearanceId, clearance: Clearance) {
    claim every member: MemberId {
      @member.has(member) == ((old @member).has(member) or clearance.members.has(member))
    }

    for member in clearance.members { @member.add(member) }
  }
}

pub fn make(edit state: State, id: ClearanceId, clearance: Clearance) {
  if clearance.members.has(clearance.moderator) {
    fail error.forbidden("you can't clear a group that you're in", code: "own_group")
  }

  state.clearances.insert(id, clearance)
}

pub fn withdraw(edit state: State, id: ClearanceId) {
  if not state.clearances.has(id) { fail error.not_found() }
  state.clearances.remove(id)
}

// Whether one clearance has every member of the group. Two don't add up.
spec fn is_in_one_clearance(state: State, group: [MemberId]) -> Bool {
  any id: ClearanceId {
    state.clearances.row(id) is some(clearance)
      and every member in group { clearance.members.has(member) }
  }
}

fn is_cleared(state: State, group: [MemberId]) -> Bool {
  require not group.is_empty()

  claim result == is_in_one_clearance(state, group)

  candidates = state.clearances.all_with_key(it => it.member, group[0]).keys()
  candidates.any(id => {
    state.clearances.read(id, it => group.all(member => it.members.has(member))) == true
  })
}

// The flagged groups that moderators are shown.
pub fn rings_to_show(state: State, ties: Ties) -> List<List<MemberId>> {
  claim every group: List<MemberId> {
    result.has(group)
      == (rings.find(ties).has(group)
        and (not is_in_one_clearance(state, group) or has_certain_ring(ties, group)))
  }

  // No clearance hides a ring that's certain to be flagged.
  claim has_every_certain_ring(result, ties)

  rings.find(ties)
    .filter(group => not is_cleared(state, group) or certain_rings.any_within(ties, group))
}
