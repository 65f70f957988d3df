// Who may make or withdraw a clearance, and what that has to leave alone.
import server/saved_state { Tx }
import /src/access
import /src/state { State }

pub fn enforce(before: State, after: State, edit tx: Tx) {
  var kept = tx.keeps_rule(
    "a clearance is made by a moderator who isn't in it, and is never edited",
    after.clearances.all_changes(before.clearances, (_, old_clearance, new_clearance) => {
      clearance = new_clearance else return true
      old_clearance is none
        and access.is_by_moderator(tx)
        and clearance.moderator == tx.user_id
        and not clearance.members.has(tx.user_id)
    }),
  )
  proved require kept

  kept = tx.keeps_rule(
    "only a moderator withdraws a clearance",
    after.clearances.all_old_rows(before.clearances, _ => access.is_by_moderator(tx)),
  )
  proved require kept

  kept = tx.keeps_rule(
    "a clearance changes no score, privilege or decision",
    after.clearances.all_changes(before.clearances, (_, _, _) => {
      after.latest == before.latest
        and after.votes.all_changes(before.votes, (_, _, _) => false)
        and after.topics.all_changes(before.topics, (_, _, _) => false)
        and after.questions.all_changes(before.questions, (_, _, _) => false)
        and after.proposals.all_changes(before.proposals, (_, _, _) => false)
        and after.findings.all_changes(before.findings, (_, _, _) => false)
        and after.rulings.all_changes(before.rulings, (_, _, _) => false)
    }),
  )
  proved require kept
}
