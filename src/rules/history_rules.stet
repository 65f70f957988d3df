// How events get their places in the history.
import server/saved_state { Tx }
import /src/history { Stamp }
import /src/state { State }

pub fn enforce(before: State, after: State, edit tx: Tx) {
  // A review replays the history as it was at a stamp, so nothing may be added to the past.
  var kept = tx.keeps_rule(
    "nothing is backdated",
    before.latest <= after.latest
      and after.votes.all_changes(before.votes, ((_, cast), old_vote, new_vote) => {
        (old_vote is not none or is_new(cast, before, after))
          and (new_vote?.strike is not some(strike) or is_new(strike.stamp, before, after))
      })
      and after.proposals.all_changes(before.proposals, (_, _, proposal) => {
        proposal?.decision is not some(decision) or is_new(decision.stamp, before, after)
      })
      and after.corrections.all_new_values(
        before.corrections,
        it => it.stamp,
        stamp => is_new(stamp, before, after),
      ),
  )
  proved require kept

  // Otherwise supporters would be judged by votes that have since faded.
  kept = tx.keeps_rule(
    "an event is dated by the clock",
    after.latest == before.latest or after.latest.day == before.latest.next(tx.now).day,
  )
  proved require kept
}

// Whether a stamp was given out by the change from `before` to `after`.
internal fn is_new(stamp: Stamp, before: State, after: State) -> Bool {
  before.latest < stamp <= after.latest
}
