// How the topic tree may change.
import server/saved_state { Tx }
import ./history_rules { is_new }
import /src/access
import /src/state { State }
import /src/topics

pub fn enforce(before: State, after: State, edit tx: Tx) {
  var kept = tx.keeps_rule(
    "only a moderator changes the topic tree",
    after.topics.all_changes(before.topics, (_, _, _) => access.is_by_moderator(tx)),
  )
  proved require kept

  kept = tx.keeps_rule(
    "a topic moves only by a merge, which is final",
    after.topics.all_changes(before.topics, (_, old_topic, new_topic) => {
      topic = new_topic else return false
      was = old_topic else return topic.merge is none
      topic.parent == was.parent
        and (topic.merge == was.merge
          or was.merge is none
            and topic.merge is some(merge)
            and is_new(merge.stamp, before, after))
    }),
  )
  proved require kept

  // This would take too long to check at each change, so it's only proved.
  if not tx.skips_proof {
    proved require if has_no_cycle(before) { has_no_cycle(after) }
  }
}

pub proof fn starts_out_sound() { claim has_no_cycle(State {}) }

spec fn has_no_cycle(state: State) -> Bool { topics.is_tree(state.topics, state.latest) }
