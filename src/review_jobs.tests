import ./corrections { Order }
import ./topics { Topic }

test "a review isn't finished until its last batch, and each earlier one schedules the next" {
  var state = State {}, tx = saved_state.fake_tx("", Moment.epoch())
  for name in ["甲", "乙"] {
    topics.add(edit state.topics, name, Topic { name, parent: none })
  }

  order = Order { id: "merge", moderator: "admin", reason: "同义", now: Moment.epoch() }
  corrections.merge_topics(edit state, order, "甲", "乙")

  last: ProposalId? = each(none, some("proposal"))
  save(
    edit state,
    edit tx,
    Position { correction: "merge", after: none },
    Batch { findings: [], last },
  )
  expect corrections.stored(state, "merge").is_reviewed == (last is none)
  expect Reviews {}.first_for(tx, "community")?.value.after == last
}
