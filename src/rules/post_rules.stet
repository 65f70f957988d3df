// Who may post, and how much.
import server/saved_state { Tx }
import /src/state { State }

const max_posts_per_member = 20_000
const max_bytes_per_member = 20_000_000

pub fn enforce(before: State, after: State, edit tx: Tx) {
  var kept = tx.keeps_rule(
    "nobody posts in another member's name",
    after.questions.all_new_values(before.questions, it => it.author, id => id == tx.user_id)
      and after.answers.all_new_values(before.answers, it => it.author, id => id == tx.user_id),
  )
  proved require kept

  tx.guard_rule(
    "a member's posts are within the quota",
    posts_by(after, tx.user_id) <= max_posts_per_member,
    message: "You have posted too much.",
  )

  // Saved data may have a member who's already over, and who can still do all but post.
  bytes = bytes_posted_by(after, tx.user_id)
  tx.guard_rule(
    "a member's text is within the quota",
    bytes <= max_bytes_per_member or bytes <= bytes_posted_by(before, tx.user_id),
    message: "You have posted too much.",
  )

  kept = tx.keeps_rule(
    "an answer keeps its author and its question",
    after.answers.all_changes(before.answers, (_, old_answer, new_answer) => {
      posted = old_answer else return true
      new_answer?.author == posted.author and new_answer?.question == posted.question
    }),
  )
  proved require kept
}

fn posts_by(state: State, member: Str) -> Int {
  state.questions.count_by(it => it.author, member)
    + state.answers.count_by(it => it.author, member)
    + state.proposals.count_by(it => it.proposer, member)
}

fn bytes_posted_by(state: State, member: Str) -> Int {
  state.questions.sum_by(it => it.author, member)
    + state.answers.sum_by(it => it.author, member)
    + state.proposals.sum_by(it => it.proposer, member)
}
