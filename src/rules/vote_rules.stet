// Who may cast a vote, and who may strike one.
import server/saved_state { Tx }
import /src/access
import /src/state { State }
import /src/votes { Vote }

const max_votes_per_member = 200_000

pub fn enforce(before: State, after: State, edit tx: Tx) {
  var kept = tx.keeps_rule(
    "a vote is the voter's own, and is for someone else",
    after.votes.all_changes(before.votes, ((author, _), old_vote, new_vote) => {
      old_vote is not none
        or new_vote is some(vote) and vote.voter == tx.user_id and vote.voter != author
    }),
  )
  proved require kept

  kept = tx.keeps_rule(
    "a vote goes to the answer's author, in the question's tags",
    after.votes.all_changes(before.votes, ((author, _), old_vote, new_vote) => {
      if old_vote is not none { return true }
      vote = new_vote else return true
      answer = after.answers.get(vote.answer) else return false
      answer.author == author and after.questions.get(answer.question)?.tags == vote.tags
    }),
  )
  proved require kept

  kept = tx.keeps_rule(
    "nobody votes twice on one answer",
    after.votes.all_changes(before.votes, (_, old_vote, new_vote) => {
      if old_vote is not none { return true }
      vote = new_vote else return true
      after.votes.count_by(it => it.ballot, (vote.voter, vote.answer)) == 1
    }),
  )
  proved require kept

  kept = tx.keeps_rule(
    "a vote changes only once, when a moderator strikes it",
    after.votes.all_changes(before.votes, (_, old_vote, new_vote) => {
      standing = old_vote else return true
      access.is_by_moderator(tx)
        and new_vote is some(vote)
        and Vote { ..vote, strike: none } == standing
    }),
  )
  proved require kept

  kept = tx.keeps_rule(
    "nobody strikes a down vote on their own answer",
    after.votes.all_changes(before.votes, ((author, _), old_vote, _) => {
      author != tx.user_id or old_vote?.direction != :down
    }),
  )
  proved require kept

  tx.guard_rule(
    "a member's votes are within the quota",
    after.votes.count_by(it => it.voter, tx.user_id) <= max_votes_per_member,
    message: "You have voted too much.",
  )
}
