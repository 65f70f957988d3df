// Who may rule on a decision, when, and what that may change.
import server/saved_state { Tx }
import /src/access
import /src/review
import /src/rulings { Judgment }
import /src/state { State }

pub fn enforce(before: State, after: State, edit tx: Tx) {
  var kept = tx.keeps_rule(
    "a ruling is final",
    after.rulings.all_old_rows(before.rulings, _ => false)
      and after.judgments.all_old_rows(before.judgments, _ => false),
  )
  proved require kept

  kept = tx.keeps_rule(
    "a ruling judges just the decisions that it names",
    after.rulings.all_changes(before.rulings, (id, _, new_ruling) => {
      ruling = new_ruling else return true
      judgment = Judgment { ruling: id, verdict: ruling.verdict }
      ruling.decisions.all(decision => after.judgments.get(decision) == judgment)
    })
      and after.judgments.all_changes(before.judgments, (decision, _, new_judgment) => {
        id = new_judgment?.ruling else return true
        not before.rulings.has(id)
          and after.rulings.read(id, it => it.decisions.has(decision)) == true
      }),
  )
  proved require kept

  kept = tx.keeps_rule(
    "a decision is ruled on only while it lacks support",
    after.judgments.all_changes(before.judgments, (decision, _, _) => {
      before.corrections.count_by(it => it.is_reviewed, false) == 0
        and review.shortfall(before, decision) is not none
    }),
  )
  proved require kept

  kept = tx.keeps_rule(
    "a ruling is by a moderator who had no part in its decisions",
    after.rulings.all_new_values(before.rulings, it => it.moderator, id => id == tx.user_id)
      and after.judgments.all_changes(before.judgments, (decision, _, _) => {
        proposal = before.proposals.get(decision) else return false
        access.is_by_moderator(tx)
          and not proposal.supporters.has(tx.user_id)
          and before.questions.read(proposal.question, it => it.author != tx.user_id) == true
      }),
  )
  proved require kept

  kept = tx.keeps_rule(
    "an undo makes proposals lapse, and changes nobody's quota",
    after.judgments.all_changes(before.judgments, (decision, _, judgment) => {
      if judgment?.verdict != :undo { return true }
      id = before.proposals.read(decision, it => it.question) else return false
      was = before.questions.get(id) else return false
      question = after.questions.get(id) else return false
      question.revision - 1 == was.revision
        and (question.author, question.asked_at) == (was.author, was.asked_at)
        and question.posted_size() == was.posted_size()
    }),
  )
  proved require kept

  // Scores and privileges are worked out from the votes, the topics and the latest stamp.
  kept = tx.keeps_rule(
    "a ruling changes no score, privilege or finding",
    after.rulings.all_changes(before.rulings, (_, _, _) => {
      after.latest == before.latest
        and after.votes.all_changes(before.votes, (_, _, _) => false)
        and after.topics.all_changes(before.topics, (_, _, _) => false)
        and after.findings.all_changes(before.findings, (_, _, _) => false)
    }),
  )
  proved require kept
}
