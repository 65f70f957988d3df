// How a question may change once it has been asked.
import server/saved_state { Tx }
import ./proposal_rules { has_true_subjects }
import /src/proposals { Action }
import /src/questions { Question }
import /src/revisions
import /src/state { State }

pub fn enforce(before: State, after: State, edit tx: Tx) {
  var kept = tx.keeps_rule(
    "a question changes only by a decision that has its quorum, or an undo",
    is_by_decision(before, after) or is_by_undo(before, after),
  )
  proved require kept

  kept = tx.keeps_rule(
    "a decision does just what was proposed",
    after.proposals.all_changes(before.proposals, (_, _, new_proposal) => {
      proposal = new_proposal else return true
      proposal.decision is none
        or before.questions.get(proposal.question) is some(was)
          and was.revision == proposal.revision
          and after.questions.get(proposal.question) is some(question)
          and is_outcome(question, was, proposal.action)
    }),
  )
  proved require kept

  // These would take too long to check at each change, so they're only proved.
  if not tx.skips_proof {
    proved require if revisions.all_follow_decisions(before) {
      revisions.all_follow_decisions(after)
    }

    proved require if revisions.all_follow_decisions(before) and has_true_subjects(before) {
      revisions.keeps_what_was_asked(before, after)
    }
  }
}

pub proof fn starts_out_sound() { claim revisions.all_follow_decisions(State {}) }

fn is_by_decision(before: State, after: State) -> Bool {
  after.questions.all_changes(before.questions, (id, old_question, new_question) => {
    revision = old_question?.revision else return true
    (_, proposal) = after.proposals.find(it => it.decided, (id, revision)) else return false
    new_question?.revision == revision + 1
      and proposal.decision is some(decision)
      and proposal.is_carried_by(decision.qualified)
  })
}

fn is_by_undo(before: State, after: State) -> Bool {
  after.rulings.size() > before.rulings.size()
    and after.rulings.all_changes(before.rulings, (_, _, new_ruling) => {
      ruling = new_ruling else return false
      after.questions.all_changes(before.questions, (id, _, _) => {
        ruling.verdict is :undo
          and ruling.decisions.any(
            decision => after.proposals.read(decision, it => it.question) == id
          )
      })
    })
}

// This says again what `deciding.carry_out` does, so that a slip there can't pass the rule.
fn is_outcome(question: Question, was: Question, action: Action) -> Bool {
  expected = match action {
    :revise(change) => Question {
      ..was,
      title: change.title else was.title,
      body: change.body else was.body,
      tags: change.tags else was.tags,
      size_before_edits: was.posted_size(),
    }
    :close => Question { ..was, is_closed: true }
    :reopen => Question { ..was, is_closed: false }
  }

  question.revision - 1 == was.revision
    and Question { ..question, revision: was.revision } == expected
}
