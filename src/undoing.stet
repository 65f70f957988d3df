// Works out what a question is without some of its decisions. Replaying the others would leave each
// part as the last of them set it, so this reads just that one.
part proofs/undos

import error
import ./parts { Part }
import ./proposals { Action, Edit, Proposal, ProposalId }
import ./questions { Question, QuestionId }
import ./replay
import ./rulings
import ./state { State }

fn questions_of(state: State, decisions: Set<ProposalId>) -> Set<QuestionId> {
  claim every id: QuestionId { result.has(id) == touches(state, decisions, id) }
  claim every decision in decisions { state.proposals.row(decision) is not none }

  var found = Set<QuestionId>()
  for decision in decisions { found.add(proposals.stored(state, decision).question) }
  found
}

pub fn carry_out(edit state: State, undone: Set<ProposalId>) {
  claim identical(state, State { ..old state, questions: state.questions })
  claim if succeeds { has_undone(old state, state, undone) }

  touched = questions_of(state, undone)
  for id in touched {
    invariant every other: QuestionId {
      is_carried_out(old state, state, other, undone, touched.has(other) and not _rest.has(other))
    }

    var question = without(state, id, undone)
    spec replayed = question
    question.revision += 1
    prove every part: Part { replay.is_replayed(old state, id, question, part, undone) } by {
      replay.carries_over(state, old state, id, replayed, question, part, undone, undone)
    }

    state.questions.put(id, question)
  }
}

// This leaves out the decisions that earlier rulings undid too.
pub fn without(state: State, id: QuestionId, undone: Set<ProposalId>) -> Question {
  claim if succeeds {
    state.questions.row(id) is some(was)
      and (result.author, result.asked_at, result.revision)
        == (was.author, was.asked_at, was.revision)
      and result.posted_size() == was.posted_size()
  }

  claim if succeeds {
    every part: Part { replay.is_replayed(state, id, result, part, undone) }
  }

  claim if succeeds {
    state.questions.row(id) is some(was) and every part: Part {
      part is :is_closed
        or not replay.is_untouched(state, id, part)
        or replay.is_same_in(part, result, was)
    }
  }

  var question = questions.stored(state, id)

  // One that was edited before there was a quota would otherwise count by its new text.
  question.size_before_edits = question.posted_size()
  if source(state, id, :title, undone) is some(:revise(change)) {
    question.title = change.title else fail text_lost()
  }

  if source(state, id, :body, undone) is some(:revise(change)) {
    question.body = change.body else fail text_lost()
  }

  if source(state, id, :tags, undone) is some(:revise(change)) {
    question.tags = change.tags else panic("tags are never lost")
  }

  question.is_closed = source(state, id, :is_closed, undone) is some(:close)
  question
}

fn text_lost() -> error.Error {
  error.conflict("the text that was asked was overwritten before it was kept", code: "text_lost")
}

// Returns an action that would put this part right, or none if no decision has ever set it.
fn source(state: State, id: QuestionId, part: Part, undone: Set<ProposalId>) -> Action? {
  claim (result is none) == replay.is_untouched(state, id, part)
  claim every question: Question {
    if (if result is some(action) {
      replay.is_as_set_by(question, part, action)
    } else {
      part is not :is_closed or not question.is_closed
    }) {
      replay.is_replayed(state, id, question, part, undone)
    }
  }

  claim if result is some(action) { part is :is_closed or action is :revise(_) }

  decisions = parts.all_setting(state, id, part)
  if decisions.last_where(it => not undone.has(it) and not rulings.is_undone(state, it))
      is some(last) {
    return proposals.stored(state, last).action
  }

  reversal(proposals.stored(state, try decisions.first()))
}

// This is as the question was asked, in the parts that `first` was the first to set.
fn reversal(first: Proposal) -> Action {
  :revise(Edit {
    title: first.decision?.asked_title,
    body: first.decision?.asked_body,
    tags: first.tags,
  })
}
