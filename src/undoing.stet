// Works out what a question is without some of its decisions. Applying the others in order would
// leave each part as the last of them set it, so this reads just that one.
part proofs/undos

import ./as_asked
import ./parts { Part }
import ./proposals { Action, Proposal, ProposalId }
import ./questions { Question, QuestionId }
import ./revisions
import ./rulings
import ./state { State }

fn questions_of(state: State, decisions: Set<ProposalId>) -> Set<QuestionId> {
  claim every id: QuestionId { result.has(id) == touches(state, decisions, id) }
  claim every decision in decisions { state.proposals.row(decision) is not none }

  var found = Set<QuestionId>()
  for decision in decisions { found.add(proposals.stored(state, decision).question) }
  found
}

pub fn carry_out(edit state: State, undone: Set<ProposalId>) {
  claim identical(state, State { ..old state, questions: state.questions })
  claim if succeeds { has_undone(old state, state, undone) }

  touched = questions_of(state, undone)
  for id in touched {
    invariant every other: QuestionId {
      is_carried_out(old state, state, other, undone, touched.has(other) and not _rest.has(other))
    }

    var question = without(state, id, undone)
    spec restored = question
    question.revision += 1
    prove every part: Part {
      revisions.follows_decisions(old state, id, question, part, undone)
    } by {
      revisions.carries_over(state, old state, id, restored, question, part, undone, undone)
    }

    state.questions.put(id, question)
  }
}

// This leaves out the decisions that earlier rulings undid too.
pub fn without(state: State, id: QuestionId, undone: Set<ProposalId>) -> Question {
  claim if succeeds {
    state.questions.row(id) is some(was)
      and (result.author, result.asked_at, result.revision)
        == (was.author, was.asked_at, was.revision)
      and result.posted_size() == was.posted_size()
  }

  claim if succeeds {
    every part: Part { revisions.follows_decisions(state, id, result, part, undone) }
  }

  claim if succeeds {
    state.questions.row(id) is some(was) and every part: Part {
      part is :is_closed
        or not revisions.is_untouched(state, id, part)
        or revisions.is_same_in(part, result, was)
    }
  }

  var question = questions.stored(state, id)

  // One that was edited before there was a quota would otherwise count by its new text.
  question.size_before_edits = question.posted_size()
  restore(edit question, :title, source(state, id, :title, undone))
  restore(edit question, :body, source(state, id, :body, undone))
  restore(edit question, :tags, source(state, id, :tags, undone))
  restore(edit question, :is_closed, source(state, id, :is_closed, undone))
  question
}

// Where a part comes from. It's set by the last decision that names it and stands. If all of those
// are undone, it's as the first of them kept it, and if there never was one, it's untouched.
type Source = set_by(Action) | kept_by(Proposal) | untouched

spec fn is_from(question: Question, part: Part, origin: Source) -> Bool {
  match origin {
    :set_by(action) => revisions.is_as_set_by(question, part, action)
    :kept_by(first) => revisions.is_as_kept_by(question, part, first)
    :untouched => part is not :is_closed or not question.is_closed
  }
}

fn source(state: State, id: QuestionId, part: Part, undone: Set<ProposalId>) -> Source {
  claim (result is :untouched) == revisions.is_untouched(state, id, part)
  claim result is not :set_by(action) or revisions.names(action, part)
  claim every question: Question {
    if is_from(question, part, result) {
      revisions.follows_decisions(state, id, question, part, undone)
    }
  }

  decisions = parts.all_setting(state, id, part)
  if decisions.last_where(it => not undone.has(it) and not rulings.is_undone(state, it))
      is some(last) {
    return :set_by(proposals.stored(state, last).action)
  }

  first = decisions.first() else return :untouched
  :kept_by(proposals.stored(state, first))
}

fn restore(edit question: Question, part: Part, origin: Source) {
  match origin {
    :set_by(:revise(change)) => {
      if part is :title and change.title is some(title) { question.title = title }
      if part is :body and change.body is some(body) { question.body = body }
      if part is :tags and change.tags is some(tags) { question.tags = tags }
    }
    :set_by(:close) => question.is_closed = true
    :set_by(:reopen) => question.is_closed = false
    :kept_by(first) => as_asked.restore(edit question, part, first)

    // The row still has it as it was asked, and every question is asked open.
    :untouched => if part is :is_closed { question.is_closed = false }
  }
}
