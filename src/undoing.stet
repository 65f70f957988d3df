// Works out what a question is without some of its decisions. Replaying the others would leave each
// part as the last of them set it, so this only looks for that one, however many came before.
import error
import ./proposals { Action, Edit, Part, Proposal, ProposalId }
import ./questions { Question, QuestionId }
import ./rulings
import ./state { State }

spec fn touches(state: State, undone: Set<ProposalId>, id: QuestionId) -> Bool {
  any decision in undone { state.proposals.row(decision)?.question == id }
}

spec fn is_carried_out(before: State, after: State, id: QuestionId, is_done: Bool) -> Bool {
  if not is_done {
    return identical(after.questions.row(id), before.questions.row(id))
  }

  before.questions.row(id) is some(was)
    and after.questions.row(id) is some(question)
    and question.revision - 1 == was.revision
    and (question.author, question.asked_at) == (was.author, was.asked_at)
    and question.posted_size() == was.posted_size()
}

fn questions_of(state: State, decisions: Set<ProposalId>) -> Set<QuestionId> {
  claim every id: QuestionId { result.has(id) == touches(state, decisions, id) }
  claim every decision in decisions { state.proposals.row(decision) is not none }

  var found = Set<QuestionId>()
  for decision in decisions { found.add(proposals.stored(state, decision).question) }
  found
}

pub fn carry_out(edit state: State, undone: Set<ProposalId>) {
  claim identical(state, State { ..old state, questions: state.questions })
  claim if succeeds {
    every id: QuestionId {
      is_carried_out(old state, state, id, touches(state, undone, id))
    }
  }

  touched = questions_of(state, undone)
  for id in touched {
    invariant identical(state, State { ..old state, questions: state.questions })
    invariant every other: QuestionId {
      is_carried_out(old state, state, other, touched.has(other) and not _rest.has(other))
    }

    var question = without(state, id, undone)
    question.revision += 1
    state.questions.put(id, question)
  }
}

// This leaves out the decisions that earlier rulings undid too.
pub fn without(state: State, id: QuestionId, undone: Set<ProposalId>) -> Question {
  claim if succeeds {
    state.questions.row(id) is some(was)
      and (result.author, result.asked_at, result.revision)
        == (was.author, was.asked_at, was.revision)
      and result.posted_size() == was.posted_size()
  }

  var question = questions.stored(state, id)

  // One that was edited before there was a quota would otherwise count by its new text.
  question.size_before_edits = question.posted_size()
  if source(state, id, :title, undone) is some(:revise(change)) {
    question.title = change.title else fail text_lost()
  }

  if source(state, id, :body, undone) is some(:revise(change)) {
    question.body = change.body else fail text_lost()
  }

  if source(state, id, :tags, undone) is some(:revise(change)) {
    question.tags = change.tags else panic("tags are never lost")
  }

  question.is_closed = source(state, id, :is_closed, undone) is some(:close)
  question
}

fn text_lost() -> error.Error {
  error.conflict("the text that was asked was overwritten before it was kept", code: "text_lost")
}

// Returns an action that would put this part right, or none if no decision has ever set it.
fn source(state: State, id: QuestionId, part: Part, undone: Set<ProposalId>) -> Action? {
  decisions = proposals.all_setting(state, id, part)
  if decisions.last_where(it => not undone.has(it) and not rulings.is_undone(state, it))
      is some(last) {
    return proposals.stored(state, last).action
  }

  reversal(proposals.stored(state, try decisions.first()))
}

// This is as the question was asked, in the parts that `first` was the first to set.
fn reversal(first: Proposal) -> Action {
  :revise(Edit {
    title: first.decision?.asked_title,
    body: first.decision?.asked_body,
    tags: first.tags,
  })
}
