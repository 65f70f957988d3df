// Works out what a question is without some of its decisions. Replaying the others would leave each
// part as the last of them set it, so this only looks for that one, however many came before.
import error
import ./proposals { Action, Edit, Part, Proposal, ProposalId }
import ./questions { Question, QuestionId }
import ./rulings
import ./state { State }

pub fn carry_out(edit state: State, undone: Set<ProposalId>) {
  for id in Set.of(undone.map(decision => proposals.stored(state, decision).question)) {
    var question = without(state, id, undone)
    question.revision += 1
    state.questions.put(id, question)
  }
}

// This leaves out the decisions that earlier rulings undid too.
pub fn without(state: State, id: QuestionId, undone: Set<ProposalId>) -> Question {
  var question = questions.stored(state, id)

  // One that was edited before there was a quota would otherwise count by its new text.
  question.size_before_edits = question.posted_size()
  if source(state, id, :title, undone) is some(:revise(change)) {
    question.title = change.title else fail text_lost()
  }

  if source(state, id, :body, undone) is some(:revise(change)) {
    question.body = change.body else fail text_lost()
  }

  if source(state, id, :tags, undone) is some(:revise(change)) {
    question.tags = change.tags else panic("tags are never lost")
  }

  question.is_closed = last_standing(state, id, :is_closed, undone) is some(:close)
  question
}

fn text_lost() -> error.Error {
  error.conflict("the text that was asked was overwritten before it was kept", code: "text_lost")
}

// Returns an edit that would put this part right, or none if no decision has ever set it.
fn source(state: State, id: QuestionId, part: Part, undone: Set<ProposalId>) -> Action? {
  last_standing(state, id, part, undone) else reversal(try proposals.first_to_set(state, id, part))
}

fn last_standing(state: State, id: QuestionId, part: Part, undone: Set<ProposalId>) -> Action? {
  for row in state.proposals.all_by(it => it.setting).under((id, part.name)).reversed() {
    if undone.has(row.key()) or rulings.is_undone(state, row.key()) { continue }
    return row.value().action
  }

  none
}

// This is as the question was asked, in the parts that `first` was the first to set.
fn reversal(first: Proposal) -> Action {
  :revise(Edit {
    title: first.decision?.asked_title,
    body: first.decision?.asked_body,
    tags: first.tags,
  })
}
