// What a question was asked with. An undo may bring that back, and its first tags always say who
// may support a proposal. A question's row has a part as it was asked only until a decision sets
// it. From then on it's kept by the first decision to do so:
// - The title and the body are that decision's `asked_title` and `asked_body`. Builds from before
//   rulings didn't save those, and then the text is lost.
// - The tags are its proposal's `tags`, since each proposal records those that its question had.
// - Whether it's closed needs no keeping, since every question is asked open.
//
// Each proposal also has `lost_tags`, which are the asked tags that its question no longer had.
// They could be worked out, but are saved so that a proposal from before they counted is judged as
// it was.
import error
import ./parts { Part, first_to_set }
import ./proposals { Decision, Edit, Proposal }
import ./questions { Question, QuestionId, Tags }
import ./revisions
import ./state { State }
import ./topics { TopicId }

fn tags(state: State, id: QuestionId, question: Question) -> Tags {
  proved require state.questions.row(id) == question

  claim revisions.was_asked_with(state, id, result)

  first = first_to_set(state, id, :tags) else return question.tags
  proposals.stored(state, first).tags
}

pub fn lost_tags(state: State, id: QuestionId, question: Question) -> List<TopicId> {
  proved require state.questions.row(id) == question

  tags(state, id, question).filter(tag => not question.tags.has(tag))
}

// Has a new decision keep the texts that its edit is the first to overwrite.
pub fn keep_texts(state: State, id: QuestionId, change: Edit, edit decision: Decision) {
  question = questions.stored(state, id)
  if change.title is not none and first_to_set(state, id, :title) is none {
    decision.asked_title = question.title
  }

  if change.body is not none and first_to_set(state, id, :body) is none {
    decision.asked_body = question.body
  }
}

// Puts a part back as it was asked, given the first decision that set it.
pub fn restore(edit question: Question, part: Part, first: Proposal) {
  match part {
    :title => question.title = first.decision?.asked_title else fail text_lost()
    :body => question.body = first.decision?.asked_body else fail text_lost()
    :tags => question.tags = first.tags
    :is_closed => question.is_closed = false
  }
}

fn text_lost() -> error.Error {
  error.conflict("the text that was asked was overwritten before it was kept", code: "text_lost")
}
