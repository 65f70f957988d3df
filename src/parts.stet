// Looks up which decisions have set each part of a question.
import server/store
import ./proposals { Proposal, ProposalId }
import ./questions { QuestionId }
import ./revisions { revision_of }
import ./state { State }

// The parts of a question that a decision can set.
pub type Part = title | body | tags | is_closed

// Each index is by question, and then by revision.
type Walk = store.Iter<ProposalId, Proposal, store.InMemory, store.ByIndex<(QuestionId, Int)>>

inline fn walk_setting(state: State, question: QuestionId, part: Part) -> Walk {
  match part {
    :title => state.proposals.all_by(it => it.titles).under(question)
    :body => state.proposals.all_by(it => it.bodies).under(question)
    :tags => state.proposals.all_by(it => it.tags).under(question)
    :is_closed => state.proposals.all_by(it => it.closings).under(question)
  }
}

// Returns the decisions that set this part of a question, in the order in which they were decided.
pub fn all_setting(state: State, question: QuestionId, part: Part) -> List<ProposalId> {
  claim every id: ProposalId { result.has(id) == revisions.sets(state, id, question, part) }
  claim every j in 0..result.size {
    every i in 0..j {
      revision_of(state, result[i]) <= revision_of(state, result[j])
    }
  }

  walk_setting(state, question, part).keys()
}

pub fn first_to_set(state: State, question: QuestionId, part: Part) -> ProposalId? {
  claim if result is some(id) {
    revisions.sets(state, id, question, part)
  } else {
    every id: ProposalId { not revisions.sets(state, id, question, part) }
  }

  claim every other: ProposalId {
    if result is some(id) and revisions.sets(state, other, question, part) {
      revision_of(state, id) <= revision_of(state, other)
    }
  }

  walk_setting(state, question, part).limit(1).keys().first()
}
