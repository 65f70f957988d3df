// Says what a question has to be, in terms of the saved decisions and judgments. Only claims use
// this. Applying decisions in order leaves each part as the last one to name it set it.
import ./proposals { Action, Part, Proposal, ProposalId }
import ./questions { Question, QuestionId, Tags }
import ./state { State }

pub spec fn names(action: Action, part: Part) -> Bool {
  match part {
    :title => action is :revise(change) and change.title is not none
    :body => action is :revise(change) and change.body is not none
    :tags => action is :revise(change) and change.tags is not none
    :is_closed => action is :close | :reopen
  }
}

// Whether this is one of the question's decisions, and names that part.
pub spec fn sets(state: State, id: ProposalId, question: QuestionId, part: Part) -> Bool {
  state.proposals.row(id) is some(proposal)
    and proposal.question == question
    and proposal.decision is not none
    and names(proposal.action, part)
}

pub spec fn revision_of(state: State, id: ProposalId) -> Int {
  state.proposals.row(id)?.revision else 0
}
