// Says what a question has to be, in terms of the saved decisions and judgments. Only claims use
// this. Applying decisions in order leaves each part as the last one to name it set it.
part proofs/steps

import ./parts { Part }
import ./proposals { Action, Proposal, ProposalId }
import ./questions { Question, QuestionId, Tags }
import ./state { State }

pub spec fn names(action: Action, part: Part) -> Bool {
  match part {
    :title => action is :revise(change) and change.title is not none
    :body => action is :revise(change) and change.body is not none
    :tags => action is :revise(change) and change.tags is not none
    :is_closed => action is :close | :reopen
  }
}

// Whether this is one of the question's decisions, and names that part.
pub spec fn sets(state: State, id: ProposalId, question: QuestionId, part: Part) -> Bool {
  state.proposals.row(id) is some(proposal)
    and proposal.question == question
    and proposal.decision is not none
    and names(proposal.action, part)
}

pub spec fn revision_of(state: State, id: ProposalId) -> Int {
  state.proposals.row(id)?.revision else 0
}

// `undone` has the decisions that are about to be undone, besides those that already are.
pub spec fn stands(
  state: State,
  id: ProposalId,
  question: QuestionId,
  part: Part,
  undone: Set<ProposalId>,
) -> Bool {
  sets(state, id, question, part)
    and not undone.has(id)
    and state.judgments.row(id)?.verdict != :undo
}

pub spec fn is_as_set_by(question: Question, part: Part, action: Action) -> Bool {
  match part {
    :title => action is :revise(change) and change.title == question.title
    :body => action is :revise(change) and change.body == question.body
    :tags => action is :revise(change) and change.tags == question.tags
    :is_closed => question.is_closed == (action is :close)
  }
}

// Whether this part is what the first decision to set it says was asked.
pub spec fn is_as_kept_by(question: Question, part: Part, first: Proposal) -> Bool {
  match part {
    :title => first.decision?.asked_title == question.title
    :body => first.decision?.asked_body == question.body
    :tags => first.tags == question.tags
    :is_closed => not question.is_closed
  }
}

pub spec fn follows_last(
  state: State,
  id: QuestionId,
  question: Question,
  part: Part,
  undone: Set<ProposalId>,
  last: ProposalId,
) -> Bool {
  stands(state, last, id, part, undone)
    and state.proposals.row(last) is some(proposal)
    and is_as_set_by(question, part, proposal.action)
    and every other: ProposalId {
      not stands(state, other, id, part, undone) or revision_of(state, other) <= proposal.revision
    }
}

pub spec fn is_first_to_set(state: State, first: ProposalId, id: QuestionId, part: Part) -> Bool {
  sets(state, first, id, part) and every other: ProposalId {
    not sets(state, other, id, part) or revision_of(state, first) <= revision_of(state, other)
  }
}

pub spec fn follows_first(
  state: State,
  id: QuestionId,
  question: Question,
  part: Part,
  first: ProposalId,
) -> Bool {
  sets(state, first, id, part)
    and state.proposals.row(first) is some(proposal)
    and is_as_kept_by(question, part, proposal)
    and every other: ProposalId {
      not sets(state, other, id, part) or proposal.revision <= revision_of(state, other)
    }
}

pub spec fn is_untouched(state: State, id: QuestionId, part: Part) -> Bool {
  every other: ProposalId { not sets(state, other, id, part) }
}

// `keeps_what_was_asked` says that these are the tags that the question was first saved with.
pub spec fn was_asked_with(state: State, id: QuestionId, tags: Tags) -> Bool {
  is_untouched(state, id, :tags) and state.questions.row(id)?.tags == tags
    or any first: ProposalId {
      is_first_to_set(state, first, id, :tags) and state.proposals.row(first)?.tags == tags
    }
}

// The part is as the last decision that stands set it, or as it was asked if none does.
pub spec fn follows_decisions(
  state: State,
  id: QuestionId,
  question: Question,
  part: Part,
  undone: Set<ProposalId>,
) -> Bool {
  opaque

  (any last: ProposalId { follows_last(state, id, question, part, undone, last) })
    or (every other: ProposalId { not stands(state, other, id, part, undone) }) and match part {
      :is_closed => not question.is_closed
      else => is_untouched(state, id, part)
        or any first: ProposalId { follows_first(state, id, question, part, first) }
    }
}

pub spec fn is_same_in(part: Part, one: Question, other: Question) -> Bool {
  match part {
    :title => one.title == other.title
    :body => one.body == other.body
    :tags => one.tags == other.tags
    :is_closed => one.is_closed == other.is_closed
  }
}

// Revisions put the decisions in order, and only decisions are judged.
pub spec fn is_in_order(state: State) -> Bool {
  every id: ProposalId {
    if state.proposals.row(id) is some(proposal) and proposal.decision is not none {
      state.questions.row(proposal.question) is some(question)
        and proposal.revision < question.revision
    } else {
      state.judgments.row(id) is none
    }
  }
}

pub spec fn all_follow_decisions(state: State) -> Bool {
  is_in_order(state) and every id: QuestionId {
    every part: Part {
      state.questions.row(id) is not some(question)
        or follows_decisions(state, id, question, part, Set())
    }
  }
}

// A part stays as it was asked until a decision sets it, and that decision keeps what it was.
pub spec fn keeps_what_was_asked(before: State, after: State) -> Bool {
  every id: QuestionId {
    every part: Part {
      if before.questions.row(id) is some(was) and is_untouched(before, id, part) {
        after.questions.row(id) is some(question)
          and (not is_untouched(after, id, part) or is_same_in(part, question, was))
          and every first: ProposalId {
            not sets(after, first, id, part)
              or after.proposals.row(first) is some(proposal) and is_as_kept_by(was, part, proposal)
          }
      }
    }
  }
}
