// Why a question still follows from its decisions after a support, or after a ruling.
part of revisions

// Nothing has happened to this part, but for the undoing that `undone` allowed for.
pub proof fn carries_over(
  before: State,
  after: State,
  id: QuestionId,
  was: Question,
  question: Question,
  part: Part,
  undone: Set<ProposalId>,
  left: Set<ProposalId>,
) {
  require follows_decisions(before, id, was, part, undone), is_same_in(part, question, was)
  require every other: ProposalId {
    sets(after, other, id, part) == sets(before, other, id, part)
      and stands(after, other, id, part, left) == stands(before, other, id, part, undone)
      and (not sets(before, other, id, part)
        or identical(after.proposals.row(other), before.proposals.row(other)))
  }

  claim follows_decisions(after, id, question, part, left)
}

// Just this proposal has changed, and its question has if it's now decided.
pub spec fn is_support(before: State, after: State, id: ProposalId) -> Bool {
  identical(after.judgments, before.judgments)
    and after.proposals.differs_only_at(before.proposals, id)
    and before.proposals.row(id)?.decision is none
    and after.proposals.row(id) is some(proposal)
    and if proposal.decision is none {
      identical(after.questions, before.questions)
    } else {
      after.questions.differs_only_at(before.questions, proposal.question)
        and before.questions.row(proposal.question) is some(was)
        and after.questions.row(proposal.question) is some(question)
        and proposal.revision == was.revision
        and question.revision > was.revision
        and every part: Part {
          if names(proposal.action, part) {
            is_as_set_by(question, part, proposal.action)
          } else {
            is_same_in(part, question, was)
          }
        }
    }
}

pub proof fn still_follow_after_support(before: State, after: State, supported: ProposalId) {
  require is_support(before, after, supported), all_follow_decisions(before)

  claim all_follow_decisions(after)

  prove every id: QuestionId {
    every part: Part {
      after.questions.row(id) is not some(question)
        or follows_decisions(after, id, question, part, Set())
    }
  } by {
    if before.questions.row(id) is some(was) and after.questions.row(id) is some(question) {
      if sets(after, supported, id, part) {
        prove follows_last(after, id, question, part, Set(), supported)
      } else {
        carries_over(before, after, id, was, question, part, Set(), Set())
      }
    }
  }
}

// These decisions have been judged, and the questions of those that were undone are without them.
pub spec fn is_ruling(before: State, after: State, undone: Set<ProposalId>) -> Bool {
  identical(after.proposals, before.proposals)
    and (every id: ProposalId {
      (after.judgments.row(id)?.verdict == :undo)
          == (undone.has(id) or before.judgments.row(id)?.verdict == :undo)
        and (after.judgments.row(id) is none
          or before.judgments.row(id) is not none
          or before.proposals.row(id)?.decision is not none)
    })
    and every id: QuestionId {
      if any decision in undone { before.proposals.row(decision)?.question == id } {
        before.questions.row(id) is some(was)
          and after.questions.row(id) is some(question)
          and question.revision > was.revision
          and every part: Part { follows_decisions(before, id, question, part, undone) }
      } else {
        identical(after.questions.row(id), before.questions.row(id))
      }
    }
}

pub proof fn still_follow_after_ruling(before: State, after: State, undone: Set<ProposalId>) {
  require is_ruling(before, after, undone), all_follow_decisions(before)

  claim all_follow_decisions(after)

  prove every id: QuestionId {
    every part: Part {
      after.questions.row(id) is not some(question)
        or follows_decisions(after, id, question, part, Set())
    }
  } by {
    if after.questions.row(id) is some(question) {
      if any decision in undone { before.proposals.row(decision)?.question == id } {
        carries_over(before, after, id, question, question, part, undone, Set())
      } else {
        carries_over(before, after, id, question, question, part, Set(), Set())
      }
    }
  }
}
