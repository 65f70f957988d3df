// What an undo does to the table of questions.
part of undoing

spec fn touches(state: State, undone: Set<ProposalId>, id: QuestionId) -> Bool {
  any decision in undone { state.proposals.row(decision)?.question == id }
}

spec fn is_carried_out(
  before: State,
  after: State,
  id: QuestionId,
  undone: Set<ProposalId>,
  is_done: Bool,
) -> Bool {
  if not is_done {
    return identical(after.questions.row(id), before.questions.row(id))
  }

  before.questions.row(id) is some(was)
    and after.questions.row(id) is some(question)
    and question.revision - 1 == was.revision
    and (question.author, question.asked_at) == (was.author, was.asked_at)
    and question.posted_size() == was.posted_size()
    and every part: Part {
      revisions.follows_decisions(before, id, question, part, undone)
        and (part is :is_closed
          or not revisions.is_untouched(before, id, part)
          or revisions.is_same_in(part, question, was))
    }
}

pub spec fn has_undone(before: State, after: State, undone: Set<ProposalId>) -> Bool {
  every id: QuestionId {
    is_carried_out(before, after, id, undone, touches(before, undone, id))
  }
}
