// Makes proposals and counts their support. One becomes a decision, and takes effect, as soon as
// enough of its supporters hold the privilege that it needs.
import error
import ./access { MemberId }
import ./as_asked
import ./edits
import ./history { Stamp }
import ./merit { are_the_qualified, is_qualified, subjects_of }
import ./proposals { Action, Decision, Edit, Proposal, ProposalId, Reason }
import ./questions { Question, QuestionId }
import ./reputation
import ./revisions
import ./state { State }

// The proposer is its first supporter, and so needs the privilege too.
pub fn propose(
  edit state: State,
  id: ProposalId,
  proposer: MemberId,
  question_id: QuestionId,
  action: Action,
  reason: Reason,
  now: Moment,
) {
  question = error.found(state.questions.get(question_id))
  state.proposals.insert(id, Proposal {
    question: question_id,
    revision: question.revision,
    tags: question.tags,
    proposer,
    action: effect_of(state, question, action),
    reason,
    supporters: Set(),
    decision: none,
    lost_tags: as_asked.lost_tags(state, question_id, question),
  })

  prove if revisions.all_follow_decisions(old state) { revisions.all_follow_decisions(state) } by {
    revisions.still_follow_after_support(old state, state, id)
  }

  support(edit state, id, proposer, now)
}

// Returns what the action would do to the question, and refuses one that would do nothing.
fn effect_of(state: State, question: Question, action: Action) -> Action {
  match action {
    :revise(sent) => return :revise(edits.trimmed(state, question, sent))
    :close => questions.require_open(question)
    :reopen => if not question.is_closed {
      fail error.conflict("the question is open", code: "question_open")
    }
  }

  action
}

// Every supporter is judged afresh, since an earlier one may have lost the privilege meanwhile.
pub fn support(edit state: State, id: ProposalId, member: MemberId, now: Moment) {
  // Every qualified member can support a pending proposal, and nobody else can.
  claim succeeds
    == ((old state).proposals.row(id) is some(was)
      and was.decision is none
      and (old state).questions.row(was.question)?.revision == was.revision
      and is_qualified(
        state.votes,
        state.topics,
        member,
        was.privilege(),
        subjects_of(was),
        state.latest,
        state.latest,
      ))

  // It's decided just when enough of its supporters are qualified.
  claim if succeeds {
    state.proposals.row(id) is some(saved)
      and saved.supporters.has(member)
      and any qualified: Set<MemberId> {
        are_the_qualified(qualified, state, saved, state.latest, state.latest)
          and (saved.decision is not none) == saved.is_carried_by(qualified)
      }
  }

  claim if succeeds and revisions.all_follow_decisions(old state) {
    revisions.all_follow_decisions(state)
  }

  var proposal = error.found(state.proposals.get(id))
  if proposals.status(state, proposal) is not :pending {
    fail error.conflict("the proposal has been decided or has lapsed", code: "not_pending")
  }

  stamp = state.new_stamp(now)

  // This comes first, so that someone with no privilege can't set off the others' replays.
  if not reputation.qualifies(state, member, proposal.privilege(), proposal.subjects(), stamp) {
    fail error.forbidden("you don't hold that privilege in this subject", code: "not_qualified")
  }

  proposal.supporters.add(member)
  qualified = qualified_supporters(state, proposal, member, stamp)
  if proposal.is_carried_by(qualified) {
    var decision = Decision { stamp, decided_at: now, qualified }
    if proposal.action is :revise(change) {
      as_asked.keep_texts(state, proposal.question, change, edit decision)
    }

    proposal.decision = decision
    carry_out(edit state, proposal)
  }

  state.proposals.put(id, proposal)
  prove if revisions.all_follow_decisions(old state) { revisions.all_follow_decisions(state) } by {
    revisions.still_follow_after_support(old state, state, id)
  }
}

// `newest` has just been judged, and isn't replayed again.
fn qualified_supporters(
  state: State,
  proposal: Proposal,
  newest: MemberId,
  at: Stamp,
) -> Set<MemberId> {
  proved require is_qualified(
    state.votes,
    state.topics,
    newest,
    proposal.privilege(),
    subjects_of(proposal),
    at,
    at,
  )

  claim are_the_qualified(result, state, proposal, at, at)

  var qualified = Set<MemberId>()
  for supporter in proposal.supporters {
    if supporter == newest
        or reputation.qualifies(state, supporter, proposal.privilege(), proposal.subjects(), at) {
      qualified.add(supporter)
    }
  }

  qualified
}

fn carry_out(edit state: State, proposal: Proposal) {
  var question = questions.stored(state, proposal.question)
  match proposal.action {
    :revise(change) => question = revised(question, change)
    :close => question.is_closed = true
    :reopen => question.is_closed = false
  }

  question.revision += 1
  state.questions.put(proposal.question, question)
}

fn revised(take question: Question, change: Edit) -> Question {
  question.size_before_edits = question.posted_size()
  if change.title is some(title) { question.title = title }
  if change.body is some(body) { question.body = body }
  if change.tags is some(tags) { question.tags = tags }
  question
}
