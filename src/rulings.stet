// Moderators' rulings on the decisions that lost their support. A ruling takes no stamp, since it's
// no part of the history that scores and reviews replay.
import error
import server/store
import ./access { MemberId }
import ./proposals { ProposalId, Reason }
import ./questions { QuestionId }
import ./review { FindingKey }
import ./revisions
import ./state { State }
import ./undoing

pub type RulingId = Text
pub type Verdict = uphold | undo

pub data Ruling {
  moderator: MemberId,
  verdict: Verdict,
  reason: Reason,
  made_at: Moment,
  decisions: Set<ProposalId>,
}

// What a ruling made of one decision. It's kept under the proposal's id, so there can be just one.
pub data Judgment { ruling: RulingId, verdict: Verdict }

pub type Judgments = store.Table<ProposalId, Judgment>

pub fn is_undone(state: State, id: ProposalId) -> Bool { state.judgments.get(id)?.verdict == :undo }

// Until every review is done, a decision that's listed may have its support back.
fn require_reviews_done(state: State) {
  if state.corrections.count_by(it => it.is_reviewed, false) > 0 { fail review.still_running() }
}

// Returns the finding that puts a decision in `GET /unsupported-decisions`, if it's there.
pub fn listed_by(state: State, id: ProposalId) -> FindingKey? {
  claim (result is not none)
    == (state.judgments.row(id) is none and review.lacks_support(state, id))

  if state.judgments.has(id) { none } else { review.shortfall(state, id) }
}

pub fn require_listed(state: State, id: ProposalId) {
  claim if succeeds { is_listed(state, id) }

  if listed_by(state, id) is none {
    fail error.conflict("that isn't one of the unsupported decisions", code: "not_listed")
  }

  // Only a decision may be judged, or it could later take effect while counting as undone. A review
  // reports on nothing else, but no rule says that of the saved findings, so the proof needs this.
  if state.proposals.read(id, it => it.decision is not none) != true {
    panic("a finding is about a decision")
  }
}

fn require_impartial(state: State, moderator: MemberId, id: ProposalId) {
  proposal = proposals.stored(state, id)
  if proposal.supporters.has(moderator)
      or questions.stored(state, proposal.question).author == moderator {
    fail error.forbidden("you supported that decision or asked its question", code: "own_decision")
  }
}

spec fn is_listed(state: State, id: ProposalId) -> Bool {
  state.judgments.row(id) is none
    and review.lacks_support(state, id)
    and state.proposals.row(id)?.decision is not none
}

spec fn is_impartial(state: State, moderator: MemberId, id: ProposalId) -> Bool {
  state.proposals.row(id) is some(proposal)
    and not proposal.supporters.has(moderator)
    and state.questions.row(proposal.question) is some(question)
    and question.author != moderator
}

pub fn make(edit state: State, id: RulingId, ruling: Ruling) {
  spec judgment = Judgment { ruling: id, verdict: ruling.verdict }
  spec undone = if ruling.verdict is :undo { ruling.decisions } else { Set<ProposalId>() }

  claim if succeeds {
    state.corrections.count_by(it => it.is_reviewed, false) == 0
      and every decision in ruling.decisions {
        is_listed(old state, decision) and is_impartial(old state, ruling.moderator, decision)
      }
  }

  // It saves the ruling, its judgments and the questions that it restores, and nothing else.
  claim identical(state, State {
    ..old state,
    questions: state.questions,
    rulings: state.rulings,
    judgments: state.judgments,
  })

  claim if succeeds {
    (old state).rulings.row(id) is none
      and identical(state.rulings.row(id), some(ruling))
      and state.rulings.differs_only_at((old state).rulings, id)
      and state.rulings.size() == (old state).rulings.size() + 1
  }

  claim if succeeds {
    every other: ProposalId {
      state.judgments.row(other)
        == if ruling.decisions.has(other) {
          some(judgment)
        } else {
          (old state).judgments.row(other)
        }
    }
  }

  claim if succeeds { undoing.has_undone(old state, state, undone) }
  claim every other: QuestionId {
    if succeeds and not identical(state.questions.row(other), (old state).questions.row(other)) {
      ruling.verdict is :undo
        and ruling.decisions.any(decision => state.proposals.row(decision)?.question == other)
    }
  }

  claim if succeeds and revisions.all_follow_decisions(old state) {
    revisions.all_follow_decisions(state)
  }

  require_reviews_done(state)
  for decision in ruling.decisions {
    invariant every other in ruling.decisions { _rest.has(other) or is_listed(state, other) }

    require_listed(state, decision)
  }

  for decision in ruling.decisions { require_impartial(state, ruling.moderator, decision) }

  if ruling.verdict is :undo { undoing.carry_out(edit state, ruling.decisions) }
  for decision in ruling.decisions {
    invariant every other: ProposalId {
      state.judgments.row(other)
        == if ruling.decisions.has(other) and not _rest.has(other) {
          some(judgment)
        } else {
          (old state).judgments.row(other)
        }
    }

    state.judgments.insert(decision, Judgment { ruling: id, verdict: ruling.verdict })
  }

  state.rulings.insert(id, ruling)
  prove if revisions.all_follow_decisions(old state) { revisions.all_follow_decisions(state) } by {
    revisions.still_follow_after_ruling(old state, state, undone)
  }
}
