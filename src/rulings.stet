// Moderators' rulings on the decisions that lost their support. A ruling takes no stamp, since it's
// no part of the history that scores and reviews replay.
import error
import server/store
import ./access { MemberId }
import ./proposals { ProposalId, Reason }
import ./questions
import ./review
import ./state { State }
import ./undoing

pub type RulingId = Text
pub type Verdict = uphold | undo

pub data Ruling {
  moderator: MemberId,
  verdict: Verdict,
  reason: Reason,
  made_at: Moment,
  decisions: Set<ProposalId>,
}

// What a ruling made of one decision. It's kept under the proposal's id, so there can be just one.
pub data Judgment { ruling: RulingId, verdict: Verdict }

pub type Judgments = store.Table<ProposalId, Judgment>

pub fn is_undone(state: State, id: ProposalId) -> Bool { state.judgments.get(id)?.verdict == :undo }

// Until every review is done, a decision that's listed may have its support back.
fn require_reviews_done(state: State) {
  if state.corrections.count_by(it => it.is_reviewed, false) > 0 {
    fail error.conflict("the history is still being replayed", code: "review_running")
  }
}

pub fn require_listed(state: State, id: ProposalId) {
  if state.judgments.has(id) or not review.lacks_support(state, id) {
    fail error.conflict("that isn't one of the unsupported decisions", code: "not_listed")
  }
}

fn require_impartial(state: State, moderator: MemberId, id: ProposalId) {
  proposal = proposals.stored(state, id)
  if proposal.supporters.has(moderator)
      or questions.stored(state, proposal.question).author == moderator {
    fail error.forbidden("you supported that decision or asked its question", code: "own_decision")
  }
}

pub fn make(edit state: State, id: RulingId, ruling: Ruling) {
  require_reviews_done(state)
  for decision in ruling.decisions {
    invariant every other in ruling.decisions {
      _rest.has(other) or review.lacks_support(state, other)
    }

    require_listed(state, decision)
  }

  for decision in ruling.decisions { require_impartial(state, ruling.moderator, decision) }

  if ruling.verdict is :undo { undoing.carry_out(edit state, ruling.decisions) }
  for decision in ruling.decisions {
    invariant every other: ProposalId {
      state.judgments.row(other)
        == if ruling.decisions.has(other) and not _rest.has(other) {
          some(Judgment { ruling: id, verdict: ruling.verdict })
        } else {
          (old state).judgments.row(other)
        }
    }

    state.judgments.insert(decision, Judgment { ruling: id, verdict: ruling.verdict })
  }

  state.rulings.insert(id, ruling)
}
