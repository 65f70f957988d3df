// The stored data. Every change to it has to pass the rules in src/rules/.
import server/saved_state { Tx }
import server/store
import ./clearances { Clearance, ClearanceId, ClearanceIndexes }
import ./corrections { Correction, CorrectionId, CorrectionIndexes }
import ./history { Stamp }
import ./member_names { NewNames }
import ./proposals { Proposal, ProposalId, ProposalIndexes }
import ./questions { Answer, AnswerId, AnswerIndexes, Question, QuestionId, QuestionIndexes }
import ./review { Finding, FindingIndexes, FindingKey }
import ./rules/clearance_rules
import ./rules/correction_rules
import ./rules/history_rules
import ./rules/post_rules
import ./rules/proposal_rules
import ./rules/question_rules
import ./rules/ruling_rules
import ./rules/topic_rules
import ./rules/vote_rules
import ./rulings { Judgments, Ruling, RulingId }
import ./topics { Topics }
import ./votes { Vote, VoteIndexes, VoteKey }

pub data State {
  topics: Topics = store.Table(),
  questions: store.Table<QuestionId, Question, store.InMemory, QuestionIndexes> = store.Table(),
  answers: store.Table<AnswerId, Answer, store.InMemory, AnswerIndexes> = store.Table(),
  votes: store.Table<VoteKey, Vote, store.InMemory, VoteIndexes> = store.Table(),
  proposals: store.Table<ProposalId, Proposal, store.InMemory, ProposalIndexes> = store.Table(),
  corrections: store.Table<CorrectionId, Correction, store.InMemory, CorrectionIndexes> =
    store.Table(),
  findings: store.Table<FindingKey, Finding, store.InMemory, FindingIndexes> = store.Table(),
  rulings: store.Table<RulingId, Ruling> = store.Table(),
  judgments: Judgments = store.Table(),
  clearances: store.Table<ClearanceId, Clearance, store.InMemory, ClearanceIndexes> = store.Table(),
  latest: Stamp = Stamp { day: 0, sequence: 0 },
  new_names: NewNames = store.Table(),
}

pub State is store.Tables

pub const database = saved_state.Database<State>.new()

// Gives an event its place in the history.
pub fn State.new_stamp(edit self, now: Moment) -> Stamp {
  @latest = @latest.next(now)
  @latest
}

pub State is saved_state.Stored {
  keeps_members = true
  keeps_jobs = true

  fn rules(before: State, after: State, edit tx: Tx) {
    // A new table won't compile until it's listed here, as a reminder to give it rules.
    State {
      topics: _,
      questions: _,
      answers: _,
      votes: _,
      proposals: _,
      corrections: _,
      findings: _,
      rulings: _,
      judgments: _,
      clearances: _,
      latest: _,
      new_names: _,
    } = after

    topic_rules.enforce(before, after, edit tx)
    post_rules.enforce(before, after, edit tx)
    vote_rules.enforce(before, after, edit tx)
    proposal_rules.enforce(before, after, edit tx)
    question_rules.enforce(before, after, edit tx)
    history_rules.enforce(before, after, edit tx)
    correction_rules.enforce(before, after, edit tx)
    ruling_rules.enforce(before, after, edit tx)
    clearance_rules.enforce(before, after, edit tx)

    // A function passes its callees' `proved require` lines on to its callers only if it has one of
    // its own. Without this, they'd have to hold of any two States, and not just of each route's.
    proved require true
  }
}
