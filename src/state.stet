// The stored data, and the rules that every change to it has to pass.
import server/saved_state { Tx }
import server/store
import ./access
import ./clearances { Clearance, ClearanceId, ClearanceIndexes }
import ./corrections { Correction, CorrectionId, CorrectionIndexes }
import ./history { Stamp }
import ./member_names { NewNames }
import ./proposals { Action, Edit, Proposal, ProposalId, ProposalIndexes }
import ./questions { Answer, AnswerId, AnswerIndexes, Question, QuestionId, QuestionIndexes, Tags }
import ./review { Finding, FindingIndexes, FindingKey }
import ./rules/history_rules
import ./rules/post_rules
import ./rules/proposal_rules
import ./rules/question_rules
import ./rules/topic_rules
import ./rules/vote_rules
import ./rulings { Judgment, Judgments, Ruling, RulingId }
import ./topics { TopicId, Topics }
import ./votes { Vote, VoteIndexes, VoteKey }

pub data State {
  topics: Topics = store.Table(),
  questions: store.Table<QuestionId, Question, store.InMemory, QuestionIndexes> = store.Table(),
  answers: store.Table<AnswerId, Answer, store.InMemory, AnswerIndexes> = store.Table(),
  votes: store.Table<VoteKey, Vote, store.InMemory, VoteIndexes> = store.Table(),
  proposals: store.Table<ProposalId, Proposal, store.InMemory, ProposalIndexes> = store.Table(),
  corrections: store.Table<CorrectionId, Correction, store.InMemory, CorrectionIndexes> =
    store.Table(),
  findings: store.Table<FindingKey, Finding, store.InMemory, FindingIndexes> = store.Table(),
  rulings: store.Table<RulingId, Ruling> = store.Table(),
  judgments: Judgments = store.Table(),
  clearances: store.Table<ClearanceId, Clearance, store.InMemory, ClearanceIndexes> = store.Table(),
  latest: Stamp = Stamp { day: 0, sequence: 0 },
  new_names: NewNames = store.Table(),
}

pub State is store.Tables

pub const database = saved_state.Database<State>.new()

// Gives an event its place in the history.
pub fn State.new_stamp(edit self, now: Moment) -> Stamp {
  @latest = @latest.next(now)
  @latest
}

// A review relies on this to skip the decisions that a correction can't have changed.
spec fn State.has_complete_records(self) -> Bool {
  (every id: TopicId {
    @topics.row(id)?.merge is not some(merge) or merge.stamp <= @latest
  })
    and (every key: VoteKey {
      @votes.row(key) is not some(vote)
        or key.1 <= @latest and (vote.strike is not some(strike) or strike.stamp <= @latest)
    })
    and every id: CorrectionId {
      @corrections.row(id) is not some(record)
        or record.stamp <= @latest and record.is_complete(self)
    }
}

pub proof fn starts_out_sound() { claim State {}.has_complete_records() }

// Each new merge has a record, without which it would never be reviewed.
spec fn has_recorded_merges(before: State, after: State) -> Bool {
  every source: TopicId {
    if after.topics.row(source)?.merge is some(merge) and before.topics.row(source)?.merge is none {
      any id: CorrectionId {
        after.corrections.row(id) is some(record)
          and record.stamp == merge.stamp
          and record.effect is :merge(_)
      }
    }
  }
}

pub State is saved_state.Stored {
  keeps_members = true
  keeps_jobs = true

  fn rules(before: State, after: State, edit tx: Tx) {
    // A new table won't compile until it's listed here.
    State {
      topics,
      questions,
      answers: _,
      votes,
      proposals,
      corrections,
      findings,
      rulings,
      judgments,
      clearances,
      latest,
      new_names: _,
    } = after

    topic_rules.enforce(before, after, edit tx)
    post_rules.enforce(before, after, edit tx)
    vote_rules.enforce(before, after, edit tx)

    proposal_rules.enforce(before, after, edit tx)
    question_rules.enforce(before, after, edit tx)
    history_rules.enforce(before, after, edit tx)

    // A review learns from the record which decisions to look at.
    recorded = votes.all_changes(before.votes, ((author, _), _, vote) => {
      strike = vote?.strike else return true
      corrections.read(strike.correction, it => {
        it.stamp == strike.stamp and it.effect is :strike(struck) and struck.authors.has(author)
      }) == true
    })

    kept_recorded = tx.keeps_rule("a strike's record names everyone who lost a vote", recorded)
    proved require kept_recorded

    corrections_stand = corrections.all_changes(before.corrections, (_, old_record, new_record) => {
      record = old_record else return access.is_by_moderator(tx)
      new_record == Correction { ..record, is_reviewed: true }
    })

    kept_corrections_stand = tx.keeps_rule(
      "a correction is a moderator's, and is only ever marked as reviewed",
      corrections_stand,
    )
    proved require kept_corrections_stand

    findings_stand = findings.all_old_rows(before.findings, _ => false)
    kept_findings_stand = tx.keeps_rule("a finding is never removed or changed", findings_stand)
    proved require kept_findings_stand

    // A decision's last finding is the one that's listed, so a stray one could hide a true one.
    under_review = findings.all_changes(before.findings, ((_, stamp), _, new_finding) => {
      finding = new_finding else return true
      before.corrections.read(finding.correction, it => it.stamp == stamp and not it.is_reviewed)
        == true
    })

    kept_under_review =
      tx.keeps_rule("a finding is added only while its correction is under review", under_review)
    proved require kept_under_review

    rulings_stand = rulings.all_old_rows(before.rulings, _ => false)
      and judgments.all_old_rows(before.judgments, _ => false)
    kept_rulings_stand = tx.keeps_rule("a ruling is final", rulings_stand)
    proved require kept_rulings_stand

    as_ruled = rulings.all_changes(before.rulings, (id, _, new_ruling) => {
      ruling = new_ruling else return true
      judgment = Judgment { ruling: id, verdict: ruling.verdict }
      ruling.decisions.all(decision => judgments.get(decision) == judgment)
    })
      and judgments.all_changes(before.judgments, (decision, _, new_judgment) => {
        id = new_judgment?.ruling else return true
        not before.rulings.has(id) and rulings.read(id, it => it.decisions.has(decision)) == true
      })

    kept_as_ruled = tx.keeps_rule("a ruling judges just the decisions that it names", as_ruled)
    proved require kept_as_ruled

    while_unsupported = judgments.all_changes(before.judgments, (decision, _, _) => {
      before.corrections.count_by(it => it.is_reviewed, false) == 0
        and review.lacks_support(before, decision)
    })

    kept_while_unsupported =
      tx.keeps_rule("a decision is ruled on only while it lacks support", while_unsupported)
    proved require kept_while_unsupported

    by_outsider = rulings.all_new_values(before.rulings, it => it.moderator, id => id == tx.user_id)
      and judgments.all_changes(before.judgments, (decision, _, _) => {
        proposal = before.proposals.get(decision) else return false
        access.is_by_moderator(tx)
          and not proposal.supporters.has(tx.user_id)
          and before.questions.read(proposal.question, it => it.author != tx.user_id) == true
      })

    kept_by_outsider =
      tx.keeps_rule("a ruling is by a moderator who had no part in its decisions", by_outsider)
    proved require kept_by_outsider

    fair_undos = judgments.all_changes(before.judgments, (decision, _, judgment) => {
      if judgment?.verdict != :undo { return true }
      id = before.proposals.read(decision, it => it.question) else return false
      was = before.questions.get(id) else return false
      question = questions.get(id) else return false
      question.revision - 1 == was.revision
        and (question.author, question.asked_at) == (was.author, was.asked_at)
        and question.posted_size() == was.posted_size()
    })

    kept_fair_undos =
      tx.keeps_rule("an undo makes proposals lapse, and changes nobody's quota", fair_undos)
    proved require kept_fair_undos

    // Scores and privileges are worked out from the votes, the topics and the latest stamp.
    history_stays = rulings.all_changes(before.rulings, (_, _, _) => {
      latest == before.latest
        and votes.all_changes(before.votes, (_, _, _) => false)
        and topics.all_changes(before.topics, (_, _, _) => false)
        and findings.all_changes(before.findings, (_, _, _) => false)
    })

    kept_history_stays =
      tx.keeps_rule("a ruling changes no score, privilege or finding", history_stays)
    proved require kept_history_stays

    fair_clearances = clearances.all_changes(
      before.clearances,
      (_, old_clearance, new_clearance) => {
        clearance = new_clearance else return true
        old_clearance is none
          and access.is_by_moderator(tx)
          and clearance.moderator == tx.user_id
          and not clearance.members.has(tx.user_id)
      },
    )

    kept_fair_clearances = tx.keeps_rule(
      "a clearance is made by a moderator who isn't in it, and is never edited",
      fair_clearances,
    )
    proved require kept_fair_clearances

    withdrawn_by_moderator =
      clearances.all_old_rows(before.clearances, _ => access.is_by_moderator(tx))
    kept_withdrawn_by_moderator =
      tx.keeps_rule("only a moderator withdraws a clearance", withdrawn_by_moderator)
    proved require kept_withdrawn_by_moderator

    only_clears = clearances.all_changes(before.clearances, (_, _, _) => {
      latest == before.latest
        and votes.all_changes(before.votes, (_, _, _) => false)
        and topics.all_changes(before.topics, (_, _, _) => false)
        and questions.all_changes(before.questions, (_, _, _) => false)
        and proposals.all_changes(before.proposals, (_, _, _) => false)
        and findings.all_changes(before.findings, (_, _, _) => false)
        and rulings.all_changes(before.rulings, (_, _, _) => false)
    })

    kept_only_clears =
      tx.keeps_rule("a clearance changes no score, privilege or decision", only_clears)
    proved require kept_only_clears

    // These would take too long to check at each change, so they're only proved.
    if not tx.skips_proof {
      proved require if before.has_complete_records() { after.has_complete_records() }
      proved require has_recorded_merges(before, after)
    }
  }
}
