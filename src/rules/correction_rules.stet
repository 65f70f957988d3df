// How strikes and merges are recorded, and what their reviews may save.
import server/saved_state { Tx }
import /src/access
import /src/corrections { Correction, CorrectionId }
import /src/state { State }
import /src/topics { TopicId }
import /src/votes { VoteKey }

pub fn enforce(before: State, after: State, edit tx: Tx) {
  // A review learns from the record which decisions to look at.
  var kept = tx.keeps_rule(
    "a strike's record names everyone who lost a vote",
    after.votes.all_changes(before.votes, ((author, _), _, vote) => {
      strike = vote?.strike else return true
      after.corrections.read(strike.correction, it => {
        it.stamp == strike.stamp and it.effect is :strike(struck) and struck.authors.has(author)
      }) == true
    }),
  )
  proved require kept

  kept = tx.keeps_rule(
    "a correction is a moderator's, and is only ever marked as reviewed",
    after.corrections.all_changes(before.corrections, (_, old_record, new_record) => {
      record = old_record else return access.is_by_moderator(tx)
      new_record == Correction { ..record, is_reviewed: true }
    }),
  )
  proved require kept

  kept = tx.keeps_rule(
    "a finding is never removed or changed",
    after.findings.all_old_rows(before.findings, _ => false),
  )
  proved require kept

  // A decision's last finding is the one that's listed, so a stray one could hide a true one.
  kept = tx.keeps_rule(
    "a finding is added only while its correction is under review",
    after.findings.all_changes(before.findings, ((_, stamp), _, new_finding) => {
      finding = new_finding else return true
      before.corrections.read(finding.correction, it => it.stamp == stamp and not it.is_reviewed)
        == true
    }),
  )
  proved require kept

  // These would take too long to check at each change, so they're only proved.
  if not tx.skips_proof {
    proved require if has_complete_records(before) { has_complete_records(after) }
    proved require has_recorded_merges(before, after)
  }
}

pub proof fn starts_out_sound() { claim has_complete_records(State {}) }

// A review relies on this to skip the decisions that a correction can't have changed.
spec fn has_complete_records(state: State) -> Bool {
  (every id: TopicId {
    state.topics.row(id)?.merge is not some(merge) or merge.stamp <= state.latest
  })
    and (every key: VoteKey {
      state.votes.row(key) is not some(vote)
        or key.1 <= state.latest
          and (vote.strike is not some(strike) or strike.stamp <= state.latest)
    })
    and every id: CorrectionId {
      state.corrections.row(id) is not some(record)
        or record.stamp <= state.latest and record.is_complete(state)
    }
}

// Each new merge has a record, without which it would never be reviewed.
spec fn has_recorded_merges(before: State, after: State) -> Bool {
  every source: TopicId {
    if after.topics.row(source)?.merge is some(merge) and before.topics.row(source)?.merge is none {
      any id: CorrectionId {
        after.corrections.row(id) is some(record)
          and record.stamp == merge.stamp
          and record.effect is :merge(_)
      }
    }
  }
}
