// Reconsiders past decisions after a correction, by replaying their supporters' histories with and
// without it. That only reads what came before the correction, so the answer is the same however
// late it runs, and whatever has been corrected since.
part proofs/cases

import error
import server/store
import ./access { MemberId }
import ./corrections { Correction, CorrectionId }
import ./history { Stamp }
import ./merit {
  are_the_qualified, gains_of, is_qualified, is_qualified_supporter, received, subjects_of,
  weight_in,
}
import ./privileges { Privilege }
import ./proposals { Proposal, ProposalId }
import ./reputation
import ./state { State }
import ./topics { TopicId, Topics, lineage }
import ./votes { VoteKey }

// A correction changed which supporters were qualified when a proposal was decided.
pub data Finding { correction: CorrectionId, qualified: Set<MemberId>, has_quorum: Bool }

// The stamp is the correction's, so a decision's last finding is the one that holds today.
pub type FindingKey = (ProposalId, Stamp)

pub data FindingIndexes { unsupported_after: store.Index<CorrectionId> }

pub FindingIndexes is store.Indexes<FindingKey, Finding> {
  fn add_keys(edit self, _key: FindingKey, finding: Finding) {
    if not finding.has_quorum { @unsupported_after.add(finding.correction) }
  }
}

// The refusal for whatever has to wait for a review.
pub fn still_running() -> error.Error {
  error.conflict("the history is still being replayed", code: "review_running")
}

// This goes by the reviews so far. A later correction can give a decision its support back, as when
// down votes are struck.
pub spec fn lacks_support(state: State, id: ProposalId) -> Bool {
  any stamp: Stamp {
    state.findings.row((id, stamp)) is some(finding)
      and not finding.has_quorum
      and every later: Stamp { later <= stamp or state.findings.row((id, later)) is none }
  }
}

// Returns the key of a decision's last finding, if that left it too few qualified supporters.
pub fn shortfall(state: State, id: ProposalId) -> FindingKey? {
  claim (result is not none) == lacks_support(state, id)

  (key, finding) = try state.findings.all().under(id).reversed().limit(1).to_list().first()
  if finding.has_quorum { none } else { key }
}

// What a review needs to know of a decision. A batch holds thousands, so it has none of the text.
data Case {
  id: ProposalId,
  decided: Stamp,
  privilege: Privilege,
  subjects: List<TopicId>,
  supporters: Set<MemberId>,
}

// `last` is where the next batch resumes, and is none if this one ends the review.
pub data Batch { findings: List<(FindingKey, Finding)>, last: ProposalId? }

// Whether the proposal was decided before a correction, which changed who was qualified for that.
spec fn is_changed(state: State, id: ProposalId, without: Stamp, with_it: Stamp) -> Bool {
  state.proposals.row(id) is some(proposal)
    and proposal.decision is some(decision)
    and decision.stamp < with_it
    and any member: MemberId {
      is_qualified_supporter(state, member, proposal, decision.stamp, without)
        != is_qualified_supporter(state, member, proposal, decision.stamp, with_it)
    }
}

spec fn is_true_finding(state: State, key: FindingKey, finding: Finding) -> Bool {
  state.proposals.row(key.0) is some(proposal)
    and proposal.decision is some(decision)
    and are_the_qualified(finding.qualified, state, proposal, decision.stamp, key.1)
    and finding.has_quorum == proposal.is_carried_by(finding.qualified)
}

spec fn is_between(id: ProposalId, after: ProposalId?, last: ProposalId?) -> Bool {
  (after is not some(first) or id > first) and (last is not some(end) or id <= end)
}

// Looks at up to `limit` of the decisions that the correction could have affected.
pub fn examine(state: State, id: CorrectionId, after: ProposalId?, limit: Size) -> Batch {
  require limit > 0

  spec stamp = corrections.stored(state, id).stamp

  // Each finding is about a decision that the correction changed, and says who's left.
  claim every (key, finding) in result.findings {
    (key.1, finding.correction) == (stamp, id)
      and is_true_finding(state, key, finding)
      and is_changed(state, key.0, stamp.just_before(), stamp)
  }

  // None is missed. src/rules/correction_rules.stet proves that every correction is complete.
  claim every key: ProposalId {
    if is_between(key, after, result.last)
        and corrections.stored(state, id).is_complete(state)
        and is_changed(state, key, stamp.just_before(), stamp) {
      result.findings.any(((found, _)) => found.0 == key)
    }
  }

  // The next batch gets further.
  claim result.last is not some(last) or is_between(last, after, none)

  correction = corrections.stored(state, id)
  cases = cases_for(state, correction, after, limit)
  Batch {
    findings: findings_in(state, id, correction, cases),
    last: if cases.size == limit { cases[limit - 1].id } else { none },
  }
}

// Compares who was qualified for each decision with the correction and without it.
fn findings_in(
  state: State,
  id: CorrectionId,
  correction: Correction,
  cases: [Case],
) -> List<(FindingKey, Finding)> {
  proved require every case in cases { is_case(state, correction, case) }

  spec stamp = correction.stamp

  claim every (key, finding) in result {
    (key.1, finding.correction) == (stamp, id)
      and is_true_finding(state, key, finding)
      and is_changed(state, key.0, stamp.just_before(), stamp)
  }

  claim every case in cases {
    if is_changed(state, case.id, stamp.just_before(), stamp) {
      result.any(((found, _)) => found.0 == case.id)
    }
  }

  before = correction.stamp.just_before()
  without = qualified_supporters(state, cases, before)
  with_it = qualified_supporters(state, cases, correction.stamp)

  var findings = List<(FindingKey, Finding)>()
  for i, case in cases {
    invariant every done in cases[..i] {
      if is_changed(state, done.id, before, stamp) {
        findings.any(((found, _)) => found.0 == done.id)
      }
    }

    qualified = with_it[i]
    if qualified == without[i] { continue }
    has_quorum = qualified.size >= case.privilege.quorum
    findings.push(((case.id, correction.stamp), Finding { correction: id, qualified, has_quorum }))
  }

  findings
}

// Returns the next decisions that the correction could have changed. For a strike, those are the
// ones whose supporters lost votes. For a merge it's all of them, or none if the topic was unused.
fn cases_for(state: State, correction: Correction, after: ProposalId?, limit: Size) -> List<Case> {
  require limit > 0

  claim result.size <= limit
  claim every case in result {
    is_case(state, correction, case) and is_between(case.id, after, none)
  }

  claim every id: ProposalId {
    if correction.is_complete(state)
        and is_changed(state, id, correction.stamp.just_before(), correction.stamp)
        and is_between(id, after, if result.size == limit { result[limit - 1].id } else { none }) {
      result.any(case => case.id == id)
    }
  }

  before = correction.stamp.just_before()
  proof skipped_are_unchanged(state, correction, before)
  if correction.effect is :merge(_) and not moves_a_used_topic(state, before, correction.stamp) {
    return []
  }

  read_cases(state, correction, after, limit)
}

fn read_cases(state: State, correction: Correction, after: ProposalId?, limit: Size) -> List<Case> {
  require limit > 0

  claim result.size <= limit
  claim every case in result {
    is_case(state, correction, case) and is_between(case.id, after, none)
  }

  claim every id: ProposalId {
    if needs_a_look(state, correction, id)
        and is_between(id, after, if result.size == limit { result[limit - 1].id } else { none }) {
      result.any(case => case.id == id)
    }
  }

  var cases = List<Case>()
  for row in state.proposals.all().after(after) {
    invariant every id: ProposalId {
      if _rest.rows_left().has(id) {
        is_between(id, after, none) and every case in cases { case.id < id }
      } else if needs_a_look(state, correction, id) and is_between(id, after, none) {
        cases.any(case => case.id == id)
      } else {
        true
      }
    }

    if cases.size == limit { break }
    if row.read(proposal => case_for(correction, row.key(), proposal)) is some(case) {
      cases.push(case)
    }
  }

  cases
}

fn case_for(correction: Correction, id: ProposalId, proposal: Proposal) -> Case? {
  decided = try proposal.decision?.stamp
  if decided >= correction.stamp or not could_affect(correction, proposal) { return none }
  Case {
    id,
    decided,
    privilege: proposal.privilege(),
    subjects: proposal.subjects(),
    supporters: proposal.supporters,
  }
}

fn could_affect(correction: Correction, proposal: Proposal) -> Bool {
  match correction.effect {
    :strike(struck) => struck.authors.has_any(proposal.supporters)
    :merge(_) => true
  }
}

// This goes by the tags that earlier votes and decisions had, and not by those that questions have
// now, since a question can move away and leave its votes behind.
fn moves_a_used_topic(state: State, before: Stamp, merged: Stamp) -> Bool {
  claim result != moves_nothing_used(state, before, merged)

  var unmoved = Set<TopicId>()
  for row in state.proposals.all() {
    invariant every id: ProposalId {
      _rest.rows_left().has(id) or decision_stays_put(state, id, before, merged)
    }

    if row.read(it => it.decision is some(decision) and decision.stamp < merged)
        and moves_any(state.topics, row.read(it => it.subjects()), before, merged, edit unmoved) {
      prove not decision_stays_put(state, row.key(), before, merged)
      return true
    }
  }

  for row in state.votes.all() {
    if row.key().1 < merged
        and moves_any(state.topics, row.value().tags, before, merged, edit unmoved) {
      prove not vote_stays_put(state, row.key(), before, merged)
      return true
    }
  }

  false
}

// Whether a merge changed the way up from any of these tags. `unmoved` saves looking one up twice.
fn moves_any(
  tree: Topics,
  tags: [TopicId],
  before: Stamp,
  merged: Stamp,
  edit unmoved: Set<TopicId>,
) -> Bool {
  proved require all_stay_put(tree, unmoved, before, merged)

  claim all_stay_put(tree, unmoved, before, merged)
  claim result != stay_put(tree, tags, before, merged)

  for tag in tags {
    if unmoved.has(tag) { continue }
    if topics.path(tree, tag, before) != topics.path(tree, tag, merged) { return true }
    unmoved.add(tag)
  }

  false
}

// Returns who was qualified at each case's decision, given the corrections made by `hindsight`.
// It goes member by member, so that each one's votes are replayed just once.
fn qualified_supporters(state: State, cases: [Case], hindsight: Stamp) -> List<Set<MemberId>> {
  claim result.size == cases.size
  claim every i, case in cases {
    every member: MemberId {
      result[i].has(member) == case.counts(state, member, hindsight)
    }
  }

  var qualified = List.filled(cases.size, Set<MemberId>())
  by_member = cases_by_member(cases)
  for member, supported in by_member {
    invariant every i, case in cases {
      every other: MemberId {
        qualified[i].has(other) == (not _rest.has(other) and case.counts(state, other, hindsight))
      }
    }

    spec without_member = qualified
    earned = reputation.of(state, member, hindsight)
    for done, i in supported {
      invariant every j, case in cases {
        every other: MemberId {
          qualified[j].has(other)
            == if other == member and supported[..done].has(j) {
              case.counts(state, member, hindsight)
            } else {
              without_member[j].has(other)
            }
        }
      }

      Case { decided, privilege, subjects, .. } = cases[i]
      paths = topics.paths(state.topics, subjects, hindsight)
      proof reputation.judged_by_paths(
        earned, state, member, privilege, subjects, paths, decided, hindsight,
      )
      if earned.qualified(privilege, paths, decided) { qualified[i].add(member) }
    }
  }

  qualified
}

fn cases_by_member(cases: [Case]) -> Map<MemberId, List<Int>> {
  claim every member: MemberId {
    every i: Int { lists(result, member, i) == supports(member, cases, i) }
  }

  var found = Map<MemberId, List<Int>>()
  for i, case in cases {
    invariant every other: MemberId {
      every j: Int {
        lists(found, other, j) == (j < i and supports(other, cases, j))
      }
    }

    for member in case.supporters {
      invariant every other: MemberId {
        every j: Int {
          lists(found, other, j)
            == ((j < i or j == i and not _rest.has(other)) and supports(other, cases, j))
        }
      }

      found.get_or_insert(member, []).push(i)
    }
  }

  found
}

pub fn save(edit state: State, id: CorrectionId, batch: Batch) {
  require state.corrections.get(id) is some(correction)
    and not correction.is_reviewed
    and every (key, finding) in batch.findings {
      key.1 == correction.stamp and finding.correction == id
    }

  // No finding is dropped or made up, and other reviews' findings stay as they are.
  claim every key: FindingKey {
    if batch.findings.any(((found, _)) => found == key) {
      batch.findings.any(
        ((found, finding)) => found == key and identical(state.findings.row(key), some(finding))
      )
    } else {
      identical(state.findings.row(key), (old state).findings.row(key))
    }
  }

  for (key, finding) in batch.findings { state.findings.insert(key, finding) }
  if batch.last is none {
    state.corrections.put(id, Correction { ..corrections.stored(state, id), is_reviewed: true })
  }
}
