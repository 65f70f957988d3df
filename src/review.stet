// Reconsiders past decisions after a correction, by replaying their supporters' histories with and
// without it. That only reads what came before the correction, so the answer is the same however
// late it runs, and whatever has been corrected since.
import server/store
import ./access { MemberId }
import ./corrections { Correction, CorrectionId }
import ./history { Stamp }
import ./proposals { Proposal, ProposalId }
import ./reputation
import ./state { State }
import ./topics

// A correction changed which supporters were qualified when a proposal was decided.
pub data Finding { correction: CorrectionId, qualified: Set<MemberId>, has_quorum: Bool }

// The stamp is the correction's, so a decision's last finding is the one that holds today.
pub type FindingKey = (ProposalId, Stamp)

pub data FindingIndexes { unsupported_after: store.Index<CorrectionId> }

pub FindingIndexes is store.Indexes<FindingKey, Finding> {
  fn add_keys(edit self, _key: FindingKey, finding: Finding) {
    if not finding.has_quorum { @unsupported_after.add(finding.correction) }
  }
}

pub fn latest_finding(state: State, id: ProposalId) -> (FindingKey, Finding)? {
  state.findings.all().under(id).reversed().limit(1).to_list().first()
}

data Case { id: ProposalId, proposal: Proposal, decided: Stamp }

// `last` is where the next batch resumes, and is none if this one ends the review.
pub data Batch { findings: List<(FindingKey, Finding)>, last: ProposalId? }

// Looks at up to `limit` of the decisions that the correction could have affected.
pub fn examine(state: State, id: CorrectionId, after: ProposalId?, limit: Size) -> Batch {
  require limit > 0

  correction = corrections.stored(state, id)
  cases = cases_for(state, correction, after, limit)
  without = qualified_supporters(state, cases, correction.stamp.just_before())
  with_it = qualified_supporters(state, cases, correction.stamp)

  var findings = List<(FindingKey, Finding)>()
  for i, case in cases {
    qualified = with_it[i]
    if qualified == without[i] { continue }
    has_quorum = case.proposal.is_carried_by(qualified)
    findings.push(((case.id, correction.stamp), Finding { correction: id, qualified, has_quorum }))
  }

  Batch { findings, last: if cases.size == limit { cases[limit - 1].id } else { none } }
}

fn cases_for(state: State, correction: Correction, after: ProposalId?, limit: Size) -> List<Case> {
  var cases = List<Case>()
  for row in state.proposals.all().after(after) {
    if cases.size == limit { break }
    proposal = row.value()
    decided = proposal.decision?.stamp else continue
    if decided < correction.stamp and could_affect(correction, proposal) {
      cases.push(Case { id: row.key(), proposal, decided })
    }
  }

  cases
}

fn could_affect(correction: Correction, proposal: Proposal) -> Bool {
  match correction.effect {
    :strike(struck) => struck.authors.has_any(proposal.supporters)
    :merge(_) => true
  }
}

// Returns who was qualified at each case's decision, given the corrections made by `hindsight`.
// It goes member by member, so that each one's votes are replayed just once.
fn qualified_supporters(state: State, cases: [Case], hindsight: Stamp) -> List<Set<MemberId>> {
  var cases_by_member = Map<MemberId, List<Int>>()
  for i, case in cases {
    for member in case.proposal.supporters { cases_by_member.get_or_insert(member, []).push(i) }
  }

  var qualified = List.filled(cases.size, Set<MemberId>())
  for member, supported in cases_by_member {
    earned = reputation.of(state, member, hindsight)
    for i in supported {
      Case { proposal, decided, .. } = cases[i]
      paths = topics.paths(state.topics, proposal.tags, hindsight)
      if earned.qualified(proposal.privilege(), paths, decided) { qualified[i].add(member) }
    }
  }

  qualified
}

pub fn save(edit state: State, id: CorrectionId, batch: Batch) {
  for (key, finding) in batch.findings { state.findings.put(key, finding) }
  if batch.last is none {
    state.corrections.put(id, Correction { ..corrections.stored(state, id), is_reviewed: true })
  }
}
