// Why a review looks at every decision that it has to.
part of review

spec fn is_case(state: State, correction: Correction, case: Case) -> Bool {
  identical(state.proposals.row(case.id), some(case.proposal))
    and case.proposal.decision?.stamp == case.decided
    and case.decided < correction.stamp
}

spec fn needs_a_look(state: State, correction: Correction, id: ProposalId) -> Bool {
  state.proposals.row(id) is some(proposal)
    and proposal.decision is some(decision)
    and decision.stamp < correction.stamp
    and could_affect(correction, proposal)
}

spec fn lists(by_member: Map<MemberId, List<Int>>, member: MemberId, i: Int) -> Bool {
  by_member.get(member) is some(supported) and supported.has(i)
}

spec fn supports(member: MemberId, cases: [Case], i: Int) -> Bool {
  0 <= i < cases.size and cases[i].proposal.supporters.has(member)
}
