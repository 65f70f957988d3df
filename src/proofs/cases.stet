// Why a review looks at every decision that it has to.
part of review

spec fn is_case(state: State, correction: Correction, case: Case) -> Bool {
  state.proposals.row(case.id) is some(proposal)
    and proposal.decision?.stamp == case.decided
    and case.decided < correction.stamp
    and case.privilege == proposal.privilege()
    and case.subjects == proposal.tags + proposal.lost_tags
    and identical(case.supporters, proposal.supporters)
}

spec fn Case.counts(self, state: State, member: MemberId, hindsight: Stamp) -> Bool {
  @supporters.has(member)
    and is_qualified(state.votes, state.topics, member, @privilege, @subjects, @decided, hindsight)
}

spec fn needs_a_look(state: State, correction: Correction, id: ProposalId) -> Bool {
  state.proposals.row(id) is some(proposal)
    and proposal.decision is some(decision)
    and decision.stamp < correction.stamp
    and could_affect(correction, proposal)
}

spec fn lists(by_member: Map<MemberId, List<Int>>, member: MemberId, i: Int) -> Bool {
  by_member.get(member) is some(supported) and supported.has(i)
}

spec fn supports(member: MemberId, cases: [Case], i: Int) -> Bool {
  0 <= i < cases.size and cases[i].supporters.has(member)
}

proof fn same_weight(tree: Topics, tags: [TopicId], topic: TopicId, one: Stamp, other: Stamp) {
  require topics.has_no_merge_between(tree, one, other)

  claim weight_in(tree, tags, topic, one) == weight_in(tree, tags, topic, other)

  if tags.last() is some(tag) {
    topics.only_merges_change_lineages(tree, tag, one, other)
    same_weight(tree, tags[..tags.size - 1], topic, one, other)
  }
}

proof fn same_privileges(
  state: State,
  member: MemberId,
  proposal: Proposal,
  at: Stamp,
  one: Stamp,
  other: Stamp,
) {
  require topics.has_no_merge_between(state.topics, one, other)
  require identical(received(state.votes, member, one), received(state.votes, member, other))

  claim is_qualified_supporter(state, member, proposal, at, one)
    == is_qualified_supporter(state, member, proposal, at, other)

  prove every topic: TopicId {
    gains_of(state.votes, state.topics, member, topic, one)
      == gains_of(state.votes, state.topics, member, topic, other)
  } by {
    prove every (_, vote) in received(state.votes, member, one) {
      weight_in(state.topics, vote.tags, topic, one)
        == weight_in(state.topics, vote.tags, topic, other)
    } by {
      same_weight(state.topics, vote.tags, topic, one, other)
    }
  }

  prove every tag in proposal.tags + proposal.lost_tags {
    lineage(state.topics, tag, one) == lineage(state.topics, tag, other)
  } by {
    topics.only_merges_change_lineages(state.topics, tag, one, other)
  }
}

// A strike changes nothing for a decision whose supporters lost no votes in it.
proof fn others_are_unchanged(state: State, record: Correction, proposal: Proposal, before: Stamp) {
  require record.is_complete(state), not could_affect(record, proposal)
  require every other: Stamp { (other <= before) == (other < record.stamp) }

  claim not is_changed(state, proposal, before, record.stamp)

  prove topics.has_no_merge_between(state.topics, before, record.stamp)

  if proposal.decision is some(decision) {
    prove every member: MemberId {
      if proposal.supporters.has(member) {
        is_qualified_supporter(state, member, proposal, decision.stamp, before)
          == is_qualified_supporter(state, member, proposal, decision.stamp, record.stamp)
      }
    } by {
      prove every (key, vote) in state.votes.entries() {
        merit.counts_for(member, key, vote, before)
          == merit.counts_for(member, key, vote, record.stamp)
      }

      same_privileges(state, member, proposal, decision.stamp, before, record.stamp)
    }
  }
}
