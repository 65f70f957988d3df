// Why a review looks at every decision that it has to.
part of review

spec fn is_case(state: State, correction: Correction, case: Case) -> Bool {
  state.proposals.row(case.id) is some(proposal)
    and proposal.decision?.stamp == case.decided
    and case.decided < correction.stamp
    and case.privilege == proposal.privilege()
    and case.subjects == subjects_of(proposal)
    and identical(case.supporters, proposal.supporters)
}

spec fn Case.counts(self, state: State, member: MemberId, hindsight: Stamp) -> Bool {
  @supporters.has(member)
    and is_qualified(state.votes, state.topics, member, @privilege, @subjects, @decided, hindsight)
}

spec fn needs_a_look(state: State, correction: Correction, id: ProposalId) -> Bool {
  state.proposals.row(id) is some(proposal)
    and proposal.decision is some(decision)
    and decision.stamp < correction.stamp
    and could_affect(correction, proposal)
}

spec fn lists(by_member: Map<MemberId, List<Int>>, member: MemberId, i: Int) -> Bool {
  by_member.get(member) is some(supported) and supported.has(i)
}

spec fn supports(member: MemberId, cases: [Case], i: Int) -> Bool {
  0 <= i < cases.size and cases[i].supporters.has(member)
}

spec fn stay_put(tree: Topics, tags: [TopicId], one: Stamp, other: Stamp) -> Bool {
  every tag in tags { lineage(tree, tag, one) == lineage(tree, tag, other) }
}

spec fn all_stay_put(tree: Topics, tags: Set<TopicId>, one: Stamp, other: Stamp) -> Bool {
  every tag in tags { lineage(tree, tag, one) == lineage(tree, tag, other) }
}

spec fn decision_stays_put(state: State, id: ProposalId, before: Stamp, merged: Stamp) -> Bool {
  state.proposals.row(id) is not some(proposal)
    or proposal.decision is not some(decision)
    or decision.stamp >= merged
    or stay_put(state.topics, subjects_of(proposal), before, merged)
}

spec fn vote_stays_put(state: State, key: VoteKey, before: Stamp, merged: Stamp) -> Bool {
  state.votes.row(key) is not some(vote)
    or key.1 >= merged
    or stay_put(state.topics, vote.tags, before, merged)
}

spec fn moves_nothing_used(state: State, before: Stamp, merged: Stamp) -> Bool {
  (every id: ProposalId { decision_stays_put(state, id, before, merged) })
    and every key: VoteKey { vote_stays_put(state, key, before, merged) }
}

proof fn same_privileges(
  state: State,
  member: MemberId,
  proposal: Proposal,
  at: Stamp,
  one: Stamp,
  other: Stamp,
) {
  require stay_put(state.topics, subjects_of(proposal), one, other)
  require every (key, vote) in state.votes.entries() {
    merit.counts_for(member, key, vote, one) == merit.counts_for(member, key, vote, other)
      and (not merit.counts_for(member, key, vote, one)
        or stay_put(state.topics, vote.tags, one, other))
  }

  claim is_qualified_supporter(state, member, proposal, at, one)
    == is_qualified_supporter(state, member, proposal, at, other)

  prove identical(received(state.votes, member, one), received(state.votes, member, other))
  prove every topic: TopicId {
    gains_of(state.votes, state.topics, member, topic, one)
      == gains_of(state.votes, state.topics, member, topic, other)
  } by {
    prove every (_, vote) in received(state.votes, member, one) {
      weight_in(state.topics, vote.tags, topic, one)
        == weight_in(state.topics, vote.tags, topic, other)
    }
  }
}

// A merge changes nothing if it moves no tag that a vote or a decision had gone by.
proof fn unused_topics_change_nothing(
  state: State,
  correction: Correction,
  id: ProposalId,
  before: Stamp,
) {
  require correction.is_complete(state), correction.effect is :merge(_)
  require moves_nothing_used(state, before, correction.stamp)
  require every other: Stamp { (other <= before) == (other < correction.stamp) }

  claim not is_changed(state, id, before, correction.stamp)

  if state.proposals.row(id) is some(proposal)
      and proposal.decision is some(decision)
      and decision.stamp < correction.stamp {
    prove every member: MemberId {
      is_qualified_supporter(state, member, proposal, decision.stamp, before)
        == is_qualified_supporter(state, member, proposal, decision.stamp, correction.stamp)
    } by {
      same_privileges(state, member, proposal, decision.stamp, before, correction.stamp)
    }
  }
}

// A strike changes nothing for a decision whose supporters lost no votes in it.
proof fn others_are_unchanged(state: State, correction: Correction, id: ProposalId, before: Stamp) {
  require correction.is_complete(state), correction.effect is :strike(_)
  require not needs_a_look(state, correction, id)
  require every other: Stamp { (other <= before) == (other < correction.stamp) }

  claim not is_changed(state, id, before, correction.stamp)

  prove every tag: TopicId {
    lineage(state.topics, tag, before) == lineage(state.topics, tag, correction.stamp)
  } by {
    topics.only_merges_change_lineages(state.topics, tag, before, correction.stamp)
  }

  if state.proposals.row(id) is some(proposal)
      and proposal.decision is some(decision)
      and decision.stamp < correction.stamp {
    prove every member: MemberId {
      if proposal.supporters.has(member) {
        is_qualified_supporter(state, member, proposal, decision.stamp, before)
          == is_qualified_supporter(state, member, proposal, decision.stamp, correction.stamp)
      }
    } by {
      same_privileges(state, member, proposal, decision.stamp, before, correction.stamp)
    }
  }
}

spec fn is_skipped(state: State, correction: Correction, id: ProposalId, before: Stamp) -> Bool {
  not needs_a_look(state, correction, id)
    or correction.effect is :merge(_) and moves_nothing_used(state, before, correction.stamp)
}

proof fn skipped_are_unchanged(state: State, correction: Correction, before: Stamp) {
  require every other: Stamp { (other <= before) == (other < correction.stamp) }

  claim every id: ProposalId {
    if correction.is_complete(state) and is_skipped(state, correction, id, before) {
      not is_changed(state, id, before, correction.stamp)
    }
  } by {
    if correction.effect is :strike(_) {
      others_are_unchanged(state, correction, id, before)
    } else if moves_nothing_used(state, before, correction.stamp) {
      unused_topics_change_nothing(state, correction, id, before)
    }
  }
}
