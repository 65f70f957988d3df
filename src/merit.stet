// README.md's rules for scores and privileges, in terms of the saved votes and topics. Only claims
// use these. With the code that they judge, they share only its tables of numbers and privileges.
//
// `hindsight` is when one looks back: the strikes and merges made by then apply to the whole past.
import ./access { MemberId }
import ./history { Stamp }
import ./privileges { Privilege }
import ./proposals { Proposal }
import ./standing { Gain, is_earned, total_at }
import ./state { State }
import ./topics { TopicId, Topics, lineage }
import ./votes { Vote, VoteKey, Votes }
import ./worth { full_weight }

pub spec fn weight_at(level: Int) -> Int {
  if 0 <= level <= 15 { full_weight >> level } else { 0 }
}

// A vote has the weight that its nearest tag gives it, however many others lead to the topic.
pub spec fn weight_in(tree: Topics, tags: [TopicId], topic: TopicId, hindsight: Stamp) -> Int {
  claim 0 <= result <= full_weight

  tag = tags.last() else return 0
  weight = if lineage(tree, tag, hindsight).find(topic) is some(level) {
    weight_at(level)
  } else {
    0
  }

  max(weight, weight_in(tree, tags[..tags.size - 1], topic, hindsight))
}

pub spec fn counts_for(member: MemberId, key: VoteKey, vote: Vote, hindsight: Stamp) -> Bool {
  key.0 == member
    and key.1 <= hindsight
    and (vote.strike is not some(strike) or strike.stamp > hindsight)
}

// What's left of a member's votes once the struck ones are taken out, oldest first.
pub spec fn received(all: Votes, member: MemberId, hindsight: Stamp) -> [(VoteKey, Vote)] {
  all.entries().filter(((key, vote)) => counts_for(member, key, vote, hindsight))
}

pub spec fn gain_of(
  key: VoteKey,
  vote: Vote,
  tree: Topics,
  topic: TopicId,
  hindsight: Stamp,
) -> Gain {
  Gain {
    stamp: key.1,
    amount: vote.direction.points * weight_in(tree, vote.tags, topic, hindsight),
  }
}

pub spec fn gains_of(
  all: Votes,
  tree: Topics,
  member: MemberId,
  topic: TopicId,
  hindsight: Stamp,
) -> [Gain] {
  received(all, member, hindsight).map(((key, vote)) => gain_of(key, vote, tree, topic, hindsight))
}

pub spec fn score_of(state: State, member: MemberId, topic: TopicId, at: Stamp) -> Int {
  total_at(gains_of(state.votes, state.topics, member, topic, at), at)
}

pub spec fn held(
  state: State,
  member: MemberId,
  topic: TopicId,
  privilege: Privilege,
  at: Stamp,
  hindsight: Stamp,
) -> Bool {
  is_earned(gains_of(state.votes, state.topics, member, topic, hindsight), privilege, at)
}

// A privilege in a topic covers the questions that are tagged with it, or with a narrower one.
pub spec fn is_qualified(
  all: Votes,
  tree: Topics,
  member: MemberId,
  privilege: Privilege,
  tags: [TopicId],
  at: Stamp,
  hindsight: Stamp,
) -> Bool {
  opaque

  any tag in tags {
    any topic in lineage(tree, tag, hindsight) {
      is_earned(gains_of(all, tree, member, topic, hindsight), privilege, at)
    }
  }
}

// The tags that a proposal's question had when it was made, and those that it was asked with.
pub spec fn subjects_of(proposal: Proposal) -> [TopicId] { proposal.tags + proposal.lost_tags }

pub spec fn is_qualified_supporter(
  state: State,
  member: MemberId,
  proposal: Proposal,
  at: Stamp,
  hindsight: Stamp,
) -> Bool {
  proposal.supporters.has(member)
    and is_qualified(
      state.votes,
      state.topics,
      member,
      proposal.privilege(),
      subjects_of(proposal),
      at,
      hindsight,
    )
}

pub spec fn are_the_qualified(
  members: Set<MemberId>,
  state: State,
  proposal: Proposal,
  at: Stamp,
  hindsight: Stamp,
) -> Bool {
  every member: MemberId {
    members.has(member) == is_qualified_supporter(state, member, proposal, at, hindsight)
  }
}
