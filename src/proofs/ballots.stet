// Why the ballots that are read from the tables are the votes that src/merit.stet describes.
part of reputation

spec fn are_true_paths(known: Map<TopicId, List<TopicId>>, tree: Topics, at: Stamp) -> Bool {
  every tag, path in known { path == lineage(tree, tag, at) }
}

proof fn is_the_nearest_tags(tree: Topics, tags: [TopicId], topic: TopicId, at: Stamp) {
  spec weight = weight_in(tree, tags, topic, at)
  claim every tag in tags {
    every level, reached in lineage(tree, tag, at) {
      reached != topic or weight >= weight_at(level)
    }
  }

  claim weight == 0 or any tag in tags {
    any level in 0..lineage(tree, tag, at).size {
      lineage(tree, tag, at)[level] == topic and weight == weight_at(level)
    }
  }

  if tags.size > 0 { is_the_nearest_tags(tree, tags[..tags.size - 1], topic, at) }
}

// Whether `seen` has some of the votes that count, in order.
spec fn are_some_received(
  seen: [(VoteKey, Vote)],
  all: Votes,
  member: MemberId,
  at: Stamp,
) -> Bool {
  seen.strictly_sorted((a, b) => a.0 < b.0) and every (key, vote) in seen {
    identical(all.row(key), some(vote)) and counts_for(member, key, vote, at)
  }
}

spec fn has_read_so_far(
  seen: [(VoteKey, Vote)],
  left: SpecMap<VoteKey, Vote>,
  all: Votes,
  member: MemberId,
  at: Stamp,
) -> Bool {
  are_some_received(seen, all, member, at) and every key: VoteKey {
    if left.has(key) {
      key.0 == member and every row in seen { row.0 < key }
    } else {
      all.row(key) is not some(vote)
        or not counts_for(member, key, vote, at)
        or seen.any(it => it.0 == key)
    }
  }
}

proof fn are_those_received(seen: [(VoteKey, Vote)], all: Votes, member: MemberId, at: Stamp) {
  require are_some_received(seen, all, member, at)
  require every key: VoteKey {
    if all.row(key) is some(vote) and counts_for(member, key, vote, at) {
      seen.any(it => it.0 == key)
    }
  }

  claim seen == received(all, member, at)

  wanted = received(all, member, at)
  prove all.entries().strictly_sorted((a, b) => a.0 < b.0)

  same_members_sorted(seen, wanted, (a, b) => a.0 < b.0)
}

proof fn replayed_in_full(
  earned: Reputation,
  state: State,
  member: MemberId,
  topic: TopicId,
  at: Stamp,
) {
  spec gains = gains_of(state.votes, state.topics, member, topic, at)

  require every moment: Stamp {
    total_at(earned.gains(topic), moment) == total_at(gains, moment)
  }

  claim total_at(earned.gains(topic), Stamp.end_of(at.day)) == score_of(state, member, topic, at)
  claim earned.has_privileges_of(state, member, topic, at)

  prove every privilege: Privilege {
    every moment: Stamp {
      is_earned(earned.gains(topic), privilege, moment) == is_earned(gains, privilege, moment)
    }
  }
}

pub proof fn judged_by_paths(
  earned: Reputation,
  state: State,
  member: MemberId,
  privilege: Privilege,
  tags: [TopicId],
  paths: [List<TopicId>],
  at: Stamp,
  hindsight: Stamp,
) {
  require paths.size == tags.size
    and every i, tag in tags { paths[i] == lineage(state.topics, tag, hindsight) }
  require every path in paths {
    every topic in path { earned.has_privileges_of(state, member, topic, hindsight) }
  }

  claim is_qualified(state.votes, state.topics, member, privilege, tags, at, hindsight)
    == any path in paths {
      any topic in path { is_earned(earned.gains(topic), privilege, at) }
    }
}

// The harm to rule out is a struck vote that leaves any trace. `never_cast` is the table that there
// would have been without those votes, and scores and privileges depend only on these gains.
pub proof fn struck_votes_leave_no_trace(
  all: Votes,
  never_cast: Votes,
  tree: Topics,
  member: MemberId,
  at: Stamp,
) {
  require every key: VoteKey {
    is_struck = all.row(key)?.strike is some(strike) and strike.stamp <= at
    identical(never_cast.row(key), if is_struck { none } else { all.row(key) })
  }

  claim every topic: TopicId {
    gains_of(all, tree, member, topic, at) == gains_of(never_cast, tree, member, topic, at)
  }

  left = received(all, member, at)
  prove all.entries().strictly_sorted((a, b) => a.0 < b.0)
  are_those_received(left, never_cast, member, at)
}
