// A member's standing in every topic. It's never stored, but replayed from the votes that they've
// received each time that it's needed, so it can't disagree with the history.
part proofs/ballots

import ./access { MemberId }
import ./history { Stamp }
import ./merit {
  counts_for, gain_of, gains_of, held, is_qualified, received, score_of, weight_at, weight_in,
}
import ./privileges { Privilege }
import ./standing { Gain, Standing, is_earned, total_at }
import ./state { State }
import ./topics { TopicId, Topics, lineage }
import ./votes { Vote, VoteKey, Votes }
import ./worth { Direction, Weight }

// What a replay needs to know of a vote.
data Ballot { stamp: Stamp, direction: Direction, weights: Frozen<Map<TopicId, Weight>> }

spec fn Ballot.gain(self, topic: TopicId) -> Gain {
  Gain { stamp: @stamp, amount: @direction.points * (@weights.get(topic) else 0) }
}

pub type Reputation { pub readonly standings: Map<TopicId, Standing>, pub readonly day: Int }
  claim every _, standing in @standings { standing.score.day == @day }

spec fn gains_in(standings: Map<TopicId, Standing>, topic: TopicId) -> [Gain] {
  if standings.get(topic) is some(standing) { standing.gains } else { [] }
}

// The votes that were played in a topic.
pub spec fn Reputation.gains(self, topic: TopicId) -> [Gain] { gains_in(@standings, topic) }

// Each privilege is held, at each moment of the past, just when the member's saved votes earn it.
pub spec fn Reputation.has_privileges_of(
  self,
  state: State,
  member: MemberId,
  topic: TopicId,
  hindsight: Stamp,
) -> Bool {
  every privilege: Privilege {
    every at: Stamp {
      is_earned(@gains(topic), privilege, at)
        == held(state, member, topic, privilege, at, hindsight)
    }
  }
}

pub fn Reputation.score(self, topic: TopicId) -> Int {
  claim result == total_at(@gains(topic), Stamp.end_of(@day))

  @standings.get(topic)?.score.value else 0
}

// A privilege in a topic also covers every narrower one. `paths` are those of a question's tags.
pub fn Reputation.qualified(self, privilege: Privilege, paths: [List<TopicId>], at: Stamp) -> Bool {
  require at.sequence >= 0, at.day <= @day

  claim result == any path in paths {
    any topic in path { is_earned(@gains(topic), privilege, at) }
  }

  paths.any(path => path.any(topic => {
    @standings.get(topic) is some(standing) and standing.held(privilege, at)
  }))
}

fn count(edit standings: Map<TopicId, Standing>, ballot: Ballot) {
  claim every topic: TopicId {
    gains_in(standings, topic)
      == gains_in(old standings, topic)
        + if ballot.weights.has(topic) { [ballot.gain(topic)] } else { [] }
  }

  for topic, weight in ballot.weights {
    invariant every other: TopicId {
      gains_in(standings, other)
        == gains_in(old standings, other)
          + if ballot.weights.has(other) and not _rest.has(other) {
            [ballot.gain(other)]
          } else {
            []
          }
    }

    edit standing = standings.get_or_insert_by(topic, () => Standing(ballot.stamp.day))
    standing.add_vote(ballot.stamp, ballot.direction.points * weight)
  }
}

// The ballots have to be in order, and none may be later than `day`.
fn replay(ballots: [Ballot], day: Int) -> Reputation {
  claim result.day == day
  claim every topic: TopicId {
    every at: Stamp {
      total_at(result.gains(topic), at) == total_at(ballots.map(ballot => ballot.gain(topic)), at)
    }
  }

  var standings = Map<TopicId, Standing>()
  for done, ballot in ballots {
    invariant every topic: TopicId {
      every at: Stamp {
        total_at(gains_in(standings, topic), at)
          == total_at(ballots[..done].map(each => each.gain(topic)), at)
      }
    }

    count(edit standings, ballot)
  }

  for _, edit standing in standings { standing.fade_to(day) }
  Reputation { standings, day }
}

// Returns a member's reputation at a point in the history, with the corrections made by then.
pub fn of(state: State, member: MemberId, at: Stamp) -> Reputation {
  claim result.day == at.day
  claim every topic: TopicId { result.score(topic) == score_of(state, member, topic, at) }
  claim every topic: TopicId { result.has_privileges_of(state, member, topic, at) }

  earned = replay(ballots_for(state, member, at, _ => true), at.day)
  prove every topic: TopicId {
    earned.score(topic) == score_of(state, member, topic, at)
      and earned.has_privileges_of(state, member, topic, at)
  } by {
    replayed_in_full(earned, state, member, topic, at)
  }

  earned
}

// Replays only the topics that the tags lead to, since other writers wait while supporters are
// judged.
pub fn qualifies(
  state: State,
  member: MemberId,
  privilege: Privilege,
  tags: [TopicId],
  at: Stamp,
) -> Bool {
  claim result == is_qualified(state.votes, state.topics, member, privilege, tags, at, at)

  paths = topics.paths(state.topics, tags, at)
  subjects = Set.of(paths.flat_map(path => path))
  earned = replay(ballots_for(state, member, at, topic => subjects.has(topic)), at.day)
  prove every path in paths {
    every topic in path { earned.has_privileges_of(state, member, topic, at) }
  } by {
    prove subjects.has(topic)
    replayed_in_full(earned, state, member, topic, at)
  }

  proof judged_by_paths(earned, state, member, privilege, tags, paths, at, at)
  earned.qualified(privilege, paths, at)
}

fn ballots_for(
  state: State,
  member: MemberId,
  at: Stamp,
  is_wanted: fn(TopicId) -> Bool,
) -> List<Ballot> {
  claim every topic: TopicId {
    if is_wanted(topic) {
      result.map(ballot => ballot.gain(topic))
        == gains_of(state.votes, state.topics, member, topic, at)
    }
  }

  // Many votes share their tags, so each path and each set of weights is worked out once.
  var known_paths = Map<TopicId, List<TopicId>>()
  var known_weights = Map<List<TopicId>, Frozen<Map<TopicId, Weight>>>()
  var ballots = List<Ballot>()
  spec var seen = List<(VoteKey, Vote)>()
  for row in state.votes.all().under(member) {
    invariant are_true_paths(known_paths, state.topics, at)
    invariant every tags, weights in known_weights {
      every topic: TopicId {
        if is_wanted(topic) {
          (weights.get(topic) else 0) == weight_in(state.topics, tags, topic, at)
        }
      }
    }

    invariant every topic: TopicId {
      if is_wanted(topic) {
        ballots.map(ballot => ballot.gain(topic))
          == seen.map(((key, vote)) => gain_of(key, vote, state.topics, topic, at))
      }
    }

    invariant has_read_so_far(seen, _rest.rows_left(), state.votes, member, at)

    (stamp, vote) = (row.key().1, row.value())
    if stamp > at { break }
    if vote.was_struck_by(at) { continue }
    weights = known_weights.get_or_insert_by(vote.tags, () => {
      all = weights_for(state.topics, vote.tags, at, edit known_paths)
      Frozen.of(all.filter((topic, _) => is_wanted(topic)))
    })

    ballots.push(Ballot { stamp, direction: vote.direction, weights })
    spec seen = seen + [(row.key(), vote)]
  }

  proof are_those_received(seen, state.votes, member, at)
  ballots
}

fn weights_for(
  tree: Topics,
  tags: [TopicId],
  at: Stamp,
  edit known_paths: Map<TopicId, List<TopicId>>,
) -> Map<TopicId, Weight> {
  proved require are_true_paths(known_paths, tree, at)

  claim are_true_paths(known_paths, tree, at)
  claim every topic: TopicId {
    (result.get(topic) else 0) == weight_in(tree, tags, topic, at)
  }

  var paths = List<List<TopicId>>()
  for done, tag in tags {
    invariant are_true_paths(known_paths, tree, at)
    invariant paths.size == done and every i in 0..done { paths[i] == lineage(tree, tags[i], at) }

    paths.push(known_paths.get_or_insert_by(tag, () => topics.path(tree, tag, at)))
  }

  weights = worth.weights_by_topic(paths)
  prove every topic: TopicId {
    (weights.get(topic) else 0) == weight_in(tree, tags, topic, at)
  } by {
    is_the_nearest_tags(tree, tags, topic, at)
  }

  weights
}
