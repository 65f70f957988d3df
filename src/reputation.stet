// A member's standing in every topic. It's never stored, but replayed from the votes that they've
// received each time that it's needed, so it can't disagree with the history.
import ./access { MemberId }
import ./history { Stamp }
import ./privileges { Privilege }
import ./standing { Gain, Standing, is_earned, total_at }
import ./state { State }
import ./topics { TopicId }
import ./worth { Direction, Weight, freshness }

// What a replay needs to know of a vote.
data Ballot {
  stamp: Stamp,
  direction: Direction,
  weights: Frozen<Map<TopicId, Weight>>,
  is_struck: Bool,
}

spec fn Ballot.gain(self, topic: TopicId) -> Gain {
  Gain { stamp: @stamp, amount: @direction.points * (@weights.get(topic) else 0) }
}

spec fn unstruck(ballots: [Ballot]) -> [Ballot] { ballots.filter(ballot => not ballot.is_struck) }

pub type Reputation { pub readonly standings: Map<TopicId, Standing>, pub readonly day: Int }
  claim every _, standing in @standings { standing.score.day == @day }

spec fn gains_in(standings: Map<TopicId, Standing>, topic: TopicId) -> [Gain] {
  if standings.get(topic) is some(standing) { standing.gains } else { [] }
}

// The votes that were played in a topic.
pub spec fn Reputation.gains(self, topic: TopicId) -> [Gain] { gains_in(@standings, topic) }

pub fn Reputation.score(self, topic: TopicId) -> Int {
  claim result == total_at(@gains(topic), Stamp.end_of(@day))

  @standings.get(topic)?.score.value else 0
}

// A privilege in a topic also covers every narrower one. `paths` are those of a question's tags.
pub fn Reputation.qualified(self, privilege: Privilege, paths: [List<TopicId>], at: Stamp) -> Bool {
  require at.sequence >= 0, at.day <= @day

  claim result == any path in paths {
    any topic in path { is_earned(@gains(topic), privilege, at) }
  }

  paths.any(path => path.any(topic => {
    @standings.get(topic) is some(standing) and standing.held(privilege, at)
  }))
}

fn count(edit standings: Map<TopicId, Standing>, ballot: Ballot) {
  claim every topic: TopicId {
    gains_in(standings, topic)
      == gains_in(old standings, topic)
        + if ballot.weights.has(topic) { [ballot.gain(topic)] } else { [] }
  }

  for topic, weight in ballot.weights {
    invariant every other: TopicId {
      gains_in(standings, other)
        == gains_in(old standings, other)
          + if ballot.weights.has(other) and not _rest.has(other) {
            [ballot.gain(other)]
          } else {
            []
          }
    }

    edit standing = standings.get_or_insert_by(topic, () => Standing(ballot.stamp.day))
    standing.add_vote(ballot.stamp, ballot.direction.points * weight)
  }
}

// The ballots have to be in order, and none may be later than `day`.
fn replay(ballots: [Ballot], day: Int) -> Reputation {
  // Every score, at every moment, is as if the struck votes had never been cast.
  claim result.day == day
  claim every topic: TopicId {
    every at: Stamp {
      total_at(result.gains(topic), at)
        == total_at(unstruck(ballots).map(ballot => ballot.gain(topic)), at)
    }
  }

  var standings = Map<TopicId, Standing>()
  for done, ballot in ballots {
    invariant every topic: TopicId {
      every at: Stamp {
        total_at(gains_in(standings, topic), at)
          == total_at(unstruck(ballots[..done]).map(each => each.gain(topic)), at)
      }
    }

    if not ballot.is_struck { count(edit standings, ballot) }
  }

  for _, edit standing in standings { standing.fade_to(day) }
  Reputation { standings, day }
}

// Returns a member's reputation at a point in the history, with the corrections made by then.
pub fn of(state: State, member: MemberId, at: Stamp) -> Reputation {
  replay(ballots_for(state, member, at, _ => true), at.day)
}

// Replays only the topics on `paths`, since other writers wait while supporters are judged.
pub fn qualifies(
  state: State,
  member: MemberId,
  privilege: Privilege,
  paths: [List<TopicId>],
  at: Stamp,
) -> Bool {
  subjects = Set.of(paths.flat_map(path => path))
  ballots = ballots_for(state, member, at, topic => subjects.has(topic))
  replay(ballots, at.day).qualified(privilege, paths, at)
}

fn ballots_for(
  state: State,
  member: MemberId,
  at: Stamp,
  is_wanted: fn(TopicId) -> Bool,
) -> List<Ballot> {
  // Many votes share their tags, so each path and each set of weights is worked out once.
  var known_paths = Map<TopicId, List<TopicId>>()
  var known_weights = Map<List<TopicId>, Frozen<Map<TopicId, Weight>>>()
  var ballots = List<Ballot>()
  for row in state.votes.all().under(member).through((member, at)) {
    vote = row.value()
    weights = known_weights.get_or_insert_by(vote.tags, () => {
      paths = vote.tags.map(tag => {
        copy known_paths.get_or_insert_by(tag, () => topics.path(state.topics, tag, at))
      })

      Frozen.of(worth.weights_by_topic(paths).filter((topic, _) => is_wanted(topic)))
    })

    is_struck = vote.was_struck_by(at)
    ballots.push(Ballot { stamp: row.key().1, direction: vote.direction, weights, is_struck })
  }

  ballots
}
