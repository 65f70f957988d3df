// A member's standing in every topic. It's never stored, but replayed from the votes that they've
// received each time that it's needed, so it can't disagree with the history.
import ./access { MemberId }
import ./history { Stamp }
import ./privileges { Privilege }
import ./standing { Standing }
import ./state { State }
import ./topics { TopicId }
import ./worth { Direction, Weight, freshness }

// What a replay needs to know of a vote.
data Ballot {
  stamp: Stamp,
  direction: Direction,
  weights: Frozen<Map<TopicId, Weight>>,
  is_struck: Bool,
}

spec fn Ballot.worth(self, topic: TopicId, day: Int) -> Int {
  @direction.points * (@weights.get(topic) else 0) * freshness(day - @stamp.day)
}

spec fn unstruck(ballots: [Ballot]) -> [Ballot] { ballots.filter(ballot => not ballot.is_struck) }

pub type Reputation { pub readonly standings: Map<TopicId, Standing> }

spec fn Reputation.score_on(self, topic: TopicId, day: Int) -> Int {
  if @standings.get(topic) is some(standing) { standing.score.on(day) } else { 0 }
}

pub fn Reputation.score(self, topic: TopicId) -> Int { @standings.get(topic)?.score.value else 0 }

// A privilege in a topic also covers every narrower one. `paths` are those of a question's tags.
pub fn Reputation.qualified(self, privilege: Privilege, paths: [List<TopicId>], at: Stamp) -> Bool {
  paths.any(path => path.any(topic => {
    @standings.get(topic) is some(standing) and standing.held(privilege, at)
  }))
}

fn Reputation.count(edit self, ballot: Ballot, last_day: Int) {
  require ballot.stamp.day <= last_day

  claim every topic: TopicId {
    @score_on(topic, last_day)
      == (old self).score_on(topic, last_day) + ballot.worth(topic, last_day)
  }

  for topic, weight in ballot.weights {
    invariant every other: TopicId {
      @score_on(other, last_day)
        == (old self).score_on(other, last_day)
          + if _rest.has(other) { 0 } else { ballot.worth(other, last_day) }
    }

    edit standing = @standings.get_or_insert_by(topic, () => Standing(ballot.stamp.day))
    standing.add_vote(ballot.stamp, ballot.direction.points * weight)
  }
}

// The ballots have to be in order, and none may be later than `day`.
fn replay(ballots: [Ballot], day: Int) -> Reputation {
  // Every score is just what the other votes add up to, as if the struck ones had never been cast.
  claim every topic: TopicId {
    result.score(topic) == unstruck(ballots).sum(ballot => ballot.worth(topic, day))
  }

  var reputation = Reputation { standings: Map() }
  for done, ballot in ballots {
    invariant every topic: TopicId {
      reputation.score_on(topic, day)
        == unstruck(ballots[..done]).sum(each => each.worth(topic, day))
    }

    if not ballot.is_struck { reputation.count(ballot, day) }
  }

  for _, edit standing in reputation.standings { standing.fade_to(day) }
  reputation
}

// Returns a member's reputation at a point in the history, with the corrections made by then.
pub fn of(state: State, member: MemberId, at: Stamp) -> Reputation {
  replay(ballots_for(state, member, at, _ => true), at.day)
}

// Replays only the topics on `paths`, since other writers wait while supporters are judged.
pub fn qualifies(
  state: State,
  member: MemberId,
  privilege: Privilege,
  paths: [List<TopicId>],
  at: Stamp,
) -> Bool {
  subjects = Set.of(paths.flat_map(path => path))
  ballots = ballots_for(state, member, at, topic => subjects.has(topic))
  replay(ballots, at.day).qualified(privilege, paths, at)
}

fn ballots_for(
  state: State,
  member: MemberId,
  at: Stamp,
  is_wanted: fn(TopicId) -> Bool,
) -> List<Ballot> {
  // Many votes share their tags, so each path and each set of weights is worked out once.
  var known_paths = Map<TopicId, List<TopicId>>()
  var known_weights = Map<List<TopicId>, Frozen<Map<TopicId, Weight>>>()
  var ballots = List<Ballot>()
  for row in state.votes.all().under(member).through((member, at)) {
    vote = row.value()
    weights = known_weights.get_or_insert_by(vote.tags, () => {
      paths = vote.tags.map(tag => {
        copy known_paths.get_or_insert_by(tag, () => topics.path(state.topics, tag, at))
      })

      Frozen.of(worth.weights_by_topic(paths).filter((topic, _) => is_wanted(topic)))
    })

    is_struck = vote.was_struck_by(at)
    ballots.push(Ballot { stamp: row.key().1, direction: vote.direction, weights, is_struck })
  }

  ballots
}
