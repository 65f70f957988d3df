// Finds rings, which are groups whose members mostly vote for each other.
import graph { Graph }
import ./access { MemberId }

// A larger group that keeps to itself is a community.
pub const max_ring_size = 50
const min_votes_inside = 5

// How many up votes each member has given each other member.
pub type Ties = Map<MemberId, Map<MemberId, Int>>

fn is_mostly_inside(votes_inside: Int, votes_cast: Int) -> Bool {
  votes_inside >= min_votes_inside and votes_inside > votes_cast - votes_inside
}

// Members are numbered here, since the search goes over their ties many times.
data Voter {
  id: MemberId,
  votes_cast: Int,
  given: Map<Int, Int>,
  fans: List<Int> = [],
  backing: Map<Int, Int> = Map(),
}

fn Voter.votes_for_one(self, author: Int) -> Int { @given.get(author) else 0 }

fn Voter.votes_for(self, group: Set<Int>) -> Int {
  var total = 0
  for author, count in @given {
    if group.has(author) { total += count }
  }

  total
}

// Either member may have voted for thousands, so this goes over the one with fewer ties.
fn common_authors(one: Voter, other: Voter) -> List<Int> {
  if one.given.size <= other.given.size {
    one.given.keys().filter(author => other.given.has(author))
  } else {
    other.given.keys().filter(author => one.given.has(author))
  }
}

// A tie's backing is how many of the voter's votes went to others who also vote for that author.
// It's high inside a club, even at one vote apiece, and low when an outsider votes for a member.
fn backing_of(voters: [Voter], voter: Voter) -> Map<Int, Int> {
  var backing = Map.of(voter.given.keys(), author => (author, 0))

  // Skip whoever spreads their votes too widely to be in any ring, since they'd take the longest.
  most_inside = voter.given.values().sorted().last_items(max_ring_size - 1).sum()
  if not is_mostly_inside(most_inside, voter.votes_cast) { return backing }

  for backer, count in voter.given {
    for author in common_authors(voter, voters[backer]) { backing[author] += count }
  }

  backing
}

// Someone who has never voted can't be in a ring, and so gets no number.
fn number_voters(ties: Ties) -> List<Voter> {
  var numbers = Map<MemberId, Int>(), voters = List<Voter>()
  for id, given in ties {
    numbers[id] = voters.size
    voters.push(Voter { id, votes_cast: given.values().sum(), given: Map() })
  }

  for id, given in ties {
    number = numbers[id]
    for author_id, count in given {
      author = numbers.get(author_id) else continue
      voters[number].given[author] = count
      voters[author].fans.push(number)
    }
  }

  for number in 0..voters.size { voters[number].backing = backing_of(voters, voters[number]) }
  voters
}

// Which ties may hold a group together. A few stray votes are enough to join a ring to the whole
// community, so the search is repeated with heavier ties, with just those that are returned, and
// with those that are backed by at least some percent of the voter's votes.
type Glue = given(Int) | returned(Int) | backed(Int)

fn Glue.holds(self, voters: [Voter], voter: Int, author: Int, count: Int) -> Bool {
  match self {
    :given(min_votes) => count >= min_votes
    :returned(min_votes) => min(count, voters[author].votes_for_one(voter)) >= min_votes
    :backed(percent) => voters[voter].backing[author] * 100 >= voters[voter].votes_cast * percent
  }
}

// Splits a group into the parts in which every member's ties lead to every other.
fn split(voters: [Voter], group: [Int], glue: Glue) -> List<List<Int>> {
  var places = Map<Int, Int>()
  for place, member in group { places[member] = place }

  glued = Graph.of(group, (edges, member) => {
    for author, count in voters[member].given {
      place = places.get(author) else continue
      if glue.holds(voters, member, author, count) { edges.add(place) }
    }
  })

  parts = glued.strongly_connected_components().to_lists().filter(part => part.size >= 2)
  parts.map(part => part.map(place => group[place]))
}

// Drops members until everyone who's left votes mostly for the others who are left.
fn core_of(voters: [Voter], group: [Int]) -> List<Int> {
  everyone = Set.of(group)
  var inside = Map.of(group, member => (member, voters[member].votes_for(everyone)))
  var to_check: List<Int> = group
  while to_check.pop() is some(member) {
    votes_inside = inside.get(member) else continue
    if is_mostly_inside(votes_inside, voters[member].votes_cast) { continue }
    _ = inside.swap_remove(member)
    for fan in voters[member].fans {
      edit left = inside.get(fan) else continue
      left -= voters[fan].given[member]
      to_check.push(fan)
    }
  }

  inside.keys()
}

// Returns the parts of these groups that are rings, and those that would be if they were smaller.
fn held_by(
  voters: [Voter],
  take groups: List<List<Int>>,
  glue: Glue,
) -> (List<List<Int>>, List<List<Int>>) {
  var rings = List<List<Int>>(), communities = List<List<Int>>(), pending = groups
  while pending.pop() is some(group) {
    for part in split(voters, group, glue) {
      core = core_of(voters, part)
      if core.size < part.size {
        pending.push(core)
      } else if part.size <= max_ring_size {
        rings.push(part)
      } else {
        communities.push(part)
      }
    }
  }

  (rings, communities)
}

fn numbers_of(voters: [Voter]) -> List<Int> { List.filled_by(voters.size, number => number) }

fn rings_by_weight(voters: [Voter]) -> List<List<Int>> {
  strongest = voters.flat_map(voter => voter.given.values()).max() else return []
  var found = List<List<Int>>(), min_votes = 1
  while min_votes <= strongest {
    for glue in [Glue.given(min_votes), :returned(min_votes)] {
      found += held_by(voters, [numbers_of(voters)], glue).0
    }

    min_votes *= 2
  }

  found
}

// Only what's still too large is split further, so that a club comes out whole.
fn rings_by_backing(voters: [Voter]) -> List<List<Int>> {
  var found = List<List<Int>>(), too_large: List<List<Int>> = [numbers_of(voters)]
  for percent in 2..100 by 2 {
    (rings, communities) = held_by(voters, too_large, :backed(percent))
    found += rings
    too_large = communities
  }

  found
}

// The largest ring that a member forms with those who have exchanged votes with them. Their votes
// all lead to each other through the hub, so it's enough to drop whoever mostly votes elsewhere.
// That isn't left to `core_of`, which would go over all of a popular member's ties for every hub.
fn ring_around(voters: [Voter], hub: Int) -> List<Int>? {
  var group = voters[hub].given.keys().filter(other => voters[other].given.has(hub)) + [hub]
  if group.size > max_ring_size { return none }
  while group.has(hub) {
    kept = group.filter(member => {
      voter = voters[member]
      is_mostly_inside(group.sum(other => voter.votes_for_one(other)), voter.votes_cast)
    })

    if kept.size == group.size { return group }
    group = kept
  }

  none
}

// Two rings that share a member make one ring, unless that would be too large. This joins them
// until no more can be, so that a club is flagged whole and not as many parts.
fn join_overlapping(rings: [List<Int>]) -> List<List<Int>> {
  var wholes = Map<Int, List<Int>>(), wholes_with = Map<Int, Set<Int>>()
  for number, ring in rings.sorted_by(ring => -ring.size) {
    var whole = Set.of(ring)
    loop {
      var shared = Map<Int, Int>()
      for member in whole {
        for other in wholes_with.get_or_insert(member, Set()) { shared.increment(other) }
      }

      fitting =
        shared.filter((other, count) => whole.size + wholes[other].size - count <= max_ring_size)
      closest = fitting.keys().max_by(other => shared[other]) else break
      for member in wholes[closest] {
        whole.add(member)
        wholes_with[member].swap_remove(closest)
      }

      _ = wholes.swap_remove(closest)
    }

    for member in whole { wholes_with[member].add(number) }
    wholes[number] = whole.keys()
  }

  wholes.values()
}

// Returns each ring's members in order, smallest ring first. One ring may be inside another.
pub fn find(ties: Ties) -> List<List<MemberId>> {
  voters = number_voters(ties)
  by_weight = rings_by_weight(voters)
  around_hubs = numbers_of(voters).filter_map(hub => ring_around(voters, hub))

  // A ring that its ties' weight sets apart is flagged by itself, even inside a larger one.
  rings = by_weight + join_overlapping(by_weight + rings_by_backing(voters) + around_hubs)
  found = Set.of(rings.map(ring => ring.map(member => voters[member].id).sorted()))
  found.keys().sorted().sorted_by(ring => ring.size)
}
