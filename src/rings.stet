// Finds rings, which are groups whose members mostly vote for each other.
import graph { Graph }
import ./access { MemberId }

// A larger group that keeps to itself is a community.
pub const max_ring_size = 50
const min_votes_inside = 5

// How many up votes each member has given each other member.
pub type Ties = Map<MemberId, Map<MemberId, Int>>

fn is_mostly_inside(votes_inside: Int, votes_cast: Int) -> Bool {
  votes_inside >= min_votes_inside and votes_inside > votes_cast - votes_inside
}

// Members are numbered here, since the search goes over their ties many times.
data Voter { id: MemberId, votes_cast: Int, given: Map<Int, Int>, fans: List<Int> = [] }

fn Voter.votes_for(self, group: Set<Int>) -> Int {
  var total = 0
  for author, count in @given {
    if group.has(author) { total += count }
  }

  total
}

// Someone who has never voted can't be in a ring, and so gets no number.
fn number_voters(ties: Ties) -> List<Voter> {
  var numbers = Map<MemberId, Int>(), voters = List<Voter>()
  for id, given in ties {
    numbers[id] = voters.size
    voters.push(Voter { id, votes_cast: given.values().sum(), given: Map() })
  }

  for id, given in ties {
    number = numbers[id]
    for author_id, count in given {
      author = numbers.get(author_id) else continue
      voters[number].given[author] = count
      voters[author].fans.push(number)
    }
  }

  voters
}

// Which ties may hold a group together. A few stray votes are enough to join a ring to the whole
// community, so the search is repeated with stronger ties, and with just those that are returned.
data Glue { min_votes: Int, is_mutual: Bool }

fn Glue.holds(self, voters: [Voter], voter: Int, author: Int, count: Int) -> Bool {
  count >= @min_votes and (not @is_mutual or (voters[author].given.get(voter) else 0) >= @min_votes)
}

// Splits a group into the parts in which every member's ties lead to every other.
fn split(voters: [Voter], group: [Int], glue: Glue) -> List<List<Int>> {
  var places = Map<Int, Int>()
  for place, member in group { places[member] = place }

  glued = Graph.of(group, (edges, member) => {
    for author, count in voters[member].given {
      place = places.get(author) else continue
      if glue.holds(voters, member, author, count) { edges.add(place) }
    }
  })

  parts = glued.strongly_connected_components().to_lists().filter(part => part.size >= 2)
  parts.map(part => part.map(place => group[place]))
}

// Drops members until everyone who's left votes mostly for the others who are left.
fn core_of(voters: [Voter], group: [Int]) -> List<Int> {
  everyone = Set.of(group)
  var inside = Map.of(group, member => (member, voters[member].votes_for(everyone)))
  var to_check: List<Int> = group
  while to_check.pop() is some(member) {
    votes_inside = inside.get(member) else continue
    if is_mostly_inside(votes_inside, voters[member].votes_cast) { continue }
    _ = inside.swap_remove(member)
    for fan in voters[member].fans {
      edit left = inside.get(fan) else continue
      left -= voters[fan].given[member]
      to_check.push(fan)
    }
  }

  inside.keys()
}

fn rings_held_by(voters: [Voter], glue: Glue) -> List<List<Int>> {
  var found = List<List<Int>>()
  var pending: List<List<Int>> = [List.filled_by(voters.size, number => number)]
  while pending.pop() is some(group) {
    for part in split(voters, group, glue) {
      core = core_of(voters, part)
      if core.size < part.size {
        pending.push(core)
      } else if part.size <= max_ring_size {
        found.push(part)
      }
    }
  }

  found
}

fn rings_by_weight(voters: [Voter]) -> List<List<Int>> {
  strongest = voters.flat_map(voter => voter.given.values()).max() else return []
  var found = List<List<Int>>(), min_votes = 1
  while min_votes <= strongest {
    for is_mutual in [false, true] {
      found += rings_held_by(voters, Glue { min_votes, is_mutual })
    }

    min_votes *= 2
  }

  found
}

fn Voter.votes_for_one(self, author: Int) -> Int { @given.get(author) else 0 }

// The largest ring that a member forms with those who have exchanged votes with them. Their votes
// all lead to each other through the hub, so it's enough to drop whoever mostly votes elsewhere.
// That isn't left to `core_of`, which would go over all of a popular member's ties for every hub.
fn ring_around(voters: [Voter], hub: Int) -> List<Int>? {
  var group = voters[hub].given.keys().filter(other => voters[other].given.has(hub)) + [hub]
  if group.size > max_ring_size { return none }
  while group.has(hub) {
    kept = group.filter(member => {
      voter = voters[member]
      is_mostly_inside(group.sum(other => voter.votes_for_one(other)), voter.votes_cast)
    })

    if kept.size == group.size { return group }
    group = kept
  }

  none
}

// Two rings that share a member make one ring, unless that would be too large. This joins them
// until no more can be, so that a club is flagged whole and not as many parts.
fn join_overlapping(rings: [List<Int>]) -> List<List<Int>> {
  var wholes = Map<Int, List<Int>>(), wholes_with = Map<Int, Set<Int>>()
  for number, ring in rings.sorted_by(ring => -ring.size) {
    var whole = Set.of(ring)
    loop {
      var shared = Map<Int, Int>()
      for member in whole {
        for other in wholes_with.get_or_insert(member, Set()) { shared.increment(other) }
      }

      fitting =
        shared.filter((other, count) => whole.size + wholes[other].size - count <= max_ring_size)
      closest = fitting.keys().max_by(other => shared[other]) else break
      for member in wholes[closest] {
        whole.add(member)
        wholes_with[member].swap_remove(closest)
      }

      _ = wholes.swap_remove(closest)
    }

    for member in whole { wholes_with[member].add(number) }
    wholes[number] = whole.keys()
  }

  wholes.values()
}

// Returns each ring's members in order, smallest ring first. One ring may be inside another.
pub fn find(ties: Ties) -> List<List<MemberId>> {
  voters = number_voters(ties)
  by_weight = rings_by_weight(voters)
  around_hubs = List.filled_by(voters.size, hub => hub).filter_map(hub => ring_around(voters, hub))

  // A ring that its ties' weight sets apart is flagged by itself, even inside a larger one.
  rings = by_weight + join_overlapping(by_weight + around_hubs)
  found = Set.of(rings.map(ring => ring.map(member => voters[member].id).sorted()))
  found.keys().sorted().sorted_by(ring => ring.size)
}
