// Finds rings, which are groups whose members mostly vote for each other.
import graph { Graph }
import ./access { MemberId }

// A larger group that keeps to itself is a community.
pub const max_ring_size = 50
const min_votes_inside = 5

// How many up votes each member has given each other member.
pub type Ties = Map<MemberId, Map<MemberId, Int>>

fn is_mostly_inside(votes_inside: Int, votes_cast: Int) -> Bool {
  votes_inside >= min_votes_inside and votes_inside > votes_cast - votes_inside
}

// Members are numbered here, since the search goes over their ties many times.
data Voter { id: MemberId, votes_cast: Int, given: Map<Int, Int>, fans: List<Int> = [] }

fn Voter.votes_for(self, group: Set<Int>) -> Int {
  var total = 0
  for author, count in @given {
    if group.has(author) { total += count }
  }

  total
}

// Someone who has never voted can't be in a ring, and so gets no number.
fn number_voters(ties: Ties) -> List<Voter> {
  var numbers = Map<MemberId, Int>(), voters = List<Voter>()
  for id, given in ties {
    numbers[id] = voters.size
    voters.push(Voter { id, votes_cast: given.values().sum(), given: Map() })
  }

  for id, given in ties {
    number = numbers[id]
    for author_id, count in given {
      author = numbers.get(author_id) else continue
      voters[number].given[author] = count
      voters[author].fans.push(number)
    }
  }

  voters
}

// Which ties may hold a group together. A few stray votes are enough to join a ring to the whole
// community, so the search is repeated with stronger ties, and with just those that are returned.
data Glue { min_votes: Int, is_mutual: Bool }

fn Glue.holds(self, voters: [Voter], voter: Int, author: Int, count: Int) -> Bool {
  count >= @min_votes and (not @is_mutual or (voters[author].given.get(voter) else 0) >= @min_votes)
}

// Splits a group into the parts in which every member's ties lead to every other.
fn split(voters: [Voter], group: [Int], glue: Glue) -> List<List<Int>> {
  var places = Map<Int, Int>()
  for place, member in group { places[member] = place }

  glued = Graph.of(group, (edges, member) => {
    for author, count in voters[member].given {
      place = places.get(author) else continue
      if glue.holds(voters, member, author, count) { edges.add(place) }
    }
  })

  parts = glued.strongly_connected_components().to_lists().filter(part => part.size >= 2)
  parts.map(part => part.map(place => group[place]))
}

// Drops members until everyone who's left votes mostly for the others who are left.
fn core_of(voters: [Voter], group: [Int]) -> List<Int> {
  everyone = Set.of(group)
  var inside = Map.of(group, member => (member, voters[member].votes_for(everyone)))
  var to_check: List<Int> = group
  while to_check.pop() is some(member) {
    votes_inside = inside.get(member) else continue
    if is_mostly_inside(votes_inside, voters[member].votes_cast) { continue }
    _ = inside.swap_remove(member)
    for fan in voters[member].fans {
      edit left = inside.get(fan) else continue
      left -= voters[fan].given[member]
      to_check.push(fan)
    }
  }

  inside.keys()
}

fn rings_held_by(voters: [Voter], glue: Glue) -> List<List<Int>> {
  var found = List<List<Int>>()
  var pending: List<List<Int>> = [List.filled_by(voters.size, number => number)]
  while pending.pop() is some(group) {
    for part in split(voters, group, glue) {
      core = core_of(voters, part)
      if core.size < part.size {
        pending.push(core)
      } else if part.size <= max_ring_size {
        found.push(part)
      }
    }
  }

  found
}

// Returns each ring's members in order, smallest ring first. One ring may be inside another.
pub fn find(ties: Ties) -> List<List<MemberId>> {
  voters = number_voters(ties)
  strongest = voters.flat_map(voter => voter.given.values()).max() else return []
  var found = Set<List<MemberId>>(), min_votes = 1
  while min_votes <= strongest {
    for is_mutual in [false, true] {
      for ring in rings_held_by(voters, Glue { min_votes, is_mutual }) {
        found.add(ring.map(member => voters[member].id).sorted())
      }
    }

    min_votes *= 2
  }

  found.keys().sorted().sorted_by(ring => ring.size)
}
