// Two searches that split the community where its ties don't lead both ways, and trim each part of
// those who mostly vote elsewhere. One goes by the ties' weight, and the other by their backing.
// Neither is proved to find anything.
import graph { Graph }
import random
import ./reach { Reach }
import ./ties { is_mostly_inside, max_ring_size }
import ./voters { Voter }

// A chain of rings comes away from a community one at a time, at a round of splitting and trimming
// for each, and hostile votes can make every round costly. This is how much work the whole search
// may give to that, which takes 3 to 5 of its ten seconds. It's counted in ties and not by the
// clock, so that the same votes always give the same list.
pub const max_spare_work = 1_500_000_000

// Starting on a community takes about as long as this many looks at each of its ties.
const work_to_start = 30

// A community gets this many rounds even when there's no work to spare. Ordinary votes need fewer.
const min_rounds = 20

// Which ties may hold a group together. A few stray votes are enough to join a ring to the whole
// community, so the search is repeated with heavier ties, with just those that are returned, and
// with those that are backed by at least some percent of the voter's votes.
type Glue = given(Int) | returned(Int) | backed(Int)

fn Glue.holds(self, voters: [Voter], voter: Int, author: Int, count: Int) -> Bool {
  match self {
    :given(min_votes) => count >= min_votes
    :returned(min_votes) => min(count, voters[author].votes_for_one(voter)) >= min_votes
    :backed(percent) => voters[voter].backing[author] * 100 >= voters[voter].votes_cast * percent
  }
}

fn places_in(group: [Int]) -> Map<Int, Int> {
  var places = Map<Int, Int>()
  for place, member in group { places[member] = place }
  places
}

// The graph's nodes are the members' places.
fn glued_ties(voters: [Voter], places: Map<Int, Int>, glue: Glue) -> Graph {
  Graph.of(places.keys(), (edges, member) => {
    for author, count in voters[member].given {
      place = places.get(author) else continue
      if glue.holds(voters, member, author, count) { edges.add(place) }
    }
  })
}

// Splits a group into the parts in which every member's ties lead to every other.
fn split(voters: [Voter], group: [Int], glue: Glue) -> List<List<Int>> {
  parts = glued_ties(voters, places_in(group), glue).strongly_connected_components().to_lists()
  parts.filter(part => part.size >= 2).map(part => part.map(place => group[place]))
}

// What's left of a group once everyone in it votes mostly for the others. `inside` has those votes.
type Core { inside: Map<Int, Int> }

fn Core.new(voters: [Voter], group: [Int]) -> Core {
  everyone = Set.of(group)
  var core = Core { inside: Map.of(group, member => (member, voters[member].votes_for(everyone))) }
  _ = core.drop(voters, group.filter(member => not core.holds(voters, member)))
  core
}

fn Core.holds(self, voters: [Voter], member: Int) -> Bool {
  is_mostly_inside(@inside[member], voters[member].votes_cast)
}

// Drops these members, and whoever then votes mostly elsewhere. Returns all who were dropped.
fn Core.drop(edit self, voters: [Voter], take leaving: List<Int>) -> List<Int> {
  var dropped = List<Int>()
  while leaving.pop() is some(member) {
    if @inside.swap_remove(member) is none { continue }
    dropped.push(member)
    for fan in voters[member].fans {
      edit left = @inside.get(fan) else continue
      left -= voters[fan].given[member]
      if not @holds(voters, fan) { leaving.push(fan) }
    }
  }

  dropped
}

// A group, and how many rounds of splitting and trimming have led to it.
data Piece { members: List<Int>, rounds: Int }

// The pieces that came away from a community, and what's left of it.
data WornDown { pieces: List<Piece>, rest: List<Int> }

// Goes on splitting and trimming a community, by dropping whoever's ties no longer lead to and from
// one member. That seldom has to look at the rest, however many rounds it takes. What's left has
// settled, unless there was no more work to spare.
fn wear_down(
  voters: [Voter],
  take core: Core,
  take rounds: Int,
  glue: Glue,
  edit spare_work: Int,
) -> WornDown {
  group = core.inside.keys()
  if rounds >= min_rounds and spare_work <= 0 { return WornDown { pieces: [], rest: group } }

  // A root that soon comes away wastes this work, so it isn't simply the first or the last member.
  var rng = random.new(u64(group.size))
  root = rng.below(group.size)
  places = places_in(group)
  glued = glued_ties(voters, places, glue)
  var from_root = Reach(glued, root), to_root = Reach(glued.reversed(), root)
  spare_work -= group.sum(member => 1 + voters[member].given.size) * work_to_start

  // Some is kept back, so that one costly chain doesn't leave the others none.
  max_work = spare_work * 3 / 4
  var pieces = List<Piece>()
  var cut_off = places.values().filter(place => not from_root.has(place) or not to_root.has(place))
  while not cut_off.is_empty()
      and (rounds < min_rounds or from_root.work + to_root.work < max_work) {
    members = cut_off.map(place => group[place])
    pieces.push(Piece { members, rounds })
    dropped = core.drop(voters, members).map(member => places[member])
    cut_off = Set.of(from_root.remove(dropped) + to_root.remove(dropped)).keys()
    rounds += 1
  }

  spare_work -= from_root.work + to_root.work
  WornDown { pieces, rest: core.inside.keys() }
}

// The parts that are rings, and those that are still too large to be.
data Held { rings: List<List<Int>>, communities: List<List<Int>> }

// Splits and trims these groups, until the glue holds each part together.
fn held_by(voters: [Voter], groups: [List<Int>], glue: Glue, edit spare_work: Int) -> Held {
  var rings = List<List<Int>>(), communities = List<List<Int>>()
  var pending = groups.map(members => Piece { members, rounds: 0 })
  while pending.pop() is some(piece) {
    rounds = piece.rounds + 1
    for part in split(voters, piece.members, glue) {
      core = Core(voters, part)
      if core.inside.size == part.size {
        if part.size <= max_ring_size { rings.push(part) } else { communities.push(part) }
      } else if core.inside.size <= max_ring_size {
        pending.push(Piece { members: core.inside.keys(), rounds })
      } else {
        WornDown { pieces, rest } = wear_down(voters, core, rounds, glue, edit spare_work)
        pending += pieces
        if rest.size > max_ring_size {
          communities.push(rest)
        } else {
          pending.push(Piece { members: rest, rounds })
        }
      }
    }
  }

  Held { rings, communities }
}

fn numbers_of(voters: [Voter]) -> List<Int> { List.filled_by(voters.size, number => number) }

pub fn rings_by_weight(voters: [Voter], edit spare_work: Int) -> List<List<Int>> {
  strongest = voters.flat_map(voter => voter.given.values()).max() else return []
  var found = List<List<Int>>(), min_votes = 1
  while min_votes <= strongest {
    for glue in [Glue.given(min_votes), :returned(min_votes)] {
      found += held_by(voters, [numbers_of(voters)], glue, edit spare_work).rings
    }

    min_votes *= 2
  }

  found
}

// Only what's still too large is split further, so that a club comes out whole.
pub fn rings_by_backing(voters: [Voter], edit spare_work: Int) -> List<List<Int>> {
  var found = List<List<Int>>(), too_large: List<List<Int>> = [numbers_of(voters)]
  for percent in 2..100 by 2 {
    Held { rings, communities } = held_by(voters, too_large, :backed(percent), edit spare_work)
    found += rings
    too_large = communities
  }

  found
}
