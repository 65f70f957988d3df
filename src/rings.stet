// Finds rings, which are groups whose members mostly vote for each other.
part proofs/numbering

import graph { Graph }
import random
import ./access { MemberId }
import ./rings/definitions { has_every_certain_ring, have_exchanged, is_certain, mostly_votes_for }
import ./rings/reach { Reach }
import ./rings/ring_check
import ./rings/ties { Ties, is_mostly_inside, max_ring_size }

// A chain of rings comes away from a community one at a time, at a round of splitting and trimming
// for each, and hostile votes can make every round costly. This is how much work the whole search
// may give to that, which takes 3 to 5 of its ten seconds. It's counted in ties and not by the
// clock, so that the same votes always give the same list.
const max_spare_work = 1_500_000_000

// Starting on a community takes about as long as this many looks at each of its ties.
const work_to_start = 30

// A community gets this many rounds even when there's no work to spare. Ordinary votes need fewer.
const min_rounds = 20

// Members are numbered here, since the search goes over their ties many times.
data Voter {
  id: MemberId,
  votes_cast: Int,
  given: Map<Int, Size>,
  fans: List<Int> = [],
  backing: Map<Int, Int> = Map(),
}

fn Voter.votes_for_one(self, author: Int) -> Size { @given.get(author) else 0 }

fn Voter.votes_for(self, group: Set<Int>) -> Int {
  var total = 0
  for author, count in @given {
    if group.has(author) { total += count }
  }

  total
}

// Either member may have voted for thousands, so this goes over the one with fewer ties.
fn common_authors(one: Voter, other: Voter) -> List<Int> {
  if one.given.size <= other.given.size {
    one.given.keys().filter(author => other.given.has(author))
  } else {
    other.given.keys().filter(author => one.given.has(author))
  }
}

// A tie's backing is how many of the voter's votes went to others who also vote for that author.
// It's high inside a club, even at one vote apiece, and low when an outsider votes for a member.
fn backing_of(voters: [Voter], voter: Voter) -> Map<Int, Int> {
  var backing = Map.of(voter.given.keys(), author => (author, 0))

  // Skip whoever spreads their votes too widely to be in any ring, since they'd take the longest.
  most_inside = voter.given.values().sorted().last_items(max_ring_size - 1).sum()
  if not is_mostly_inside(most_inside, voter.votes_cast) { return backing }

  for backer, count in voter.given {
    for author in common_authors(voter, voters[backer]) { backing[author] += count }
  }

  backing
}

fn renumbered(
  given: Map<MemberId, Size>,
  numbers: Map<MemberId, Int>,
  ids: [MemberId],
) -> Map<Int, Size> {
  proved require are_places_in(numbers, ids)

  claim is_renumbering(result, given, ids)

  var by_number = Map<Int, Size>()
  for id, count in given {
    invariant every author, other in ids {
      by_number.get(author) == if _rest.has(other) { none } else { given.get(other) }
    }

    if numbers.get(id) is some(author) { by_number[author] = count }
  }

  by_number
}

// Someone who has never voted can't be in a ring, and so gets no number.
fn number_voters(ties: Ties) -> List<Voter> {
  claim is_numbering(result, ties)

  ids = ties.keys()
  var numbers = Map<MemberId, Int>(), voters = List<Voter>()
  for number, id in ids { numbers[id] = number }

  for number, id in ids {
    invariant voters.size == number and every i, voter in voters { is_voter(voter, ties, i) }

    given = ties[id]
    voters.push(Voter {
      id,
      votes_cast: given.values().sum(),
      given: renumbered(given, numbers, ids),
    })
  }

  for fan in 0..voters.size {
    for author in voters[fan].given.keys() { voters[author].fans.push(fan) }

    voters[fan].backing = backing_of(voters, voters[fan])
  }

  voters
}

// Which ties may hold a group together. A few stray votes are enough to join a ring to the whole
// community, so the search is repeated with heavier ties, with just those that are returned, and
// with those that are backed by at least some percent of the voter's votes.
type Glue = given(Int) | returned(Int) | backed(Int)

fn Glue.holds(self, voters: [Voter], voter: Int, author: Int, count: Int) -> Bool {
  match self {
    :given(min_votes) => count >= min_votes
    :returned(min_votes) => min(count, voters[author].votes_for_one(voter)) >= min_votes
    :backed(percent) => voters[voter].backing[author] * 100 >= voters[voter].votes_cast * percent
  }
}

fn places_in(group: [Int]) -> Map<Int, Int> {
  var places = Map<Int, Int>()
  for place, member in group { places[member] = place }
  places
}

// The graph's nodes are the members' places.
fn glued_ties(voters: [Voter], places: Map<Int, Int>, glue: Glue) -> Graph {
  Graph.of(places.keys(), (edges, member) => {
    for author, count in voters[member].given {
      place = places.get(author) else continue
      if glue.holds(voters, member, author, count) { edges.add(place) }
    }
  })
}

// Splits a group into the parts in which every member's ties lead to every other.
fn split(voters: [Voter], group: [Int], glue: Glue) -> List<List<Int>> {
  parts = glued_ties(voters, places_in(group), glue).strongly_connected_components().to_lists()
  parts.filter(part => part.size >= 2).map(part => part.map(place => group[place]))
}

// What's left of a group once everyone in it votes mostly for the others. `inside` has those votes.
type Core { inside: Map<Int, Int> }

fn Core.new(voters: [Voter], group: [Int]) -> Core {
  everyone = Set.of(group)
  var core = Core { inside: Map.of(group, member => (member, voters[member].votes_for(everyone))) }
  _ = core.drop(voters, group.filter(member => not core.holds(voters, member)))
  core
}

fn Core.holds(self, voters: [Voter], member: Int) -> Bool {
  is_mostly_inside(@inside[member], voters[member].votes_cast)
}

// Drops these members, and whoever then votes mostly elsewhere. Returns all who were dropped.
fn Core.drop(edit self, voters: [Voter], take leaving: List<Int>) -> List<Int> {
  var dropped = List<Int>()
  while leaving.pop() is some(member) {
    if @inside.swap_remove(member) is none { continue }
    dropped.push(member)
    for fan in voters[member].fans {
      edit left = @inside.get(fan) else continue
      left -= voters[fan].given[member]
      if not @holds(voters, fan) { leaving.push(fan) }
    }
  }

  dropped
}

// A group, and how many rounds of splitting and trimming have led to it.
data Piece { members: List<Int>, rounds: Int }

// Goes on splitting and trimming a community, by dropping whoever's ties no longer lead to and from
// one member. That seldom has to look at the rest, however many rounds it takes. Returns the pieces
// that came away, and what's left, which has settled unless there was no more work to spare.
fn wear_down(
  voters: [Voter],
  take core: Core,
  take rounds: Int,
  glue: Glue,
  edit spare_work: Int,
) -> (List<Piece>, List<Int>) {
  group = core.inside.keys()
  if rounds >= min_rounds and spare_work <= 0 { return ([], group) }

  // A root that soon comes away wastes this work, so it isn't simply the first or the last member.
  var rng = random.new(u64(group.size))
  root = rng.below(group.size)
  places = places_in(group)
  glued = glued_ties(voters, places, glue)
  var from_root = Reach(glued, root), to_root = Reach(glued.reversed(), root)
  spare_work -= group.sum(member => 1 + voters[member].given.size) * work_to_start

  // Some is kept back, so that one costly chain doesn't leave the others none.
  max_work = spare_work * 3 / 4
  var pieces = List<Piece>()
  var cut_off = places.values().filter(place => not from_root.has(place) or not to_root.has(place))
  while not cut_off.is_empty()
      and (rounds < min_rounds or from_root.work + to_root.work < max_work) {
    members = cut_off.map(place => group[place])
    pieces.push(Piece { members, rounds })
    dropped = core.drop(voters, members).map(member => places[member])
    cut_off = Set.of(from_root.remove(dropped) + to_root.remove(dropped)).keys()
    rounds += 1
  }

  spare_work -= from_root.work + to_root.work
  (pieces, core.inside.keys())
}

// Returns the parts of these groups that are rings, and those that are still too large to be.
fn held_by(
  voters: [Voter],
  groups: [List<Int>],
  glue: Glue,
  edit spare_work: Int,
) -> (List<List<Int>>, List<List<Int>>) {
  var rings = List<List<Int>>(), communities = List<List<Int>>()
  var pending = groups.map(members => Piece { members, rounds: 0 })
  while pending.pop() is some(piece) {
    rounds = piece.rounds + 1
    for part in split(voters, piece.members, glue) {
      core = Core(voters, part)
      if core.inside.size == part.size {
        if part.size <= max_ring_size { rings.push(part) } else { communities.push(part) }
      } else if core.inside.size <= max_ring_size {
        pending.push(Piece { members: core.inside.keys(), rounds })
      } else {
        (pieces, rest) = wear_down(voters, core, rounds, glue, edit spare_work)
        pending += pieces
        if rest.size > max_ring_size {
          communities.push(rest)
        } else {
          pending.push(Piece { members: rest, rounds })
        }
      }
    }
  }

  (rings, communities)
}

fn numbers_of(voters: [Voter]) -> List<Int> { List.filled_by(voters.size, number => number) }

fn rings_by_weight(voters: [Voter], edit spare_work: Int) -> List<List<Int>> {
  strongest = voters.flat_map(voter => voter.given.values()).max() else return []
  var found = List<List<Int>>(), min_votes = 1
  while min_votes <= strongest {
    for glue in [Glue.given(min_votes), :returned(min_votes)] {
      found += held_by(voters, [numbers_of(voters)], glue, edit spare_work).0
    }

    min_votes *= 2
  }

  found
}

// Only what's still too large is split further, so that a club comes out whole.
fn rings_by_backing(voters: [Voter], edit spare_work: Int) -> List<List<Int>> {
  var found = List<List<Int>>(), too_large: List<List<Int>> = [numbers_of(voters)]
  for percent in 2..100 by 2 {
    (rings, communities) = held_by(voters, too_large, :backed(percent), edit spare_work)
    found += rings
    too_large = communities
  }

  found
}

// A member, and those who have exchanged votes with them.
spec fn circle_around(voters: [Voter], hub: Int) -> [Int] {
  voter = voters.get(hub) else return []
  voter.given.keys().filter(other => voters.get(other)?.given.get(hub) is not none) + [hub]
}

fn circle_of(voters: [Voter], hub: Int) -> List<Int> {
  claim result == circle_around(voters, hub)
  claim every other in 0..voters.size {
    result.has(other)
      == (other == hub or voters[hub].given.has(other) and voters[other].given.has(hub))
  }

  claim voters[hub].given.has(hub) or result.all_distinct(member => member)

  voters[hub].given.keys().filter(other => voters[other].given.has(hub)) + [hub]
}

spec fn Voter.gave(self, author: Int) -> Int { @given.get(author) else 0 }

// README.md's rule for each member of a ring, where the ring is some of those in `circle`.
spec fn keeps_to(voter: Voter, ring: [Int], circle: [Int]) -> Bool {
  inside = circle.sum(other => if ring.has(other) { voter.gave(other) } else { 0 })
  inside >= 5 and inside * 2 > voter.votes_cast
}

// The kind of ring that's never missed, where `circle` is the hub's.
spec fn must_be_found(voters: [Voter], ring: [Int], hub: Int, circle: [Int]) -> Bool {
  circle.size <= 50 and ring.has(hub) and every member in ring {
    0 <= member < voters.size and circle.has(member) and keeps_to(voters[member], ring, circle)
  }
}

// The largest ring that a member forms within their circle. Its votes all lead to each other
// through the hub, so it's enough to drop whoever mostly votes elsewhere. That isn't left to
// `Core`, which would go over all of a popular member's ties for every hub.
fn ring_around(voters: [Voter], hub: Int) -> List<Int>? {
  claim if result is some(found) {
    found.size <= 50 and found.has(hub) and every member in found {
      inside = found.sum(other => voters[member].votes_for_one(other))
      circle_around(voters, hub).has(member)
        and inside >= 5
        and inside * 2 > voters[member].votes_cast
    }
  }

  claim every ring: List<Int> {
    if must_be_found(voters, ring, hub, circle_around(voters, hub)) {
      result is some(found) and every member in ring { found.has(member) }
    }
  }

  var group = circle_of(voters, hub)
  if group.size > max_ring_size { return none }
  spec circle = group
  while group.has(hub) {
    invariant group.size <= 50 and every member in group { circle.has(member) }
    invariant every ring: List<Int> {
      if every member in ring {
        circle.has(member) and keeps_to(voters[member], ring, circle)
      } {
        every member in ring { group.has(member) and keeps_to(voters[member], ring, group) }
      }
    }

    kept = group.filter(member => {
      voter = voters[member]
      is_mostly_inside(group.sum(other => voter.votes_for_one(other)), voter.votes_cast)
    })

    if kept.size == group.size { return group }
    prove kept == group.filter(member => kept.has(member))
    prove every ring: List<Int> {
      if every member in ring { group.has(member) and keeps_to(voters[member], ring, group) } {
        every member in ring { kept.has(member) and keeps_to(voters[member], ring, kept) }
      }
    } by {
      prove every member in ring { kept.has(member) } by {
        more_members_get_more_votes(voters[member], ring, group)
        sum_same(
          group,
          other => voters[member].votes_for_one(other),
          other => voters[member].gave(other),
        )
      }

      prove every member in ring { keeps_to(voters[member], ring, kept) } by {
        outsiders_can_be_dropped(voters[member], ring, group, kept)
      }
    }

    group = kept
  }

  none
}

proof fn more_members_get_more_votes(voter: Voter, ring: [Int], group: [Int]) {
  claim group.sum(other => if ring.has(other) { voter.gave(other) } else { 0 })
    <= group.sum(other => voter.gave(other))
}

proof fn outsiders_can_be_dropped(voter: Voter, ring: [Int], group: [Int], kept: [Int]) {
  require every member in ring { kept.has(member) }
  require kept == group.filter(member => kept.has(member))
  claim keeps_to(voter, ring, kept) == keeps_to(voter, ring, group)
}

spec fn is_within(ring: [Int], whole: [Int]) -> Bool {
  every member in ring { whole.has(member) }
}

spec fn is_within_any(ring: [Int], wholes: Map<Int, List<Int>>) -> Bool {
  any _, whole in wholes { is_within(ring, whole) }
}

// Two rings that share a member make one ring, unless that would be too large. This joins them
// until no more can be, so that a club is flagged whole and not as many parts.
fn join_overlapping(rings: [List<Int>]) -> List<List<Int>> {
  // No ring is lost.
  claim every ring in rings {
    any whole in result { is_within(ring, whole) }
  }

  largest_first = rings.sorted_by(ring => -ring.size)
  var wholes = Map<Int, List<Int>>(), wholes_with = Map<Int, Set<Int>>()
  for number, ring in largest_first {
    invariant every key, _ in wholes { key < number }
    invariant every done in largest_first[..number] { is_within_any(done, wholes) }

    var whole = Set.of(ring)
    loop {
      invariant every key, _ in wholes { key < number }
      invariant every done in largest_first[..number + 1] {
        is_within_any(done, wholes) or every member in done { whole.has(member) }
      }

      var shared = Map<Int, Int>()
      for member in whole {
        for other in wholes_with.get_or_insert(member, Set()) { shared.increment(other) }
      }

      fitting =
        shared.filter((other, count) => whole.size + wholes[other].size - count <= max_ring_size)
      closest = fitting.keys().max_by(other => shared[other]) else break
      for member in wholes[closest] { wholes_with[member].swap_remove(closest) }
      whole.extend(wholes[closest])
      _ = wholes.swap_remove(closest)
    }

    for member in whole { wholes_with[member].add(number) }
    wholes[number] = whole.keys()
  }

  wholes.values()
}

spec fn misses_none(rings: [List<Int>], voters: [Voter]) -> Bool {
  every hub in 0..voters.size {
    every ring: List<Int> {
      if must_be_found(voters, ring, hub, circle_around(voters, hub)) {
        any found in rings {
          every member in ring { found.has(member) }
        }
      }
    }
  }
}

proof fn larger_rings_miss_none(parts: [List<Int>], wholes: [List<Int>], voters: [Voter]) {
  require misses_none(parts, voters)
  require every ring in parts {
    any whole in wholes { is_within(ring, whole) }
  }

  claim misses_none(wholes, voters)
}

fn search(voters: [Voter], take spare_work: Int) -> List<List<Int>> {
  claim misses_none(result, voters)

  by_weight = rings_by_weight(voters, edit spare_work)
  var parts = by_weight + rings_by_backing(voters, edit spare_work)
  for hub in 0..voters.size {
    // These are what keep a ring from being missed. The other two searches only add to them.
    invariant every done in 0..hub {
      every ring: List<Int> {
        if must_be_found(voters, ring, done, circle_around(voters, done)) {
          any found in parts {
            every member in ring { found.has(member) }
          }
        }
      }
    }

    if ring_around(voters, hub) is some(ring) { parts.push(ring) }
  }

  // A ring that its ties' weight sets apart is flagged by itself, even inside a larger one.
  flagged = by_weight + join_overlapping(parts)

  proof larger_rings_miss_none(parts, flagged, voters)
  flagged
}

// Returns each ring's members in order, smallest ring first. One ring may be inside another.
pub fn find(ties: Ties, spare_work: Int = max_spare_work) -> List<List<MemberId>> {
  // This holds because each group is checked, and not because the search is proved.
  claim every ring in result { definitions.is_ring(ties, ring) }

  claim has_every_certain_ring(result, ties)

  voters = number_voters(ties)
  rings = search(voters, spare_work)
  named = rings.map(ring => names_of(voters, ring))
  proof certain_rings_are_named(ties, voters, rings, named)
  flagged = Set.of(named).keys().sorted().sorted_by(ring => ring.size)
  prove every ring in named { flagged.has(ring) }
  for ring in flagged {
    if not ring_check.confirms(ties, ring) { panic("the search found a group that isn't a ring") }
  }

  flagged
}

fn names_of(voters: [Voter], ring: [Int]) -> List<MemberId> {
  claim every member in ring { 0 <= member < voters.size and result.has(voters[member].id) }

  ring.map(member => voters[member].id).sorted()
}
