// Why what's proved of the search, which knows members by number, is true of the counted votes.
import /src/access { MemberId }
import /src/rings/definitions {
  has_every_certain_ring, have_exchanged, is_certain, mostly_votes_for,
}
import /src/rings/hub_search {
  circle_around, has_every_certain_by_number, is_certain_by_number, mostly_votes_by_number,
}
import /src/rings/ties { Ties }
import /src/rings/voters { Voter, is_numbering, is_voter }

spec fn number_of(ties: Ties, id: MemberId) -> Int { ties.keys().find(id) else -1 }

proof fn circle_fits(voters: [Voter], ties: Ties, hub: Int) {
  require is_numbering(voters, ties), 0 <= hub < voters.size

  spec ids = ties.keys()
  spec partners = ids.filter(other => have_exchanged(ties, ids[hub], other))
  claim circle_around(voters, hub).size <= partners.size + 1

  numbers = voters[hub].given.keys().filter(other => voters.get(other)?.given.get(hub) is not none)
  prove every other in numbers { partners.has(ids[other]) }
  pigeonhole(numbers, other => ids[other], partners)
}

// Adding up a ring's share of the circle leaves none of its members out.
proof fn circle_has_the_votes(voter: Voter, ring: [Int], circle: [Int]) {
  require ring.all_distinct(member => member), every member in ring { circle.has(member) }

  claim ring.sum(member => voter.gave(member))
    <= circle.sum(other => if ring.has(other) { voter.gave(other) } else { 0 })

  if ring.last() is some(last) {
    rest = ring[..ring.size - 1]
    circle_has_the_votes(voter, rest, circle)
  }
}

spec fn are_numbers_for(numbers: [Int], ring: [MemberId], voters: [Voter]) -> Bool {
  numbers.size == ring.size and every i, number in numbers { voters.get(number)?.id == ring[i] }
}

proof fn same_votes(voters: [Voter], ties: Ties, voter: Int, author: Int) {
  require is_numbering(voters, ties), 0 <= voter < voters.size, 0 <= author < voters.size

  claim voters[voter].given.get(author) == ties.get(voters[voter].id)?.get(voters[author].id)
}

proof fn numbering_keeps_its_votes(
  voters: [Voter],
  ties: Ties,
  ring: [MemberId],
  numbers: [Int],
  circle: [Int],
  member: Int,
) {
  require is_numbering(voters, ties), are_numbers_for(numbers, ring, voters)
  require numbers.all_distinct(number => number), every number in numbers { circle.has(number) }
  require 0 <= member < voters.size, mostly_votes_for(ties, voters[member].id, ring)

  claim mostly_votes_by_number(voters[member], numbers, circle)

  voter = voters[member]
  prove is_voter(voter, ties, member)

  circle_has_the_votes(voter, numbers, circle)
}

proof fn numbering_keeps_it_certain(
  voters: [Voter],
  ties: Ties,
  ring: [MemberId],
  numbers: [Int],
  hub: Int,
) {
  require is_numbering(voters, ties), are_numbers_for(numbers, ring, voters)
  require numbers.has(hub), 0 <= hub < voters.size, is_certain(ties, ring, voters[hub].id)

  claim is_certain_by_number(voters, numbers, hub, circle_around(voters, hub))

  circle = circle_around(voters, hub)
  prove ties.keys()[hub] == voters[hub].id
  circle_fits(voters, ties, hub)
  prove circle.size <= 50
  prove every i, number in numbers { circle.has(number) } by {
    same_votes(voters, ties, hub, number)
    prove number == hub or have_exchanged(ties, voters[hub].id, ring[i])
  }

  prove every i, number in numbers { mostly_votes_by_number(voters[number], numbers, circle) } by {
    prove mostly_votes_for(ties, ring[i], ring)
    numbering_keeps_its_votes(voters, ties, ring, numbers, circle, number)
  }
}

proof fn certain_ring_is_found(
  ties: Ties,
  voters: [Voter],
  rings: [List<Int>],
  ring: List<MemberId>,
  hub: MemberId,
) {
  require is_numbering(voters, ties),
    has_every_certain_by_number(rings, voters),
    is_certain(ties, ring, hub)

  claim any found in rings {
    every member in ring { found.has(number_of(ties, member)) }
  }

  claim every member in ring { voters.get(number_of(ties, member))?.id == member }

  numbers = ring.map(member => number_of(ties, member))
  numbering_keeps_it_certain(voters, ties, ring, numbers, number_of(ties, hub))
}

pub proof fn certain_rings_are_named(
  ties: Ties,
  voters: [Voter],
  rings: [List<Int>],
  named: [List<MemberId>],
) {
  require is_numbering(voters, ties),
    has_every_certain_by_number(rings, voters),
    named.size == rings.size
  require every i, ring in rings {
    every member in ring { voters.get(member) is some(voter) and named[i].has(voter.id) }
  }

  claim has_every_certain_ring(named, ties) by {
    prove every ring: List<MemberId> {
      every hub: MemberId {
        if is_certain(ties, ring, hub) {
          any group in named {
            every member in ring { group.has(member) }
          }
        }
      }
    } by {
      if is_certain(ties, ring, hub) { certain_ring_is_found(ties, voters, rings, ring, hub) }
    }
  }
}
