// The search that finds every certain ring, by trying each member as its hub. Its claims say the
// definitions again in members' numbers, and src/proofs/numbering.stet leads from one to the other.
import ./ties { is_mostly_inside, max_ring_size }
import ./voters { Voter }
import /src/proofs/certainty

// A member, and those who have exchanged votes with them.
pub spec fn circle_around(voters: [Voter], hub: Int) -> [Int] {
  voter = voters.get(hub) else return []
  voter.given.keys().filter(other => voters.get(other)?.given.get(hub) is not none) + [hub]
}

fn circle_of(voters: [Voter], hub: Int) -> List<Int> {
  claim result == circle_around(voters, hub)
  claim every other in 0..voters.size {
    result.has(other)
      == (other == hub or voters[hub].given.has(other) and voters[other].given.has(hub))
  }

  claim voters[hub].given.has(hub) or result.all_distinct(member => member)

  voters[hub].given.keys().filter(other => voters[other].given.has(hub)) + [hub]
}

// `definitions.mostly_votes_for`, where the ring is some of those in `circle`.
pub spec fn mostly_votes_by_number(voter: Voter, ring: [Int], circle: [Int]) -> Bool {
  inside = circle.sum(other => if ring.has(other) { voter.gave(other) } else { 0 })
  inside >= 5 and inside * 2 > voter.votes_cast
}

// `definitions.is_certain`, where `circle` is the hub's.
pub spec fn is_certain_by_number(voters: [Voter], ring: [Int], hub: Int, circle: [Int]) -> Bool {
  circle.size <= 50 and ring.has(hub) and every member in ring {
    0 <= member < voters.size
      and circle.has(member)
      and mostly_votes_by_number(voters[member], ring, circle)
  }
}

// The largest ring that a member forms within their circle. Its votes all lead to each other
// through the hub, so it's enough to drop whoever mostly votes elsewhere. That isn't left to
// `split_search.Core`, which would go over all of a popular member's ties for every hub.
pub fn ring_around(voters: [Voter], hub: Int) -> List<Int>? {
  claim if result is some(found) {
    found.size <= 50 and found.has(hub) and every member in found {
      inside = found.sum(other => voters[member].votes_for_one(other))
      circle_around(voters, hub).has(member)
        and inside >= 5
        and inside * 2 > voters[member].votes_cast
    }
  }

  claim every ring: List<Int> {
    if is_certain_by_number(voters, ring, hub, circle_around(voters, hub)) {
      result is some(found) and every member in ring { found.has(member) }
    }
  }

  var group = circle_of(voters, hub)
  if group.size > max_ring_size { return none }
  spec circle = group
  while group.has(hub) {
    invariant group.size <= 50 and every member in group { circle.has(member) }
    invariant every ring: List<Int> {
      if every member in ring {
        circle.has(member) and mostly_votes_by_number(voters[member], ring, circle)
      } {
        every member in ring {
          group.has(member) and mostly_votes_by_number(voters[member], ring, group)
        }
      }
    }

    kept = group.filter(member => {
      voter = voters[member]
      is_mostly_inside(group.sum(other => voter.votes_for_one(other)), voter.votes_cast)
    })

    if kept.size == group.size { return group }
    prove kept == group.filter(member => kept.has(member))
    prove every ring: List<Int> {
      if every member in ring {
        group.has(member) and mostly_votes_by_number(voters[member], ring, group)
      } {
        every member in ring {
          kept.has(member) and mostly_votes_by_number(voters[member], ring, kept)
        }
      }
    } by {
      prove every member in ring { kept.has(member) } by {
        certainty.ring_gets_no_more_than_its_circle(voters[member], ring, group)
        sum_same(
          group,
          other => voters[member].votes_for_one(other),
          other => voters[member].gave(other),
        )
      }

      prove every member in ring { mostly_votes_by_number(voters[member], ring, kept) } by {
        certainty.outsiders_can_be_dropped(voters[member], ring, group, kept)
      }
    }

    group = kept
  }

  none
}

// `definitions.has_every_certain_ring`.
pub spec fn has_every_certain_by_number(rings: [List<Int>], voters: [Voter]) -> Bool {
  every hub in 0..voters.size {
    every ring: List<Int> {
      if is_certain_by_number(voters, ring, hub, circle_around(voters, hub)) {
        any found in rings {
          every member in ring { found.has(member) }
        }
      }
    }
  }
}
