// Finds rings, which are groups whose members mostly vote for each other. The steps are in rings/:
// - voters.stet numbers the voters in the counted votes, which ties.stet describes.
// - split_search.stet and hub_search.stet look for rings, and joining.stet joins overlapping ones.
// - ring_check.stet confirms that each group is a ring, as definitions.stet defines one.
// Clearances use certain_rings.stet, to look within a group that has been flagged.
import ./access { MemberId }
import ./proofs/certainty
import ./proofs/numbering
import ./rings/definitions { has_every_certain_ring }
import ./rings/hub_search {
  circle_around, has_every_certain_by_number, is_certain_by_number, ring_around,
}
import ./rings/joining { join_overlapping }
import ./rings/ring_check
import ./rings/split_search { max_spare_work, rings_by_backing, rings_by_weight }
import ./rings/ties { Ties }
import ./rings/voters { Voter, number_voters }

fn search(voters: [Voter], take spare_work: Int) -> List<List<Int>> {
  claim has_every_certain_by_number(result, voters)

  by_weight = rings_by_weight(voters, edit spare_work)
  var parts = by_weight + rings_by_backing(voters, edit spare_work)
  for hub in 0..voters.size {
    // These are what make a ring certain to be flagged. The other two searches only add to them.
    invariant every done in 0..hub {
      every ring: List<Int> {
        if is_certain_by_number(voters, ring, done, circle_around(voters, done)) {
          any found in parts {
            every member in ring { found.has(member) }
          }
        }
      }
    }

    if ring_around(voters, hub) is some(ring) { parts.push(ring) }
  }

  // A ring that its ties' weight sets apart is flagged by itself, even inside a larger one.
  flagged = by_weight + join_overlapping(parts)

  proof certainty.joining_keeps_certain_rings(parts, flagged, voters)
  flagged
}

// Returns each ring's members in order, smallest ring first. One ring may be inside another.
pub fn find(ties: Ties, spare_work: Int = max_spare_work) -> List<List<MemberId>> {
  // This holds because each group is checked, and not because the search is proved.
  claim every ring in result { definitions.is_ring(ties, ring) }

  claim has_every_certain_ring(result, ties)

  voters = number_voters(ties)
  rings = search(voters, spare_work)
  named = rings.map(ring => names_of(voters, ring))
  proof numbering.certain_rings_are_named(ties, voters, rings, named)
  flagged = Set.of(named).keys().sorted().sorted_by(ring => ring.size)
  prove every ring in named { flagged.has(ring) }
  for ring in flagged {
    if not ring_check.confirms(ties, ring) { panic("the search found a group that isn't a ring") }
  }

  flagged
}

fn names_of(voters: [Voter], ring: [Int]) -> List<MemberId> {
  claim every member in ring { 0 <= member < voters.size and result.has(voters[member].id) }

  ring.map(member => voters[member].id).sorted()
}
