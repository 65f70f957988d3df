// Joins the rings that the searches found, where they overlap.
import ./ties { max_ring_size }

pub spec fn is_within(ring: [Int], whole: [Int]) -> Bool {
  every member in ring { whole.has(member) }
}

spec fn is_within_any(ring: [Int], wholes: Map<Int, List<Int>>) -> Bool {
  any _, whole in wholes { is_within(ring, whole) }
}

// Two rings that share a member make one ring, unless that would be too large. This joins them
// until no more can be, so that a club is flagged whole and not as many parts.
pub fn join_overlapping(rings: [List<Int>]) -> List<List<Int>> {
  // No ring is lost.
  claim every ring in rings {
    any whole in result { is_within(ring, whole) }
  }

  largest_first = rings.sorted_by(ring => -ring.size)
  var wholes = Map<Int, List<Int>>(), wholes_with = Map<Int, Set<Int>>()
  for number, ring in largest_first {
    invariant every key, _ in wholes { key < number }
    invariant every done in largest_first[..number] { is_within_any(done, wholes) }

    var whole = Set.of(ring)
    loop {
      invariant every key, _ in wholes { key < number }
      invariant every done in largest_first[..number + 1] {
        is_within_any(done, wholes) or every member in done { whole.has(member) }
      }

      var shared = Map<Int, Int>()
      for member in whole {
        for other in wholes_with.get_or_insert(member, Set()) { shared.increment(other) }
      }

      fitting =
        shared.filter((other, count) => whole.size + wholes[other].size - count <= max_ring_size)
      closest = fitting.keys().max_by(other => shared[other]) else break
      for member in wholes[closest] { wholes_with[member].swap_remove(closest) }
      whole.extend(wholes[closest])
      _ = wholes.swap_remove(closest)
    }

    for member in whole { wholes_with[member].add(number) }
    wholes[number] = whole.keys()
  }

  wholes.values()
}
