// Checks that a group which is about to be flagged is a ring. It reads the counted votes itself,
// and calls nothing of the searches'.
import ./definitions { is_ring }
import ./ties { Ties }
import /src/access { MemberId }

pub fn confirms(ties: Ties, group: [MemberId]) -> Bool {
  claim if result { is_ring(ties, group) }

  if not (2 <= group.size <= 50) { return false }
  for i, voter in group {
    if group[..i].has(voter) { return false }
    given = ties.get(voter) else return false
    inside = group.sum(author => given.get(author) else 0)
    if inside < 5 or inside <= given.values().sum() - inside { return false }
  }

  first_leads_to_all(group, (voter, author) => has_voted(ties, voter, author))
    and first_leads_to_all(group, (author, voter) => has_voted(ties, voter, author))
}

fn has_voted(ties: Ties, voter: MemberId, author: MemberId) -> Bool {
  (ties.get(voter)?.get(author) else 0) > 0
}

// No link leaves the side of the cut that the first member is on.
spec fn is_shut_in(
  group: [MemberId],
  part: Set<MemberId>,
  is_linked: fn(MemberId, MemberId) -> Bool,
) -> Bool {
  require group.size > 0

  side = part.has(group[0])
  every one in group {
    every other in group {
      if part.has(one) == side and is_linked(one, other) { part.has(other) == side }
    }
  }
}

fn first_leads_to_all(group: [MemberId], is_linked: fn(MemberId, MemberId) -> Bool) -> Bool {
  require group.size > 0

  claim every part: Set<MemberId> {
    if result and is_shut_in(group, part, is_linked) {
      every member in group { part.has(member) == part.has(group[0]) }
    }
  }

  var to_visit: List<MemberId> = [group[0]], unreached: List<MemberId> = group[1..]
  while to_visit.pop() is some(visited) {
    invariant every member in to_visit + unreached { group.has(member) }
    invariant every part: Set<MemberId> {
      if is_shut_in(group, part, is_linked) {
        (every member in to_visit { part.has(member) == part.has(group[0]) })
          and every member in group {
            unreached.has(member) or part.has(member) == part.has(group[0])
          }
      }
    }

    to_visit += unreached.filter(other => is_linked(visited, other))
    unreached.retain(other => not is_linked(visited, other))
  }

  unreached.is_empty()
}
