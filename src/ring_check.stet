// What a ring is, and a check of each group that the search is about to flag. It reads the counted
// votes itself, and calls nothing of the search's.
import ./access { MemberId }
import ./rings { Ties }

pub spec fn votes_between(ties: Ties, voter: MemberId, author: MemberId) -> Int {
  ties.get(voter)?.get(author) else 0
}

pub spec fn mostly_votes_for(ties: Ties, voter: MemberId, group: [MemberId]) -> Bool {
  inside = group.sum(author => votes_between(ties, voter, author))
  ties.get(voter) is some(given) and inside >= 5 and inside * 2 > given.values().sum()
}

// Votes lead from each member to all the others if, however the group is cut in two, someone in the
// first part has voted for someone in the second.
spec fn hangs_together(ties: Ties, group: [MemberId]) -> Bool {
  every part: Set<MemberId> {
    if group.any(member => part.has(member)) and group.any(member => not part.has(member)) {
      any voter in group {
        any author in group {
          part.has(voter) and not part.has(author) and votes_between(ties, voter, author) > 0
        }
      }
    }
  }
}

pub spec fn is_ring(ties: Ties, group: [MemberId]) -> Bool {
  opaque

  2 <= group.size <= 50
    and group.all_distinct(member => member)
    and (every member in group { mostly_votes_for(ties, member, group) })
    and hangs_together(ties, group)
}

pub spec fn have_exchanged(ties: Ties, one: MemberId, other: MemberId) -> Bool {
  ties.get(one)?.get(other) is not none and ties.get(other)?.get(one) is not none
}

// The kind of ring that's never missed. Its votes lead from each member to all through the hub.
pub spec fn is_certain(ties: Ties, ring: [MemberId], hub: MemberId) -> Bool {
  opaque

  ring.has(hub)
    and ring.all_distinct(member => member)
    and ties.keys().count(other => have_exchanged(ties, hub, other)) <= 49
    and every member in ring {
      mostly_votes_for(ties, member, ring) and (member == hub or have_exchanged(ties, hub, member))
    }
}

// Whether such a ring lies within the group, or is all of it.
pub spec fn has_certain_ring(ties: Ties, group: [MemberId]) -> Bool {
  any ring: List<MemberId> {
    any hub: MemberId {
      is_certain(ties, ring, hub) and every member in ring { group.has(member) }
    }
  }
}

// Each is there by itself, or inside a larger group.
pub spec fn has_every_certain_ring(flagged: [List<MemberId>], ties: Ties) -> Bool {
  every ring: List<MemberId> {
    every hub: MemberId {
      if is_certain(ties, ring, hub) {
        any group in flagged {
          every member in ring { group.has(member) }
        }
      }
    }
  }
}

pub fn confirms(ties: Ties, group: [MemberId]) -> Bool {
  claim if result { is_ring(ties, group) }

  if not (2 <= group.size <= 50) { return false }
  for i, voter in group {
    if group[..i].has(voter) { return false }
    given = ties.get(voter) else return false
    inside = group.sum(author => given.get(author) else 0)
    if inside < 5 or inside <= given.values().sum() - inside { return false }
  }

  first_leads_to_all(group, (voter, author) => has_voted(ties, voter, author))
    and first_leads_to_all(group, (author, voter) => has_voted(ties, voter, author))
}

fn has_voted(ties: Ties, voter: MemberId, author: MemberId) -> Bool {
  (ties.get(voter)?.get(author) else 0) > 0
}

// No link leaves the side of the cut that the first member is on.
spec fn is_shut_in(
  group: [MemberId],
  part: Set<MemberId>,
  is_linked: fn(MemberId, MemberId) -> Bool,
) -> Bool {
  require group.size > 0

  side = part.has(group[0])
  every one in group {
    every other in group {
      if part.has(one) == side and is_linked(one, other) { part.has(other) == side }
    }
  }
}

fn first_leads_to_all(group: [MemberId], is_linked: fn(MemberId, MemberId) -> Bool) -> Bool {
  require group.size > 0

  claim every part: Set<MemberId> {
    if result and is_shut_in(group, part, is_linked) {
      every member in group { part.has(member) == part.has(group[0]) }
    }
  }

  var to_visit: List<MemberId> = [group[0]], unreached: List<MemberId> = group[1..]
  while to_visit.pop() is some(visited) {
    invariant every member in to_visit + unreached { group.has(member) }
    invariant every part: Set<MemberId> {
      if is_shut_in(group, part, is_linked) {
        (every member in to_visit { part.has(member) == part.has(group[0]) })
          and every member in group {
            unreached.has(member) or part.has(member) == part.has(group[0])
          }
      }
    }

    to_visit += unreached.filter(other => is_linked(visited, other))
    unreached.retain(other => not is_linked(visited, other))
  }

  unreached.is_empty()
}
