// README.md's definitions of a ring, and of one that's certain to be flagged, in terms of the
// counted votes. Only claims use these.
import ./ties { Ties }
import /src/access { MemberId }

pub spec fn votes_between(ties: Ties, voter: MemberId, author: MemberId) -> Int {
  ties.get(voter)?.get(author) else 0
}

pub spec fn mostly_votes_for(ties: Ties, voter: MemberId, group: [MemberId]) -> Bool {
  inside = group.sum(author => votes_between(ties, voter, author))
  ties.get(voter) is some(given) and inside >= 5 and inside * 2 > given.values().sum()
}

// Votes lead from each member to all the others if, however the group is cut in two, someone in the
// first part has voted for someone in the second.
spec fn hangs_together(ties: Ties, group: [MemberId]) -> Bool {
  every part: Set<MemberId> {
    if group.any(member => part.has(member)) and group.any(member => not part.has(member)) {
      any voter in group {
        any author in group {
          part.has(voter) and not part.has(author) and votes_between(ties, voter, author) > 0
        }
      }
    }
  }
}

pub spec fn is_ring(ties: Ties, group: [MemberId]) -> Bool {
  opaque

  2 <= group.size <= 50
    and group.all_distinct(member => member)
    and (every member in group { mostly_votes_for(ties, member, group) })
    and hangs_together(ties, group)
}

pub spec fn have_exchanged(ties: Ties, one: MemberId, other: MemberId) -> Bool {
  ties.get(one)?.get(other) is not none and ties.get(other)?.get(one) is not none
}

// A *certain* ring is one that's certain to be flagged. Its votes lead from each member to all the
// others through one of them, its hub.
pub spec fn is_certain(ties: Ties, ring: [MemberId], hub: MemberId) -> Bool {
  opaque

  ring.has(hub)
    and ring.all_distinct(member => member)
    and ties.keys().count(other => have_exchanged(ties, hub, other)) <= 49
    and every member in ring {
      mostly_votes_for(ties, member, ring) and (member == hub or have_exchanged(ties, hub, member))
    }
}

// Whether a certain ring lies within the group, or is all of it.
pub spec fn has_certain_ring(ties: Ties, group: [MemberId]) -> Bool {
  any ring: List<MemberId> {
    any hub: MemberId {
      is_certain(ties, ring, hub) and every member in ring { group.has(member) }
    }
  }
}

// Each is there by itself, or inside a larger group.
pub spec fn has_every_certain_ring(flagged: [List<MemberId>], ties: Ties) -> Bool {
  every ring: List<MemberId> {
    every hub: MemberId {
      if is_certain(ties, ring, hub) {
        any group in flagged {
          every member in ring { group.has(member) }
        }
      }
    }
  }
}
