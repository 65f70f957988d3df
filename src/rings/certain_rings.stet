// Looks within a flagged group for a ring that's certain to be flagged. The search can't tell,
// since it finds the largest ring around each hub, and that may reach outside the group.
import ./definitions { has_certain_ring, have_exchanged, is_certain, mostly_votes_for }
import ./ties { Ties, is_mostly_inside, max_ring_size }
import /src/access { MemberId }
import /src/proofs/certainty

pub fn any_within(ties: Ties, group: [MemberId]) -> Bool {
  proved require group.all_distinct(member => member)

  claim result == has_certain_ring(ties, group)

  group.any(hub => has_one_around(ties, group, hub))
}

// Whoever votes mostly outside those who are left can't be in a ring of them, and so is dropped.
fn has_one_around(ties: Ties, group: [MemberId], hub: MemberId) -> Bool {
  proved require group.all_distinct(member => member)

  claim result == any ring: List<MemberId> { is_one_around(ties, group, hub, ring) }

  var left = group.filter(member => member == hub or are_partners(ties, hub, member))
  while left.has(hub) {
    invariant left.all_distinct(member => member)
    invariant every member in left {
      group.has(member) and (member == hub or have_exchanged(ties, hub, member))
    }

    invariant every ring: List<MemberId> {
      if is_one_around(ties, group, hub, ring) {
        every member in ring { left.has(member) }
      }
    }

    kept = left.filter(member => votes_mostly_inside(ties, member, left))
    if kept.size == left.size {
      is_few = partner_count(ties, hub) < max_ring_size
      prove is_few == is_one_around(ties, group, hub, left)
      return is_few
    }

    prove every ring: List<MemberId> {
      if is_one_around(ties, group, hub, ring) {
        every member in ring { kept.has(member) }
      }
    } by {
      prove every member in ring { kept.has(member) } by {
        certainty.ring_gets_no_more_than_its_group(ties, member, ring, left)
      }
    }

    left = kept
  }

  false
}

fn are_partners(ties: Ties, one: MemberId, other: MemberId) -> Bool {
  ties.get(one)?.get(other) is not none and ties.get(other)?.get(one) is not none
}

fn votes_mostly_inside(ties: Ties, voter: MemberId, group: [MemberId]) -> Bool {
  claim result == mostly_votes_for(ties, voter, group)

  given = ties.get(voter) else return false
  is_mostly_inside(group.sum(author => given.get(author) else 0), given.values().sum())
}

// This goes over the hub's own ties, and not over everyone who has voted.
fn partner_count(ties: Ties, hub: MemberId) -> Int {
  claim result == ties.keys().count(other => have_exchanged(ties, hub, other))

  given = ties.get(hub) else return 0
  spec by_given = given.keys().filter(other => are_partners(ties, hub, other))
  spec by_all = ties.keys().filter(other => have_exchanged(ties, hub, other))
  proof pigeonhole(by_given, other => other, by_all)
  proof pigeonhole(by_all, other => other, by_given)
  given.keys().count(other => are_partners(ties, hub, other))
}

spec fn is_one_around(ties: Ties, group: [MemberId], hub: MemberId, ring: [MemberId]) -> Bool {
  is_certain(ties, ring, hub) and every member in ring { group.has(member) }
}
