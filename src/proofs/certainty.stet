// Why no certain ring is lost by dropping those who mostly vote elsewhere, or by joining rings.
import /src/access { MemberId }
import /src/rings/definitions { votes_between }
import /src/rings/hub_search { has_every_certain_by_number, mostly_votes_by_number }
import /src/rings/joining { is_within }
import /src/rings/ties { Ties }
import /src/rings/voters { Voter }

pub proof fn ring_gets_no_more_than_its_circle(voter: Voter, ring: [Int], group: [Int]) {
  claim group.sum(other => if ring.has(other) { voter.gave(other) } else { 0 })
    <= group.sum(other => voter.gave(other))
}

pub proof fn outsiders_can_be_dropped(voter: Voter, ring: [Int], group: [Int], kept: [Int]) {
  require every member in ring { kept.has(member) }
  require kept == group.filter(member => kept.has(member))
  claim mostly_votes_by_number(voter, ring, kept) == mostly_votes_by_number(voter, ring, group)
}

pub proof fn ring_gets_no_more_than_its_group(
  ties: Ties,
  voter: MemberId,
  ring: [MemberId],
  group: [MemberId],
) {
  require ring.all_distinct(member => member), every member in ring { group.has(member) }
  decreases ring.size

  claim ring.sum(author => votes_between(ties, voter, author))
    <= group.sum(author => votes_between(ties, voter, author))

  if ring.last() is some(last) and group.find(last) is some(place) {
    ring_gets_no_more_than_its_group(ties, voter, ring[..ring.size - 1], group.without(place))
  }
}

pub proof fn joining_keeps_certain_rings(parts: [List<Int>], wholes: [List<Int>], voters: [Voter]) {
  require has_every_certain_by_number(parts, voters)
  require every ring in parts {
    any whole in wholes { is_within(ring, whole) }
  }

  claim has_every_certain_by_number(wholes, voters)
}
