// Why dropping the members who mostly vote elsewhere loses no certain ring.
import /src/access { MemberId }
import /src/rings/definitions { votes_between }
import /src/rings/hub_search { keeps_to }
import /src/rings/ties { Ties }
import /src/rings/voters { Voter }

pub proof fn ring_gets_no_more_than_its_circle(voter: Voter, ring: [Int], group: [Int]) {
  claim group.sum(other => if ring.has(other) { voter.gave(other) } else { 0 })
    <= group.sum(other => voter.gave(other))
}

pub proof fn outsiders_can_be_dropped(voter: Voter, ring: [Int], group: [Int], kept: [Int]) {
  require every member in ring { kept.has(member) }
  require kept == group.filter(member => kept.has(member))
  claim keeps_to(voter, ring, kept) == keeps_to(voter, ring, group)
}

pub proof fn ring_gets_no_more_than_its_group(
  ties: Ties,
  voter: MemberId,
  ring: [MemberId],
  group: [MemberId],
) {
  require ring.all_distinct(member => member), every member in ring { group.has(member) }
  decreases ring.size

  claim ring.sum(author => votes_between(ties, voter, author))
    <= group.sum(author => votes_between(ties, voter, author))

  if ring.last() is some(last) and group.find(last) is some(place) {
    ring_gets_no_more_than_its_group(ties, voter, ring[..ring.size - 1], group.without(place))
  }
}
