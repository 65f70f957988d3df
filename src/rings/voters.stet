// Gives each voter a number, since the searches go over their ties many times.
import ./ties { Ties, is_mostly_inside, max_ring_size }
import /src/access { MemberId }

// `given` and `backing` are by the author's number, and `fans` are those who voted for this member.
pub data Voter {
  id: MemberId,
  votes_cast: Int,
  given: Map<Int, Size>,
  fans: List<Int> = [],
  backing: Map<Int, Int> = Map(),
}

pub spec fn Voter.gave(self, author: Int) -> Int { @given.get(author) else 0 }

pub fn Voter.votes_for_one(self, author: Int) -> Size { @given.get(author) else 0 }

pub fn Voter.votes_for(self, group: Set<Int>) -> Int {
  var total = 0
  for author, count in @given {
    if group.has(author) { total += count }
  }

  total
}

// Either member may have voted for thousands, so this goes over the one with fewer ties.
fn common_authors(one: Voter, other: Voter) -> List<Int> {
  if one.given.size <= other.given.size {
    one.given.keys().filter(author => other.given.has(author))
  } else {
    other.given.keys().filter(author => one.given.has(author))
  }
}

// A tie's backing is how many of the voter's votes went to others who also vote for that author.
// It's high inside a club, even at one vote apiece, and low when an outsider votes for a member.
fn backing_of(voters: [Voter], voter: Voter) -> Map<Int, Int> {
  var backing = Map.of(voter.given.keys(), author => (author, 0))

  // Skip whoever spreads their votes too widely to be in any ring, since they'd take the longest.
  most_inside = voter.given.values().sorted().last_items(max_ring_size - 1).sum()
  if not is_mostly_inside(most_inside, voter.votes_cast) { return backing }

  for backer, count in voter.given {
    for author in common_authors(voter, voters[backer]) { backing[author] += count }
  }

  backing
}

fn renumbered(
  given: Map<MemberId, Size>,
  numbers: Map<MemberId, Int>,
  ids: [MemberId],
) -> Map<Int, Size> {
  proved require are_places_in(numbers, ids)

  claim is_renumbering(result, given, ids)

  var by_number = Map<Int, Size>()
  for id, count in given {
    invariant every author, other in ids {
      by_number.get(author) == if _rest.has(other) { none } else { given.get(other) }
    }

    if numbers.get(id) is some(author) { by_number[author] = count }
  }

  by_number
}

// Someone who has never voted can't be in a ring, and so gets no number.
pub fn number_voters(ties: Ties) -> List<Voter> {
  claim is_numbering(result, ties)

  ids = ties.keys()
  var numbers = Map<MemberId, Int>(), voters = List<Voter>()
  for number, id in ids { numbers[id] = number }

  for number, id in ids {
    invariant voters.size == number and every i, voter in voters { is_voter(voter, ties, i) }

    given = ties[id]
    voters.push(Voter {
      id,
      votes_cast: given.values().sum(),
      given: renumbered(given, numbers, ids),
    })
  }

  for fan in 0..voters.size {
    for author in voters[fan].given.keys() { voters[author].fans.push(fan) }

    voters[fan].backing = backing_of(voters, voters[fan])
  }

  voters
}

spec fn are_places_in(numbers: Map<MemberId, Int>, ids: [MemberId]) -> Bool {
  (every number, id in ids { numbers.get(id) == number })
    and every id, number in numbers { 0 <= number < ids.size and ids[number] == id }
}

spec fn is_renumbering(
  by_number: Map<Int, Size>,
  given: Map<MemberId, Size>,
  ids: [MemberId],
) -> Bool {
  (every author, _ in by_number { 0 <= author < ids.size })
    and every author, id in ids { by_number.get(author) == given.get(id) }
}

pub spec fn is_voter(voter: Voter, ties: Ties, number: Int) -> Bool {
  ties.keys().get(number) == voter.id
    and ties.get(voter.id) is some(given)
    and voter.votes_cast == given.values().sum()
    and is_renumbering(voter.given, given, ties.keys())
}

pub spec fn is_numbering(voters: [Voter], ties: Ties) -> Bool {
  voters.size == ties.size and every number, voter in voters { is_voter(voter, ties, number) }
}
