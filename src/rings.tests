import random

fn give(edit ties: Ties, voter: Str, author: Str, count: Int) {
  if voter != author {
    ties.get_or_insert(voter, Map()).get_or_insert(author, 0) += count
  }
}

fn rings_among(given: [(Str, Str, Int)]) -> List<Text> {
  var ties: Ties = Map()
  for (voter, author, count) in given { give(edit ties, voter, author, count) }
  find(ties).map(ring => ring.join(" "))
}

expect rings_among([]).is_empty()

test "each member has to give the ring five votes, and more than half of theirs" {
  expect rings_among([("a", "b", 5), ("b", "a", 5), ("a", "x", 4)]) == ["a b"]
  expect rings_among([("a", "b", 5), ("b", "a", 5), ("a", "x", 5)]).is_empty()
  expect rings_among([("a", "b", 4), ("b", "a", 9)]).is_empty()
}

test "votes that go around a circle make a ring, and a fan who gets none back isn't in it" {
  expect rings_among([("a", "b", 5), ("b", "c", 5), ("c", "a", 5), ("fan", "a", 9)]) == ["a b c"]
}

test "a ring can't rest on a member who mostly votes elsewhere" {
  expect rings_among([("a", "b", 5), ("b", "c", 5), ("c", "a", 5), ("c", "x", 9)]).is_empty()
}

// Its members each vote for twenty others at random.
fn community() -> Ties {
  var ties: Ties = Map(), rng = random.new(1)
  for voter in 0..2_000 {
    for _ in 0..20 { give(edit ties, "m{voter}", "m{rng.below(2_000)}", 1) }
  }

  ties
}

test "rings are found when they also trade votes with a community, and the community isn't one" {
  var ties = community()
  expect find(ties).is_empty()

  circle = List.filled_by(4, i => "circle{i}")
  for i, voter in circle { give(edit ties, voter, circle[(i + 1) % 4], 8) }
  club = List.filled_by(30, i => "club{i.zero_pad(2)}")
  for voter in club {
    for author in club { give(edit ties, voter, author, 1) }
  }

  for i, member in circle + club {
    give(edit ties, member, "m{i}", 2)
    give(edit ties, "m{i + 100}", member, 1)
  }

  expect find(ties) == [circle, club]
}

type Few = Int where 0 <= it <= 5
type Count = Int where 1 <= it <= 9

test "everyone in a ring does mostly vote for the others" (given: List<(Few, Few, Count)>) {
  var ties: Ties = Map()
  for (voter, author, count) in given { give(edit ties, "{voter}", "{author}", count) }

  for ring in find(ties) {
    for member in ring {
      cast = given.filter(((voter, author, _)) => "{voter}" == member and voter != author)
      inside = cast.filter(((_, author, _)) => ring.has("{author}")).sum(it => it.2)
      expect inside >= 5 and inside * 2 > cast.sum(it => it.2)
    }
  }
}
