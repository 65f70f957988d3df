type Gap = Int where 0 <= it <= 800

test "a vote fades evenly, to nothing after two years" {
  var score = Score(0)
  score.add(10)
  expect score.value == 7_300
  for _ in 0..365 { score.next_day() }
  expect score.value == 3_650
  for _ in 0..364 { score.next_day() }
  expect score.value == 10 and not score.is_spent()
  score.next_day()
  expect score.value == 0 and score.is_spent()
}

test "the running score equals the votes added up afresh" (steps: List<(Gap, i8)>) {
  var score = Score(0), votes = List<(Int, Int)>()
  for (gap, amount) in steps {
    for _ in 0..gap { score.next_day() }
    score.add(amount)
    votes.push((score.day, amount))
    expect score.value == votes.sum(((day, each)) => each * max(730 - (score.day - day), 0))
  }
}
