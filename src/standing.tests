import ./worth { full_weight }

// Each pair is a day, and the points that were voted on it.
fn standing_after(votes: [(Int, Int)], last_day: Int) -> Standing {
  var standing = Standing(0)
  for i, (day, points) in votes {
    standing.add_vote(Stamp { day, sequence: i + 1 }, points * full_weight)
  }

  standing.fade_to(last_day)
  standing
}

fn editing_changes(standing: Standing) -> List<(Int, Bool)> {
  standing.tenures[0].changes.map(change => (change.stamp.day, change.is_grant))
}

test "a privilege is gained at exactly its threshold, and kept down to exactly the lower one" {
  expect editing_changes(standing_after([(0, 49)], 0)).is_empty()
  expect editing_changes(standing_after([(0, 50), (0, -20)], 0)) == [(0, true)]
  expect editing_changes(standing_after([(0, 50), (0, -21)], 0)) == [(0, true), (0, false)]
}

test "a lost privilege needs the higher score again" {
  expect not standing_after([(0, 50), (0, -21), (0, 20)], 0).tenures[0].is_held()
  expect standing_after([(0, 50), (0, -21), (0, 21)], 0).tenures[0].is_held()
}

test "fading withdraws a privilege on the day that it falls short, however late anyone looks" {
  // 50 points have faded to exactly 30 on day 292.
  expect editing_changes(standing_after([(0, 50)], each(293, 2_000_000)))
    == [(0, true), (293, false)]
}

test "a privilege can be gained with no new vote, when old down votes wear off" {
  changes = editing_changes(standing_after([(0, -100), (700, 53)], 1_500))
  expect changes == [(718, true), (1_017, false)]
}

test "a privilege is held from the vote that earns it, and not earlier that day" {
  standing = standing_after([(3, 40), (3, 10)], 400)
  expect not standing.held(:editing, Stamp { day: 3, sequence: 1 })
  expect standing.held(:editing, Stamp { day: 3, sequence: 2 })
  expect not standing.held(:closing, Stamp { day: 3, sequence: 2 })
  expect not standing.held(:editing, Stamp { day: 400, sequence: 3 })
}
