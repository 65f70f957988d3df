fn weights_of(paths: [Str]) -> Map<TopicId, Weight> {
  weights_by_topic(paths.map(path => path.words().map(word => "{word}")))
}

test "two tags under one topic count once there" {
  weights = weights_of(["algebra math science", "geometry math science"])
  expect weights.size == 4
  expect weights["algebra"] == full_weight and weights["geometry"] == full_weight
  expect weights["math"] == full_weight / 2 and weights["science"] == full_weight / 4
}

test "the nearest tag decides, whichever comes first" {
  paths = each(["algebra math science", "math science"], ["math science", "algebra math science"])
  weights = weights_of(paths)
  expect weights["math"] == full_weight and weights["science"] == full_weight / 2
}

expect weights_of(["math", "math"]) == weights_of(["math"])
expect weights_of([]).is_empty()
expect weight(15) == 1 and weight(16) == 0 and weight(1_000) == 0
