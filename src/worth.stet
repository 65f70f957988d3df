// What one vote is worth to a topic: its points, times its weight there, times its freshness.
// All three are whole numbers, so a score is an exact sum that nothing has rounded.
import ./topics { TopicId }

pub table Direction | points: Int {
  up                | 10
  down              | -2
}

pub const full_weight = 1 << 15
pub const lifetime_days = 730

// Scores are counted in units, and this many make a point.
pub const point = full_weight * lifetime_days

pub type Weight = Int where 0 <= it <= full_weight

// Level 0 is a question's own tag, and the weight is halved at each broader level.
pub fn weight(level: Size) -> Weight {
  if level <= 15 { full_weight >> level } else { 0 }
}

pub proof fn broader_counts_for_less(narrower: Size, broader: Size) {
  require narrower < broader

  claim weight(0) == full_weight
  claim weight(broader) < weight(narrower) or (narrower > 15 and weight(broader) == 0)
}

// A vote loses the same amount each day, until nothing is left.
pub spec fn freshness(age_days: Int) -> Int { max(lifetime_days - age_days, 0) }

// Returns a vote's weight in each topic that it reaches. There's a path for each of its tags, which
// runs from that tag to its root.
pub fn weights_by_topic(paths: [List<TopicId>]) -> Map<TopicId, Weight> {
  // A topic gets the weight of just one of the ways that lead there, and never their sum.
  claim every topic, share in result {
    any path in paths {
      any level in 0..path.size { path[level] == topic and share == weight(level) }
    }
  }

  // No way is skipped, and none would have given more.
  claim every path in paths {
    every level in 0..path.size {
      result.get(path[level]) is some(share) and share >= weight(level)
    }
  }

  var weights = Map<TopicId, Weight>()
  for path in paths {
    for level, topic in path {
      weights[topic] = max(weights.get(topic) else 0, weight(level))
    }
  }

  weights
}
