// Why following the score from one vote or midnight to the next gives the privileges that
// `is_earned` describes.
part of standing

spec fn has_followed(before: Tenure, after: Tenure, stamp: Stamp, score: Int) -> Bool {
  privilege = before.privilege
  after.privilege == privilege
    and after.ends_by(stamp)
    and after.is_held()
      == (score >= privilege.gained_at * point
        or before.is_held() and score >= privilege.kept_at * point)
    and every at: Stamp {
      after.held_at(at) == if at < stamp { before.held_at(at) } else { after.is_held() }
    }
}

// A privilege depends only on the scores up to then.
proof fn same_scores_earn_the_same(one: [Gain], other: [Gain], privilege: Privilege, at: Stamp) {
  require every moment: Stamp {
    if moment <= at { total_at(one, moment) == total_at(other, moment) }
  }

  claim is_earned(one, privilege, at) == is_earned(other, privilege, at)
}

// Between `last` and `at`, the score moves just once, at `next`.
proof fn earned_after_a_move(
  gains: [Gain],
  privilege: Privilege,
  last: Stamp,
  next: Stamp,
  at: Stamp,
) {
  require last.is_real(), next.is_real(), last < next <= at
  require every moment: Stamp {
    if moment.is_real() and last <= moment <= at {
      total_at(gains, moment) == total_at(gains, if moment < next { last } else { next })
    }
  }

  spec score = total_at(gains, next)
  claim is_earned(gains, privilege, at)
    == (score >= privilege.gained_at * point
      or is_earned(gains, privilege, last) and score >= privilege.kept_at * point)
}

proof fn one_step_on(
  before: Tenure,
  earlier: [Gain],
  last: Stamp,
  after: Tenure,
  gains: [Gain],
  next: Stamp,
) {
  require is_true_to(before, earlier, last),
    has_followed(before, after, next, total_at(gains, next))
  require last.is_real(), last < next
  require next.day == last.day or next.day == last.day + 1 and next.sequence == 0
  require every moment: Stamp {
    if moment < next { total_at(gains, moment) == total_at(earlier, moment) }
  }

  require every moment: Stamp {
    if last <= moment and moment.day == last.day {
      total_at(earlier, moment) == total_at(earlier, last)
    }
  }

  require every moment: Stamp {
    if next <= moment and moment.day == next.day {
      total_at(gains, moment) == total_at(gains, next)
    }
  }

  claim is_true_to(after, gains, next)

  privilege = before.privilege
  same_scores_earn_the_same(gains, earlier, privilege, last)
  prove before.held_at(last) == before.is_held()
  prove every at: Stamp {
    if at.is_real() and at.day <= next.day { after.held_at(at) == is_earned(gains, privilege, at) }
  } by {
    if at >= next { earned_after_a_move(gains, privilege, last, next, at) }
  }
}
