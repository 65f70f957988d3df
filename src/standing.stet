// One member's score and privileges in one topic, as the history is played forward.
part proofs/tenures

import ./history { Stamp }
import ./privileges { Privilege, Tenure }
import ./score { Score }
import ./worth { freshness, point }

// What a vote is worth to the topic, before it fades.
pub data Gain { stamp: Stamp, amount: Int }

pub spec fn total_at(gains: [Gain], at: Stamp) -> Int {
  gains.sum(gain => if gain.stamp <= at {
    gain.amount * freshness(at.day - gain.stamp.day)
  } else {
    0
  })
}

// The score has reached the higher threshold, and hasn't been below the lower one since.
pub spec fn is_earned(gains: [Gain], privilege: Privilege, at: Stamp) -> Bool {
  any since: Stamp { is_earned_since(gains, privilege, since, at) }
}

spec fn is_earned_since(gains: [Gain], privilege: Privilege, since: Stamp, at: Stamp) -> Bool {
  since.is_real()
    and since <= at
    and total_at(gains, since) >= privilege.gained_at * point
    and every moment: Stamp {
      if moment.is_real() and since <= moment <= at {
        total_at(gains, moment) >= privilege.kept_at * point
      }
    }
}

// `latest` is the last vote or midnight that has been played.
pub type Standing {
  pub readonly score: Score,
  pub readonly tenures: List<Tenure>,
  latest: Stamp,
  pub readonly gains: ProofOnly<List<Gain>>,
}
  // Every privilege is followed, and none ever lags behind the score.
  claim @tenures.size == Privilege.all.size
  claim every i, tenure in @tenures { tenure.privilege == Privilege.all[i] }
  claim every tenure in @tenures { suits(tenure, @score.value) }
  // The score and the privileges are just what the votes so far call for.
  claim adds_up(@score, @gains, @latest)
  claim every tenure in @tenures { is_true_to(tenure, @gains, @latest) }

spec fn adds_up(score: Score, gains: [Gain], latest: Stamp) -> Bool {
  latest.is_real()
    and latest.day == score.day
    and (every gain in gains { gain.stamp <= latest })
    and every at: Stamp {
      if at >= latest { total_at(gains, at) == score.on(at.day) }
    }
}

spec fn is_true_to(tenure: Tenure, gains: [Gain], latest: Stamp) -> Bool {
  tenure.ends_by(latest) and every at: Stamp {
    if at.is_real() and at.day <= latest.day {
      tenure.held_at(at) == is_earned(gains, tenure.privilege, at)
    }
  }
}

spec fn suits(tenure: Tenure, score: Int) -> Bool {
  if tenure.is_held() {
    score >= tenure.privilege.kept_at * point
  } else {
    score < tenure.privilege.gained_at * point
  }
}

pub fn Standing.new(day: Int) -> Standing {
  claim result.score.day == day and every later: Int { result.score.on(later) == 0 }
  claim result.gains.is_empty()

  Standing {
    score: Score(day),
    tenures: Privilege.all.map(privilege => Tenure(privilege)),
    latest: Stamp.midnight(day),
    gains: proof_only([]),
  }
}

// Goes a day at a time, since down votes fade too. So a score can dip and recover with no new vote.
pub fn Standing.fade_to(edit self, day: Int) {
  require day >= @score.day

  claim @score.day == day and @gains == old @gains
  claim @latest == old @latest or @latest == Stamp.midnight(day)
  claim every later: Int {
    if later >= day { @score.on(later) == (old @score).on(later) }
  }

  while @score.day < day {
    if @score.is_spent() {
      (@score, @latest) = (Score(day), Stamp.midnight(day))
      return
    }

    @next_day()
  }
}

fn Standing.next_day(edit self) {
  claim @score.day == old @score.day + 1 and @gains == old @gains
  claim every later: Int {
    if later >= @score.day { @score.on(later) == (old @score).on(later) }
  }

  @score.next_day()
  @latest = Stamp.midnight(@score.day)
  follow_all(edit @tenures, @latest, @score.value)
  prove every i, tenure in @tenures { is_true_to(tenure, @gains, @latest) } by {
    one_step_on((old @tenures)[i], @gains, old @latest, tenure, @gains, @latest)
  }
}

fn follow_all(edit tenures: List<Tenure>, stamp: Stamp, score: Int) {
  proved require every tenure in tenures { tenure.ends_by(stamp) }

  claim tenures.size == old tenures.size
  claim every i, tenure in tenures { has_followed((old tenures)[i], tenure, stamp, score) }

  for edit tenure in tenures { tenure.follow(stamp, score) }
}

pub fn Standing.add_vote(edit self, stamp: Stamp, amount: Int) {
  require stamp > @latest, stamp.sequence > 0

  claim @score.day == stamp.day and @gains == old @gains + [Gain { stamp, amount }]
  claim every later: Int {
    if later >= stamp.day {
      @score.on(later) == (old @score).on(later) + amount * freshness(later - stamp.day)
    }
  }

  @fade_to(stamp.day)
  spec faded = self
  @score.add(amount)
  (@latest, @gains) = (stamp, proof_only(@gains + [Gain { stamp, amount }]))
  follow_all(edit @tenures, stamp, @score.value)
  prove every i, tenure in @tenures { is_true_to(tenure, @gains, stamp) } by {
    one_step_on(faded.tenures[i], faded.gains, faded.latest, tenure, @gains, stamp)
  }
}

pub fn Standing.held(self, privilege: Privilege, at: Stamp) -> Bool {
  claim if at.is_real() and at.day <= @score.day { result == is_earned(@gains, privilege, at) }

  prove @tenures[Int(privilege)].privilege == privilege
  @tenures.any(tenure => tenure.privilege == privilege and tenure.was_held(at))
}
