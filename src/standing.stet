// One member's score and privileges in one topic, as the history is played forward.
import ./history { Stamp }
import ./privileges { Privilege, Tenure }
import ./score { Score }
import ./worth { freshness, point }

pub type Standing { pub readonly score: Score, pub readonly tenures: List<Tenure> }
  // Every privilege is followed, and none ever lags behind the score.
  claim @tenures.size == Privilege.all.size
  claim every i, tenure in @tenures { tenure.privilege == Privilege.all[i] }
  claim every tenure in @tenures { suits(tenure, @score.value) }

spec fn suits(tenure: Tenure, score: Int) -> Bool {
  if tenure.is_held() {
    score >= tenure.privilege.kept_at * point
  } else {
    score < tenure.privilege.gained_at * point
  }
}

pub fn Standing.new(day: Int) -> Standing {
  claim result.score.day == day and every later: Int { result.score.on(later) == 0 }

  Standing { score: Score(day), tenures: Privilege.all.map(privilege => Tenure(privilege)) }
}

// Goes a day at a time, since down votes fade too. So a score can dip and recover with no new vote.
pub fn Standing.fade_to(edit self, day: Int) {
  require day >= @score.day

  claim @score.day == day
  claim every later: Int {
    if later >= day { @score.on(later) == (old @score).on(later) }
  }

  while @score.day < day {
    if @score.is_spent() {
      @score = Score(day)
      return
    }

    @score.next_day()
    midnight = Stamp { day: @score.day, sequence: 0 }
    for edit tenure in @tenures { tenure.follow(midnight, @score.value) }
  }
}

pub fn Standing.add_vote(edit self, stamp: Stamp, amount: Int) {
  require stamp.day >= @score.day

  claim @score.day == stamp.day
  claim every later: Int {
    if later >= stamp.day {
      @score.on(later) == (old @score).on(later) + amount * freshness(later - stamp.day)
    }
  }

  @fade_to(stamp.day)
  @score.add(amount)
  for edit tenure in @tenures { tenure.follow(stamp, @score.value) }
}

pub fn Standing.held(self, privilege: Privilege, at: Stamp) -> Bool {
  @tenures.any(tenure => tenure.privilege == privilege and tenure.was_held(at))
}
