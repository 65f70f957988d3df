// A total of fading votes, which can be moved on a day at a time without adding them up again.
import ./worth { freshness, lifetime_days }

// The total of one day's votes, before any fading.
data Credit { day: Int, amount: Int }

spec fn worth_on(day: Int, credits: [Credit]) -> Int {
  credits.sum(credit => credit.amount * freshness(day - credit.day))
}

// `credits` has just the days whose votes are still worth something, oldest first.
pub type Score {
  pub readonly day: Int,
  pub readonly value: Int,
  daily_loss: Int,
  credits: List<Credit>,
}
  claim @value == worth_on(@day, @credits)
  claim @daily_loss == @credits.sum(credit => credit.amount)
  claim every credit in @credits { 0 <= @day - credit.day < lifetime_days }
  claim every i in 0..@credits.size {
    every j in i + 1..@credits.size { @credits[i].day < @credits[j].day }
  }

// What the votes that have been added are worth on a day, from the score's own day on.
pub spec fn Score.on(self, day: Int) -> Int { worth_on(day, @credits) }

pub fn Score.new(day: Int) -> Score {
  claim result.day == day and every later: Int { result.on(later) == 0 }

  Score { day, value: 0, daily_loss: 0, credits: [] }
}

// Whether it will stay at zero until another vote is added.
pub fn Score.is_spent(self) -> Bool { @credits.is_empty() }

// Adds a vote that's cast on the score's day.
pub fn Score.add(edit self, amount: Int) {
  claim @day == old @day
  claim every day: Int {
    @on(day) == (old self).on(day) + amount * freshness(day - @day)
  }

  if edit @credits.last() is some(last) and last.day == @day {
    last.amount += amount
  } else {
    @credits.push(Credit { day: @day, amount })
  }

  @value += amount * lifetime_days
  @daily_loss += amount
}

pub fn Score.next_day(edit self) {
  claim @day == old @day + 1
  claim every day: Int {
    if day >= @day { @on(day) == (old self).on(day) }
  }

  proof a_day_costs_the_daily_loss(@day, @credits)
  @day += 1
  @value -= @daily_loss
  if @credits.first() is some(oldest) and @day - oldest.day == lifetime_days {
    @daily_loss -= oldest.amount
    @credits.remove(0)
  }
}

proof fn a_day_costs_the_daily_loss(day: Int, credits: [Credit]) {
  require every credit in credits { day - credit.day < lifetime_days }

  claim worth_on(day + 1, credits) == worth_on(day, credits) - credits.sum(credit => credit.amount)

  if credits.size > 0 { a_day_costs_the_daily_loss(day, credits[..credits.size - 1]) }
}
