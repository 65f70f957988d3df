// The order in which things happened, which every replay follows.
import time

// `sequence` numbers the events from 1. A sequence of 0 is the start of a day, when votes fade.
pub data Stamp { day: Int, sequence: Int }
pub Stamp is Ordered

// The community is in China, where a day starts eight hours before it does in UTC.
const china_offset = 8h

fn day_of(moment: Moment) -> Int { time.date(moment + china_offset).day_number() }

pub fn Stamp.midnight(day: Int) -> Stamp { Stamp { day, sequence: 0 } }

pub spec fn Stamp.end_of(day: Int) -> Stamp { Stamp { day, sequence: Int.max_value() } }

// No day has a moment before its midnight.
pub spec fn Stamp.is_real(self) -> Bool { @sequence >= 0 }

pub fn Stamp.date(self) -> time.Date { time.Date.from_day_number(@day) }

// Returns the stamp for the event after this one. It's later even if the clock has been set back.
pub fn Stamp.next(self, now: Moment) -> Stamp {
  claim result.day >= @day and result.sequence > @sequence

  Stamp { day: max(@day, day_of(now)), sequence: @sequence + 1 }
}

// Returns a stamp that's earlier than this event's, and no earlier than any event before it.
pub fn Stamp.just_before(self) -> Stamp {
  claim every other: Stamp { (other <= result) == (other < self) }

  Stamp { day: @day, sequence: @sequence - 1 }
}
