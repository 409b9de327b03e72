// The date of a round, as it's typed, saved and shown.
import json { Json }
import time { Date }
import ./readings { Day }

// `day` is the last real day that the date's field has shown, and is none until the round has one.
// It's kept while the field `is_unfinished`, so that mending one part doesn't move the round.
pub data RoundDate { day: Date? = none, is_unfinished: Bool = false }
pub RoundDate is Json { is_unfinished as "is_day_unfinished" }

pub fn RoundDate.or_today(self, today: Date) -> RoundDate {
  if @day is none { RoundDate { day: today } } else { self }
}

// The date once its field has been changed. `typed` is none unless that's a whole, real day.
pub fn RoundDate.retyped(self, typed: Date?) -> RoundDate {
  if typed is none { RoundDate { ..self, is_unfinished: true } } else { RoundDate { day: typed } }
}

pub fn RoundDate.in_field(self) -> Date? {
  if @is_unfinished { none } else { @day }
}

// The day that the round's readings get. It's none if the field has none that a log can hold.
pub fn RoundDate.in_log(self) -> Day? { Day.of(try @in_field()) }
