// Small values with round numbers, for tests whose answers are worked out by hand.
import time { Date }
import ./schedule { Batch, Interval, Period, Schedule }
import ./season

pub fn date(text: Str) -> Date { Date.parse(text) else panic("that isn't a date") }

pub fn day(text: Str) -> time.DayNumber { date(text).day_number() }

pub fn steady(interval: Interval, batch: Batch = 4) -> Schedule {
  Schedule {
    name: "Every {interval}",
    periods: [Period { season: season.all_year, interval }],
    batch,
  }
}
