// Small values with round numbers, for tests whose answers are worked out by hand.
import time { Date }
import ./change_days { Span }
import ./deployment { Deployment }
import ./hardware { Battery, Collar, Cost, Reading, Share, WholeMah }
import ./mission { Mission }
import ./program { Change, Program }
import ./schedule { Batch, Interval, Period, Schedule }
import ./season

pub fn date(text: Str) -> Date { Date.parse(text) else panic("that isn't a date") }

pub fn day(text: Str) -> time.DayNumber { date(text).day_number() }

pub fn steady(interval: Interval, batch: Batch = 4) -> Schedule {
  Schedule {
    name: "Every {interval}",
    periods: [Period { season: season.all_year, interval }],
    batch,
  }
}

pub fn between(first: Str, last: Str, schedule: Schedule) -> Change {
  Change { first_day: date(first), last_day: date(last), schedule }
}

pub fn span(first: Str, last: Str? = none) -> Span {
  Span { first_day: date(first), last_day: last.map(date) }
}

pub fn reading(on: Str, low: WholeMah, high: WholeMah) -> Reading {
  Reading { taken_on: date(on), low, high }
}

// With a fix every hour, in batches of 4, it draws 12 + 12 + 4 mAh a day at worst, and 6 + 6 + 3
// at best.
pub const collar = Collar {
  serial: "C-1",
  model: "Ranger",
  fix: Cost { low: 0.25, high: 0.5 },
  transmission: Cost { low: 1, high: 2 },
  standby: Cost { low: 3, high: 4 },
  beacon: Cost { low: 4, high: 8 },
}

// It holds 5,840 mAh and leaks 2 a day at worst, and holds 7,300 and leaks 1 at best.
pub const battery = Battery {
  serial: "B-1",
  kind: "C cell",
  made_on: date("2026-01-01"),
  rated: 7300,
  usable: Share { low: 80, high: 100 },
  self_discharge: Share { low: 5, high: 10 },
}

// A reading of that battery is drawn in hundreds of mAh.
pub type Hundreds = Int where 0 <= it <= 73

// It goes out after 100 days on the shelf, for 150 days, with a reserve of 300 mAh.
pub const wolf = Deployment {
  animal: "Wolf",
  collar_id: 1,
  battery_id: 2,
  start: date("2026-04-11"),
  release: date("2026-09-07"),
  search_days: 30,
  program: Program { opening: steady(60) },
}

pub fn wolf_until(release: Str) -> Mission {
  Mission {
    battery,
    earlier: [],
    collar,
    deployment: Deployment { ..wolf, release: date(release) },
  }
}

// On 1 May, the wolf's collar has 4,740 mAh to spend at worst. A day costs 6 mAh, and a fix 0.5
// and its share of 2.
pub fn from_may(schedule: Schedule) -> Change { Change { first_day: date("2026-05-01"), schedule } }
