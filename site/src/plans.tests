// Plans that tests draw, for a deployment of 30 days from 11 April.
import ./change_days { Span }
import ./days { date_of }
import ./deployment { Deployment }
import ./examples { battery, collar, steady, wolf }
import ./hardware { Battery, Share }
import ./mission { Mission }
import ./program { Change, Program }
import ./schedule { Period, Schedule }
import ./season { MonthDay, Season }

pub type Offset = Int where 0 <= it < 30
pub type Kind = burst | hourly | thrifty | slow | den | april_only
pub data Spell { kind: Kind, from: Offset, days: Offset? }
pub type Spells = List<Spell> where it.size <= 3
pub type Rating = Int where 450 <= it <= 1500

pub const start = wolf.start.day_number()
const april = Season { first: MonthDay { month: 4, day: 1 }, last: MonthDay { month: 4, day: 30 } }

pub table schedule_of(kind: Kind) -> Schedule {
  :burst      => steady(15)
  :hourly     => steady(60)
  :thrifty    => steady(60, batch: 24)
  :slow       => steady(240, batch: 1)
  :den        => steady(1440)
  :april_only => Schedule { name: "April", periods: [Period { season: april, interval: 30 }], batch: 2 }
}

pub fn Spell.change(self) -> Change {
  Change {
    first_day: date_of(start + @from),
    last_day: @days.map(days => date_of(start + @from + days)),
    schedule: schedule_of(@kind),
  }
}

// With so few days, changes often overlap, abut and hide each other.
pub type Close = Int where 0 <= it < 8
pub data CloseDays { from: Close, days: Close? }

pub fn CloseDays.after(self, origin: Int) -> Span {
  first = origin + @from
  Span { first_day: date_of(first), last_day: @days.map(days => date_of(first + days)) }
}

pub fn drawn_mission(opening: Kind, spells: Spells, rated: Int) -> Mission {
  Mission {
    battery: Battery {
      ..battery,
      made_on: wolf.start,
      rated,
      usable: Share { low: 100, high: 100 },
      self_discharge: Share { low: 0, high: 0 },
    },
    earlier: [],
    collar,
    deployment: Deployment {
      ..wolf,
      release: date_of(start + 29),
      program: Program { opening: schedule_of(opening), changes: spells.map(it => it.change()) },
    },
  }
}
