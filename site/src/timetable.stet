// A schedule's year, cut into phases, in each of which the days are all alike.
import time { Date }
import ./schedule { Minute, Schedule, minutes_in_day }
import ./season { Slot, slot_of }

// `shared` has the minutes that several periods plan, and `repeats` is the fixes which that saves.
pub data Phase {
  key first: Date,
  last: Date,
  alone: List<Minute>,
  shared: List<Minute>,
  repeats: Int,
}

// A leap year has every day that a season can name.
pub const leap_year = 2028

fn days_of(year: time.Year) -> List<Date> {
  Date { year, month: 1, day: 1 }.through(Date { year, month: 12, day: 31 })
}

pub fn Phase.fixes(self) -> Int { @alone.size + @shared.size }

fn phase_from(schedule: Schedule, first: Date) -> Phase {
  claim result.fixes() == schedule.fixes_on(slot_of(first))

  slot = slot_of(first)
  var phase = Phase { first, last: first, alone: [], shared: [], repeats: 0 }
  for minute in 0..minutes_in_day {
    invariant phase.fixes() == range_list(0, minute).count(it => schedule.plans(slot, it))

    if not schedule.plans(slot, minute) { continue }
    repeats = schedule.periods.count(period => period.plans(slot, minute)) - 1
    if repeats == 0 { phase.alone.push(minute) } else { phase.shared.push(minute) }
    phase.repeats += repeats
  }

  phase
}

fn are_alike(schedule: Schedule, one: Slot, other: Slot) -> Bool {
  schedule.periods.all(period => period.season.has(one) == period.season.has(other))
}

pub fn phases(schedule: Schedule) -> List<Phase> {
  var found = List<Phase>()
  for date in days_of(leap_year) {
    if found.last() is some(phase) and are_alike(schedule, slot_of(phase.first), slot_of(date)) {
      found[found.size - 1].last = date
    } else {
      found.push(phase_from(schedule, date))
    }
  }

  found
}

// This is for a year of 365 days.
pub fn fixes_a_year(schedule: Schedule) -> Int {
  counts = schedule.fixes_by_slot()
  days_of(leap_year - 1).sum(date => Int(counts[slot_of(date)]))
}
