// A schedule's year, cut into spans of days that are all alike.
import time { Date }
import ./schedule { Minute, Schedule, minutes_in_day }
import ./season { Slot, slot_of }

// `shared` has the minutes that several periods plan, and `repeats` is the fixes which that saves.
pub data Span {
  key first: Date,
  last: Date,
  alone: List<Minute>,
  shared: List<Minute>,
  repeats: Int,
}

// A leap year has every day that a season can name.
pub const leap_year = 2028

fn days_of(year: time.Year) -> List<Date> {
  Date { year, month: 1, day: 1 }.through(Date { year, month: 12, day: 31 })
}

pub fn Span.fixes(self) -> Int { @alone.size + @shared.size }

fn span_from(schedule: Schedule, first: Date) -> Span {
  claim result.fixes() == schedule.fixes_on(slot_of(first))

  slot = slot_of(first)
  var span = Span { first, last: first, alone: [], shared: [], repeats: 0 }
  for minute in 0..minutes_in_day {
    invariant span.fixes() == range_list(0, minute).count(it => schedule.plans(slot, it))

    if not schedule.plans(slot, minute) { continue }
    repeats = schedule.periods.count(period => period.plans(slot, minute)) - 1
    if repeats == 0 { span.alone.push(minute) } else { span.shared.push(minute) }
    span.repeats += repeats
  }

  span
}

fn are_alike(schedule: Schedule, one: Slot, other: Slot) -> Bool {
  schedule.periods.all(period => period.season.has(one) == period.season.has(other))
}

pub fn spans(schedule: Schedule) -> List<Span> {
  var found = List<Span>()
  for date in days_of(leap_year) {
    if found.last() is some(span) and are_alike(schedule, slot_of(span.first), slot_of(date)) {
      found[found.size - 1].last = date
    } else {
      found.push(span_from(schedule, date))
    }
  }

  found
}

// This is for a year of 365 days.
pub fn fixes_a_year(schedule: Schedule) -> Int {
  counts = schedule.fixes_by_slot()
  days_of(leap_year - 1).sum(date => Int(counts[slot_of(date)]))
}
