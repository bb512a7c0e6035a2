// A recording schedule says at which minutes of which days a collar takes a position fix.
import json { Json }
import ./season { Season, Slot, slots_in_year }

pub const minutes_in_day = 24 * 60
pub const max_batch = 24

pub type Minute = Int where 0 <= it < minutes_in_day
pub type Interval = Int where 1 <= it <= minutes_in_day, "Enter 1 to 1440 minutes."
pub type Batch = Int where 1 <= it <= max_batch, "Enter 1 to 24 fixes."
pub type DailyFixes = Int where 0 <= it <= minutes_in_day

// On each day of its season, a period takes a fix at `from` and then at every interval, up to and
// including `to`. If `to` is the earlier time, the hours run through midnight.
pub data Period { season: Season, from: Minute = 0, to: Minute = 1439, interval: Interval }

// `batch` is how many fixes go in one transmission.
pub data Schedule { name: Text, periods: List<Period>, batch: Batch }
pub Schedule is Json

fn Period.minutes_after_start(self, minute: Int) -> Int {
  if minute >= @from { minute - @from } else { minute + minutes_in_day - @from }
}

pub fn Period.plans(self, slot: Slot, minute: Int) -> Bool {
  elapsed = @minutes_after_start(minute)
  @season.has(slot) and elapsed <= @minutes_after_start(@to) and elapsed % @interval == 0
}

// Whether stepping on from the period's start by this many intervals stays within its hours, and
// lands on this minute of the clock.
spec fn Period.lands_on(self, steps: Int, minute: Int) -> Bool {
  end = if @to >= @from { @to } else { @to + minutes_in_day }
  at = @from + steps * @interval
  at <= end and (at == minute or at == minute + minutes_in_day)
}

// A period plans just the minutes that its steps land on, and only in its season.
pub proof fn period_plans_its_steps(period: Period, slot: Slot, minute: Minute) {
  claim period.plans(slot, minute)
    == (period.season.has(slot)
      and any steps in 0..minutes_in_day { period.lands_on(steps, minute) })

  if period.plans(slot, minute) {
    prove period.lands_on(period.minutes_after_start(minute) / period.interval, minute)
  }
}

// Steps from fix to fix, which is far quicker than asking about each minute.
fn Period.mark(self, slot: Slot, edit is_planned: [Bool; minutes_in_day]) {
  claim every minute in 0..minutes_in_day {
    is_planned[minute] == ((old is_planned)[minute] or @plans(slot, minute))
  }

  if not @season.has(slot) { return }
  for step in 0..=@minutes_after_start(@to) / @interval {
    invariant every minute in 0..minutes_in_day {
      is_passed = @minutes_after_start(minute) / @interval < step
      is_planned[minute] == ((old is_planned)[minute] or (is_passed and @plans(slot, minute)))
    }

    is_planned[(@from + step * @interval) % minutes_in_day] = true
  }
}

pub fn Schedule.plans(self, slot: Slot, minute: Int) -> Bool {
  claim result == any period in @periods { period.plans(slot, minute) }

  @periods.any(period => period.plans(slot, minute))
}

// A minute counts once, however many periods plan a fix for it.
pub fn Schedule.fixes_on(self, slot: Slot) -> DailyFixes {
  claim result == range_list(0, minutes_in_day).count(minute => @plans(slot, minute))

  var is_planned = [false; minutes_in_day]
  for at, period in @periods {
    invariant every minute in 0..minutes_in_day {
      is_planned[minute] == any done in @periods[..at] { done.plans(slot, minute) }
    }

    period.mark(slot, edit is_planned)
  }

  var fixes = 0
  for minute in 0..minutes_in_day {
    if is_planned[minute] { fixes += 1 }
  }

  fixes
}

// The number of fixes for each slot of the year. They're only counted where a season begins or
// ends, since a forecast needs them for thousands of days.
pub fn Schedule.fixes_by_slot(self) -> List<DailyFixes> {
  claim result.size == slots_in_year
  claim every slot in 0..slots_in_year { result[slot] == @fixes_on(slot) }

  var counts: List<DailyFixes> = [@fixes_on(0)]
  for slot in 1..slots_in_year {
    is_like_yesterday = @periods.all(it => it.season.has(slot) == it.season.has(slot - 1))
    counts.push(if is_like_yesterday { counts[slot - 1] } else { @fixes_on(slot) })
  }

  counts
}

// Entering a period twice never costs a fix.
pub proof fn repeated_period_is_free(schedule: Schedule, longer: Schedule, slot: Slot) {
  require every period in schedule.periods { longer.periods.has(period) }
  require every period in longer.periods { schedule.periods.has(period) }
  claim longer.fixes_on(slot) == schedule.fixes_on(slot)
}

// Merging never loses a fix: with more periods, a day has at least as many.
pub proof fn added_period_loses_nothing(schedule: Schedule, longer: Schedule, slot: Slot) {
  require every period in schedule.periods { longer.periods.has(period) }
  claim longer.fixes_on(slot) >= schedule.fixes_on(slot)
}
