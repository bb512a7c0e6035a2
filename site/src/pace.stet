// Ways to make a schedule gentler or busier that keep its seasons and its hours.
import ./schedule { Batch, Interval, Period, Schedule, minutes_in_day }
import ./season { Slot, slots_in_year }

// Each of these divides a day, so the fixes fall at the same times every day.
pub const rungs: List<Interval> = [
  1, 2, 5, 10, 15, 20, 30, 40, 60, 90, 120, 180, 240, 360, 480, 720, 1440,
]

const slowed = ", slowed"
const quickened = ", quickened"
const trimmed = ", trimmed"
const batched = ", batched"

// A schedule that's adjusted twice is named for the latest adjustment alone.
fn renamed(name: Str, ending: Str) -> Text {
  stem = [slowed, quickened, trimmed, batched].filter_map(it => name.strip_suffix(it)).first()
  "{stem else name}{ending}"
}

// Moves an interval by a number of rungs, where a positive number means more often.
fn stepped(interval: Interval, steps: Int) -> Interval {
  claim if steps > 0 { result <= interval } else { result >= interval }
  claim if steps == 0 { result == interval }
  claim if steps <= 1 - rungs.size { result == minutes_in_day }

  if steps > 0 {
    shorter = rungs.filter(rung => rung < interval)
    shorter.get(max(0, shorter.size - steps)) else interval
  } else {
    longer = rungs.filter(rung => rung > interval)
    longer.get(min(longer.size, -steps) - 1) else interval
  }
}

// Whether the two have the same seasons and hours, whatever their intervals and batches.
pub spec fn is_version_of(version: Schedule, base: Schedule) -> Bool {
  version.periods.size == base.periods.size and every i in 0..base.periods.size {
    (one, other) = (version.periods[i], base.periods[i])
    one.season == other.season and one.from == other.from and one.to == other.to
  }
}

// Whether each period takes just one fix a day.
pub spec fn is_slowest(schedule: Schedule) -> Bool {
  every period in schedule.periods { period.interval == minutes_in_day }
}

pub fn at_pace(base: Schedule, steps: Int) -> Schedule {
  claim is_version_of(result, base) and result.batch == base.batch
  claim every i, period in base.periods {
    interval = result.periods[i].interval
    if steps > 0 { interval <= period.interval } else { interval >= period.interval }
  }

  claim if steps == 0 { result == base }
  claim if steps <= 1 - rungs.size { is_slowest(result) }

  periods = base.periods.map(it => Period { ..it, interval: stepped(it.interval, steps) })
  if periods == base.periods { return base }
  Schedule { ..base, periods, name: renamed(base.name, if steps > 0 { quickened } else { slowed }) }
}

// Slows only the periods that are quicker than `shortest`.
pub fn no_quicker_than(base: Schedule, shortest: Interval) -> Schedule {
  claim is_version_of(result, base) and result.batch == base.batch
  claim every i, period in base.periods {
    result.periods[i].interval == max(period.interval, shortest)
  }

  periods = base.periods.map(it => Period { ..it, interval: max(it.interval, shortest) })
  if periods == base.periods { return base }
  Schedule { ..base, periods, name: renamed(base.name, trimmed) }
}

pub fn in_batches_of(base: Schedule, batch: Batch) -> Schedule {
  claim result.periods == base.periods and result.batch == batch

  if batch == base.batch { return base }
  Schedule { ..base, batch, name: renamed(base.name, batched) }
}

// Longer intervals can mean more fixes, if periods that used to share their minutes no longer do.
// So this counts them.
pub fn is_gentler(candidate: Schedule, base: Schedule) -> Bool {
  claim result
    == (candidate.batch >= base.batch
      and every slot in 0..slots_in_year { candidate.fixes_on(slot) <= base.fixes_on(slot) })

  (proposed, present) = (candidate.fixes_by_slot(), base.fixes_by_slot())
  for slot in 0..slots_in_year {
    if proposed[slot] > present[slot] { return false }
  }

  candidate.batch >= base.batch
}

// Every version takes a fix as each of its periods begins, so none takes fewer than the slowest.
pub proof fn slowest_takes_fewest(slowest: Schedule, version: Schedule, slot: Slot) {
  require is_slowest(slowest), is_version_of(slowest, version)
  claim slowest.fixes_on(slot) <= version.fixes_on(slot)
}
