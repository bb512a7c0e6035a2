// When a collar will run out, and whether that's before its release.
import time { DayNumber }
import ./days { BookDate, Day }
import ./deployment { Deployment }
import ./drain { Charge }
import ./hardware { Case, Reading }
import ./life { Levels, Life, charge_stays_down, worst_case_has_no_more }
import ./mission { Mission, change_leaves_the_past, earlier_release_leaves_the_past }
import ./program { Change }

part proofs/forecast

const days_ahead = 5 * 365

// A forecast looks five years past the release, or past today if that's later. A reading is only
// later still if the clock has been put back.
pub fn horizon(mission: Mission, today: Day) -> Int {
  claim every it in mission.battery.readings { it.day() < result }
  claim if not mission.battery.is_read_after(today) {
    result == max(mission.release(), today) + 5 * 365
  }

  max(max(mission.release(), today), mission.battery.readings.last()?.day() else today) + days_ahead
}

// The day that something happens in the worst case and in the best. Each is none if it's beyond the
// end of the forecast.
pub data Window { early: Int?, late: Int? }

// `runs_out` is when only the reserve is left, so that positions stop and the beacon takes over.
pub data Forecast { worst: Levels, best: Levels, runs_out: Window, goes_flat: Window }

// A collar is at risk if it lasts in the best case but not in the worst.
pub type Outlook = lasts | at_risk | falls_short

// The first day, from `start` on, from which every day ends with no more than `floor` left.
fn day_down_to(levels: Levels, start: Day, floor: Charge) -> Int? {
  require start < levels.last_day()

  spec first = result else levels.last_day()
  claim if result is some(day) { start <= day < levels.last_day() }
  claim every day in first..levels.last_day() { levels.at(day + 1) <= floor }
  claim first == start or levels.at(first) > floor

  var found: Int? = none
  for day in reverse start..levels.last_day() {
    if levels.at(day + 1) > floor { break }
    found = day
  }

  found
}

// Whether `found` is the first day of the forecast from which every day ends with no more than
// `floor` left, or is none if there's no such day.
pub spec fn is_first_down_to(
  found: Int?,
  floor: Int,
  mission: Mission,
  today: Day,
  case: Case,
) -> Bool {
  (life, end) = (mission.life(), horizon(mission, today))
  first = found else end
  (if found is some(day) { mission.start() <= day < end })
    and (every day in first..end { life.charge_at(day + 1, case) <= floor })
    and (first == mission.start() or life.charge_at(first, case) > floor)
}

pub fn forecast(mission: Mission, today: Day) -> Forecast {
  claim is_first_down_to(result.runs_out.early, mission.reserve(), mission, today, :worst)
  claim is_first_down_to(result.runs_out.late, mission.reserve(), mission, today, :best)
  claim is_first_down_to(result.goes_flat.early, 0, mission, today, :worst)
  claim is_first_down_to(result.goes_flat.late, 0, mission, today, :best)

  // These are the chart's two lines.
  spec last = horizon(mission, today)
  claim result.worst.last_day() == last and result.best.last_day() == last
  claim every day: DayNumber {
    if day <= last {
      result.worst.at(day) == mission.life().charge_at(day, :worst)
        and result.best.at(day) == mission.life().charge_at(day, :best)
    }
  }

  end = horizon(mission, today)
  (start, reserve, life) = (mission.start(), mission.reserve(), mission.life())
  (worst, best) = (life.levels(end, :worst), life.levels(end, :best))
  runs_out = Window {
    early: day_down_to(worst, start, reserve),
    late: day_down_to(best, start, reserve),
  }

  goes_flat = Window { early: day_down_to(worst, start, 0), late: day_down_to(best, start, 0) }
  Forecast { worst, best, runs_out, goes_flat }
}

// The last day that's sure to end with the whole reserve still in the battery.
pub fn Forecast.last_safe_day(self) -> Int { (@runs_out.early else @worst.last_day()) - 1 }

pub fn Forecast.outlook(self, release: Day) -> Outlook {
  if @last_safe_day() >= release { return :lasts }
  if @runs_out.late is some(late) and late <= release { :falls_short } else { :at_risk }
}

// A date has come by a day just if the charge is down at the end of it, and no reading lifts it.
proof fn date_has_come(
  found: Int?,
  floor: Charge,
  mission: Mission,
  today: Day,
  case: Case,
  day: Int,
) {
  spec (life, end) = (mission.life(), horizon(mission, today))

  require is_first_down_to(found, floor, mission, today, case), mission.start() <= day < end

  claim ((found else end) <= day) == life.stays_down_from(day + 1, floor, case)

  first = found else end
  if first > day {
    if life.stays_down_from(day + 1, floor, case) {
      charge_stays_down(life, day + 1, first, floor, case)
    }
  } else {
    prove every it in mission.battery.readings { life.charge_at(it.day(), case) == it.charge(case) }
    prove every it in mission.battery.readings {
      if it.day() > day + 1 { life.charge_at((it.day() - 1) + 1, case) <= floor }
    }
  }
}

// With no readings, each date is simply the first day that the charge is down.
pub proof fn unread_battery_is_down_for_good(
  found: Int?,
  floor: Charge,
  mission: Mission,
  today: Day,
  case: Case,
  day: Int,
) {
  spec end = max(mission.release(), today) + 5 * 365

  require mission.battery.readings.is_empty()
  require is_first_down_to(found, floor, mission, today, case), mission.start() <= day < end

  claim ((found else end) <= day) == (mission.life().charge_at(day + 1, case) <= floor)
  claim mission.reckoned_from() == mission.start()

  date_has_come(found, floor, mission, today, case, day)
}

pub proof fn safe_days_keep_the_reserve(mission: Mission, today: Day, day: Int) {
  spec last_safe_day = forecast(mission, today).last_safe_day()

  require mission.start() <= day <= last_safe_day

  claim not mission.life().stays_down_from(day + 1, mission.reserve(), :worst)

  date_has_come(
    forecast(mission, today).runs_out.early,
    mission.reserve(),
    mission,
    today,
    :worst,
    day,
  )
}

pub proof fn day_that_keeps_the_reserve_is_safe(mission: Mission, today: Day, day: Day) {
  require day <= mission.release(), mission.is_safe_on(day)
  claim day <= forecast(mission, today).last_safe_day()

  if forecast(mission, today).runs_out.early is some(early) and early <= day {
    date_has_come(early, mission.reserve(), mission, today, :worst, day)
  }
}

pub proof fn last_safe_day_is_the_last(mission: Mission, today: Day) {
  spec expected = forecast(mission, today)
  claim if expected.runs_out.early is not none {
    mission.life().charge_at(expected.last_safe_day() + 2, :worst) <= mission.reserve()
  }
}

pub proof fn early_is_never_after_late(mission: Mission, today: Day) {
  spec expected = forecast(mission, today)
  claim every window in [expected.runs_out, expected.goes_flat] {
    if window.late is some(late) { window.early is some(early) and early <= late }
  }

  if (expected.runs_out.early else expected.worst.last_day()) > mission.start() {
    worst_case_has_no_more(mission.life(), expected.runs_out.early else expected.worst.last_day())
  }

  if (expected.goes_flat.early else expected.worst.last_day()) > mission.start() {
    worst_case_has_no_more(mission.life(), expected.goes_flat.early else expected.worst.last_day())
  }
}

// A collar is flagged exactly when its worst case wouldn't last.
pub proof fn flags_every_collar_in_doubt(mission: Mission, today: Day) {
  claim (forecast(mission, today).outlook(mission.release()) == :lasts) == mission.lasts()
  claim (forecast(mission, today).outlook(mission.release()) == :lasts)
    == mission.is_safe_on(mission.release())

  early = forecast(mission, today).runs_out.early
  date_has_come(early, mission.reserve(), mission, today, :worst, mission.release())
}

// It's only said not to last if even its best case wouldn't.
pub proof fn falls_short_even_at_best(mission: Mission, today: Day) {
  spec expected = forecast(mission, today)
  spec end = mission.release() + 1
  claim (expected.outlook(mission.release()) == :falls_short)
    == mission.life().stays_down_from(end, mission.reserve(), :best)

  early_is_never_after_late(mission, today)
  date_has_come(expected.runs_out.late, mission.reserve(), mission, today, :best, mission.release())
}

// A collar lasts if its release is brought forward to any of its safe days.
pub proof fn release_on_a_safe_day_lasts(mission: Mission, today: Day, release: BookDate) {
  spec day = release.day_number()

  require mission.start() <= day <= min(forecast(mission, today).last_safe_day(), mission.release())

  spec sooner = Mission { ..mission, deployment: Deployment { ..mission.deployment, release } }
  claim sooner.lasts()

  // That day ends with the whole reserve, and the days up to it cost what they did.
  safe_days_keep_the_reserve(mission, today, day)
  earlier_release_leaves_the_past(mission, release, day + 1)
}

// Once its last safe day has gone by, no change that's still to come makes a collar last.
pub proof fn no_change_saves_it_afterward(mission: Mission, today: Day, change: Change) {
  require forecast(mission, today).last_safe_day() < today <= mission.release()
  require change.first_day.day_number() > today
  claim not mission.changed(change).lasts()

  if forecast(mission, today).runs_out.early is some(early) {
    date_has_come(early, mission.reserve(), mission, today, :worst, early)
    change_leaves_the_past(mission, change, early + 1, :worst)
    charge_stays_down(
      mission.changed(change).life(),
      early + 1,
      mission.release() + 1,
      mission.reserve(),
      :worst,
    )
  }
}

// In the worst case too, the beacon has its whole search time after the positions stop.
pub proof fn beacon_outlasts_the_search(mission: Mission, stop: DayNumber, days: Int) {
  spec life = mission.life()

  require mission.deployment.recovered is none
  require mission.start() <= stop <= 100_000, not mission.battery.is_read_after(stop)
  require life.charge_at(stop, :worst) > mission.reserve() >= life.charge_at(stop + 1, :worst)
  require 0 <= days <= mission.deployment.search_days

  claim life.charge_at(stop + 1 + days, :worst)
    == (mission.deployment.search_days - days) * mission.collar.beacon_day(mission.battery, :worst)

  decreases days

  if days > 0 { beacon_outlasts_the_search(mission, stop, days - 1) }
}
