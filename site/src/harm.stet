// Whether an edit of a collar's changes harms it. Planning, moving and removing one all ask here.
import ./days { Day }
import ./forecast {
  Window, day_that_keeps_the_reserve_is_safe, forecast, safe_days_keep_the_reserve,
}
import ./life { charge_stays_down }
import ./mission { Mission }
import ./program { Change }

// An edit harms a collar that's still out if it then wouldn't last, and would be worse off. That
// takes two measures, since a seasonal schedule can cost less in all and yet run the battery down
// sooner.
pub fn harms(mission: Mission, edited: Mission, today: Day) -> Bool {
  claim result
    == (mission.deployment.recovered is none
      and not edited.lasts()
      and (edited.spare(:worst) < mission.spare(:worst)
        or forecast(edited, today).last_safe_day() < forecast(mission, today).last_safe_day()))

  if mission.deployment.recovered is not none or edited.lasts() { return false }

  // The forecasts take far longer, and the planner asks at each move of a control.
  edited.spare(:worst) < mission.spare(:worst)
    or forecast(edited, today).last_safe_day() < forecast(mission, today).last_safe_day()
}

// `spare` is the worst case's.
pub data Prospect { last_safe_day: Int, runs_out: Window, spare: Int }

// The figures that someone is asked to say yes to.
pub data Harm { start: Day, before: Prospect, after: Prospect }

fn prospect(mission: Mission, today: Day) -> Prospect {
  claim result.last_safe_day == forecast(mission, today).last_safe_day()
  claim result.runs_out == forecast(mission, today).runs_out
  claim result.spare == mission.spare(:worst)

  expected = forecast(mission, today)
  Prospect {
    last_safe_day: expected.last_safe_day(),
    runs_out: expected.runs_out,
    spare: mission.spare(:worst),
  }
}

pub fn harm_between(mission: Mission, edited: Mission, today: Day) -> Harm? {
  spec was = prospect(mission, today)
  spec now = prospect(edited, today)
  claim (result is not none) == harms(mission, edited, today)
  claim if result is some(it) {
    it == Harm { start: mission.start(), before: was, after: now }
  }

  if not harms(mission, edited, today) { return none }
  Harm { start: mission.start(), before: prospect(mission, today), after: prospect(edited, today) }
}

pub fn harm_of_removing(mission: Mission, index: Size, today: Day) -> Harm? {
  require index < mission.deployment.program.changes.size

  spec was = prospect(mission, today)
  spec now = prospect(mission.without(index), today)
  claim (result is not none) == harms(mission, mission.without(index), today)
  claim if result is some(it) {
    it == Harm { start: mission.start(), before: was, after: now }
  }

  harm_between(mission, mission.without(index), today)
}

// A change that has already begun is a fact, which the book records whatever it costs. One that's
// still to come mustn't harm the collar.
pub fn may_record(mission: Mission, change: Change, today: Day) -> Bool {
  spec changed = mission.changed(change)
  spec is_to_come = change.first_day.day_number() > today and mission.deployment.recovered is none
  claim if is_to_come and result and mission.lasts() { changed.lasts() }
  claim if is_to_come and not changed.lasts() { result == not harms(mission, changed, today) }
  claim if not is_to_come or changed.lasts() { result }

  change.first_day.day_number() <= today or not harms(mission, mission.changed(change), today)
}

// After an edit that does no harm, a day up to the release that would have ended with the whole
// reserve still does. So a collar that would have lasted still will.
pub proof fn safe_day_stays_safe(mission: Mission, edited: Mission, today: Day, day: Day) {
  require edited.start() == mission.start(), edited.release() == mission.release()
  require mission.deployment.recovered is none, not harms(mission, edited, today)
  require mission.start() <= day <= mission.release()
  require mission.is_safe_on(day)
  claim edited.is_safe_on(day)

  if edited.lasts() {
    if not edited.is_safe_on(day) {
      charge_stays_down(edited.life(), day + 1, edited.release() + 1, edited.reserve(), :worst)
    }
  } else {
    day_that_keeps_the_reserve_is_safe(mission, today, day)

    // The last safe day is no earlier after the edit, so this day is still safe.
    safe_days_keep_the_reserve(edited, today, day)
  }
}

// That holds of whatever can be planned.
pub proof fn allowed_change_loses_no_safe_day(
  mission: Mission,
  change: Change,
  today: Day,
  day: Day,
) {
  require change.first_day.day_number() > today, mission.deployment.recovered is none
  require may_record(mission, change, today)
  require mission.start() <= day <= mission.release()
  require mission.is_safe_on(day)

  spec changed = mission.changed(change)
  claim changed.is_safe_on(day)

  safe_day_stays_safe(mission, changed, today, day)
}

// It also holds of a removal that nobody is warned about.
pub proof fn quiet_removal_loses_no_safe_day(mission: Mission, index: Size, today: Day, day: Day) {
  require index < mission.deployment.program.changes.size, mission.deployment.recovered is none
  require harm_of_removing(mission, index, today) is none
  require mission.start() <= day <= mission.release()
  require mission.is_safe_on(day)

  spec after = mission.without(index)
  claim after.is_safe_on(day)

  safe_day_stays_safe(mission, after, today, day)
}
