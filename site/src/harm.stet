// Whether an edit of a collar's changes harms it. Planning, moving and removing one all ask here.
import ./days { Day }
import ./forecast {
  Window, day_that_keeps_the_reserve_is_safe, forecast, safe_days_keep_the_reserve,
}
import ./life { charge_stays_down }
import ./mission { Mission }
import ./program { Change }

// `spare` is the worst case's.
pub data Prospect { last_safe_day: Int, runs_out: Window, spare: Int }

// The figures that someone is asked to say yes to.
pub data Harm { start: Day, before: Prospect, after: Prospect }

// What showed that an edit does harm. It keeps what was worked out on the way, since each figure
// takes a walk through the battery's whole life.
type Finding = less_to_spare(had: Int, has: Int) | earlier_end(Harm)

// An edit harms a collar that's still out if it then wouldn't last, and would be worse off. That
// takes two measures, since a seasonal schedule can cost less in all and yet run the battery down
// sooner.
fn judge(mission: Mission, edited: Mission, today: Day) -> Finding? {
  if mission.deployment.recovered is not none or edited.lasts() { return none }
  (had, has) = (mission.spare(:worst), edited.spare(:worst))
  if has < had { return :less_to_spare(had, has) }
  found = figures_for(mission, edited, today, had, has)
  if found.after.last_safe_day < found.before.last_safe_day { :earlier_end(found) } else { none }
}

fn figures_for(mission: Mission, edited: Mission, today: Day, had: Int, has: Int) -> Harm {
  Harm {
    start: mission.start(),
    before: prospect(mission, today, had),
    after: prospect(edited, today, has),
  }
}

fn prospect(mission: Mission, today: Day, spare: Int) -> Prospect {
  claim result.last_safe_day == forecast(mission, today).last_safe_day()
  claim result.runs_out == forecast(mission, today).runs_out
  claim result.spare == spare

  expected = forecast(mission, today)
  Prospect { last_safe_day: expected.last_safe_day(), runs_out: expected.runs_out, spare }
}

// Where no figures are wanted, this is the quicker way to ask.
pub fn harms(mission: Mission, edited: Mission, today: Day) -> Bool {
  claim result
    == (mission.deployment.recovered is none
      and not edited.lasts()
      and (edited.spare(:worst) < mission.spare(:worst)
        or forecast(edited, today).last_safe_day() < forecast(mission, today).last_safe_day()))

  judge(mission, edited, today) is not none
}

pub fn harm_between(mission: Mission, edited: Mission, today: Day) -> Harm? {
  spec was = prospect(mission, today, mission.spare(:worst))
  spec now = prospect(edited, today, edited.spare(:worst))
  claim (result is not none) == harms(mission, edited, today)
  claim if result is some(it) {
    it == Harm { start: mission.start(), before: was, after: now }
  }

  match try judge(mission, edited, today) {
    :less_to_spare(had, has) => figures_for(mission, edited, today, had, has)
    :earlier_end(found) => found
  }
}

pub fn harm_of_removing(mission: Mission, index: Size, today: Day) -> Harm? {
  require index < mission.deployment.program.changes.size

  spec edited = mission.without(index)
  spec was = prospect(mission, today, mission.spare(:worst))
  spec now = prospect(edited, today, edited.spare(:worst))
  claim (result is not none) == harms(mission, edited, today)
  claim if result is some(it) {
    it == Harm { start: mission.start(), before: was, after: now }
  }

  harm_between(mission, mission.without(index), today)
}

// A change that has already begun is a fact, which the book records whatever it costs. One that's
// still to come mustn't harm the collar.
pub fn may_record(mission: Mission, change: Change, today: Day) -> Bool {
  spec changed = mission.changed(change)
  spec is_to_come = change.first_day.day_number() > today and mission.deployment.recovered is none
  claim if is_to_come and result and mission.lasts() { changed.lasts() }
  claim if is_to_come and not changed.lasts() { result == not harms(mission, changed, today) }
  claim if not is_to_come or changed.lasts() { result }

  change.first_day.day_number() <= today or not harms(mission, mission.changed(change), today)
}

// After an edit that does no harm, a day up to the release that would have ended with the whole
// reserve still does. So a collar that would have lasted still will.
pub proof fn safe_day_stays_safe(mission: Mission, edited: Mission, today: Day, day: Day) {
  require edited.start() == mission.start(), edited.release() == mission.release()
  require mission.deployment.recovered is none, not harms(mission, edited, today)
  require mission.start() <= day <= mission.release()
  require mission.is_safe_on(day)
  claim edited.is_safe_on(day)

  if edited.lasts() {
    if not edited.is_safe_on(day) {
      charge_stays_down(edited.life(), day + 1, edited.release() + 1, edited.reserve(), :worst)
    }
  } else {
    day_that_keeps_the_reserve_is_safe(mission, today, day)

    // The last safe day is no earlier after the edit, so this day is still safe.
    safe_days_keep_the_reserve(edited, today, day)
  }
}

// That holds of whatever can be planned.
pub proof fn allowed_change_loses_no_safe_day(
  mission: Mission,
  change: Change,
  today: Day,
  day: Day,
) {
  require change.first_day.day_number() > today, mission.deployment.recovered is none
  require may_record(mission, change, today)
  require mission.start() <= day <= mission.release()
  require mission.is_safe_on(day)

  spec changed = mission.changed(change)
  claim changed.is_safe_on(day)

  safe_day_stays_safe(mission, changed, today, day)
}

// It also holds of a removal that nobody is warned about.
pub proof fn quiet_removal_loses_no_safe_day(mission: Mission, index: Size, today: Day, day: Day) {
  require index < mission.deployment.program.changes.size, mission.deployment.recovered is none
  require harm_of_removing(mission, index, today) is none
  require mission.start() <= day <= mission.release()
  require mission.is_safe_on(day)

  spec after = mission.without(index)
  claim after.is_safe_on(day)

  safe_day_stays_safe(mission, after, today, day)
}
