// What a collar would lose if one of its changes were removed, or moved.
import ./days { Day }
import ./forecast {
  Window, day_that_keeps_the_reserve_is_safe, forecast, safe_days_keep_the_reserve,
}
import ./life { charge_stays_down }
import ./mission { Mission }

// `spare` is the worst case's.
pub data Prospect { last_safe_day: Int, runs_out: Window, spare: Int }

pub data Setback { start: Day, before: Prospect, after: Prospect }

fn prospect(mission: Mission, today: Day) -> Prospect {
  claim result.last_safe_day == forecast(mission, today).last_safe_day()
  claim result.runs_out == forecast(mission, today).runs_out
  claim result.spare == mission.spare(:worst)

  expected = forecast(mission, today)
  Prospect {
    last_safe_day: expected.last_safe_day(),
    runs_out: expected.runs_out,
    spare: mission.spare(:worst),
  }
}

// There's one if the collar is still out, and after an edit it wouldn't last and would be worse
// off. That has the same two measures as when a change is planned.
pub fn setback_between(mission: Mission, edited: Mission, today: Day) -> Setback? {
  spec was = prospect(mission, today)
  spec now = prospect(edited, today)
  claim (result is not none)
    == (mission.deployment.recovered is none
      and not edited.lasts()
      and (now.last_safe_day < was.last_safe_day or now.spare < was.spare))
  claim if result is some(it) {
    it == Setback { start: mission.start(), before: was, after: now }
  }

  if mission.deployment.recovered is not none or edited.lasts() { return none }
  (before, after) = (prospect(mission, today), prospect(edited, today))
  if after.last_safe_day >= before.last_safe_day and after.spare >= before.spare { return none }
  Setback { start: mission.start(), before, after }
}

pub fn setback(mission: Mission, index: Size, today: Day) -> Setback? {
  require index < mission.deployment.program.changes.size

  spec was = prospect(mission, today)
  spec now = prospect(mission.without(index), today)
  claim (result is not none)
    == (mission.deployment.recovered is none
      and not mission.without(index).lasts()
      and (now.last_safe_day < was.last_safe_day or now.spare < was.spare))
  claim if result is some(it) {
    it == Setback { start: mission.start(), before: was, after: now }
  }

  setback_between(mission, mission.without(index), today)
}

// If nobody is warned, a day up to the release that would have ended with the whole reserve still
// does. So a collar that would have lasted still will.
pub proof fn quiet_removal_loses_no_safe_day(mission: Mission, index: Size, today: Day, day: Day) {
  require index < mission.deployment.program.changes.size, mission.deployment.recovered is none
  require setback(mission, index, today) is none
  require mission.start() <= day <= mission.release()
  require mission.is_safe_on(day)

  spec after = mission.without(index)
  claim after.is_safe_on(day)

  safe_day_stays_safe(mission, after, today, day)
}

// An edit of a collar's changes that's no setback loses no safe day up to the release.
pub proof fn safe_day_stays_safe(mission: Mission, edited: Mission, today: Day, day: Day) {
  require edited.start() == mission.start(), edited.release() == mission.release()
  require mission.deployment.recovered is none, setback_between(mission, edited, today) is none
  require mission.start() <= day <= mission.release()
  require mission.is_safe_on(day)
  claim edited.is_safe_on(day)

  if edited.lasts() {
    if not edited.is_safe_on(day) {
      charge_stays_down(edited.life(), day + 1, edited.release() + 1, edited.reserve(), :worst)
    }
  } else {
    day_that_keeps_the_reserve_is_safe(mission, today, day)
    safe_days_keep_the_reserve(edited, today, day)
  }
}
