// What a collar would lose if one of its changes were removed.
import ./days { Day }
import ./forecast {
  Window, day_that_keeps_the_reserve_is_safe, forecast, safe_days_keep_the_reserve,
}
import ./life { charge_stays_down }
import ./mission { Mission }

// `spare` is the worst case's.
pub data Prospect { last_safe_day: Int, runs_out: Window, spare: Int }

pub data Setback { start: Day, with_change: Prospect, without: Prospect }

fn prospect(mission: Mission, today: Day) -> Prospect {
  claim result.last_safe_day == forecast(mission, today).last_safe_day()
  claim result.runs_out == forecast(mission, today).runs_out
  claim result.spare == mission.spare(:worst)

  expected = forecast(mission, today)
  Prospect {
    last_safe_day: expected.last_safe_day(),
    runs_out: expected.runs_out,
    spare: mission.spare(:worst),
  }
}

// There's one if the collar is still out, and without the change it wouldn't last and would be
// worse off. That has the same two measures as when a change is planned.
pub fn setback(mission: Mission, index: Size, today: Day) -> Setback? {
  require index < mission.deployment.program.changes.size

  spec was = prospect(mission, today)
  spec now = prospect(mission.without(index), today)
  claim (result is not none)
    == (mission.deployment.recovered is none
      and not mission.without(index).lasts()
      and (now.last_safe_day < was.last_safe_day or now.spare < was.spare))
  claim if result is some(it) {
    it == Setback { start: mission.start(), with_change: was, without: now }
  }

  after = mission.without(index)
  if mission.deployment.recovered is not none or after.lasts() { return none }
  (with_change, without) = (prospect(mission, today), prospect(after, today))
  if without.last_safe_day >= with_change.last_safe_day and without.spare >= with_change.spare {
    return none
  }

  Setback { start: mission.start(), with_change, without }
}

// If nobody is warned, a day up to the release that would have ended with the whole reserve still
// does. So a collar that would have lasted still will.
pub proof fn quiet_removal_loses_no_safe_day(mission: Mission, index: Size, today: Day, day: Day) {
  require index < mission.deployment.program.changes.size, mission.deployment.recovered is none
  require setback(mission, index, today) is none
  require mission.start() <= day <= mission.release()
  require mission.is_safe_on(day)

  spec after = mission.without(index)
  claim after.is_safe_on(day)

  if after.lasts() {
    if not after.is_safe_on(day) {
      charge_stays_down(after.life(), day + 1, mission.release() + 1, mission.reserve(), :worst)
    }
  } else {
    day_that_keeps_the_reserve_is_safe(mission, today, day)
    safe_days_keep_the_reserve(after, today, day)
  }
}
