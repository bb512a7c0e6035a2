// How each deployment stands today, in brief.
import ./book { Book }
import ./days { Day }
import ./fit { Checked, Misfit }
import ./forecast {
  Forecast, Window, falls_short_even_at_best, flags_every_collar_in_doubt, forecast, horizon,
  is_first_down_to,
}
import ./hardware { Reading }
import ./life { Amount }
import ./mission { Mission }

// These are in order of urgency.
pub table Standing | label: Str   | tone: Literal {
  falls_short      | "Won't last" | "danger"
  at_risk          | "At risk"    | "warning"
  due_back         | "Due back"   | "hue-1"
  lasts            | "Will last"  | "success"
  recovered        | "Recovered"  | "muted"
}

pub data Report {
  key id: Int,
  mission: Mission,
  standing: Standing,
  last_safe_day: Int,
  runs_out: Window,
  left: Amount,
  latest_reading: Reading?,
  doubt: Misfit?,
}

pub fn Standing.is_flagged(self) -> Bool { self is :falls_short | :at_risk }

pub fn standing(mission: Mission, expected: Forecast, today: Day) -> Standing {
  spec is_working = mission.deployment.recovered is none and today <= mission.release()
  claim result.is_flagged() == (is_working and expected.outlook(mission.release()) != :lasts)
  claim (result == :lasts) == (is_working and expected.outlook(mission.release()) == :lasts)

  if mission.deployment.recovered is not none { return :recovered }
  if today > mission.release() { return :due_back }
  match expected.outlook(mission.release()) {
    :lasts => :lasts
    :at_risk => :at_risk
    :falls_short => :falls_short
  }
}

// What's left as today begins, or else what was left when the collar came back.
pub fn charge_left(mission: Mission, today: Day) -> Amount {
  day = mission.deployment.recovered.map(it => it.day_number() + 1) else today
  mission.life().left_at(day)
}

// Once a collar is back, its battery's later readings aren't the collar's.
pub fn latest_reading(mission: Mission) -> Reading? {
  recovered = mission.deployment.recovered else return mission.battery.readings.last()
  mission.battery.latest_by(recovered.day_number() + 1)
}

// Whether `doubt` is how the battery's latest reading doesn't fit, for a collar that's still out.
spec fn is_doubt_about(doubt: Misfit?, mission: Mission) -> Bool {
  if mission.deployment.recovered is none and mission.battery.readings.last() is some(reading) {
    Checked { reading, misfit: doubt }.is_true_of(mission.life())
  } else {
    doubt is none
  }
}

// The dates rest on the latest reading, so they may be wrong if it doesn't fit.
pub fn doubt(mission: Mission) -> Misfit? {
  claim is_doubt_about(result, mission)

  if mission.deployment.recovered is not none or mission.battery.readings.is_empty() { return none }
  fit.checked(mission.life()).last()?.misfit
}

// How a collar stands, by what its battery would hold as the release day ends.
pub spec fn standing_by_charge(mission: Mission, today: Day) -> Standing {
  if mission.deployment.recovered is not none { return :recovered }
  if today > mission.release() { return :due_back }
  (life, end) = (mission.life(), mission.release() + 1)
  if not life.stays_down_from(end, mission.reserve(), :worst) { return :lasts }
  if life.stays_down_from(end, mission.reserve(), :best) { :falls_short } else { :at_risk }
}

// Whether all that a report says is so of its own mission.
pub spec fn Report.is_true_on(self, today: Day) -> Bool {
  opaque
  (life, reserve) = (@mission.life(), @mission.reserve())
  read_on = if @mission.deployment.recovered is some(date) { date.day_number() + 1 } else { today }
  @standing == standing_by_charge(@mission, today)
    and is_first_down_to(@runs_out.early, reserve, @mission, today, :worst)
    and is_first_down_to(@runs_out.late, reserve, @mission, today, :best)
    and @last_safe_day + 1 == (@runs_out.early else horizon(@mission, today))
    and @left.worst == life.charge_at(read_on, :worst)
    and @left.best == life.charge_at(read_on, :best)
    and is_doubt_about(@doubt, @mission)
}

pub fn report(id: Int, mission: Mission, today: Day) -> Report {
  claim result.id == id and identical(result.mission, mission)
  claim result.is_true_on(today)

  expected = forecast(mission, today)

  // These two tie the outlook to the charge at the release.
  proof flags_every_collar_in_doubt(mission, today)
  proof falls_short_even_at_best(mission, today)
  Report {
    id,
    mission,
    standing: standing(mission, expected, today),
    last_safe_day: expected.last_safe_day(),
    runs_out: expected.runs_out,
    left: charge_left(mission, today),
    latest_reading: latest_reading(mission),
    doubt: doubt(mission),
  }
}

// The most urgent come first.
pub fn reports(book: Book, today: Day) -> List<Report> {
  claim is_permutation(result.map(it => it.id), book.deployments.keys())
  claim every it in result { book.mission(it.id) == it.mission and it.is_true_on(today) }

  // No flagged collar is below one that isn't, or below a like one that's safe for longer.
  claim every later in 0..result.size {
    every earlier in 0..later {
      (above, below) = (result[earlier], result[later])
      (if below.standing is :falls_short | :at_risk { above.standing is :falls_short | :at_risk })
        and (if below.standing == :falls_short { above.standing == :falls_short })
        and if above.standing == below.standing { above.last_safe_day <= below.last_safe_day }
    }
  }

  ids = book.deployments.keys()
  var found = List<Report>()
  for at, id in ids {
    invariant found.map(it => it.id) == ids[..at]
    invariant every it in found { book.mission(it.id) == it.mission and it.is_true_on(today) }

    found.push(report(id, book.mission(id) else panic("each deployment has a mission"), today))
  }

  found.sort_by(it => (Int(it.standing), it.last_safe_day))
  found
}
