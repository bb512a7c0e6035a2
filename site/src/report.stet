// How each deployment stands today, in brief.
import ./book { Book }
import ./days { Day }
import ./forecast { Forecast, Window, forecast }
import ./life { Amount }
import ./mission { Mission }

// These are in order of urgency.
pub table Standing | label: Str   | tone: Literal {
  falls_short      | "Won't last" | "danger"
  at_risk          | "At risk"    | "warning"
  due_back         | "Due back"   | "hue-1"
  lasts            | "Will last"  | "success"
  recovered        | "Recovered"  | "muted"
}

pub data Report {
  key id: Int,
  mission: Mission,
  standing: Standing,
  last_safe_day: Int,
  runs_out: Window,
  left: Amount,
}

pub fn Standing.is_flagged(self) -> Bool { self is :falls_short | :at_risk }

pub fn standing(mission: Mission, expected: Forecast, today: Day) -> Standing {
  spec is_working = mission.deployment.recovered is none and today <= mission.release()
  claim result.is_flagged() == (is_working and expected.outlook(mission.release()) != :lasts)
  claim (result == :lasts) == (is_working and expected.outlook(mission.release()) == :lasts)

  if mission.deployment.recovered is not none { return :recovered }
  if today > mission.release() { return :due_back }
  match expected.outlook(mission.release()) {
    :lasts => :lasts
    :at_risk => :at_risk
    :falls_short => :falls_short
  }
}

// What's left as today begins, or else what was left when the collar came back.
pub fn charge_left(mission: Mission, today: Day) -> Amount {
  day = mission.deployment.recovered.map(it => it.day_number() + 1) else today
  mission.life().left_at(day)
}

pub fn report(id: Int, mission: Mission, today: Day) -> Report {
  expected = forecast(mission, today)
  Report {
    id,
    mission,
    standing: standing(mission, expected, today),
    last_safe_day: expected.last_safe_day(),
    runs_out: expected.runs_out,
    left: charge_left(mission, today),
  }
}

// The most urgent come first.
pub fn reports(book: Book, today: Day) -> List<Report> {
  book.deployments.keys()
    .filter_map(id => report(id, try book.mission(id), today))
    .sorted_by(it => (Int(it.standing), it.last_safe_day))
}
