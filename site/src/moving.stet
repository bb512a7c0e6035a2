// What it would mean for a collar if one of its changes had other days.
import ./days { Day, date_of }
import ./mission { Mission }
import ./program { Span }
import ./removal { Setback, setback_between }

// Whether a day up to today, on which the collar was out, would get another schedule.
pub fn corrects_record(mission: Mission, index: Size, to: Span, today: Day) -> Bool {
  require index < mission.deployment.program.changes.size

  (before, after) = (mission.deployment, mission.moved(index, to).deployment)
  for day in mission.start()..=today {
    date = date_of(day)
    if before.is_out_on(day)
        and before.program.schedule_on(date) != after.program.schedule_on(date) {
      return true
    }
  }

  false
}

// The new days, less those that the move plans. A move plans all that it gains, but for a run of
// days that has begun, if it corrects the record. With none left, this ends before it begins.
fn unplanned_days(mission: Mission, index: Size, to: Span, today: Day) -> Span {
  require index < mission.deployment.program.changes.size

  change = mission.deployment.program.changes[index]
  is_record = to.first_day.day_number() <= today and corrects_record(mission, index, to, today)
  first_day = if is_record or to.first_day.day_number() > change.first_day.day_number() {
    to.first_day
  } else {
    change.first_day
  }

  last = change.last_day else return Span { ..to, first_day }
  is_extended = (to.last_day?.day_number() else Int.max_value()) > last.day_number()
  is_planned = not is_record or last.day_number() >= today
  Span { first_day, last_day: if is_extended and is_planned { last } else { to.last_day } }
}

pub type Verdict = harmless | needs_a_yes(Setback) | refused

// A move can plan days, as a new change does, and give days up, as a removal does. So one that does
// harm is refused if the days that it plans are to blame, and otherwise needs a yes.
pub fn weigh(mission: Mission, index: Size, to: Span, today: Day) -> Verdict {
  require index < mission.deployment.program.changes.size

  after = mission.moved(index, to)
  found = setback_between(mission, after, today) else return :harmless
  unplanned = mission.moved(index, unplanned_days(mission, index, to, today))
  if setback_between(unplanned, after, today) is none { :needs_a_yes(found) } else { :refused }
}
