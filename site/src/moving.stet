// What it would mean for a collar if one of its changes had other days.
import time { Date, DayNumber }
import ./change_days { Span }
import ./days { Day, date_of }
import ./hardware { Case }
import ./harm { Harm, harm_between, harms, safe_day_stays_safe }
import ./mission { Mission }
import ./program { Change }

// Whether a day up to today, on which the collar was out, would get another schedule.
pub fn corrects_record(mission: Mission, index: Size, to: Span, today: Day) -> Bool {
  require index < mission.deployment.program.changes.size

  claim result == any day in mission.start()..=today {
    mission.deployment.is_out_on(day)
      and mission.moved(index, to).deployment.program.schedule_on(date_of(day))
        != mission.deployment.program.schedule_on(date_of(day))
  }

  (before, after) = (mission.deployment, mission.moved(index, to).deployment)
  for day in mission.start()..=today {
    date = date_of(day)
    if before.is_out_on(day)
        and before.program.schedule_on(date) != after.program.schedule_on(date) {
      return true
    }
  }

  false
}

spec fn gains(change: Change, to: Span, day: DayNumber) -> Bool {
  change.moved(to).covers(date_of(day)) and not change.covers(date_of(day))
}

// A move plans all the days that it gains, but for a run of them that has begun, if it corrects the
// record. A later day's run has begun if each day from today up to it is gained too.
spec fn plans(mission: Mission, index: Size, to: Span, today: Day, day: DayNumber) -> Bool {
  require index < mission.deployment.program.changes.size

  change = mission.deployment.program.changes[index]
  has_begun = every since in today..day { gains(change, to, since) }
  gains(change, to, day) and not (has_begun and corrects_record(mission, index, to, today))
}

// The new days, less those that the move plans. With none left, this ends before it begins.
fn unplanned_days(mission: Mission, index: Size, to: Span, today: Day) -> Span {
  require index < mission.deployment.program.changes.size

  spec recorded = mission.deployment.program.changes[index]
  claim every day: DayNumber {
    recorded.moved(result).covers(date_of(day))
      == (recorded.moved(to).covers(date_of(day)) and not plans(mission, index, to, today, day))
  }

  change = mission.deployment.program.changes[index]
  is_record = to.first_day.day_number() <= today and corrects_record(mission, index, to, today)
  first_day = if is_record or to.first_day.day_number() > change.first_day.day_number() {
    to.first_day
  } else {
    change.first_day
  }

  // A run of gained days hasn't begun if today, or the old last day, isn't part of it.
  prove to.first_day.day_number() <= today or not gains(change, to, today)
  last = change.last_day else return Span { ..to, first_day }
  prove not (change.covers(last) and gains(change, to, last.day_number()))
  is_extended = (to.last_day?.day_number() else Int.max_value()) > last.day_number()
  is_planned = not is_record or (last.day_number() >= today and change.covers(last))
  Span { first_day, last_day: if is_extended and is_planned { last } else { to.last_day } }
}

spec fn is_within(inner: Change, outer: Change) -> Bool {
  inner.first_day.day_number() >= outer.first_day.day_number()
    and if outer.last_day is some(end) {
      inner.last_day is some(last) and last.day_number() <= end.day_number()
    }
}

pub type Verdict = harmless | needs_a_yes(Harm) | refused

// A move can plan days, as a new change does, and give days up, as a removal does. So one that does
// harm is refused if the days that it plans are to blame, and otherwise needs a yes.
pub fn weigh(mission: Mission, index: Size, to: Span, today: Day) -> Verdict {
  require index < mission.deployment.program.changes.size

  spec harm = harm_between(mission, mission.moved(index, to), today)
  claim (result == :harmless) == (harm is none)
  claim if result is :needs_a_yes(found) { harm == found }

  // A harmful move is refused just if the collar is worse off than it would be with the same move,
  // less the days that it plans.
  spec rest = mission.moved(index, unplanned_days(mission, index, to, today))
  spec is_to_blame = harms(rest, mission.moved(index, to), today)
  claim (result == :refused) == (harm is not none and is_to_blame)

  // A move that adds no day is never refused, so a change can always be cut short.
  spec change = mission.deployment.program.changes[index]
  claim if is_within(change.moved(to), change) { result != :refused }

  // One that only adds days, and doesn't correct the record, can't be had for a yes.
  claim if is_within(change, change.moved(to)) and not corrects_record(mission, index, to, today) {
    result is not :needs_a_yes(_)
  }

  after = mission.moved(index, to)
  found = harm_between(mission, after, today) else return :harmless
  unplanned = mission.moved(index, unplanned_days(mission, index, to, today))
  if harms(unplanned, after, today) { :refused } else { :needs_a_yes(found) }
}

// A day that the change covers both before and after the move, or neither, keeps its schedule.
pub proof fn move_leaves_other_days(mission: Mission, index: Size, to: Span, date: Date) {
  spec program = mission.deployment.program

  require index < program.changes.size

  spec moved = mission.moved(index, to).deployment.program
  claim if moved.changes[index].covers(date) == program.changes[index].covers(date) {
    moved.schedule_on(date) == program.schedule_on(date)
  }
}

// A day that it gives up goes back to what it would have had without the change.
pub proof fn move_gives_days_back(mission: Mission, index: Size, to: Span, date: Date) {
  require index < mission.deployment.program.changes.size

  spec moved = mission.moved(index, to).deployment.program
  claim if not moved.changes[index].covers(date) {
    moved.schedule_on(date) == mission.without(index).deployment.program.schedule_on(date)
  }
}

// Unless it's said to correct the record, a move alters no charge up to the end of today.
pub proof fn planned_move_leaves_the_past(
  mission: Mission,
  index: Size,
  to: Span,
  today: Day,
  day: DayNumber,
  case: Case,
) {
  require index < mission.deployment.program.changes.size
  require not corrects_record(mission, index, to, today), day <= today + 1

  spec moved = mission.moved(index, to).life()
  claim moved.charge_at(day, case) == mission.life().charge_at(day, case)

  decreases max(0, day - mission.life().first_day())

  if day > mission.life().first_day() {
    planned_move_leaves_the_past(mission, index, to, today, day - 1, case)
    prove moved.outing_on(day - 1) == mission.life().outing_on(day - 1)
    prove moved.load_on(day - 1, case) == mission.life().load_on(day - 1, case)
  }
}

// If a move is saved with no question, a day up to the release that would have ended with the whole
// reserve still does. So a collar that would have lasted still will.
pub proof fn quiet_move_loses_no_safe_day(
  mission: Mission,
  index: Size,
  to: Span,
  today: Day,
  day: Day,
) {
  require index < mission.deployment.program.changes.size, mission.deployment.recovered is none
  require weigh(mission, index, to, today) == :harmless
  require mission.start() <= day <= mission.release()
  require mission.is_safe_on(day)

  spec after = mission.moved(index, to)
  claim after.is_safe_on(day)

  safe_day_stays_safe(mission, after, today, day)
}

// Whatever is said yes to, the days that a move plans never cost a safe day up to the release. If
// one is lost, it would have been lost without them. So they can't stop a collar from lasting.
pub proof fn planned_days_lose_no_safe_day(
  mission: Mission,
  index: Size,
  to: Span,
  today: Day,
  day: Day,
) {
  require index < mission.deployment.program.changes.size, mission.deployment.recovered is none
  require weigh(mission, index, to, today) != :refused
  require mission.start() <= day <= mission.release()

  spec rest = mission.moved(index, unplanned_days(mission, index, to, today))

  require mission.is_safe_on(day), rest.is_safe_on(day)

  spec after = mission.moved(index, to)
  claim after.is_safe_on(day)

  is_harmless = weigh(mission, index, to, today) == :harmless
  safe_day_stays_safe(if is_harmless { mission } else { rest }, after, today, day)
}
