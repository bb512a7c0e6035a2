// A mission's days from one day to its release, laid out so that many changes which begin on that
// day can be weighed without a forecast for each.
import time { Date, DayNumber }
import ./days { Day }
import ./hardware { gentler_duty_costs_no_more }
import ./mission { Mission, change_leaves_the_past }
import ./program { Change, Duty, Program }
import ./season { slots_in_year }

// `spare` is the worst case's charge above the reserve as the first day begins.
pub type Remainder {
  pub readonly mission: Mission,
  pub readonly first: Day,
  pub readonly duties: List<Duty>,
  spare: Int,
}
  claim @mission.is_working_on(@first)
  claim @duties.size == @mission.release() + 1 - @first
  claim are_duties(@duties, @mission.deployment.program, @first)
  claim @spare == @mission.life().charge_at(@first, :worst) - @mission.reserve()

pub spec fn are_duties(duties: [Duty], program: Program, first: Day) -> Bool {
  every i in 0..duties.size {
    duties[i] == program.duty_on(Date.from_day_number(first + i))
  }
}

pub fn Remainder.new(mission: Mission, first: Day) -> Remainder {
  require mission.is_working_on(first)
  claim identical(result.mission, mission) and result.first == first

  Remainder {
    mission,
    first,
    duties: mission.deployment.program.duties(first, mission.release() + 1),
    spare: mission.life().levels(first, :worst).at(first) - mission.reserve(),
  }
}

// What a day's duty would be with a change.
pub spec fn duty_with(mission: Mission, change: Change, day: Day) -> Duty {
  date = Date.from_day_number(day)
  if change.covers(date) {
    Program { opening: change.schedule }.duty_on(date)
  } else {
    mission.deployment.program.duty_on(date)
  }
}

pub proof fn duty_with_agrees(mission: Mission, change: Change, day: Day) {
  claim duty_with(mission, change, day)
    == mission.changed(change).deployment.program.duty_on(Date.from_day_number(day))
}

pub spec fn Remainder.has_duties_with(self, change: Change, duties: [Duty]) -> Bool {
  change.first_day.day_number() == @first
    and duties.size == @duties.size
    and every i in 0..duties.size { duties[i] == duty_with(@mission, change, @first + i) }
}

// The duties with a change, given those that its schedule alone would have on the same days.
pub fn Remainder.duties_with(self, change: Change, alone: [Duty]) -> List<Duty> {
  proved require change.first_day.day_number() == @first and alone.size == @duties.size
  proved require are_duties(alone, Program { opening: change.schedule }, @first)
  claim @has_duties_with(change, result)

  last = change.last_day?.day_number() else @mission.release()
  covered = (last + 1 - @first).clamp(0, @duties.size)
  alone[..covered] + @duties[covered..]
}

// Whether the mission would last with a change, given the duties that it would then have.
pub fn Remainder.lasts_with(self, change: Change, duties: [Duty]) -> Bool {
  proved require @has_duties_with(change, duties)
  claim result == would_last(@mission, change)

  var spent = 0
  for i, duty in duties {
    invariant spent == cost_before(@mission, change, @first + i)

    spent += cost(@mission, duty)
  }

  spent < @spare
}

// The fixes that would be taken from the first day on with a change, given the duties with it.
pub fn Remainder.fixes_with(self, change: Change, duties: [Duty]) -> Int {
  proved require @has_duties_with(change, duties)
  claim result == fixes_before(@mission, change, @mission.release() + 1)

  var fixes = 0
  for i, duty in duties {
    invariant fixes == fixes_before(@mission, change, @first + i)

    fixes += duty.fixes
  }

  fixes
}

// The fixes that the days from a change's first up to `end` would take with it.
pub spec fn fixes_before(mission: Mission, change: Change, end: Int) -> Int {
  decreases max(0, end - change.first_day.day_number())

  if end <= change.first_day.day_number() or end > mission.release() + 1 { return 0 }
  fixes_before(mission, change, end - 1) + duty_with(mission, change, end - 1).fixes
}

fn cost(mission: Mission, duty: Duty) -> Int {
  mission.collar.working_load(mission.battery, duty, mission.reserve(), :worst).demand()
}

// What the days from a change's first up to `end` would cost with it, in the worst case.
spec fn cost_before(mission: Mission, change: Change, end: Int) -> Int {
  decreases max(0, end - change.first_day.day_number())

  if end <= change.first_day.day_number() or end > mission.release() + 1 { return 0 }
  cost_before(mission, change, end - 1) + cost(mission, duty_with(mission, change, end - 1))
}

pub spec fn would_last(mission: Mission, change: Change) -> Bool {
  spare = mission.life().charge_at(change.first_day.day_number(), :worst) - mission.reserve()
  cost_before(mission, change, mission.release() + 1) < spare
}

// Adding up the days gives the same answer as following the battery through its whole life.
pub proof fn would_last_agrees(mission: Mission, change: Change) {
  require mission.can_plan_from(change.first_day.day_number())
  claim would_last(mission, change) == mission.changed(change).lasts()

  change_leaves_the_past(mission, change, change.first_day.day_number(), :worst)
  days_cost_their_duties(mission, change, mission.release() + 1)
}

proof fn days_cost_their_duties(mission: Mission, change: Change, end: DayNumber) {
  spec first = change.first_day.day_number()
  spec life = mission.changed(change).life()

  require mission.can_plan_from(first), first <= end <= mission.release() + 1

  claim max(0, life.charge_at(end, :worst) - mission.reserve())
    == max(0, life.charge_at(first, :worst) - mission.reserve() - cost_before(mission, change, end))

  decreases end - first

  if end > first {
    days_cost_their_duties(mission, change, end - 1)
    duty = duty_with(mission, change, end - 1)
    prove life.load_on(end - 1, :worst)
      == mission.collar.working_load(mission.battery, duty, mission.reserve(), :worst)
  }
}

// On the same days, fewer fixes in bigger batches never cost more.
pub proof fn gentler_change_lasts_too(mission: Mission, gentle: Change, busy: Change, end: Int) {
  require gentle.first_day == busy.first_day, gentle.last_day == busy.last_day
  require gentle.schedule.batch >= busy.schedule.batch
  require every slot in 0..slots_in_year {
    gentle.schedule.fixes_on(slot) <= busy.schedule.fixes_on(slot)
  }

  claim cost_before(mission, gentle, end) <= cost_before(mission, busy, end)

  decreases max(0, end - busy.first_day.day_number())

  if busy.first_day.day_number() < end <= mission.release() + 1 {
    gentler_change_lasts_too(mission, gentle, busy, end - 1)
    (less, more) = (duty_with(mission, gentle, end - 1), duty_with(mission, busy, end - 1))
    gentler_duty_costs_no_more(
      mission.collar,
      mission.battery,
      less,
      more,
      mission.reserve(),
      :worst,
    )
  }
}
