// A deployment together with everything that its battery went through first.
import time { DayNumber }
import ./change_days { Limits, Span }
import ./days { BookDate, Day }
import ./deployment { Deployment }
import ./drain { Charge, left_after, spend }
import ./hardware { Battery, Case, Collar }
import ./life { Life, Outing, charge_never_rises, worst_case_has_no_more }
import ./program { Change }

pub data Mission { battery: Battery, earlier: List<Outing>, collar: Collar, deployment: Deployment }
  where battery.made_on.day_number() <= deployment.start.day_number()

pub fn Mission.life(self) -> Life {
  Life {
    battery: @battery,
    outings: @earlier + [Outing { collar: @collar, deployment: @deployment }],
  }
}

pub fn Mission.start(self) -> Day { @deployment.start.day_number() }

pub fn Mission.release(self) -> Day { @deployment.release.day_number() }

// A collar that's recovered early stops work then.
pub fn Mission.last_working_day(self) -> Day {
  min(@release(), @deployment.recovered?.day_number() else @release())
}

pub fn Mission.limits(self) -> Limits { Limits { earliest: @start(), latest: @last_working_day() } }

// Whether the collar is still out, and `day` is one of those that it's due to work.
pub fn Mission.is_working_on(self, day: Int) -> Bool {
  @deployment.recovered is none and @start() <= day <= @release()
}

// Whether a change that begins on `day` is paid for in full, with no later reading to overrule it.
pub fn Mission.can_plan_from(self, day: Int) -> Bool {
  @is_working_on(day) and not @battery.is_read_after(day)
}

pub fn Mission.reserve(self) -> Charge { @collar.reserve(@battery, @deployment.search_days) }

pub fn Mission.changed(self, change: Change) -> Mission {
  claim result.deployment.program.changes == @deployment.program.changes + [change]
  claim result.deployment.program.opening == @deployment.program.opening
  claim Deployment { ..result.deployment, program: @deployment.program } == @deployment
  claim (result.battery, result.earlier, result.collar) == (@battery, @earlier, @collar)

  Mission { ..self, deployment: @deployment.changed(change) }
}

pub fn Mission.without(self, index: Size) -> Mission {
  spec program = @deployment.program

  require index < @deployment.program.changes.size

  claim result.deployment.program.changes == program.changes[..index] + program.changes[index + 1..]
  claim result.deployment.program.opening == program.opening
  claim Deployment { ..result.deployment, program } == @deployment
  claim (result.battery, result.earlier, result.collar) == (@battery, @earlier, @collar)

  var deployment = copy @deployment
  deployment.program.changes.remove(index)
  Mission { ..self, deployment }
}

pub fn Mission.moved(self, index: Size, to: Span) -> Mission {
  spec program = @deployment.program

  require index < @deployment.program.changes.size

  claim result.deployment.program.changes.size == program.changes.size
  claim every i, it in result.deployment.program.changes {
    if i == index {
      it == Change {
        first_day: to.first_day,
        last_day: to.last_day,
        schedule: program.changes[i].schedule,
      }
    } else {
      it == program.changes[i]
    }
  }

  claim result.deployment.program.opening == program.opening
  claim Deployment { ..result.deployment, program } == @deployment
  claim (result.battery, result.earlier, result.collar) == (@battery, @earlier, @collar)

  var deployment = copy @deployment
  deployment.program.changes[index] = @deployment.program.changes[index].moved(to)
  Mission { ..self, deployment }
}

// Whether the reserve is still untouched at the end of `day`, even in the worst case. It is if a
// later reading says so, whatever was forecast.
pub spec fn Mission.is_safe_on(self, day: Day) -> Bool {
  not @life().stays_down_from(day + 1, @reserve(), :worst)
}

pub fn Mission.lasts(self) -> Bool {
  claim result == @is_safe_on(@release())

  @life().levels(@release() + 1, :worst).at(@release() + 1) > @reserve()
    or @battery.is_lifted_after(@release() + 1, @reserve(), :worst)
}

// The day that what's to spare is reckoned from. That's the start, or the day of the last reading
// that was taken by the end of the release day, if it's later.
pub fn Mission.reckoned_from(self) -> Day {
  claim @start() <= result <= @release() + 1
  claim result == @start() or @battery.reading_on(result) is not none
  claim every it in @battery.readings { not (result < it.day() <= @release() + 1) }

  max(@start(), @battery.latest_by(@release() + 1)?.day() else @start())
}

// What's left above the reserve once every day up to the release is paid for. If that's more than
// the battery has, this is negative.
pub fn Mission.spare(self, case: Case) -> Int {
  claim result
    == @life().charge_at(@reckoned_from(), case)
      - @life().demand_between(@reckoned_from(), @release() + 1, case)
      - @reserve()
  claim if case == :worst
      and @deployment.recovered is none
      and not @battery.is_read_after(@release() + 1) {
    (result > 0) == @lasts()
  }

  // Any that's to spare really is in the battery as the release day ends.
  claim if @deployment.recovered is none {
    max(0, result) == max(0, @life().charge_at(@release() + 1, case) - @reserve())
  }

  (life, from) = (@life(), @reckoned_from())
  loads = life.loads(@release() + 1, case)
  var spare = life.levels(from, case).at(from) - @reserve()
  for day in from..@release() + 1 {
    invariant spare
      == life.charge_at(from, case) - life.demand_between(from, day, case) - @reserve()
    invariant if @deployment.recovered is none {
      max(0, spare) == max(0, life.charge_at(day, case) - @reserve())
    }

    spare -= loads[day - life.first_day()].demand()
  }

  spare
}

// The fixes that the program asks for, from `first` up to but not including `end`.
pub fn Mission.fixes_between(self, first: DayNumber, end: DayNumber) -> Int {
  @deployment.program.duties(first, end).sum(duty => Int(duty.fixes))
}

pub fn Mission.planned_fixes(self) -> Int {
  spec back = @deployment.recovered?.day_number() else @release()
  claim result == range_list(@start(), min(back, @release()) + 1)
    .sum(day => Int(@deployment.program.duty_on(time.Date.from_day_number(day)).fixes))

  @fixes_between(@start(), @last_working_day() + 1)
}

// Up to the moment that a change takes effect, the battery holds just what it would have without
// it.
pub proof fn change_leaves_the_past(mission: Mission, change: Change, day: DayNumber, case: Case) {
  require day <= change.first_day.day_number()
  claim mission.changed(change).life().charge_at(day, case) == mission.life().charge_at(day, case)
  decreases max(0, day - mission.life().first_day())

  if day > mission.life().first_day() {
    change_leaves_the_past(mission, change, day - 1, case)
    change_costs_only_its_days(mission, change, day - 1, case)
  }
}

pub proof fn change_costs_only_its_days(
  mission: Mission,
  change: Change,
  day: DayNumber,
  case: Case,
) {
  require not change.covers(time.Date.from_day_number(day))
  claim mission.changed(change).life().load_on(day, case) == mission.life().load_on(day, case)
}

pub proof fn earlier_release_leaves_the_past(mission: Mission, release: BookDate, day: DayNumber) {
  require mission.start() <= release.day_number() <= mission.release()
  require day <= release.day_number() + 1

  spec sooner = Mission { ..mission, deployment: Deployment { ..mission.deployment, release } }
  claim sooner.life().charge_at(day, :worst) == mission.life().charge_at(day, :worst)

  decreases max(0, day - mission.life().first_day())

  if day > mission.life().first_day() {
    earlier_release_leaves_the_past(mission, release, day - 1)
    prove sooner.life().outing_on(day - 1) == mission.life().outing_on(day - 1)
    prove sooner.life().load_on(day - 1, :worst) == mission.life().load_on(day - 1, :worst)
  }
}

// Whatever the schedule asks for, a day that takes any position ends with enough in the battery to
// run the beacon, at its highest draw, for every day of the search. Only a reading can say less.
pub proof fn positions_never_spend_the_reserve(mission: Mission, day: Day, case: Case) {
  spec life = mission.life()
  spec beacon = mission.collar.beacon.high.units + mission.battery.daily_leak(:worst)

  require mission.deployment.is_out_on(day)

  claim if spend(life.charge_at(day, case), life.load_on(day, case)).positions > 0 {
    left = left_after(life.charge_at(day, case), life.load_on(day, case))
    left >= mission.deployment.search_days * beacon
      and (life.charge_at(day + 1, case) == left or mission.battery.reading_on(day + 1) is not none)
  }

  prove life.load_on(day, case).reserve == mission.reserve()
}

// From its latest reading on, a mission that lasts pays for every day in full, and has its whole
// reserve at the end of each.
pub proof fn lasting_mission_misses_no_fix(mission: Mission, day: DayNumber, case: Case) {
  require mission.deployment.recovered is none, mission.lasts()
  require mission.start() <= day <= mission.release(), not mission.battery.is_read_after(day)

  spec life = mission.life()
  claim life.charge_at(day + 1, case)
    == life.charge_at(day, case) - life.load_on(day, case).demand()
  claim life.charge_at(day + 1, case) > mission.reserve()

  charge_never_rises(life, day + 1, mission.release() + 1, :worst)
  worst_case_has_no_more(life, day + 1)
}

// Whatever came before, a day of the work costs its own collar's standby, the battery's leak, its
// fixes, and their share of a transmission.
pub proof fn working_day_costs_its_duty(mission: Mission, day: Day, case: Case) {
  spec (collar, deployment) = (mission.collar, mission.deployment)
  spec duty = deployment.program.duty_on(time.Date.from_day_number(day))

  require deployment.is_out_on(day), day <= deployment.release.day_number()

  spec sending = duty.fixes * collar.transmission.charge(case)
  claim mission.life().load_on(day, case).demand()
    == collar.standby.charge(case)
      + mission.battery.daily_leak(case)
      + duty.fixes * collar.fix.charge(case)
      + if case == :worst { sending.ceil_div(duty.batch) } else { sending / duty.batch }

  // The day belongs to the last outing, which is this deployment.
  prove mission.life().outing_on(day) == mission.earlier.size
  prove mission.life().load_on(day, case)
    == collar.working_load(mission.battery, duty, mission.reserve(), case)
}
