// A battery's whole life, from the day that it was made, on the shelf and in each collar.
import time { Date, DayNumber }
import ./deployment { Deployment }
import ./drain { Charge, Load, left_after }
import ./hardware { Battery, Case, Collar, Reading }
import ./program { Duty }

pub data Amount { worst: Int, best: Int }

pub data Outing { collar: Collar, deployment: Deployment }
pub data Life { battery: Battery, outings: List<Outing> }

pub fn Outing.reserve(self, battery: Battery) -> Charge {
  @collar.reserve(battery, @deployment.search_days)
}

// After its release, a collar may be on the ground with its beacon sounding, or still at work on
// the animal. The book can't know which, so the worst case is charged for whichever costs more, and
// the best for whichever costs less.
pub fn Outing.load(self, battery: Battery, day: Int, duty: Duty, case: Case) -> Load {
  spec reserve = @collar.reserve(battery, @deployment.search_days)
  spec working = @collar.working_load(battery, duty, reserve, case)
  spec beacon = @collar.beacon.charge(case) + battery.daily_leak(case)
  claim result.reserve == reserve and result.beacon == beacon
  claim if day <= @deployment.release.day_number() {
    result == working
  } else {
    result.demand() == match case {
      :worst => max(working.demand(), beacon)
      :best => min(working.demand(), beacon)
    }
  }

  work = @collar.working_load(battery, duty, @reserve(battery), case)
  stays_on = if case == :worst {
    work.demand() >= work.beacon
  } else {
    work.demand() <= work.beacon
  }

  if day <= @deployment.release.day_number() or stays_on { return work }
  Load { upkeep: work.beacon, beacon: work.beacon, reserve: work.reserve }
}

pub fn Life.first_day(self) -> DayNumber { @battery.made_on.day_number() }

pub fn Life.outing_on(self, day: Int) -> Size? {
  @outings.find_last_where(outing => outing.deployment.is_out_on(day))
}

// This says plainly what a day costs. `loads` is the quick way to find it for many days.
pub fn Life.load_on(self, day: DayNumber, case: Case) -> Load {
  spec date = Date.from_day_number(day)
  claim if @outings.all(it => not it.deployment.is_out_on(day)) {
    result == @battery.shelf_load(case)
  } else {
    any it in @outings {
      it.deployment.is_out_on(day)
        and result == it.load(@battery, day, it.deployment.program.duty_on(date), case)
    }
  }

  index = @outing_on(day) else return @battery.shelf_load(case)
  outing = @outings[index]
  outing.load(@battery, day, outing.deployment.program.duty_on(Date.from_day_number(day)), case)
}

// The load of each day of the battery's life that comes before `end`.
pub fn Life.loads(self, end: DayNumber, case: Case) -> List<Load> {
  claim result.size == max(0, end - @first_day())
  claim every i in 0..result.size { result[i] == @load_on(@first_day() + i, case) }

  first = @first_day()
  duties = @outings.map(outing => outing.deployment.duties_before(end))
  shelf = @battery.shelf_load(case)
  var loads = List<Load>()
  for day in first..end {
    loads.push(
      if @outing_on(day) is some(index) {
        outing = @outings[index]
        outing.load(@battery, day, duties[index][day - outing.deployment.start.day_number()], case)
      } else {
        shelf
      }
    )
  }

  loads
}

// All that the days from `first` up to `end` ask of the battery, whether or not it can give it.
pub spec fn Life.demand_between(self, first: DayNumber, end: DayNumber, case: Case) -> Int {
  decreases max(0, end - first)

  if end <= first { return 0 }
  @demand_between(first, end - 1, case) + @load_on(end - 1, case).demand()
}

// The charge that's left as `day` begins.
pub spec fn Life.charge_at(self, day: DayNumber, case: Case) -> Charge {
  decreases max(0, day - @first_day())

  if @battery.reading_on(day) is some(reading) { return reading.charge(case) }
  if day <= @first_day() { return @battery.when_new(case) }
  left_after(@charge_at(day - 1, case), @load_on(day - 1, case))
}

// Whether the charge is down to `floor` as `day` begins, and no later reading lifts it.
pub spec fn Life.stays_down_from(self, day: DayNumber, floor: Charge, case: Case) -> Bool {
  @charge_at(day, case) <= floor and not @battery.is_lifted_after(day, floor, case)
}

// The charge as each day begins, from the battery's first day up to and including `end`.
pub data Levels { first_day: DayNumber, when_new: Charge, charges: List<Charge> }
  where charges.size > 0

pub fn Life.levels(self, end: DayNumber, case: Case) -> Levels {
  claim result.first_day == @first_day() and result.last_day() == max(end, @first_day())
  claim every day: DayNumber {
    if day <= end { result.at(day) == @charge_at(day, case) }
  }

  (first_day, when_new) = (@first_day(), @battery.when_new(case))
  var charges = [@battery.reading_on(first_day)?.charge(case) else when_new].list()
  for i, load in @loads(end, case) {
    charges.push(
      @battery.reading_on(first_day + i + 1)?.charge(case) else left_after(charges[i], load)
    )
  }

  Levels { first_day, when_new, charges }
}

pub fn Life.left_at(self, day: DayNumber) -> Amount {
  claim result.worst == @charge_at(day, :worst) and result.best == @charge_at(day, :best)

  Amount { worst: @levels(day, :worst).at(day), best: @levels(day, :best).at(day) }
}

pub fn Levels.last_day(self) -> Int { @first_day + @charges.size - 1 }

// A battery that hasn't been made yet counts as new.
pub fn Levels.at(self, day: Int) -> Charge {
  require day <= @last_day()

  if day < @first_day { @when_new } else { @charges[day - @first_day] }
}

// The shelf is charged from the day that the battery was made, and no sooner.
pub proof fn battery_starts_new(life: Life, case: Case) {
  spec made = life.battery.made_on.day_number()
  spec when_new = life.battery.when_new(case)

  require life.battery.reading_on(made) is none, life.battery.reading_on(made + 1) is none

  claim life.charge_at(made, case) == when_new
  claim life.charge_at(made + 1, case) == left_after(when_new, life.load_on(made, case))
}

pub proof fn worst_case_has_no_more(life: Life, day: DayNumber) {
  claim life.charge_at(day, :worst) <= life.charge_at(day, :best)
  decreases max(0, day - life.first_day())

  if day > life.first_day() {
    worst_case_has_no_more(life, day - 1)
    best_day_is_lighter(life, day - 1)
  }
}

proof fn best_day_is_lighter(life: Life, day: DayNumber) {
  claim life.load_on(day, :best).is_no_heavier_than(life.load_on(day, :worst))

  // Naming the day's outing makes the proof quicker.
  if life.outing_on(day) is some(index) {
    outing = life.outings[index]
    duty = outing.deployment.program.duty_on(Date.from_day_number(day))
    best_outing_is_lighter(outing, life.battery, day, duty)
    prove life.load_on(day, :best) == outing.load(life.battery, day, duty, :best)
    prove life.load_on(day, :worst) == outing.load(life.battery, day, duty, :worst)
  }
}

proof fn best_outing_is_lighter(outing: Outing, battery: Battery, day: Int, duty: Duty) {
  claim outing.load(battery, day, duty, :best)
    .is_no_heavier_than(outing.load(battery, day, duty, :worst))
}

// Only a reading can raise the charge.
pub proof fn charge_stays_down(
  life: Life,
  earlier: DayNumber,
  later: DayNumber,
  floor: Charge,
  case: Case,
) {
  require earlier <= later, life.stays_down_from(earlier, floor, case)
  claim life.stays_down_from(later, floor, case)
  decreases later - earlier

  if earlier < later { charge_stays_down(life, earlier, later - 1, floor, case) }
}

pub proof fn charge_never_rises(life: Life, earlier: DayNumber, later: DayNumber, case: Case) {
  require earlier <= later
  require every it in life.battery.readings { not (earlier < it.day() <= later) }
  claim life.charge_at(later, case) <= life.charge_at(earlier, case)
  decreases later - earlier

  if earlier < later { charge_never_rises(life, earlier, later - 1, case) }
}

// Two lives that have the same readings up to a midnight have the same charge then. So adding,
// replacing or removing a reading changes no charge before its own.
pub proof fn reading_leaves_the_past(life: Life, other: Life, day: DayNumber, case: Case) {
  require other.outings == life.outings
  require other.battery == Battery { ..life.battery, readings: other.battery.readings }
  require every past: DayNumber {
    if past <= day {
      other.battery.reading_on(past) == life.battery.reading_on(past)
    }
  }

  claim other.charge_at(day, case) == life.charge_at(day, case)

  decreases max(0, day - life.first_day())

  if day > life.first_day() { reading_leaves_the_past(life, other, day - 1, case) }
}

// Two batteries that share a reading, and the readings and days that follow it, have the same
// charge from then on, however unlike they were before.
pub proof fn reading_forgets_the_past(
  life: Life,
  other: Life,
  reading: Reading,
  day: DayNumber,
  case: Case,
) {
  require life.battery.reading_on(reading.day()) == reading, reading.day() <= day
  require every since in reading.day()..=day {
    other.battery.reading_on(since) == life.battery.reading_on(since)
  }

  require every since in reading.day()..day {
    other.load_on(since, case) == life.load_on(since, case)
  }

  claim other.charge_at(day, case) == life.charge_at(day, case)
  claim life.charge_at(reading.day(), :worst) == reading.low * 1000
  claim life.charge_at(reading.day(), :best) == reading.high * 1000

  decreases day - reading.day()

  if day > reading.day() {
    reading_forgets_the_past(life, other, reading, day - 1, case)
  }
}
