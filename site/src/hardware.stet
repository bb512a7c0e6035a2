// Collars and batteries. Nobody knows their figures exactly, so each has a low and a high value.
import json { Json }
import ./days { BookDate, Day }
import ./deployment { SearchDays }
import ./drain { Charge, Load }
import ./program { Duty }

// In the worst case every figure goes against the collar at once, and in the best case for it.
pub type Case = worst | best

// Three places make its units microamp-hours.
pub type Mah = Decimal(3)
pub type Draw = Mah where 0 <= it <= 1000, "Enter 0 to 1,000 mAh."
pub type Capacity = Int where 1 <= it <= 1_000_000, "Enter 1 to 1,000,000 mAh."
pub type Tenths = Decimal(1)
pub type Percent = Tenths where 0 <= it <= 100, "Enter 0 to 100%."

pub data Cost { low: Draw, high: Draw } where low <= high, "The low figure is above the high one."

pub data Share { low: Percent, high: Percent }
  where low <= high, "The low figure is above the high one."

// `fix` and `transmission` are the cost of one, and `standby` and `beacon` the cost of a day.
pub data Collar {
  serial: Text,
  model: Text,
  fix: Cost,
  transmission: Cost,
  standby: Cost,
  beacon: Cost,
}

pub Collar is Json

pub type WholeMah = Int where 0 <= it <= 1_000_000

// A battery's charge at the midnight that begins `taken_on`, as reported or as measured.
pub data Reading { taken_on: BookDate, low: WholeMah, high: WholeMah }
  where low <= high, "The low figure is above the high one."

// `usable` is how much of the rated capacity it gives, which is less in the cold. From the day that
// it's made, it loses `self_discharge` of that rating each year, in use or not.
pub data Battery {
  serial: Text,
  kind: Text,
  made_on: BookDate,
  rated: Capacity,
  usable: Share,
  self_discharge: Share,
  readings: List<Reading> = [],
}
  where readings.all(it => it.high <= rated), "A reading is above its battery's rating.",
    readings.all(it => it.taken_on.day_number() >= made_on.day_number()),
    "A reading is from before its battery was made.",
    every i in 1..readings.size {
      readings[i - 1].taken_on.day_number() < readings[i].taken_on.day_number()
    }, "A battery's readings have to be in order, with at most one for a day."

pub Battery is Json

pub fn Cost.charge(self, case: Case) -> Charge {
  claim result == match case {
    :worst => @high.units
    :best => @low.units
  }

  if case == :worst { @high.units } else { @low.units }
}

pub fn Reading.day(self) -> Day { @taken_on.day_number() }

pub fn Reading.charge(self, case: Case) -> Charge {
  claim result == match case {
    :worst => @low * 1000
    :best => @high * 1000
  }

  1000 * if case == :worst { @low } else { @high }
}

// Each reading comes after the one before it, and so after all those before it.
pub proof fn readings_are_in_order(battery: Battery) {
  claim every later in 0..battery.readings.size {
    every earlier in 0..later {
      battery.readings[earlier].day() < battery.readings[later].day()
    }
  }

  prove every later in 0..battery.readings.size {
    every earlier in 0..later {
      battery.readings[earlier].day() < battery.readings[later].day()
    }
  } by {
    is_after_those_before(battery, later)
  }
}

proof fn is_after_those_before(battery: Battery, later: Size) {
  require later < battery.readings.size
  claim every earlier in 0..later {
    battery.readings[earlier].day() < battery.readings[later].day()
  }

  decreases later

  if later > 0 { is_after_those_before(battery, later - 1) }
}

// How many of its readings had been taken as `day` began, counting any for that midnight.
pub fn Battery.count_read_by(self, day: Int) -> Size {
  claim result <= @readings.size
  claim every i, it in @readings { (i < result) == (it.day() <= day) }

  proof readings_are_in_order(self)
  @readings.partition_point(it => it.day() <= day)
}

pub fn Battery.latest_by(self, day: Int) -> Reading? {
  claim if result is some(it) { @readings.has(it) and it.day() <= day }
  claim every other in @readings {
    if other.day() <= day {
      result is some(it) and (it == other or it.day() > other.day())
    }
  }

  proof readings_are_in_order(self)
  count = @count_read_by(day)
  if count == 0 { none } else { @readings[count - 1] }
}

pub fn Battery.reading_on(self, day: Int) -> Reading? {
  claim if result is some(it) { @readings.has(it) and it.day() == day }
  claim every it in @readings {
    if it.day() == day { result == it }
  }

  latest = try @latest_by(day)
  if latest.day() == day { latest } else { none }
}

pub fn Battery.is_read_after(self, day: Int) -> Bool {
  claim result == @readings.any(it => it.day() > day)

  @count_read_by(day) < @readings.size
}

pub fn Battery.is_lifted_after(self, day: Int, floor: Charge, case: Case) -> Bool {
  claim never panics

  @readings.any(it => it.day() > day and it.charge(case) > floor)
}

// A second reading for a day replaces the first.
pub fn Battery.put_reading(edit self, reading: Reading) {
  require reading.high <= @rated, reading.day() >= @made_on.day_number()
  claim self == Battery { ..old self, readings: @readings }
  claim every day: Int {
    @reading_on(day)
      == if day == reading.day() { some(reading) } else { (old self).reading_on(day) }
  }

  at = @count_read_by(reading.day())
  if at > 0 and @readings[at - 1].day() == reading.day() {
    @readings[at - 1] = reading
  } else {
    @readings.insert(at, reading)
  }
}

pub fn Battery.drop_reading(edit self, day: Day) {
  claim self == Battery { ..old self, readings: @readings }
  claim every other: Int {
    @reading_on(other) == if other == day { none } else { (old self).reading_on(other) }
  }

  if @readings.find_where(it => it.day() == day) is some(at) { @readings.remove(at) }
}

// Whether `share` is one of so many parts of a charge. The worst case rounds it up and the best
// down, so that each stays a bound.
spec fn is_share(share: Int, charge: Int, parts: Int, case: Case) -> Bool {
  match case {
    :worst => parts * (share - 1) < charge <= parts * share
    :best => parts * share <= charge < parts * (share + 1)
  }
}

fn divided(charge: Int, parts: Int, case: Case) -> Int {
  if case == :worst { charge.ceil_div(parts) } else { charge / parts }
}

spec fn Battery.share_of_rating(self, share: Percent) -> Int {
  (microamp_hours, tenths_in_whole) = (@rated * 1000, 100 * 10)
  microamp_hours * share.units / tenths_in_whole
}

// A tenth of a percent of a milliamp-hour is a microamp-hour, so these need no scaling.
pub fn Battery.when_new(self, case: Case) -> Charge {
  claim result == @share_of_rating(match case {
    :worst => @usable.low
    :best => @usable.high
  })

  @rated * if case == :worst { @usable.low.units } else { @usable.high.units }
}

pub fn Battery.daily_leak(self, case: Case) -> Charge {
  spec share = match case {
    :worst => @self_discharge.high
    :best => @self_discharge.low
  }

  claim is_share(result, @share_of_rating(share), 365, case)

  yearly = @rated
    * if case == :worst { @self_discharge.high.units } else { @self_discharge.low.units }
  divided(yearly, 365, case)
}

pub fn Battery.shelf_load(self, case: Case) -> Load {
  claim result
    == Load { upkeep: @daily_leak(case), fixes: 0, transmissions: 0, beacon: 0, reserve: 0 }

  Load { upkeep: @daily_leak(case) }
}

pub fn Collar.beacon_day(self, battery: Battery, case: Case) -> Charge {
  @beacon.charge(case) + battery.daily_leak(case)
}

// The reserve is the same in both cases, and is enough for the search even in the worst.
pub fn Collar.reserve(self, battery: Battery, search_days: SearchDays) -> Charge {
  claim result == search_days * (@beacon.high.units + battery.daily_leak(:worst))

  search_days * @beacon_day(battery, :worst)
}

// Each fix bears its share of a transmission, so a batch that's filled over several days is paid
// for evenly.
pub fn Collar.working_load(
  self,
  battery: Battery,
  duty: Duty,
  reserve: Charge,
  case: Case,
) -> Load {
  claim result.upkeep == @standby.charge(case) + battery.daily_leak(case)
  claim result.fixes == duty.fixes * @fix.charge(case)
  claim result.beacon == @beacon.charge(case) + battery.daily_leak(case)
  claim result.reserve == reserve
  claim is_share(result.transmissions, duty.fixes * @transmission.charge(case), duty.batch, case)

  Load {
    upkeep: @standby.charge(case) + battery.daily_leak(case),
    fixes: duty.fixes * @fix.charge(case),
    transmissions: divided(duty.fixes * @transmission.charge(case), duty.batch, case),
    beacon: @beacon_day(battery, case),
    reserve,
  }
}

pub proof fn best_case_is_lighter(collar: Collar, battery: Battery, duty: Duty, reserve: Charge) {
  claim battery.when_new(:best) >= battery.when_new(:worst)
  claim battery.daily_leak(:best) <= battery.daily_leak(:worst)
  claim collar.working_load(battery, duty, reserve, :best)
    .is_no_heavier_than(collar.working_load(battery, duty, reserve, :worst))
}

// Whatever a collar really draws, within its figures, the worst case hasn't allowed too little for
// a day. Both sides are for as many days as there are fixes in a batch, so that nothing is rounded.
pub proof fn worst_case_never_undercharges(
  collar: Collar,
  battery: Battery,
  duty: Duty,
  reserve: Charge,
  fix: Draw,
  transmission: Draw,
  standby: Draw,
) {
  require fix <= collar.fix.high, transmission <= collar.transmission.high
  require standby <= collar.standby.high

  spec daily = battery.daily_leak(:worst) + standby.units + duty.fixes * fix.units
  claim duty.batch * collar.working_load(battery, duty, reserve, :worst).demand()
    >= duty.batch * daily + duty.fixes * transmission.units
}

// Nor has the best case allowed too much, for a day's work or for a year's leak.
pub proof fn best_case_never_overcharges(
  collar: Collar,
  battery: Battery,
  duty: Duty,
  reserve: Charge,
  fix: Draw,
  transmission: Draw,
  standby: Draw,
) {
  require fix >= collar.fix.low, transmission >= collar.transmission.low
  require standby >= collar.standby.low

  claim 365 * battery.daily_leak(:best) <= battery.share_of_rating(battery.self_discharge.low)

  spec daily = battery.daily_leak(:best) + standby.units + duty.fixes * fix.units
  claim duty.batch * collar.working_load(battery, duty, reserve, :best).demand()
    <= duty.batch * daily + duty.fixes * transmission.units
}

// Fewer fixes, or bigger batches, never make a day cost more.
pub proof fn gentler_duty_costs_no_more(
  collar: Collar,
  battery: Battery,
  gentle: Duty,
  busy: Duty,
  reserve: Charge,
  case: Case,
) {
  require gentle.fixes <= busy.fixes, gentle.batch >= busy.batch
  claim collar.working_load(battery, gentle, reserve, case).demand()
    <= collar.working_load(battery, busy, reserve, case).demand()
}
