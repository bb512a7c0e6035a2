// The forecast can't know when a collar will drop off, or what it will really draw. These follow
// one that does, and show that its beacon goes silent between the early and the late date.
part of forecast

// What a day leaves of a real collar's charge. It works up to the end of the day that it drops off,
// or until only its reserve is left, and after that it sounds its beacon.
spec fn really_left(
  mission: Mission,
  drop_off: Int,
  day: DayNumber,
  charge: Int,
  case: Case,
) -> Int {
  (collar, battery, reserve) = (mission.collar, mission.battery, mission.reserve())
  if day > drop_off or charge <= reserve {
    return max(0, charge - collar.beacon.charge(case) - battery.daily_leak(case))
  }

  duty = mission.deployment.program.duty_on(time.Date.from_day_number(day))
  max(reserve, charge - collar.working_load(battery, duty, reserve, case).demand())
}

// The collar is followed from its battery's latest reading, or from its start if that's later.
spec fn known_from(mission: Mission) -> Day {
  claim result >= mission.start() and not mission.battery.is_read_after(result)

  max(mission.start(), mission.battery.readings.last()?.day() else mission.start())
}

// Whether a collar could have these charges as each of its days begins. It may begin with any
// charge between the two cases, and each day may cost anything between them.
spec fn could_happen(mission: Mission, drop_off: Int, charges: [Charge]) -> Bool {
  (life, start) = (mission.life(), known_from(mission))
  mission.deployment.recovered is none
    and drop_off >= mission.release()
    and 0 < charges.size <= 50_000
    and life.charge_at(start, :worst) <= charges[0] <= life.charge_at(start, :best)
    and every i in 0..charges.size - 1 {
      really_left(mission, drop_off, start + i, charges[i], :worst)
        <= charges[i + 1]
        <= really_left(mission, drop_off, start + i, charges[i], :best)
    }
}

// A charge that's within the latest reading is between the two cases, and stays so for as long as
// the battery then waits on the shelf, leaking anything between its figures.
pub proof fn reading_holds_on_the_shelf(
  life: Life,
  reading: Reading,
  charges: [Charge],
  days: Size,
) {
  spec (battery, first) = (life.battery, reading.day())

  require battery.readings.last() == reading, days < charges.size <= 50_000
  require reading.low * 1000 <= charges[0] <= reading.high * 1000
  require every i in 0..days {
    life.outing_on(first + i) is none
      and max(0, charges[i] - battery.daily_leak(:worst))
        <= charges[i + 1]
        <= max(0, charges[i] - battery.daily_leak(:best))
  }

  claim life.charge_at(first + days, :worst) <= charges[days] <= life.charge_at(first + days, :best)

  decreases days

  if days > 0 { reading_holds_on_the_shelf(life, reading, charges, days - 1) }
}

// Whenever it drops off, the beacon is still sounding as each day before the early date ends, and
// is silent by the end of the late one.
pub proof fn beacon_goes_silent_between_the_dates(
  mission: Mission,
  today: Day,
  drop_off: Int,
  charges: [Charge],
  days: Size,
) {
  spec (expected, day) = (forecast(mission, today), known_from(mission) + days - 1)

  require could_happen(mission, drop_off, charges), days < charges.size, day >= mission.start()

  claim if day < (expected.goes_flat.early else expected.worst.last_day()) { charges[days] > 0 }
  claim if expected.goes_flat.late is some(late) and day >= late { charges[days] == 0 }

  has_the_worst_cases_days(mission, drop_off, charges, days, 0)
  has_no_more_than_the_best_case(mission, drop_off, charges, days)
  if day < expected.worst.last_day() {
    date_has_come(expected.goes_flat.early, 0, mission, today, :worst, day)
  }

  if expected.goes_flat.late is some(late) and day >= late {
    date_has_come(late, 0, mission, today, :best, late)
    charge_stays_down(mission.life(), late + 1, day + 1, 0, :best)
  }
}

proof fn has_no_more_than_the_best_case(
  mission: Mission,
  drop_off: Int,
  charges: [Charge],
  days: Size,
) {
  require could_happen(mission, drop_off, charges), days < charges.size
  claim charges[days] <= mission.life().charge_at(known_from(mission) + days, :best)
  decreases days

  if days > 0 {
    has_no_more_than_the_best_case(mission, drop_off, charges, days - 1)
    best_day_leaves_no_less(mission, drop_off, known_from(mission) + days - 1, charges[days - 1])
  }
}

proof fn best_day_leaves_no_less(mission: Mission, drop_off: Int, day: DayNumber, charge: Charge) {
  spec life = mission.life()

  require mission.deployment.is_out_on(day), day <= 100_000, drop_off >= mission.release()
  require charge <= life.charge_at(day, :best), not mission.battery.is_read_after(day)

  claim really_left(mission, drop_off, day, charge, :best) <= life.charge_at(day + 1, :best)

  prove life.outing_on(day) == mission.earlier.size
}

// The forecast pauses at the reserve for the rest of that day, and a beacon on the ground doesn't.
// So from then on it may have less charge than the worst case, but never fewer days of sounding.
proof fn has_the_worst_cases_days(
  mission: Mission,
  drop_off: Int,
  charges: [Charge],
  days: Size,
  sounding: Int,
) {
  require could_happen(mission, drop_off, charges), days < charges.size
  require 0 <= sounding <= mission.deployment.search_days

  spec worst = mission.life().charge_at(known_from(mission) + days, :worst)
  spec needed = sounding * mission.collar.beacon_day(mission.battery, :worst)
  claim if worst > mission.reserve() { charges[days] >= worst }
  claim if worst > needed { charges[days] > needed }

  decreases days

  if days > 0 {
    more = min(sounding + 1, mission.deployment.search_days)
    has_the_worst_cases_days(mission, drop_off, charges, days - 1, more)
    prove mission.life().outing_on(known_from(mission) + days - 1) == mission.earlier.size
  }
}
