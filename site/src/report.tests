import ./days { date_of }
import ./deployment { Deployment }
import ./examples { battery, collar, date, day, steady, wolf, wolf_until }
import ./hardware { Battery, Collar, Cost, Reading }
import ./program { Change, Program }
import ./sample
import ./schedule { Period, Schedule }
import ./season { MonthDay, Season }

fn standing_on(mission: Mission, today: Str) -> Standing { report(1, mission, day(today)).standing }

test "a collar is due back from the day after its release, until it's recovered" {
  mission = wolf_until("2026-09-07")
  expect standing_on(mission, "2026-09-07") == :lasts
  expect standing_on(mission, "2026-09-08") == :due_back

  back = Mission { ..mission, deployment: Deployment { ..wolf, recovered: date("2026-09-08") } }
  expect standing_on(back, "2030-01-01") == :recovered
  expect charge_left(back, day("2030-01-01")).worst == (5640 - 151 * 30) * 1000
}

test "the sample shows every standing, in any season" {
  today = day("2027-01-09") + each(0..12) * 31
  expect reports(sample.book_for(today), today)
      .map(it => (it.mission.deployment.animal[..], it.standing))
    == [
      ("Wolf F12", :falls_short),
      ("Caribou 204", :at_risk),
      ("Wolverine W3", :due_back),
      ("Lynx L31", :lasts),
      ("Moose 88", :lasts),
      ("Grizzly M7", :lasts),
      ("Pen trial", :recovered),
    ]
}

test "the sample has a few readings, and they fit in any season" {
  book = sample.book_for(day("2027-01-09") + each(0..12) * 31)
  readings = book.batteries.keys().flat_map(id => book.readings_of(id))
  expect readings.size == 6 and readings.all(it => it.misfit is none)
}

// Books are drawn with two collars and two batteries, which go out in turn for a few days each.
type Days = Int where 0 <= it < 12
type Hours = Int where 1 <= it <= 4
type SmallRating = Int where 10 <= it <= 900
data Switch { after: Days, days: Days?, hours: Hours }
type Switches = List<Switch> where it.size <= 2

// A reading, so many days after a trip's battery was free, in percent of its rating.
type Hundredths = Int where 0 <= it <= 100
data Check { after: Days, one: Hundredths, other: Hundredths }
type Checks = List<Check> where it.size <= 2

data Trip {
  is_heavy: Bool,
  is_spare: Bool,
  rest: Days,
  work: Days,
  search: Days,
  late: Days,
  switches: Switches,
  checks: Checks,
}

type Trips = List<Trip> where 1 <= it.size <= 4

const made = battery.made_on.day_number()

const heavy = Collar {
  ..collar,
  serial: "C-2",
  fix: Cost { low: 0.333, high: 1.001 },
  beacon: Cost { low: 1, high: 30 },
}

// The last trip isn't recovered.
fn drawn_book(trips: Trips, ratings: (SmallRating, SmallRating)) -> Book {
  var book = Book(), start = made
  collars = [book.save_collar(none, collar), book.save_collar(none, heavy)]
  batteries = [
    book.save_battery(none, Battery { ..battery, rated: ratings.0 }),
    book.save_battery(none, Battery { ..battery, serial: "B-2", rated: ratings.1 }),
  ]

  for i, trip in trips {
    battery_id = batteries[if trip.is_spare { 1 } else { 0 }]
    rated = book.batteries[battery_id].rated
    for it in trip.checks {
      (low, high) = (min(it.one, it.other) * rated / 100, max(it.one, it.other) * rated / 100)
      book.save_reading(
        battery_id,
        Reading { taken_on: date_of(start + it.after), low, high },
        start + it.after,
      )
    }

    start += trip.rest
    back = start + trip.work / 2 + trip.late
    changes = trip.switches.map(it => Change {
      first_day: date_of(start + it.after),
      last_day: it.days.map(days => date_of(start + it.after + days)),
      schedule: steady(it.hours * 120, batch: it.hours * 7 - 6),
    })

    _ = book.save_details(none, Deployment {
      animal: "Animal {i}",
      collar_id: collars[if trip.is_heavy { 1 } else { 0 }],
      battery_id,
      start: date_of(start),
      release: date_of(start + trip.work),
      search_days: trip.search + 1,
      program: Program { opening: steady(60), changes },
      recovered: if i + 1 < trips.size { some(date_of(back)) } else { none },
    })

    start = back + 1
  }

  book
}

// This follows the README's "How it reckons", and calls none of the code that it checks. It gives
// what's left above the reserve as each day of the deployment ends, until well past its release and
// every reading.
fn plain_margins(book: Book, own: Deployment, is_worst: Bool) -> List<Int> {
  cell = book.batteries[own.battery_id]
  worst_leak = (cell.rated * cell.self_discharge.high.units + 364) / 365
  leak = if is_worst { worst_leak } else { cell.rated * cell.self_discharge.low.units / 365 }

  var charge = cell.rated * if is_worst { cell.usable.low.units } else { cell.usable.high.units }
  own_beacon = book.collars[own.collar_id].beacon.high.units
  var margins = List<Int>()
  for today in made..=own.release.day_number() + 60 {
    now = date_of(today)
    if cell.readings.first_where(it => it.taken_on == now) is some(found) {
      charge = 1000 * if is_worst { found.low } else { found.high }
    }

    if now > own.start {
      margins.push(charge - own.search_days * (own_beacon + worst_leak))
    }

    out = book.deployments.values().first_where(it => {
      it.battery_id == own.battery_id and it.start <= now <= (it.recovered else now)
    })

    it = out else {
      charge = max(0, charge - leak)
      continue
    }

    worn = book.collars[it.collar_id]
    [fix, transmission, standby, beacon] = [
      worn.fix,
      worn.transmission,
      worn.standby,
      worn.beacon,
    ].map(cost => Int(if is_worst { cost.high.units } else { cost.low.units }))
      else panic("there are four")

    var schedule = copy it.program.opening
    for change in it.program.changes {
      if change.first_day <= now <= (change.last_day else now) { schedule = change.schedule }
    }

    fixes = 1440 / schedule.periods[0].interval
    round_up = if is_worst { schedule.batch - 1 } else { 0 }
    work = standby + fixes * fix + (fixes * transmission + round_up) / schedule.batch
    after_release = if is_worst { max(work, beacon) } else { min(work, beacon) }
    cost = leak + if now > it.release { after_release } else { work }
    reserve = it.search_days * (worn.beacon.high.units + worst_leak)
    charge = if charge > reserve {
      max(reserve, charge - cost)
    } else {
      max(0, charge - beacon - leak)
    }
  }

  margins
}

test "the list agrees with a plain reckoning of the whole book" (
  trips: Trips,
  ratings: (SmallRating, SmallRating),
) {
  set_time_limit(120s)
  book = drawn_book(trips, ratings)
  listed = reports(book, made)
  expect listed.map(it => it.id).sorted() == book.deployments.keys()
  expect listed[1..].all(it => it.standing == :recovered)

  (out, own) = (listed[0], book.deployments[listed[0].id])
  (worst, best) = (plain_margins(book, own, true), plain_margins(book, own, false))
  (start, release) = (own.start.day_number(), own.release.day_number())

  // Each is the day after the last that ends with more than the reserve.
  [early, late] = [worst, best].map(
    it => start + (it.find_last_where(margin => margin > 0) else -1) + 1
  ) else panic("there are two")
  expect out.standing
    == if early > release { :lasts } else if late > release { :at_risk } else { :falls_short }
  expect out.doubt == book.readings_of(own.battery_id).last()?.misfit
  expect out.mission.lasts() == (early > release)

  // The plain reckoning stops sooner than the forecast does.
  end = start + worst.size
  expect min(out.last_safe_day + 1, end) == early and min(out.runs_out.late else end, end) == late
}

// It has a period for each month, as a schedule that follows the daylight does.
const monthly = Schedule {
  name: "Monthly",
  batch: 4,
  periods: List.filled_by(12, i => Period {
    season: Season {
      first: MonthDay { month: i + 1, day: 1 },
      last: MonthDay { month: i + 1, day: 28 },
    },
    interval: 30 + i,
  }),
}

// Over ten years, each battery goes out `uses` times, and each deployment has some changes.
fn busy_book(batteries: Int, uses: Int, changes: Int, schedule: Schedule) -> Book {
  var book = Book()
  for unit in 0..batteries {
    collar_id = book.save_collar(none, Collar { ..collar, serial: "C-{unit}" })
    battery_id = book.save_battery(none, Battery { ..battery, serial: "B-{unit}" })
    for use in 0..uses {
      (start, end) = (made + 3650 * use / uses, made + 3650 * (use + 1) / uses)
      _ = book.save_details(none, Deployment {
        ..wolf,
        collar_id,
        battery_id,
        start: date_of(start),
        release: date_of(end - 2),
        recovered: date_of(end - 1),
        program: Program {
          opening: schedule,
          changes: List.filled_by(changes, i => Change { first_day: date_of(start + i), schedule }),
        },
      })
    }
  }

  book
}

test "a list of collars on monthly schedules doesn't hang the page" {
  expect reports(busy_book(100, 3, 2, monthly), made + 3650).size == 300
}

test "the list stays within a test's steps, whichever way the book grows" {
  set_time_limit(120s)
  (batteries, uses, changes, schedule) = each(
    (1000, 1, 0, steady(60)),
    (1, 200, 2, steady(60)),
    (10, 1, 100, monthly),
    (
      300,
      1,
      0,
      Schedule { ..monthly, periods: monthly.periods + monthly.periods + monthly.periods },
    ),
  )

  expect reports(busy_book(batteries, uses, changes, schedule), made + 3650).size
    == batteries * uses
}
