import ./days { date_of }
import ./deployment { Deployment }
import ./examples { battery, between, collar, date, day, reading, steady, wolf, wolf_until }
import ./hardware { Battery, Collar, Cost, Reading, Share }
import ./life { Outing }
import ./program { Change, Program }
import ./visits { burst, may_20, read_bear }

fn dates(window: Window) -> Text {
  [window.early, window.late].map(end => end.map(it => "{date_of(it)}") else "never").join(" to ")
}

fn forecast_of(mission: Mission) -> Forecast { forecast(mission, day("2026-05-01")) }

test "the wolf's collar runs out between two dates" {
  expected = forecast_of(wolf_until("2026-09-07"))

  // At worst there are 5,340 mAh to spend at 30 a day, which reaches the reserve as day 178 ends.
  // At best there are 6,900. The 150 days of work take 16 each, and 900 of the beacon take 5.
  expect dates(expected.runs_out) == "2026-10-05 to 2029-02-23"
  expect date_of(expected.last_safe_day()) == date("2026-10-04")

  // The reserve of 300 mAh gives 30 days of the beacon at worst, and 60 at best.
  expect dates(expected.goes_flat) == "2026-11-04 to 2029-04-24"
}

test "the outlook turns on the exact day of the release" {
  outlooks = ["2026-10-04", "2026-10-05", "2027-06-15", "2027-06-16"].map(
    release => forecast_of(wolf_until(release)).outlook(day(release))
  )
  expect outlooks == [:lasts, :at_risk, :at_risk, :falls_short]
}

test "a change is paid for from its first day" {
  // After 20 days there are 4,740 mAh to spend, at 18 a day, which is 263 whole days from 1 May.
  slower = wolf_until("2026-09-07")
    .changed(Change { first_day: date("2026-05-01"), schedule: steady(120) })
  expect date_of(forecast_of(slower).last_safe_day()) == date("2027-01-18")
}

test "a battery's earlier deployment shortens the next" {
  trial = Deployment {
    ..wolf,
    start: date("2026-02-01"),
    release: date("2026-03-02"),
    recovered: date("2026-03-02"),
  }

  // Those 30 days cost 28 mAh each more than the shelf, which is 28 days of work.
  mission = Mission { ..wolf_until("2026-09-07"), earlier: [Outing { collar, deployment: trial }] }
  expect date_of(forecast_of(mission).last_safe_day()) == date("2026-09-06")
}

test "a battery that can't hold the reserve has no safe day" {
  mission = wolf_until("2026-09-07")
  expected = forecast_of(Mission { ..mission, battery: Battery { ..mission.battery, rated: 200 } })
  expect expected.last_safe_day() < mission.start()
  expect expected.outlook(mission.release()) == :falls_short
}

test "a date beyond the forecast isn't given" {
  mission = wolf_until("2026-09-07")
  daily = Deployment { ..wolf, program: Program { opening: steady(1440) } }
  large = Battery { ..mission.battery, rated: 100_000 }
  expected = forecast_of(Mission { ..mission, battery: large, deployment: daily })
  expect dates(expected.runs_out) == "never to never"
  expect expected.outlook(mission.release()) == :lasts
}

test "a collar that could last on its figures isn't said not to, for a rounding" {
  // A daily fix bears a third of a 1 mAh transmission, so 1,000 mAh run out on day 3,000.
  (free, whole) = (Cost { low: 0, high: 0 }, Share { low: 100, high: 100 })
  start = wolf.start.day_number()
  mission = Mission {
    battery: Battery {
      ..battery,
      rated: 1000,
      usable: whole,
      self_discharge: Share { low: 0, high: 0 },
    },
    earlier: [],
    collar: Collar {
      ..collar,
      fix: free,
      transmission: Cost { low: 1, high: 1 },
      standby: free,
      beacon: free,
    },
    deployment: Deployment {
      ..wolf,
      release: date_of(start + 2997),
      program: Program { opening: steady(1440, batch: 3) },
    },
  }

  expected = forecast(mission, start)
  expect expected.outlook(mission.release()) == :at_risk

  // Its beacon costs nothing, so it only runs out in the best case if it's still at work.
  expect expected.runs_out == Window { early: start + 2994, late: none }
  longer = Deployment { ..mission.deployment, release: date_of(start + 3010) }
  expect forecast(Mission { ..mission, deployment: longer }, start).runs_out
    == Window { early: start + 2994, late: start + 3003 }
}

fn bear_with_readings(release: Str, readings: List<Reading>) -> Mission {
  read_bear(release, readings).mission(3) else panic("the bear is number 3")
}

fn mah_left_on(mission: Mission, text: Str) -> (Int, Int) {
  left = mission.life().left_at(day(text))
  (left.worst / 1000, left.best / 1000)
}

fn safe_until(mission: Mission, today: Str = "2027-05-20") -> Text {
  "{date_of(forecast(mission, day(today)).last_safe_day())}"
}

test "a reading takes the place of the forecast from its midnight on" {
  expect mah_left_on(bear_with_readings("2027-09-01", []), "2027-05-20") == (2640, 5600)
  mission = bear_with_readings("2027-09-01", [may_20])
  expect ["2027-05-19", "2027-05-20", "2027-05-21"].map(it => mah_left_on(mission, it))
    == [(2670, 5616), (4000, 4200), (3970, 4184)]
  expect mission.lasts() and safe_until(mission) == "2027-09-19"
  expect dates(forecast(mission, may_20.day()).runs_out) == "2027-09-20 to 2028-11-18"
  expect (mission.spare(:worst), mission.spare(:best)) == (550_000, 2_220_000)
}

test "a reading on the day that a battery was made takes the place of its usable share" {
  mission = bear_with_readings("2027-09-01", [reading("2026-11-01", 7000, 7100)])
  expect ["2026-10-31", "2026-11-01", "2026-11-02"].map(it => mah_left_on(mission, it))
    == [(5840, 7300), (7000, 7100), (6998, 7099)]
}

test "a date is the first day from which the charge stays down" {
  lifted = bear_with_readings("2028-03-01", [reading("2027-08-20", 3500, 3700)])
  expect safe_until(lifted, today: "2027-08-20") == "2027-12-03"

  still_down =
    forecast(bear_with_readings("2028-03-01", [reading("2027-08-20", 200, 400)]), day("2027-08-20"))
  expect dates(still_down.runs_out) == "2027-08-05 to 2027-08-26"
  expect dates(still_down.goes_flat) == "2027-09-08 to 2027-10-25"

  // The midnight that begins 20 May is the end of the 19th.
  dropped =
    forecast(bear_with_readings("2027-08-01", [reading("2027-05-20", 100, 200)]), may_20.day())
  expect dates(dropped.runs_out) == "2027-05-19 to 2027-05-19"
}

test "a change costs only its days from the latest reading on" {
  (first, last, safe, spare) = each(
    ("2027-04-10", "2027-04-20", "2027-09-19", 550_000),
    ("2027-05-18", "2027-05-22", "2027-09-12", 334_000),
    ("2027-06-01", "2027-06-07", "2027-09-02", 46_000),
  )

  mission = bear_with_readings("2027-09-01", [may_20]).changed(between(first, last, burst))
  expect safe_until(mission) == safe and mission.spare(:worst) == spare
}

test "what's to spare starts from a reading at the end of the release day, but from no later one" {
  (on, spare) = each(("2027-09-01", 670_000), ("2027-09-02", 700_000), ("2027-09-03", -810_000))
  mission = bear_with_readings("2027-09-01", [reading(on, 1000, 1100)])
  expect mission.spare(:worst) == spare

  // Each shows that the collar did last.
  expect mission.lasts() and forecast(mission, day(on)).outlook(mission.release()) == :lasts
}
