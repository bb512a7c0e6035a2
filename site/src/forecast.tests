import ./days { date_of }
import ./deployment { Deployment }
import ./examples { battery, collar, date, day, steady, wolf, wolf_until }
import ./hardware { Battery, Collar, Cost, Share }
import ./life { Outing }
import ./program { Change, Program }

fn dates(window: Window) -> Text {
  [window.early, window.late].map(end => end.map(it => "{date_of(it)}") else "never").join(" to ")
}

fn forecast_of(mission: Mission) -> Forecast { forecast(mission, day("2026-05-01")) }

test "the wolf's collar runs out between two dates" {
  expected = forecast_of(wolf_until("2026-09-07"))

  // At worst there are 5,340 mAh to spend at 30 a day, which reaches the reserve as day 178 ends.
  // At best there are 6,900. The 150 days of work take 16 each, and 900 of the beacon take 5.
  expect dates(expected.runs_out) == "2026-10-05 to 2029-02-23"
  expect date_of(expected.last_safe_day()) == date("2026-10-04")

  // The reserve of 300 mAh gives 30 days of the beacon at worst, and 60 at best.
  expect dates(expected.goes_flat) == "2026-11-04 to 2029-04-24"
}

test "the outlook turns on the exact day of the release" {
  outlooks = ["2026-10-04", "2026-10-05", "2027-06-15", "2027-06-16"].map(
    release => forecast_of(wolf_until(release)).outlook(day(release))
  )
  expect outlooks == [:lasts, :at_risk, :at_risk, :falls_short]
}

test "a change is paid for from its first day" {
  // After 20 days there are 4,740 mAh to spend, at 18 a day, which is 263 whole days from 1 May.
  slower = wolf_until("2026-09-07")
    .changed(Change { first_day: date("2026-05-01"), schedule: steady(120) })
  expect date_of(forecast_of(slower).last_safe_day()) == date("2027-01-18")
}

test "a battery's earlier deployment shortens the next" {
  trial = Deployment {
    ..wolf,
    start: date("2026-02-01"),
    release: date("2026-03-02"),
    recovered: date("2026-03-02"),
  }

  // Those 30 days cost 28 mAh each more than the shelf, which is 28 days of work.
  mission = Mission { ..wolf_until("2026-09-07"), earlier: [Outing { collar, deployment: trial }] }
  expect date_of(forecast_of(mission).last_safe_day()) == date("2026-09-06")
}

test "a battery that can't hold the reserve has no safe day" {
  mission = wolf_until("2026-09-07")
  expected = forecast_of(Mission { ..mission, battery: Battery { ..mission.battery, rated: 200 } })
  expect expected.last_safe_day() < mission.start()
  expect expected.outlook(mission.release()) == :falls_short
}

test "a date beyond the forecast isn't given" {
  mission = wolf_until("2026-09-07")
  daily = Deployment { ..wolf, program: Program { opening: steady(1440) } }
  large = Battery { ..mission.battery, rated: 100_000 }
  expected = forecast_of(Mission { ..mission, battery: large, deployment: daily })
  expect dates(expected.runs_out) == "never to never"
  expect expected.outlook(mission.release()) == :lasts
}

test "a collar that could last on its figures isn't said not to, for a rounding" {
  // A daily fix bears a third of a 1 mAh transmission, so 1,000 mAh run out on day 3,000.
  (free, whole) = (Cost { low: 0, high: 0 }, Share { low: 100, high: 100 })
  start = wolf.start.day_number()
  mission = Mission {
    battery: Battery {
      ..battery,
      rated: 1000,
      usable: whole,
      self_discharge: Share { low: 0, high: 0 },
    },
    earlier: [],
    collar: Collar {
      ..collar,
      fix: free,
      transmission: Cost { low: 1, high: 1 },
      standby: free,
      beacon: free,
    },
    deployment: Deployment {
      ..wolf,
      release: date_of(start + 2997),
      program: Program { opening: steady(1440, batch: 3) },
    },
  }

  expected = forecast(mission, start)
  expect expected.outlook(mission.release()) == :at_risk

  // Its beacon costs nothing, so it only runs out in the best case if it's still at work.
  expect expected.runs_out == Window { early: start + 2994, late: none }
  longer = Deployment { ..mission.deployment, release: date_of(start + 3010) }
  expect forecast(Mission { ..mission, deployment: longer }, start).runs_out
    == Window { early: start + 2994, late: start + 3003 }
}
