import ./deployment { Deployment }
import ./examples { Hundreds, collar, date, reading, steady, wolf, wolf_until }
import ./hardware { Reading }
import ./life { Outing }
import ./program { Change }
import ./schedule { Interval }

fn summary(line: Line) -> (Activity, Int, Int?, Int) {
  (line.stint.activity, line.stint.end - line.stint.first, line.fixes, line.cost.worst / 1000)
}

test "the ledger has a line for the shelf and for each schedule" {
  june = Change {
    first_day: date("2026-06-01"),
    last_day: date("2026-06-30"),
    schedule: steady(30),
  }

  mission = wolf_until("2026-09-07").changed(june)
  expect lines(mission).map(summary) == [
    (:shelf, 100, none, 200),
    (:recording(none), 51, 51 * 24, 51 * 30),
    (:recording(0), 30, 30 * 48, 30 * 54),
    (:recording(none), 69, 69 * 24, 69 * 30),
  ]
  expect mission.spare(:worst) == (5840 - 200 - 120 * 30 - 30 * 54 - 300) * 1000
}

test "a finished deployment lists what came before it, and its days after release" {
  trial = Deployment {
    ..wolf,
    animal: "Pen trial",
    start: date("2026-01-01"),
    release: date("2026-01-10"),
    recovered: date("2026-01-10"),
  }

  mission = Mission {
    ..wolf_until("2026-09-07"),
    earlier: [Outing { collar, deployment: trial }],
    deployment: Deployment { ..wolf, recovered: date("2026-09-10") },
  }

  expect lines(mission).map(summary) == [
    (:earlier("Pen trial"), 10, none, 300),
    (:shelf, 90, none, 180),
    (:recording(none), 150, 3600, 4500),
    (:released, 3, none, 90),
  ]
}

test "the budget splits the worst case by what it's spent on" {
  expect budget(wolf_until("2026-09-07")) == Budget {
    before: 200_000,
    upkeep: 900_000,
    fixes: 1_800_000,
    transmissions: 1_800_000,
    reserve: 300_000,
    correction: 0,
  }
}

test "the lines, the budget and the spare charge agree" (changes: List<(u8, u8, Interval)>) {
  var mission = wolf_until("2026-09-07")
  for (after, length, interval) in changes {
    first_day = date_of(mission.start() + after)
    last_day = date_of(mission.start() + after + length)
    mission = mission.changed(Change { first_day, last_day, schedule: steady(interval) })
  }

  listed = lines(mission)
  expect 5_840_000 - listed.sum(line => line.cost.worst) - 300_000 == mission.spare(:worst)
  expect 7_300_000 - listed.sum(line => line.cost.best) - 300_000 == mission.spare(:best)
  expect 5_840_000 - budget(mission).total() == mission.spare(:worst)
}

test "with any readings, the ledger and the budget still add up" (
  readings: List<(u8, Hundreds, Hundreds)>,
  recovered_after: u8?,
) {
  var mission = wolf_until("2026-09-07")
  mission.deployment.recovered = recovered_after.map(days => date_of(mission.start() + days))
  for (after, one, other) in readings {
    mission.battery.put_reading(Reading {
      taken_on: date_of(mission.life().first_day() + after),
      low: min(one, other) * 100,
      high: max(one, other) * 100,
    })
  }

  listed = lines(mission)
  expect listed.map(it => it.stint)
    == stints(Mission { ..mission, battery: examples.battery }, last_day(mission) + 1)
  expect listed.all(it => it.cost.worst >= 0 and it.cost.best >= 0)
  left = Amount {
    worst: 5_840_000 - listed.sum(it => it.cost.worst) + correction(mission, :worst),
    best: 7_300_000 - listed.sum(it => it.cost.best) + correction(mission, :best),
  }

  if recovered_after is some(days) {
    expect left == mission.life().left_at(mission.start() + days + 1)
    return
  }

  expect left
    == Amount { worst: mission.spare(:worst) + 300_000, best: mission.spare(:best) + 300_000 }
  expect 5_840_000 + budget(mission).correction - budget(mission).total() == mission.spare(:worst)
}

test "a reading on the shelf isn't counted as what the shelf cost" {
  var mission = wolf_until("2026-09-07")
  mission.battery.put_reading(reading("2026-04-01", 7000, 7100))
  expect lines(mission).map(summary)[0] == (:shelf, 100, none, 200)
  expect (budget(mission).before, budget(mission).correction) == (200_000, 1_340_000)
}
