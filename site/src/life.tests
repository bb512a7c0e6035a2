import ./examples { battery, collar, date, day, steady, wolf }
import ./program { Program }

fn left_on(life: Life, text: Str) -> (Int, Int) {
  (life.levels(day(text), :worst).at(day(text)), life.levels(day(text), :best).at(day(text)))
}

test "a battery runs down on the shelf" {
  life = Life { battery, outings: [] }
  expect left_on(life, "2025-06-01") == (5_840_000, 7_300_000)
  expect left_on(life, "2026-04-11") == (5_640_000, 7_200_000)
}

test "a day in the field costs 30 mAh at worst and 16 at best" {
  life = Life { battery, outings: [Outing { collar, deployment: wolf }] }
  expect left_on(life, "2026-04-21") == (5_340_000, 7_040_000)
}

test "a recovered collar is charged up to its recovery, and then goes back on the shelf" {
  recovered = Deployment { ..wolf, recovered: date("2026-09-12") }
  life = Life { battery, outings: [Outing { collar, deployment: recovered }] }

  // That's 150 days of work, 5 of work at worst or the beacon at best, and 10 on the shelf.
  worst = 5640 - 155 * 30 - 10 * 2
  best = 7200 - 150 * 16 - 5 * 5 - 10 * 1
  expect left_on(life, "2026-09-23") == (worst * 1000, best * 1000)
}

test "after its release, a collar on a light schedule is charged for its beacon only at worst" {
  // One fix a day costs 7 mAh at worst and 4.5 at best, and the beacon 10 and 5.
  daily = Deployment { ..wolf, program: Program { opening: steady(1440) } }
  life = Life { battery, outings: [Outing { collar, deployment: daily }] }
  expect left_on(life, "2026-09-18") == ((5640 - 150 * 7 - 100) * 1000, (7200 - 675 - 45) * 1000)
}
