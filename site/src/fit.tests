import ./days { date_of }
import ./examples { Hundreds, day, reading, wolf_until }
import ./hardware { Battery }
import ./visits { lynx_book, read_bear }

fn mark_of(it: Checked) -> Text {
  found = it.misfit else return "fits"
  "{found.side.name} by {found.gap} from {found.from.map(earlier => "{earlier.taken_on}") else "new"}"
}

fn marks(readings: List<Reading>) -> List<Text> {
  read_bear("2027-09-01", readings).readings_of(2).map(mark_of)
}

test "a reading doesn't fit once it's a whole mAh outside what was expected from new" {
  // The bear was expected to have 2,640 to 5,600 mAh.
  (low, high, mark) = each(
    (1800, 2000, "too_low by 640000 from new"),
    (2500, 2639, "too_low by 1000 from new"),
    (2500, 2640, "fits"),
    (5600, 5900, "fits"),
    (5601, 5900, "too_high by 1000 from new"),
    (5700, 5900, "too_high by 100000 from new"),
  )

  expect marks([reading("2027-05-20", low, high)]) == [mark]
}

test "less than a whole mAh is no gap" {
  // A day on the shelf takes 0.274 mAh at worst and 0.136 at best, so the cases are 799.726 and
  // 999.864.
  var life = Life { battery: Battery { ..examples.battery, rated: 1000 }, outings: [] }
  (figure, mark) = each((798, "too_low by 1726 from new"), (799, "fits"), (1000, "fits"))
  life.battery.put_reading(reading("2026-01-02", figure, figure))
  expect checked(life).map(mark_of) == [mark]
}

test "a slow drift shows against an old reading, though each agrees with the one before" {
  weekly = [
    reading("2027-05-20", 4000, 4200),
    reading("2027-05-27", 3720, 3920),
    reading("2027-06-03", 3440, 3640),
    reading("2027-06-10", 3160, 3360),
  ]

  expect marks(weekly) == ["fits", "fits", "fits", "too_low by 10000 from 2027-05-20"]
  expect marks(weekly[1..]) == ["fits", "fits", "fits"]
}

test "a reading that's both too low and too high is marked with the wider gap" {
  (figure, mark) = each(
    (3500, "too_low by 1440000 from 2027-05-20"),
    (4500, "too_high by 1516000 from 2027-05-21"),
    (3962, "too_low by 978000 from 2027-05-20"),
  )

  contrary = [reading("2027-05-20", 5000, 5000), reading("2027-05-21", 3000, 3000)]
  expect marks(contrary + [reading("2027-05-22", figure, figure)])[2] == mark
}

test "a reading is checked against every deployment that came before it" {
  // At best the bear leaves 4,762 mAh, the shelf takes 31, and ten days on the lynx 70.
  var book = lynx_book()
  book.save_reading(2, reading("2027-09-11", 4700, 4800), day("2027-09-11"))
  expect book.readings_of(2).map(mark_of) == ["too_high by 39000 from new"]
}

type Fortnights = Int where 0 <= it < 30
type Draws = List<(Fortnights, Hundreds, Hundreds)> where it.size <= 6

// The plain way: a whole forecast from new, and another from each earlier reading alone.
fn plain_gap(life: Life, it: Reading) -> Int? {
  starts = [List<Reading>()].list()
    + life.battery.readings.filter(other => other.day() < it.day()).map(other => [other].list())
  gaps = starts.map(readings => {
    expected = Life { ..life, battery: Battery { ..life.battery, readings } }.left_at(it.day())
    max(expected.worst - it.high * 1000, it.low * 1000 - expected.best)
  })

  gaps.filter(gap => gap >= 1000).max()
}

test "the gaps agree with a forecast from each earlier reading alone" (draws: Draws) {
  var life = wolf_until("2026-09-07").life()
  for (after, one, other) in draws {
    life.battery.put_reading(Reading {
      taken_on: date_of(life.first_day() + 14 * after),
      low: min(one, other) * 100,
      high: max(one, other) * 100,
    })
  }

  expect checked(life).map(it => it.misfit?.gap)
    == life.battery.readings.map(it => plain_gap(life, it))
}
