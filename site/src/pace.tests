import ./examples { steady }
import ./season { all_year }

fn mixed(intervals: List<Interval>) -> Schedule {
  Schedule {
    name: "Mixed",
    periods: intervals.map(interval => Period { season: all_year, interval }),
    batch: 4,
  }
}

test "an interval moves along the rungs, and stops at their ends" {
  expect [1, 2, 99, 0, -1, -2, -99].map(steps => Int(stepped(60, steps)))
    == [40, 30, 1, 60, 90, 120, 1440]
  expect (stepped(50, 1), stepped(50, -1)) == (40, 60)
  expect (stepped(1, 1), stepped(1440, -1)) == (1, 1440)
}

test "a schedule is named for its latest adjustment" {
  expect at_pace(steady(60), 0).name == "Every 60"
  expect at_pace(at_pace(steady(60), 2), -1).name == "Every 60, slowed"
}

test "trimming leaves the slow periods alone" {
  expect no_quicker_than(mixed([10, 240]), 30).periods == mixed([30, 240]).periods
}

test "longer intervals that stop sharing minutes aren't gentler" {
  // Every 20, 40 and 60 minutes is 72 fixes a day, and every 21, 41 and 61 is over 100.
  expect not is_gentler(mixed([21, 41, 61]), mixed([20, 40, 60]))
  expect is_gentler(mixed([40, 40, 60]), mixed([20, 40, 60]))
}

test "each step goes to the nearest rung that's left, from any interval" {
  for interval in 1..=1440 {
    expect stepped(interval, -1) == (rungs.filter(rung => rung > interval).min() else interval)
    expect stepped(interval, 1) == (rungs.filter(rung => rung < interval).max() else interval)
    for steps in 1..rungs.size {
      expect stepped(interval, -steps - 1) == stepped(stepped(interval, -steps), -1)
      expect stepped(interval, steps + 1) == stepped(stepped(interval, steps), 1)
    }
  }
}
