import ./examples { date, day, steady }

fn first_week(program: Program) -> List<Int> {
  program.duties(day("2026-03-01"), day("2026-03-08")).map(duty => Int(duty.fixes))
}

test "a change leaves the days before it alone" {
  change = Change { first_day: date("2026-03-04"), schedule: steady(120) }
  expect first_week(Program { opening: steady(60) }.changed(change)) == [24, 24, 24, 12, 12, 12, 12]
}

test "when a change ends, the collar goes back to the one under it" {
  slower = Change { first_day: date("2026-03-02"), schedule: steady(120) }
  burst = Change {
    first_day: date("2026-03-04"),
    last_day: date("2026-03-05"),
    schedule: steady(30),
  }

  program = Program { opening: steady(60) }.changed(slower).changed(burst)
  expect first_week(program) == [24, 12, 12, 48, 48, 12, 12]
}

test "the change that was entered last wins, even if it begins earlier" {
  burst = Change { first_day: date("2026-03-05"), schedule: steady(30) }
  slower = Change { first_day: date("2026-03-03"), schedule: steady(120) }
  program = Program { opening: steady(60) }.changed(burst).changed(slower)
  expect first_week(program) == [24, 24, 12, 12, 12, 12, 12]
}
