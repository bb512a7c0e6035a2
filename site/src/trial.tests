import ./change_days { Span }
import ./deployment { Deployment }
import ./examples { steady, wolf, wolf_until }
import ./plans { Close, CloseDays, start }
import ./program { Program }

type Few = List<CloseDays> where it.size <= 4

fn named(days: CloseDays, name: Str) -> Change {
  Span { first_day, last_day } = days.after(start)
  Change { first_day, last_day, schedule: Schedule { ..steady(60), name } }
}

test "a change names all that it overrides, but for the one that's already under way" (
  recorded: Few,
  tried: CloseDays,
  elapsed: Close,
) {
  changes = List.filled_by(recorded.size, i => named(recorded[i], "Change {i}"))
  program = Program { ..wolf.program, changes }
  mission = Mission { ..wolf_until("2026-09-07"), deployment: Deployment { ..wolf, program } }
  (change, today) = (named(tried, "Tried"), start + elapsed)

  var expected = List<Text>()
  for index, other in changes {
    is_under_way = program.change_on(change.first_day) == index
      and other.first_day < change.first_day
      and other.first_day.day_number() <= today
    is_displaced = wolf.start.through(date_of(start + 20))
      .any(date => change.covers(date) and program.change_on(date) == index)
    if is_displaced and not is_under_way { expected.push(other.schedule.name) }
  }

  expect overridden(mission, change, today).map(it => it.schedule.name) == expected
}
