import ./deployment { Deployment }
import ./examples { steady, wolf, wolf_until }
import ./program { Program }

// With so few days, changes often overlap, abut and hide each other.
type Offset = Int where 0 <= it < 8
data Spell { from: Offset, days: Offset? }
type Spells = List<Spell> where it.size <= 4

const start = wolf.start.day_number()

fn Spell.change(self, name: Str) -> Change {
  Change {
    first_day: date_of(start + @from),
    last_day: @days.map(days => date_of(start + @from + days)),
    schedule: Schedule { ..steady(60), name },
  }
}

test "a change names all that it overrides, but for the one that's already under way" (
  spells: Spells,
  tried: Spell,
  elapsed: Offset,
) {
  changes = List.filled_by(spells.size, i => spells[i].change("Change {i}"))
  program = Program { ..wolf.program, changes }
  mission = Mission { ..wolf_until("2026-09-07"), deployment: Deployment { ..wolf, program } }
  (change, today) = (tried.change("Tried"), start + elapsed)

  var expected = List<Text>()
  for index, other in changes {
    is_under_way = program.change_on(change.first_day) == index
      and other.first_day < change.first_day
      and other.first_day.day_number() <= today
    is_displaced = wolf.start.through(date_of(start + 20))
      .any(date => change.covers(date) and program.change_on(date) == index)
    if is_displaced and not is_under_way { expected.push(other.schedule.name) }
  }

  expect overridden(mission, change, today).map(it => it.schedule.name) == expected
}
