// Where a battery's charge goes, as lines that add up.
import time { DayNumber }
import ./days { date_of }
import ./drain { Load }
import ./hardware { Case }
import ./life { Amount, Life }
import ./mission { Mission }

// `recording` has the place in the program of the change that's in force, if there is one.
pub type Activity = shelf | earlier(animal: Text) | recording(change: Size?) | released

// A run of days that are spent in the same way. `end` is the first day after it.
pub data Stint { activity: Activity, key first: DayNumber, end: DayNumber }

pub data Line { stint: Stint, fixes: Int?, cost: Amount }

// The worst case's charge, by what it's spent on. `before` is all that went before the deployment.
pub data Budget { before: Int, upkeep: Int, fixes: Int, transmissions: Int, reserve: Int }

fn activity_on(mission: Mission, life: Life, day: DayNumber) -> Activity {
  index = life.outing_on(day) else return :shelf
  if index < mission.earlier.size { return :earlier(life.outings[index].deployment.animal) }
  if day > mission.release() { return :released }
  :recording(mission.deployment.program.change_on(date_of(day)))
}

// Every day of the battery's life before `end` is in exactly one of these.
pub fn stints(mission: Mission, end: DayNumber) -> List<Stint> {
  claim result.sum(stint => stint.end - stint.first) == max(0, end - mission.life().first_day())
  claim every i in 1..result.size { result[i].first == result[i - 1].end }

  life = mission.life()
  var found = List<Stint>(), first = life.first_day()
  for day in life.first_day()..end {
    invariant found.sum(stint => stint.end - stint.first) == first - life.first_day()
    invariant first <= day and (day < end or first == day)
    invariant found.is_empty() or found[found.size - 1].end == first

    activity = activity_on(mission, life, day)
    if day + 1 == end or activity_on(mission, life, day + 1) != activity {
      found.push(Stint { activity, first, end: day + 1 })
      first = day + 1
    }
  }

  found
}

// A mission's ledger runs to its recovery, or to its release while it's still out.
pub fn last_day(mission: Mission) -> DayNumber {
  (mission.deployment.recovered else mission.deployment.release).day_number()
}

// A plan is charged all that it asks for, so that a shortfall shows. A deployment that's over is
// charged only what the battery could give.
fn costs(mission: Mission, parts: [Stint], case: Case) -> List<Int> {
  (life, end) = (mission.life(), last_day(mission) + 1)
  (loads, levels) = (life.loads(end, case), life.levels(end, case))
  parts.map(stint => {
    is_plan = mission.deployment.recovered is none and stint.first >= mission.start()
    if not is_plan { return levels.at(stint.first) - levels.at(stint.end) }
    loads[stint.first - life.first_day()..stint.end - life.first_day()].sum(load => load.demand())
  })
}

pub fn lines(mission: Mission) -> List<Line> {
  parts = stints(mission, last_day(mission) + 1)
  (worst, best) = (costs(mission, parts, :worst), costs(mission, parts, :best))
  List.filled_by(parts.size, i => {
    stint = parts[i]
    fixes = if stint.activity is :recording(_) {
      some(mission.fixes_between(stint.first, stint.end))
    } else {
      none
    }

    Line { stint, fixes, cost: Amount { worst: worst[i], best: best[i] } }
  })
}

pub fn budget(mission: Mission) -> Budget {
  claim result.total() == mission.battery.when_new(:worst) - mission.spare(:worst)
  claim result.reserve == mission.reserve()
  claim result.before
    == mission.battery.when_new(:worst) - mission.life().charge_at(mission.start(), :worst)

  life = mission.life()
  loads = life.loads(mission.release() + 1, :worst)
  in_field = loads[mission.start() - life.first_day()..]
  proof loads_add_up(life, in_field, mission.start(), :worst)
  at_start = life.levels(mission.start(), :worst).at(mission.start())
  Budget {
    before: mission.battery.when_new(:worst) - at_start,
    upkeep: in_field.sum(load => Int(load.upkeep)),
    fixes: in_field.sum(load => Int(load.fixes)),
    transmissions: in_field.sum(load => Int(load.transmissions)),
    reserve: mission.reserve(),
  }
}

pub fn Budget.total(self) -> Int { @before + @upkeep + @fixes + @transmissions + @reserve }

proof fn loads_add_up(life: Life, loads: [Load], first: DayNumber, case: Case) {
  require first + loads.size <= 100_000
  require every i in 0..loads.size { loads[i] == life.load_on(first + i, case) }

  claim life.demand_between(first, first + loads.size, case)
    == loads.sum(load => Int(load.upkeep))
      + loads.sum(load => Int(load.fixes))
      + loads.sum(load => Int(load.transmissions))

  if loads.size > 0 { loads_add_up(life, loads[..loads.size - 1], first, case) }
}
