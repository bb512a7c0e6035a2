// Where a battery's charge goes, as lines that add up.
import time { DayNumber }
import ./days { date_of }
import ./drain { Load, left_after }
import ./hardware { Case, Reading }
import ./life { Amount, Life }
import ./mission { Mission }

// `recording` has the place in the program of the change that's in force, if there is one.
pub type Activity = shelf | earlier(animal: Text) | recording(change: Size?) | released

// A run of days that are spent in the same way. `end` is the first day after it.
pub data Stint { activity: Activity, key first: DayNumber, end: DayNumber }

pub data Line { stint: Stint, fixes: Int?, cost: Amount }

// The worst case's charge, by what it's spent on. `before` is all that went before the deployment.
// `correction` isn't spent, and is what readings added to the battery or took off it.
pub data Budget {
  before: Int,
  upkeep: Int,
  fixes: Int,
  transmissions: Int,
  reserve: Int,
  correction: Int,
}

fn activity_on(mission: Mission, life: Life, day: DayNumber) -> Activity {
  index = life.outing_on(day) else return :shelf
  if index < mission.earlier.size { return :earlier(life.outings[index].deployment.animal) }
  if day > mission.release() { return :released }
  :recording(mission.deployment.program.change_on(date_of(day)))
}

// Every day of the battery's life before `end` is in exactly one of these.
pub fn stints(mission: Mission, end: DayNumber) -> List<Stint> {
  claim result.sum(stint => stint.end - stint.first) == max(0, end - mission.life().first_day())
  claim every i in 1..result.size { result[i].first == result[i - 1].end }

  life = mission.life()
  var found = List<Stint>(), first = life.first_day()
  for day in life.first_day()..end {
    invariant found.sum(stint => stint.end - stint.first) == first - life.first_day()
    invariant first <= day and (day < end or first == day)
    invariant found.is_empty() or found[found.size - 1].end == first

    activity = activity_on(mission, life, day)
    if day + 1 == end or activity_on(mission, life, day + 1) != activity {
      found.push(Stint { activity, first, end: day + 1 })
      first = day + 1
    }
  }

  found
}

// A mission's ledger runs to its recovery, or to its release while it's still out.
pub fn last_day(mission: Mission) -> DayNumber {
  (mission.deployment.recovered else mission.deployment.release).day_number()
}

// The readings that were taken by the end of the ledger's last day.
pub fn readings_in(mission: Mission) -> List<Reading> {
  mission.battery.readings[..mission.battery.count_read_by(last_day(mission) + 1)]
}

// All that the battery gave on the days before `end`. What a reading changes isn't given.
spec fn given_before(life: Life, end: DayNumber, case: Case) -> Int {
  claim if life.battery.latest_by(end) is none {
    result == life.battery.when_new(case) - life.charge_at(end, case)
  }

  decreases max(0, end - life.first_day())

  if end <= life.first_day() { return 0 }
  charge = life.charge_at(end - 1, case)
  given_before(life, end - 1, case) + charge - left_after(charge, life.load_on(end - 1, case))
}

// What the battery gave on each day before `end`, as a running total from its first day.
fn given(life: Life, end: DayNumber, case: Case) -> List<Int> {
  claim result.size == max(0, end - life.first_day()) + 1
  claim every i in 0..result.size { result[i] == given_before(life, life.first_day() + i, case) }

  levels = life.levels(end, case)
  var totals: List<Int> = [0]
  for i, load in life.loads(end, case) {
    charge = levels.at(life.first_day() + i)
    totals.push(totals[i] + charge - left_after(charge, load))
  }

  totals
}

// A plan is charged all that it asks for, so that a shortfall shows. A deployment that's over is
// charged only what the battery could give.
fn costs(mission: Mission, parts: [Stint], case: Case) -> List<Int> {
  (life, end) = (mission.life(), last_day(mission) + 1)
  (loads, totals) = (life.loads(end, case), given(life, end, case))
  parts.map(stint => {
    (from, to) = (stint.first - life.first_day(), stint.end - life.first_day())
    is_plan = mission.deployment.recovered is none and stint.first >= mission.start()
    if is_plan { loads[from..to].sum(load => load.demand()) } else { totals[to] - totals[from] }
  })
}

// How far the charge as `end` begins is above what the ledger's lines would have left by then,
// with the days from `plan` on charged in full.
fn gap_at(life: Life, plan: DayNumber, end: DayNumber, case: Case) -> Int {
  require life.first_day() <= plan <= end <= 100_000
  claim life.battery.when_new(case)
      - given_before(life, plan, case)
      - life.demand_between(plan, end, case)
      + result
    == life.charge_at(end, case)

  planned = life.loads(end, case)[plan - life.first_day()..]
  spent = given(life, plan, case)[plan - life.first_day()] + planned.sum(load => load.demand())
  life.levels(end, case).at(end) - (life.battery.when_new(case) - spent)
}

// What the ledger's readings changed, all together.
pub fn correction(mission: Mission, case: Case) -> Int {
  claim if readings_in(mission).is_empty() { result == 0 }

  if mission.deployment.recovered is none {
    gap_at(mission.life(), mission.start(), mission.reckoned_from(), case)
  } else {
    gap_at(mission.life(), last_day(mission) + 1, last_day(mission) + 1, case)
  }
}

pub fn lines(mission: Mission) -> List<Line> {
  parts = stints(mission, last_day(mission) + 1)
  (worst, best) = (costs(mission, parts, :worst), costs(mission, parts, :best))
  List.filled_by(parts.size, i => {
    stint = parts[i]
    fixes = if stint.activity is :recording(_) {
      some(mission.fixes_between(stint.first, stint.end))
    } else {
      none
    }

    Line { stint, fixes, cost: Amount { worst: worst[i], best: best[i] } }
  })
}

pub fn budget(mission: Mission) -> Budget {
  claim result.total()
    == mission.battery.when_new(:worst) + result.correction - mission.spare(:worst)
  claim result.reserve == mission.reserve()
  claim result.before == given_before(mission.life(), mission.start(), :worst)
  claim if mission.battery.latest_by(mission.release() + 1) is none { result.correction == 0 }

  life = mission.life()
  loads = life.loads(mission.release() + 1, :worst)
  in_field = loads[mission.start() - life.first_day()..]
  proof loads_add_up(life, in_field, mission.start(), :worst)
  proof demand_splits(life, mission.start(), mission.reckoned_from(), mission.release() + 1, :worst)
  Budget {
    before: given(life, mission.start(), :worst)[mission.start() - life.first_day()],
    upkeep: in_field.sum(load => Int(load.upkeep)),
    fixes: in_field.sum(load => Int(load.fixes)),
    transmissions: in_field.sum(load => Int(load.transmissions)),
    reserve: mission.reserve(),
    correction: gap_at(life, mission.start(), mission.reckoned_from(), :worst),
  }
}

pub fn Budget.total(self) -> Int { @before + @upkeep + @fixes + @transmissions + @reserve }

proof fn loads_add_up(life: Life, loads: [Load], first: DayNumber, case: Case) {
  require first + loads.size <= 100_000
  require every i in 0..loads.size { loads[i] == life.load_on(first + i, case) }

  claim life.demand_between(first, first + loads.size, case)
    == loads.sum(load => Int(load.upkeep))
      + loads.sum(load => Int(load.fixes))
      + loads.sum(load => Int(load.transmissions))

  if loads.size > 0 { loads_add_up(life, loads[..loads.size - 1], first, case) }
}

proof fn demand_splits(
  life: Life,
  first: DayNumber,
  middle: DayNumber,
  end: DayNumber,
  case: Case,
) {
  require first <= middle <= end
  claim life.demand_between(first, end, case)
    == life.demand_between(first, middle, case) + life.demand_between(middle, end, case)
  decreases end - middle

  if middle < end { demand_splits(life, first, middle, end - 1, case) }
}
