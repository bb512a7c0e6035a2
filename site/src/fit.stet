// Whether a reading agrees with what its battery was expected to hold.
import time { DayNumber }
import ./drain { Charge, left_after }
import ./hardware { Case, Reading, readings_are_in_order }
import ./life { Life }

const one_mah = 1000

pub type Side = too_low | too_high

// `from` is the earlier reading that the gap is reckoned from, or none if that's the new battery.
pub data Misfit { side: Side, gap: Int, from: Reading? }

pub data Checked { reading: Reading, misfit: Misfit? }

// The charge as `day` begins, reckoned from that reading alone, or from new with no readings.
spec fn reckoned(life: Life, from: Reading?, day: DayNumber, case: Case) -> Charge {
  decreases max(0, day - life.first_day())

  if from is some(reading) and day <= reading.day() { return reading.charge(case) }
  if day <= life.first_day() { return life.battery.when_new(case) }
  left_after(reckoned(life, from, day - 1, case), life.load_on(day - 1, case))
}

// The highest of the worst cases for a midnight, or the lowest of the best.
data Bound { charge: Charge, from: Reading? }

fn is_as_tight(charge: Charge, other: Charge, case: Case) -> Bool {
  if case == :worst { charge >= other } else { charge <= other }
}

// Whether it's the bound for `day` that the first `count` readings give, with the new battery.
spec fn Bound.is_tightest(self, life: Life, count: Size, day: DayNumber, case: Case) -> Bool {
  earlier = life.battery.readings[..min(count, life.battery.readings.size)]
  @charge == reckoned(life, @from, day, case)
    and (if @from is some(reading) { earlier.has(reading) })
    and is_as_tight(@charge, reckoned(life, none, day, case), case)
    and every reading in earlier {
      is_as_tight(@charge, reckoned(life, reading, day, case), case)
    }
}

// The bound for each reading's midnight. More charge never leaves less, so a reckoning that has
// fallen behind another stays behind, and only the leader has to be followed.
fn bounds(life: Life, case: Case) -> List<Bound> {
  claim result.size == life.battery.readings.size
  claim every i, reading in life.battery.readings {
    result[i].is_tightest(life, i, reading.day(), case)
  }

  proof readings_are_in_order(life.battery)
  latest = life.battery.readings.last() else return []
  (first, loads) = (life.first_day(), life.loads(latest.day(), case))
  var found = List<Bound>(), reached = first
  var bound = Bound { charge: life.battery.when_new(case), from: none }
  for i, reading in life.battery.readings {
    invariant found.size == i
    invariant reached == if i == 0 { first } else { life.battery.readings[i - 1].day() }
    invariant bound.is_tightest(life, i, reached, case)

    prove every earlier in life.battery.readings[..i] { earlier.day() <= reached }
    for day in reached..reading.day() {
      invariant bound.is_tightest(life, i, day, case)

      bound.charge = left_after(bound.charge, loads[day - first])
    }

    found.push(bound)
    reached = reading.day()
    if is_as_tight(reading.charge(case), bound.charge, case) {
      bound = Bound { charge: reading.charge(case), from: reading }
    }
  }

  found
}

// How far a reading is below the worst case, or above the best, as reckoned from one place.
spec fn gap_from(life: Life, from: Reading?, reading: Reading, side: Side) -> Int {
  match side {
    :too_low => reckoned(life, from, reading.day(), :worst) - reading.high * 1000
    :too_high => reading.low * 1000 - reckoned(life, from, reading.day(), :best)
  }
}

// Whether it's marked just if it's out by 1 mAh or more, and then with the widest gap.
pub spec fn Checked.is_true_of(self, life: Life) -> Bool {
  widest = @misfit?.gap else 999
  (if @misfit is some(it) {
    it.gap >= 1000
      and it.gap == gap_from(life, it.from, @reading, it.side)
      and if it.from is some(earlier) {
        life.battery.readings.has(earlier) and earlier.day() < @reading.day()
      }
  })
    and every side: Side {
      gap_from(life, none, @reading, side) <= widest and every earlier in life.battery.readings {
        if earlier.day() < @reading.day() { gap_from(life, earlier, @reading, side) <= widest }
      }
    }
}

// Earlier readings that contradict each other can leave one both too low and too high.
fn misfit(reading: Reading, worst: Bound, best: Bound) -> Misfit? {
  (below, above) = (worst.charge - reading.charge(:best), reading.charge(:worst) - best.charge)
  if max(below, above) < one_mah { return none }
  if below >= above {
    Misfit { side: :too_low, gap: below, from: worst.from }
  } else {
    Misfit { side: :too_high, gap: above, from: best.from }
  }
}

proof fn misfit_is_true(life: Life, i: Size, worst: Bound, best: Bound) {
  require i < life.battery.readings.size

  spec reading = life.battery.readings[i]

  require worst.is_tightest(life, i, reading.day(), :worst),
    best.is_tightest(life, i, reading.day(), :best)

  claim Checked { reading, misfit: misfit(reading, worst, best) }.is_true_of(life)

  readings_are_in_order(life.battery)
}

pub fn checked(life: Life) -> List<Checked> {
  claim result.size == life.battery.readings.size
  claim every i, it in result {
    it.reading == life.battery.readings[i] and it.is_true_of(life)
  }

  (readings, worst, best) = (life.battery.readings[..], bounds(life, :worst), bounds(life, :best))
  prove every i, reading in readings {
    Checked { reading, misfit: misfit(reading, worst[i], best[i]) }.is_true_of(life)
  } by {
    misfit_is_true(life, i, worst[i], best[i])
  }

  List.filled_by(readings.size, i => Checked {
    reading: readings[i],
    misfit: misfit(readings[i], worst[i], best[i]),
  })
}
