// The shapes in a deployment's chart. Both coordinates are percentages, from the top left.
import ./axis { Axis }
import ./book { Book, mission_agrees_with_its_battery, mission_is_true_until_the_next }
import ./days { Day }
import ./forecast { Forecast, forecast }
import ./hardware { Case }
import ./life { Levels }
import ./mission { Mission }

// `ceiling` is the charge at the top of the chart, and `step` the gap between its grid lines.
pub data Plot { axis: Axis, ceiling: Int, step: Int }

const most_points = 400

// The chart shows a stretch of the time before the deployment, and goes on until the battery is
// flat, unless that's so long after the release that it would crowd out the rest. It ends as the
// battery goes out again, since the forecast knows nothing of that.
pub fn plot_for(book: Book, mission: Mission, expected: Forecast, today: Int) -> Plot {
  claim result.axis.end <= expected.best.last_day()
  claim book.has_no_outing_after(mission, result.axis.end)

  (start, release) = (mission.start(), mission.release())
  length = max(release - start, 60)
  flat = min(expected.goes_flat.late else expected.best.last_day(), release + max(length, 365))
  wanted = mission.deployment.recovered?.day_number() else max(max(release, today), flat)
  known = min(book.next_outing_after(mission) else Int.max_value(), expected.best.last_day())
  end = min(max(wanted, start) + length / 15, known)
  first = max(mission.battery.made_on.day_number(), start - (end - start) / 4)

  // A reading can lift the charge above where it began.
  highest = mission.battery.readings
    .filter(it => first <= it.day() <= end)
    .map(it => it.charge(:best))
    .max()
  full = max(max(expected.best.at(first), highest else 0), mission.reserve())
  step = grid_step(full)
  Plot { axis: Axis { first, end }, ceiling: (full / step + 1) * step, step }
}

// On each day that a chart shows, it has the battery where it really was, in a collar or on the
// shelf. And at each midnight, both of its lines have what Batteries would give on that day.
pub proof fn chart_agrees_with_batteries(book: Book, id: Int, today: Day, day: Day, case: Case) {
  claim if book.mission(id) is some(it)
      and forecast(it, today) returns expected
      and plot_for(book, it, expected, today) returns plot
      and it.life() returns life
      and book.life_before(it.deployment.battery_id, day) is some(whole) {
    line = if case == :worst { expected.worst } else { expected.best }
    (if day < plot.axis.end {
      book.is_charged_truly(life, it.deployment.battery_id, day, case)
    }) and if day <= plot.axis.end { line.at(day) == whole.charge_at(day, case) }
  }

  mission_is_true_until_the_next(book, id, day, case)
  mission_agrees_with_its_battery(book, id, day, day, case)
}

// A round number of milliamp-hours that divides `full` into no more than six parts.
fn grid_step(full: Int) -> Int {
  var unit = 1000
  loop {
    for multiple in [1, 2, 5] {
      if full < unit * multiple * 6 { return unit * multiple }
    }

    unit *= 10
  }
}

pub fn Plot.y(self, charge: Int) -> F64 { 100.0 - F64(charge) * 100.0 / F64(@ceiling) }

fn Plot.points(self, levels: Levels) -> List<Text> {
  length = @axis.end - @axis.first
  count = min(length, most_points)
  List.filled_by(count + 1, i => {
    day = @axis.first + length * i / count
    "{@axis.at(day).to_fixed(2)},{@y(levels.at(day)).to_fixed(2)}"
  })
}

pub fn Plot.line(self, levels: Levels) -> Text { @points(levels).join(" ") }

// The part of a line that begins where it leaves another.
pub fn Plot.branch(self, levels: Levels, trunk: Levels) -> Text {
  (own, shared) = (@points(levels), @points(trunk))
  var from = 0
  while from + 1 < own.size and own[from + 1] == shared[from + 1] { from += 1 }
  own[from..].join(" ")
}

// The area between the two cases.
pub fn Plot.band(self, expected: Forecast) -> Text {
  (@points(expected.best) + @points(expected.worst).reversed()).join(" ")
}

// The day that's a fraction of the way across.
pub fn Plot.day_at(self, fraction: F64) -> Int {
  length = @axis.end - @axis.first
  @axis.first + (fraction * F64(length)).to_int_clamped(0, length - 1)
}

expect [0, 5999, 6000, 7_300_000, 31_500_000].map(grid_step)
  == [1000, 1000, 2000, 2_000_000, 10_000_000]
