// A run of days laid out from left to right, with a position on it given as a percentage.
import time { Date }
import ./days { date_of }

pub data Axis { first: Int, end: Int } where first < end

// Where `day` begins. A day that's off the axis is put at its nearer end.
pub fn Axis.at(self, day: Int) -> F64 {
  F64(day.clamp(@first, @end) - @first) * 100.0 / F64(@end - @first)
}

pub fn Axis.width(self, first: Int, end: Int) -> F64 { max(0.0, @at(end) - @at(first)) }

pub fn Axis.shows(self, day: Int) -> Bool { @first <= day < @end }

// The first days of evenly spaced months, of which there are no more than about `most`.
pub fn Axis.ticks(self, most: Int) -> List<Date> {
  months = date_of(@first).year_month().through(date_of(@end - 1).year_month())
  step = [1, 2, 3, 6, 12, 24, 60, 120].first_where(it => months.size <= it * most) else 240
  months
    .filter(it => (it.year * 12 + it.month - 1) % step == 0)
    .map(it => it.first_day())
    .filter(it => @shows(it.day_number()))
}

test "days are placed in proportion, and ticks fall on round months" {
  // This runs for 1,000 days from 1 March 2026.
  axis = Axis { first: 20_513, end: 21_513 }
  expect [0, 20_513, 20_763, 99_999].map(day => axis.at(day)) == [0.0, 0.0, 25.0, 100.0]
  expect axis.ticks(4).map(it => "{it}") == ["2027-01-01", "2028-01-01"]
}
