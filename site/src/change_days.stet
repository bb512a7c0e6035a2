// A change's first and last day: the limits on them, and how they're read from a form.
import time { Date }
import ./days { BookDate, Day }

// With no `last_day`, the days run on.
pub data Span { first_day: BookDate, last_day: BookDate? = none }

// The earliest and the latest that a deployment lets a change begin.
pub data Limits { earliest: Day, latest: Day }

pub type Mistake = outside_deployment(Limits) | ends_before_it_begins | ends_too_late

// A change that runs on is judged as if it ended on its first day.
fn Limits.mistake_in(self, first: Int, last: Int) -> Mistake? {
  if not (@earliest <= first <= @latest) { return :outside_deployment(self) }
  if last < first { return :ends_before_it_begins }
  if Day.of(last) is none { :ends_too_late } else { none }
}

pub fn Limits.allow(self, span: Span) -> Bool {
  @mistake_in(span.first_day.day_number(), (span.last_day else span.first_day).day_number()) is none
}

// The days as a form holds them. `last_day` is its field's text, since a field that's tied to a
// date takes a mistyped year for a blank.
pub data TypedDays { first_day: BookDate?, last_day: Text }

pub fn as_typed(day: BookDate?) -> Text { day.map(date => "{date}") else "" }

pub fn TypedDays.mistake(self, limits: Limits) -> Mistake? {
  first = @first_day?.day_number() else return :outside_deployment(limits)
  if @last_day == "" { return limits.mistake_in(first, first) }

  // The field lets a year run to six digits, and then its text isn't read as a date at all.
  limits.mistake_in(first, Date.parse(@last_day)?.day_number() else Int.max_value())
}

pub fn TypedDays.span(self, limits: Limits) -> Span? {
  if @mistake(limits) is not none { return none }
  Span { first_day: try @first_day, last_day: Date.parse(@last_day) }
}
