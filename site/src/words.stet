// How figures and refusals are put into words.
import locale
import ./book { LeftBehind, Refusal }
import ./change_days { Mistake, Span }
import ./days { date_of }
import ./fit { Misfit }
import ./forecast { Window }
import ./hardware { Battery, Reading }
import ./harm { Harm }
import ./ledger { Activity }
import ./life { Amount }
import ./mission { Mission }
import ./schedule { Period, Schedule, minutes_in_day }
import ./season { MonthDay, all_year }
import ./trial { Overridden }

pub fn day(number: Int) -> Text { locale.date(date_of(number)) }

pub fn days(count: Int) -> Text { count.with_noun("day", "days") }

pub const takes_date = "Enter a date from 1990 to 2099."

pub fn span(of: Span) -> Text {
  first = day(of.first_day.day_number())
  if of.last_day is some(last) { "{first} to {day(last.day_number())}" } else { "From {first}" }
}

// This stands by itself, and leaves no doubt about whether there's a last day.
pub fn span_in_full(of: Span) -> Text {
  if of.last_day is none { "{span(of)}, with no last day" } else { "From {span(of)}" }
}

pub fn mistake(found: Mistake) -> Text {
  match found {
    :outside_deployment(limits) =>
      "The first day has to be from {day(limits.earliest)} to {day(limits.latest)}."
    :ends_before_it_begins => "The last day is before the first."
    :ends_too_late => takes_date
  }
}

// Charge is shown to the nearest milliamp-hour.
pub fn mah(charge: Int) -> Text {
  whole = (charge.abs() + 500) / 1000
  if charge < 0 and whole > 0 { "−{whole.with_commas()}" } else { whole.with_commas() }
}

pub fn signed_mah(charge: Int) -> Text {
  if charge >= 500 { "+{mah(charge)}" } else { mah(charge) }
}

pub fn mah_range(left: Amount) -> Text { "{mah(left.worst)} to {mah(left.best)} mAh" }

pub fn figures(of: Reading) -> Text { "{of.low.with_commas()} to {of.high.with_commas()} mAh" }

pub fn reading(of: Reading) -> Text { "{figures(of)} for {day(of.day())}" }

pub fn gap(of: Misfit) -> Text {
  "{mah(of.gap)} mAh too {if of.side == :too_low { "low" } else { "high" }}"
}

pub fn misfit(of: Misfit) -> Text {
  "{gap(of)}, reckoned from {of.from.map(it => day(it.day())) else "new"}"
}

pub fn range<N: Decimal>(low: N, high: N) -> Text {
  (from, to) = (locale.number(low), locale.number(high))
  if low == high { from } else { "{from}–{to}" }
}

pub fn percent_of_rating(charge: Int, battery: Battery) -> Int { charge / (battery.rated * 10) }

pub fn percent_range(left: Amount, battery: Battery) -> Text {
  "{percent_of_rating(left.worst, battery)}–{percent_of_rating(left.best, battery)}%"
}

// A forecast has no date for what's more than five years after the release.
pub fn far_off(number: Int?) -> Text { number.map(day) else "Over 5 years on" }

pub fn last_safe_day(number: Int, start: Int, runs_out: Window) -> Text {
  if number < start { return "None" }
  if runs_out.early is none { "{day(number)} or later" } else { day(number) }
}

pub fn margin(last_safe: Int, release: Int) -> Text {
  if last_safe == release { return "On the release day" }
  "{days((last_safe - release).abs())} {if last_safe < release { "before" } else { "after" }} release"
}

pub fn from_today(number: Int, today: Int) -> Text {
  match number - today {
    0 => "today"
    1 => "tomorrow"
    -1 => "yesterday"
    else => if number > today { "in {days(number - today)}" } else { "{days(today - number)} ago" }
  }
}

pub fn interval(minutes: Int) -> Text {
  if minutes >= 60 and minutes % 60 == 0 { "{minutes / 60} h" } else { "{minutes} min" }
}

pub fn clock(minute: Int) -> Text { "{(minute / 60).zero_pad(2)}:{(minute % 60).zero_pad(2)}" }

fn month_day(date: MonthDay) -> Text { "{locale.month_name(date.month, short: true)} {date.day}" }

pub fn period(of: Period) -> Text {
  dates = if of.season == all_year {
    "All year"
  } else {
    "{month_day(of.season.first)} to {month_day(of.season.last)}"
  }

  if of.from == of.to { return "{dates}, once at {clock(of.from)}" }
  is_all_day = of.from == 0 and of.to == minutes_in_day - 1
  hours = if is_all_day { "all day" } else { "{clock(of.from)} to {clock(of.to)}" }
  "{dates}, {hours}, every {interval(of.interval)}"
}

// A schedule's quickest and slowest intervals.
pub fn rhythm(of: Schedule) -> Text {
  intervals = of.periods.map(it => Int(it.interval))
  (some(quickest), some(slowest)) = (intervals.min(), intervals.max()) else return "No fixes"
  if quickest == slowest { return "Every {interval(quickest)}" }
  "Every {interval(quickest)} to {interval(slowest)}"
}

pub fn difference(fixes: Int) -> Text {
  if fixes == 0 { return "The same number of positions" }
  noun = if fixes.abs() == 1 { "position" } else { "positions" }
  "{fixes.abs().with_commas()} {if fixes > 0 { "more" } else { "fewer" }} {noun}"
}

pub fn overriding(other: Overridden) -> Text {
  "It overrides {other.schedule.name} from {day(other.first_day)}."
}

// `now` and `then` name the two sides of the edit.
pub fn warning(harm: Harm, now: Str = "with the change", then: Str = "without it") -> Text {
  Harm { start, before, after } = harm
  figures = if before.last_safe_day == after.last_safe_day {
    "In the worst case, it has {mah(before.spare)} mAh to spare {now}, and {mah(after.spare)} mAh {then}."
  } else {
    kept = last_safe_day(before.last_safe_day, start, before.runs_out)
    edited = last_safe_day(after.last_safe_day, start, after.runs_out)
    "Its last safe day is {kept} {now}, and {edited} {then}."
  }

  "This collar may then die before its release. {figures}"
}

pub fn left_behind(left: LeftBehind) -> Text {
  count = left.readings.size
  "Battery {left.serial} keeps {count.with_noun("reading", "readings")} from this deployment's days. {if count == 1 { "It will" } else { "They'll" }} no longer count for this collar."
}

pub fn activity(doing: Activity, mission: Mission) -> Text {
  program = mission.deployment.program
  match doing {
    :shelf => "On the shelf"
    :earlier(animal) => "Earlier use: {animal}"
    :recording(some(index)) => program.changes[index].schedule.name
    :recording(none) => program.opening.name
    :released => "After release"
  }
}

pub fn refusal(reason: Refusal) -> Text {
  match reason {
    :gone => "That's no longer in the book. It may have been deleted in another tab."
    :changed_meanwhile =>
      "That was changed in another tab while this form was open. Cancel, and open it again."
    :name_taken => "The book already has one by that name."
    :in_use(animal) => "It can't be deleted, since {animal}'s deployment depends on it."
    :collar_is_out(animal) => "That collar is with {animal} on some of those days."
    :battery_is_out(animal) => "That battery is with {animal} on some of those days."
    :battery_made_later(made_on) => "That battery wasn't made until {locale.date(made_on)}."
    :battery_used_earlier(start) => "This battery had already gone out on {locale.date(start)}."
    :reading_after_today => "A reading can't be for a day after today."
    :reading_above_rating(rated) =>
      "The high figure is above the battery's rating of {rated.with_commas()} mAh."
    :battery_read_earlier(first) => "This battery already has a reading for {day(first.day())}."
    :battery_read_higher(highest) =>
      "That rating is below this battery's reading of {reading(highest)}."
    :before_start => "That's before the collar went on."
    :days_out_of_range => "Those days are outside what this deployment allows."
    :would_need_reserve => "That change could need the beacon's reserve."
    :needs_a_yes(harm) => warning(harm)
    :leaves_readings(left) => left_behind(left)
  }
}

expect [0, 499, 500, 1_234_567, -400, -1500].map(mah) == ["0", "0", "1", "1,235", "0", "−2"]

expect [499, 500, -499, -500].map(signed_mah) == ["0", "+1", "0", "−1"]

expect [9, 10, 12].map(it => margin(it, 10))
  == ["1 day before release", "On the release day", "2 days after release"]
