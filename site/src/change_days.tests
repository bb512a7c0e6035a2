import ./examples { date, day, span }

const limits = Limits { earliest: day("2027-02-09"), latest: day("2027-07-01") }

test "typed days are read if they're within the limits, and the book takes just those" {
  outside = Mistake.outside_deployment(limits)
  (first, last, mistake) = each(
    ("2027-02-08", "", some(outside)),
    ("2027-02-09", "", none),
    ("2027-02-09", "2027-02-09", none),
    ("2027-07-01", "2099-12-31", none),
    ("2027-07-02", "2027-07-01", outside),
    ("2027-05-01", "2027-04-30", :ends_before_it_begins),
  )

  typed = TypedDays { first_day: date(first), last_day: last }
  days = if last == "" { span(first) } else { span(first, last) }
  expect typed.mistake(limits) == mistake and limits.allow(days) == (mistake is none)
  expect typed.span(limits) == if mistake is none { some(days) } else { none }
}

test "a mistyped year is a mistake, and is named after any in the first day" {
  (last, mistake) = each(
    ("0027-05-10", Mistake.ends_before_it_begins),
    ("2100-01-01", :ends_too_late),
    ("20277-05-10", :ends_too_late),
  )

  expect TypedDays { first_day: date("2027-05-01"), last_day: last }.mistake(limits) == mistake
  expect TypedDays { first_day: none, last_day: last }.mistake(limits)
    == :outside_deployment(limits)
}
