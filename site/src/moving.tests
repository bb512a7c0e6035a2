import ./examples { between, day, span }
import ./plans { Close, CloseDays }
import ./program { Change }
import ./visits { bear_book, burst, calving, den, hourly, slow }

fn bear_with_changes(release: Str, changes: List<Change>) -> Mission {
  bear_book(release, hourly, changes).mission(3) else panic("the bear is in the book")
}

fn verdict_on(today: Str, to: Span, release: Str = "2027-07-01") -> Verdict {
  weigh(bear_with_changes(release, [calving]), 0, to, day(today))
}

test "a burst can't be stretched into the reserve, up to its own last day" {
  today = each("2027-03-01", "2027-05-01", "2027-05-05", "2027-05-10")
  expect verdict_on(today, span("2027-05-01", "2027-05-14")) == :harmless
  expect verdict_on(today, span("2027-05-01", "2027-05-15")) == :refused
  expect verdict_on(today, span("2027-05-01")) == :refused
}

test "correcting a burst's first day doesn't let its last be stretched" {
  first = each("2027-04-30", "2027-05-02", "2027-05-06")
  expect verdict_on("2027-05-05", span(first, "2027-05-31")) == :refused
}

test "days that have begun are a record, which only needs a yes" {
  expect verdict_on("2027-04-19", span("2027-04-20", "2027-05-10")) == :refused
  expect verdict_on("2027-04-20", span("2027-04-20", "2027-05-10")) is :needs_a_yes(_)
  expect verdict_on("2027-05-11", span("2027-05-01", "2027-05-31")) is :needs_a_yes(_)
}

test "a change that covers no day, as a backup may have, gains one run of days" {
  mission = bear_with_changes("2027-07-01", [between("2027-05-20", "2027-05-10", burst)])
  to = span("2027-05-01", "2027-05-31")
  expect weigh(mission, 0, to, day("2027-04-30")) == :refused
  expect weigh(mission, 0, to, day("2027-05-05")) is :needs_a_yes(_)
}

test "a first day that's hidden under another change doesn't make a plan into a record" {
  mission = bear_with_changes("2027-07-01", [calving, between("2027-04-01", "2027-04-02", slow)])
  to = span("2027-04-01", "2027-05-10")
  expect weigh(mission, 0, to, day("2027-04-02")) == :refused
  expect weigh(mission, 0, to, day("2027-04-03")) is :needs_a_yes(_)
}

test "a collar that's at risk can have its burst moved, if it's no worse off" {
  (today, release) = ("2027-03-01", "2027-08-01")
  expect verdict_on(today, span("2027-05-08", "2027-05-17"), release: release) == :harmless
  expect verdict_on(today, span("2027-05-01", "2027-05-09"), release: release) == :harmless
  expect verdict_on(today, span("2027-05-08", "2027-05-18"), release: release) == :refused

  // It has as much to spare with the burst in late July, but runs out sooner with it in May.
  late = bear_with_changes(release, [between("2027-07-21", "2027-07-30", burst)])
  expect weigh(late, 0, span("2027-05-01", "2027-05-10"), day(today)) == :refused
}

test "cutting short a den that the collar needs takes a yes, even if it gains other days" {
  mission = bear_with_changes("2028-02-01", [between("2027-06-01", "2028-01-20", den)])
  today = day(each("2027-03-01", "2027-08-01"))
  for to in [span("2027-06-01", "2027-08-31"), span("2027-09-01")] {
    expect weigh(mission, 0, to, today) is :needs_a_yes(_)
  }
}

test "only another schedule, on a day that the collar has been out, corrects the record" {
  (mission, today) = (bear_with_changes("2027-07-01", [calving]), day("2027-05-05"))
  expect not corrects_record(mission, 0, span("2027-05-01", "2027-05-05"), today)
  expect corrects_record(mission, 0, span("2027-05-01", "2027-05-04"), today)

  same = bear_with_changes("2027-07-01", [Change { ..calving, schedule: hourly }])
  expect not corrects_record(same, 0, span("2027-04-01"), today)

  var back = copy mission
  back.deployment.recovered = date_of(day("2027-05-03"))
  expect not corrects_record(back, 0, span("2027-05-01", "2027-05-03"), today)
  expect corrects_record(back, 0, span("2027-05-01", "2027-05-02"), today)
}

test "the days that a move plans are those that a walk through the calendar finds" (
  from: CloseDays,
  to: CloseDays,
  over: CloseDays?,
  elapsed: Close,
) {
  start = day("2027-02-09")
  (change, today) = (calving.moved(from.after(start)), start + elapsed)
  var changes = [change].list()
  if over is some(it) {
    changes.push(Change { ..calving, schedule: slow }.moved(it.after(start)))
  }

  mission = bear_with_changes("2027-07-01", changes)
  is_correction = corrects_record(mission, 0, to.after(start), today)
  unplanned = change.moved(unplanned_days(mission, 0, to.after(start), today))

  var gained_since: Int? = none
  for number in start..start + 20 {
    date = date_of(number)
    is_covered = change.moved(to.after(start)).covers(date)
    gained_since = if is_covered and not change.covers(date) {
      gained_since else number
    } else {
      none
    }

    is_planned = gained_since is some(first) and not (is_correction and first <= today)
    expect unplanned.covers(date) == (is_covered and not is_planned)
  }
}
