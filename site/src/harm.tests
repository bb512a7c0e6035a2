import ./examples { between, day, from_may, span, steady, wolf_until }
import ./schedule { Schedule }
import ./visits { bear_book, burst, hourly }

test "extra positions that would need the reserve can't be planned, but can be recorded afterward" {
  expect not may_record(wolf_until("2026-09-07"), from_may(steady(30)), day("2026-04-30"))
  expect may_record(wolf_until("2026-09-07"), from_may(steady(30)), day("2026-05-01"))
}

test "a collar that won't last can still be slowed down" {
  expect may_record(wolf_until("2028-12-31"), from_may(steady(120)), day("2026-04-30"))
  expect not may_record(wolf_until("2028-12-31"), from_may(steady(40)), day("2026-04-30"))
}

test "a change that leaves a collar just as badly off is no worse" {
  same_cost = Schedule { ..steady(60), name: "Hourly again" }
  expect may_record(wolf_until("2028-12-31"), from_may(same_cost), day("2026-04-30"))
}

test "the figures of a harm are the same, whichever measure shows it" {
  // The burst takes 720 mAh. In late July it leaves as much to spare as in May, but more safe days.
  (today, release) = (day("2027-03-01"), "2027-08-01")
  (first, last, spare, safe) = each(
    ("2027-05-01", "2027-05-10", -600_000, "2027-07-11"),
    ("2027-05-01", "2027-05-11", -672_000, "2027-07-09"),
  )

  late = bear_book(release, hourly, [between("2027-07-21", "2027-07-30", burst)]).mission(3)
    else panic("the bear is in the book")
  found = harm_between(late, late.moved(0, span(first, last)), today) else panic("it does harm")
  expect (found.before.spare, found.before.last_safe_day) == (-600_000, day("2027-07-24"))
  expect (found.after.spare, found.after.last_safe_day) == (spare, day(safe))
}
