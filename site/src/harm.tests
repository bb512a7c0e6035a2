import ./examples { day, from_may, steady, wolf_until }
import ./schedule { Schedule }

test "extra positions that would need the reserve can't be planned, but can be recorded afterward" {
  expect not may_record(wolf_until("2026-09-07"), from_may(steady(30)), day("2026-04-30"))
  expect may_record(wolf_until("2026-09-07"), from_may(steady(30)), day("2026-05-01"))
}

test "a collar that won't last can still be slowed down" {
  expect may_record(wolf_until("2028-12-31"), from_may(steady(120)), day("2026-04-30"))
  expect not may_record(wolf_until("2028-12-31"), from_may(steady(40)), day("2026-04-30"))
}

test "a change that leaves a collar just as badly off is no worse" {
  same_cost = Schedule { ..steady(60), name: "Hourly again" }
  expect may_record(wolf_until("2028-12-31"), from_may(same_cost), day("2026-04-30"))
}
