import ./examples { date, day, steady, wolf_until }
import ./schedule { Period }
import ./season { all_year }

// On 1 May, the wolf's collar has 4,740 mAh to spend at worst. A day costs 6 mAh, and a fix 0.5
// and its share of 2.
fn from_may(schedule: Schedule) -> Change { Change { first_day: date("2026-05-01"), schedule } }

fn outline(offer: Offer) -> (Remedy, List<Int>, Int) {
  (offer.remedy, offer.schedule.periods.map(period => Int(period.interval)), offer.schedule.batch)
}

test "a collar that falls short is offered the busiest schedules that last" {
  // The 200 days to 16 November can have 23.7 mAh each. Batches of 8 cost 24, and of 9 cost 23.3.
  offers = gentler_offers(wolf_until("2026-11-16"), from_may(steady(60)))
  expect offers.map(outline)
    == [(:bigger_batches, [60], 9), (:trim_bursts, [90], 4), (:slow_down, [90], 4)]
}

test "a burst can be trimmed without touching the rest" {
  // The 130 days can have 30 fixes each. There are 12, and the burst adds 17 if it's every 20
  // minutes, or 23 if it's every 15.
  burst = Period { season: all_year, from: 0, to: 400, interval: 5 }
  request = from_may(Schedule { ..steady(120), periods: steady(120).periods + [burst] })
  expect gentler_offers(wolf_until("2026-09-07"), request)
    .map(outline)
    .has((:trim_bursts, [120, 20], 4))
}

test "when no single remedy lasts, both are tried together" {
  // The 700 days can have 6.77 mAh each, and one fix with a quarter of a transmission makes 7.
  expect gentler_offers(wolf_until("2028-03-30"), from_may(steady(60))).map(outline)
    == [(:both, [1440], 24)]
}

test "nothing is offered if standing by is already too much" {
  expect gentler_offers(wolf_until("2028-12-31"), from_may(steady(60))).is_empty()
}

test "a collar with charge to spare is offered the busiest pace that lasts" {
  // The 61 days can have 71 fixes each, and every 20 minutes would be 72.
  expect busier_offer(wolf_until("2026-06-30"), from_may(steady(60))).map(outline)
    == (:speed_up, [30], 4)
  expect busier_offer(wolf_until("2026-09-07"), from_may(steady(60))) is none
}

test "extra positions that would need the reserve can't be planned, but can be recorded afterward" {
  expect not allows(wolf_until("2026-09-07"), from_may(steady(30)), day("2026-04-30"))
  expect allows(wolf_until("2026-09-07"), from_may(steady(30)), day("2026-05-01"))
}

test "a collar that won't last can still be slowed down" {
  expect allows(wolf_until("2028-12-31"), from_may(steady(120)), day("2026-04-30"))
  expect not allows(wolf_until("2028-12-31"), from_may(steady(40)), day("2026-04-30"))
}

test "a change that leaves a collar just as badly off is no worse" {
  same_cost = Schedule { ..steady(60), name: "Hourly again" }
  expect allows(wolf_until("2028-12-31"), from_may(same_cost), day("2026-04-30"))
}
