import ./examples { from_may, steady, wolf_until }
import ./plans { Kind, Rating, Spell, Spells, drawn_mission, schedule_of, start }
import ./schedule { Period }
import ./season { all_year }

fn outline(offer: Offer) -> (Remedy, List<Int>, Int) {
  schedule = offer.change.schedule
  (offer.remedy, schedule.periods.map(period => Int(period.interval)), schedule.batch)
}

test "a collar that falls short is offered the busiest schedules that last" {
  // The 200 days to 16 November can have 23.7 mAh each. Batches of 8 cost 24, and of 9 cost 23.3.
  offers = gentler_offers(wolf_until("2026-11-16"), from_may(steady(60)))
  expect offers.map(outline)
    == [(:bigger_batches, [60], 9), (:trim_bursts, [90], 4), (:slow_down, [90], 4)]
}

test "a burst can be trimmed without touching the rest" {
  // The 130 days can have 30 fixes each. There are 12, and the burst adds 17 if it's every 20
  // minutes, or 23 if it's every 15.
  burst = Period { season: all_year, from: 0, to: 400, interval: 5 }
  request = from_may(Schedule { ..steady(120), periods: steady(120).periods + [burst] })
  expect gentler_offers(wolf_until("2026-09-07"), request, is_trial: true)
    .map(outline)
    .has((:trim_bursts, [120, 20], 4))
}

test "when no single remedy lasts, both are tried together" {
  // The 700 days can have 6.77 mAh each, and one fix with a quarter of a transmission makes 7.
  expect gentler_offers(wolf_until("2028-03-30"), from_may(steady(60))).map(outline)
    == [(:both, [1440], 24)]
}

test "nothing is offered if standing by is already too much" {
  expect gentler_offers(wolf_until("2028-12-31"), from_may(steady(60))).is_empty()
}

test "a collar with charge to spare is offered the busiest pace that lasts" {
  // The 61 days can have 71 fixes each, and every 20 minutes would be 72.
  expect busier_offer(wolf_until("2026-06-30"), from_may(steady(60))).map(outline)
    == (:speed_up, [30], 4)
  expect busier_offer(wolf_until("2026-09-07"), from_may(steady(60))) is none
}

type Shortfall = Int where 0 <= it <= 70

fn daily_fixes(mission: Mission) -> List<Int> {
  mission.deployment.program.duties(start, start + 30).map(duty => Int(duty.fixes))
}

fn takes_no_more(after: Mission, plan: Mission) -> Bool {
  (taken, planned) = (daily_fixes(after), daily_fixes(plan))
  List.filled_by(30, i => planned[i] - taken[i]).all(given_up => given_up >= 0)
}

// Every slower pace and bigger batch, held for the days asked for or until the schedule changes.
fn plain_choices(mission: Mission, request: Change) -> List<Change> {
  (base, program) = (request.schedule, mission.deployment.program)
  schedules = List.filled_by(rungs.size, steps => at_pace(base, -steps))
    + List.filled_by(max_batch, i => in_batches_of(base, max(i + 1, base.batch)))
  var choices = List<Change>()
  for schedule in schedules.filter(it => it != base) {
    choices.push(Change { ..request, schedule })
    for next in request.first_day.day_number() + 1..start + 30 {
      (eve, morning) = (date_of(next - 1), date_of(next))
      if request.covers(morning) and program.schedule_on(eve) != program.schedule_on(morning) {
        choices.push(Change { ..request, schedule, last_day: eve })
      }
    }
  }

  choices
}

test "whatever is planned, offers keep their word, and one is made if any would do" (
  opening: Kind,
  spells: Spells,
  asked: Spell,
  is_trial: Bool,
  percent: Shortfall,
) {
  set_time_limit(120s)
  roomy = drawn_mission(opening, spells, 10_000)
  present = roomy.deployment.program.schedule_on(asked.change().first_day)
  request = if is_trial { asked.change() } else { Change { ..asked.change(), schedule: present } }

  // The battery covers the reserve of 240 mAh, and falls short of the rest by a drawn share.
  needed =
    9760 - (if is_trial { roomy.changed(request) } else { roomy }).spare(:worst).ceil_div(1000)
  mission = drawn_mission(opening, spells, 240 + needed * (100 - percent) / 100)
  plan = if is_trial { mission.changed(request) } else { mission }
  expect not plan.lasts()

  offers = gentler_offers(mission, request, is_trial: is_trial)
  for offer in offers {
    after = mission.changed(offer.change)
    expect after.lasts() and takes_no_more(after, plan)
    if offer.remedy == :bigger_batches { expect daily_fixes(after) == daily_fixes(plan) }
  }

  if offers.is_empty() {
    for choice in plain_choices(mission, request) {
      expect not (mission.changed(choice).lasts() and takes_no_more(mission.changed(choice), plan))
    }
  }
}

test "with one schedule, each offer is the busiest of its kind that lasts, for all the days" (
  opening: Kind,
  rated: Rating,
) {
  mission = drawn_mission(opening, [], rated)
  request = Change { first_day: date_of(start + 1), schedule: schedule_of(opening) }
  if mission.lasts() { return }

  for offer in gentler_offers(mission, request) {
    gentler =
      candidates(request.schedule, offer.remedy).filter(it => is_gentler(it, request.schedule))
    expect offer.change
      == best_of(mission, request, gentler).map(schedule => Change { ..request, schedule })
  }
}

test "the slowest pace is tried in the biggest batches" {
  // To 30 March 2028 a day can have 6.77 mAh, which one fix only fits with a bigger batch.
  expect slowest_would_last(wolf_until("2028-03-30"), from_may(steady(1)))
  expect not slowest_would_last(wolf_until("2028-12-31"), from_may(steady(1)))
}
