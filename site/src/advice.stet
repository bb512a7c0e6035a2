// Answers "can we record more often and still get the collar back?", and finds what would last.
import ./days { Day, date_of }
import ./forecast { day_that_keeps_the_reserve_is_safe, forecast, safe_days_keep_the_reserve }
import ./life { charge_never_rises }
import ./mission { Mission }
import ./pace { at_pace, in_batches_of, is_gentler, no_quicker_than, rungs }
import ./program { Change }
import ./schedule { Schedule, max_batch }

pub type Remedy = bigger_batches | trim_bursts | slow_down | both | speed_up

pub data Offer { key remedy: Remedy, schedule: Schedule }

// A change that has already begun is a fact, which the book records whatever it costs. One that's
// still to come has to last, or at least leave the collar no worse off than it is. That takes two
// measures, since a seasonal schedule can cost less in all and yet run the battery down sooner.
pub fn allows(mission: Mission, change: Change, today: Day) -> Bool {
  spec changed = mission.changed(change)
  spec is_to_come = change.first_day.day_number() > today and mission.deployment.recovered is none
  claim if is_to_come and result and mission.lasts() { changed.lasts() }
  claim if is_to_come and not changed.lasts() {
    result
      == (forecast(changed, today).last_safe_day() >= forecast(mission, today).last_safe_day()
        and changed.spare(:worst) >= mission.spare(:worst))
  }

  claim if not is_to_come or changed.lasts() { result }

  if change.first_day.day_number() <= today or mission.deployment.recovered is not none {
    return true
  }

  after = mission.changed(change)
  if after.lasts() { return true }
  after.spare(:worst) >= mission.spare(:worst)
    and forecast(after, today).last_safe_day() >= forecast(mission, today).last_safe_day()
}

// Whatever is planned, a day up to the release that would have ended with the whole reserve still
// does.
pub proof fn allowed_change_loses_no_safe_day(
  mission: Mission,
  change: Change,
  today: Day,
  day: Day,
) {
  require change.first_day.day_number() > today, mission.deployment.recovered is none
  require allows(mission, change, today)
  require mission.start() <= day <= mission.release()
  require mission.life().charge_at(day + 1, :worst) > mission.reserve()

  spec changed = mission.changed(change)
  claim changed.life().charge_at(day + 1, :worst) > mission.reserve()

  if changed.lasts() {
    charge_never_rises(changed.life(), day + 1, mission.release() + 1, :worst)
  } else {
    day_that_keeps_the_reserve_is_safe(mission, today, day)
    safe_days_keep_the_reserve(changed, today, day)
  }
}

// The mission as it would be with another schedule on the days of a request.
fn trying(mission: Mission, request: Change, schedule: Schedule) -> Mission {
  mission.changed(Change { ..request, schedule })
}

// Of the candidates that last, this is the first of those that take the most fixes.
fn best_of(mission: Mission, request: Change, candidates: [Schedule]) -> Schedule? {
  claim if result is some(best) {
    candidates.has(best) and trying(mission, request, best).lasts()
  }

  claim every other in candidates {
    if trying(mission, request, other).lasts() {
      result is some(best)
        and trying(mission, request, best).planned_fixes()
          >= trying(mission, request, other).planned_fixes()
    }
  }

  candidates
    .filter(candidate => trying(mission, request, candidate).lasts())
    .min_by(candidate => -trying(mission, request, candidate).planned_fixes())
}

fn candidates(base: Schedule, remedy: Remedy) -> List<Schedule> {
  match remedy {
    :bigger_batches =>
      List.filled_by(max_batch - base.batch, i => in_batches_of(base, base.batch + i + 1))
    :trim_bursts => rungs.map(rung => no_quicker_than(base, rung))
    :slow_down => List.filled_by(rungs.size, i => at_pace(base, -i))
    :both => List.filled_by(rungs.size, i => at_pace(in_batches_of(base, max_batch), -i))
    :speed_up => List.filled_by(rungs.size, i => at_pace(base, i))
  }
}

fn gentler_offer(mission: Mission, request: Change, remedy: Remedy) -> Offer? {
  claim if result is some(offer) { is_sound(mission, request, offer) }
  claim if result is none { is_hopeless(mission, request, remedy) }

  gentler = candidates(request.schedule, remedy).filter(it => is_gentler(it, request.schedule))
  Offer { remedy, schedule: try best_of(mission, request, gentler) }
}

spec fn is_sound(mission: Mission, request: Change, offer: Offer) -> Bool {
  trying(mission, request, offer.schedule).lasts() and is_gentler(offer.schedule, request.schedule)
}

spec fn is_hopeless(mission: Mission, request: Change, remedy: Remedy) -> Bool {
  every schedule in candidates(request.schedule, remedy) {
    not is_sound(mission, request, Offer { remedy, schedule })
  }
}

// The plan that offers are measured against has the request in it only if that's being tried.
fn plan_for(mission: Mission, request: Change, is_trial: Bool) -> Mission {
  if is_trial { mission.changed(request) } else { mission }
}

spec fn fixes_on(mission: Mission, day: Day) -> Int {
  mission.deployment.program.duty_on(date_of(day)).fixes
}

// Versions of the requested schedule that last, and that take no more fixes on any day.
pub fn gentler_offers(mission: Mission, request: Change, is_trial: Bool = false) -> List<Offer> {
  spec plan = plan_for(mission, request, is_trial)
  claim every offer in result {
    every day in mission.start()..=mission.release() {
      fixes_on(trying(mission, request, offer.schedule), day) <= fixes_on(plan, day)
    }
  }

  claim every offer in result {
    if offer.remedy == :bigger_batches {
      every day in mission.start()..=mission.release() {
        fixes_on(trying(mission, request, offer.schedule), day) == fixes_on(plan, day)
      }
    }
  }

  claim every offer in result { is_sound(mission, request, offer) }
  claim if result.is_empty() { is_hopeless(mission, request, :slow_down) }

  var offers = List<Offer>()
  for remedy in [Remedy.bigger_batches, :trim_bursts, :slow_down, :both] {
    // There's no call to give up fixes as well, if bigger batches are enough or aren't possible.
    needs_both =
      request.schedule.batch < max_batch and not offers.any(it => it.remedy == :bigger_batches)
    if remedy == :both and not needs_both { continue }
    if gentler_offer(mission, request, remedy) is some(offer) { offers.push(offer) }
  }

  offers
}

// The busiest pace of the requested schedule that lasts, if it takes more fixes than the request.
pub fn busier_offer(mission: Mission, request: Change) -> Offer? {
  claim if result is some(offer) { trying(mission, request, offer.schedule).lasts() }

  schedule = try best_of(mission, request, candidates(request.schedule, :speed_up))
  is_busier =
    trying(mission, request, schedule).planned_fixes() > mission.changed(request).planned_fixes()
  if is_busier { Offer { remedy: :speed_up, schedule } } else { none }
}
