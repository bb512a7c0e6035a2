// Answers "can we record more often and still get the collar back?", and finds what would last.
import time { Date }
import ./days { BookDate, Day, date_of }
import ./mission { Mission }
import ./pace {
  at_pace, in_batches_of, is_gentler, is_slowest, is_version_of, no_quicker_than, rungs,
  slowest_takes_fewest,
}
import ./program { Change, Duty, Program }
import ./remainder {
  Remainder, duty_with, fixes_before, gentler_change_lasts_too, would_last, would_last_agrees,
}
import ./schedule { Schedule, max_batch }
import ./season { slots_in_year }

part proofs/advice

pub type Remedy = bigger_batches | same_schedule | trim_bursts | slow_down | both | speed_up

pub data Offer { key remedy: Remedy, change: Change }

// The mission as it would be with another schedule on the days of a request.
fn trying(mission: Mission, request: Change, schedule: Schedule) -> Mission {
  mission.changed(Change { ..request, schedule })
}

// Of the candidates that last, this is the first of those that take the most fixes.
fn best_of(mission: Mission, request: Change, candidates: [Schedule]) -> Schedule? {
  claim if result is some(best) {
    candidates.has(best) and trying(mission, request, best).lasts()
  }

  claim every other in candidates {
    if trying(mission, request, other).lasts() {
      result is some(best)
        and trying(mission, request, best).planned_fixes()
          >= trying(mission, request, other).planned_fixes()
    }
  }

  candidates
    .filter(candidate => trying(mission, request, candidate).lasts())
    .min_by(candidate => -trying(mission, request, candidate).planned_fixes())
}

// Whether a remedy goes as far as the slowest pace, in the biggest batches.
spec fn goes_all_the_way(remedy: Remedy, base: Schedule) -> Bool {
  remedy == :both or (remedy == :slow_down and base.batch == max_batch)
}

fn candidates(base: Schedule, remedy: Remedy) -> List<Schedule> {
  claim every schedule in result { is_version_of(schedule, base) }
  claim if goes_all_the_way(remedy, base) {
    any schedule in result { is_slowest(schedule) and schedule.batch == max_batch }
  }

  claim match remedy {
    :bigger_batches => every batch in base.batch + 1..=max_batch {
      result.has(in_batches_of(base, batch))
    }
    :same_schedule => result.has(base)
    :trim_bursts => every rung in rungs { result.has(no_quicker_than(base, rung)) }
    :slow_down => every steps in 0..rungs.size { result.has(at_pace(base, -steps)) }
    :both => every steps in 0..rungs.size {
      result.has(at_pace(in_batches_of(base, max_batch), -steps))
    }
    :speed_up => every steps in 0..rungs.size { result.has(at_pace(base, steps)) }
  }

  match remedy {
    :bigger_batches =>
      List.filled_by(max_batch - base.batch, i => in_batches_of(base, base.batch + i + 1))
    :same_schedule => [base]
    :trim_bursts => rungs.map(rung => no_quicker_than(base, rung))
    :slow_down => List.filled_by(rungs.size, i => at_pace(base, -i))
    :both => List.filled_by(rungs.size, i => at_pace(in_batches_of(base, max_batch), -i))
    :speed_up => List.filled_by(rungs.size, i => at_pace(base, i))
  }
}

// Whether an offer may end early on this day, which is when the collar is set to change its
// schedule on the next, and the request would override that.
fn may_end_on(mission: Mission, request: Change, day: Day) -> Bool {
  (program, next) = (mission.deployment.program, date_of(day + 1))
  request.covers(next) and program.schedule_on(next) != program.schedule_on(date_of(day))
}

// Whether an offer may have this last day.
spec fn is_last_day_for(mission: Mission, request: Change, last_day: BookDate?) -> Bool {
  last_day == request.last_day
    or (last_day is some(last)
      and request.first_day.day_number() <= last.day_number() < mission.release()
      and may_end_on(mission, request, last.day_number()))
}

// Whether the collar is set to keep one schedule from `first_day` to the end of `last`.
spec fn is_steady(mission: Mission, first_day: BookDate, last: Day) -> Bool {
  program = mission.deployment.program
  every day in first_day.day_number()..=last {
    program.schedule_on(date_of(day)) == program.schedule_on(first_day)
  }
}

spec fn are_last_days(last_days: [BookDate?], mission: Mission, request: Change) -> Bool {
  last_days.has(request.last_day)
    and (every last_day in last_days { is_last_day_for(mission, request, last_day) })
    and (every day in request.first_day.day_number()..mission.release() {
      if may_end_on(mission, request, day) { last_days.has(date_of(day)) }
    })
    and if last_days.size > 1 {
      last_days[0] != request.last_day
        and last_days[0] is some(soonest)
        and is_steady(mission, request.first_day, soonest.day_number())
    }
}

// The last days that an offer may have, with the soonest first and the request's own at the end.
fn last_days_for(mission: Mission, request: Change) -> List<BookDate?> {
  claim result.size > 0 and result[result.size - 1] == request.last_day
  claim are_last_days(result, mission, request)

  var last_days = List<BookDate?>()
  for day in request.first_day.day_number()..mission.release() {
    invariant every past in request.first_day.day_number()..day {
      if may_end_on(mission, request, past) { last_days.has(date_of(past)) }
    }

    invariant every last_day in last_days { is_last_day_for(mission, request, last_day) }
    invariant if last_days.is_empty() {
      if request.covers(date_of(day)) { is_steady(mission, request.first_day, day) }
    } else {
      last_days[0] != request.last_day
        and last_days[0] is some(soonest)
        and is_steady(mission, request.first_day, soonest.day_number())
    }

    spec before = last_days
    if may_end_on(mission, request, day) { last_days.push(date_of(day)) }

    // These two only make the proof quicker.
    prove every past in request.first_day.day_number()..day {
      if before.has(date_of(past)) { last_days.has(date_of(past)) }
    }

    prove if may_end_on(mission, request, day) { last_days.has(date_of(day)) }
  }

  last_days.push(request.last_day)
  last_days
}

// Bigger batches promise every fix, and mustn't take the place of batches that are bigger still.
fn Remedy.may_replace(self, planned: Duty, offered: Duty) -> Bool {
  if self != :bigger_batches { return offered.fixes <= planned.fixes }
  offered.fixes == planned.fixes and offered.batch >= planned.batch
}

// An offer is recorded on top of what's `booked`, but is measured against what's `planned`, which
// also has the request in it if that's being tried.
type Question { request: Change, booked: Remainder, planned: Remainder, last_days: List<BookDate?> }
  claim @booked.first == @request.first_day.day_number() and @planned.first == @booked.first
  claim @planned.mission.release() == @booked.mission.release()
  claim are_last_days(@last_days, @booked.mission, @request)

fn plan_for(mission: Mission, request: Change, is_trial: Bool) -> Mission {
  if is_trial { mission.changed(request) } else { mission }
}

fn Question.new(mission: Mission, request: Change, is_trial: Bool) -> Question {
  first = request.first_day.day_number()
  Question {
    request,
    booked: Remainder(mission, first),
    planned: Remainder(plan_for(mission, request, is_trial), first),
    last_days: last_days_for(mission, request),
  }
}

spec fn duty_on(mission: Mission, day: Day) -> Duty {
  mission.deployment.program.duty_on(date_of(day))
}

spec fn is_sound(mission: Mission, plan: Mission, remedy: Remedy, change: Change) -> Bool {
  would_last(mission, change) and every day in change.first_day.day_number()..=mission.release() {
    remedy.may_replace(duty_on(plan, day), duty_with(mission, change, day))
  }
}

// `duties` are those that the collar would have with the change.
fn Question.accepts(self, remedy: Remedy, change: Change, duties: [Duty]) -> Bool {
  proved require @booked.has_duties_with(change, duties)
  claim result == is_sound(@booked.mission, @planned.mission, remedy, change)

  spec first = @booked.first
  for i, duty in duties {
    invariant every day in first..first + i {
      remedy.may_replace(duty_on(@planned.mission, day), duty_with(@booked.mission, change, day))
    }

    prove @planned.duties[i] == duty_on(@planned.mission, first + i)
    if not remedy.may_replace(@planned.duties[i], duty) { return false }
  }

  @booked.lasts_with(change, duties)
}

// Of the sound offers, this takes the most fixes. Of several that do, it's the first of those that
// end soonest, and so override the least.
fn Question.gentler_offer(self, remedy: Remedy) -> Offer? {
  claim if result is some(offer) { offer.remedy == remedy and @is_answered_by(offer) }
  claim @has_none_better(result, remedy)
  claim if result is none and goes_all_the_way(remedy, @request.schedule) {
    is_hopeless(@booked.mission, @planned.mission, @request)
  }

  (mission, request) = (@booked.mission, @request)
  present = mission.deployment.program.schedule_on(request.first_day)
  var best: Offer? = none, best_rank = (0, 0)
  schedules = candidates(request.schedule, remedy)
  for at, schedule in schedules {
    invariant if best is some(offer) { offer.remedy == remedy and @is_answered_by(offer) }
    invariant if best is some(offer) { best_rank == rank_of(mission, offer.change) }
    invariant every tried in schedules[..at] { @is_outdone(best, remedy, tried, @last_days.size) }

    if not is_gentler(schedule, request.schedule) { continue }
    alone = Program { opening: schedule }.duties(@booked.first, mission.release() + 1)
    for ending, last_day in @last_days {
      invariant if best is some(offer) { offer.remedy == remedy and @is_answered_by(offer) }
      invariant if best is some(offer) { best_rank == rank_of(mission, offer.change) }
      invariant @is_outdone(best, remedy, schedule, ending)
      invariant every tried in schedules[..at] { @is_outdone(best, remedy, tried, @last_days.size) }

      // That would be just what the collar is set to do.
      if schedule == present and ending == 0 and @last_days.size > 1 { continue }

      change = Change { ..request, last_day, schedule }
      duties = @booked.duties_with(change, alone)
      rank =
        (@booked.fixes_with(change, duties), -Int(last_day?.day_number() else mission.release()))
      if (best is none or rank > best_rank) and @accepts(remedy, change, duties) {
        (best, best_rank) = (Offer { remedy, change }, rank)
      }
    }
  }

  proof if best is none and goes_all_the_way(remedy, request.schedule) {
    nothing_would_do(self, remedy, schedules)
  }

  best
}

spec fn Question.is_answered_by(self, offer: Offer) -> Bool {
  offer.change.first_day == @request.first_day
    and @last_days.has(offer.change.last_day)
    and is_version_of(offer.change.schedule, @request.schedule)
    and is_gentler(offer.change.schedule, @request.schedule)
    and is_sound(@booked.mission, @planned.mission, offer.remedy, offer.change)
}

// More fixes rank higher, and then an earlier last day.
spec fn rank_of(mission: Mission, change: Change) -> (Int, Int) {
  last: Int = change.last_day?.day_number() else mission.release()
  (fixes_before(mission, change, mission.release() + 1), -last)
}

// Whether a change ends early, and up to then is just what the collar is set to do.
spec fn is_idle(mission: Mission, request: Change, change: Change) -> Bool {
  change.last_day != request.last_day
    and change.last_day is some(last)
    and change.schedule == mission.deployment.program.schedule_on(change.first_day)
    and is_steady(mission, change.first_day, last.day_number())
}

// Whether, with each of the first `count` last days, the schedule is no answer or no better a one.
spec fn Question.is_outdone(
  self,
  best: Offer?,
  remedy: Remedy,
  schedule: Schedule,
  count: Int,
) -> Bool {
  every ending in 0..min(count, @last_days.size) {
    change = Change { ..@request, last_day: @last_days[ending], schedule }
    if @is_answered_by(Offer { remedy, change })
        and not is_idle(@booked.mission, @request, change) {
      best is some(offer)
        and rank_of(@booked.mission, offer.change) >= rank_of(@booked.mission, change)
    }
  }
}

// If `best` is none, this says that the remedy has no answer at all.
spec fn Question.has_none_better(self, best: Offer?, remedy: Remedy) -> Bool {
  opaque
  every schedule in candidates(@request.schedule, remedy) {
    @is_outdone(best, remedy, schedule, @last_days.size)
  }
}

// Whether a change, with any intervals and any batches, would last and take no more fixes than the
// plan. It doesn't count if it ends early, and until then the collar is set to be as slow and as
// batched as it can be, since there'd be nothing to record.
spec fn would_do(mission: Mission, plan: Mission, request: Change, change: Change) -> Bool {
  present = mission.deployment.program.schedule_on(request.first_day)
  change.first_day == request.first_day
    and is_last_day_for(mission, request, change.last_day)
    and is_version_of(change.schedule, request.schedule)
    and would_last(mission, change)
    and (every day in change.first_day.day_number()..=mission.release() {
      duty_with(mission, change, day).fixes <= duty_on(plan, day).fixes
    })
    and not (is_slowest(present)
      and present.batch == max_batch
      and is_idle(mission, request, Change { ..change, schedule: present }))
}

spec fn is_hopeless(mission: Mission, plan: Mission, request: Change) -> Bool {
  opaque
  every by_hand: Change { not would_do(mission, plan, request, by_hand) }
}

// Versions of the requested schedule that last, and that take no more fixes on any day than the
// plan does. That's what's in the book, with the request too if it's a trial.
pub fn gentler_offers(mission: Mission, request: Change, is_trial: Bool = false) -> List<Offer> {
  require mission.can_plan_from(request.first_day.day_number())

  spec plan = plan_for(mission, request, is_trial)
  claim every offer in result { is_gentler(offer.change.schedule, request.schedule) }
  claim every offer in result {
    if mission.changed(offer.change).lasts() returns lasts { lasts }
  }

  claim every offer in result {
    every day in mission.start()..=mission.release() {
      (taken, planned) = (duty_with(mission, offer.change, day).fixes, duty_on(plan, day).fixes)
      taken <= planned and (offer.remedy != :bigger_batches or taken == planned)
    }
  }

  // An offer keeps the schedule's seasons and hours, and takes no day that wasn't asked for.
  claim every offer in result {
    is_version_of(offer.change.schedule, request.schedule)
      and offer.change.first_day == request.first_day
      and is_last_day_for(mission, request, offer.change.last_day)
  }

  claim every offer in result {
    every date: Date {
      if offer.change.covers(date) { request.covers(date) }
    }
  }

  // Each is the best of its kind, and no kind that has an answer is left out, but for `both`.
  spec asked = Question(mission, request, is_trial)
  claim every offer in result { asked.has_none_better(offer, offer.remedy) }
  claim every remedy in [Remedy.bigger_batches, :same_schedule, :trim_bursts, :slow_down] {
    result.any(offer => offer.remedy == remedy) or asked.has_none_better(none, remedy)
  }

  // If nothing is offered, there's no version that anyone could make by hand.
  claim if result.is_empty() { is_hopeless(mission, plan, request) }

  question = Question(mission, request, is_trial)
  var offers = List<Offer>()
  remedies = [Remedy.bigger_batches, :same_schedule, :trim_bursts, :slow_down]
  for at, remedy in remedies {
    invariant every tried in remedies[..at] {
      offers.any(offer => offer.remedy == tried) or question.has_none_better(none, tried)
    }

    invariant every tried in remedies[..at] {
      if offers.is_empty() and goes_all_the_way(tried, request.schedule) {
        is_hopeless(mission, question.planned.mission, request)
      }
    }

    invariant every offer in offers { question.is_answered_by(offer) }
    invariant every offer in offers { question.has_none_better(offer, offer.remedy) }

    if question.gentler_offer(remedy) is some(offer) { offers.push(offer) }
  }

  // There's no call to give up fixes as well, if bigger batches are enough or aren't possible.
  needs_both =
    request.schedule.batch < max_batch and not offers.any(it => it.remedy == :bigger_batches)
  if needs_both and question.gentler_offer(:both) is some(offer) { offers.push(offer) }

  prove every offer in offers {
    if mission.changed(offer.change).lasts() returns lasts { lasts }
  } by {
    if mission.changed(offer.change).lasts() returns _ { would_last_agrees(mission, offer.change) }
  }

  prove identical(question.planned.mission, plan)
  prove identical(question.booked.mission, mission) and identical(question.request, request)

  offers
}

fn are_alike(a: Change, b: Change) -> Bool {
  a.schedule.periods == b.schedule.periods
    and a.schedule.batch == b.schedule.batch
    and a.last_day == b.last_day
}

// Two remedies can arrive at the same change, and then the later is the plainer description.
pub fn distinct(offers: [Offer]) -> List<Offer> {
  claim every kept in result { offers.has(kept) }
  claim every offer in offers { result.any(kept => are_alike(kept.change, offer.change)) }

  offers.filter(
    offer => offers.last_where(it => are_alike(it.change, offer.change))?.remedy == offer.remedy
  )
}

// Whether the slowest pace, in the biggest batches, would last on the days asked for. It may though
// nothing is offered, since an offer can't outpace a quieter schedule that's planned.
pub fn slowest_would_last(mission: Mission, request: Change) -> Bool {
  slowest = at_pace(in_batches_of(request.schedule, max_batch), 1 - rungs.size)
  trying(mission, request, slowest).lasts()
}

// The busiest pace of the requested schedule that lasts, if it takes more fixes than the request.
pub fn busier_offer(mission: Mission, request: Change) -> Offer? {
  spec asked = mission.changed(request).planned_fixes()
  claim if result is some(offer) { mission.changed(offer.change).lasts() }
  claim if result is some(offer) {
    (offer.change.first_day, offer.change.last_day) == (request.first_day, request.last_day)
      and is_version_of(offer.change.schedule, request.schedule)
      and mission.changed(offer.change).planned_fixes() > asked
  }

  // No pace on the ladder that lasts takes more fixes than the offer, or if there's none, than the
  // request.
  spec most = if result is some(offer) {
    mission.changed(offer.change).planned_fixes()
  } else {
    asked
  }

  claim every pace in candidates(request.schedule, :speed_up) {
    if trying(mission, request, pace).lasts() {
      trying(mission, request, pace).planned_fixes() <= most
    }
  }

  schedule = try best_of(mission, request, candidates(request.schedule, :speed_up))
  is_busier =
    trying(mission, request, schedule).planned_fixes() > mission.changed(request).planned_fixes()
  if is_busier {
    Offer { remedy: :speed_up, change: Change { ..request, schedule } }
  } else {
    none
  }
}
