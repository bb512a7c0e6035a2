// If any version of a schedule would do, so would its slowest pace in the biggest batches, and the
// search tries that one.
part of advice

proof fn nothing_would_do(question: Question, remedy: Remedy, tried: [Schedule]) {
  spec (mission, plan, request) =
    (question.booked.mission, question.planned.mission, question.request)

  require remedy != :bigger_batches
  require every schedule in tried { is_version_of(schedule, request.schedule) }
  require every schedule in tried {
    question.is_outdone(none, remedy, schedule, question.last_days.size)
  }

  require any schedule in tried { is_slowest(schedule) and schedule.batch == max_batch }

  claim is_hopeless(mission, plan, request)

  if tried.first_where(it => is_slowest(it) and it.batch == max_batch) is some(schedule) {
    prove every by_hand: Change { not would_do(mission, plan, request, by_hand) } by {
      if would_do(mission, plan, request, by_hand) {
        slowest = Change { ..by_hand, schedule }
        slowest_is_an_answer(question, remedy, by_hand, slowest)
        prove is_idle(mission, request, slowest)
      }
    }
  }
}

proof fn slowest_is_an_answer(
  question: Question,
  remedy: Remedy,
  by_hand: Change,
  slowest: Change,
) {
  spec (mission, plan, request) =
    (question.booked.mission, question.planned.mission, question.request)

  require remedy != :bigger_batches, would_do(mission, plan, request, by_hand)
  require slowest.first_day == by_hand.first_day, slowest.last_day == by_hand.last_day
  require is_slowest(slowest.schedule), slowest.schedule.batch == max_batch
  require is_version_of(slowest.schedule, request.schedule)

  claim question.is_answered_by(Offer { remedy, change: slowest })

  prove every slot in 0..slots_in_year {
    slowest.schedule.fixes_on(slot) <= by_hand.schedule.fixes_on(slot)
      and slowest.schedule.fixes_on(slot) <= request.schedule.fixes_on(slot)
  } by {
    slowest_takes_fewest(slowest.schedule, by_hand.schedule, slot)

    // The request is a version too.
    slowest_takes_fewest(slowest.schedule, request.schedule, slot)
  }

  gentler_change_lasts_too(mission, slowest, by_hand, mission.release() + 1)
  last_day_is_listed(question.last_days, mission, request, slowest.last_day)
  prove is_sound(mission, plan, remedy, slowest)
}

proof fn last_day_is_listed(
  last_days: [BookDate?],
  mission: Mission,
  request: Change,
  last_day: BookDate?,
) {
  require are_last_days(last_days, mission, request), is_last_day_for(mission, request, last_day)
  claim last_days.has(last_day)

  // The list has it by its day number.
  if last_day != request.last_day and last_day is some(last) {
    prove last_days.has(date_of(last.day_number()))
    prove date_of(last.day_number()) == last
  }
}
