// Schedules that would last: gentler ones for a collar in trouble, or a busier one if there's room.
import ./advice { Offer, Remedy, busier_offer, distinct, gentler_offers, slowest_would_last }
import ./days { date_of }
import ./forecast { forecast }
import ./mission { Mission }
import ./program { Change }
import ./store
import ./trial { Trial, overridden }
import ./words

fn positions_added(offer: Offer, mission: Mission) -> Int {
  mission.changed(offer.change).planned_fixes() - mission.planned_fixes()
}

// A card counts positions against what's recorded, but an offer is made against any trial. So a
// heading that only holds of the trial has to name it.
fn title(offer: Offer, mission: Mission, request: Change, is_trial: Bool) -> Text {
  schedule = offer.change.schedule
  present = mission.deployment.program.schedule_on(request.first_day)
  added = positions_added(offer, mission)
  tried = "{request.schedule.name}, the schedule being tried"
  match if schedule == request.schedule { Remedy.same_schedule } else { offer.remedy } {
    :same_schedule => if schedule == present {
      "Stay on {schedule.name}"
    } else {
      "Use {schedule.name} for fewer days"
    }
    :trim_bursts if added < 0 => "Slow the busiest periods first"
    :slow_down if added < 0 => "Record less often"
    :both if added < 0 => "Record and transmit less often"
    :trim_bursts if is_trial => "Slow the busiest periods of {tried}"
    :slow_down if is_trial => "Record less often than {tried}"
    :both if is_trial => "Record and transmit less often than {tried}"
    :bigger_batches if is_trial and (added != 0 or schedule.batch <= present.batch) =>
      "Keep every fix of {tried}, and transmit less often"
    // A slower pace that gives up no position has only put its batches in place of smaller ones.
    :bigger_batches | :trim_bursts | :slow_down | :both => "Keep every fix, and transmit less often"
    // It's quicker than the schedule asked about, but may replace one that's busier still.
    :speed_up => if added > 0 {
      "Record more often"
    } else {
      "Use {request.schedule.name} at a quicker pace"
    }
  }
}

// These answer the trial if one has begun, and otherwise the deployment as it stands.
pub view OffersSection(
  id: Int,
  mission: Mission,
  last_safe_day: Int,
  request: Change,
  edit trial: Trial,
) {
  live is_asked = @trial.question().is_begun()
  live needs_help = not (if @is_asked { mission.changed(request) } else { mission }).lasts()
  live offers = if @needs_help {
    distinct(gentler_offers(mission, request, is_trial: @is_asked))
  } else {
    busier_offer(mission, request).map(offer => [offer].list()) else []
  }

  <section class="stack offers" tabindex="-1">
    <h2>
      if @needs_help {
        "Gentler schedules that would last"
      } else {
        "The quickest pace that would last"
      }
    </h2>
    if not @offers.is_empty() {
      <ul>
        for offer in @offers {
          <OfferCard
            mission={mission}
            name={title(offer, mission, request, @is_asked)}
            request={request}
            offer={offer}
            is_tried={@trial.is_trying(offer.change)}
            on.try={
              @trial.try_offer(offer.change)
              Window.focus("record")
            }
          />
        }
      </ul>
    } else if last_safe_day < store.today {
      <p class="muted">
        "Even the slowest pace, in the biggest batches, wouldn't be enough now. The collar may already be down to its reserve."
      </p>
    } else if @needs_help and slowest_would_last(mission, request) {
      <p class="muted">
        "The slowest pace would last, but on some days it would take more fixes than are planned. Try other days, or an earlier release."
      </p>
    } else if @needs_help {
      <p class="muted">
        "Even the slowest pace, in the biggest batches, wouldn't be enough on those days. Try other days, or an earlier release."
      </p>
    } else {
      <p class="muted">"No quicker pace of this schedule would both add positions and last."</p>
    }
    if @needs_help and not @is_asked and last_safe_day > max(store.today, mission.start()) {
      <EarlierRelease id={id} mission={mission} day={last_safe_day}/>
    }
  </section>
}

view EarlierRelease(id: Int, mission: Mission, day: Int) {
  fn move_release() {
    (deployment_id, release) = (id, date_of(day))
    store.apply(
      "Moved the release to {words.day(day)}.",
      book => book.move_release(deployment_id, release),
    )
  }

  <div class="row">
    "Or keep the schedule, and end the deployment {words.days(mission.release() - day)} early."
    <button class="small" on.click={move_release()}>"Release on {words.day(day)}"</button>
  </div>
}

view OfferCard(mission: Mission, name: Str, request: Change, offer: Offer, is_tried: Bool, on.try) {
  live expected = forecast(mission.changed(offer.change), store.today)

  Change { last_day, schedule, .. } = offer.change

  <li class="card" class.tried={is_tried}>
    <h3>{name}</h3>
    <p>"{words.rhythm(schedule)}, in batches of {schedule.batch}"</p>
    if last_day != request.last_day and last_day is not none {
      <p>{words.span_in_full(offer.change.span())}</p>
    }
    <p class="muted">{words.difference(positions_added(offer, mission))}</p>
    <p class="success">
      "Safe until {words.last_safe_day(@expected.last_safe_day(), mission.start(), @expected.runs_out)}"
    </p>
    for i, other in overridden(mission, offer.change, store.today) key i {
      <p>{words.overriding(other)}</p>
    }
    <button class="small" aria-label="Try: {name}" aria-pressed={is_tried} on.click={on.try()}>
      if is_tried { "On the chart" } else { "Try this" }
    </button>
  </li>
}
