// Schedules that would last: gentler ones for a collar in trouble, or a busier one if there's room.
import ./advice { Offer, busier_offer, gentler_offers }
import ./days { date_of }
import ./forecast { forecast }
import ./mission { Mission }
import ./program { Change }
import ./store
import ./trial { Trial }
import ./words

// Two remedies can arrive at the same schedule, and then the later is the plainer description.
fn distinct(offers: [Offer]) -> List<Offer> {
  offers.filter(
    offer => offers.last_where(it => it.schedule == offer.schedule)?.remedy == offer.remedy
  )
}

fn title(offer: Offer, request: Change) -> Text {
  if offer.schedule == request.schedule { return "Stay on {offer.schedule.name}" }
  match offer.remedy {
    :bigger_batches => "Keep every fix, and transmit less often"
    :trim_bursts => "Slow only the busiest periods"
    :slow_down => "Record less often"
    :last_resort => "Record and transmit less often"
    :speed_up => "Record more often"
  }
}

// These answer the trial if one has begun, and otherwise the deployment as it stands.
pub view OffersSection(
  id: Int,
  mission: Mission,
  last_safe_day: Int,
  request: Change,
  edit trial: Trial,
) {
  live needs_help = not (if @trial.is_begun() { mission.changed(request) } else { mission }).lasts()
  live offers = if @needs_help {
    distinct(gentler_offers(mission, request))
  } else {
    busier_offer(mission, request).map(offer => [offer].list()) else []
  }

  <section class="stack offers" tabindex="-1">
    <h2>
      if @needs_help { "Gentler schedules that would last" } else { "The most it could record" }
    </h2>
    if not @offers.is_empty() {
      <ul>
        for offer in @offers {
          <OfferCard
            mission={mission}
            request={request}
            offer={offer}
            on.try={@trial.start_from(offer.schedule)}
          />
        }
      </ul>
    } else if @needs_help {
      <p class="muted">
        "Even the slowest pace, in the biggest batches, wouldn't be enough on those days. Try other days, or an earlier release."
      </p>
    } else {
      <p class="muted">"No quicker pace of this schedule would both add positions and last."</p>
    }
    if @needs_help and not @trial.is_begun() and last_safe_day > max(store.today, mission.start()) {
      <EarlierRelease id={id} mission={mission} day={last_safe_day}/>
    }
  </section>
}

view EarlierRelease(id: Int, mission: Mission, day: Int) {
  fn move_release() {
    (deployment_id, release) = (id, date_of(day))
    store.apply(
      "Moved the release to {words.day(day)}.",
      book => book.move_release(deployment_id, release),
    )
  }

  <div class="row">
    "Or keep the schedule, and end the deployment {words.days(mission.release() - day)} early."
    <button class="small" on.click={move_release()}>"Release on {words.day(day)}"</button>
  </div>
}

view OfferCard(mission: Mission, request: Change, offer: Offer, on.try) {
  live changed = mission.changed(Change { ..request, schedule: offer.schedule })
  live expected = forecast(@changed, store.today)

  name = title(offer, request)

  <li class="card">
    <h3>{name}</h3>
    <p>"{words.rhythm(offer.schedule)}, in batches of {offer.schedule.batch}"</p>
    <p class="muted">{words.difference(@changed.planned_fixes() - mission.planned_fixes())}</p>
    <p class="success">
      "Safe until {words.last_safe_day(@expected.last_safe_day(), mission.start(), @expected.runs_out)}"
    </p>
    <button class="small" aria-label="Try: {name}" on.click={on.try()}>"Try this"</button>
  </li>
}
