// Schedules that would last: gentler ones for a collar in trouble, or a busier one if there's room.
import ./advice { Offer, busier_offer, distinct, gentler_offers, slowest_would_last }
import ./days { date_of }
import ./forecast { forecast }
import ./heading { Heading, heading_for, positions_added }
import ./mission { Mission }
import ./program { Change }
import ./store
import ./trial { Trial, overridden }
import ./words

// `asked` is the name of the schedule that the offers answer.
fn title(of: Heading, asked: Str) -> Text {
  tried = "{asked}, the schedule being tried"
  match of {
    :stay_on => "Stay on {asked}"
    :use_for_fewer_days => "Use {asked} for fewer days"
    :keep_every_fix(:record) => "Keep every fix, and transmit less often"
    :keep_every_fix(:trial) => "Keep every fix of {tried}, and transmit less often"
    :slow(:busiest_periods, :record) => "Slow the busiest periods first"
    :slow(:busiest_periods, :trial) => "Slow the busiest periods of {tried}"
    :slow(:fixes, :record) => "Record less often"
    :slow(:fixes, :trial) => "Record less often than {tried}"
    :slow(:fixes_and_transmissions, :record) => "Record and transmit less often"
    :slow(:fixes_and_transmissions, :trial) => "Record and transmit less often than {tried}"
    :record_more_often => "Record more often"
    :use_at_a_quicker_pace => "Use {asked} at a quicker pace"
  }
}

// These answer the trial if one has begun, and otherwise the deployment as it stands.
pub view OffersSection(
  id: Int,
  mission: Mission,
  last_safe_day: Int,
  request: Change,
  edit trial: Trial,
) {
  live is_asked = @trial.question().is_begun()
  live needs_help = not (if @is_asked { mission.changed(request) } else { mission }).lasts()
  live offers = if @needs_help {
    distinct(gentler_offers(mission, request, is_trial: @is_asked))
  } else {
    busier_offer(mission, request).map(offer => [offer].list()) else []
  }

  <section class="stack offers" tabindex="-1">
    <h2>
      if @needs_help {
        "Gentler schedules that would last"
      } else {
        "The quickest pace that would last"
      }
    </h2>
    if not @offers.is_empty() {
      <ul>
        for offer in @offers {
          <OfferCard
            mission={mission}
            name={title(heading_for(offer, mission, request, @is_asked), request.schedule.name)}
            request={request}
            offer={offer}
            is_tried={@trial.is_set_to(offer.change)}
            on.try={
              @trial.try_offer(offer.change)
              Window.focus("record")
            }
          />
        }
      </ul>
    } else if last_safe_day < store.today {
      <p class="muted">
        "Even the slowest pace, in the biggest batches, wouldn't be enough now. The collar may already be down to its reserve."
      </p>
    } else if @needs_help and slowest_would_last(mission, request) {
      <p class="muted">
        "The slowest pace would last, but on some days it would take more fixes than are planned. Try other days, or an earlier release."
      </p>
    } else if @needs_help {
      <p class="muted">
        "Even the slowest pace, in the biggest batches, wouldn't be enough on those days. Try other days, or an earlier release."
      </p>
    } else {
      <p class="muted">"No quicker pace of this schedule would both add positions and last."</p>
    }
    if @needs_help and not @is_asked and last_safe_day > max(store.today, mission.start()) {
      <EarlierRelease id={id} mission={mission} day={last_safe_day}/>
    }
  </section>
}

view EarlierRelease(id: Int, mission: Mission, day: Int) {
  fn move_release() {
    (deployment_id, release) = (id, date_of(day))
    store.apply(
      "Moved the release to {words.day(day)}.",
      book => book.move_release(deployment_id, release),
    )
  }

  <div class="row">
    "Or keep the schedule, and end the deployment {words.days(mission.release() - day)} early."
    <button class="small" on.click={move_release()}>"Release on {words.day(day)}"</button>
  </div>
}

view OfferCard(mission: Mission, name: Str, request: Change, offer: Offer, is_tried: Bool, on.try) {
  live expected = forecast(mission.changed(offer.change), store.today)

  Change { last_day, schedule, .. } = offer.change

  <li class="card" class.tried={is_tried}>
    <h3>{name}</h3>
    <p>"{words.rhythm(schedule)}, in batches of {schedule.batch}"</p>
    if last_day != request.last_day and last_day is not none {
      <p>{words.span_in_full(offer.change.span())}</p>
    }
    <p class="muted">{words.difference(positions_added(offer, mission))}</p>
    <p class="success">
      "Safe until {words.last_safe_day(@expected.last_safe_day(), mission.start(), @expected.runs_out)}"
    </p>
    for i, other in overridden(mission, offer.change, store.today) key i {
      <p>{words.overriding(other)}</p>
    }
    <button class="small" aria-label="Try: {name}" aria-pressed={is_tried} on.click={on.try()}>
      if is_tried { "On the chart" } else { "Try this" }
    </button>
  </li>
}
