// Where someone tries another schedule, sees whether it would last, and records the change.
import ./forecast { Forecast, Outlook }
import ./harm { may_record }
import ./mission { Mission }
import ./outcome { Outcome }
import ./parts { Periods }
import ./program { Change }
import ./schedule { Batch, max_batch }
import ./store
import ./trial { Trial, overridden }
import ./words

// `expected` is the forecast as things stand, and `tried` with the trial's change, once there is
// one.
pub view Planner(
  id: Int,
  mission: Mission,
  edit trial: Trial,
  expected: Forecast,
  tried: Forecast?,
) {
  // A half-typed date reads as a blank already, so only a new field is rid of it.
  var times_reset = 0
  live request = @trial.request(mission)
  live is_allowed = @request is some(change) and may_record(mission, change, store.today)

  fn record() {
    change = @trial.change(mission) else return
    (deployment_id, today) = (id, store.today)
    done = "Recorded {change.schedule.name} from {words.day(change.first_day.day_number())}."
    if store.apply(done, book => book.change_schedule(deployment_id, change, today)) {
      @trial = Trial(mission, store.today)
    }
  }

  fn reset() {
    @trial = Trial(mission, store.today)
    @times_reset += 1
  }

  <form class="card stack planner" aria-label="Try a schedule" on.submit={record()}>
    <h2>
      if is_over(mission) { "Record a past change" } else { "Could it record more often?" }
    </h2>
    <Controls key={@times_reset} mission={mission} trial={edit @trial}/>
    <div class="stack" role="status">
      if @trial.days().mistake(mission.limits()) is some(mistake) {
        <p class="alert danger">{words.mistake(mistake)}</p>
      } else if @request is some(change) and @trial.is_begun() {
        // A browser gives a half-typed date as a blank, so an answer says which days it has taken.
        <p class="days">{words.span_in_full(change.span())}</p>
        if tried is some(with_change) {
          <TrialOutcome
            mission={mission}
            change={change}
            expected={expected}
            tried={with_change}
            is_allowed={@is_allowed}
          />
        } else {
          <p class="muted">"That's what the collar is already set to do."</p>
        }
      }
    </div>
    <div class="row">
      <button id="record" class="primary" disabled={tried is none or not @is_allowed}>
        "Record this change"
      </button>
      <button type="button" class="ghost" on.click={reset()}>"Reset"</button>
    </div>
  </form>
}

pub fn is_over(mission: Mission) -> Bool {
  mission.deployment.recovered is not none or mission.release() <= store.today
}

view Controls(mission: Mission, edit trial: Trial) {
  live shown = @trial.schedule(mission)
  live chosen =
    store.book.schedules.keys().first_where(id => store.book.schedules.get(id) == @trial.dials.base)

  // A base that isn't in the book came from a suggestion, and has an option of its own.
  choice = if @trial.dials.base is none {
    "present"
  } else {
    @chosen.map(id => "{id}") else "suggested"
  }

  present = mission.deployment.program.schedule_on(@trial.first_day else mission.deployment.start)

  <label>
    "Start from"
    <select value={choice} on.change={@trial.start_from(store.book.schedule(value.to_int()))}>
      <option value="present">"As it is: {present.name}"</option>
      if @chosen is none and @trial.dials.base is some(base) {
        <option value="suggested">{base.name}</option>
      }
      for id, schedule in store.book.schedules { <option value="{id}">{schedule.name}</option> }
    </select>
  </label>
  <div class="pace">
    <label for="pace">"Pace"</label>
    <output for="pace">{words.rhythm(@shown)}</output>
    <input
      id="pace"
      type="range"
      min="-6"
      max="6"
      aria-valuetext={words.rhythm(@shown)}
      value={edit @trial.dials.pace}
    />
    <small>"Gentler"</small>
    <small>"More often"</small>
  </div>
  <Periods schedule={@shown}/>
  <label>
    "Fixes per transmission"
    <select value={Int(@shown.batch)} on.change={@trial.dials.batch = Batch.of(value)}>
      for size in 1..=max_batch { <option value="{size}">"{size}"</option> }
    </select>
  </label>
  <div class="pair">
    <label>"First day" <input type="date" value={edit @trial.first_day}/></label>
    <label>"Last day, if any" <input type="date" value={edit @trial.last_day}/></label>
  </div>
}

table answer(outlook: Outlook) -> Str {
  :lasts       => "Yes, that would last."
  :at_risk     => "No, that might not last."
  :falls_short => "No, that wouldn't last."
}

view TrialOutcome(
  mission: Mission,
  change: Change,
  expected: Forecast,
  tried: Forecast,
  is_allowed: Bool,
) {
  <Outcome
    mission={mission}
    edited={mission.changed(change)}
    expected={tried}
    headline={if is_over(mission) { none } else { answer(tried.outlook(mission.release())) }}
  >
    if not is_allowed {
      days_lost = expected.last_safe_day() - tried.last_safe_day()
      if days_lost > 0 {
        at_least = if expected.runs_out.early is none { "at least " } else { "" }
        <p>"That's {at_least}{words.days(days_lost)} earlier than without this change."</p>
      }
      <p>"It could need the beacon's reserve, so it can't be planned."</p>
    }
    if change.first_day.day_number() <= store.today {
      <p>"This goes in the book as already made."</p>
    }
    for i, other in overridden(mission, change, store.today) key i {
      <p>{words.overriding(other)}</p>
    }
  </Outcome>
}
