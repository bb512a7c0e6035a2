// One deployment: whether it will last, and why.
import icons { Icon }
import ./changes_section { ChangesSection }
import ./chart { Chart }
import ./deployment_actions { Actions }
import ./forecast { Forecast, Window, forecast }
import ./ledger_section { LedgerSection }
import ./mission { Mission }
import ./offers_section { OffersSection }
import ./parts { StandingBadge }
import ./planner { Planner, is_over }
import ./readings_section { ReadingsSection }
import ./report { Standing, charge_left, doubt, latest_reading, standing }
import ./store
import ./trial { Trial }
import ./words

// Whether the screen has a schedule or an offer that's being tried, and isn't recorded.
pub var has_trial = false

pub view DeploymentScreen(id: Int, mission: Mission) {
  live expected = forecast(mission, store.today)
  live stands = standing(mission, @expected, store.today)
  live is_urgent = @stands != :recovered and @expected.last_safe_day() < store.today
  live misfit = doubt(mission)

  deployment = mission.deployment
  facts = [
    deployment.study,
    "Collar {mission.collar.serial}",
    "Battery {mission.battery.serial}",
    "{words.day(mission.start())} to {words.day(mission.release())}",
  ]

  <title>"{deployment.animal} · Collar Battery Book"</title>
  <header>
    <hgroup>
      <a class="back" href="?"><Icon name={icons.arrow_left}/>"All deployments"</a>
      <h1>{deployment.animal} " " <StandingBadge standing={@stands}/></h1>
      <p>{facts.filter(fact => fact != "").join(" · ")}</p>
    </hgroup>
    <Actions id={id} deployment={deployment} battery_serial={mission.battery.serial}/>
  </header>
  <p class="alert verdict {if @is_urgent { "danger" } else { @stands.tone }}">
    {verdict(mission, @expected, @stands)}
    if @is_urgent { " {call_to_recover(mission, @expected)}" }
  </p>
  if @misfit is some(found) and latest_reading(mission) is some(reading) {
    <p class="alert warning doubt">
      "These dates may be wrong. The latest reading, {words.reading(reading)}, is {words.misfit(found)}. Look for a typo, or a fault in the collar."
    </p>
  }
  if @stands != :recovered { <Figures mission={mission} expected={@expected}/> }
  <Bench
    key={(mission.start(), mission.last_working_day())}
    id={id}
    mission={mission}
    expected={@expected}
    stands={@stands}
  />
}

// The chart and the planner share a trial, so that the chart follows the controls.
view Bench(id: Int, mission: Mission, expected: Forecast, stands: Standing) {
  var trial = Trial(mission, store.today)
  live tried = @trial.change(mission).map(change => forecast(mission.changed(change), store.today))
  live readings = store.book.readings_of(mission.deployment.battery_id)

  task follow_the_date {
    restart on store.today

    @trial.move_on(mission, store.today)
  }

  // The page's keys have to know of a trial, but it's kept here so that it goes with this view. The
  // flag is up for as long as this task lives. It only sleeps, since it's stopped both when the
  // trial ends and when the view goes, and no handler would hear of the second.
  task flag_the_trial {
    run while @trial.is_begun()

    on_exit(() => @has_trial = false)
    @has_trial = true
    await sleep(forever)
  }

  <div class="bench">
    <Chart
      mission={mission}
      expected={expected}
      tried={@tried}
      standing={stands}
      readings={@readings}
    />
    <div class="stack side">
      <Planner id={id} mission={mission} trial={edit @trial} expected={expected} tried={@tried}/>
      <ChangesSection id={id} mission={mission}/>
    </div>
    <div class="stack details">
      if not is_over(mission)
          and @trial.question().request(mission) is some(request)
          and request.first_day.day_number() > store.today
          and mission.can_plan_from(request.first_day.day_number()) {
        <OffersSection
          id={id}
          mission={mission}
          last_safe_day={expected.last_safe_day()}
          request={request}
          trial={edit @trial}
        />
      }
      <ReadingsSection
        key={mission.deployment.battery_id}
        battery_id={mission.deployment.battery_id}
        battery={mission.battery}
        readings={@readings}
      />
      <LedgerSection mission={mission}/>
    </div>
  </div>
}

fn verdict(mission: Mission, expected: Forecast, stands: Standing) -> Text {
  release = words.day(mission.release())
  (early, late) = (words.far_off(expected.runs_out.early), words.far_off(expected.runs_out.late))
  match stands {
    :lasts => "This collar will last. Even in the worst case, it records up to its release on {release}, with the beacon's whole reserve left."
    :at_risk => "This collar may die before its release on {release}. It lasts in the best case, but in the worst it runs out on {early}."
    :falls_short => "This collar won't last until its release on {release}. Even in the best case, it runs out on {late}."
    :due_back =>
      "This collar was due to drop off on {release}, and hasn't been marked as recovered."
    :recovered => {
      recovered = words.day(mission.deployment.recovered?.day_number() else mission.release())
      "This collar was recovered on {recovered}, with {words.mah_range(charge_left(mission, store.today))} left in its battery."
    }
  }
}

fn call_to_recover(mission: Mission, expected: Forecast) -> Text {
  safe = expected.last_safe_day()
  reason = if safe < mission.start() {
    "It had no safe day at all"
  } else {
    "Its last safe day was {words.days(store.today - safe)} ago"
  }

  "{reason}, so recover it as soon as possible."
}

view Figures(mission: Mission, expected: Forecast) {
  live left = charge_left(mission, store.today)

  safe = expected.last_safe_day()

  <dl class="stats">
    <div>
      <dt>"Last safe day to recover"</dt>
      <dd>{words.last_safe_day(safe, mission.start(), expected.runs_out)}</dd>
      <dd class.danger={safe < mission.release()}>{words.margin(safe, mission.release())}</dd>
    </div>
    <Dates title="Runs out, and positions stop" window={expected.runs_out}/>
    <Dates title="Beacon goes silent" window={expected.goes_flat}/>
    <div>
      <dt>"Battery today"</dt>
      <dd>{words.percent_range(@left, mission.battery)}</dd>
      <dd>{words.mah_range(@left)}</dd>
    </div>
  </dl>
}

view Dates(title: Str, window: Window) {
  <div class="dates">
    <dt>{title}</dt>
    <dd><small>"Early"</small> " " {words.far_off(window.early)}</dd>
    <dd><small>"Late"</small> " " {words.far_off(window.late)}</dd>
  </div>
}
