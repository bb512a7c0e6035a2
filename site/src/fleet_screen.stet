// The first screen: every deployment, with the ones in trouble at the top.
import fields
import icons { Icon }
import time { Date }
import extra/data_table
import ./axis { Axis }
import ./days { date_of }
import ./deployment_form { DeploymentForm }
import ./parts { Pages, StandingBadge }
import ./paste_form { PasteForm }
import ./report { Report, Standing }
import ./store
import ./words

// The table sorts and searches by these fields.
data Row {
  id: Int,
  animal: Text,
  study: Text,
  serial: Text,
  standing: Standing,
  left: Int,
  release: Date,
  last_safe_day: Date?,
}

Row is fields.Fields

fn row_for(it: Report) -> Row {
  Row {
    id: it.id,
    animal: it.mission.deployment.animal,
    study: it.mission.deployment.study,
    serial: it.mission.collar.serial,
    standing: it.standing,
    left: words.percent_of_rating(it.left.worst, it.mission.battery),
    release: it.mission.deployment.release,
    last_safe_day: if it.standing == :recovered { none } else { some(date_of(it.last_safe_day)) },
  }
}

const columns = [
  data_table.column("animal", "Animal", also_shows: ["study", "serial"]),
  data_table.column("standing", "Outlook", cell_class: "card-top", searchable: false),
  data_table.column("left", "Battery", searchable: false),
  data_table.column("release", "Release", searchable: false),
  data_table.column("last_safe_day", "Last safe day", searchable: false),
  data_table.column("timeline", "Timeline", cell_class: "timeline-cell", has_data: false),
]

// Every row's timeline has the same axis, so that they can be compared.
fn shared_axis(out: [Report], today: Int) -> Axis {
  first = out.map(it => Int(it.mission.start())).min() else today
  last =
    out.map(it => max(it.mission.release(), min(it.last_safe_day, today + 900))).max() else today
  Axis { first: first.clamp(today - 450, today) - 20, end: max(last, today) + 150 }
}

pub view FleetScreen() {
  var is_adding = false
  var is_pasting = false
  live axis = shared_axis(store.out, store.today)
  live table = data_table.table(store.reports.map(row_for), row => "{row.id}", columns)

  <title>"Deployments · Collar Battery Book"</title>
  <header>
    <hgroup>
      <h1>"Will the collar come back?"</h1>
      <p>"Every deployment as of {words.day(store.today)}. Open one to try another schedule."</p>
    </hgroup>
    <div class="row">
      <button on.click={@is_pasting = true}>
        <Icon name={icons.clipboard_paste}/>"Paste readings"
      </button>
      <button class="primary" on.click={@is_adding = true}>
        <Icon name={icons.plus}/>"Add deployment"
      </button>
    </div>
  </header>
  if store.reports.is_empty() { <FirstSteps/> } else { <Summary out={store.out}/> }
  <div class="stack">
    <div class="row">
      <data_table.Search table={@table} label="Search deployments"/>
      <Key/>
    </div>
    <data_table.Table
      table={@table}
      label="Deployments"
      class="fleet"
      empty="No collars have gone out yet."
    >
      view cell(row, field) {
        it = store.reports.first_where(it => it.id == row.id) else return
        <Cell entry={it} field={field} axis={@axis}/>
      }
    </data_table.Table>
    <Pages table={@table}/>
  </div>
  if @is_adding {
    <DeploymentForm id={none} saved={none} on.close={@is_adding = false}/>
  }
  if @is_pasting { <PasteForm on.close={@is_pasting = false}/> }
}

view FirstSteps() {
  book = store.book

  <ol class="first-steps" aria-label="Before the first deployment">
    <Step is_done={not book.collars.is_empty()} show="collars" title="Add a collar">
      "Enter what a fix, a transmission and the beacon cost."
    </Step>
    <Step is_done={not book.batteries.is_empty()} show="batteries" title="Add a battery">
      "Enter its capacity, and the day that it was made."
    </Step>
    <Step is_done={not book.schedules.is_empty()} show="schedules" title="Add a schedule">
      "Say how often to take a fix in each season."
    </Step>
  </ol>
}

view Step(is_done: Bool, show: Str, title: Str, children: view()) {
  <li class="card">
    <div class="row">
      <a href="?show={show}">{title}</a> if is_done { <span class="badge success">"Done"</span> }
    </div>
    <p class="muted">children()</p>
  </li>
}

view Summary(out: [Report]) {
  live soonest = out.min_by(it => it.last_safe_day)
  live flagged = out.count(it => it.standing.is_flagged())

  <dl class="stats">
    <div>
      <dt>"In the field"</dt>
      <dd>"{out.count(it => it.mission.start() <= store.today)}"</dd>
      <dd>"{out.count(it => it.mission.start() > store.today)} more planned"</dd>
    </div>
    <div>
      <dt>"May die before release"</dt>
      <dd class.danger={@flagged > 0}>"{@flagged}"</dd>
      <dd>"{out.count(it => it.standing == :falls_short)} even in the best case"</dd>
    </div>
    <div>
      <dt>"Due back"</dt>
      <dd>"{out.count(it => it.standing == :due_back)}"</dd>
      <dd>"Released, not yet recovered"</dd>
    </div>
    if @soonest is some(it) {
      <div>
        <dt>"Nearest last safe day"</dt>
        <dd>{words.last_safe_day(it.last_safe_day, it.mission.start(), it.runs_out)}</dd>
        <dd>"{it.mission.deployment.animal}, {words.from_today(it.last_safe_day, store.today)}"</dd>
      </div>
    }
  </dl>
}

view Cell(entry: Report, field: Str, axis: Axis) {
  (mission, is_out) = (entry.mission, entry.standing != :recovered)

  match field {
    "animal" => {
      <a class="row-link" href="?deployment={entry.id}">{mission.deployment.animal}</a>
      <small>
        {[mission.collar.serial, mission.deployment.study].filter(part => part != "").join(" · ")}
      </small>
    }
    "standing" => <StandingBadge standing={entry.standing}/>
    "left" => {
      "{words.percent_range(entry.left, mission.battery)}"
      if entry.latest_reading is some(reading) { <small>"Read {words.day(reading.day())}"</small> }
      if entry.doubt is some(misfit) {
        <small class="doubt"><Icon name={icons.triangle_alert}/>{words.gap(misfit)}</small>
      }
    }
    "release" => "{words.day(mission.release())}"
    "last_safe_day" => if is_out {
      {words.last_safe_day(entry.last_safe_day, mission.start(), entry.runs_out)}
      <small>{words.margin(entry.last_safe_day, mission.release())}</small>
      if entry.doubt is not none { <small class="doubt">"Dates may be wrong"</small> }
    }
    else => if is_out { <Timeline entry={entry} axis={axis}/> }
  }
}

view Timeline(entry: Report, axis: Axis) {
  (start, release) = (entry.mission.start(), entry.mission.release())
  (early, late) = (entry.runs_out.early else axis.end, entry.runs_out.late else axis.end)

  <div class="timeline" data-standing={entry.standing} aria-hidden="true">
    for tick in axis.ticks(6).filter(date => date.month == 1 and axis.at(date.day_number()) < 92.0)
        key tick.year {
      <span class="year" style.left="{axis.at(tick.day_number())}%">"{tick.year}"</span>
    }
    <i class="sure" style.left="{axis.at(start)}%" style.width="{axis.width(start, early)}%"></i>
    <i class="unsure" style.left="{axis.at(early)}%" style.width="{axis.width(early, late)}%"></i>
    <i class="today" style.left="{axis.at(store.today)}%"></i>
    <i class="release" style.left="{axis.at(release + 1)}%"></i>
  </div>
}

view Key() {
  <ul class="key end" aria-label="Key to the timelines">
    <li><i class="sure"></i>"Safe days"</li>
    <li><i class="unsure"></i>"May have run out"</li>
    <li><i class="today"></i>"Today"</li>
    <li><i class="release"></i>"Release"</li>
  </ul>
}
