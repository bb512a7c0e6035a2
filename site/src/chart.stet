// The battery's charge over time, as a band between the best case and the worst. The shapes are
// stretched to fit, and the labels are laid over them, so that those stay legible on a phone.
import locale
import ./forecast { Forecast }
import ./ledger
import ./life { Amount }
import ./mission { Mission }
import ./plot { Plot, plot_for }
import ./report { Standing }
import ./store
import ./words

pub view Chart(mission: Mission, expected: Forecast, tried: Forecast?, standing: Standing) {
  var pointed_at: F64? = none
  live frame = plot_for(mission, expected, store.today)

  <figure class="chart" data-standing={standing}>
    <ul class="key">
      if tried is not none { <li><i class="tried"></i>"Worst case, with the change"</li> }
      <li><i class="best"></i>"Best case"</li>
      <li><i class="worst"></i>"Worst case"</li>
      <li><i class="reserve"></i>"Beacon reserve"</li>
      if standing != :recovered { <li><i class="dot"></i>"Last safe day"</li> }
    </ul>
    <div
      class="canvas"
      on.pointermove={@pointed_at = event.x / event.width}
      on.pointerleave={@pointed_at = none}
    >
      <Grid frame={@frame}/>
      <svg
        viewBox="0 0 100 100"
        preserveAspectRatio="none"
        role="img"
        aria-label="Charge left over time"
      >
        <rect
          class="reserve"
          x="0"
          y={@frame.y(mission.reserve())}
          width="100"
          height={100.0 - @frame.y(mission.reserve())}
        />
        <polygon class="band" points={@frame.band(expected)}/>
        <polyline class="best" points={@frame.line(expected.best)}/>
        <polyline class="worst" points={@frame.line(expected.worst)}/>
        if tried is some(other) {
          <polyline class="tried" points={@frame.branch(other.worst, expected.worst)}/>
        }
      </svg>
      <Marks frame={@frame} mission={mission} expected={expected}/>
      if @pointed_at is some(fraction) {
        <Readout frame={@frame} expected={expected} day={@frame.day_at(fraction)}/>
      }
    </div>
    <Stints frame={@frame} mission={mission}/>
  </figure>
}

view Grid(frame: Plot) {
  for charge in 0..=frame.ceiling by frame.step {
    <div class="level" style.top="{frame.y(charge)}%"><span>{words.mah(charge)}</span></div>
  }
  <span class="unit">"mAh"</span>
  for tick in frame.axis.ticks(9) key tick.day_number() {
    <span
      class="tick"
      class.new-year={tick.month == 1}
      style.left="{frame.axis.at(tick.day_number())}%"
    >
      if tick.month == 1 { "{tick.year}" } else { {locale.date(tick, :short_month)} }
    </span>
  }
}

view Marks(frame: Plot, mission: Mission, expected: Forecast) {
  axis = frame.axis

  if axis.shows(store.today) {
    <div class="mark today" style.left="{axis.at(store.today)}%"><span>"Today"</span></div>
  }
  if axis.shows(mission.release()) {
    <div class="mark release" style.left="{axis.at(mission.release() + 1)}%">
      <span>"Release"</span>
    </div>
  }

  safe = expected.last_safe_day()

  if mission.deployment.recovered is none and safe >= mission.start() and axis.shows(safe) {
    <div
      class="safe-day"
      style.left="{axis.at(safe + 1)}%"
      style.top="{frame.y(mission.reserve())}%"
    ></div>
  }
}

view Readout(frame: Plot, expected: Forecast, day: Int) {
  left = Amount { worst: expected.worst.at(day), best: expected.best.at(day) }

  <div
    class="mark readout"
    class.flipped={frame.axis.at(day) > 50.0}
    style.left="{frame.axis.at(day)}%"
  >
    <span><b>{words.day(day)}</b> " {words.mah_range(left)}"</span>
  </div>
}

// What the battery is doing on each stretch of the chart.
view Stints(frame: Plot, mission: Mission) {
  live shown = ledger.stints(mission, frame.axis.end).filter(it => it.end > frame.axis.first)

  <ol class="stints" aria-label="What the battery is doing">
    for stint in @shown {
      name = words.activity(stint.activity, mission)
      <li
        class.recording={stint.activity is :recording(_)}
        style.width="{frame.axis.width(stint.first, stint.end)}%"
        data-tip={name}
      >
        <span>{name}</span>
      </li>
    }
  </ol>
}
