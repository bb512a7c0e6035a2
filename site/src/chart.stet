// The battery's charge over time, as a band between the best case and the worst. The shapes are
// stretched to fit, and the labels are laid over them, so that those stay legible on a phone.
import locale
import ./fit { Checked }
import ./forecast { Forecast }
import ./ledger
import ./life { Amount }
import ./mission { Mission }
import ./plot { Plot, plot_for }
import ./report { Standing }
import ./store
import ./words

pub view Chart(
  mission: Mission,
  expected: Forecast,
  tried: Forecast?,
  standing: Standing,
  readings: [Checked],
) {
  var picked: Int? = none
  live frame = plot_for(store.book, mission, expected, store.today)
  live day = (@picked else store.today).clamp(@frame.axis.first, @frame.axis.end - 1)
  live shown = readings.filter(it => @frame.axis.shows(it.reading.day()))
  live left = words.mah_range(Amount {
    worst: expected.worst.at(@day),
    best: expected.best.at(@day),
  }) + if mission.battery.reading_on(@day) is none { "" } else { ", as read" }

  <figure class="chart" data-standing={standing}>
    <ul class="key">
      if tried is not none { <li><i class="tried"></i>"Worst case, with the change"</li> }
      <li><i class="best"></i>"Best case"</li>
      <li><i class="worst"></i>"Worst case"</li>
      <li><i class="reserve"></i>"Beacon reserve"</li>
      if not @shown.is_empty() { <li><i class="reading"></i>"Reading"</li> }
      if @shown.any(it => it.misfit is not none) {
        <li><i class="reading misfit"></i>"Doesn't fit"</li>
      }
      if standing != :recovered { <li><i class="dot"></i>"Last safe day"</li> }
    </ul>
    <div
      class="canvas"
      role="slider"
      tabindex="0"
      aria-label="Charge left over time"
      aria-valuemin={@frame.axis.first}
      aria-valuemax={@frame.axis.end - 1}
      aria-valuenow={@day}
      aria-valuetext="{words.day(@day)}, {@left}"
      on.pointermove={@picked = @frame.day_at(event.x / event.width)}
      on.pointerleave={@picked = none}
      on.focus={@picked = @day}
      on.blur={@picked = none}
      on.keydown={
        @picked = match event.key {
          "ArrowRight" | "ArrowUp" => @day + 1
          "ArrowLeft" | "ArrowDown" => @day - 1
          "PageUp" => @day + 30
          "PageDown" => @day - 30
          "Home" => @frame.axis.first
          "End" => @frame.axis.end
          else => return
        }
        event.prevent_default()
      }
    >
      <Grid frame={@frame}/>
      <svg viewBox="0 0 100 100" preserveAspectRatio="none" aria-hidden="true">
        <rect
          class="reserve"
          x="0"
          y={@frame.y(mission.reserve())}
          width="100"
          height={100.0 - @frame.y(mission.reserve())}
        />
        <polygon class="band" points={@frame.band(expected)}/>
        <polyline class="best" points={@frame.line(expected.best)}/>
        <polyline class="worst" points={@frame.line(expected.worst)}/>
        if tried is some(other) {
          <polyline class="tried" points={@frame.branch(other.worst, expected.worst)}/>
        }
        for it in @shown key it.reading.day() {
          x = @frame.axis.at(it.reading.day())
          <line
            class="reading"
            class.misfit={it.misfit is not none}
            x1={x}
            x2={x}
            y1={@frame.y(it.reading.charge(:best))}
            y2={@frame.y(it.reading.charge(:worst))}
          />
        }
      </svg>
      <Marks frame={@frame} mission={mission} expected={expected}/>
      if @picked is not none { <Readout frame={@frame} day={@day} left={@left}/> }
    </div>
    <Stints frame={@frame} mission={mission}/>
  </figure>
}

view Grid(frame: Plot) {
  for charge in 0..=frame.ceiling by frame.step {
    <div class="level" style.top="{frame.y(charge)}%"><span>{words.mah(charge)}</span></div>
  }
  <span class="unit">"mAh"</span>
  for tick in frame.axis.ticks(9) key tick.day_number() {
    <span
      class="tick"
      class.new-year={tick.month == 1}
      style.left="{frame.axis.at(tick.day_number())}%"
    >
      if tick.month == 1 { "{tick.year}" } else { {locale.date(tick, :short_month)} }
    </span>
  }
}

view Marks(frame: Plot, mission: Mission, expected: Forecast) {
  axis = frame.axis

  if axis.shows(store.today) {
    <div class="mark today" style.left="{axis.at(store.today)}%"><span>"Today"</span></div>
  }
  if axis.shows(mission.release()) {
    across = axis.at(mission.release() + 1)
    <div class="mark release" class.at-edge={across > 96.0} style.left="{across}%">
      <span>"Release"</span>
    </div>
  }

  safe = expected.last_safe_day()

  if mission.deployment.recovered is none and safe >= mission.start() and axis.shows(safe) {
    <div
      class="safe-day"
      style.left="{axis.at(safe + 1)}%"
      style.top="{frame.y(mission.reserve())}%"
    ></div>
  }
}

view Readout(frame: Plot, day: Int, left: Str) {
  <div
    class="mark readout"
    class.flipped={frame.axis.at(day) > 50.0}
    style.left="{frame.axis.at(day)}%"
  >
    <span><b>{words.day(day)}</b> " {left}"</span>
  </div>
}

// What the battery is doing on each stretch of the chart.
view Stints(frame: Plot, mission: Mission) {
  live shown = ledger.stints(mission, frame.axis.end).filter(it => it.end > frame.axis.first)

  <ol class="stints" aria-label="What the battery is doing">
    for stint in @shown {
      name = words.activity(stint.activity, mission)
      <li
        class.recording={stint.activity is :recording(_)}
        style.width="{frame.axis.width(stint.first, stint.end)}%"
        data-tip={name}
      >
        <span>{name}</span>
      </li>
    }
  </ol>
}
