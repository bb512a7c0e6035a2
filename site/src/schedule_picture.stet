// A schedule at a glance. The year runs across and the day runs down, with a line for each fix.
import locale
import ./schedule { Minute, Schedule }
import ./timetable { Phase, phases }
import ./words

fn lines(phase: Phase, minutes: [Minute]) -> Text {
  (left, right) = (phase.first.day_of_year() - 1, phase.last.day_of_year())
  minutes.map(minute => "M{left} {minute}H{right}").join("")
}

fn describe(phase: Phase) -> Text {
  dates = "{locale.date(phase.first, :month_and_day)} to {locale.date(phase.last, :month_and_day)}"
  repeats = if phase.repeats > 0 {
    ", after dropping {phase.repeats.with_noun("repeat", "repeats")}"
  } else {
    ""
  }

  "{dates}: {phase.fixes().with_noun("fix", "fixes")} a day{repeats}"
}

pub view SchedulePicture(schedule: Schedule) {
  live year = phases(schedule)

  <figure class="picture">
    <ol class="counts" aria-label="Fixes a day">
      for phase in @year {
        days = phase.last.day_of_year() - phase.first.day_of_year() + 1
        <li
          tabindex="0"
          style.width="{F64(days) / 3.66}%"
          aria-label={describe(phase)}
          data-tip={describe(phase)}
        >
          if days >= 20 { "{phase.fixes()}" }
        </li>
      }
    </ol>
    <div class="hours" aria-hidden="true">
      for hour in 0..=24 by 6 { <span>{words.clock(hour * 60)}</span> }
    </div>
    <svg viewBox="0 0 366 1440" preserveAspectRatio="none" aria-hidden="true">
      <path class="alone" d={@year.map(phase => lines(phase, phase.alone)).join("")}/>
      <path class="shared" d={@year.map(phase => lines(phase, phase.shared)).join("")}/>
    </svg>
    <div class="months" aria-hidden="true">
      for month in 1..=12 { <span>{locale.month_name(month, short: true)}</span> }
    </div>
  </figure>
}

pub view PictureKey() {
  <ul class="key">
    <li><i class="alone"></i>"A fix"</li>
    <li><i class="shared"></i>"Planned by several periods, and counted once"</li>
    <li>"The numbers are fixes a day."</li>
  </ul>
}
