// Adds a schedule, or edits one, with a picture that follows the typing.
import icons { Icon }
import locale
import time { TimeOfDay }
import ./forms { FormDialog, Problem, needed, needed_text }
import ./schedule { Batch, Interval, Minute, Period, Schedule }
import ./schedule_picture { PictureKey, SchedulePicture }
import ./season { MonthDay, Season, all_year }
import ./store
import ./timetable { leap_year }

data DayEntry { month: time.Month, day: time.Day? }

data PeriodEntry {
  key id: Int,
  first: DayEntry,
  last: DayEntry,
  from: TimeOfDay?,
  to: TimeOfDay?,
  interval: Interval?,
}

const hourly = Period { season: all_year, interval: 60 }

fn entry_for(id: Int, period: Period) -> PeriodEntry {
  Season { first, last } = period.season
  PeriodEntry {
    id,
    first: DayEntry { month: first.month, day: first.day },
    last: DayEntry { month: last.month, day: last.day },
    from: TimeOfDay.of(period.from / 60, period.from % 60, 0),
    to: TimeOfDay.of(period.to / 60, period.to % 60, 0),
    interval: period.interval,
  }
}

fn DayEntry.days_in_month(self) -> Int { time.days_in_month(leap_year, @month) }

fn DayEntry.checked(self, what: Str) -> MonthDay {
  day = needed(@day, what)
  if day > @days_in_month() {
    fail Problem {
      message: "{locale.month_name(@month)} has no day {day}. Enter 1 to {@days_in_month()}.",
    }
  }

  MonthDay { month: @month, day }
}

fn minute_of(entry: TimeOfDay?, what: Str) -> Minute {
  given = needed(entry, what)
  given.hour * 60 + given.minute
}

fn PeriodEntry.checked(self, number: Int) -> Period {
  Period {
    season: Season {
      first: @first.checked("the first day of period {number}"),
      last: @last.checked("the last day of period {number}"),
    },
    from: minute_of(@from, "the start time of period {number}"),
    to: minute_of(@to, "the end time of period {number}"),
    interval: needed(@interval, "the minutes between fixes in period {number}"),
  }
}

// The picture leaves out a period that's half typed.
fn finished_periods(entries: [PeriodEntry]) -> List<Period> {
  entries.filter_map(entry => some(entry.checked(0)) catch _ { none })
}

// With no `id`, it adds a schedule, which starts out with the periods of `like`.
pub view ScheduleForm(id: Int?, like: Schedule?, on.close) {
  var opened = store.book.schedule(id)
  var name = if id is none { "" } else { like?.name else "" }
  var batch: Batch? = like?.batch else 6
  var entries = {
    periods = like?.periods else [hourly].list()
    List.filled_by(periods.size, i => entry_for(i, periods[i]))
  }

  var next_id: Int = @entries.size
  var problem: Text? = none

  fn add_period() {
    @entries.push(entry_for(@next_id, hourly))
    @next_id += 1
  }

  fn save() {
    schedule = Schedule {
      name: needed_text(@name, "a name for the schedule"),
      batch: needed(@batch, "the fixes per transmission"),
      periods: List.filled_by(@entries.size, i => @entries[i].checked(i + 1)),
    }

    saved_id = id
    _ = forms.save(
      "Saved {schedule.name}.",
      @opened,
      book => book.schedule(saved_id),
      book => book.save_schedule(saved_id, schedule),
    )
    on.close()
  }

  <FormDialog
    title={if id is none { "Add a schedule" } else { "Edit schedule" }}
    is_wide={true}
    problem={@problem}
    on.save={save() catch found { @problem = found.message }}
    on.close={on.close()}
  >
    <div class="pair">
      <label>"Name" <input value={edit @name}/></label>
      <label>
        "Fixes per transmission"
        <input
          inputmode="numeric"
          data-takes="Enter 1 to 24 fixes, as a whole number."
          value={edit @batch}
        />
      </label>
    </div>
    <ol class="entries" tabindex="-1">
      for i, entry in @entries {
        <PeriodFields
          number={i + 1}
          entry={edit @entries[i]}
          can_remove={@entries.size > 1}
          on.remove={@entries.retain(other => other.id != entry.id)}
        />
      }
    </ol>
    <div class="row">
      <button type="button" class="small" on.click={add_period()}>
        <Icon name={icons.plus}/>"Add a period"
      </button>
      <small class="muted">
        "A season can run through New Year, and hours through midnight. Both ends are included."
      </small>
    </div>
    <SchedulePicture
      schedule={Schedule { name: "", batch: 1, periods: finished_periods(@entries) }}
    />
    <PictureKey/>
    if id is not none {
      <small class="muted">
        "Collars keep the version that they were given. To give one this version, record a change on its deployment."
      </small>
    }
  </FormDialog>
}

view PeriodFields(number: Int, edit entry: PeriodEntry, can_remove: Bool, on.remove) {
  name = "Period {number}"

  <li>
    <DayFields title="First day" name="{name}, first" entry={edit @entry.first}/>
    <DayFields title="Last day" name="{name}, last" entry={edit @entry.last}/>
    <label>"From" <input type="time" aria-label="{name}, from" value={edit @entry.from}/></label>
    <label>"To" <input type="time" aria-label="{name}, to" value={edit @entry.to}/></label>
    <label>
      "Minutes apart"
      <input
        inputmode="numeric"
        aria-label="{name}, minutes apart"
        data-takes="Enter 1 to 1440 minutes, as a whole number."
        value={edit @entry.interval}
      />
    </label>
    <button
      type="button"
      class="ghost icon"
      aria-label="Remove period {number}"
      disabled={not can_remove}
      on.click={on.remove()}
    >
      <Icon name={icons.x}/>
    </button>
  </li>
}

view DayFields(title: Str, name: Str, edit entry: DayEntry) {
  <div class="day">
    <label>
      {title}
      <select aria-label="{name} month" value={edit @entry.month}>
        for month in 1..=12 {
          <option value="{month}">{locale.month_name(month, short: true)}</option>
        }
      </select>
    </label>
    <input
      inputmode="numeric"
      aria-label="{name} day"
      data-takes="Enter a day from 1 to {@entry.days_in_month()}, as a whole number."
      value={edit @entry.day}
    />
  </div>
}
