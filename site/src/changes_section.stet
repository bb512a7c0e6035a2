// The schedules that a collar has been given, in the order that they were entered.
import icons { Icon }
import widgets/dialog
import ./mission { Mission }
import ./parts { Periods }
import ./program { Change }
import ./schedule { Schedule }
import ./store
import ./words

fn span(change: Change) -> Text {
  first = words.day(change.first_day.day_number())
  if change.last_day is some(last) {
    "{first} to {words.day(last.day_number())}"
  } else {
    "From {first}"
  }
}

pub view ChangesSection(id: Int, mission: Mission) {
  action remove(index: Size, change: Change) {
    skip if running

    first = change.first_day.day_number()
    if first <= store.today {
      is_sure = await dialog.confirm(
        "Remove the change to {change.schedule.name}?",
        detail: "The days since {words.day(first)} will be charged as if it had never been made. To end it instead, record another change.",
        accept: "Remove",
        is_destructive: true,
      )

      if not is_sure { return }
    }

    deployment_id = id
    store.apply(
      "Removed the change to {change.schedule.name}.",
      book => book.remove_change(deployment_id, index, change),
    )
  }

  program = mission.deployment.program

  <section class="changes">
    <h2>"Schedules on this collar"</h2>
    <ol class="list" tabindex="-1">
      <li><Entry schedule={program.opening} when="From the start"/></li>
      for index, change in program.changes key (index, program.changes.size) {
        <li>
          <Entry schedule={change.schedule} when={span(change)}/>
          match mission.deployment.first_day_of(index, mission.start()) {
            none => <span class="badge">"Never in force"</span>
            some(day) => if day > mission.release() { <span class="badge">"After release"</span> }
          }
          <button
            class="ghost icon"
            aria-label="Remove change {index + 1}"
            data-tip="Remove this change"
            on.click={remove(index, change)}
          >
            <Icon name={icons.x}/>
          </button>
        </li>
      }
    </ol>
  </section>
}

view Entry(schedule: Schedule, when: Str) {
  <div>
    {schedule.name}
    <small>"{when}, in batches of {schedule.batch}"</small>
    <Periods schedule={schedule}/>
  </div>
}
