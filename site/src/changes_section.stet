// The schedules that a collar has been given, in the order that they were entered.
import icons { Icon }
import widgets/dialog
import widgets/toasts
import ./consent
import ./harm { Harm, harm_of_removing }
import ./mission { Mission }
import ./move_form { MoveForm }
import ./parts { Periods }
import ./program { Change }
import ./schedule { Schedule }
import ./store
import ./words

// What has to be agreed to before a change is removed, if anything.
fn cautions(change: Change, risk: Harm?) -> List<Text> {
  var found = List<Text>()
  if risk is some(it) { found.push(words.warning(it)) }
  first = change.first_day.day_number()
  if first <= store.today {
    found.push(
      "The days since {words.day(first)} will be charged as if it had never been made. To end it instead, record another change."
    )
  }

  found
}

// With no cautions, there's nothing to ask.
fn is_agreed(change: Change, risk: Harm?) -> Bool {
  detail = cautions(change, risk).join(" ")
  detail == ""
    or await dialog.confirm(
      "Remove the change to {change.schedule.name}?",
      detail: detail,
      accept: "Remove",
      is_destructive: true,
    )
}

pub view ChangesSection(id: Int, mission: Mission) {
  var moving: (Size, Change)? = none

  action remove(index: Size, change: Change) {
    skip if running

    // Unlike the forms, this asks before it tries, since the book wouldn't stop the removal of a
    // change merely for having begun.
    (deployment_id, risk) = (id, harm_of_removing(mission, index, store.today))
    if not await is_agreed(change, risk) { return }
    await consent.save(
      accepted => {
        today = store.today
        store.change(
          book => book.remove_change(deployment_id, index, change, today, accepted: accepted)
        )
        toasts.show("Removed the change to {change.schedule.name}.")
      },
      consent.harm_in,
      found => await is_agreed(change, found),
      agreed: risk,
    ) catch refusal {
      toasts.show(words.refusal(refusal), kind: :error)
    }
  }

  program = mission.deployment.program

  <section class="changes">
    <h2>"Schedules on this collar"</h2>
    <ol class="list" tabindex="-1">
      <li><Entry schedule={program.opening} when="From the start"/></li>
      for index, change in program.changes key (index, program.changes.size) {
        <li>
          <Entry schedule={change.schedule} when={words.span(change.span())}/>
          match mission.deployment.first_day_of(index, mission.start()) {
            none => <span class="badge">"Never in force"</span>
            some(day) => if day > mission.release() { <span class="badge">"After release"</span> }
          }
          <button
            class="ghost icon"
            aria-label="Move the days of change {index + 1}"
            data-tip="Move its days"
            on.click={@moving = (index, change)}
          >
            <Icon name={icons.calendar_range}/>
          </button>
          <button
            class="ghost icon"
            aria-label="Remove change {index + 1}"
            data-tip="Remove this change"
            on.click={remove(index, change)}
          >
            <Icon name={icons.x}/>
          </button>
        </li>
      }
    </ol>
    if @moving is some((index, change)) {
      <MoveForm id={id} mission={mission} index={index} change={change} on.close={@moving = none}/>
    }
  </section>
}

view Entry(schedule: Schedule, when: Str) {
  <div>
    {schedule.name}
    <small>"{when}, in batches of {schedule.batch}"</small>
    <Periods schedule={schedule}/>
  </div>
}
