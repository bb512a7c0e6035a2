// Moves the days of a recorded change, and says what that would do as they're typed.
import browser
import widgets/dialog
import widgets/toasts
import ./book { Refusal }
import ./change_days { Span, TypedDays, as_typed }
import ./consent
import ./forecast { forecast }
import ./forms { FormDialog }
import ./harm { Harm }
import ./mission { Mission }
import ./moving { Verdict, corrects_record, weigh }
import ./outcome { Outcome }
import ./program { Change }
import ./store
import ./words

const half_typed = "The last day isn't a whole date. Finish it, or clear it."

fn is_agreed(change: Change, harm: Harm) -> Bool {
  await dialog.confirm(
    "Move the days of {change.schedule.name}?",
    detail: words.warning(harm, now: "now", then: "after the move"),
    accept: "Move",
    is_destructive: true,
  )
}

// `change` is what was at `index` as the form opened.
pub view MoveForm(id: Int, mission: Mission, index: Size, change: Change, on.close) {
  var typed = TypedDays { first_day: change.first_day, last_day: as_typed(change.last_day) }
  var is_half_typed = false

  live obstacle: Text? = if mission.deployment.program.changes.get(index) != change {
    words.refusal(:changed_meanwhile)
  } else if @typed.mistake(mission.limits()) is some(mistake) {
    words.mistake(mistake)
  } else if @is_half_typed {
    half_typed
  } else {
    none
  }

  live span = if @obstacle is none { @typed.span(mission.limits()) } else { none }
  live verdict = @span.map(to => weigh(mission, index, to, store.today))

  action save() {
    skip if running

    to = @span else return
    if change.moved(to) == change { return on.close() }
    (deployment_id, place, opened) = (id, index, copy change)
    await consent.save(
      accepted => {
        today = store.today
        store.change(
          book => book.move_change(deployment_id, place, opened, to, today, accepted: accepted)
        )
        toasts.show("Moved the days of {change.schedule.name}.")
        await on.close()
      },
      consent.harm_in,
      found => await is_agreed(change, found),
    ) catch Refusal(refusal) {
      // Only a tab that was out of date is refused outright, and its form then catches up.
      toasts.show(words.refusal(refusal), kind: :error)
    }
  }

  <FormDialog
    title="Move the days of {change.schedule.name}"
    problem={none}
    can_save={@span is not none and @verdict != :refused}
    on.save={save()}
    on.close={on.close()}
  >
    <div class="pair">
      <label>"First day" <input type="date" value={edit @typed.first_day}/></label>
      <LastDay text={edit @typed.last_day} is_half_typed={edit @is_half_typed}/>
    </div>
    <div role="status">
      if @obstacle is some(message) {
        <p class="alert danger">{message}</p>
      } else if @span is some(to) and @verdict is some(verdict) {
        <MoveOutcome mission={mission} index={index} to={to} verdict={verdict}/>
      }
    </div>
  </FormDialog>
}

// A browser gives a half-typed date as a blank, which would mean that the change runs on. It sends
// no input event between the two, so this looks after each key. The planner doesn't, and answers as
// if there were no last day, in so many words.
view LastDay(edit text: Text, edit is_half_typed: Bool) {
  var times_cleared = 0

  fn watch(field: HTMLInputElement) {
    field.on_input(_ => @is_half_typed = field.validity.bad_input)
    field.on_keyup(_ => @is_half_typed = field.validity.bad_input)
  }

  <label>
    "Last day, if any"
    <input key={@times_cleared} type="date" value={edit @text} on.mount={watch(element)}/>
  </label>
  <button
    type="button"
    class="link clear"
    on.click={
      (@text, @is_half_typed) = ("", false)
      @times_cleared += 1
    }
  >
    "Clear the last day"
  </button>
}

view MoveOutcome(mission: Mission, index: Size, to: Span, verdict: Verdict) {
  moved = mission.moved(index, to)

  <Outcome mission={mission} edited={moved} expected={forecast(moved, store.today)}>
    if corrects_record(mission, index, to, store.today) { <p>"This corrects the record."</p> }
    match verdict {
      :harmless => {}
      :needs_a_yes(_) => <p>"This collar may then die before its release."</p>
      :refused => <p>
        "The days that it adds could need the beacon's reserve, so it can't be saved."
      </p>
    }
  </Outcome>
}
