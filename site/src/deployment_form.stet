// Adds a deployment, or corrects one, and forecasts it as it's typed.
import router
import widgets/dialog
import ./book { Book, LeftBehind, Refusal }
import ./consent
import ./days { BookDate, date_of }
import ./deployment { Deployment, SearchDays }
import ./forms { FormDialog, Problem, needed, needed_text }
import ./parts { StandingBadge }
import ./program { Program }
import ./report { Report, report }
import ./store
import ./words

// While a deployment is being corrected, a `schedule_id` of none keeps the schedule that it has.
data Entry {
  animal: Text = "",
  study: Text = "",
  collar_id: Int? = none,
  battery_id: Int? = none,
  schedule_id: Int? = none,
  start: BookDate?,
  release: BookDate? = none,
  search_days: SearchDays? = 60,
  recovered: BookDate? = none,
}

fn entry_for(saved: Deployment) -> Entry {
  Deployment { animal, study, collar_id, battery_id, start, release, search_days, recovered, .. } =
    saved
  Entry { animal, study, collar_id, battery_id, start, release, search_days, recovered }
}

pub fn check_recovery(recovered: BookDate, start: BookDate) {
  if recovered < start { fail Problem { message: words.refusal(:before_start) } }
  if recovered.day_number() > store.today {
    fail Problem { message: "A recovery can only be entered once it has happened." }
  }
}

fn Entry.checked(self, saved: Deployment?) -> Deployment {
  collar_id = @collar_id else fail Problem { message: "Choose a collar." }
  battery_id = @battery_id else fail Problem { message: "Choose a battery." }
  opening = store.book.schedule(@schedule_id)
    else saved?.program.opening
    else fail Problem { message: "Choose a schedule." }
  (start, release) =
    (needed(@start, "the day that it goes on"), needed(@release, "the planned release"))
  if release < start {
    fail Problem { message: "The release is before the collar goes on." }
  }

  if @recovered is some(recovered) { check_recovery(recovered, start) }
  Deployment {
    animal: @animal.trim(),
    study: @study.trim(),
    collar_id,
    battery_id,
    start,
    release,
    search_days: needed(@search_days, "the days to allow for finding it"),
    program: Program { opening },
    recovered: @recovered,
  }
}

// How the deployment would stand if it were saved, with any yes that it needs, or none if it
// couldn't be.
fn preview(id: Int?, entry: Entry, saved: Deployment?) -> Report? {
  var draft: Book = copy store.book
  accepted = draft.left_behind(id, try entry.battery_id)
  draft_id = draft.save_details(id, entry.checked(saved), accepted: accepted) catch _ {
    return none
  }

  report(draft_id, try draft.mission(draft_id), store.today)
}

fn is_agreed(animal: Str, left: LeftBehind) -> Bool {
  await dialog.confirm(
    "Give {animal} another battery?",
    detail: words.left_behind(left),
    accept: "Change the battery",
    decline: "Go back",
    is_destructive: true,
  )
}

pub view DeploymentForm(id: Int?, saved: Deployment?, on.close) {
  var opened = store.book.details(id)
  var entry = saved.map(entry_for) else Entry { start: date_of(store.today) }
  var problem: Text? = none
  live expected = preview(id, @entry, saved)

  fn save_with(accepted: LeftBehind?) {
    animal = needed_text(@entry.animal, "a name for the animal")
    (saved_id, deployment) = (id, @entry.checked(saved))
    new_id = forms.try_to_save(
      "Saved {animal}.",
      @opened,
      book => book.details(saved_id),
      book => book.save_details(saved_id, deployment, accepted: accepted),
    )
    _ = on.close()
    if saved_id is none { router.push("?deployment={new_id}") }
  }

  action save() {
    skip if running

    @problem = none
    await consent.save(
      accepted => save_with(accepted),
      consent.readings_in,
      left => await is_agreed(@entry.animal.trim(), left),
    ) catch failure {
      // This form has a place for a refusal, where the others that ask have only a toast.
      @problem = match failure {
        Problem(found) => found.message
        Refusal(refusal) => words.refusal(refusal)
      }
    }
  }

  <FormDialog
    title={if id is none { "Add a deployment" } else { "Edit deployment" }}
    problem={@problem}
    on.save={save()}
    on.close={on.close()}
  >
    <div class="pair">
      <label>"Animal" <input value={edit @entry.animal}/></label>
      <label>"Study" <input value={edit @entry.study}/></label>
      <KitFields entry={edit @entry} saved={saved}/>
      <label>
        "Days to find it"
        <input
          inputmode="numeric"
          data-takes="Enter 1 to 365 days, as a whole number."
          value={edit @entry.search_days}
        />
      </label>
      <label>
        "Goes on" <input type="date" data-takes={words.takes_date} value={edit @entry.start}/>
      </label>
      <label>
        "Planned release"
        <input type="date" data-takes={words.takes_date} value={edit @entry.release}/>
      </label>
      <label>
        "Recovered, if it's back"
        <input type="date" data-takes={words.takes_date} value={edit @entry.recovered}/>
      </label>
    </div>
    <small class="muted">
      "The battery keeps a reserve that runs the beacon for the days to find it."
      if id is not none {
        " Choosing another opening schedule corrects the record from the start."
      }
    </small>
    if @expected is some(it) and it.standing != :recovered {
      <p class="preview" role="status">
        <StandingBadge standing={it.standing}/>
        " Last safe day: {words.last_safe_day(it.last_safe_day, it.mission.start(), it.runs_out)}"
      </p>
    }
  </FormDialog>
}

view KitFields(edit entry: Entry, saved: Deployment?) {
  book = store.book

  <label>
    "Collar"
    <select value={edit @entry.collar_id}>
      <option value="">
        if book.collars.is_empty() { "Add a collar first" } else { "Choose…" }
      </option>
      for id, collar in book.collars {
        is_out =
          id != saved?.collar_id and store.out.any(it => it.mission.deployment.collar_id == id)
        <option value="{id}">
          {collar.serial} if is_out { " (out)" }
        </option>
      }
    </select>
  </label>
  <label>
    "Battery"
    <select value={edit @entry.battery_id}>
      <option value="">
        if book.batteries.is_empty() { "Add a battery first" } else { "Choose…" }
      </option>
      for id, battery in book.batteries {
        is_out =
          id != saved?.battery_id and store.out.any(it => it.mission.deployment.battery_id == id)
        <option value="{id}">
          {battery.serial} if is_out { " (out)" }
        </option>
      }
    </select>
  </label>
  <label>
    "Opening schedule"
    <select value={edit @entry.schedule_id}>
      <option value="">
        if saved is some(it) {
          "As it is: {it.program.opening.name}"
        } else if book.schedules.is_empty() {
          "Add a schedule first"
        } else {
          "Choose…"
        }
      </option>
      for id, schedule in book.schedules { <option value="{id}">{schedule.name}</option> }
    </select>
  </label>
}
