// The buttons at the top of a deployment's screen.
import icons { Icon }
import router
import widgets/dialog
import widgets/menus
import ./days { BookDate, date_of }
import ./deployment { Deployment }
import ./deployment_form { DeploymentForm, check_recovery }
import ./forms { FormDialog, needed }
import ./store
import ./words

type Form = details | recovery

pub view Actions(id: Int, deployment: Deployment, battery_serial: Str) {
  var open: Form? = none

  action remove() {
    skip if running

    if deployment.start.day_number() <= store.today {
      is_sure = await dialog.confirm(
        "Delete {deployment.animal}'s deployment?",
        detail: "Battery {battery_serial} will count as having been on the shelf all that time, so it may seem to last longer than it will. Only delete a deployment that didn't happen.",
        accept: "Delete",
        is_destructive: true,
      )

      if not is_sure { return }
    }

    deployment_id = id
    store.apply(
      "Deleted {deployment.animal}'s deployment.",
      book => book.remove_deployment(deployment_id),
    )
    router.replace("?")
  }

  <div class="row">
    if deployment.recovered is none and deployment.start.day_number() <= store.today {
      <button on.click={@open = :recovery}>
        <Icon name={icons.package_check}/>"Mark as recovered"
      </button>
    }
    <button on.click={@open = :details}><Icon name={icons.pencil}/>"Edit"</button>
    <menus.Menu class="ghost icon" aria-label="Actions for {deployment.animal}">
      view label() { <Icon name={icons.ellipsis}/> }
      <menus.MenuItem on.click={Window.print()}>"Print"</menus.MenuItem>
      <menus.MenuItem class="danger" on.click={remove()}>"Delete"</menus.MenuItem>
    </menus.Menu>
  </div>
  match @open {
    some(:details) => <DeploymentForm id={id} saved={copy deployment} on.close={@open = none}/>
    some(:recovery) => <RecoveryForm id={id} deployment={deployment} on.close={@open = none}/>
    none => {}
  }
}

view RecoveryForm(id: Int, deployment: Deployment, on.close) {
  var opened = store.book.details(id)
  var recovered: BookDate? = date_of(store.today)
  var problem: Text? = none

  fn save() {
    (deployment_id, date) = (id, needed(@recovered, "the day that it was recovered"))
    check_recovery(date, deployment.start)
    forms.save(
      "{deployment.animal}'s collar is back.",
      @opened,
      book => book.details(deployment_id),
      book => book.recover(deployment_id, date),
    )
    on.close()
  }

  <FormDialog
    title="Mark as recovered"
    problem={@problem}
    on.save={save() catch found { @problem = found.message }}
    on.close={on.close()}
  >
    <label>
      "Recovered on" <input type="date" data-takes={words.takes_date} value={edit @recovered}/>
    </label>
    <small class="muted">
      "From the next day, the collar and its battery are on the shelf, and can go out again."
    </small>
  </FormDialog>
}
