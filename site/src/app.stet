// The page's frame.
import icons { Icon }
import router
import site
import widgets/dialog
import widgets/shortcuts
import widgets/toasts
import widgets/tooltips
import ./batteries_screen { BatteriesScreen }
import ./battery_screen { BatteryScreen }
import ./book_menu { BookMenu, BookNotice }
import ./collars_screen { CollarsScreen }
import ./deployment_screen { DeploymentScreen }
import ./fleet_screen { FleetScreen }
import ./schedules_screen { SchedulesScreen }
import ./store

// Screens are told apart by the query, so the page works from any folder of any static host.
const config = site.Config { base: "./" }

table Section | label: Str {
  deployments | "Deployments"
  schedules   | "Schedules"
  collars     | "Collars"
  batteries   | "Batteries"
}

table Section.icon(self) -> icons.Drawing {
  :deployments => icons.map_pin
  :schedules   => icons.calendar_clock
  :collars     => icons.radio
  :batteries   => icons.battery_medium
}

type Command = undo | redo

const commands = [
  shortcuts.Command { id: Command.undo, label: "Undo", keys: "mod+z" },
  shortcuts.Command { id: Command.redo, label: "Redo", keys: "mod+shift+z" },
]

live current = Section.from_name(router.query("show") else "") else :deployments

view Page() {
  var listener = shortcuts.Listener()

  <div
    class="shell"
    on.keydown={
      // During a trial, someone who presses these means the planner's controls, and not the book.
      if deployment_screen.has_trial { return }
      match @listener.press(event, commands) {
        some(:undo) => store.step_back()
        some(:redo) => store.step_forward()
        none => {}
      }
    }
  >
    <header>
      <a class="brand" href="?"><Icon name={icons.paw_print}/>"Collar Battery Book"</a>
      <nav>
        for section in Section.all {
          <a href="?show={section.name}" aria-current={if section == @current { "page" }}>
            <Icon name={section.icon()}/>{section.label}
          </a>
        }
      </nav>
      <div class="row tools">
        <button
          class="ghost icon"
          aria-label="Undo"
          data-tip="Undo"
          disabled={not store.can_undo}
          on.click={store.step_back()}
        >
          <Icon name={icons.undo_2}/>
        </button>
        <button
          class="ghost icon"
          aria-label="Redo"
          data-tip="Redo"
          disabled={not store.can_redo}
          on.click={store.step_forward()}
        >
          <Icon name={icons.redo_2}/>
        </button>
        <BookMenu/>
      </div>
    </header>
    <main class="flow"><BookNotice/><Screen/></main>
    <dialog.ConfirmDialog/>
    <toasts.ToastList/>
    <tooltips.Tooltips/>
  </div>
}

view Screen() {
  if router.query("deployment")?.to_int() is some(id) {
    if store.book.mission(id) is some(mission) {
      <DeploymentScreen key={id} id={id} mission={mission}/>
    } else {
      <div class="empty">
        <h1>"That deployment isn't in this book"</h1>
        <a href="?">"See all deployments"</a>
      </div>
    }
  } else if router.query("battery")?.to_int() is some(id) {
    if store.book.batteries.get(id) is some(battery) {
      <BatteryScreen key={id} id={id} battery={battery}/>
    } else {
      <div class="empty">
        <h1>"That battery isn't in this book"</h1>
        <a href="?show=batteries">"See all batteries"</a>
      </div>
    }
  } else {
    match @current {
      :deployments => <FleetScreen/>
      :schedules => <SchedulesScreen/>
      :collars => <CollarsScreen/>
      :batteries => <BatteriesScreen/>
    }
  }
}
