// The page's frame.
import icons { Icon }
import router
import site
import widgets/toasts
import widgets/tooltips
import ./batteries_screen { BatteriesScreen }
import ./collars_screen { CollarsScreen }
import ./deployment_screen { DeploymentScreen }
import ./fleet_screen { FleetScreen }
import ./schedules_screen { SchedulesScreen }
import ./store

// Screens are told apart by the query, so the page works from any folder of any static host.
const config = site.Config { base: "./" }

table Section | label: Str {
  deployments | "Deployments"
  schedules   | "Schedules"
  collars     | "Collars"
  batteries   | "Batteries"
}

table Section.icon(self) -> icons.Drawing {
  :deployments => icons.map_pin
  :schedules   => icons.calendar_clock
  :collars     => icons.radio
  :batteries   => icons.battery_medium
}

live current = Section.from_name(router.query("show") else "") else :deployments

view Page() {
  <div class="shell">
    <header>
      <a class="brand" href="?"><Icon name={icons.paw_print}/>"Collar Battery Book"</a>
      <nav>
        for section in Section.all {
          <a href="?show={section.name}" aria-current={if section == @current { "page" }}>
            <Icon name={section.icon()}/>{section.label}
          </a>
        }
      </nav>
    </header>
    <main class="flow"><Screen/></main>
    <toasts.ToastList/>
    <tooltips.Tooltips/>
  </div>
}

view Screen() {
  if router.query("deployment")?.to_int() is some(id) {
    if store.book.mission(id) is some(mission) {
      <DeploymentScreen key={id} id={id} mission={mission}/>
    } else {
      <div class="empty">
        <h1>"That deployment isn't in this book"</h1>
        <a href="?">"See all deployments"</a>
      </div>
    }
  } else {
    match @current {
      :deployments => <FleetScreen/>
      :schedules => <SchedulesScreen/>
      :collars => <CollarsScreen/>
      :batteries => <BatteriesScreen/>
    }
  }
}
