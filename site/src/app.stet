// The page's frame.
import icons { Icon }
import router
import site
import widgets/toasts
import widgets/tooltips
import ./deployment_screen { DeploymentScreen }
import ./fleet_screen { FleetScreen }
import ./store

// Screens are told apart by the query, so the page works from any folder of any static host.
const config = site.Config { base: "./" }

view Page() {
  <div class="shell">
    <header>
      <a class="brand" href="?"><Icon name={icons.paw_print}/>"Collar Battery Book"</a>
    </header>
    <main class="flow"><Screen/></main>
    <toasts.ToastList/>
    <tooltips.Tooltips/>
  </div>
}

view Screen() {
  if router.query("deployment")?.to_int() is some(id) {
    if store.book.mission(id) is some(mission) {
      <DeploymentScreen key={id} id={id} mission={mission}/>
    } else {
      <div class="empty">
        <h1>"That deployment isn't in this book"</h1>
        <a href="?">"See all deployments"</a>
      </div>
    }
  } else {
    <FleetScreen/>
  }
}
