// The page's frame.
import icons { Icon }
import site
import ./fleet_screen { FleetScreen }

// Screens are told apart by the query, so the page works from any folder of any static host.
const config = site.Config { base: "./" }

view Page() {
  <div class="shell">
    <header>
      <a class="brand" href="?"><Icon name={icons.paw_print}/>"Collar Battery Book"</a>
    </header>
    <main class="flow"><FleetScreen/></main>
  </div>
}
