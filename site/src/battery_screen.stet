// One battery's readings, whether it's in a collar or on the shelf.
import icons { Icon }
import ./hardware { Battery }
import ./readings_section { ReadingsSection }
import ./store
import ./words

pub view BatteryScreen(id: Int, battery: Battery) {
  live left = store.book.life_before(id, store.today)?.left_at(store.today)
  live readings = store.book.readings_of(id)

  facts = [
    battery.kind,
    "Made on {words.day(battery.made_on.day_number())}",
    "Rated at {battery.rated.with_commas()} mAh",
  ]

  <title>"Battery {battery.serial} · Collar Battery Book"</title>
  <header>
    <hgroup>
      <a class="back" href="?show=batteries"><Icon name={icons.arrow_left}/>"All batteries"</a>
      <h1>"Battery {battery.serial}"</h1>
      <p>{facts.filter(fact => fact != "").join(" · ")}</p>
    </hgroup>
  </header>
  if @left is some(amount) {
    <dl class="stats">
      <div>
        <dt>"Left today"</dt>
        <dd>{words.percent_range(amount, battery)}</dd>
        <dd>{words.mah_range(amount)}</dd>
      </div>
    </dl>
  }
  <ReadingsSection battery_id={id} battery={battery} readings={@readings}/>
}
