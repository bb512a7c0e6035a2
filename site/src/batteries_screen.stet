// The batteries, and what's left in each today.
import fields
import icons { Icon }
import time { Date }
import extra/data_table
import widgets/dialog
import ./battery_form { BatteryForm }
import ./forms { Editing }
import ./hardware { Battery }
import ./life { Amount }
import ./parts { Pages, RowMenu, Whereabouts }
import ./store
import ./words

data Row {
  id: Int,
  serial: Text,
  kind: Text,
  made_on: Date,
  rated: Int,
  worst: Int,
  best: Int,
  readings: Int,
}

Row is fields.Fields

const columns = [
  data_table.column("serial", "Battery", also_shows: ["kind"]),
  data_table.column("where", "Where it is", has_data: false),
  data_table.column("made_on", "Made on", searchable: false),
  data_table.column("rated", "Rated, mAh", searchable: false),
  data_table.column("worst", "Left today", searchable: false),
  data_table.column("readings", "Readings", searchable: false),
  data_table.actions_column("Actions"),
]

fn row_for(id: Int, battery: Battery, left: Amount) -> Row {
  Battery { serial, kind, made_on, rated, .. } = battery
  Row {
    id,
    serial,
    kind,
    made_on,
    rated,
    worst: left.worst,
    best: left.best,
    readings: battery.readings.size,
  }
}

pub view BatteriesScreen() {
  var editing: Editing<Battery>? = none
  live listed = store.book.batteries.map((id, battery) => {
    row_for(
      id,
      battery,
      store.book.life_before(id, store.today)?.left_at(store.today) else panic("it's in the book"),
    )
  })

  live table = data_table.table(@listed, row => "{row.id}", columns, default_sort: "serial")

  action remove(row: Row) {
    skip if running

    // One that a deployment names is refused, so there'd be no point in asking.
    id = row.id
    if row.readings > 0 and not store.book.deployments.any((_, it) => it.battery_id == id) {
      is_sure = await dialog.confirm(
        "Delete battery {row.serial}, and its {row.readings.with_noun("reading", "readings")}?",
        accept: "Delete",
        is_destructive: true,
      )

      if not is_sure { return }
    }

    store.apply("Deleted battery {row.serial}.", book => book.remove_battery(id))
  }

  <title>"Batteries · Collar Battery Book"</title>
  <header>
    <hgroup>
      <h1>"Batteries"</h1>
      <p>"What's left in each, after its time on the shelf and in every collar."</p>
    </hgroup>
    <button class="primary" on.click={@editing = Editing { id: none, like: none }}>
      <Icon name={icons.plus}/>"Add battery"
    </button>
  </header>
  <div class="stack">
    <div class="row"><data_table.Search table={@table} label="Search batteries"/></div>
    <data_table.Table
      table={@table}
      label="Batteries"
      empty="There are no batteries yet. Add one to begin."
    >
      view cell(row, field) {
        match field {
          "serial" => { {row.serial} <small>{row.kind}</small> }
          "where" => <Whereabouts
            out={store.out.first_where(it => it.mission.deployment.battery_id == row.id)}
          />
          "made_on" => "{words.day(row.made_on.day_number())}"
          "rated" => "{row.rated.with_commas()}"
          "worst" => <Gauge row={row}/>
          "readings" => <a href="?show=batteries&battery={row.id}">
            if row.readings == 0 {
              "None yet"
            } else {
              {row.readings.with_noun("reading", "readings")}
            }
          </a>
          else => <RowMenu
            name={row.serial}
            on.change={@editing = Editing { id: row.id, like: store.book.batteries.get(row.id) }}
            on.duplicate={@editing = Editing { id: none, like: store.book.batteries.get(row.id) }}
            on.delete={remove(row)}
          />
        }
      }
    </data_table.Table>
    <Pages table={@table}/>
  </div>
  if @editing is some(open) {
    <BatteryForm id={open.id} like={open.like} on.close={@editing = none}/>
  }
}

view Gauge(row: Row) {
  one_percent = F64(row.rated * 10)

  <span class="left">
    {words.mah_range(Amount { worst: row.worst, best: row.best })}
    <span class="gauge" aria-hidden="true">
      <i style.width="{F64(row.worst) / one_percent}%"></i>
      <i style.width="{F64(row.best - row.worst) / one_percent}%"></i>
    </span>
  </span>
}
