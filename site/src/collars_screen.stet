// The collars, and what each costs to run.
import fields
import icons { Icon }
import extra/data_table
import ./collar_form { CollarForm }
import ./forms { Editing }
import ./hardware { Collar, Cost }
import ./parts { Pages, RowMenu, Whereabouts }
import ./store
import ./words

data Row {
  id: Int,
  serial: Text,
  model: Text,
  fix: Cost,
  transmission: Cost,
  standby: Cost,
  beacon: Cost,
}

Row is fields.Fields

const columns = [
  data_table.column("serial", "Collar", also_shows: ["model"]),
  data_table.column("where", "Where it is", has_data: false),
  data_table.column("fix.high", "Fix", searchable: false),
  data_table.column("transmission.high", "Transmission", searchable: false),
  data_table.column("standby.high", "Standby a day", searchable: false),
  data_table.column("beacon.high", "Beacon a day", searchable: false),
  data_table.actions_column("Actions"),
]

fn row_for(id: Int, collar: Collar) -> Row {
  Collar { serial, model, fix, transmission, standby, beacon } = collar
  Row { id, serial, model, fix, transmission, standby, beacon }
}

pub view CollarsScreen() {
  var editing: Editing<Collar>? = none
  live table = data_table.table(
    store.book.collars.map(row_for),
    row => "{row.id}",
    columns,
    default_sort: "serial",
  )

  fn remove(row: Row) {
    id = row.id
    store.apply("Deleted collar {row.serial}.", book => book.remove_collar(id))
  }

  <title>"Collars · Collar Battery Book"</title>
  <header>
    <hgroup>
      <h1>"Collars"</h1><p>"What each unit draws, in mAh, from its low figure to its high one."</p>
    </hgroup>
    <button class="primary" on.click={@editing = Editing { id: none, like: none }}>
      <Icon name={icons.plus}/>"Add collar"
    </button>
  </header>
  <div class="stack">
    <div class="row"><data_table.Search table={@table} label="Search collars"/></div>
    <data_table.Table
      table={@table}
      label="Collars"
      empty="There are no collars yet. Add one to begin."
    >
      view cell(row, field) {
        match field {
          "serial" => { {row.serial} <small>{row.model}</small> }
          "where" => <Whereabouts
            out={store.out.first_where(it => it.mission.deployment.collar_id == row.id)}
          />
          "fix.high" => "{words.range(row.fix.low, row.fix.high)}"
          "transmission.high" => "{words.range(row.transmission.low, row.transmission.high)}"
          "standby.high" => "{words.range(row.standby.low, row.standby.high)}"
          "beacon.high" => "{words.range(row.beacon.low, row.beacon.high)}"
          else => <RowMenu
            name={row.serial}
            on.change={@editing = Editing { id: row.id, like: store.book.collars.get(row.id) }}
            on.duplicate={@editing = Editing { id: none, like: store.book.collars.get(row.id) }}
            on.delete={remove(row)}
          />
        }
      }
    </data_table.Table>
    <Pages table={@table}/>
  </div>
  if @editing is some(open) {
    <CollarForm id={open.id} like={open.like} on.close={@editing = none}/>
  }
}
