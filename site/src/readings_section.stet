// A battery's readings, with the latest first, and the form that adds one.
import fields
import icons { Icon }
import time { Date }
import extra/data_table
import widgets/dialog
import widgets/toasts
import ./days { BookDate, date_of }
import ./fit { Checked }
import ./forms { Bounds, FormDialog, needed }
import ./hardware { Battery, Reading, WholeMah }
import ./store
import ./words

// `index` is its place among the battery's readings, and `gap` is 0 if it fits.
data Row { index: Int, taken_on: Date, low: Int, high: Int, gap: Int }
Row is fields.Fields

const columns = [
  data_table.column("taken_on", "Day"),
  data_table.column("low", "Low, mAh"),
  data_table.column("high", "High, mAh"),
  data_table.column("gap", "Fit", cell_class: "wrap"),
  data_table.actions_column("Actions"),
]

const page_size = 10

fn rows_for(readings: [Checked]) -> List<Row> {
  List.filled_by(readings.size, index => {
    Reading { taken_on, low, high } = readings[index].reading
    Row { index, taken_on, low, high, gap: readings[index].misfit?.gap else 0 }
  })
}

pub view ReadingsSection(battery_id: Int, battery: Battery, readings: [Checked]) {
  var is_adding = false
  var query = data_table.Query { page_size }
  live table = data_table.table(
    rows_for(readings).reversed(),
    row => "{row.taken_on}",
    columns,
    @query,
    on.query: @query = value,
  )

  live misfits = readings.count(it => it.misfit is not none)

  action remove(reading: Reading) {
    skip if running

    id = battery_id
    is_sure = await dialog.confirm(
      "Remove the reading of {words.reading(reading)}?",
      detail: "Battery {battery.serial} will be reckoned as if it had never been taken.",
      accept: "Remove",
      is_destructive: true,
    )

    if is_sure {
      store.apply(
        "Removed the reading for {words.day(reading.day())}.",
        book => book.remove_reading(id, reading),
      )
    }
  }

  <section class="stack readings-section" tabindex="-1">
    <div class="row">
      <h2>"Readings of battery {battery.serial}"</h2>
      <button class="end" on.click={@is_adding = true}>
        <Icon name={icons.plus}/>"Add a reading"
      </button>
    </div>
    if readings.is_empty() {
      <p class="muted">"There are none yet. A reading of its charge can narrow the dates."</p>
    } else {
      if @misfits > 0 {
        <p class="warning">"{@misfits.with_noun("reading doesn't", "readings don't")} fit."</p>
      }
      <data_table.Table table={@table} label="Readings">
        view cell(row, field) {
          it = readings.get(row.index) else return
          match field {
            "taken_on" => "{words.day(it.reading.day())}"
            "low" => "{row.low.with_commas()}"
            "high" => "{row.high.with_commas()}"
            "gap" => if it.misfit is some(misfit) {
              <strong class="warning">{words.misfit(misfit)}</strong>
            } else {
              <span class="muted">"Fits"</span>
            }
            else => <button
              class="ghost icon"
              aria-label="Remove the reading for {words.day(it.reading.day())}"
              data-tip="Remove this reading"
              on.click={remove(it.reading)}
            >
              <Icon name={icons.x}/>
            </button>
          }
        }
      </data_table.Table>
      if readings.size > page_size { <data_table.Footer table={@table}/> }
    }
    if @is_adding {
      <ReadingForm battery_id={battery_id} battery={battery} on.close={@is_adding = false}/>
    }
  </section>
}

view ReadingForm(battery_id: Int, battery: Battery, on.close) {
  var taken_on: BookDate? = date_of(store.today)
  var figures = Bounds<WholeMah> {}
  var problem: Text? = none

  fn save() {
    date = needed(@taken_on, "the day of the reading")
    (low, high) = @figures.checked("the charge")
    (id, reading, today) = (battery_id, Reading { taken_on: date, low, high }, store.today)
    store.change(book => book.save_reading(id, reading, today)) catch refusal {
      fail forms.Problem { message: words.refusal(refusal) }
    }

    saved = "Saved the reading for {words.day(reading.day())}."
    misfit = store.book.readings_of(id).first_where(it => it.reading == reading)?.misfit
    toasts.show(if misfit is some(it) { "{saved} It's {words.misfit(it)}." } else { saved })
    on.close()
  }

  takes = "Enter 0 to {battery.rated.with_commas()} mAh, as a whole number."

  <FormDialog
    title="Add a reading of battery {battery.serial}"
    problem={@problem}
    on.save={save() catch found { @problem = found.message }}
    on.close={on.close()}
  >
    <label>"Day" <input type="date" data-takes={words.takes_date} value={edit @taken_on}/></label>
    <div class="pair">
      <label>
        "Low, in mAh" <input inputmode="numeric" data-takes={takes} value={edit @figures.low}/>
      </label>
      <label>
        "High, in mAh" <input inputmode="numeric" data-takes={takes} value={edit @figures.high}/>
      </label>
    </div>
    <small class="muted">
      "This is the charge at the midnight that begins that day."
      if @taken_on is some(date) and battery.reading_on(date.day_number()) is some(other) {
        " It will replace that day's reading of {words.figures(other)}."
      }
    </small>
  </FormDialog>
}
