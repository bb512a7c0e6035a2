// Adds a collar, or edits one.
import ./forms { Bounds, FormDialog, needed_text }
import ./hardware { Collar, Cost, Draw }
import ./store

fn entry_for(cost: Cost?) -> Bounds<Draw> { Bounds { low: cost?.low, high: cost?.high } }

fn cost_of(entry: Bounds<Draw>, what: Str) -> Cost {
  (low, high) = entry.checked(what)
  Cost { low, high }
}

// With no `id`, it adds a collar, which starts out with the figures of `like`.
pub view CollarForm(id: Int?, like: Collar?, on.close) {
  var opened = store.book.collar(id)
  var serial = if id is none { "" } else { like?.serial else "" }
  var model = like?.model else ""
  var fix = entry_for(like?.fix)
  var transmission = entry_for(like?.transmission)
  var standby = entry_for(like?.standby)
  var beacon = entry_for(like?.beacon)
  var problem: Text? = none

  fn save() {
    collar = Collar {
      serial: needed_text(@serial, "the collar's serial number"),
      model: @model.trim(),
      fix: cost_of(@fix, "a fix"),
      transmission: cost_of(@transmission, "a transmission"),
      standby: cost_of(@standby, "standby"),
      beacon: cost_of(@beacon, "the beacon"),
    }

    saved_id = id
    _ = forms.save(
      "Saved collar {collar.serial}.",
      @opened,
      book => book.collar(saved_id),
      book => book.save_collar(saved_id, collar),
    )
    on.close()
  }

  <FormDialog
    title={if id is none { "Add a collar" } else { "Edit collar" }}
    problem={@problem}
    on.save={save() catch found { @problem = found.message }}
    on.close={on.close()}
  >
    <div class="pair">
      <label>"Serial number" <input value={edit @serial}/></label>
      <label>"Model" <input value={edit @model}/></label>
    </div>
    <div class="bounds">
      <span>"Energy cost, in mAh"</span> <span>"Low"</span> <span>"High"</span>
      <CostFields name="One fix" entry={edit @fix}/>
      <CostFields name="One transmission" entry={edit @transmission}/>
      <CostFields name="A day on standby" entry={edit @standby}/>
      <CostFields name="A day of the beacon" entry={edit @beacon}/>
    </div>
    <small class="muted">
      "The low figures give the late dates, and the high figures the early ones. A day of the beacon is all that the collar draws once positions have stopped."
    </small>
  </FormDialog>
}

view CostFields(name: Str, edit entry: Bounds<Draw>) {
  takes = "Enter 0 to 1,000 mAh, with at most 3 decimal places."

  <span>{name}</span>
  <input aria-label="{name}, low" inputmode="decimal" data-takes={takes} value={edit @entry.low}/>
  <input aria-label="{name}, high" inputmode="decimal" data-takes={takes} value={edit @entry.high}/>
}
