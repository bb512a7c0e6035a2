// Adds a battery, or edits one.
import ./days { BookDate }
import ./forms { Bounds, FormDialog, needed, needed_text }
import ./hardware { Battery, Capacity, Percent, Share }
import ./store
import ./words

fn entry_for(share: Share?) -> Bounds<Percent> { Bounds { low: share?.low, high: share?.high } }

fn share_of(entry: Bounds<Percent>, what: Str) -> Share {
  (low, high) = entry.checked(what)
  Share { low, high }
}

// With no `id`, it adds a battery, which starts out with the figures of `like`.
pub view BatteryForm(id: Int?, like: Battery?, on.close) {
  var opened = store.book.battery_without_readings(id)
  var serial = if id is none { "" } else { like?.serial else "" }
  var kind = like?.kind else ""
  var made_on: BookDate? = like?.made_on
  var rated: Capacity? = like?.rated
  var usable = entry_for(like?.usable)
  var self_discharge = entry_for(like?.self_discharge)
  var problem: Text? = none

  fn save() {
    battery = Battery {
      serial: needed_text(@serial, "the battery's serial number"),
      kind: @kind.trim(),
      made_on: needed(@made_on, "the day that it was made"),
      rated: needed(@rated, "its rated capacity"),
      usable: share_of(@usable, "the usable share"),
      self_discharge: share_of(@self_discharge, "self-discharge"),
    }

    saved_id = id
    _ = forms.save(
      "Saved battery {battery.serial}.",
      @opened,
      book => book.battery_without_readings(saved_id),
      book => book.save_battery(saved_id, battery),
    )
    on.close()
  }

  <FormDialog
    title={if id is none { "Add a battery" } else { "Edit battery" }}
    problem={@problem}
    on.save={save() catch found { @problem = found.message }}
    on.close={on.close()}
  >
    <div class="pair">
      <label>"Serial number" <input value={edit @serial}/></label>
      <label>"Type" <input value={edit @kind}/></label>
      <label>
        "Made on" <input type="date" data-takes={words.takes_date} value={edit @made_on}/>
      </label>
      <label>
        "Rated capacity, in mAh"
        <input
          inputmode="numeric"
          data-takes="Enter 1 to 1,000,000 mAh, as a whole number."
          value={edit @rated}
        />
      </label>
    </div>
    <div class="bounds">
      <span>"Percent of the rating"</span> <span>"Low"</span> <span>"High"</span>
      <ShareFields name="Usable in the field" entry={edit @usable}/>
      <ShareFields name="Self-discharge a year" entry={edit @self_discharge}/>
    </div>
    <small class="muted">
      "A lithium cell typically gives 80 to 90% of its rating outdoors, and loses 1 to 3% a year from the day that it's made. Use your supplier's figures if you have them."
    </small>
  </FormDialog>
}

view ShareFields(name: Str, edit entry: Bounds<Percent>) {
  takes = "Enter 0 to 100%, with at most 1 decimal place."

  <span>{name}</span>
  <input aria-label="{name}, low" inputmode="decimal" data-takes={takes} value={edit @entry.low}/>
  <input aria-label="{name}, high" inputmode="decimal" data-takes={takes} value={edit @entry.high}/>
}
