// The sum behind the forecast: what the battery began with, less everything that draws on it.
import fields
import extra/data_table
import ./ledger { Line }
import ./life { Amount }
import ./mission { Mission }
import ./parts { Pages }
import ./words

data Row {
  id: Text,
  item: Text,
  note: Text,
  days: Int? = none,
  fixes: Int? = none,
  best: Int,
  worst: Int,
}

Row is fields.Fields

const columns = [
  data_table.column("item", "Item", sortable: false, cell_class: "wrap"),
  data_table.column("days", "Days", sortable: false),
  data_table.column("fixes", "Fixes", sortable: false),
  data_table.column("best", "Best case, mAh", sortable: false),
  data_table.column("worst", "Worst case, mAh", sortable: false),
]

fn row(id: Str, item: Str, note: Str, amount: Amount) -> Row {
  Row { id, item, note, best: amount.best, worst: amount.worst }
}

fn line_row(line: Line, mission: Mission) -> Row {
  stint = line.stint
  dates = "{words.day(stint.first)} to {words.day(stint.end - 1)}"
  spent = Amount { worst: -line.cost.worst, best: -line.cost.best }
  Row {
    ..row("{stint.first}", words.activity(stint.activity, mission), dates, spent),
    days: stint.end - stint.first,
    fixes: line.fixes,
  }
}

// However many readings there are, they take one row.
fn readings_row(mission: Mission) -> Row? {
  readings = ledger.readings_in(mission)
  (first, last) = (words.day((try readings.first()).day()), words.day((try readings.last()).day()))
  note = if readings.size == 1 {
    "1 reading, {last}"
  } else {
    "{readings.size.with_commas()} readings, {first} to {last}"
  }

  change = Amount {
    worst: ledger.correction(mission, :worst),
    best: ledger.correction(mission, :best),
  }

  row("readings", "Changed by readings", note, change)
}

fn statement(mission: Mission) -> List<Row> {
  battery = mission.battery
  when_new = Amount { worst: battery.when_new(:worst), best: battery.when_new(:best) }
  var listed =
    [row("new", "Usable when new", "Rated at {battery.rated.with_commas()} mAh", when_new)].list()
  for line in ledger.lines(mission) { listed.push(line_row(line, mission)) }
  if readings_row(mission) is some(changed) { listed.push(changed) }

  is_out = mission.deployment.recovered is none
  if is_out {
    reserve = Amount { worst: -mission.reserve(), best: -mission.reserve() }
    listed.push(
      row(
        "reserve",
        "Beacon reserve",
        "For {words.days(mission.deployment.search_days)} of searching",
        reserve,
      )
    )
  }

  total = Amount { worst: listed.sum(it => it.worst), best: listed.sum(it => it.best) }
  listed
    + [row("total", if is_out { "To spare at release" } else { "Left at recovery" }, "", total)]
}

pub view LedgerSection(mission: Mission) {
  live table = data_table.table(statement(mission), it => it.id, columns)

  <section class="stack ledger">
    <h2>"Where the charge goes"</h2>
    if mission.deployment.recovered is none { <BudgetBar mission={mission}/> }
    <data_table.Table table={@table} label="Ledger">
      view cell(entry, field) {
        match field {
          "item" => {
            <span class.total={entry.id == "total"}>{entry.item}</span>
            if entry.note != "" { <small>{entry.note}</small> }
          }
          "days" => "{entry.days?.with_commas() else ""}"
          "fixes" => "{entry.fixes?.with_commas() else ""}"
          else => {
            charge = if field == "best" { entry.best } else { entry.worst }
            <span class.danger={entry.id == "total" and charge <= 0}>
              if entry.id == "readings" { {words.signed_mah(charge)} } else { {words.mah(charge)} }
            </span>
          }
        }
      }
    </data_table.Table>
    <Pages table={@table}/>
    <Method/>
  </section>
}

view Method() {
  <details>
    <summary>"How this is worked out"</summary>
    <ul>
      <li>
        "The battery is followed a day at a time from the day that it was made. The worst case takes its lowest capacity and every highest cost at once, and the best case the opposite."
      </li>
      <li>
        "A reading is the charge at the midnight that begins its day. There the worst case becomes its low figure and the best case its high one, whatever was forecast. What's to spare starts from the last reading taken by the end of the release day, and one line of the ledger has all that the readings changed."
      </li>
      <li>
        "A reading can lift a case that had run out, so each date is the first day from which the charge stays down to the reserve, or to nothing."
      </li>
      <li>
        "A reading doesn't fit if it's 1 mAh or more below the worst case, or above the best, as reckoned from new or from any one earlier reading. It still counts, and is marked with the widest gap."
      </li>
      <li>
        "The reserve runs the beacon, at its highest cost, for the days allowed to find the collar. The collar is taken to stop its positions when only that is left."
      </li>
      <li>
        "The last safe day is the last that ends with more than the reserve in the worst case, so a search that starts then has all its days."
      </li>
      <li>
        "After the release, the collar may have dropped off or may still be at work. So until it's recovered, each day is charged for the schedule or the beacon: whichever costs more in the worst case, and whichever costs less in the best. Once only the reserve is left, both run the beacon."
      </li>
    </ul>
  </details>
}

// The worst case's needs, laid end to end against what the battery holds. The reserve comes first,
// since it's set aside before anything else. Readings make the battery longer or shorter.
view BudgetBar(mission: Mission) {
  live budget = ledger.budget(mission)

  is_read = not ledger.readings_in(mission).is_empty()
  when_new = mission.battery.when_new(:worst)
  holds = when_new + @budget.correction
  whole = F64(max(max(holds, when_new), max(@budget.total(), 1)))
  parts: List<(Literal, Literal, Int)> = [
    ("reserve", "Reserve", @budget.reserve),
    ("before", "Before going out", @budget.before),
    ("upkeep", "Standby and self-discharge", @budget.upkeep),
    ("fixes", "Fixes", @budget.fixes),
    ("transmissions", "Transmissions", @budget.transmissions),
  ]

  <p class="muted needs">
    "In the worst case, this plan needs {words.mah(@budget.total())} mAh, and "
    if is_read {
      "has {words.mah(holds)} to draw on. That's {words.mah(when_new)} when new, and {words.mah(@budget.correction.abs())} {if holds < when_new { "less" } else { "more" }} by the readings."
    } else {
      "the battery holds {words.mah(holds)}."
    }
  </p>
  <div class="budget" aria-hidden="true">
    for (name, _, charge) in parts key name {
      <i class={name} style.width="{F64(charge) * 100.0 / whole}%"></i>
    }
    <b style.width="{F64(holds) * 100.0 / whole}%"></b>
    if is_read {
      <span
        class="readings"
        style.left="{F64(min(holds, when_new)) * 100.0 / whole}%"
        style.width="{F64(@budget.correction.abs()) * 100.0 / whole}%"
      ></span>
    }
  </div>
  <ul class="key">
    for (name, label, charge) in parts key name {
      <li><i class={name}></i>"{label} {words.mah(charge)}"</li>
    }
    if is_read {
      <li><i class="readings"></i>"Readings {words.signed_mah(@budget.correction)}"</li>
    }
  </ul>
}
