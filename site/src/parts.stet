// Small views that several screens share.
import fields
import icons { Icon }
import extra/data_table
import widgets/menus
import ./report { Report, Standing }
import ./schedule { Schedule }
import ./store
import ./words

pub view StandingBadge(standing: Standing) {
  <span class="badge {standing.tone}">{standing.label}</span>
}

// A table's footer, which is only drawn when there are enough rows to need it.
pub view Pages<T: fields.Fields + Owned + Copy>(table: data_table.table<T>) {
  if table.records.size > data_table.Query {}.page_size { <data_table.Footer table={table}/> }
}

pub view Periods(schedule: Schedule) {
  <ul class="periods">
    for i, period in schedule.periods key i { <li>{words.period(period)}</li> }
  </ul>
}

pub view RowMenu(name: Str, on.change, on.duplicate, on.delete) {
  <menus.Menu class="ghost icon" aria-label="Actions for {name}">
    view label() { <Icon name={icons.ellipsis}/> }
    <menus.MenuItem on.click={on.change()}>"Edit"</menus.MenuItem>
    <menus.MenuItem on.click={on.duplicate()}>"Add another like it"</menus.MenuItem>
    <menus.MenuItem class="danger" on.click={on.delete()}>"Delete"</menus.MenuItem>
  </menus.Menu>
}

// Where a collar or a battery is, given the deployment that it hasn't come back from, if any.
pub view Whereabouts(out: Report?) {
  if out is some(entry) {
    <a href="?deployment={entry.id}">
      "{if entry.mission.start() > store.today { "Set aside for" } else { "With" }} {entry.mission.deployment.animal}"
    </a>
  } else {
    <span class="muted">"On the shelf"</span>
  }
}
