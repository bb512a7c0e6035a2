// Small views that several screens share.
import fields
import extra/data_table
import ./report { Standing }

pub view StandingBadge(standing: Standing) {
  <span class="badge {standing.tone}">{standing.label}</span>
}

// A table's footer, which is only drawn when there are enough rows to need it.
pub view Pages<T: fields.Fields + Owned + Copy>(table: data_table.table<T>) {
  if table.records.size > data_table.Query {}.page_size { <data_table.Footer table={table}/> }
}
