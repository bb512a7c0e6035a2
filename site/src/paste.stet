// Many readings at once, from lines such as "C-1, 2027-05-20, 4000, 4200".
import time { Date }
import unicode
import ./book { Book, Refusal }
import ./days { Day }
import ./hardware { Reading, WholeMah }

pub type Fault =
  | not_four_fields
  | no_such_collar
  | not_a_day
  | not_whole_mah
  | low_above_high
  | collar_not_out
  | refused(Refusal)

// Lines are numbered from 1, and blank ones count.
pub data BadLine { key number: Int, fault: Fault }

pub data BadPaste { lines: List<BadLine> }

pub data Placed { collar_id: Int, battery_id: Int, reading: Reading }

// One kind of separator is tried before both, so that the comma in a spreadsheet's "4,200" isn't
// taken to part two figures.
fn fields_of(line: Str) -> List<Str>? {
  ways = [
    line.split_text(","),
    line.split_text("\t"),
    unicode.trim(line).split_in(ascii_set(",\t")),
  ]
  ways.first_where(fields => fields.size == 4)?.map(field => unicode.trim(field))
}

fn figure(field: Str) -> WholeMah {
  WholeMah.of(field.to_int() else fail Fault.not_whole_mah) else fail Fault.not_whole_mah
}

// `collar_ids` has each collar under the key of its serial.
fn place(book: Book, collar_ids: Map<Text, Int>, line: Str, today: Day) -> Placed {
  claim if succeeds {
    book.battery_in(result.collar_id, result.reading.day()) == result.battery_id
  }

  some([serial, day, low_field, high_field]) = fields_of(line) else fail Fault.not_four_fields
  collar_id = collar_ids.get(unicode.name_key(serial)) else fail Fault.no_such_collar
  taken_on = Date.parse(day) else fail Fault.not_a_day
  if taken_on.day_number() > today { fail Fault.refused(:reading_after_today) }
  battery_id = book.battery_in(collar_id, taken_on.day_number()) else fail Fault.collar_not_out
  (low, high) = (figure(low_field), figure(high_field))
  if low > high { fail Fault.low_above_high }
  Placed { collar_id, battery_id, reading: Reading { taken_on, low, high } }
}

// Saves every line's reading, or none if any line is bad. Of two for one battery and day, only the
// later is saved and returned.
pub fn save_all(edit book: Book, text: Str, today: Day) -> List<Placed> fails BadPaste {
  claim if fails { identical(book, old book) }

  collar_ids = Map.of(book.collars.keys(), id => (unicode.name_key(book.collars[id].serial), id))
  var draft: Book = copy book
  var saved = Map<(Int, Int), Placed>(), bad = List<BadLine>()
  for index, line in text.lines() {
    if unicode.trim(line).is_empty() { continue }
    {
      it = place(book, collar_ids, line, today)
      draft.save_reading(it.battery_id, it.reading, today) catch refusal {
        fail Fault.refused(refusal)
      }

      saved[(it.battery_id, it.reading.day())] = it
    } catch fault {
      bad.push(BadLine { number: index + 1, fault })
    }
  }

  if not bad.is_empty() { fail BadPaste { lines: bad } }
  book = draft
  saved.values()
}
