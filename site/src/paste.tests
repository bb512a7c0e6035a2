import ./examples { day, reading }
import ./hardware { Collar }
import ./visits { three_animals_book }

const today = day("2027-09-01")

// A refused paste has to leave the book as it was.
fn faults(text: Str) -> List<(Int, Fault)> {
  var book = three_animals_book()
  _ = save_all(edit book, text, today) catch bad {
    expect book == three_animals_book()
    return bad.lines.map(it => (it.number, it.fault))
  }

  []
}

test "each line goes to the battery that was in its collar on its day, and the later of two wins" {
  var book = three_animals_book()
  text = "C-1,2027-07-31,1,2\nC-1,2027-08-20,3,4\nC-2,2027-09-01,5,6\nC-1,2027-09-01,7,8\nC-1,2027-07-31,9,10"
  expect save_all(edit book, text, today).size == 4
  expect book.batteries[2].readings == [reading("2027-07-31", 9, 10), reading("2027-09-01", 5, 6)]
  expect book.batteries[10].readings == [reading("2027-08-20", 3, 4), reading("2027-09-01", 7, 8)]
}

test "commas or tabs part the fields, and blank lines and spaces are ignored" {
  var book = three_animals_book()
  text = each(
    "C-1, 2027-05-20, 4000, 4200",
    "C-1\t2027-05-20\t4000\t4200\r\n",
    "\n \t \r\n  c-1 ,2027-05-20\u{a0},4000  , 4200  \n\n",
    "C-1,\t2027-05-20,\t4000,\t4200",
    "C-1, 2027-05-20\t4000\t4200\t\t",
  )

  expect save_all(edit book, text, today).size == 1
  expect book.batteries[2].readings == [reading("2027-05-20", 4000, 4200)]
}

test "between tabs, a serial may have a comma" {
  var book = three_animals_book()
  _ = book.save_collar(1, Collar { ..book.collars[1], serial: "C,1" })
  expect save_all(edit book, "C,1\t2027-05-20\t4000\t4200", today).size == 1
}

test "a bad line is given with its reason, even if a later one would replace it" {
  (line, fault) = each(
    ("C-1, 2027-05-20, 4000", Fault.not_four_fields),
    ("C-1, 2027-05-20, 4,000, 4,200", :not_four_fields),
    ("C-9, 2027-05-20, 1, 2", :no_such_collar),
    (",,,", :no_such_collar),
    ("C-1, 2027-02-30, 1, 2", :not_a_day),
    ("C-1, 20/05/2027, 1, 2", :not_a_day),
    ("C-1, 2027-09-02, 1, 2", :refused(:reading_after_today)),
    ("C-1, 9999-12-31, 1, 2", :refused(:reading_after_today)),
    ("C-1, 0001-01-01, 1, 2", :collar_not_out),
    ("C-1, 2027-02-08, 1, 2", :collar_not_out),
    ("C-1, 2027-08-01, 1, 2", :collar_not_out),
    ("C-1, 2027-05-20, 4000.5, 4200", :not_whole_mah),
    ("C-1, 2027-05-20, -1, 2", :not_whole_mah),
    ("C-1, 2027-05-20, 1, 99999999999999999999", :not_whole_mah),
    ("C-1\t2027-05-20\t4,200\t", :not_whole_mah),
    ("C-1, 2027-05-20, 2, 1", :low_above_high),
    ("C-1, 2027-05-20, 1, 7301", :refused(:reading_above_rating(7300))),
  )

  expect faults("C-1, 2027-05-19, 1, 2\n\n{line}\nC-1, 2027-05-20, 1, 2") == [(3, fault)]
}

type Pick = Int where 0 <= it < 6
data Line { is_second_collar: Bool, when: Pick, low: u8, high: u8, has_tabs: Bool }
type Lines = List<Line> where it.size <= 4

const pasted_days = [
  "2027-07-31", "2027-08-01", "2027-08-20", "2027-08-31", "2027-09-01", "2027-09-02",
]

test "a paste is its lines saved in turn, or else nothing" (lines: Lines) {
  var expected = three_animals_book(), bad = List<Int>(), text = ""
  for index, it in lines {
    fields: List<Text> = [
      if it.is_second_collar { "C-2" } else { "C-1" },
      pasted_days[it.when],
      "{it.low}",
      "{it.high}",
    ]
    text.add(fields.join(if it.has_tabs { "\t" } else { ", " }) + "\n")
    battery_id = match (it.is_second_collar, it.when) {
      (false, 0) | (true, 4) => 2
      (false, 2..=4) => 10
      else => 0
    }

    if battery_id == 0 or it.low > it.high {
      bad.push(index + 1)
    } else {
      expected.save_reading(battery_id, reading(pasted_days[it.when], it.low, it.high), today)
    }
  }

  expect faults(text).map(it => it.0) == bad
  if not bad.is_empty() { return }

  var book = three_animals_book()
  expect save_all(edit book, text, today).size
    == expected.batteries.values().sum(it => it.readings.size)
  expect book == expected
}
