import json
import test_tabs { BrowserTab, css }
import ./examples { reading }
import ./visits {
  last_safe_day, may_20, open_with, put_saved_book, read_bear, reading_rows, remove_reading,
  saved_book, three_animals_book,
}

with test_tabs

const field = "Readings, one to a line"

fn save_lines(tab: BrowserTab, lines: [Str]) {
  tab.type(field, lines.join("\n"))
  tab.click("Save")
}

fn told(tab: BrowserTab) -> List<Text> { tab.texts(css("dialog :is(h2, p, li)")) }

test "a paste says how many readings were saved, and which don't fit" {
  tab = open_with(read_bear("2027-09-01", []), today: "2027-06-10")
  tab.click("Paste readings")
  save_lines(tab, [
    "C-1, 2027-06-10, 3160, 3360",
    "C-1, 2027-06-03, 3440, 3640",
    "C-1, 2027-05-27, 3720, 3920",
    "C-1, 2027-05-20, 4000, 4200",
  ])

  expect told(tab) == [
    "Saved 4 readings",
    "1 reading doesn't fit.",
    "C-1: 3,160 to 3,360 mAh for Jun 10, 2027 is 10 mAh too low, reckoned from May 20, 2027.",
  ]
  tab.click("Done")
  expect tab.is_visible("Dates may be wrong")
  tab.click("Bear")
  expect tab.texts(css("h1")) == ["Bear Will last"] and last_safe_day(tab) == "Sep 12, 2027"
  expect tab.has_text(css(".doubt"), "These dates may be wrong.")

  remove_reading(tab, "May 20, 2027")
  expect reading_rows(tab).map(row => row.ends_with("|Fits")) == [true, true, true]
  expect tab.count(css(".doubt")) == 0
}

test "a bad line stops the whole paste, and one Undo takes back a good one" {
  tab = open_with(three_animals_book(), today: "2027-09-01")
  before = saved_book(tab)
  lines = [
    "C-1, 2027-07-31, 3000, 3100",
    "",
    "C-1, 2027-08-25, 6000, 6200",
    "C-1, 2027-08-10, 3000, 3100",
    "C-9, 2027-08-25, 1, 2",
  ]

  tab.click("Paste readings")
  save_lines(tab, lines)
  expect told(tab)[1..] == [
    "Line 4: The collar wasn't out on that day.",
    "Line 5: There's no such collar.",
    "Nothing was saved, since 2 lines are bad.",
  ]
  expect tab.value(field) == lines.join("\n") and saved_book(tab) == before

  save_lines(tab, lines[..3])
  expect told(tab) == ["Saved 2 readings", "They all fit."]
  tab.click("Done")
  tab.click("Batteries")
  expect tab.texts(css(".left")) == ["2,908 to 3,064 mAh", "5,916 to 6,151 mAh"]
  tab.click("Undo")
  expect saved_book(tab) == before and tab.is_disabled("Undo")
}

test "a line that the book refuses is given with the book's reason" {
  book = read_bear("2027-07-01", [])
  tab = open_with(book)
  tab.click("Paste readings")
  save_lines(tab, ["C-1, 2027-02-20, 5000, 5200", "C-1, 2027-03-01, 5000, 7301"])
  expect told(tab)[1..] == [
    "Line 2: The high figure is above the battery's rating of 7,300 mAh.",
    "Nothing was saved, since 1 line is bad.",
  ]
  expect saved_book(tab) == json.encode(book)
}

test "a blank paste saves nothing, and leaves nothing to undo" {
  tab = open_with(three_animals_book(), today: "2027-09-01")
  tab.click("Paste readings")
  save_lines(tab, ["", " "])
  expect tab.texts(css("dialog [role=alert]")) == ["Paste at least one reading."]
  tab.click("Cancel")
  expect tab.is_disabled("Undo")
}

test "a paste keeps what another tab saved meanwhile, and is checked against it" {
  tab = open_with(read_bear("2027-09-01", []), today: "2027-05-21")
  tab.click("Paste readings")
  put_saved_book(tab, json.encode(read_bear("2027-09-01", [may_20])), is_heard: each(true, false))
  save_lines(tab, ["C-1, 2027-05-21, 1, 2", "C-1, 2027-05-21, 3000, 3200"])
  expect told(tab)[0] == "Saved 1 reading" and told(tab)[2].contains("770 mAh too low")
  expect saved_book(tab)
    == json.encode(read_bear("2027-09-01", [may_20, reading("2027-05-21", 3000, 3200)]))
}
