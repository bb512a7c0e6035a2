import test_tabs { css, open_tab, wait }
import ./book { Book }
import ./deployment { Deployment }
import ./examples { date, day, reading }
import ./visits { deploy, figure, figures, lynx_book, open_with, rows, widths }

with test_tabs

fn mixed_book() -> Book {
  var book = Book()
  deploy(edit book, "Elk", "2027-02-20", recovered: "2027-02-21")
  deploy(edit book, "Wolf", "2027-08-04")
  deploy(edit book, "Lynx", "2027-08-05")
  deploy(edit book, "Bear", "2028-04-15")
  deploy(edit book, "Fox", "2027-02-28")
  book
}

test "collars that may die before release come first, and are counted" {
  tab = open_with(mixed_book())
  expect tab.texts(css(".row-link")) == ["Bear", "Lynx", "Fox", "Wolf", "Elk"]
  expect tab.texts(css("td .badge"))
    == ["Won't last", "At risk", "Due back", "Will last", "Recovered"]
  expect figures(tab) == [
    "4", "0 more planned",
    "2", "1 even in the best case",
    "1", "Released, not yet recovered",
    "Aug 4, 2027", "Bear, in 156 days",
  ]
}

test "a row gives the battery, the release and the last safe day" {
  tab = open_with(mixed_book())
  tab.type("Search deployments", "C-3")
  wait(1s)
  expect tab.texts(css("tbody td"))[..5]
    == ["Lynx C-3", "At risk", "69–94%", "Aug 5, 2027", "Aug 4, 2027 1 day before release"]
}

test "a timeline is solid up to the early date, and hatched up to the late one" {
  var book = Book()
  deploy(edit book, "Wolf", "2028-04-01")
  tab = open_with(book)

  // The axis runs for 587 days, from 20 before the start to 150 after the release. At best there
  // are 212 mAh to spare, which the beacon takes in 43 days.
  track = tab.bounding_box(css(".timeline"))
  days = [".sure", ".unsure", ".today"].map(part => {
    ((tab.bounding_box(css(".timeline {part}")).x - track.x) / track.width * 587.0).round()
  })

  expect days == [20.0, 197.0, 40.0]
  expect widths(tab, ".timeline :is(.sure, .unsure)", ".timeline", 587.0) == [177.0, 283.0]
  release = tab.bounding_box(css(".timeline .release"))
  expect ((release.x + release.width / 2.0 - track.x) / track.width * 587.0).round() == 438.0
}

test "a page that's left open moves on to the next day" {
  var book = Book()
  deploy(edit book, "Wolf", "2027-03-01")
  tab = open_with(book)
  expect tab.texts(css("td .badge")) == ["Will last"]
  wait(16h)
  expect tab.texts(css("td .badge")) == ["Due back"]
}

test "an empty book says so, and a first visit has the sample" {
  expect open_tab("/", browser: "new").count(css(".row-link")) == 7
  expect open_with(Book()).is_visible("No collars have gone out yet.")
}

test "an empty book leads the way to its first deployment" {
  tab = open_with(Book())
  tab.click("Add a schedule")
  tab.click("Add schedule")
  tab.type("Name", "Hourly")
  tab.click("Save")
  tab.click("Deployments")
  expect tab.texts(css(".first-steps .row"))
    == ["Add a collar", "Add a battery", "Add a schedule Done"]
}

test "a collar that hasn't gone out yet is counted apart, and has longer to run" {
  var book = Book()
  for animal in ["Moose", "Wolf"] { deploy(edit book, animal, "2027-07-09") }
  moose = book.deployments.get(3) else panic("the moose was added first")
  _ = book.save_details(3, Deployment { ..moose, start: date("2027-03-02") })
  tab = open_with(book)
  expect figure(tab, "In the field") == ["1", "1 more planned"]
  expect figure(tab, "Nearest last safe day") == ["Aug 4, 2027", "Wolf, in 156 days"]
}

test "the list gives each collar's latest reading, and marks one that doesn't fit, in the same order" {
  var book = Book()
  for animal in ["Bear", "Wolf", "Elk", "Fox"] { deploy(edit book, animal, "2027-08-01") }
  for (battery_id, it) in [
    (2, reading("2027-05-20", 5700, 5900)),
    (5, reading("2027-05-20", 1800, 2000)),
    (8, reading("2027-05-06", 100, 7300)),
    (8, reading("2027-05-13", 3000, 3100)),
  ] {
    book.save_reading(battery_id, it, day("2027-05-20"))
  }

  expect rows(open_with(book, today: "2027-05-20")) == [
    "Wolf C-2|At risk|24–27% Read May 20, 2027 640 mAh too low|Aug 1, 2027|Jul 7, 2027 25 days before release Dates may be wrong|2028",
    "Fox C-4|Will last|36–76%|Aug 1, 2027|Aug 4, 2027 3 days after release|2028",
    "Elk C-3|Will last|38–40% Read May 13, 2027|Aug 1, 2027|Aug 9, 2027 8 days after release|2028",
    "Bear C-1|Will last|78–80% Read May 20, 2027 100 mAh too high|Aug 1, 2027|Nov 14, 2027 105 days after release Dates may be wrong|2028",
  ]
}

test "a recovered collar has no warning, and no reading from after it came back" {
  var book = lynx_book()
  for it in [reading("2027-07-20", 10, 20), reading("2027-08-10", 7000, 7100)] {
    book.save_reading(2, it, day("2027-09-01"))
  }

  tab = open_with(book, today: "2027-09-01")
  expect tab.texts(css("tbody td:nth-child(3)"))
    == ["95–96% Read Aug 10, 2027 7,000 mAh too high", "0–0% Read Jul 20, 2027"]
  tab.click("Lynx")
  expect tab.count(css(".doubt")) == 1
  tab.visit("/?deployment=3")
  expect tab.count(css(".doubt")) == 0
}
