import test_tabs { css }
import ./book { Book }
import ./examples { date, day, steady }
import ./program { Change }
import ./visits { deploy, open_with, rows, widths, wolf_book }

with test_tabs

test "the ledger adds up the shelf and every schedule" {
  var book = wolf_book("2027-07-09")
  burst = Change {
    first_day: date("2027-02-19"),
    last_day: date("2027-03-20"),
    schedule: steady(30),
  }

  book.change_schedule(3, burst, day("2027-03-01"))
  tab = open_with(book, "/?deployment=3")
  expect rows(tab) == [
    "Usable when new Rated at 7,300 mAh|||7,300|5,840",
    "On the shelf Nov 1, 2026 to Feb 8, 2027|100||−100|−200",
    "Every 60 Feb 9, 2027 to Feb 18, 2027|10|240|−160|−300",
    "Every 30 Feb 19, 2027 to Mar 20, 2027|30|1,440|−840|−1,620",
    "Every 60 Mar 21, 2027 to Jul 9, 2027|111|2,664|−1,776|−3,330",
    "Beacon reserve For 30 days of searching|||−300|−300",
    "To spare at release|||4,124|90",
  ]
}

test "a plan that needs too much shows the shortfall" {
  var book = wolf_book("2027-03-10")
  book.change_schedule(
    3,
    Change { first_day: date("2027-02-09"), schedule: steady(5, batch: 8) },
    day("2027-03-01"),
  )
  tab = open_with(book, "/?deployment=3")
  expect tab.texts(css(".needs"))
    == ["In the worst case, this plan needs 7,160 mAh, and the battery holds 5,840."]
  expect tab.texts(css(".ledger .key li")) == [
    "Reserve 300",
    "Before going out 200",
    "Standby and self-discharge 180",
    "Fixes 4,320",
    "Transmissions 2,160",
  ]
  expect tab.texts(css(".ledger td .danger")) == ["−1,320"]
}

test "a finished deployment ends with what was left, and holds no reserve" {
  var book = Book()
  deploy(edit book, "Elk", "2027-02-18", recovered: "2027-02-20")
  tab = open_with(book, "/?deployment=3")
  expect tab.texts(css(".ledger tbody td"))[15..].join("|")
    == "After release Feb 19, 2027 to Feb 20, 2027|2||−10|−60|Left at recovery|||7,030|5,280"
}

test "the bar lays the plan's needs against the battery, to scale" {
  tab = open_with(wolf_book("2027-07-08"), "/?deployment=3")

  // These are in hundreds of mAh, for 150 days.
  expect widths(tab, ".budget i", ".budget", 58.4) == [3.0, 2.0, 9.0, 18.0, 18.0]
}
