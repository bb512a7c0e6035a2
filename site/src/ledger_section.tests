import test_tabs { BrowserTab, css }
import ./book { Book }
import ./days { date_of }
import ./examples { date, day, reading, steady }
import ./hardware { Reading }
import ./program { Change }
import ./visits {
  deploy, lynx_book, may_20, open_read_bear, open_with, open_wolf, rows, widths, wolf_book,
}

with test_tabs

test "the ledger adds up the shelf and every schedule" {
  var book = wolf_book("2027-07-09")
  burst = Change {
    first_day: date("2027-02-19"),
    last_day: date("2027-03-20"),
    schedule: steady(30),
  }

  book.change_schedule(3, burst, day("2027-03-01"))
  tab = open_with(book, "/?deployment=3")
  expect rows(tab) == [
    "Usable when new Rated at 7,300 mAh|||7,300|5,840",
    "On the shelf Nov 1, 2026 to Feb 8, 2027|100||−100|−200",
    "Every 60 Feb 9, 2027 to Feb 18, 2027|10|240|−160|−300",
    "Every 30 Feb 19, 2027 to Mar 20, 2027|30|1,440|−840|−1,620",
    "Every 60 Mar 21, 2027 to Jul 9, 2027|111|2,664|−1,776|−3,330",
    "Beacon reserve For 30 days of searching|||−300|−300",
    "To spare at release|||4,124|90",
  ]
}

test "a plan that needs too much shows the shortfall" {
  var book = wolf_book("2027-03-10")
  book.change_schedule(
    3,
    Change { first_day: date("2027-02-09"), schedule: steady(5, batch: 8) },
    day("2027-03-01"),
  )
  tab = open_with(book, "/?deployment=3")
  expect tab.texts(css(".needs"))
    == ["In the worst case, this plan needs 7,160 mAh, and the battery holds 5,840."]
  expect tab.texts(css(".ledger .key li")) == [
    "Reserve 300",
    "Before going out 200",
    "Standby and self-discharge 180",
    "Fixes 4,320",
    "Transmissions 2,160",
  ]
  expect tab.texts(css(".ledger td .danger")) == ["−1,320"]
}

test "a finished deployment ends with what was left, and holds no reserve" {
  var book = Book()
  deploy(edit book, "Elk", "2027-02-18", recovered: "2027-02-20")
  tab = open_with(book, "/?deployment=3")
  expect tab.texts(css(".ledger tbody td"))[15..].join("|")
    == "After release Feb 19, 2027 to Feb 20, 2027|2||−10|−60|Left at recovery|||7,030|5,280"
}

test "the bar lays the plan's needs against the battery, to scale" {
  tab = open_wolf("2027-07-08")

  // These are in hundreds of mAh, for 150 days.
  expect widths(tab, ".budget i", ".budget", 58.4) == [3.0, 2.0, 9.0, 18.0, 18.0]
}

fn ledger_rows(tab: BrowserTab) -> List<Text> {
  tab.texts(css(".ledger tbody td")).chunks(5).map(cells => cells.join("|"))
}

test "the ledger and the budget show what a reading changed" {
  tab = open_read_bear("2027-09-01", [may_20], today: "2027-05-20")
  expect ledger_rows(tab) == [
    "Usable when new Rated at 7,300 mAh|||7,300|5,840",
    "On the shelf Nov 1, 2026 to Feb 8, 2027|100||−100|−200",
    "Hourly Feb 9, 2027 to Sep 1, 2027|205|4,920|−3,280|−6,150",
    "Changed by readings 1 reading, May 20, 2027|||−1,400|+1,360",
    "Beacon reserve For 30 days of searching|||−300|−300",
    "To spare at release|||2,220|550",
  ]
  expect tab.texts(css(".needs")) == [
    "In the worst case, this plan needs 6,650 mAh, and has 7,200 to draw on. That's 5,840 when new, and 1,360 more by the readings.",
  ]
  expect tab.texts(css(".ledger .key li")).last() == "Readings +1,360"

  tab.click(css("summary"))
  expect tab.has_text(css(".ledger details"), "the first day from which the charge stays down")

  // These are in hundreds of mAh.
  expect widths(tab, ".budget :is(.fixes, .readings)", ".budget", 72.0) == [25.0, 14.0]
}

test "a reading that's bad news makes the budget's battery shorter" {
  tab = open_read_bear("2027-09-01", [reading("2027-05-20", 1800, 2000)], today: "2027-05-20")
  expect tab.has_text(
    css(".needs"),
    "has 5,000 to draw on. That's 5,840 when new, and 840 less by the readings.",
  )
  expect tab.texts(css(".ledger .key li")).last() == "Readings −840"
  expect ledger_rows(tab).last() == "To spare at release|||20|−1,650"
}

test "two years of weekly readings take one row" {
  first = day("2027-02-16")
  readings = List.filled_by(104, i => Reading {
    taken_on: date_of(first + 7 * i),
    low: 7000 - 50 * i,
    high: 7100 - 50 * i,
  })

  tab = open_read_bear("2029-02-15", readings, today: "2029-02-06")

  // The last reading is 1,850 to 1,950, and has 10 days to pay for.
  expect ledger_rows(tab)[2..] == [
    "Hourly Feb 9, 2027 to Feb 15, 2029|738|17,712|−11,808|−22,140",
    "Changed by readings 104 readings, Feb 16, 2027 to Feb 6, 2029|||+6,398|+18,050",
    "Beacon reserve For 30 days of searching|||−300|−300",
    "To spare at release|||1,490|1,250",
  ]
}

test "a reading after a recovery is in the next deployment's ledger, and not in that one's" {
  var book = lynx_book()
  book.save_reading(2, reading("2027-08-10", 3000, 3200), day("2027-09-01"))
  tab = open_with(book, "/?deployment=3", today: "2027-09-01")
  expect ledger_rows(tab).size == 5 and ledger_rows(tab).last() == "Left at recovery|||4,762|450"
  tab.visit("/?deployment=9")
  expect ledger_rows(tab)[3..6] == [
    "On the shelf Aug 1, 2027 to Aug 31, 2027|31||−31|−62",
    "Slow Sep 1, 2027 to Mar 1, 2028|183|1,098|−1,281|−2,196",
    "Changed by readings 1 reading, Aug 10, 2027|||−1,553|+2,568",
  ]
}
