// Opens the page on a book with round numbers. In a page test, today is 1 March 2027.
import json
import test_tabs { BrowserTab, css, open_blank_tab, role, wait }
import ./book { Book }
import ./deployment { Deployment }
import ./examples { battery, between, collar, date, day, reading, steady, wolf }
import ./hardware { Battery, Collar, Reading }
import ./program { Change, Program }
import ./schedule { Schedule }

// Adds a collar and a battery that went out 20 days ago, after 100 on the shelf. As today begins
// they have 5,040 mAh at worst and draw 30 a day, or 6,880 at best and draw 16. So the reserve of
// 300 is reached between 5 August 2027 and, if they're still at work, 15 April 2028.
pub fn deploy(edit book: Book, animal: Str, release: Str, recovered: Str? = none) {
  number = book.deployments.size + 1
  collar_id = book.save_collar(none, Collar { ..collar, serial: "C-{number}" })
  battery_id = book.save_battery(none, Battery {
    ..battery,
    serial: "B-{number}",
    made_on: date("2026-11-01"),
  })

  _ = book.save_details(none, Deployment {
    ..wolf,
    animal,
    collar_id,
    battery_id,
    start: date("2027-02-09"),
    release: date(release),
    recovered: recovered.map(date),
  })
}

// The wolf's deployment is at "/?deployment=3".
pub fn wolf_book(release: Str) -> Book {
  var book = Book()
  deploy(edit book, "Wolf", release)
  for schedule in [steady(60), steady(30), steady(120)] { _ = book.save_schedule(none, schedule) }
  book
}

pub const burst = Schedule { ..steady(15), name: "Burst" }
pub const hourly = Schedule { ..steady(60), name: "Hourly" }
pub const slow = Schedule { ..steady(240), name: "Slow" }
pub const den = Schedule { ..steady(1440), name: "Den" }

// With a release on 1 July, it leaves the bear 330 mAh to spare, and each further day takes 72.
pub const calving = between("2027-05-01", "2027-05-10", burst)

pub const may_20 = reading("2027-05-20", 4000, 4200)

// A bear with the wolf's figures. In batches of 4, a day costs it 6 mAh at worst, and each fix 1.
pub fn bear_book(release: Str, opening: Schedule, changes: List<Change> = []) -> Book {
  var book = Book()
  deploy(edit book, "Bear", release)
  bear = book.deployments.get(3) else panic("the bear has just been deployed")
  _ = book.save_details(3, Deployment { ..bear, program: Program { opening } })

  // Each is entered on its own first day, so that the book takes it whatever it costs.
  for change in changes {
    book.change_schedule(3, change, change.first_day.day_number())
  }

  for schedule in [burst, hourly, slow, den] { _ = book.save_schedule(none, schedule) }
  book
}

// The bear is on Hourly, and its battery is number 2.
pub fn read_bear(release: Str, readings: List<Reading>) -> Book {
  var book = bear_book(release, hourly)
  for it in readings { book.save_reading(2, it, it.day()) }
  book
}

// Adds B-2, which is just like the bear's battery but has no readings. Its number is 8.
pub fn with_spare(take book: Book) -> Book {
  _ = book.save_battery(none, Battery { ..book.batteries[2], serial: "B-2", readings: [] })
  book
}

// The bear's battery comes back on 31 July, and goes out again on a lynx, whose number is 9.
pub fn lynx_book() -> Book {
  var book = bear_book("2027-07-01", hourly)
  book.recover(3, date("2027-07-31"))
  _ = book.save_details(none, Deployment {
    ..wolf,
    animal: "Lynx",
    collar_id: book.save_collar(none, Collar { ..collar, serial: "C-2" }),
    start: date("2027-09-01"),
    release: date("2028-03-01"),
    program: Program { opening: slow },
  })

  book
}

// The bear's collar has then been on a wolf since 20 August, with a new battery, number 10.
pub fn three_animals_book() -> Book {
  var book = lynx_book()
  _ = book.save_details(none, Deployment {
    ..wolf,
    battery_id: book.save_battery(none, Battery { ..book.batteries[2], serial: "B-2" }),
    start: date("2027-08-20"),
    release: date("2028-03-01"),
    program: Program { opening: slow },
  })

  book
}

// From tomorrow, 2 March, the wolf has 4,710 mAh to spend at worst. A day costs 6, and each fix 1.
pub fn open_wolf(release: Str) -> BrowserTab { open_with(wolf_book(release), "/?deployment=3") }

pub fn open_bear(
  release: Str,
  opening: Schedule,
  changes: List<Change> = [],
  today: Str = "2027-03-01",
) -> BrowserTab {
  open_with(bear_book(release, opening, changes), "/?deployment=3", today: today)
}

pub fn open_read_bear(release: Str, readings: List<Reading>, today: Str) -> BrowserTab {
  open_with(read_bear(release, readings), "/?deployment=3", today: today)
}

pub fn open_with(book: Book, address: Str = "/", today: Str = "2027-03-01") -> BrowserTab {
  tab = open_blank_tab()
  wait(24h * (day(today) - day("2027-03-01")))
  put_saved_book(tab, json.encode(book))
  tab.visit(address)
  tab
}

const storage_key = "collar-book"

// The text that the tab's browser holds, if anything has been saved.
pub fn saved_book(tab: BrowserTab) -> Text? { tab.stored(:local, storage_key) }

// Saves this text as another tab would. A tab that's frozen doesn't hear of it.
pub fn put_saved_book(tab: BrowserTab, text: Str, is_heard: Bool = true) {
  tab.store(:local, storage_key, text, is_heard: is_heard)
}

// All the figures at the top of the screen, in order.
pub fn figures(tab: BrowserTab) -> List<Text> { tab.texts(css(".stats dd")) }

// The two lines that those have under one title.
pub fn figure(tab: BrowserTab, title: Str) -> List<Text> {
  place = tab.texts(css(".stats dt")).find(title) else panic("no figure has that title")
  tab.texts(css(".stats > div:nth-child({place + 1}) dd"))
}

pub fn last_safe_day(tab: BrowserTab) -> Text { figure(tab, "Last safe day to recover")[0] }

pub fn charge_today(tab: BrowserTab) -> Text { figure(tab, "Battery today")[1] }

pub data Spare { best: Text, worst: Text }

// The ledger ends with what's to spare, in mAh.
pub fn to_spare(tab: BrowserTab) -> Spare {
  ["To spare at release", _, _, best, worst] = tab.texts(css(".ledger tbody tr:last-child td"))
    else panic("the ledger doesn't end with what's to spare")
  Spare { best, worst }
}

// Each row of the screen's table, with a bar between its cells.
pub fn rows(tab: BrowserTab) -> List<Text> {
  tab.texts(css("tbody td")).chunks(tab.count(css("thead th"))).map(cells => cells.join("|"))
}

// The title and the detail of the question that's open, if there is one.
pub fn question(tab: BrowserTab) -> List<Text> {
  tab.texts(css("dialog:not(.form-dialog) :is(h2, p)"))
}

pub fn add_reading(tab: BrowserTab, on: Str, low: Str, high: Str) {
  tab.click("Add a reading")
  tab.type("Day", on)
  tab.type("Low, in mAh", low)
  tab.type("High, in mAh", high)
  tab.click("Save")
}

pub fn remove_reading(tab: BrowserTab, on: Str) {
  tab.click("Remove the reading for {on}")
  tab.click(role(:button, "Remove"))
}

pub fn reading_rows(tab: BrowserTab) -> List<Text> {
  tab.texts(css(".readings-section tbody td")).chunks(5).map(cells => cells[..4].join("|"))
}

pub fn choose(tab: BrowserTab, name: Str, item: Str) {
  tab.click("Actions for {name}")
  tab.click(role(:menuitem, item))
}

pub fn delete_deployment(tab: BrowserTab, animal: Str) {
  choose(tab, animal, "Delete")
  tab.click(role(:button, "Delete"))
}

// How wide each match is, in units of which `whole` is `scale` wide.
pub fn widths(tab: BrowserTab, parts: Str, whole: Str, scale: F64) -> List<F64> {
  full = tab.bounding_box(css(whole)).width
  tab.bounding_boxes(css(parts)).map(box => (box.width / full * scale).round())
}
