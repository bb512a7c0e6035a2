import test_tabs { BrowserTab, css, open_tab, role }
import ./deployment { Deployment }
import ./examples { between, date, day, reading }
import ./visits {
  add_reading, burst, choose, deploy, figure, figures, last_safe_day, lynx_book, open_with,
  read_bear, reading_rows, remove_reading, rows, widths, wolf_book,
}

with test_tabs

fn open_batteries() -> BrowserTab {
  var book = wolf_book("2027-07-09")
  deploy(edit book, "Elk", "2027-02-18", recovered: "2027-02-18")
  open_with(book, "/?show=batteries")
}

test "each battery shows what its own history has left it" {
  // The elk's had 10 days in the field and 10 back on the shelf.
  expect rows(open_batteries()) == [
    "B-1 C cell|With Wolf|Nov 1, 2026|7,300|5,040 to 6,880 mAh|None yet|",
    "B-2 C cell|On the shelf|Nov 1, 2026|7,300|5,320 to 7,030 mAh|None yet|",
  ]
}

test "a new battery has already spent time on the shelf" {
  tab = open_batteries()
  tab.click("Add battery")
  tab.type("Serial number", "B-9")
  tab.click("Save")
  expect tab.texts(role(:alert)) == ["Enter the day that it was made."]
  tab.type("Made on", "2026-03-01")
  tab.type("Rated capacity, in mAh", "10000")
  tab.type("Usable in the field, low", "80")
  tab.type("Usable in the field, high", "190")
  tab.type("Self-discharge a year, low", "1.5")
  tab.type("Self-discharge a year, high", "3")
  tab.click("Save")
  expect tab.is_visible(role(:dialog))
  tab.type("Usable in the field, high", "90")
  tab.click("Save")
  expect rows(tab)[2] == "B-9|On the shelf|Mar 1, 2026|10,000|7,700 to 8,850 mAh|None yet|"
  choose(tab, "B-9", "Delete")
  expect rows(tab).size == 2
}

test "a battery can't have been made after it went out, or be deleted while it's named" {
  tab = open_batteries()
  choose(tab, "B-2", "Edit")
  tab.type("Made on", "2027-02-10")
  tab.click("Save")
  expect tab.texts(role(:alert)) == ["This battery had already gone out on Feb 9, 2027."]
  tab.click("Cancel")
  choose(tab, "B-2", "Delete")
  expect rows(tab).size == 2 and tab.has_text(css(".toasts"), "Elk's deployment")
}

test "a gauge is solid up to the worst case, and pale up to the best" {
  tab = open_with(wolf_book("2027-07-09"), "/?show=batteries")

  // These are in hundreds of mAh.
  expect widths(tab, ".gauge i", ".gauge i:first-child", 50.4) == [50.0, 18.0]
}

test "nothing that has drawn on a battery is deleted without a yes, and a plan is at once" {
  set_time_limit(120s)

  // The wolf is out, the elk is back, and the moose goes out tomorrow.
  var book = wolf_book("2027-07-09")
  deploy(edit book, "Elk", "2027-02-18", recovered: "2027-02-18")
  deploy(edit book, "Moose", "2027-07-09")
  moose = book.deployments.get(12) else panic("the moose was added last")
  _ = book.save_details(12, Deployment { ..moose, start: date("2027-03-02") })
  for first in ["2027-03-02", "2027-02-25"] {
    book.change_schedule(3, between(first, "2027-03-05", burst), day(first))
  }

  book.change_schedule(9, between("2027-02-10", "2027-02-12", burst), day("2027-03-01"))

  (id, target, has_drawn) = each(
    (3, "Wolf", true),
    (9, "Elk", true),
    (12, "Moose", false),
    (3, "Remove change 1", false),
    (3, "Remove change 2", true),
    (9, "Remove change 1", true),
  )

  shelf = open_with(book, "/?show=batteries")
  gauges = shelf.texts(css(".left"))
  tab = open_tab("/?deployment={id}")
  if target.starts_with("Remove") { tab.click(target) } else { choose(tab, target, "Delete") }
  expect shelf.texts(css(".left")) == gauges and tab.is_enabled("Undo") == not has_drawn
  if has_drawn {
    tab.click(
      css("dialog button", text: if target.starts_with("Remove") { "Remove" } else { "Delete" })
    )
    expect shelf.texts(css(".left")) != gauges
  }
}

test "a reading on the shelf counts in the battery's next deployment, and not in its last" {
  tab = open_with(lynx_book(), "/?deployment=9", today: "2027-09-01")
  expect tab.texts(css("h1")) == ["Lynx At risk"] and last_safe_day(tab) == "Sep 7, 2027"
  tab.click("Batteries")
  tab.click("None yet")
  add_reading(tab, "2027-08-10", "3000", "3200")
  expect reading_rows(tab) == ["Aug 10, 2027|3,000|3,200|Fits"]
  expect figures(tab) == ["40–43%", "2,956 to 3,178 mAh"]
  tab.click("All batteries")
  expect rows(tab) == ["B-1 C cell|With Lynx|Nov 1, 2026|7,300|2,956 to 3,178 mAh|1 reading|"]

  tab.click("With Lynx")
  expect tab.texts(css("h1")) == ["Lynx Will last"] and last_safe_day(tab) == "Apr 8, 2028"
  tab.visit("/?deployment=3")
  expect tab.has_text(css(".verdict"), "with 450 to 4,762 mAh left")

  tab.click("Batteries")
  tab.click("1 reading")
  remove_reading(tab, "Aug 10, 2027")
  expect figure(tab, "Left today")[1] == "388 to 4,731 mAh"
}

fn open_read_battery() -> BrowserTab {
  book =
    read_bear("2027-09-01", [reading("2027-01-05", 100, 200), reading("2027-05-20", 4000, 4200)])
  open_with(book, "/?show=batteries", today: "2027-05-20")
}

test "a battery can't be edited to put a reading out of range, and keeps them when it's saved" {
  tab = open_read_battery()
  choose(tab, "B-1", "Edit")
  tab.type("Rated capacity, in mAh", "4,199")
  tab.click("Save")
  expect tab.texts(role(:alert))
    == ["That rating is below this battery's reading of 4,000 to 4,200 mAh for May 20, 2027."]
  tab.type("Rated capacity, in mAh", "4,200")
  tab.type("Made on", "2027-01-06")
  tab.click("Save")
  expect tab.texts(role(:alert)) == ["This battery already has a reading for Jan 5, 2027."]
  tab.type("Made on", "2027-01-05")
  tab.click("Save")
  expect rows(tab) == ["B-1 C cell|With Bear|Jan 5, 2027|4,200|4,000 to 4,200 mAh|2 readings|"]
}

test "a battery's form keeps a reading that another tab added while it was open" {
  tab = open_read_battery()
  choose(tab, "B-1", "Edit")
  add_reading(open_tab("/?deployment=3"), "2027-05-19", "4000", "4300")
  tab.type("Type", "D cell")
  tab.click("Save")
  expect rows(tab) == ["B-1 D cell|With Bear|Nov 1, 2026|7,300|4,000 to 4,200 mAh|3 readings|"]
}

test "another like it has no readings, and one that has any isn't deleted without a yes" {
  tab = open_read_battery()
  choose(tab, "B-1", "Add another like it")
  tab.type("Serial number", "B-2")
  tab.click("Save")
  tab.click("None yet")
  add_reading(tab, "2027-05-20", "6000", "6100")
  tab.click("All batteries")
  choose(tab, "B-2", "Delete")
  expect tab.is_visible("Delete battery B-2, and its 1 reading?")
  tab.click("Cancel")
  expect rows(tab).size == 2
  choose(tab, "B-2", "Delete")
  tab.click(role(:button, "Delete"))
  expect rows(tab).size == 1
  tab.back()
  expect tab.is_visible("That battery isn't in this book")
}
