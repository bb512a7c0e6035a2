import test_tabs { BrowserTab, css, open_tab, role }
import ./deployment { Deployment }
import ./examples { between, date, day }
import ./visits { burst, choose, deploy, open_with, rows, widths, wolf_book }

with test_tabs

fn open_batteries() -> BrowserTab {
  var book = wolf_book("2027-07-09")
  deploy(edit book, "Elk", "2027-02-18", recovered: "2027-02-18")
  open_with(book, "/?show=batteries")
}

test "each battery shows what its own history has left it" {
  // The elk's had 10 days in the field and 10 back on the shelf.
  expect rows(open_batteries()) == [
    "B-1 C cell|With Wolf|Nov 1, 2026|7,300|5,040 to 6,880 mAh|",
    "B-2 C cell|On the shelf|Nov 1, 2026|7,300|5,320 to 7,030 mAh|",
  ]
}

test "a new battery has already spent time on the shelf" {
  tab = open_batteries()
  tab.click("Add battery")
  tab.type("Serial number", "B-9")
  tab.click("Save")
  expect tab.texts(role(:alert)) == ["Enter the day that it was made."]
  tab.type("Made on", "2026-03-01")
  tab.type("Rated capacity, in mAh", "10000")
  tab.type("Usable in the field, low", "80")
  tab.type("Usable in the field, high", "190")
  tab.type("Self-discharge a year, low", "1.5")
  tab.type("Self-discharge a year, high", "3")
  tab.click("Save")
  expect tab.is_visible(role(:dialog))
  tab.type("Usable in the field, high", "90")
  tab.click("Save")
  expect rows(tab)[2] == "B-9|On the shelf|Mar 1, 2026|10,000|7,700 to 8,850 mAh|"
  choose(tab, "B-9", "Delete")
  expect rows(tab).size == 2
}

test "a battery can't have been made after it went out, or be deleted while it's named" {
  tab = open_batteries()
  choose(tab, "B-2", "Edit")
  tab.type("Made on", "2027-02-10")
  tab.click("Save")
  expect tab.texts(role(:alert)) == ["This battery had already gone out on Feb 9, 2027."]
  tab.click("Cancel")
  choose(tab, "B-2", "Delete")
  expect rows(tab).size == 2 and tab.has_text(css(".toasts"), "Elk's deployment")
}

test "a gauge is solid up to the worst case, and pale up to the best" {
  tab = open_with(wolf_book("2027-07-09"), "/?show=batteries")

  // These are in hundreds of mAh.
  expect widths(tab, ".gauge i", ".gauge i:first-child", 50.4) == [50.0, 18.0]
}

test "nothing that has drawn on a battery is deleted without a yes, and a plan is at once" {
  set_time_limit(120s)

  // The wolf is out, the elk is back, and the moose goes out tomorrow.
  var book = wolf_book("2027-07-09")
  deploy(edit book, "Elk", "2027-02-18", recovered: "2027-02-18")
  deploy(edit book, "Moose", "2027-07-09")
  moose = book.deployments.get(12) else panic("the moose was added last")
  _ = book.save_details(12, Deployment { ..moose, start: date("2027-03-02") })
  for first in ["2027-03-02", "2027-02-25"] {
    book.change_schedule(3, between(first, "2027-03-05", burst), day(first))
  }

  book.change_schedule(9, between("2027-02-10", "2027-02-12", burst), day("2027-03-01"))

  (id, target, has_drawn) = each(
    (3, "Wolf", true),
    (9, "Elk", true),
    (12, "Moose", false),
    (3, "Remove change 1", false),
    (3, "Remove change 2", true),
    (9, "Remove change 1", true),
  )

  shelf = open_with(book, "/?show=batteries")
  gauges = shelf.texts(css(".left"))
  tab = open_tab("/?deployment={id}")
  if target.starts_with("Remove") { tab.click(target) } else { choose(tab, target, "Delete") }
  expect shelf.texts(css(".left")) == gauges and tab.is_enabled("Undo") == not has_drawn
  if has_drawn {
    tab.click(
      css("dialog button", text: if target.starts_with("Remove") { "Remove" } else { "Delete" })
    )
    expect shelf.texts(css(".left")) != gauges
  }
}
