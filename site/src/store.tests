import json
import test_tabs { BrowserTab, css, open_tab, role }
import ./visits {
  choose, delete_deployment, deploy, last_safe_day, open_with, open_wolf, put_saved_book,
  saved_book, wolf_book,
}

with test_tabs

fn try_burst(tab: BrowserTab, first_day: Str, last_day: Str) {
  tab.type("Start from", "Every 30")
  tab.type("First day", first_day)
  tab.type("Last day, if any", last_day)
}

test "a deletion can be undone and redone, by button or by key" {
  tab = open_wolf("2027-07-09")
  expect tab.is_disabled("Undo")
  delete_deployment(tab, "Wolf")
  tab.click("Undo")
  expect tab.texts(css(".row-link")) == ["Wolf"] and tab.is_disabled("Undo")
  tab.press("ctrl+shift+z")
  expect tab.count(css(".row-link")) == 0
  tab.press("ctrl+z")
  tab.reload()
  expect tab.texts(css(".row-link")) == ["Wolf"]
}

test "a change that's refused leaves nothing to undo" {
  tab = open_with(wolf_book("2027-07-09"), "/?show=collars")
  choose(tab, "C-1", "Delete")
  expect tab.is_disabled("Undo")
}

test "two tabs share one book, and neither can undo over the other's work" {
  first = open_with(wolf_book("2027-07-09"), "/?show=schedules")
  second = open_tab("/?deployment=3")
  choose(first, "Every 30", "Delete")
  expect first.is_enabled("Undo")
  second.type("Start from", "Every 120")
  second.click("Record this change")
  expect first.is_disabled("Undo")
  expect first.texts(css(".schedules h2")) == ["Every 60", "Every 120"]
  first.visit("/?deployment=3")
  expect last_safe_day(first) == "Nov 17, 2027"
}

test "a tab that slept through another's change can't undo or redo over it" {
  tab = open_with(wolf_book("2027-07-09"), "/?show=schedules")
  for name in ["Every 30", "Every 60"] { choose(tab, name, "Delete") }
  tab.click("Undo")

  var newer = wolf_book("2027-07-09")
  deploy(edit newer, "Elk", "2027-07-09")
  put_saved_book(tab, json.encode(newer), is_heard: false)
  tab.click(each("Undo", "Redo"))
  expect saved_book(tab) == json.encode(newer)
  expect tab.is_visible("Another tab has changed the book, so this was left as it is.")
  expect tab.is_disabled("Undo") and tab.is_disabled("Redo")
}

test "a change that couldn't be stored can still be undone" {
  tab = open_with(wolf_book("2027-07-09"), "/?show=schedules")
  tab.set_storage_full(true)
  for name in ["One", "Two"] {
    tab.click("Add schedule")
    tab.type("Name", name)
    tab.click("Save")
  }

  tab.click("Undo")
  expect tab.texts(css(".schedules h2")) == ["Every 60", "Every 30", "Every 120", "One"]
}

test "two tabs can't each plan a burst, if only one of them would last" {
  // There are 1,710 mAh to spare, and 45 days at twice the pace take 1,080 more.
  first = open_wolf("2027-06-09")
  second = open_tab("/?deployment=3")
  try_burst(first, "2027-03-02", "2027-04-15")
  try_burst(second, "2027-04-16", "2027-05-30")
  expect first.is_enabled("Record this change") and second.is_enabled("Record this change")
  first.click("Record this change")
  expect second.is_disabled("Record this change")
  second.press_in("First day", "enter")
  second.reload()
  expect second.is_visible("Will last") and last_safe_day(second) == "Jun 29, 2027"
}

test "a form for something that another tab has deleted doesn't bring it back" {
  first = open_with(wolf_book("2027-07-09"), "/?show=schedules")
  choose(first, "Every 30", "Edit")
  choose(open_tab("/?show=schedules"), "Every 30", "Delete")
  first.click("Save")
  expect first.has_text(css("dialog"), "That's no longer in the book.")
}

test "a form that was open all along doesn't wipe a recovery that another tab entered" {
  first = open_wolf("2027-07-09")
  first.click("Edit")
  second = open_tab("/?deployment=3")
  second.click("Mark as recovered")
  second.click("Save")
  first.type("Study", "Tanana packs")
  first.click("Save")
  expect second.texts(css("h1")) == ["Wolf Recovered"]
  expect first.has_text(css("dialog"), "That was changed in another tab")
    and first.value("Study") == "Tanana packs"
}

// How to open a form, and two entries that it could save.
data Form { address: Text, clicks: List<Text>, field: Text, one: Text, other: Text }

fn Form.new(address: Str, clicks: List<Text>, field: Str, one: Str, other: Str) -> Form {
  Form { address, clicks, field, one, other }
}

const every_form = [
  Form("/?show=collars", ["Actions for C-1", "Edit"], "One fix, high", "0.6", "0.7"),
  Form("/?show=batteries", ["Actions for B-1", "Edit"], "Rated capacity, in mAh", "7000", "8000"),
  Form("/?show=schedules", ["Actions for Every 30", "Edit"], "Fixes per transmission", "2", "3"),
  Form("/?deployment=3", ["Edit"], "Planned release", "2027-06-01", "2027-08-01"),
  Form("/?deployment=3", ["Edit"], "Opening schedule", "Every 30", "Every 120"),
  Form("/?deployment=3", ["Mark as recovered"], "Recovered on", "2027-02-20", "2027-02-21"),
]

fn Form.fill(self, tab: BrowserTab, entry: Str) {
  for target in @clicks { tab.click(target) }
  tab.type(@field, entry)
}

test "of two forms that are open at once, the second is saved only if it's for another record" {
  set_time_limit(120s)
  (early, late) = (every_form[each(0..every_form.size)], every_form[each(0..every_form.size)])
  first = open_with(wolf_book("2027-07-09"), early.address)
  second = open_tab(late.address)
  early.fill(first, early.one)
  late.fill(second, late.other)
  first.click("Save")
  saved = saved_book(first)
  second.click("Save")

  is_same_record = early.address == late.address
  expect (saved_book(second) == saved) == is_same_record
  expect second.is_visible(role(:alert)) == is_same_record
}
