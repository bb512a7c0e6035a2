import json
import test_tabs { BrowserTab, css, open_tab, role }
import ./examples { date, reading }
import ./visits {
  deploy, figure, last_safe_day, open_with, put_saved_book, question, read_bear, saved_book,
  with_spare, wolf_book,
}

with test_tabs

// The wolf has C-1 and B-1. The elk has brought back C-2, and B-2 with 5,320 mAh at worst.
fn open_book() -> BrowserTab {
  var stocked = wolf_book("2027-07-09")
  deploy(edit stocked, "Elk", "2027-02-18", recovered: "2027-02-18")
  open_with(stocked)
}

fn begin_lynx(tab: BrowserTab) {
  tab.click("Add deployment")
  tab.type("Animal", "Lynx")
  tab.type("Collar", "C-2")
  tab.type("Battery", "B-2")
  tab.type("Opening schedule", "Every 120")
  tab.type("Planned release", "2027-12-01")
}

fn complaint(tab: BrowserTab) -> Text {
  tab.click("Save")
  tab.texts(role(:alert)).join("")
}

test "a new deployment is forecast as it's typed, from what its battery has left" {
  tab = open_book()
  begin_lynx(tab)

  // At 18 mAh a day, it has 262 whole days with a reserve of 600, and 278 with one of 300.
  expect tab.texts(css(".preview")) == ["At risk Last safe day: Nov 17, 2027"]
  tab.type("Days to find it", "30")
  expect tab.texts(css(".preview")) == ["Will last Last safe day: Dec 3, 2027"]
  tab.click("Save")
  expect tab.texts(css("h1")) == ["Lynx Will last"] and last_safe_day(tab) == "Dec 3, 2027"
  expect tab.is_visible("Earlier use: Elk")
}

test "each mistake is named, and nothing is saved until they're mended" {
  tab = open_book()
  tab.click("Add deployment")
  expect complaint(tab) == "Enter a name for the animal."
  tab.type("Animal", "Lynx")
  expect complaint(tab) == "Choose a collar."
  tab.click("Cancel")

  begin_lynx(tab)
  tab.type("Battery", "B-1 (out)")
  expect complaint(tab) == "That battery is with Wolf on some of those days."
  tab.type("Goes on", "2027-02-18")
  tab.type("Battery", "B-2")
  expect complaint(tab) == "That collar is with Elk on some of those days."
  tab.type("Goes on", "2026-10-31")
  expect complaint(tab) == "That battery wasn't made until Nov 1, 2026."
  tab.type("Goes on", "2027-12-02")
  expect complaint(tab) == "The release is before the collar goes on."
  tab.type("Goes on", "2027-03-01")
  tab.type("Recovered, if it's back", "2027-03-02")
  expect complaint(tab) == "A recovery can only be entered once it has happened."
  tab.press("escape")
  expect tab.texts(css(".row-link")) == ["Wolf", "Elk"]
}

test "a correction keeps the schedule changes, even one that another tab has just made" {
  tab = open_book()
  tab.click("Wolf")
  tab.click("Edit")
  tab.type("Planned release", "2027-11-01")

  other = open_tab("/?deployment=3")
  other.type("Start from", "Every 120")
  other.click("Record this change")

  // From 2 March, 4,710 mAh last for 261 whole days.
  tab.click("Save")
  expect figure(tab, "Last safe day to recover") == ["Nov 17, 2027", "16 days after release"]
}

const low_reading = reading("2027-05-20", 1000, 2700)

fn edit_bear(book: Book) -> BrowserTab {
  tab = open_with(with_spare(book), "/?deployment=3", today: "2027-05-20")
  tab.click("Edit")
  tab
}

fn save_with_spare(tab: BrowserTab) {
  tab.type("Battery", "B-2")
  tab.click("Save")
}

const one_stays = "Battery B-1 keeps 1 reading from this deployment's days. It will no longer count for this collar."
const two_stay = "Battery B-1 keeps 2 readings from this deployment's days. They'll no longer count for this collar."

test "another battery needs a yes if the old one keeps a reading, and one Undo brings it back" {
  tab = edit_bear(read_bear("2027-07-01", [low_reading]))
  before = saved_book(tab)
  expect last_safe_day(tab) == "Jun 11, 2027"
  tab.type("Study", "Denali")
  save_with_spare(tab)
  expect tab.is_visible("Give Bear another battery?") and tab.is_visible(one_stays)
  tab.click("Go back")
  expect saved_book(tab) == before and tab.is_disabled("Undo")
  expect (tab.value("Battery"), tab.value("Study")) == ("8", "Denali")
  expect tab.texts(css(".preview")) == ["Will last Last safe day: Aug 4, 2027"]

  tab.click("Save")
  tab.click("Change the battery")
  expect tab.count(css("dialog")) == 0 and last_safe_day(tab) == "Aug 4, 2027"
  tab.click("Batteries")
  expect tab.texts(css(`td a[href*="battery="]`)) == ["1 reading", "None yet"]
  tab.back()
  tab.click("Undo")
  expect saved_book(tab) == before and last_safe_day(tab) == "Jun 11, 2027"
}

test "another battery is saved with no question if the old one was only read before the start" {
  tab = edit_bear(read_bear("2027-07-01", [reading("2027-02-08", 5700, 7000)]))
  save_with_spare(tab)
  expect tab.count(css("dialog")) == 0 and tab.has_text(css("hgroup"), "Battery B-2")
}

fn recovered_bear() -> Book {
  days = ["2027-02-08", "2027-02-09", "2027-04-30", "2027-05-01"]
  var book = read_bear("2027-07-01", days.map(on => reading(on, 4000, 7000)))
  book.recover(3, date("2027-04-30"))
  book
}

test "the question counts the readings from the start to the recovery, as those were" {
  tab = edit_bear(recovered_bear())
  (start, recovered) =
    each(("2027-02-09", "2027-04-30"), ("2027-02-10", "2027-04-29"), ("2027-02-01", ""))

  tab.type("Goes on", start)
  tab.type("Recovered, if it's back", recovered)
  save_with_spare(tab)
  expect tab.is_visible(two_stay)
}

test "an edit that keeps the battery asks nothing" {
  tab = edit_bear(recovered_bear())
  tab.type("Animal", "Bruin")
  tab.click("Save")
  expect tab.count(css("dialog")) == 0 and tab.texts(css("h1")) == ["Bruin Recovered"]
}

test "a yes doesn't cover a reading that another tab added during the question, heard or not" {
  tab = edit_bear(read_bear("2027-07-01", [low_reading]))
  save_with_spare(tab)
  newer = with_spare(read_bear("2027-07-01", [reading("2027-05-19", 1100, 2700), low_reading]))
  put_saved_book(tab, json.encode(newer), is_heard: each(true, false))
  tab.click("Change the battery")
  expect tab.is_visible(two_stay) and saved_book(tab) == json.encode(newer)
  tab.click("Change the battery")
  expect tab.has_text(css("hgroup"), "Battery B-2")
}

test "a yes to another battery doesn't wipe what another tab did to the deployment meanwhile" {
  book = with_spare(read_bear("2027-07-01", [reading("2027-03-01", 2000, 2100)]))
  tab = open_with(book, "/?deployment=3")
  tab.click("Edit")
  save_with_spare(tab)
  expect question(tab) == ["Give Bear another battery?", one_stays]

  other = open_tab("/?deployment=3")
  other.click("Edit")
  other.type("Study", "Denali")
  other.click("Save")
  newer = saved_book(other)
  tab.click("Change the battery")
  expect saved_book(tab) == newer and question(tab).is_empty() and tab.value("Battery") == "8"
  expect tab.texts(css("dialog [role=alert]"))
    == ["That was changed in another tab while this form was open. Cancel, and open it again."]
}

test "an edit that would be refused anyway isn't asked about" {
  var book = read_bear("2027-07-01", [low_reading])
  deploy(edit book, "Elk", "2027-07-01")
  tab = open_with(book, "/?deployment=3", today: "2027-05-20")
  tab.click("Edit")
  tab.type("Battery", "B-2 (out)")
  expect complaint(tab) == "That battery is with Elk on some of those days."
  expect tab.count(css("dialog")) == 1
}

test "a pasted reading counts, even if it's after the release of a collar that's still out" {
  tab = open_with(with_spare(read_bear("2027-05-01", [])), today: "2027-05-20")
  tab.click("Paste readings")
  tab.paste("Readings, one to a line", "C-1, 2027-05-20, 1000, 2700")
  for target in ["Save", "Done", "Bear", "Edit"] { tab.click(target) }
  save_with_spare(tab)
  expect tab.is_visible(one_stays)
}
