import test_tabs { BrowserTab, css, open_tab, role, wait }
import ./examples { battery, between, steady }
import ./hardware { Battery, Share }
import ./visits {
  add_reading, bear_book, charge_today, den, hourly, last_safe_day, open_bear, open_with, open_wolf,
  reading_rows, saved_book, slow, to_spare, wolf_book,
}

with test_tabs

fn outcome(tab: BrowserTab) -> List<Text> { tab.texts(css(".outcome :is(strong, p)")) }

test "a quicker pace that lasts can be recorded, and leaves the past alone" {
  tab = open_wolf("2027-06-09")
  expect tab.is_disabled("Record this change") and tab.count(css("polyline.tried")) == 0
  tab.type("Pace", "1")

  // That's 12 more fixes on each of 100 days, and 112 whole days at 42 mAh.
  expect tab.is_visible("Every 40 min") and tab.count(css("polyline.tried")) == 1
  expect outcome(tab) == [
    "Yes, that would last.",
    "1,200 more positions planned.",
    "Last safe day: Jun 21, 2027. 12 days after release.",
  ]
  expect last_safe_day(tab) == "Aug 4, 2027"

  tab.double_click("Record this change")
  tab.reload()
  expect (last_safe_day(tab), charge_today(tab)) == ("Jun 21, 2027", "5,040 to 6,880 mAh")
  expect tab.texts(css(".stints .recording")) == ["Every 60", "Every 60, quickened"]
}

test "extra positions that could need the reserve can't be planned" {
  tab = open_wolf("2027-06-09")
  tab.type("Start from", "Every 30")
  expect outcome(tab) == [
    "No, that might not last.",
    "2,400 more positions planned.",
    "Last safe day: May 27, 2027. 13 days before release.",
    "That's 69 days earlier than without this change.",
    "It could need the beacon's reserve, so it can't be planned.",
  ]
  expect tab.is_disabled("Record this change")
  tab.press_in("First day", "enter")
  expect last_safe_day(tab) == "Aug 4, 2027"
}

fn try_in_sample(animal: Str, schedule: Str) -> BrowserTab {
  tab = open_tab("/")
  tab.click(animal)
  tab.type("Start from", schedule)
  tab
}

test "a change that costs less in all, but runs the collar down sooner, can't be planned" {
  tab = try_in_sample("Wolf F12", "Movement")
  expect tab.is_disabled("Record this change")
  expect outcome(tab)[1..] == [
    "1,288 more positions planned.",
    "Last safe day: Aug 29, 2027. 339 days before release.",
    "That's 30 days earlier than without this change.",
    "It could need the beacon's reserve, so it can't be planned.",
  ]
  tab.press_in("First day", "enter")
  expect last_safe_day(tab) == "Sep 28, 2027" and saved_book(tab) is none

  tab.type("First day", "2027-03-01")
  expect outcome(tab)[3..] == ["This goes in the book as already made."]
  tab.click("Record this change")
  expect last_safe_day(tab) == "Aug 30, 2027"
}

test "fewer positions don't make up for an earlier last safe day" {
  tab = try_in_sample("Caribou 204", "Kill sites")
  expect tab.is_disabled("Record this change") and last_safe_day(tab) == "Jun 8, 2028"
  expect outcome(tab)[1..4] == [
    "4,088 fewer positions planned.",
    "Last safe day: May 19, 2028. 175 days before release.",
    "That's 20 days earlier than without this change.",
  ]
}

test "a change that helps can be planned, even if it isn't enough" {
  tab = try_in_sample("Wolf F12", "Home range")
  tab.click("Record this change")
  expect tab.is_visible("At risk") and last_safe_day(tab) == "Jul 31, 2028"
}

test "a change that leaves the last safe day alone is judged by what's to spare" {
  tab = open_bear("2028-03-01", hourly)
  expect last_safe_day(tab) == "Aug 4, 2027" and to_spare(tab).worst == "−6,270"
  tab.type("First day", "2027-09-01")
  tab.type("Start from", "Burst")
  expect tab.is_disabled("Record this change")
  expect outcome(tab)[2..] == [
    "Last safe day: Aug 4, 2027. 210 days before release.",
    "It could need the beacon's reserve, so it can't be planned.",
  ]

  tab.type("Start from", "Slow")
  tab.click("Record this change")
  expect last_safe_day(tab) == "Aug 4, 2027" and to_spare(tab).worst == "−2,976"
}

test "the days that a change would lose are a lower bound if the forecast had no end" {
  // From tomorrow there are 159,172 mAh to spend, and a fix every minute makes it 3,604 a day.
  var book = wolf_book("2027-06-09")
  _ = book.save_battery(2, Battery {
    ..battery,
    rated: 200_000,
    self_discharge: Share { low: 0, high: 0 },
  })

  _ = book.save_schedule(none, steady(1, batch: 1))
  tab = open_with(book, "/?deployment=3")
  tab.type("Start from", "Every 1")
  expect last_safe_day(tab) == "Jun 6, 2032 or later"
  expect outcome(tab)[2..4] == [
    "Last safe day: Apr 14, 2027. 56 days before release.",
    "That's at least 1,880 days earlier than without this change.",
  ]
}

test "the same burst is allowed for a month, or in bigger batches" {
  tab = open_wolf("2027-06-09")
  tab.type("Start from", "Every 30")
  tab.type("Last day, if any", "2027-03-31")
  expect outcome(tab)[..2] == ["Yes, that would last.", "720 more positions planned."]
  tab.type("Last day, if any", "")
  tab.type("Fixes per transmission", "8")
  expect outcome(tab)[2] == "Last safe day: Jun 21, 2027. 12 days after release."
}

test "a change that was already made is recorded, even if it won't last" {
  tab = open_wolf("2027-06-09")
  tab.type("Start from", "Every 30")
  tab.type("First day", "2027-02-19")
  expect outcome(tab).has("This goes in the book as already made.")
  tab.click("Record this change")
  expect charge_today(tab) == "4,800 to 6,760 mAh" and tab.is_visible("At risk")
}

test "dates that make no sense are explained, and Reset clears them" {
  tab = open_wolf("2027-06-09")
  tab.type("Pace", "-1")
  tab.type("First day", "2027-06-10")
  expect tab.is_visible("The first day has to be from Feb 9, 2027 to Jun 9, 2027.")
  tab.type("First day", "2027-04-01")
  tab.type("Last day, if any", "2027-03-31")
  expect tab.is_visible("The last day is before the first.")
    and tab.is_disabled("Record this change")
  tab.click("Reset")
  expect (tab.value("First day"), tab.value("Last day, if any"), tab.value("Pace"))
    == ("2027-03-02", "", "0")
}

test "a mistyped year isn't answered as if there were no last day" {
  // Slowing to the end would last, but not slowing only until 31 March.
  tab = open_wolf("2027-09-17")
  tab.type("Start from", "Every 120")
  tab.type("Last day, if any", "0027-03-31")
  expect outcome(tab).is_empty() and tab.is_visible("The last day is before the first.")
  tab.type("Last day, if any", "20277-03-31")
  expect outcome(tab).is_empty() and tab.is_visible("Enter a date from 1990 to 2099.")
}

fn days_answered(tab: BrowserTab) -> List<Text> { tab.texts(css(`[role="status"] .days`)) }

test "a half-typed last day is answered as having none, in so many words, and can't be recorded" {
  tab = open_bear("2027-10-01", slow)
  saved = saved_book(tab)
  tab.type("Start from", "Den")
  expect days_answered(tab) == ["From Mar 2, 2027, with no last day"]

  tab.focus("Last day, if any")
  for key in ["0", "6", "1", "5"] { tab.press(key) }
  expect days_answered(tab) == ["From Mar 2, 2027, with no last day"]
  tab.press("enter")
  tab.click("Record this change")
  expect saved_book(tab) == saved

  tab.type("Last day, if any", "2027-06-15")
  expect days_answered(tab) == ["From Mar 2, 2027 to Jun 15, 2027"]
  expect outcome(tab)[2] == "Last safe day: Jun 11, 2028. 254 days after release."
}

test "Reset empties a half-typed last day, and the next change can be recorded" {
  tab = open_bear("2027-07-01", hourly)
  tab.type("Start from", "Slow")
  tab.focus("Last day, if any")
  for key in ["0", "5", "1", "0"] { tab.press(key) }
  expect tab.count(css(".planner input:invalid")) == 1
  tab.click("Reset")
  expect tab.count(css(".planner input:invalid")) == 0 and tab.value("Last day, if any") == ""

  tab.type("Start from", "Slow")
  tab.click("Record this change")
  expect tab.has_text(css(".changes"), "From Mar 2, 2027") and last_safe_day(tab) == "Mar 27, 2028"
}

// What the planner's controls hold, and how many of them the browser would refuse.
fn controls(tab: BrowserTab) -> (List<Text>, Int) {
  labels = ["Start from", "Pace", "Fixes per transmission", "First day", "Last day, if any"]
  expect tab.count(css(".planner :is(input, select)")) == labels.size
  (labels.map(label => tab.value(label)), tab.count(css(".planner :is(input, select):invalid")))
}

test "whatever is left in either date, Reset puts every control back as it was at first" {
  set_time_limit(120s)
  tab = open_bear("2027-07-01", hourly)
  fresh = controls(tab)
  (field, whole) = (each("First day", "Last day, if any"), each("", "2027-05-10"))
  for keys in ["5", "0 5 1 0", "0 2 3 0 2 0 2 7", "backspace", "right right 2"] {
    tab.type("Start from", "Slow")
    tab.type("Pace", "1")
    tab.type("Fixes per transmission", "8")
    tab.type(field, whole)

    // Coming back to the field puts the caret in its first part.
    for target in ["Reset", field] { tab.focus(target) }
    for key in keys.split(' ') { tab.press(key) }
    tab.click("Reset")
    expect controls(tab) == fresh and tab.is_focused("Reset")
  }
}

test "every answer names its days, whatever it says" {
  // These would last, might not, wouldn't, and would change nothing.
  schedule = each("Den", "Every 30", "Burst", "Hourly")
  (first, last, named) = each(
    ("2027-03-05", "", "From Mar 5, 2027, with no last day"),
    ("2027-03-05", "2027-06-01", "From Mar 5, 2027 to Jun 1, 2027"),
    ("2027-03-05", "2030-01-01", "From Mar 5, 2027 to Jan 1, 2030"),
    ("2027-02-10", "2027-02-10", "From Feb 10, 2027 to Feb 10, 2027"),
  )

  var book = bear_book("2027-07-09", hourly)
  _ = book.save_schedule(none, steady(30))
  tab = open_with(book, "/?deployment=3", today: each("2027-03-01", "2027-08-01"))
  expect days_answered(tab).is_empty()
  tab.type("Start from", schedule)
  tab.type("First day", first)
  tab.type("Last day, if any", last)
  expect days_answered(tab) == [named]
}

test "a change that changes nothing, or that hides another, says so" {
  tab = open_wolf("2027-06-09")
  tab.type("Start from", "Every 60")
  expect tab.is_visible("That's what the collar is already set to do.")
  tab.type("Start from", "Every 120")
  tab.type("First day", "2027-05-01")
  tab.click("Record this change")
  tab.type("Pace", "-1")
  expect outcome(tab).has("It overrides Every 120 from May 1, 2027.")
}

test "a collar that came back early takes past changes, up to its recovery" {
  tab = open_wolf("2027-06-09")
  tab.click("Mark as recovered")
  tab.type("Recovered on", "2027-02-18")
  tab.click("Save")
  expect tab.is_visible("Record a past change") and tab.value("First day") == "2027-02-18"
  tab.type("Start from", "Every 30")
  tab.click("Record this change")
  expect tab.has_text(css(".verdict"), "with 5,316 to 7,028 mAh left")
}

test "a past change is counted only up to an early recovery" {
  tab = open_bear("2027-06-09", hourly, [between("2027-04-01", "2027-04-10", den)])
  tab.click("Mark as recovered")
  tab.type("Recovered on", "2027-02-18")
  tab.click("Save")

  // That's 72 more on its last day, and the den never came.
  tab.type("Start from", "Burst")
  expect outcome(tab) == ["72 more positions planned.", "This goes in the book as already made."]
  expect tab.texts(css(".changes .badge")) == ["Never in force"]
}

test "the trial's line leaves the worst case on its first day, and follows its own cost" {
  tab = open_wolf("2027-07-09")
  tab.type("Start from", "Every 120")

  // The chart is 625 days wide and 8,000 mAh high. The line begins on day 121, with 5,010 mAh, and
  // two days later it has 36 less.
  points = tab.attribute(css("polyline.tried"), "points") else ""
  expect points.starts_with("19.36,37.38 19.68,37.83 ")
}

test "a planner that's left open doesn't backdate a change, or let one past the reserve" {
  tab = open_wolf("2027-06-09")
  tab.type("Start from", "Every 30")
  wait(72h)
  expect tab.value("First day") == "2027-03-05" and tab.value("Pace") == "0"
  expect tab.is_visible("No, that might not last.") and tab.is_disabled("Record this change")

  // A day that someone has chosen stays as it is.
  tab.type("First day", "2027-03-06")
  wait(48h)
  expect tab.value("First day") == "2027-03-06"
}

// The reading is entered on the page, so that there's something for Undo to take back.
fn open_bear_and_add_reading() -> BrowserTab {
  tab = open_bear("2027-07-01", hourly)
  add_reading(tab, "2027-03-01", "2000", "2100")
  tab
}

test "Ctrl+Z leaves a reading alone while a schedule or an offer is tried, and takes it after Reset" {
  tab = open_bear_and_add_reading()
  expect tab.is_visible("Won't last") and last_safe_day(tab) == "Apr 25, 2027"
  if each(true, false) { tab.type("Pace", "-1") } else { tab.click("Try: Record less often") }
  tab.press("ctrl+z")
  expect tab.count(css("line.reading")) == 1 and last_safe_day(tab) == "Apr 25, 2027"
  tab.click("Reset")
  tab.press("ctrl+z")
  expect tab.count(css("line.reading")) == 0 and last_safe_day(tab) == "Aug 4, 2027"
}

test "choosing only a first day isn't a trial, so Ctrl+Z takes a reading back and leaves the day" {
  tab = open_bear_and_add_reading()
  tab.type("First day", "2027-04-01")
  tab.focus("Reset")
  expect last_safe_day(tab) == "Apr 25, 2027"
  tab.press("ctrl+z")
  expect reading_rows(tab).is_empty() and last_safe_day(tab) == "Aug 4, 2027"
  expect tab.value("First day") == "2027-04-01"
}

test "Ctrl+Z takes a reading back once Pace is put back by hand" {
  tab = open_bear_and_add_reading()
  for pace in [each("-1", "1"), "0"] { tab.type("Pace", pace) }
  expect last_safe_day(tab) == "Apr 25, 2027"
  tab.press("ctrl+z")
  expect reading_rows(tab).is_empty() and last_safe_day(tab) == "Aug 4, 2027"
}

test "the Undo and Redo buttons work while a schedule is tried" {
  tab = open_bear_and_add_reading()
  tab.type("Pace", "-1")
  tab.click("Undo")
  tab.press("ctrl+shift+z")
  expect last_safe_day(tab) == "Aug 4, 2027" and tab.value("Pace") == "-1"
  tab.click("Redo")
  expect last_safe_day(tab) == "Apr 25, 2027"
}

type Trying = pace | start_from | batch | offer
type Ending = reset | record | leave | recover
type Step = begin(Trying) | end(Ending) | look_away
type Steps = List<Step> where it.size <= 5

fn take_step(tab: BrowserTab, step: Step) {
  match step {
    :begin(:pace) => tab.type("Pace", "-1")
    :begin(:start_from) => tab.type("Start from", "Slow")
    :begin(:batch) => tab.type("Fixes per transmission", "23")
    :begin(:offer) => if tab.count(css(".offers li")) > 0 {
      tab.click(css(".offers li:first-child button"))
    }
    :end(:reset) => tab.click("Reset")
    :end(:record) => if tab.is_enabled("Record this change") { tab.click("Record this change") }
    :end(:leave) => for link in ["All deployments", "Bear"] { tab.click(link) }
    :end(:recover) => if tab.is_visible("Mark as recovered") {
      for button in ["Mark as recovered", "Save"] { tab.click(button) }
    }
    :look_away => tab.focus("Batteries")
  }
}

test "wherever the focus is, the keys for Undo and Redo work just when nothing is being tried" (
  steps: Steps,
) {
  set_time_limit(120s)
  tab = open_bear_and_add_reading()
  for step in steps {
    take_step(tab, step)

    // The planner names its days for as long as it has something to answer.
    is_trying = not days_answered(tab).is_empty()
    latest = saved_book(tab)
    tab.press("ctrl+z")

    // Undo asks before it takes back a change that the collar needs.
    if tab.is_visible(role(:button, "Remove")) { tab.click(role(:button, "Remove")) }
    expect (saved_book(tab) == latest) == is_trying
    tab.press("ctrl+shift+z")
    expect saved_book(tab) == latest
  }
}

test "the keys for Undo and Redo both wait for a trial, and only for as long as it's on the screen" {
  tab = open_bear_and_add_reading()
  add_reading(tab, "2027-02-20", "2300", "2400")
  tab.click("Undo")
  before = saved_book(tab)
  take_step(tab, :begin(each(Trying.all)))
  key = each("ctrl+z", "ctrl+shift+z")
  tab.press(key)
  expect saved_book(tab) == before
  tab.click("Batteries")
  tab.press(key)
  expect saved_book(tab) != before
}
