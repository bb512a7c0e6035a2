import json
import test_tabs { css, open_tab, role }
import ./days { date_of }
import ./examples { day, reading }
import ./visits {
  Spare, add_reading, charge_today, figure, hourly, last_safe_day, may_20, open_bear,
  open_read_bear, put_saved_book, read_bear, reading_rows, remove_reading, saved_book, to_spare,
}

with test_tabs

test "a reading narrows the dates, a second replaces it, and removing it asks first" {
  tab = open_bear("2027-09-01", hourly, today: "2027-05-20")
  expect tab.texts(css("h1")) == ["Bear At risk"]
  expect (last_safe_day(tab), charge_today(tab)) == ("Aug 4, 2027", "2,640 to 5,600 mAh")

  add_reading(tab, "2027-05-20", "4000", "4200")
  expect tab.texts(css("h1")) == ["Bear Will last"]
    and to_spare(tab) == Spare { best: "2,220", worst: "550" }
  expect (last_safe_day(tab), charge_today(tab)) == ("Sep 19, 2027", "4,000 to 4,200 mAh")
  expect figure(tab, "Runs out, and positions stop")[1] == "Late Nov 18, 2028"
  tab.press_in("Actions for Bear", "tab")
  tab.press("left")
  expect tab.texts(css(".readout")) == ["May 19, 2027 2,670 to 5,616 mAh"]

  tab.click("Add a reading")
  expect tab.has_text(css("dialog"), "It will replace that day's reading of 4,000 to 4,200 mAh.")
  tab.click("Cancel")
  add_reading(tab, "2027-05-20", "3000", "3200")
  expect reading_rows(tab) == ["May 20, 2027|3,000|3,200|Fits"]
    and last_safe_day(tab) == "Aug 16, 2027"

  tab.click("Remove the reading for May 20, 2027")
  expect tab.is_visible("Remove the reading of 3,000 to 3,200 mAh for May 20, 2027?")
  tab.click("Cancel")
  expect last_safe_day(tab) == "Aug 16, 2027"
  remove_reading(tab, "May 20, 2027")
  expect last_safe_day(tab) == "Aug 4, 2027" and reading_rows(tab).is_empty()
  tab.click("Undo")
  tab.reload()
  expect last_safe_day(tab) == "Aug 16, 2027"
}

const call = "recover it as soon as possible"

test "a good reading ends the call to recover a collar, and gentler schedules are offered" {
  tab = open_bear("2028-03-01", hourly, today: "2027-08-20")
  expect tab.has_text(css(".verdict"), call)
  add_reading(tab, "2027-08-20", "3500", "3700")
  expect not tab.has_text(css(".verdict"), call)
  expect tab.texts(css("h1")) == ["Bear At risk"] and last_safe_day(tab) == "Dec 3, 2027"
  expect tab.is_visible("Gentler schedules that would last") and tab.count(css(".offers .card")) > 0
  tab.type("Start from", "Slow")
  expect tab.is_visible("From Aug 21, 2027, with no last day")
    and tab.is_visible("Yes, that would last.")
  expect tab.has_text(css(".outcome"), "Last safe day: May 10, 2028.")
}

test "a poor reading leaves the call to recover it" {
  tab = open_bear("2028-03-01", hourly, today: "2027-08-20")
  add_reading(tab, "2027-08-20", "200", "400")
  expect tab.texts(css("h1")) == ["Bear Won't last"] and tab.has_text(css(".verdict"), call)
  expect figure(tab, "Runs out, and positions stop") == ["Early Aug 5, 2027", "Late Aug 26, 2027"]
  expect figure(tab, "Beacon goes silent") == ["Early Sep 8, 2027", "Late Oct 25, 2027"]
}

test "a reading that doesn't fit is saved, and is marked with its gap" {
  (low, high, mark, title, safe) = each(
    ("1,800", "2,000", "640 mAh too low, reckoned from new", "Bear At risk", "Jul 7, 2027"),
    ("2,500", "2,640", "Fits", "Bear At risk", "Jul 31, 2027"),
    ("5,700", "5,900", "100 mAh too high, reckoned from new", "Bear Will last", "Nov 14, 2027"),
    ("100", "200", "2,440 mAh too low, reckoned from new", "Bear Won't last", "May 18, 2027"),
  )

  tab = open_bear("2027-08-01", hourly, today: "2027-05-20")
  expect tab.texts(css("h1")) == ["Bear Will last"]
  add_reading(tab, "2027-05-20", low, high)
  expect reading_rows(tab) == ["May 20, 2027|{low}|{high}|{mark}"]
  expect tab.texts(css("h1")) == [title] and last_safe_day(tab) == safe
  expect tab.texts(css(".doubt"))
    == if mark == "Fits" {
      []
    } else {
      [
        "These dates may be wrong. The latest reading, {low} to {high} mAh for May 20, 2027, is {mark}. Look for a typo, or a fault in the collar.",
      ].list()
    }

  expect tab.is_visible("1 reading doesn't fit.") == (mark != "Fits")
  expect tab.has_text(css(".toasts"), "It's {mark}.") == (mark != "Fits")
}

test "the warning goes with a later reading that fits, though the mark stays" {
  tab = open_read_bear(
    "2027-08-01",
    [reading("2027-05-13", 1800, 5900), reading("2027-05-19", 5700, 5750)],
    today: "2027-05-20",
  )
  expect tab.count(css(".doubt")) == 1
  add_reading(tab, "2027-05-20", "5500", "5700")
  expect tab.count(css(".doubt")) == 0
  expect reading_rows(tab)[1] == "May 19, 2027|5,700|5,750|84 mAh too high, reckoned from new"
}

test "a burst is weighed from the latest reading on" {
  (first, last, is_allowed, safe, spare) = each(
    ("2027-04-10", "2027-04-20", true, "Sep 19, 2027", "550"),
    ("2027-05-18", "2027-05-22", true, "Sep 12, 2027", "334"),
    ("2027-06-01", "2027-06-07", true, "Sep 2, 2027", "46"),
    ("2027-06-01", "2027-06-08", false, "Sep 19, 2027", "550"),
  )

  tab = open_read_bear("2027-09-01", [may_20], today: "2027-05-20")
  tab.type("Start from", "Burst")
  tab.type("First day", first)
  tab.type("Last day, if any", last)
  expect tab.is_enabled("Record this change") == is_allowed
  if is_allowed { tab.click("Record this change") }
  expect tab.count(css(".changes .list > li")) == if is_allowed { 2 } else { 1 }
  expect last_safe_day(tab) == safe and to_spare(tab).worst == spare
}

test "a reading that's out of range is refused with its reason, and one of nothing is saved" {
  tab = open_read_bear("2027-09-01", [may_20], today: "2027-05-20")
  saved = saved_book(tab)
  for (on, low, high, reason) in [
    ("2027-05-21", "4000", "4200", "A reading can't be for a day after today."),
    ("2026-10-31", "4000", "4200", "That battery wasn't made until Nov 1, 2026."),
    ("2027-05-20", "4000", "7301", "The high figure is above the battery's rating of 7,300 mAh."),
    ("2027-05-20", "4201", "4200", "The low figure for the charge is above the high one."),
    ("2027-05-20", "4,000.5", "4200", "Enter 0 to 7,300 mAh, as a whole number."),
    ("2027-05-20", "-1", "4200", "Enter 0 to 7,300 mAh, as a whole number."),
    ("2027-05-20", "4000", "", "Enter a high figure for the charge."),
  ] {
    add_reading(tab, on, low, high)
    expect tab.texts(css("dialog [role=alert]")) == [reason]
    expect saved_book(tab) == saved
    tab.click("Cancel")
  }

  add_reading(tab, "2027-05-20", "0", "0")
  expect charge_today(tab) == "0 to 0 mAh"
}

test "two tabs that add readings at once keep both" {
  first = open_bear("2027-09-01", hourly, today: "2027-05-20")
  second = open_tab("/?deployment=3")
  first.click("Add a reading")
  first.type("Low, in mAh", "4000")
  add_reading(second, "2027-05-13", "4200", "4400")
  first.type("High, in mAh", "4200")
  first.click("Save")
  expect reading_rows(second) == ["May 20, 2027|4,000|4,200|Fits", "May 13, 2027|4,200|4,400|Fits"]
}

test "a yes doesn't remove a reading that another tab has put in its place" {
  tab = open_read_bear("2027-09-01", [may_20], today: "2027-05-20")
  tab.click("Remove the reading for May 20, 2027")
  newer = json.encode(read_bear("2027-09-01", [reading("2027-05-20", 3000, 3200)]))
  put_saved_book(tab, newer, is_heard: each(true, false))
  tab.click(role(:button, "Remove"))
  expect saved_book(tab) == newer
  expect tab.has_text(css(".toasts"), "That's no longer in the book.")
}

test "many readings come in pages, with the latest first" {
  first = day("2027-02-16")
  weekly = List.filled_by(14, i => Reading {
    taken_on: date_of(first + 7 * i),
    low: 6000 - 200 * i,
    high: 6000 - 200 * i,
  })

  tab = open_read_bear("2027-09-01", weekly, today: "2027-05-20")
  expect reading_rows(tab).size == 10 and reading_rows(tab)[0] == "May 18, 2027|3,400|3,400|Fits"
  tab.click("Next page")
  expect reading_rows(tab).last() == "Feb 16, 2027|6,000|6,000|Fits"
}

test "if the clock is put back, a later reading still counts, and nothing is offered from before it" {
  tab = open_read_bear("2027-10-01", [may_20], today: "2027-05-01")
  expect last_safe_day(tab) == "Sep 19, 2027" and tab.count(css(".offers")) == 0
  tab.type("First day", "2027-05-20")
  expect tab.count(css(".offers .card")) > 0
}
