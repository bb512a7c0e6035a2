import json
import test_tabs { BrowserTab, css, open_tab, role, wait }
import ./examples { between, date, day, reading }
import ./visits {
  add_reading, bear_book, burst, calving, charge_today, den, hourly, last_safe_day, open_bear,
  open_with, put_saved_book, question, reading_rows, rows, saved_book, slow, to_spare,
}

with test_tabs

// The planner's fields have the same labels.
const first_field = css("dialog label:nth-of-type(1) input")
const last_field = css("dialog label:nth-of-type(2) input")

fn open_calving(today: Str = "2027-03-01") -> BrowserTab {
  open_bear("2027-07-01", hourly, [calving], today: today)
}

fn enter(tab: BrowserTab, first: Str, last: Str) {
  tab.type(first_field, first)
  tab.type(last_field, last)
}

fn begin_move(tab: BrowserTab, first: Str, last: Str) {
  tab.click("Move the days of change 1")
  enter(tab, first, last)
}

fn answer(tab: BrowserTab) -> List<Text> { tab.texts(css("dialog [role=status] p")) }

fn listed(tab: BrowserTab) -> List<Text> {
  tab.texts(css(".changes .list > li")).map(it => Text(it.cut_text(", in batches").0))
}

test "a burst is moved and made longer, and one Undo takes that back" {
  tab = open_calving()
  before = saved_book(tab)
  expect last_safe_day(tab) == "Jul 11, 2027" and tab.count(css(".changes button")) == 2
  tab.click("Move the days of change 1")
  expect tab.value(first_field) == "2027-05-01" and tab.value(last_field) == "2027-05-10"
  enter(tab, "2027-05-08", "2027-05-17")
  expect answer(tab) == [
    "The same number of positions planned.",
    "Last safe day: Jul 11, 2027. 10 days after release.",
  ]

  tab.type(last_field, "2027-05-20")
  expect answer(tab)
    == ["216 more positions planned.", "Last safe day: Jul 4, 2027. 3 days after release."]
  expect saved_book(tab) == before

  tab.click("Save")
  expect tab.count(css("dialog")) == 0 and last_safe_day(tab) == "Jul 4, 2027"
  expect listed(tab) == ["Hourly From the start", "Burst May 8, 2027 to May 20, 2027"]
  expect rows(tab)[2].starts_with("Hourly Feb 9, 2027 to May 7, 2027|")
    and to_spare(tab).worst == "114"

  tab.click("Undo")
  expect listed(tab)[1] == "Burst May 1, 2027 to May 10, 2027" and to_spare(tab).worst == "330"
  expect saved_book(tab) == before and tab.is_disabled("Undo")
}

test "ending a burst today doesn't correct the record" {
  tab = open_calving(today: "2027-05-05")
  expect charge_today(tab) == "2,802 to 5,696 mAh"
  begin_move(tab, "2027-05-01", "2027-05-05")
  expect answer(tab)
    == ["360 fewer positions planned.", "Last safe day: Jul 23, 2027. 22 days after release."]
  tab.click("Save")
  expect last_safe_day(tab) == "Jul 23, 2027" and charge_today(tab) == "2,802 to 5,696 mAh"
}

test "a change that's moved still gives way to one that was entered after it" {
  tab = open_bear("2027-07-01", hourly, [
    between("2027-05-01", "2027-05-05", burst),
    between("2027-05-10", "2027-05-20", slow),
  ])

  begin_move(tab, "2027-05-08", "2027-05-12")
  expect answer(tab)
    == ["216 fewer positions planned.", "Last safe day: Aug 6, 2027. 36 days after release."]
  tab.click("Save")
  expect listed(tab)[1..]
    == ["Burst May 8, 2027 to May 12, 2027", "Slow May 10, 2027 to May 20, 2027"]
  expect rows(tab)[3].starts_with("Burst May 8, 2027 to May 9, 2027|")
  expect tab.count(css(".changes .badge")) == 0

  begin_move(tab, "2027-05-12", "2027-05-14")
  tab.click("Save")
  expect tab.texts(css(".changes li:nth-child(2) .badge")) == ["Never in force"]
  expect last_safe_day(tab) == "Aug 11, 2027"
}

test "moving days that are over corrects the record, but not what a later reading says" {
  var book = bear_book("2027-07-01", hourly, [calving])
  (is_read, was, now, safe) = each(
    (false, "1,560 to 5,048 mAh", "1,992 to 5,264 mAh", "Jul 26, 2027"),
    (true, "2,640 to 3,008 mAh", "2,640 to 3,008 mAh", "Aug 16, 2027"),
  )

  if is_read {
    book.save_reading(2, reading("2027-05-20", 3000, 3200), day("2027-06-01"))
  }

  tab = open_with(book, "/?deployment=3", today: "2027-06-01")
  expect charge_today(tab) == was and (last_safe_day(tab) == safe) == is_read
  begin_move(tab, "2027-05-01", "2027-05-04")
  expect answer(tab)[0] == "432 fewer positions planned."
  expect answer(tab)[2..] == ["This corrects the record."]
  tab.click("Save")
  expect listed(tab)[1] == "Burst May 1, 2027 to May 4, 2027"
  expect charge_today(tab) == now and last_safe_day(tab) == safe
}

test "a change runs on once its last day is cleared, and can be given one again" {
  tab = open_bear("2028-01-01", hourly, [between("2027-04-01", "2027-06-30", slow)])
  expect tab.is_visible("At risk") and last_safe_day(tab) == "Sep 28, 2027"
  tab.click("Move the days of change 1")
  if each(true, false) { tab.click("Clear the last day") } else { tab.type(last_field, "") }
  expect answer(tab)
    == ["3,330 fewer positions planned.", "Last safe day: Feb 11, 2028. 41 days after release."]
  tab.click("Save")
  expect tab.is_visible("Will last") and last_safe_day(tab) == "Feb 11, 2028"
  expect listed(tab)[1] == "Slow From Apr 1, 2027" and to_spare(tab).worst == "498"

  tab.click("Move the days of change 1")
  expect tab.value(last_field) == ""
  tab.type(last_field, "2027-12-31")
  tab.click("Save")
  expect listed(tab)[1] == "Slow Apr 1, 2027 to Dec 31, 2027" and to_spare(tab).worst == "480"
}

fn expect_no_save(tab: BrowserTab, reason: Str) {
  before = saved_book(tab)
  expect answer(tab).last() == reason and tab.is_disabled("Save")
  tab.press_in(first_field, "enter")
  tab.click("Cancel")
  expect saved_book(tab) == before and listed(tab)[1] == "Burst May 1, 2027 to May 10, 2027"
}

const outside = "The first day has to be from Feb 9, 2027 to Jul 1, 2027."

test "days outside the planner's limits aren't saved, and the form says why" {
  (first, last, reason) = each(
    ("2027-02-08", "2027-05-10", outside[..]),
    ("2027-07-02", "", outside[..]),
    ("1989-12-31", "", outside[..]),
    ("", "2027-05-10", outside[..]),
    ("2027-05-01", "2027-04-30", "The last day is before the first."),
    ("2027-05-01", "2100-01-01", "Enter a date from 1990 to 2099."),
  )

  tab = open_calving()
  begin_move(tab, first, last)
  expect_no_save(tab, reason)
}

test "a last day with its year left blank isn't taken for none" {
  tab = open_calving()
  tab.click("Move the days of change 1")
  keys = each(["right", "right", "backspace"].list(), ["0", "6", "1", "5"].list())
  if keys[0] == "0" { tab.click("Clear the last day") }
  tab.focus(last_field)
  for key in keys { tab.press(key) }
  expect answer(tab).size == 1
  expect_no_save(tab, "The last day isn't a whole date. Finish it, or clear it.")
}

test "a burst that's to come or under way can't be stretched into the reserve" {
  tab = open_calving(today: each("2027-03-01", "2027-05-05"))
  begin_move(tab, "2027-05-01", "2027-05-15")
  expect answer(tab)[..2]
    == ["360 more positions planned.", "Last safe day: Jun 29, 2027. 2 days before release."]
  expect_no_save(
    tab,
    "The days that it adds could need the beacon's reserve, so it can't be saved.",
  )
}

test "a move that gives up some days can't take others from the reserve" {
  tab = open_calving()
  begin_move(tab, "2027-05-08", "2027-05-31")
  expect answer(tab)[1] == "Last safe day: Jun 8, 2027. 23 days before release."
  expect_no_save(
    tab,
    "The days that it adds could need the beacon's reserve, so it can't be saved.",
  )
}

test "ending a den that the collar needs asks first, and a no leaves the form open" {
  tab = open_bear("2028-02-01", hourly, [between("2027-06-01", "2028-02-01", den)])
  before = saved_book(tab)
  begin_move(tab, "2027-06-01", "2027-06-30")
  expect answer(tab).last() == "This collar may then die before its release."
  tab.click("Save")
  expect tab.is_visible(
    "This collar may then die before its release. Its last safe day is Feb 9, 2028 now, and Aug 27, 2027 after the move."
  )
  tab.press("escape")
  expect saved_book(tab) == before and tab.value(last_field) == "2027-06-30"

  tab.click("Save")
  tab.click(role(:button, "Move"))
  expect tab.count(css("dialog")) == 0 and tab.is_visible("At risk")
  tab.click("Undo")
  expect saved_book(tab) == before and tab.is_disabled("Undo")
}

test "if a move leaves the last safe day alone, the question gives what's to spare" {
  tab = open_bear("2028-03-01", hourly, [Change { first_day: date("2027-09-01"), schedule: slow }])
  begin_move(tab, "2027-10-01", "")
  tab.click("Save")
  expect question(tab) == [
    "Move the days of Slow?",
    "This collar may then die before its release. In the worst case, it has −2,976 mAh to spare now, and −3,516 mAh after the move.",
  ]
  tab.click(role(:button, "Move"))
  expect listed(tab)[1] == "Slow From Oct 1, 2027" and last_safe_day(tab) == "Aug 4, 2027"
}

test "a yes to a move doesn't cover a reading that another tab added during the question" {
  tab = open_bear("2028-02-01", hourly, [between("2027-06-01", "2028-02-01", den)])
  begin_move(tab, "2027-06-01", "2027-06-30")
  tab.click("Save")
  expect question(tab)[1].ends_with("is Feb 9, 2028 now, and Aug 27, 2027 after the move.")

  add_reading(open_tab("/?deployment=3"), "2027-03-01", "5340", "5500")
  newer = saved_book(tab)
  tab.click(role(:button, "Move"))
  expect saved_book(tab) == newer
  expect question(tab)[1].ends_with("is Feb 19, 2028 now, and Sep 6, 2027 after the move.")

  tab.click(role(:button, "Move"))
  expect listed(tab)[1] == "Den Jun 1, 2027 to Jun 30, 2027" and last_safe_day(tab) == "Sep 6, 2027"
  expect reading_rows(tab) == ["Mar 1, 2027|5,340|5,500|Fits"]
}

test "a recovered collar's change can be moved up to its recovery, with no last safe day" {
  var book = bear_book("2027-07-01", hourly, [calving])
  book.recover(3, date("2027-06-01"))
  tab = open_with(book, "/?deployment=3", today: "2027-06-10")
  begin_move(tab, "2027-06-02", "")
  expect answer(tab) == ["The first day has to be from Feb 9, 2027 to Jun 1, 2027."]
  tab.type(first_field, "2027-05-01")
  expect answer(tab) == ["1,584 more positions planned.", "This corrects the record."]
  tab.click("Save")
  expect listed(tab)[1] == "Burst From May 1, 2027"
}

test "the chart and the marks on readings follow a move" {
  // The worst case for that midnight is 1,920 mAh, or 2,352 with six days less of the burst.
  var book = bear_book("2027-07-01", hourly, [calving])
  book.save_reading(2, reading("2027-05-20", 2000, 2200), day("2027-06-01"))
  tab = open_with(book, "/?deployment=3", today: "2027-06-01")
  expect reading_rows(tab) == ["May 20, 2027|2,000|2,200|Fits"]
  stint = css(".stints li", text: "Burst")
  width = tab.bounding_box(stint).width
  begin_move(tab, "2027-05-01", "2027-05-04")
  tab.click("Save")
  expect reading_rows(tab) == ["May 20, 2027|2,000|2,200|152 mAh too low, reckoned from new"]
  expect (tab.bounding_box(stint).width / width * 10).round() == 4
}

test "a form that's open overnight says when its move has become a correction" {
  tab = open_calving(today: "2027-04-30")
  begin_move(tab, "2027-05-02", "2027-05-10")
  expect answer(tab).size == 2
  wait(24h)
  expect answer(tab)[2..] == ["This corrects the record."]
}

test "saving the same days leaves nothing to undo" {
  tab = open_calving()
  tab.click("Move the days of change 1")
  tab.click("Save")
  expect tab.count(css("dialog")) == 0 and tab.is_disabled("Undo")
}

test "a move isn't saved over what another tab did to its change, heard or not" {
  tab = open_calving()
  begin_move(tab, "2027-05-08", "2027-05-17")
  others = each(List<Change>(), [between("2027-05-02", "2027-05-10", burst)].list())
  newer = json.encode(bear_book("2027-07-01", hourly, others))
  put_saved_book(tab, newer, is_heard: each(true, false))
  tab.press_in(first_field, "enter")
  expect saved_book(tab) == newer
  expect answer(tab)
    == ["That was changed in another tab while this form was open. Cancel, and open it again."]
}

test "two tabs can't each stretch a burst, if only one of them would last" {
  // There are 258 mAh to spare, and three more days take 216.
  changes = [calving, between("2027-06-01", "2027-06-01", burst)].list()
  first = open_bear("2027-07-01", hourly, changes)
  second = open_tab("/?deployment=3")
  begin_move(first, "2027-05-01", "2027-05-13")
  second.click("Move the days of change 2")
  second.type(last_field, "2027-06-04")
  expect second.is_enabled("Save")
  first.click("Save")
  expect second.is_disabled("Save") and to_spare(second).worst == "42"
}

test "a move can be made by keyboard alone, and the focus goes back to its button" {
  tab = open_calving()
  tab.press_in("Move the days of change 1", "enter")
  expect tab.is_focused(first_field)
  for key in ["right", "0", "8"] { tab.press(key) }
  for _ in 0..8 {
    if not tab.is_focused(last_field) { tab.press("tab") }
  }

  for key in ["right", "1", "7", "enter"] { tab.press(key) }
  expect listed(tab)[1] == "Burst May 8, 2027 to May 17, 2027"
  expect tab.is_focused("Move the days of change 1")
}

test "the form fits a phone, where a tap clears a last day, even a half-typed one" {
  tab = open_bear("2028-01-01", hourly, [between("2027-04-01", "2027-06-30", slow)])
  tab.resize(360, 740)
  expect not tab.overflows_horizontally(css("html"))
  expect not tab.overflows_horizontally(css(".changes li:nth-child(2) small"))
  tab.tap("Move the days of change 1")
  box = tab.bounding_box(css("dialog"))
  expect box.x >= 0 and box.x + box.width <= 360 and not tab.overflows_horizontally(css("dialog"))
  tab.press_in(last_field, "backspace")
  expect tab.is_disabled("Save")
  tab.tap("Clear the last day")
  tab.tap("Save")
  expect listed(tab)[1] == "Slow From Apr 1, 2027"
}
