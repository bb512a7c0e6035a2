import json
import test_tabs { BrowserTab, css, open_tab }
import ./book { Book }
import ./days { date_of }
import ./deployment { Deployment }
import ./examples { between, date, day, reading, steady }
import ./forecast { forecast }
import ./ledger
import ./plans { Kind, Spell, Spells, drawn_mission, start }
import ./program { Change }
import ./trial { overridden }
import ./visits {
  bear_book, burst, den, hourly, last_safe_day, open_bear, open_with, put_saved_book, question,
  saved_book, slow, wolf_book,
}

with test_tabs

test "removing a change brings back what it hid, and a double click removes only one" {
  var book = wolf_book("2027-06-09")
  for interval in [120, 90, 240] {
    change = Change { first_day: date("2027-03-02"), schedule: steady(interval) }
    book.change_schedule(3, change, day("2027-03-01"))
  }

  tab = open_with(book, "/?deployment=3")
  expect tab.count(css(".changes .badge")) == 2
  tab.double_click("Remove change 1")
  tab.click("Remove change 2")
  expect tab.texts(css(".changes .list > li")) == [
    "Every 60 From the start, in batches of 4 All year, all day, every 1 h",
    "Every 90 From Mar 2, 2027, in batches of 4 All year, all day, every 90 min",
  ]
  expect last_safe_day(tab) == "Oct 1, 2027"
}

test "a change after the release isn't called never in force, since it costs safe days" {
  tab = open_bear("2027-06-09", hourly, [between("2027-06-20", "2027-06-30", burst)])
  expect tab.texts(css(".changes .badge")) == ["After release"]
    and last_safe_day(tab) == "Jul 9, 2027"
  tab.click("Remove change 1")
  expect last_safe_day(tab) == "Aug 4, 2027"
}

// The release is on day 29.
type Recovery = Int where 0 <= it < 45

test "what's said of a change agrees with the days that the ledger charges" (
  opening: Kind,
  spells: Spells,
  tried: Spell,
  back_after: Recovery?,
) {
  drawn = drawn_mission(opening, spells, 10_000)
  recovered = back_after.map(days => date_of(start + days))
  mission = Mission { ..drawn, deployment: Deployment { ..drawn.deployment, recovered } }
  deployment = mission.deployment
  out = deployment.start.through(recovered else date_of(start + 90))

  for index in 0..spells.size {
    expect deployment.first_day_of(index, start).map(date_of)
      == out.first_where(it => deployment.program.change_on(it) == index)
  }

  expect mission.planned_fixes() == ledger.lines(mission).sum(line => line.fixes else 0)
  for other in overridden(mission, tried.change(), start) {
    expect deployment.is_out_on(other.first_day)
  }
}

const denning = Change { first_day: date("2027-06-01"), schedule: den }

const den_warning = "This collar may then die before its release. Its last safe day is Feb 26, 2028 with the change, and Aug 4, 2027 without it."

const begun = "The days since Jun 1, 2027 will be charged as if it had never been made. To end it instead, record another change."

fn say_yes(tab: BrowserTab) { tab.click(css("dialog button", text: "Remove")) }

test "removing a den that the collar needs asks first" {
  tab = open_bear("2028-02-01", hourly, [denning])
  saved = saved_book(tab)
  tab.click("Remove change 1")
  expect question(tab) == ["Remove the change to Den?", den_warning]
  tab.click("Cancel")
  expect saved_book(tab) == saved and tab.is_disabled("Undo")
  expect tab.is_visible("Will last")

  tab.click("Remove change 1")
  say_yes(tab)
  expect tab.is_visible("At risk") and tab.count(css(".changes .list > li")) == 1
  tab.click("Undo")
  expect tab.is_visible("Will last") and saved_book(tab) == saved
}

test "a den that has begun gets one question, with the warning in it" {
  tab = open_bear("2028-02-01", hourly, [denning], today: "2027-06-10")
  tab.click("Remove change 1")
  expect question(tab) == ["Remove the change to Den?", "{den_warning} {begun}"]
  say_yes(tab)
  expect question(tab).is_empty() and tab.is_visible("At risk")
}

test "if a removal leaves the last safe day alone, the question gives what's to spare" {
  tab = open_bear("2028-03-01", hourly, [Change { first_day: date("2027-09-01"), schedule: slow }])
  tab.click("Remove change 1")
  expect question(tab) == [
    "Remove the change to Slow?",
    "This collar may then die before its release. In the worst case, it has −2,976 mAh to spare with the change, and −6,270 mAh without it.",
  ]
}

test "a removal takes one click if the collar still lasts" {
  tab = open_bear("2027-10-01", slow, [denning])
  expect last_safe_day(tab) == "Aug 9, 2028"
  tab.click("Remove change 1")
  expect question(tab).is_empty() and last_safe_day(tab) == "Apr 27, 2028"
}

test "a yes doesn't cover what another tab has changed since the question was put" {
  // At first there's no warning, since the collar would last without the den.
  book = bear_book("2027-08-01", hourly, [denning])
  first = open_with(book, "/?deployment=3", today: "2027-06-10")
  first.click("Remove change 1")
  expect question(first)[1] == begun

  second = open_tab("/?deployment=3")
  second.click("Edit")
  second.type("Planned release", "2028-02-01")
  second.click("Save")
  say_yes(first)
  expect question(first)[1] == "{den_warning} {begun}" and second.is_visible("Will last")
  say_yes(first)
  expect second.is_visible("At risk")
}

test "a yes doesn't remove the next change, if another tab has removed this one unheard" {
  in_april = between("2027-04-01", "2027-04-10", slow)
  tab = open_bear("2028-02-01", hourly, [denning, in_april])
  tab.click("Remove change 1")
  expect question(tab)[1].ends_with("is Mar 15, 2028 with the change, and Aug 10, 2027 without it.")

  newer = json.encode(bear_book("2028-02-01", hourly, [in_april]))
  put_saved_book(tab, newer, is_heard: false)
  say_yes(tab)
  expect tab.is_visible("That's no longer in the book. It may have been deleted in another tab.")
  expect saved_book(tab) == newer and tab.has_text(css(".changes"), "Apr 1, 2027 to Apr 10, 2027")
}

test "a collar that's back is only asked about its history" {
  var book = bear_book("2028-02-01", hourly, [denning])
  book.recover(3, date("2027-06-05"))
  tab = open_with(book, "/?deployment=3", today: "2027-06-10")
  tab.click("Remove change 1")
  expect question(tab)[1] == begun
}

test "a removal is weighed from the latest reading, by the button and by Undo" {
  var book = bear_book("2028-02-01", hourly, [between("2027-04-01", "2027-06-09", den)])
  book.save_reading(2, reading("2027-06-10", 3000, 3200), day("2027-06-10"))
  tab = open_with(book, "/?deployment=3", today: "2027-06-10")

  // That den was over by then, so the collar loses nothing with it.
  tab.click("Remove change 1")
  expect question(tab)[1].starts_with("The days since Apr 1, 2027")
  say_yes(tab)
  expect tab.is_visible("Won't last") and last_safe_day(tab) == "Sep 6, 2027"

  tab.type("Start from", "Den")
  tab.type("First day", "2027-06-01")
  tab.click("Record this change")
  tab.click(each("Remove change 1", "Undo"))
  expect question(tab)[1].contains("May 15, 2028 with the change, and Sep 6, 2027 without it.")
}

fn record_den() -> BrowserTab {
  tab = open_bear("2028-02-01", hourly)
  tab.type("Start from", "Den")
  tab.type("First day", "2027-06-01")
  tab.click("Record this change")
  tab
}

test "Undo asks before it takes a den away, on any screen, and a no keeps the step" {
  tab = record_den()
  saved = saved_book(tab)
  tab.click("Batteries")
  tab.press("ctrl+z")
  expect question(tab) == ["Remove Bear's change to Den?", den_warning]
  tab.click("Cancel")
  expect saved_book(tab) == saved and tab.is_disabled("Redo")

  tab.click("Undo")
  say_yes(tab)
  expect saved_book(tab) != saved and tab.is_disabled("Undo")
  tab.click("Redo")
  expect saved_book(tab) == saved
}

test "a yes to Undo doesn't wipe what another tab saved while it was asking" {
  tab = record_den()
  tab.click("Undo")
  newer = json.encode(bear_book("2028-02-02", hourly, [denning]))
  put_saved_book(tab, newer, is_heard: each(true, false))
  say_yes(tab)
  expect saved_book(tab) == newer
  expect tab.is_visible("Another tab has changed the book, so this was left as it is.")
}

// Changes are drawn by the month, from tomorrow on, so that none has begun.
type Months = Int where 0 <= it < 14
type Choice = Int where 0 <= it < 4
data Plan { schedule: Choice, after: Months, months: Months? }
type Plans = List<Plan> where 1 <= it.size <= 3
type Way = button | frozen_tab | undo | redo

const choices = [den, slow, hourly, burst]

fn Plan.change(self) -> Change {
  first = day("2027-03-02") + 30 * @after
  Change {
    first_day: date_of(first),
    last_day: @months.map(months => date_of(first + 30 * months)),
    schedule: choices[@schedule],
  }
}

fn is_harmed(before: Book, after: Book) -> Bool {
  (some(was), some(now)) = (before.mission(3), after.mission(3)) else panic("both have the bear")
  [safe_was, safe_now] = [was, now].map(it => forecast(it, day("2027-03-01")).last_safe_day())
    else panic("there are two")
  safe_now < now.release() and (safe_now < safe_was or now.spare(:worst) < was.spare(:worst))
}

test "whichever way a change goes, it takes a yes just if the collar would be harmed" (
  opening: Choice,
  plans: Plans,
  picked: Choice,
  months: Months,
  way: Way,
) {
  set_time_limit(120s)
  changes = plans.map(it => it.change())
  index = if way == :undo { plans.size - 1 } else { picked % plans.size }
  release = "{date_of(day("2027-06-01") + 30 * months)}"
  before = bear_book(release, choices[opening], changes)
  after = bear_book(release, choices[opening], changes[..index] + changes[index + 1..])

  tab = open_with(
    match way {
      :frozen_tab => bear_book("2027-03-01", choices[opening], changes)
      :undo => after
      else => before
    },
    "/?deployment=3",
  )

  remove = "Remove change {index + 1}"
  match way {
    :button => {}
    :frozen_tab => put_saved_book(tab, json.encode(before), is_heard: false)
    :undo => {
      tab.type("Start from", changes[index].schedule.name)
      tab.type("First day", "{changes[index].first_day}")
      if changes[index].last_day is some(last) { tab.type("Last day, if any", "{last}") }
      if tab.is_disabled("Record this change") { return }
      tab.click("Record this change")
    }
    :redo => {
      tab.click(remove)
      if not question(tab).is_empty() { say_yes(tab) }
      tab.click("Undo")
    }
  }

  tab.click(match way {
    :undo => "Undo"
    :redo => "Redo"
    else => remove
  })

  if is_harmed(before, after) {
    expect saved_book(tab) == json.encode(before)
    expect question(tab)[1].starts_with("This collar may then die before its release.")
    say_yes(tab)
  }

  expect question(tab).is_empty() and saved_book(tab) == json.encode(after)
}
