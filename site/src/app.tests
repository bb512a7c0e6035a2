import test_tabs { BrowserTab, css, open_tab, wait }
import ./book { Book }
import ./days { date_of }
import ./deployment { Deployment }
import ./examples { battery, between, collar, date, day, steady, wolf }
import ./hardware { Battery, Collar, Cost, Share }
import ./program { Program }
import ./visits { charge_today, deploy, figure, last_safe_day, open_with, wolf_book }

with test_tabs

const screens = [
  "/", "/?deployment=20", "/?deployment=25", "/?show=schedules", "/?show=collars",
  "/?show=batteries", "/?show=batteries&battery=15",
]

test "every screen fits a phone" {
  tab = open_tab("/")
  tab.resize(360, 740)
  for address in screens {
    tab.visit(address)
    expect tab.count(css(".empty")) == 0 and not tab.overflows_horizontally(css("html"))
  }
}

test "whatever has a tooltip can take the focus" {
  // A chart's stints are left out, since the ledger below it names them too.
  tab = open_tab(screens[each(0..screens.size)])
  expect tab.count(css("[data-tip]")) > 0
  expect tab.count(css(`[data-tip]:not(button, a, [tabindex="0"], .stints li)`)) == 0
}

test "nothing that's clicked or typed makes the page panic" {
  set_time_limit(5m)
  open_tab(screens[each(0..screens.size)]).run_random_steps(60)
}

test "a screen that's left open for days shows just what a fresh one does" {
  set_time_limit(120s)

  // Over the two nights, one collar has its release and another goes out.
  var book = wolf_book("2027-09-17")
  deploy(edit book, "Elk", "2027-03-02")
  deploy(edit book, "Moose", "2027-07-09")
  moose = book.deployments.get(12) else panic("the moose was added last")
  _ = book.save_details(12, Deployment { ..moose, start: date("2027-03-02") })

  tab = open_with(
    book,
    each("/", "/?show=batteries", "/?deployment=3", "/?deployment=9", "/?deployment=12"),
  )

  wait(48h)
  left_open = tab.screen()
  tab.reload()
  expect left_open == tab.screen() and tab.count(css(".empty")) == 0
}

test "a book of 300 deployments opens, and takes a change" {
  set_time_limit(120s)
  var large = wolf_book("2029-02-09")
  for number in 1..300 { deploy(edit large, "Deer {number}", "2029-02-09") }
  tab = open_with(large)
  expect figure(tab, "In the field")[0] == "300" and tab.count(css(".row-link")) == 25
  tab.click("Wolf")
  tab.type("Pace", "-6")
  expect tab.is_enabled("Record this change")
  tab.click("Record this change")
  expect tab.is_disabled("Record this change")
  tab.click("Batteries")
  expect tab.count(css(".gauge")) == 25
}

fn paste_and_open_wolf(tab: BrowserTab, lines: Str, count: Str) {
  tab.click("Paste readings")
  tab.paste("Readings, one to a line", lines)
  tab.click("Save")
  expect tab.texts(css("dialog h2")) == ["Saved {count} readings"]
  tab.click("Done")
  tab.click("Wolf")
}

test "two years of weekly readings for 300 collars can be pasted at once" {
  set_time_limit(120s)
  var large = wolf_book("2029-03-09"), lines = ""
  for number in 1..300 { deploy(edit large, "Deer {number}", "2029-03-09") }
  for week in 0..104 {
    (on, low) = (date_of(day("2027-02-16") + 7 * week), 6500 - 50 * week)
    for number in 1..=300 { lines.add("C-{number}, {on}, {low}, {low + 200}\n") }
  }

  tab = open_with(large, today: "2029-02-06")
  paste_and_open_wolf(tab, lines, "31,200")
  expect tab.count(css("line.reading")) == 104 and charge_today(tab) == "1,350 to 1,550 mAh"
}

// A claim says nothing about a call that panics, so these try the ends of every range.
fn extreme_book(cost: Cost, rated: Int, leak: Share) -> Book {
  var book = Book()
  first = date("1990-01-01")
  _ = book.save_collar(none, Collar {
    ..collar,
    fix: cost,
    transmission: cost,
    standby: cost,
    beacon: cost,
  })

  _ = book.save_battery(none, Battery {
    ..battery,
    made_on: first,
    rated,
    usable: Share { low: 100, high: 100 },
    self_discharge: leak,
  })

  _ = book.save_details(none, Deployment {
    ..wolf,
    start: first,
    release: date("2099-12-31"),
    search_days: 365,
    program: Program { opening: steady(1, batch: 1) },
  })

  book
}

test "the highest costs, over the longest deployment, have no safe day" {
  set_time_limit(120s)
  tab = open_with(extreme_book(Cost { low: 1000, high: 1000 }, 1_000_000, Share {
    low: 100,
    high: 100,
  }))

  tab.click("Wolf")
  expect tab.is_visible("Won't last") and last_safe_day(tab) == "None"
  expect tab.has_text(css(".offers"), "Even the slowest pace")

  // Each of 40,177 days takes 1,440 fixes, at 1,000 mAh apiece.
  expect tab.has_text(css(".ledger"), "Fixes 57,854,880,000")
}

test "a collar that costs nothing lasts on the smallest battery, past the end of the forecast" {
  set_time_limit(120s)
  tab = open_with(extreme_book(Cost { low: 0, high: 0 }, 1, Share { low: 0, high: 0 }))
  tab.click("Wolf")
  expect tab.is_visible("Will last") and last_safe_day(tab) == "Dec 29, 2104 or later"
  expect tab.has_text(css(".offers"), "No quicker pace")
}

test "the first of 20 changes can be moved over the whole of the longest deployment" {
  set_time_limit(120s)
  var book = extreme_book(Cost { low: 0, high: 0 }, 1, Share { low: 0, high: 0 })
  for year in 2000..2100 by 5 {
    change = between("{year}-01-01", "{year}-01-01", steady(1440))
    book.change_schedule(3, change, change.first_day.day_number())
  }

  tab = open_with(book, "/?deployment=3")
  tab.click("Move the days of change 1")
  tab.type(css("dialog label:nth-of-type(1) input"), "1990-01-01")
  tab.click("Clear the last day")

  // Each of the other 40,157 days goes from 1,440 fixes to one.
  expect tab.is_visible("57,785,923 fewer positions planned.")
  tab.click("Save")
  expect tab.has_text(css(".changes"), "From Jan 1, 1990")
}

test "the largest battery takes a reading for every day since 1990, latest first" {
  set_time_limit(120s)
  var lines = ""
  for number in reverse day("1990-01-01")..=day("2027-03-01") {
    lines.add("C-1,{date_of(number)},1000000,1000000\n")
  }

  tab = open_with(extreme_book(Cost { low: 1000, high: 1000 }, 1_000_000, Share {
    low: 100,
    high: 100,
  }))

  paste_and_open_wolf(tab, lines, "13,574")
  expect tab.is_visible("13,573 readings don't fit.")
  expect charge_today(tab) == "1,000,000 to 1,000,000 mAh"
}
