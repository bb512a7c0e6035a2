import test_tabs { BrowserTab, css, wait }
import ./book { Book }
import ./days { date_of }
import ./deployment { Deployment }
import ./examples { battery, collar, date, day, reading, wolf }
import ./hardware { Battery, Collar, Share }
import ./visits {
  bear_book, charge_today, den, deploy, figure, figures, hourly, open_bear, open_with, open_wolf,
  read_bear, rows, wolf_book,
}

with test_tabs

fn verdict_for_release(release: Str) -> Text {
  tab = open_wolf(release)
  shown = tab.texts(css(".verdict"))[0]
  tab.close()
  shown
}

test "a deployment gives its last safe day, and early and late dates" {
  tab = open_with(wolf_book("2027-07-09"))
  tab.click("Wolf")
  expect figures(tab) == [
    "Aug 4, 2027", "26 days after release",
    "Early Aug 5, 2027", "Late Dec 22, 2029",
    "Early Sep 4, 2027", "Late Feb 20, 2030",
    "69–94%", "5,040 to 6,880 mAh",
  ]
  tab.back()
  expect tab.is_visible("Will the collar come back?")
}

test "the late dates allow for a collar that's on the ground, with only its beacon to run" {
  // At best it drops off with 4,416 mAh, and the beacon takes 5 a day where Hourly takes 16.
  tab = open_bear("2027-08-01", hourly)
  expect figure(tab, "Runs out, and positions stop") == ["Early Aug 5, 2027", "Late Nov 2, 2029"]
  expect figure(tab, "Beacon goes silent") == ["Early Sep 4, 2027", "Late Jan 1, 2030"]
  expect rows(tab).last() == "To spare at release|||4,116|120"
  tab.click(css("summary"))
  expect tab.has_text(css(".ledger details"), "whichever costs less in the best")
}

test "the late dates allow for a collar that stays on, if its schedule costs less than its beacon" {
  // At best, Den takes 4.5 mAh a day.
  tab = open_bear("2027-08-01", den)
  expect figure(tab, "Runs out, and positions stop") == ["Early Sep 17, 2028", "Late Apr 22, 2031"]
  expect figure(tab, "Beacon goes silent") == ["Early Oct 17, 2028", "Late Jun 21, 2031"]
}

test "a battery keeps what its collar may have saved on the ground, for its next deployment too" {
  var book = Book()
  deploy(edit book, "Bear", "2027-07-01", recovered: "2027-07-31")
  next = book.save_details(none, Deployment {
    ..wolf,
    start: date("2027-08-10"),
    release: date("2027-08-12"),
  })

  tab = open_with(book, "/?deployment=3", today: "2027-08-10")
  expect rows(tab)[3] == "After release Jul 2, 2027 to Jul 31, 2027|30||−150|−900"
  expect tab.has_text(css(".verdict"), "with 450 to 4,762 mAh left")

  // It has been on the shelf for 9 days since.
  tab.visit("/?show=batteries")
  expect tab.texts(css(".left")) == ["432 to 4,753 mAh"]
  tab.visit("/?deployment={next}")
  expect charge_today(tab) == "432 to 4,753 mAh"
}

test "the verdict names the date that decides it" {
  expect verdict_for_release("2027-08-04").starts_with("This collar will last.")
  expect verdict_for_release("2027-08-05").ends_with("in the worst it runs out on Aug 5, 2027.")
  expect verdict_for_release("2028-05-01")
    .ends_with("in the best case, it runs out on Apr 15, 2028.")
  expect verdict_for_release("2027-02-25")
    .starts_with("This collar was due to drop off on Feb 25, 2027")
}

const at_risk = "This collar may die before its release on Mar 1, 2028. It lasts in the best case, but in the worst it runs out on Aug 5, 2027."

test "a collar that's past its last safe day is to be recovered, and not replanned" {
  tab = open_bear("2028-03-01", hourly, today: "2027-08-20")
  expect tab.texts(css(".verdict.danger"))
    == ["{at_risk} Its last safe day was 16 days ago, so recover it as soon as possible."]
  expect tab.texts(css("h1")) == ["Bear At risk"]
  expect tab.texts(css(".offers :is(p, button)")) == [
    "Even the slowest pace, in the biggest batches, wouldn't be enough now. The collar may already be down to its reserve.",
  ]
}

test "on the last safe day itself there's no such alarm, until the night has passed" {
  tab = open_bear("2028-03-01", hourly, today: "2027-08-04")
  expect tab.texts(css(".verdict.warning")) == [at_risk]
  expect tab.has_text(css(".offers"), "Try other days, or an earlier release.")
  wait(24h)
  expect tab.has_text(css(".verdict.danger"), "Its last safe day was 1 day ago")
}

test "a collar that's due back is told that it's past its last safe day" {
  tab = open_bear("2027-08-01", hourly, today: "2027-08-20")
  expect tab.texts(css(".verdict.danger")) == [
    "This collar was due to drop off on Aug 1, 2027, and hasn't been marked as recovered. Its last safe day was 16 days ago, so recover it as soon as possible.",
  ]
  expect tab.texts(css("h1")) == ["Bear Due back"] and charge_today(tab) == "160 to 4,326 mAh"
}

test "a collar that had no safe day says so in place of a count" {
  var book = bear_book("2027-08-01", hourly)
  _ = book.save_battery(2, Battery { ..book.batteries[2], rated: 200 })
  _ = book.save_details(3, Deployment { ..book.deployments[3], start: date("2027-03-01") })
  expect open_with(book, "/?deployment=3").texts(css(".verdict.danger")) == [
    "This collar won't last until its release on Aug 1, 2027. Even in the best case, it runs out on Mar 1, 2027. It had no safe day at all, so recover it as soon as possible.",
  ]
}

type LowRating = Int where 200 <= it <= 900

// An age is the days since a collar went out, and is negative if it's still to go.
type Age = Int where -2 <= it < 20
type Length = Int where 0 <= it < 30

test "whatever its badge, a collar is to be recovered just if it may be down to its reserve" (
  rated: LowRating,
  age: Age,
  length: Length,
  is_back: Bool,
) {
  set_time_limit(120s)
  start = date_of(day("2027-03-01") - age)
  var book = Book()
  _ = book.save_collar(none, collar)
  _ = book.save_battery(none, Battery {
    ..battery,
    made_on: start,
    rated,
    usable: Share { low: 100, high: 100 },
    self_discharge: Share { low: 0, high: 0 },
  })

  _ = book.save_details(none, Deployment {
    ..wolf,
    start,
    release: date_of(start.day_number() + length),
    recovered: if is_back { some(start) } else { none },
  })

  // With no leak, a day costs 28 mAh at worst and the reserve is 240.
  safe_days = max(0, (rated - 240).ceil_div(28) - 1)
  is_past = not is_back and age >= safe_days

  tab = open_with(book, "/?deployment=3")
  expect tab.has_text(css(".verdict"), "recover it as soon as possible") == is_past
  if not is_past { return }

  ago = (age + 1 - safe_days).with_noun("day", "days")
  expect tab.has_text(
    css(".verdict.danger"),
    if safe_days == 0 { "no safe day" } else { "was {ago} ago" },
  )
  for advice in ["other days", "earlier release", "Release on", "Try this"] {
    expect not tab.screen().contains(advice)
  }
}

test "a recovered collar has no forecast, and says what it came back with" {
  var book = Book()
  deploy(edit book, "Elk", "2027-02-18", recovered: "2027-02-18")
  tab = open_with(book, "/?deployment=3")
  expect tab.texts(css(".verdict"))
    == ["This collar was recovered on Feb 18, 2027, with 5,340 to 7,040 mAh left in its battery."]
  expect figures(tab).is_empty()
}

// The bear is on Den, and comes back on 1 February 2029. Its battery may then go out on a lynx.
fn open_recovered_bear(lynx_start: Str?) -> BrowserTab {
  var book = bear_book("2029-02-01", den)
  _ = book.save_battery(2, Battery { ..book.batteries[2], rated: 19_000 })
  book.recover(3, date("2029-02-01"))
  if lynx_start is some(start) {
    _ = book.save_details(none, Deployment {
      ..wolf,
      animal: "Lynx",
      collar_id: book.save_collar(none, Collar { ..collar, serial: "C-2" }),
      start: date(start),
      release: date("2029-06-01"),
    })
  }

  tab = open_with(book, "/?deployment=3", today: "2029-03-15")
  tab.focus("Charge left over time")
  tab
}

test "a recovered collar's chart ends where its battery goes out again" {
  tab = open_recovered_bear("2029-02-02")
  expect tab.has_text(css(".verdict"), "with 7,290 to 14,322 mAh left")
  expect tab.texts(css(".stints li")) == ["On the shelf", "Den"]
  tab.press("end")
  expect tab.texts(css(".readout b")) == ["Feb 1, 2029"]
  tab.click("Batteries")
  expect tab.texts(css(".left")) == ["5,929 to 13,600 mAh"]
}

test "a chart that ends at its release fits a phone" {
  tab = open_recovered_bear("2029-02-02")
  tab.resize(360, 740)
  expect tab.count(css(".mark.release")) == 1 and not tab.overflows_horizontally(css("html"))
}

test "a recovered collar's chart follows its battery for as long as it's on the shelf" {
  (lynx_start, last) = each((some("2029-03-16"), "Mar 15, 2029"), (none, "Mar 20, 2029"))
  tab = open_recovered_bear(lynx_start)
  expect tab.texts(css(".stints li")) == ["On the shelf", "Den", "On the shelf"]
  expect tab.texts(css(".readout")) == ["Mar 15, 2029 7,077 to 14,215 mAh"]
  tab.press("end")
  expect tab.texts(css(".readout b")) == [last]
  tab.click("Batteries")
  expect tab.texts(css(".left")) == ["7,077 to 14,215 mAh"]
}

fn first_point(tab: BrowserTab, line: Str) -> Text {
  (tab.attribute(css("polyline.{line}"), "points") else "").cut(' ').0
}

test "the chart draws both cases, the reserve and the release to scale" {
  tab = open_wolf("2027-07-09")

  // It's 8,000 mAh high, and begins with the new battery, at 5,840 or 7,300.
  expect (first_point(tab, "worst"), first_point(tab, "best")) == ("0.00,27.00", "0.00,8.75")
  band = tab.attribute(css("polygon.band"), "points") else ""
  expect band.starts_with("0.00,8.75 ") and band.ends_with(" 0.00,27.00")
  expect tab.attribute(css("rect.reserve"), "y") == "96.25"
  expect tab.texts(css(".stints li")) == ["On the shelf", "Every 60", "After release"]

  // It's 625 days wide, from 1 November 2026 to a year and 10 days after the release.
  canvas = tab.bounding_box(css(".canvas"))
  days = [".mark.today", ".mark.release"].map(mark => {
    ((tab.bounding_box(css(mark)).x - canvas.x) / canvas.width * 625.0).round()
  })

  expect days == [120.0, 251.0]
  dot = tab.bounding_box(css(".safe-day"))
  expect ((dot.x + dot.width / 2.0 - canvas.x) / canvas.width * 625.0).round() == 277.0
  tab.point_at(css(".canvas"), canvas.width * 120.5 / 625.0, 50.0)
  expect tab.texts(css(".readout")) == ["Mar 1, 2027 5,040 to 6,880 mAh"]
}

test "the chart marks each reading from its low figure to its high one, and any that doesn't fit" {
  book =
    read_bear("2027-07-09", [reading("2027-02-19", 6000, 6400), reading("2027-03-01", 7000, 7200)])
  tab = open_with(book, "/?deployment=3")
  expect tab.texts(css(".chart .key li"))[3..5] == ["Reading", "Doesn't fit"]
  expect tab.count(css("line.reading")) == 2

  // It's 8,000 mAh high, and 625 days wide from 1 November 2026.
  for (mark, place) in [
    ("line:not(.misfit)", "17.6 17.6 20 25"), ("line.misfit", "19.2 19.2 10 12.5"),
  ] {
    expect ["x1", "x2", "y1", "y2"]
        .map(name => tab.attribute(css(".canvas {mark}"), name) else "")
        .join(" ")
      == place
  }

  tab.press_in("Actions for Bear", "tab")
  expect tab.texts(css(".readout")) == ["Mar 1, 2027 7,000 to 7,200 mAh, as read"]
}

test "the chart is tall enough for a reading that's above where the battery began" {
  var book = read_bear("2027-07-09", [reading("2027-03-01", 7000, 7200)])
  _ = book.save_battery(2, Battery { ..book.batteries[2], usable: Share { low: 40, high: 50 } })
  expect open_with(book, "/?deployment=3").attribute(css("line.reading"), "y1") == "10"
}

test "the keyboard reads any day's charge off the chart, as the pointer does" {
  tab = open_wolf("2027-07-09")
  tab.press_in("Actions for Wolf", "tab")
  expect tab.texts(css(".readout")) == ["Mar 1, 2027 5,040 to 6,880 mAh"]
  for (key, reading) in [
    ("right", "Mar 2, 2027 5,010 to 6,864 mAh"),
    ("pageup", "Apr 1, 2027 4,110 to 6,384 mAh"),
    ("left", "Mar 31, 2027 4,140 to 6,400 mAh"),
    ("pagedown", "Mar 1, 2027 5,040 to 6,880 mAh"),
    ("home", "Nov 1, 2026 5,840 to 7,300 mAh"),
    ("left", "Nov 1, 2026 5,840 to 7,300 mAh"),
    ("end", "Jul 17, 2028 0 to 2,919 mAh"),
    ("right", "Jul 17, 2028 0 to 2,919 mAh"),
  ] {
    tab.press(key)
    expect tab.texts(css(".readout")) == [reading]
  }

  tab.press("tab")
  expect tab.count(css(".readout")) == 0
}

test "a link to a deployment that has gone says so" {
  expect open_with(Book(), "/?deployment=3").is_visible("That deployment isn't in this book")
}
