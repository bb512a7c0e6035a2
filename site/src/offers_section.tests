import test_tabs { BrowserTab, css, open_tab }
import ./examples { between, date, day, steady }
import ./pace { at_pace }
import ./plans { Kind, Rating, Spell, Spells, drawn_mission, schedule_of }
import ./program { Change }
import ./schedule { Period, Schedule }
import ./season { all_year }
import ./visits {
  bear_book, burst, den, figure, hourly, last_safe_day, open_bear, open_with, open_wolf, slow,
  wolf_book,
}

with test_tabs

fn offers(tab: BrowserTab) -> List<Text> { tab.texts(css(".offers li :is(h3, p)")) }

test "a flagged collar is offered gentler schedules, and taking one clears the flag" {
  // That's 200 days. Batches of 9 cost 23.33 mAh a day, and 16 fixes cost 22.
  tab = open_wolf("2027-09-17")
  expect offers(tab) == [
    "Keep every fix, and transmit less often",
    "Every 1 h, in batches of 9",
    "The same number of positions",
    "Safe until Sep 18, 2027",
    "Record less often",
    "Every 90 min, in batches of 4",
    "1,600 fewer positions",
    "Safe until Oct 1, 2027",
  ]
  listed = offers(tab)
  tab.click("Try: Keep every fix, and transmit less often")
  expect tab.value("Fixes per transmission") == "9" and offers(tab) == listed
  tab.click("Try: Record less often")
  expect tab.texts(css(".planner .periods li")) == ["All year, all day, every 90 min"]
  expect tab.is_focused("Record this change")
  expect tab.is_visible("Yes, that would last.") and tab.is_visible("At risk")
  tab.click("Record this change")
  expect tab.is_visible("Will last") and last_safe_day(tab) == "Oct 1, 2027"
}

test "a collar with room is told the most it could record, and a request for more is cut back to it" {
  tab = open_wolf("2027-06-09")
  expect offers(tab)[..3]
    == ["Record more often", "Every 40 min, in batches of 4", "1,200 more positions"]
  tab.type("Pace", "6")
  expect offers(tab)[..3] == [
    "Record less often than Every 60, quickened, the schedule being tried",
    "Every 40 min, in batches of 4",
    "1,200 more positions",
  ]
}

test "the quickest pace isn't headed as recording more often, if it loses positions" {
  // It adds 12 fixes on each of 80 days, and drops 60 on each of the burst's 20.
  tab = open_bear("2027-06-09", hourly, [between("2027-05-01", "2027-05-20", burst)])
  expect offers(tab) == [
    "Use Hourly at a quicker pace",
    "Every 40 min, in batches of 4",
    "240 fewer positions",
    "Safe until Jun 21, 2027",
    "It overrides Burst from May 1, 2027.",
  ]
}

test "if a planned burst is the trouble, staying as it is comes up" {
  var book = wolf_book("2027-06-09")
  book.change_schedule(
    3,
    Change { first_day: date("2027-04-01"), schedule: steady(10) },
    day("2027-04-01"),
  )
  expect offers(open_with(book, "/?deployment=3")).has("Stay on Every 60")
}

test "when nothing would last, the page says so" {
  tab = open_wolf("2030-01-01")
  expect offers(tab).is_empty() and tab.has_text(css(".offers"), "Even the slowest pace")
}

test "the slowest pace isn't said to fall short, if it would only outpace a den" {
  // At their slowest, two periods take 2 fixes a day to the den's 1. Slowing the 3 days before the
  // den saves too little, and slowing them all needs only 1,600 of the 4,710 mAh.
  early = Period { season: all_year, from: 330, to: 420, interval: 60 }
  opening = Schedule { ..hourly, periods: hourly.periods + [early] }
  tab = open_bear("2027-09-17", opening, [between("2027-03-05", "2027-03-10", den)])
  expect offers(tab).is_empty()
  expect tab.texts(css(".offers > p")) == [
    "The slowest pace would last, but on some days it would take more fixes than are planned. Try other days, or an earlier release.",
  ]
  tab.type("First day", "2027-03-11")
  expect offers(tab).has("Record less often")
}

test "bringing the release forward to the last safe day clears the flag" {
  tab = open_wolf("2027-09-17")
  expect tab.has_text(css(".offers"), "end the deployment 44 days early")
  tab.click("Release on Aug 4, 2027")
  expect tab.is_visible("Will last")
    and figure(tab, "Last safe day to recover") == ["Aug 4, 2027", "On the release day"]
}

fn open_denning_bear() -> BrowserTab {
  open_bear("2028-03-01", hourly, [Change { first_day: date("2027-07-01"), schedule: den }])
}

test "offers made during a burst end with it, and don't outpace the slow schedule that follows" {
  // It's 216 mAh short, and has 9 days of the burst to go. Batches of 8 would save just that.
  tab = open_bear("2028-02-01", slow, [between("2027-02-25", "2027-03-10", burst)])
  expect tab.is_visible("At risk") and last_safe_day(tab) == "Jan 13, 2028"
  expect offers(tab) == [
    "Keep every fix, and transmit less often",
    "Every 15 min, in batches of 9",
    "From Mar 2, 2027 to Mar 10, 2027",
    "The same number of positions",
    "Safe until Feb 2, 2028",
    "Record less often",
    "Every 30 min, in batches of 4",
    "From Mar 2, 2027 to Mar 10, 2027",
    "432 fewer positions",
    "Safe until Feb 18, 2028",
  ]
}

test "an offer ends before the den, and is recorded with that last day" {
  // It's 635 mAh short, with 121 days before the den. Batches of 7 would save 622.
  tab = open_denning_bear()
  expect tab.is_visible("At risk") and last_safe_day(tab) == "Dec 1, 2027"
  listed = offers(tab)
  expect listed == [
    "Keep every fix, and transmit less often",
    "Every 1 h, in batches of 8",
    "From Mar 2, 2027 to Jun 30, 2027",
    "The same number of positions",
    "Safe until Mar 10, 2028",
    "Record less often",
    "Every 90 min, in batches of 4",
    "From Mar 2, 2027 to Jun 30, 2027",
    "968 fewer positions",
    "Safe until Apr 3, 2028",
  ]
  tab.click("Try: Keep every fix, and transmit less often")
  expect tab.value("Last day, if any") == "2027-06-30" and offers(tab) == listed
  tab.click("Record this change")
  expect tab.is_visible("Will last") and last_safe_day(tab) == "Mar 10, 2028"
  expect tab.texts(css(".stints .recording")) == ["Hourly", "Hourly, batched", "Den"]
}

test "an offer that drops a planned burst doesn't say that it keeps every fix" {
  // It's 600 mAh short, and batches of 24 would save just that in the 60 days before the burst.
  tab = open_bear("2027-08-01", hourly, [between("2027-05-01", "2027-05-10", burst)])
  expect tab.is_visible("At risk") and last_safe_day(tab) == "Jul 11, 2027"
  expect offers(tab) == [
    "Stay on Hourly",
    "Every 1 h, in batches of 4",
    "From Mar 2, 2027 to May 10, 2027",
    "720 fewer positions",
    "Safe until Aug 4, 2027",
    "It overrides Burst from May 1, 2027.",
    "Record less often",
    "Every 2 h, in batches of 4",
    "From Mar 2, 2027 to Apr 30, 2027",
    "720 fewer positions",
    "Safe until Aug 4, 2027",
    "Record and transmit less often",
    "Every 90 min, in batches of 24",
    "From Mar 2, 2027 to Apr 30, 2027",
    "480 fewer positions",
    "Safe until Aug 10, 2027",
  ]
}

test "while a schedule is tried, offers are measured against the plan with it" {
  // The trial replaces the den, so an offer may too. Its 366 days can have 12.8 mAh each.
  tab = open_denning_bear()
  tab.type("Pace", "1")
  expect offers(tab)[..4] == [
    "Record less often",
    "Every 4 h, in batches of 4",
    "953 fewer positions",
    "Safe until Mar 27, 2028",
  ]
}

test "an offer that only records less often than the trial says so" {
  tab = open_bear("2027-07-01", hourly)
  tab.type("Start from", "Burst")
  listed = offers(tab)
  expect listed == [
    "Record less often than Burst, the schedule being tried",
    "Every 1 h, in batches of 4",
    "The same number of positions",
    "Safe until Aug 4, 2027",
    "Record and transmit less often than Burst, the schedule being tried",
    "Every 30 min, in batches of 24",
    "2,928 more positions",
    "Safe until Jul 17, 2027",
  ]

  tab.click("Try: {listed[4]}")
  expect offers(tab) == listed
}

test "in the sample, a pace that's cut back isn't taken for a saving" {
  tab = open_tab("/")
  tab.click("Lynx L31")
  tab.type("Pace", "5")
  expect offers(tab) == [
    "Keep every fix of Home range, quickened, the schedule being tried, and transmit less often",
    "Every 40 min, in batches of 21",
    "10,200 more positions",
    "Safe until Feb 4, 2028",
    "Record less often than Home range, quickened, the schedule being tried",
    "Every 1 h, in batches of 6",
    "6,120 more positions",
    "Safe until Feb 8, 2028",
  ]
}

test "with nothing being tried, an offer of fewer positions is headed plainly" {
  expect offers(open_bear("2027-09-01", hourly))[4..] == [
    "Record less often",
    "Every 90 min, in batches of 4",
    "1,472 fewer positions",
    "Safe until Oct 1, 2027",
  ]
}

const dawn = Schedule {
  name: "Dawn",
  batch: 4,
  periods: [
    Period { season: all_year, interval: 120 },
    Period { season: all_year, from: 6 * 60, to: 10 * 60, interval: 5 },
  ],
}

// The lines of the card that has this heading.
fn card(tab: BrowserTab, heading: Str) -> List<Text> {
  place = tab.texts(css(".offers h3")).find(heading) else panic("no offer has that heading")
  tab.texts(css(".offers li:nth-child({place + 1}) p"))
}

test "a collar that's short is offered its busiest periods slowed" {
  expect card(open_bear("2027-07-01", dawn), "Slow the busiest periods first")
    == ["Every 15 min to 2 h, in batches of 4", "3,904 fewer positions", "Safe until Jul 3, 2027"]
}

test "an offer that only slows the busiest periods of the trial says so" {
  var book = bear_book("2027-07-01", hourly)
  _ = book.save_schedule(none, dawn)
  tab = open_with(book, "/?deployment=3")
  tab.type("Start from", "Dawn")
  expect card(tab, "Slow the busiest periods of Dawn, the schedule being tried")
    == ["Every 15 min to 2 h, in batches of 4", "244 more positions", "Safe until Jul 26, 2027"]
}

test "batches that are only bigger than the trial's aren't taken for a saving" {
  // From 2 March, 122 days can have 38.6 mAh each, and batches of 3 make it 34.
  tab = open_bear("2027-07-01", hourly)
  tab.type("Fixes per transmission", "1")
  expect offers(tab)[..3] == [
    "Keep every fix of Hourly, batched, the schedule being tried, and transmit less often",
    "Every 1 h, in batches of 3",
    "The same number of positions",
  ]
}

test "a slower pace that only matches a planned one isn't headed as recording less often" {
  // It takes no fixes before April, and is then set to take just as many as the offer.
  april = schedule_of(:april_only)
  planned = Change { first_day: date("2027-04-01"), schedule: Schedule { ..april, batch: 1 } }
  quicker = Schedule { ..at_pace(april, 1), batch: 24 }
  expect offers(open_bear("2028-03-01", quicker, [planned]))[..3] == [
    "Keep every fix, and transmit less often",
    "Every 30 min, in batches of 24",
    "The same number of positions",
  ]
}

test "a trial that would last if it gave way to the den is offered for fewer days" {
  // Of 5,088 mAh, 10 days of the burst take 1,020, and the den 2,492. The rest is 157 days of
  // beacon.
  tab = open_bear("2028-03-01", slow, [Change { first_day: date("2027-03-12"), schedule: den }])
  tab.type("Start from", "Burst")
  expect offers(tab)[..5] == [
    "Use Burst for fewer days",
    "Every 15 min, in batches of 4",
    "From Mar 2, 2027 to Mar 11, 2027",
    "900 more positions",
    "Safe until Aug 5, 2028",
  ]
}

test "what the collar is already set to do isn't offered as ending early" {
  // Hourly up to the den lasts with 55 mAh to spare, but there'd be nothing to record.
  tab = open_bear("2028-03-01", hourly, [Change { first_day: date("2027-06-01"), schedule: den }])
  tab.type("Start from", "Hourly")
  expect tab.texts(css(".offers :is(h3, .muted)")) == [
    "Record less often",
    "263 fewer positions",
    "Record and transmit less often than Hourly, the schedule being tried",
    "469 more positions",
  ]
}

test "an offer's last day gives way to the next offer's, or to one that's typed" {
  tab = open_bear("2027-08-01", hourly, [between("2027-05-01", "2027-05-10", burst)])
  listed = offers(tab)
  tab.click("Try: Record less often")
  expect tab.value("Last day, if any") == "2027-04-30" and offers(tab) == listed
  tab.click("Try: Stay on Hourly")
  expect tab.value("Last day, if any") == "2027-05-10" and offers(tab) == listed
  expect tab.texts(css(".offers .tried h3")) == ["Stay on Hourly"]

  // In 30 days, saving over 600 mAh takes a fix every 8 hours.
  tab.type("Last day, if any", "2027-03-31")
  expect tab.count(css(".offers .tried")) == 0
  expect offers(tab)[..3]
    == ["Record less often", "Every 8 h, in batches of 4", "630 fewer positions"]
}

test "a card and the planner both name a change that begins under another" {
  // The den's first days are hidden by the burst, which was entered later.
  planned = [
    Change { first_day: date("2027-05-05"), schedule: den },
    between("2027-05-01", "2027-05-10", burst),
  ].list()
  tab = open_bear("2027-06-09", hourly, planned)
  named: List<Text> = [
    "It overrides Den from May 11, 2027.",
    "It overrides Burst from May 1, 2027.",
  ]
  expect offers(tab)[0] == "Record more often" and offers(tab)[4..] == named
  tab.click("Try: Record more often")
  expect tab.texts(css(".outcome p"))[2..] == named
}

test "an offer's last day doesn't outlive it" {
  tab = open_denning_bear()
  tab.click("Try: Record less often")
  expect tab.value("Last day, if any") == "2027-06-30"
  tab.type("Start from", "Slow")
  expect tab.value("Last day, if any") == ""
}

test "the offers go once the collar is recovered" {
  tab = open_denning_bear()
  expect tab.count(css(".offers li")) == 2
  tab.click("Mark as recovered")
  tab.click("Save")
  expect tab.count(css(".offers")) == 0 and tab.is_visible("Record a past change")
}

test "whatever is planned, a card's heading agrees with its count of positions" (
  opening: Kind,
  spells: Spells,
  asked: Spell,
  rated: Rating,
) {
  set_time_limit(120s)
  mission = drawn_mission(opening, spells, rated)
  present = mission.deployment.program.schedule_on(asked.change().first_day)
  request = Change { ..asked.change(), schedule: present }
  listed = if mission.lasts() {
    busier_offer(mission, request).map(offer => [offer].list()) else []
  } else {
    distinct(gentler_offers(mission, request))
  }

  for offer in listed {
    heading = title(heading_for(offer, mission, request, false), present.name)
    added = mission.changed(offer.change).planned_fixes() - mission.planned_fixes()
    expect (heading == "Record more often") == (added > 0)
    if heading.starts_with("Keep every fix") { expect added == 0 }
    if heading.starts_with("Slow") or (heading.starts_with("Record") and heading.contains("less")) {
      expect added < 0
    }
  }
}

type Pace = Int where -3 <= it <= 6
type Month = Int where 5 <= it <= 12

test "whatever is tried, a heading is true of its card's count, or names the trial as its measure" (
  opening: Kind,
  later: Kind?,
  tried: Kind,
  pace: Pace,
  month: Month,
) {
  set_time_limit(120s)
  changes = later.map(it => [between("2027-04-01", "2027-04-20", schedule_of(it))].list()) else []
  var book = bear_book("2027-{month.zero_pad(2)}-01", schedule_of(opening), changes)
  _ = book.save_schedule(none, Schedule { ..schedule_of(tried), name: "Trial" })
  tab = open_with(book, "/?deployment=3")
  tab.type("Start from", "Trial")
  tab.type("Pace", "{pace}")

  counts = tab.texts(css(".offers li .muted"))
  for i, heading in tab.texts(css(".offers h3")) {
    is_borne_out = if heading.contains("more often") {
      counts[i].contains("more")
    } else if heading.contains("every fix") {
      counts[i].contains("same")
    } else {
      counts[i].contains("fewer")
    }

    // One that only says which schedule to use makes no comparison.
    is_a_name = heading.starts_with("Stay on") or heading.starts_with("Use Trial")
    is_of_trial = heading.contains(" Trial") and heading.contains("the schedule being tried")
    expect is_borne_out or is_a_name or is_of_trial
  }
}
