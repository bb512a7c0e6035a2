import test_tabs { BrowserTab, css }
import ./examples { date, day, steady }
import ./program { Change }
import ./visits { figures, open_with, wolf_book }

with test_tabs

// From tomorrow, 2 March, the wolf has 4,710 mAh to spend at worst.
fn open_wolf(release: Str) -> BrowserTab { open_with(wolf_book(release), "/?deployment=3") }

fn offers(tab: BrowserTab) -> List<Text> { tab.texts(css(".offers li :is(h3, p)")) }

test "a flagged collar is offered gentler schedules, and taking one clears the flag" {
  // That's 200 days. Batches of 9 cost 23.33 mAh a day, and 16 fixes cost 22.
  tab = open_wolf("2027-09-17")
  expect offers(tab) == [
    "Keep every fix, and transmit less often",
    "Every 1 h, in batches of 9",
    "The same number of positions",
    "Safe until Sep 18, 2027",
    "Record less often",
    "Every 90 min, in batches of 4",
    "1,600 fewer positions",
    "Safe until Oct 1, 2027",
  ]
  listed = offers(tab)
  tab.click("Try: Keep every fix, and transmit less often")
  expect tab.value("Fixes per transmission") == "9" and offers(tab) == listed
  tab.click("Try: Record less often")
  expect tab.texts(css(".planner .periods li")) == ["All year, all day, every 90 min"]
  expect tab.is_focused("Record this change")
  expect tab.is_visible("Yes, that would last.") and tab.is_visible("At risk")
  tab.click("Record this change")
  expect tab.is_visible("Will last") and figures(tab)[0] == "Oct 1, 2027"
}

test "a collar with room is told the most it could record, and a request for more is cut back to it" {
  tab = open_wolf("2027-06-09")
  expect offers(tab)[..3]
    == ["Record more often", "Every 40 min, in batches of 4", "1,200 more positions"]
  tab.type("Pace", "6")
  expect offers(tab)[..2] == ["Record less often", "Every 40 min, in batches of 4"]
}

test "if a planned burst is the trouble, staying as it is comes up" {
  var book = wolf_book("2027-06-09")
  book.change_schedule(
    3,
    Change { first_day: date("2027-04-01"), schedule: steady(10) },
    day("2027-04-01"),
  )
  expect offers(open_with(book, "/?deployment=3")).has("Stay on Every 60")
}

test "when nothing would last, the page says so" {
  tab = open_wolf("2030-01-01")
  expect offers(tab).is_empty() and tab.has_text(css(".offers"), "Even the slowest pace")
}

test "bringing the release forward to the last safe day clears the flag" {
  tab = open_wolf("2027-09-17")
  expect tab.has_text(css(".offers"), "end the deployment 44 days early")
  tab.click("Release on Aug 4, 2027")
  expect tab.is_visible("Will last") and figures(tab)[..2] == ["Aug 4, 2027", "On the release day"]
}
