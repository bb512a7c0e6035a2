import test_tabs { BrowserTab, css, role, wait }
import ./book { Book }
import ./schedule { Period }
import ./season { MonthDay, Season, all_year }
import ./visits { open_with }

with test_tabs

// There's a fix at midnight and at noon all year. In winter there are three more, one at midnight.
fn open_winter() -> BrowserTab {
  winter = Season { first: MonthDay { month: 12, day: 1 }, last: MonthDay { month: 1, day: 31 } }
  nights = Period { season: winter, from: 22 * 60, to: 2 * 60, interval: 120 }
  var book = Book()
  _ = book.save_schedule(none, Schedule {
    name: "Winter",
    batch: 2,
    periods: [Period { season: all_year, interval: 720 }, nights],
  })

  open_with(book, "/?show=schedules")
}

test "a schedule's card counts a shared minute once" {
  tab = open_winter()
  expect tab.is_visible("{365 * 2 + 62 * 2} fixes a year, sent in batches of 2")
  expect tab.texts(css(".periods li"))
    == ["All year, all day, every 12 h", "Dec 1 to Jan 31, 22:00 to 02:00, every 2 h"]
  expect tab.texts(css(".counts li")) == ["4", "2", "4"]
  expect tab.name_of(css(".counts li:last-child"))
    == "Dec 1 to Dec 31: 4 fixes a day, after dropping 1 repeat"
}

test "the picture has a line for each fix, over the days of its season" {
  tab = open_winter()
  expect tab.attribute(css("path.shared"), "d") == "M0 0H31M335 0H366"
  expect tab.attribute(css("path.alone"), "d")
    == "M0 120H31M0 720H31M0 1320H31"
      + "M31 0H335M31 720H335"
      + "M335 120H366M335 720H366M335 1320H366"
}

test "the keyboard reaches each span's dates and fixes, as the pointer does" {
  tab = open_winter()
  tab.press_in("Actions for Winter", "tab")
  wait(1s)
  expect tab.texts(role(:tooltip)) == ["Jan 1 to Jan 31: 4 fixes a day, after dropping 1 repeat"]
}
