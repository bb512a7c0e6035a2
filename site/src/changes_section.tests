import test_tabs { css }
import ./examples { between, date, day, steady }
import ./program { Change }
import ./visits { burst, figures, hourly, open_bear, open_with, wolf_book }

with test_tabs

test "removing a change brings back what it hid, and a double click removes only one" {
  var book = wolf_book("2027-06-09")
  for interval in [120, 90, 240] {
    change = Change { first_day: date("2027-03-02"), schedule: steady(interval) }
    book.change_schedule(3, change, day("2027-03-01"))
  }

  tab = open_with(book, "/?deployment=3")
  expect tab.count(css(".changes .badge")) == 2
  tab.double_click("Remove change 1")
  tab.click("Remove change 2")
  expect tab.texts(css(".changes .list > li")) == [
    "Every 60 From the start, in batches of 4 All year, all day, every 1 h",
    "Every 90 From Mar 2, 2027, in batches of 4 All year, all day, every 90 min",
  ]
  expect figures(tab)[0] == "Oct 1, 2027"
}

test "a change after the release isn't called never in force, since it costs safe days" {
  tab = open_bear("2027-06-09", hourly, [between("2027-06-20", "2027-06-30", burst)])
  expect tab.texts(css(".changes .badge")) == ["After release"] and figures(tab)[0] == "Jul 9, 2027"
  tab.click("Remove change 1")
  expect figures(tab)[0] == "Aug 4, 2027"
}
