import test_tabs { BrowserTab, css, role }
import ./visits { choose, last_safe_day, open_with, wolf_book }

with test_tabs

fn open_schedules() -> BrowserTab { open_with(wolf_book("2027-07-09"), "/?show=schedules") }

fn add_dawn_period(tab: BrowserTab) {
  tab.click("Add a period")
  tab.type("Period 2, first month", "Apr")
  tab.type("Period 2, last month", "Jun")
  tab.type("Period 2, last day", "30")
  tab.type("Period 2, from", "06:00")
  tab.type("Period 2, to", "08:00")
  tab.type("Period 2, minutes apart", "20")
}

test "the picture follows the typing, and the schedule is saved as it was typed" {
  tab = open_schedules()
  tab.click("Add schedule")
  tab.type("Name", "Dawn")
  add_dawn_period(tab)
  expect tab.texts(css("dialog .counts li")) == ["24", "28", "24"]
  tab.click("Save")
  expect tab.texts(css(".periods li"))[3..]
    == ["All year, all day, every 1 h", "Apr 1 to Jun 30, 06:00 to 08:00, every 20 min"]
  choose(tab, "Dawn", "Edit")
  tab.click("Remove period 1")
  expect tab.value("Period 1, minutes apart") == "20" and tab.is_disabled("Remove period 1")
  expect tab.texts(css("dialog .counts li")) == ["0", "7", "0"]
}

test "a half-typed period is left out of the picture, and stops the save" {
  tab = open_schedules()
  choose(tab, "Every 60", "Edit")
  add_dawn_period(tab)
  tab.type("Period 2, last day", "31")
  expect tab.texts(css("dialog .counts li")) == ["24"]
  tab.click("Save")
  expect tab.texts(role(:alert)) == ["June has no day 31. Enter 1 to 30."]
  tab.type("Period 2, last day", "30")
  tab.type("Period 2, minutes apart", "")
  tab.click("Save")
  expect tab.texts(role(:alert)) == ["Enter the minutes between fixes in period 2."]
}

test "editing or deleting a schedule leaves a collar that has it alone" {
  tab = open_schedules()
  choose(tab, "Every 60", "Edit")
  tab.type("Period 1, minutes apart", "5")
  tab.click("Save")
  expect tab.texts(css(".counts li"))[0] == "288"
  tab.visit("/?deployment=3")
  expect last_safe_day(tab) == "Aug 4, 2027"
  tab.click("Schedules")
  choose(tab, "Every 60", "Delete")
  expect tab.texts(css(".schedules h2")) == ["Every 30", "Every 120"]
  tab.back()
  expect last_safe_day(tab) == "Aug 4, 2027"
}
