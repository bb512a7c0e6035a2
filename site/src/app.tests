import test_tabs { css, open_tab }
import ./visits { deploy, figures, open_with, wolf_book }

with test_tabs

const screens = ["/", "/?deployment=20", "/?show=schedules", "/?show=collars", "/?show=batteries"]

test "every screen fits a phone" {
  tab = open_tab("/")
  tab.resize(360, 740)
  for address in screens {
    tab.visit(address)
    expect tab.count(css(".empty")) == 0 and not tab.overflows_horizontally(css("html"))
  }
}

test "nothing that's clicked or typed makes the page panic" {
  set_time_limit(5m)
  open_tab(screens[each(0..screens.size)]).run_random_steps(60)
}

test "a book of 300 deployments opens, and takes a change" {
  set_time_limit(120s)
  var large = wolf_book("2029-02-09")
  for number in 1..300 { deploy(edit large, "Deer {number}", "2029-02-09") }
  tab = open_with(large)
  expect figures(tab)[0] == "300" and tab.count(css(".row-link")) == 25
  tab.click("Wolf")
  tab.type("Pace", "-6")
  expect tab.is_enabled("Record this change")
  tab.click("Record this change")
  expect tab.is_disabled("Record this change")
  tab.click("Batteries")
  expect tab.count(css(".gauge")) == 25
}
