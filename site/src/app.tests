import test_tabs { css, open_tab }

with test_tabs

const screens = ["/", "/?deployment=20", "/?show=schedules", "/?show=collars", "/?show=batteries"]

test "every screen fits a phone" {
  tab = open_tab("/")
  tab.resize(360, 740)
  for address in screens {
    tab.visit(address)
    expect tab.count(css(".empty")) == 0 and not tab.overflows_horizontally(css("html"))
  }
}

test "nothing that's clicked or typed makes the page panic" {
  set_time_limit(120s)
  open_tab(screens[each(0..screens.size)]).run_random_steps(60)
}
