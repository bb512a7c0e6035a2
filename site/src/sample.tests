import test_tabs { css, open_blank_tab, wait }
import ./examples { day }
import ./visits { figure }

with test_tabs

test "the example in README.md runs as shown, whatever the day" {
  today = each("2027-03-01", "2027-08-15", "2027-12-31", "2028-02-28", "2028-02-29", "2029-06-01")
  tab = open_blank_tab()
  wait(24h * (day(today) - day("2027-03-01")))
  tab.visit("/")
  tab.click("Lynx L31")
  expect figure(tab, "Last safe day to recover")[1] == "259 days after release"
  expect tab.texts(css(".planner :is(h2, output)")) == ["Could it record more often?", "Every 4 h"]

  tab.type("Pace", "4")
  expect tab.texts(css(".planner :is(output, strong)")) == ["Every 1 h", "Yes, that would last."]
  lines = tab.texts(css(".outcome p"))
  expect lines[0] == "6,120 more positions planned."
    and lines[1].ends_with(". 4 days after release.")

  tab.type("Pace", "5")
  expect tab.texts(css(".planner :is(output, strong)"))
    == ["Every 40 min", "No, that might not last."]
  expect tab.is_disabled("Record this change") and tab.count(css(".offers li")) > 0
  expect tab.is_visible("Gentler schedules that would last")

  tab.type("Pace", "4")
  tab.click("Record this change")
  expect figure(tab, "Last safe day to recover")[1] == "4 days after release"
  tab.click("Undo")
  expect figure(tab, "Last safe day to recover")[1] == "259 days after release"
}
