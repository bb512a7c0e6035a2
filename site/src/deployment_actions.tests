import test_tabs { css, open_tab, role }
import ./visits { choose, delete_deployment, open_wolf, rows, saved_book }

with test_tabs

test "a recovered collar's battery goes back on the shelf" {
  tab = open_wolf("2027-07-09")
  tab.click("Mark as recovered")
  tab.type("Recovered on", "2027-02-08")
  tab.click("Save")
  expect tab.texts(role(:alert)) == ["That's before the collar went on."]
  tab.type("Recovered on", "2027-02-18")
  tab.click("Save")
  expect tab.texts(css("h1")) == ["Wolf Recovered"] and not tab.is_visible("Mark as recovered")
  tab.click("Batteries")
  expect rows(tab) == ["B-1 C cell|On the shelf|Nov 1, 2026|7,300|5,320 to 7,030 mAh|None yet|"]
}

test "a recovery that was entered by mistake can be cleared" {
  tab = open_wolf("2027-07-09")
  tab.click("Mark as recovered")
  tab.click("Save")
  tab.click("Edit")
  tab.type("Recovered, if it's back", "")
  tab.click("Save")
  expect tab.texts(css("h1")) == ["Wolf Will last"]
}

test "deleting a deployment goes back to the list" {
  tab = open_wolf("2027-07-09")
  delete_deployment(tab, "Wolf")
  expect tab.is_visible("No collars have gone out yet.")
}

test "tidying away an old deployment doesn't quietly refill a battery that's out again" {
  // The pen trial used the battery that the lynx has now.
  tab = open_tab("/")
  tab.click("Pen trial")
  choose(tab, "Pen trial", "Delete")
  expect saved_book(tab) is none
  expect tab.has_text(css("dialog"), "Battery C-0874 will count as having been on the shelf")
  tab.click("Cancel")
  tab.click("All deployments")
  expect tab.has_text(css("tbody tr", showing: "Lynx L31"), "Oct 20, 2028")
}
