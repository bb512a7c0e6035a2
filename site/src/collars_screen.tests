import test_tabs { BrowserTab, css, role }
import ./visits { choose, last_safe_day, open_with, rows, wolf_book }

with test_tabs

fn open_collars() -> BrowserTab { open_with(wolf_book("2027-07-09"), "/?show=collars") }

test "a collar is added once its form makes sense" {
  tab = open_collars()
  tab.click("Add collar")
  tab.click("Save")
  expect tab.texts(role(:alert)) == ["Enter the collar's serial number."]
  tab.type("Serial number", " c-1 ")
  for (name, low, high) in [
    ("One fix", "0.3", "0.125"), ("One transmission", "1.250", "2"), ("A day on standby", "3", "3"),
  ] {
    tab.type("{name}, low", low)
    tab.type("{name}, high", high)
  }

  tab.click("Save")
  expect tab.texts(role(:alert)) == ["The low figure for a fix is above the high one."]
  tab.type("One fix, low", "0.1")
  tab.type("A day of the beacon, low", "5")
  tab.click("Save")
  expect tab.texts(role(:alert)) == ["Enter a high figure for the beacon."]
  tab.type("A day of the beacon, high", "6")
  tab.click("Save")
  expect tab.texts(role(:alert)) == ["The book already has one by that name."]
  tab.type("Serial number", "C-7")
  tab.click("Save")
  expect rows(tab)
    == ["C-1 Ranger|With Wolf|0.25–0.5|1–2|3–4|4–8|", "C-7|On the shelf|0.1–0.125|1.25–2|3|5–6|"]
}

test "a corrected cost reaches the forecast, and a canceled one doesn't" {
  tab = open_collars()
  choose(tab, "C-1", "Edit")
  tab.type("One fix, high", "9")
  tab.press("escape")
  choose(tab, "C-1", "Edit")
  tab.type("A day on standby, high", "34")
  tab.click("Save")
  tab.click("With Wolf")

  // At 60 mAh a day, the 5,340 last for 88 whole days from 9 February.
  expect last_safe_day(tab) == "May 7, 2027"
}

test "a copy can be deleted, but a collar that has gone out can't" {
  tab = open_collars()
  choose(tab, "C-1", "Add another like it")
  tab.type("Serial number", "C-2")
  tab.click("Save")
  expect rows(tab)[1] == "C-2 Ranger|On the shelf|0.25–0.5|1–2|3–4|4–8|"
  choose(tab, "C-2", "Delete")
  choose(tab, "C-1", "Delete")
  expect rows(tab).size == 1
  expect tab.has_text(css(".toasts"), "It can't be deleted, since Wolf's deployment depends on it.")
}
