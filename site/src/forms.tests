import test_tabs { BrowserTab, role }
import ./visits { choose, open_with, wolf_book }

with test_tabs

// What Save says of an entry, which has to stay in its field and out of the book.
fn refusal_of(tab: BrowserTab, field: Str, entry: Str) -> Text {
  before = tab.stored(:local, "collar-book")
  tab.type(field, entry)
  tab.click("Save")
  expect tab.value(field) == entry and tab.stored(:local, "collar-book") == before
  tab.texts(role(:alert)).join("|")
}

test "a battery rated at 0 is told the range, and is saved once that's mended" {
  tab = open_with(wolf_book("2027-07-09"), "/?show=batteries")
  choose(tab, "B-1", "Edit")
  expect refusal_of(tab, "Rated capacity, in mAh", "0")
    == "Enter 1 to 1,000,000 mAh, as a whole number."
  tab.type("Rated capacity, in mAh", "1,000,000")
  tab.click("Save")
  expect not tab.is_visible(role(:dialog)) and tab.is_visible("1,000,000")
}

test "400 days to find a collar is told the range" {
  tab = open_with(wolf_book("2027-07-09"), "/?deployment=3")
  tab.click("Edit")
  expect refusal_of(tab, "Days to find it", "400") == "Enter 1 to 365 days, as a whole number."
}
