import json
import test_tabs { BrowserTab, css, open_blank_tab, open_tab, role }
import ./visits { may_20, open_with, put_saved_book, read_bear, saved_book, wolf_book }

with test_tabs

fn pick(tab: BrowserTab, item: Str) {
  tab.click("This book")
  tab.click(item)
}

fn drop_backup(tab: BrowserTab, contents: [u8]) {
  pick(tab, "Restore a backup")
  tab.add_file("backup.json", "application/json", contents)
  tab.drop_files(css(".drop-zone"), ["backup.json"])
}

test "the sample is cleared only after a yes, and stays cleared" {
  tab = open_tab("/")
  tab.click("Start my own")
  tab.click("Cancel")
  expect tab.count(css(".row-link")) == 7
  tab.click("Start my own")
  tab.click("Start empty")
  tab.reload()
  expect tab.is_visible("No collars have gone out yet.") and not tab.is_visible("Start my own")
  pick(tab, "Load the sample book")
  tab.click("Load the sample")
  expect tab.count(css(".row-link")) == 7
}

test "a backup carries the book to another browser" {
  office = open_with(wolf_book("2027-07-09"))
  pick(office, "Download a backup")
  backup = office.downloads()[0]
  expect backup.name == "collar-book-2027-03-01.json"

  laptop = open_tab("/", browser: "laptop")
  drop_backup(laptop, backup.body)
  expect laptop.is_visible("Restore this backup, with its 1 deployment?")
  laptop.click("Restore")
  expect saved_book(laptop) == saved_book(office)
  expect laptop.texts(css(".row-link")) == ["Wolf"]
}

test "a backup carries the readings" {
  office = open_with(read_bear("2027-09-01", [may_20]), today: "2027-05-20")
  pick(office, "Download a backup")
  laptop = open_tab("/", browser: "laptop")
  drop_backup(laptop, office.downloads()[0].body)
  laptop.click("Restore")
  expect laptop.is_visible("Read May 20, 2027") and laptop.is_visible("Will last")
}

test "a backup with a reading that's out of range is refused, with the reason" {
  (sound, damaged, reason) = each(
    (`"high":4200`, `"high":7301`, "A reading is above its battery's rating."),
    ("2027-05-20", "2026-10-31", "A reading is from before its battery was made."),
    ("2027-05-20", "2027-05-21", "Battery B-1 has a reading for a day after today."),
    (`"low":4000`, `"low":4000.5`, "Each reading needs a real day, and figures in whole mAh"),
    (`"low":4000`, `"low":4201`, "Each reading needs a real day, and figures in whole mAh"),
  )

  tab = open_with(read_bear("2027-09-01", [may_20]), today: "2027-05-20")
  saved = saved_book(tab) else panic("the book has just been stored")
  drop_backup(tab, saved.replace(sound, damaged).bytes)
  expect tab.texts(role(:alert))[0].starts_with("That backup can't be restored. {reason}")
  expect saved_book(tab) == saved
}

test "a file that isn't a book changes nothing" {
  tab = open_with(wolf_book("2027-07-09"))
  drop_backup(tab, each("\{}", "animal,release", "").bytes)
  expect tab.texts(role(:alert)) == ["That file isn't a backup of a collar book."]
  tab.click("Cancel")
  expect tab.texts(css(".row-link")) == ["Wolf"]
}

test "a saved book that can't be read isn't passed off as the sample" {
  tab = open_blank_tab()
  put_saved_book(tab, "damaged")
  tab.visit("/")
  expect tab.has_text(css(".notice"), "couldn't be read")
}

test "a backup of a book that can't be read is that book, and not the sample" {
  damaged = json.encode(wolf_book("2027-07-09")).replace(`"search_days":30`, `"search_days":0`)
  tab = open_blank_tab()
  put_saved_book(tab, damaged)
  tab.visit("/")
  pick(tab, "Download a backup")
  tab.click("Download it as it is")
  expect tab.downloads().map(file => file.text()) == [damaged, damaged]
}

test "a backup is whatever the browser holds, even if this tab hasn't heard of it" {
  tab = open_with(wolf_book("2027-07-09"))
  sound = json.encode(wolf_book("2027-08-01"))
  saved = each(sound[..], sound[..sound.size / 2], "damaged")
  put_saved_book(tab, saved, is_heard: each(false, true))
  pick(tab, "Download a backup")
  expect tab.downloads()[0].text() == saved
}
