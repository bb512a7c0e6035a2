import test_tabs { BrowserTab, css, role }
import ./visits { choose, open_with, open_wolf, saved_book, wolf_book }

with test_tabs

// What Save says of an entry, which has to stay in its field and out of the book.
fn refusal_of(tab: BrowserTab, field: Str, entry: Str) -> Text {
  before = saved_book(tab)
  tab.type(field, entry)
  tab.click("Save")
  expect tab.value(field) == entry and saved_book(tab) == before
  tab.texts(role(:alert)).join("|")
}

test "a battery rated at 0 is told the range, and is saved once that's mended" {
  tab = open_with(wolf_book("2027-07-09"), "/?show=batteries")
  choose(tab, "B-1", "Edit")
  expect refusal_of(tab, "Rated capacity, in mAh", "0")
    == "Enter 1 to 1,000,000 mAh, as a whole number."
  tab.type("Rated capacity, in mAh", "1,000,000")
  tab.click("Save")
  expect not tab.is_visible(role(:dialog)) and tab.is_visible("1,000,000")
}

test "400 days to find a collar is told the range" {
  tab = open_wolf("2027-07-09")
  tab.click("Edit")
  expect refusal_of(tab, "Days to find it", "400") == "Enter 1 to 365 days, as a whole number."
}

// What a kind of field says that it takes, with entries at its limits and entries that don't fit.
data FieldKind { message: Text, limits: List<Text>, misfits: List<Text> }

fn whole(message: Str, most: Int) -> FieldKind {
  FieldKind {
    message,
    limits: ["1", "{most}"],
    misfits: ["0", "-1", "{most + 1}", "1.5", "ten", "99999999999999999999"],
  }
}

const cost = FieldKind {
  message: "Enter 0 to 1,000 mAh, with at most 3 decimal places.",
  limits: ["0", "0.001", "1000"],
  misfits: ["-1", "1000.001", "0.0005", "ten"],
}

const percent = FieldKind {
  message: "Enter 0 to 100%, with at most 1 decimal place.",
  limits: ["0", "0.1", "100"],
  misfits: ["-1", "100.1", "0.05", "ten"],
}

const book_date = FieldKind {
  message: "Enter a date from 1990 to 2099.",
  limits: ["1990-01-01", "2099-12-31"],
  misfits: ["1989-12-31", "2100-01-01"],
}

fn low_and_high(names: List<Text>, kind: FieldKind) -> List<(Text, FieldKind)> {
  names.flat_map(name => [("{name}, low", kind), ("{name}, high", kind)].list())
}

// Tries each number and date of a form that adds something. It has no name, so it's never saved.
fn check_form(address: Str, button: Str, fields: List<(Text, FieldKind)>) {
  tab = open_with(wolf_book("2027-07-09"), address)
  tab.click(button)
  expect tab.count(css("dialog :is([inputmode], [type=date])")) == fields.size
  tab.click("Save")
  unnamed = tab.texts(role(:alert)).join("|")
  for (field, kind) in fields {
    for entry in kind.misfits { expect refusal_of(tab, field, entry) == kind.message }
    for entry in kind.limits { expect refusal_of(tab, field, entry) == unnamed }
  }
}

test "each figure of a collar says what it takes" {
  set_time_limit(120s)
  names: List<Text> = ["One fix", "One transmission", "A day on standby", "A day of the beacon"]
  check_form("/?show=collars", "Add collar", low_and_high(names, cost))
}

test "each figure of a battery says what it takes" {
  set_time_limit(120s)
  check_form(
    "/?show=batteries",
    "Add battery",
    low_and_high(["Usable in the field", "Self-discharge a year"], percent) + [
      ("Made on", book_date),
      ("Rated capacity, in mAh", whole("Enter 1 to 1,000,000 mAh, as a whole number.", 1_000_000)),
    ],
  )
}

test "each figure of a deployment says what it takes" {
  set_time_limit(120s)
  check_form("/", "Add deployment", [
    ("Days to find it", whole("Enter 1 to 365 days, as a whole number.", 365)),
    ("Goes on", book_date),
    ("Planned release", book_date),
    ("Recovered, if it's back", book_date),
  ])
}

test "each figure of a schedule says what it takes" {
  set_time_limit(120s)
  day = whole("Enter a day from 1 to 31, as a whole number.", 31)
  check_form("/?show=schedules", "Add schedule", [
    ("Fixes per transmission", whole("Enter 1 to 24 fixes, as a whole number.", 24)),
    ("Period 1, first day", day),
    ("Period 1, last day", day),
    ("Period 1, minutes apart", whole("Enter 1 to 1440 minutes, as a whole number.", 1440)),
  ])
}

test "each date of the planner says what it takes, and isn't answered until it's mended" {
  tab = open_wolf("2027-07-09")
  expect tab.count(css(".planner [type=date]")) == 2
  tab.type("Start from", "Every 120")
  (field, messages) = each(
    ("First day", ["The first day has to be from Feb 9, 2027 to Jul 9, 2027."; 2]),
    ("Last day, if any", ["The last day is before the first.", book_date.message[..]]),
  )

  for i, entry in book_date.misfits {
    tab.type(field, entry)
    expect tab.texts(css(".planner [role=status]")) == [messages[i]]
    expect tab.is_disabled("Record this change") and tab.count(css(".offers")) == 0
    tab.type(field, "2027-04-01")
    expect tab.is_enabled("Record this change") and tab.count(css(".offers")) == 1
  }
}

test "the first figure that doesn't fit is explained, even if it could be two numbers" {
  tab = open_with(wolf_book("2027-07-09"), "/?show=collars")
  choose(tab, "C-1", "Edit")
  tab.type("A day on standby, high", "-1")
  expect refusal_of(tab, "One fix, high", "1,000")
    == "That could be two numbers. Write 1000 or 1.000."
  expect refusal_of(tab, "One fix, high", "1000") == cost.message
  expect tab.is_focused("A day on standby, high")
}
