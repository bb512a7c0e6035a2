import ./examples { battery, between, collar, date, day, reading, span, steady, wolf }
import ./visits { bear_book, calving, hourly }

// The wolf's deployment is number 3. There's a spare collar, 4, and a spare battery, 5.
fn stocked() -> Book {
  var book = Book()
  _ = book.save_collar(none, collar)
  _ = book.save_battery(none, battery)
  _ = book.save_deployment(none, wolf)
  _ = book.save_collar(none, Collar { ..collar, serial: "C-2" })
  _ = book.save_battery(none, Battery { ..battery, serial: "B-2" })
  book
}

const lynx = Deployment {
  ..wolf,
  animal: "Lynx",
  start: date("2026-09-10"),
  release: date("2026-10-01"),
}

fn kit_of(book: Book, id: Int) -> Text? {
  mission = try book.mission(id)
  earlier = mission.earlier.map(outing => outing.collar.serial).join(" ")
  "{mission.collar.serial} {mission.battery.serial}, after {earlier}"
}

test "a collar or a battery can't go out again until the day after it's recovered" {
  var book = stocked()
  expect book.save_deployment(none, Deployment { ..lynx, battery_id: 5 }) fails :collar_is_out(
    "Wolf"
  )
  expect book.save_deployment(none, Deployment { ..lynx, collar_id: 4 }) fails :battery_is_out(
    "Wolf"
  )
  _ = book.save_deployment(3, Deployment { ..wolf, recovered: date("2026-09-10") })
  expect book.save_deployment(none, lynx) fails :collar_is_out("Wolf")
  _ = book.save_deployment(3, Deployment { ..wolf, recovered: date("2026-09-09") })
  id = book.save_deployment(none, lynx)
  expect book.mission(id)?.earlier.map(outing => outing.deployment.animal) == ["Wolf"]
  expect book.mission(3)?.earlier == []
}

test "a battery's history follows it to another collar, and a collar's doesn't" {
  var book = stocked()
  book.recover(3, date("2026-09-09"))
  same_battery = book.save_deployment(none, Deployment { ..lynx, collar_id: 4 })
  same_collar = book.save_deployment(none, Deployment { ..lynx, battery_id: 5 })
  expect kit_of(book, same_battery) == "C-2 B-1, after C-1"
  expect kit_of(book, same_collar) == "C-1 B-2, after "
}

test "a battery can't go out before it was made" {
  var book = stocked()
  early = Deployment { ..lynx, collar_id: 4, battery_id: 5, start: date("2025-12-31") }
  expect book.save_deployment(none, early) fails :battery_made_later(_)
  expect book.save_battery(2, Battery {
    ..battery,
    made_on: date("2026-04-12"),
  }) fails :battery_used_earlier(_)
}

test "a serial is used once, however it's typed" {
  var book = stocked()
  expect book.save_collar(none, Collar { ..collar, serial: "c-2" }) fails :name_taken
  expect book.save_battery(5, battery) fails :name_taken
  expect book.save_collar(1, Collar { ..collar, model: "Ranger II" }) == 1
}

test "a schedule's name is used once too" {
  var book = stocked()
  id = book.save_schedule(none, steady(60))
  expect book.save_schedule(none, Schedule { ..steady(30), name: "EVERY 60" }) fails :name_taken
  expect book.save_schedule(id, steady(60, batch: 8)) == id
}

test "a correction doesn't bring back what has been deleted" {
  var book = stocked()
  book.remove_collar(4)
  book.remove_battery(5)
  book.remove_deployment(3)
  emptied = copy book
  expect book.save_collar(4, Collar { ..collar, serial: "C-2" }) fails :gone
  expect book.save_battery(5, Battery { ..battery, serial: "B-2" }) fails :gone
  expect book.save_details(3, wolf) fails :gone
  expect book == emptied
}

test "hardware stays in the book while a deployment names it" {
  var book = stocked()
  expect book.remove_collar(1) fails :in_use("Wolf")
  expect book.remove_battery(2) fails :in_use("Wolf")
  book.remove_deployment(3)
  book.remove_collar(1)
  book.remove_battery(2)
  expect book.collars.keys() == [4] and book.batteries.keys() == [5]
}

test "a change that could need the reserve is refused, and leaves the book as it was" {
  var book = stocked()
  quicker = Change { first_day: date("2026-05-01"), schedule: steady(30) }
  expect book.change_schedule(3, quicker, day("2026-04-30")) fails :would_need_reserve
  expect book.change_schedule(9, quicker, day("2026-05-01")) fails :gone
  expect book == stocked()
}

test "removing a change twice doesn't take the next one" {
  var book = stocked()
  first = Change { first_day: date("2026-05-01"), schedule: steady(120) }
  second = Change { first_day: date("2026-06-01"), schedule: steady(90) }
  for change in [first, second] { book.change_schedule(3, change, day("2026-04-20")) }
  book.remove_change(3, 0, first, day("2026-04-20"))
  expect book.remove_change(3, 0, first, day("2026-04-20")) fails :gone
  expect book.deployments.get(3)?.program.changes == [second]
}

const april_20 = day("2026-04-20")
const in_may = between("2026-05-01", "2026-05-10", steady(120))
const in_june = between("2026-06-01", "2026-06-10", steady(90))

fn changed_twice(first: Change) -> Book {
  var book = stocked()
  for change in [first, in_june] { book.change_schedule(3, change, april_20) }
  book
}

test "a change that's moved keeps its schedule and its place, and the rest of the book is as it was" {
  var book = changed_twice(in_may)
  book.move_change(3, 0, in_may, span("2026-06-05", "2026-06-20"), april_20)
  moved = changed_twice(between("2026-06-05", "2026-06-20", steady(120)))
  expect json.encode(book) == json.encode(moved)
}

test "a move is refused outside the planner's limits, or if its change isn't as it was" {
  var book = changed_twice(in_may)
  for to in [span("2026-04-10"), span("2026-09-08"), span("2026-05-02", "2026-05-01")] {
    expect book.move_change(3, 0, in_may, to, april_20) fails :days_out_of_range
  }

  for index in [1, 2] {
    expect book.move_change(3, index, in_may, span("2026-05-02"), april_20) fails :changed_meanwhile
  }

  expect book.move_change(9, 0, in_may, span("2026-05-02"), april_20) fails :gone
  expect book == changed_twice(in_may)

  book.recover(3, date("2026-08-01"))
  expect book.move_change(3, 0, in_may, span("2026-08-02"), april_20) fails :days_out_of_range
  book.move_change(3, 0, in_may, span("2026-08-01", "2099-12-31"), april_20)
  book.move_change(3, 1, in_june, span("2026-04-11", "2026-04-11"), april_20)
}

test "a harmful move is refused, or needs a yes to its own figures" {
  var book = stocked()
  burst = between("2026-05-01", "2026-05-10", steady(30))
  book.change_schedule(3, burst, april_20)
  before = copy book
  (longer, longest) = (span("2026-05-01", "2026-06-30"), span("2026-05-01"))
  expect book.move_change(3, 0, burst, longer, april_20) fails :would_need_reserve

  // Once those days have begun, it's a correction.
  today = day("2026-05-11")
  mission = book.mission(3) else panic("the wolf is in the book")
  :needs_a_yes(found) = moving.weigh(mission, 0, longer, today) else panic("it does harm")
  expect book.move_change(3, 0, burst, longer, today) fails :needs_a_yes(_)
  expect book.move_change(3, 0, burst, longest, today, accepted: found) fails :needs_a_yes(_)
  expect book == before
  book.move_change(3, 0, burst, longer, today, accepted: found)
  expect book.deployments[3].program.changes == [burst.moved(longer)]
}

test "no yes saves a move whose planned days are to blame, though it gives up others" {
  var book = bear_book("2027-07-01", hourly, [calving])
  (to, today) = (span("2027-05-08", "2027-05-31"), day("2027-03-01"))
  mission = book.mission(3) else panic("the bear is in the book")
  found = harm.harm_between(mission, mission.moved(0, to), today)
  expect found?.after.last_safe_day == day("2027-06-08")
  expect book.move_change(3, 0, calving, to, today, accepted: found) fails :would_need_reserve
}

test "a saved book reads back, unless it breaks the rules" {
  text = json.encode(stocked())
  expect json.try_decode<Book>(text) == stocked()
  expect json.try_decode<Book>(text.replace(`"battery_id":2`, `"battery_id":9`)) is none
  expect json.try_decode<Book>(text.replace("2026-01-01", "2026-12-01")) is none
}

test "a saved book isn't read if it has a collar in two places, or figures that no form takes" {
  var book = stocked()
  _ = book.save_details(none, Deployment { ..lynx, collar_id: 4, battery_id: 5 })
  text = json.encode(book)
  expect json.try_decode<Book>(text) == book

  (sound, damaged) = each(
    (`"collar_id":4`, `"collar_id":1`),
    (`"battery_id":5`, `"battery_id":2`),
    (`"collar_id":4`, `"collar_id":9`),
    (`"next_id":7`, `"next_id":6`),
    ("2026-10-01", "2026-09-09"),
    ("2026-10-01", "2100-01-01"),
    (`"search_days":30`, `"search_days":0`),
    (`"interval":60`, `"interval":0`),
    (`"batch":4`, `"batch":0`),
    ("0.250", "0.750"),
  )
  expect text.contains(sound)
  expect json.try_decode<Book>(text.replace(sound, damaged)) is none
}

const wolf_reading = reading("2026-05-20", 4000, 4200)

fn read_once() -> Book {
  var book = stocked()
  book.save_reading(2, wolf_reading, wolf_reading.day())
  book
}

test "readings are kept in order, and a second for a day replaces the first" {
  var book = read_once()
  (earlier, later, again) =
    (reading("2026-01-01", 0, 7300), reading("2026-05-27", 0, 0), reading("2026-05-20", 1, 2))
  for it in [later, earlier, again] { book.save_reading(2, it, later.day()) }
  expect book.batteries[2].readings == [earlier, again, later]
  expect book.batteries[5].readings == []

  expect book.remove_reading(2, wolf_reading) fails :gone
  book.remove_reading(2, again)
  expect book.batteries[2].readings == [earlier, later]
}

test "a reading that's outside its ranges is refused" {
  var book = read_once()
  today = wolf_reading.day()
  expect book.save_reading(2, reading("2026-05-21", 1, 2), today) fails :reading_after_today
  expect book.save_reading(2, reading("2025-12-31", 1, 2), today) fails :battery_made_later(_)
  expect book.save_reading(2, reading("2026-05-20", 1, 7301), today) fails :reading_above_rating(
    7300
  )
  expect book.save_reading(9, wolf_reading, today) fails :gone
  expect book == read_once()
}

test "a corrected battery keeps its readings, and can't put one outside its ranges" {
  var book = read_once()
  early = reading("2026-02-01", 10, 20)
  book.save_reading(2, early, wolf_reading.day())
  expect book.save_battery(2, Battery { ..battery, rated: 4199 }) fails :battery_read_higher(_)
  expect book.save_battery(2, Battery {
    ..battery,
    made_on: date("2026-02-02"),
  }) fails :battery_read_earlier(_)

  _ = book.save_battery(2, Battery { ..battery, rated: 4200, made_on: date("2026-02-01") })
  expect book.batteries[2].readings == [early, wolf_reading]
}

test "a saved book keeps its readings, and isn't read if one is outside its ranges" {
  var book = read_once()
  book.save_reading(2, reading("2026-05-27", 5, 6), day("2026-05-27"))
  text = json.encode(book)
  expect json.try_decode<Book>(text) == book

  (sound, damaged) = each(
    (`"high":4200`, `"high":7301`),
    (`"low":4000`, `"low":4201`),
    (`"low":4000`, `"low":-1`),
    (`"low":4000`, `"low":4000.5`),
    ("2026-05-20", "2025-12-31"),
    ("2026-05-20", "2026-05-27"),
  )
  expect text.contains(sound)
  expect json.try_decode<Book>(text.replace(sound, damaged)) is none
}

test "a book from before there were readings still opens" {
  text = json.encode(stocked())
  expect text.contains(`,"readings":[]`)
  expect json.try_decode<Book>(text.replace(`,"readings":[]`, "")) == stocked()
}
