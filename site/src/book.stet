// The register of collars, batteries, schedules and deployments, and each way that it can change.
import json { Json }
import time { Date, DayNumber }
import unicode
import ./change_days { Span }
import ./days { BookDate, Day, date_of }
import ./deployment { Deployment }
import ./fit { Checked }
import ./hardware { Battery, Case, Collar, Reading }
import ./harm { Harm, harm_of_removing, may_record }
import ./life { Life, Outing }
import ./mission { Mission }
import ./moving
import ./program { Change, Program }
import ./schedule { Schedule }

part history, proofs/history

pub type Refusal =
  | gone
  | changed_meanwhile
  | name_taken
  | in_use(animal: Text)
  | collar_is_out(animal: Text)
  | battery_is_out(animal: Text)
  | battery_made_later(made_on: Date)
  | battery_used_earlier(start: Date)
  | reading_after_today
  | reading_above_rating(rated: Int)
  | battery_read_earlier(Reading)
  | battery_read_higher(Reading)
  | before_start
  | days_out_of_range
  | would_need_reserve
  | needs_a_yes(Harm)
  | leaves_readings(LeftBehind)

// The readings of a deployment's days, which its battery keeps if it's given another.
pub data LeftBehind { serial: Text, readings: List<Reading> }

pub type Book {
  pub readonly collars: Map<Int, Collar>,
  pub readonly batteries: Map<Int, Battery>,
  pub readonly schedules: Map<Int, Schedule>,
  pub readonly deployments: Map<Int, Deployment>,
  next_id: Int,
}
  // Each deployment has a collar, and a battery that had been made by then.
  claim every _, it in @deployments {
    @collars.has(it.collar_id)
      and @batteries.get(it.battery_id) is some(battery)
      and battery.made_on.day_number() <= it.start.day_number()
  }
  // No collar or battery is in two places at once.
  // allow(slow-guard): a browser's storage holds only a few thousand deployments.
  claim every id, one in @deployments {
    every other_id, other in @deployments { id == other_id or not one.clashes_with(other) }
  }
  claim every id, _ in @collars { id < @next_id }
  claim every id, _ in @batteries { id < @next_id }
  claim every id, _ in @schedules { id < @next_id }
  claim every id, _ in @deployments { id < @next_id }
  // Nothing else adds, alters or drops a change that's recorded for a deployment.
  claim every method except [save_deployment, change_schedule, move_change, remove_change] {
    every id, before in old @deployments {
      if @deployments.get(id) is some(after) { after.program.changes == before.program.changes }
    }
  }
  // Nor does anything else add, alter or drop a reading of a battery.
  claim every method except [save_reading, remove_reading] {
    every id, before in old @batteries {
      if @batteries.get(id) is some(after) { after.readings == before.readings }
    }
  }
  // Nor does anything else part a deployment from its battery, and so from its readings.
  claim every method except [save_deployment, save_details] {
    every id, before in old @deployments {
      if @deployments.get(id) is some(after) { after.battery_id == before.battery_id }
    }
  }

pub Book is Json { is_saved = true }

pub fn Book.new() -> Book {
  Book { collars: Map(), batteries: Map(), schedules: Map(), deployments: Map(), next_id: 1 }
}

fn Book.new_id(edit self) -> Int {
  @next_id += 1
  @next_id - 1
}

fn is_same_name(a: Str, b: Str) -> Bool { unicode.name_key(a) == unicode.name_key(b) }

// Whether a save put its record under the id that it was given, or under a new one, and left the
// other records alone.
spec fn is_saved_alone<T: Equal>(
  before: Map<Int, T>,
  after: Map<Int, T>,
  id: Int?,
  saved_id: Int,
  record: T,
) -> Bool {
  after.get(saved_id) == record
    and (if id is none {
      not before.has(saved_id)
    } else {
      id == saved_id and before.has(saved_id)
    })
    and every other: Int { other == saved_id or after.get(other) == before.get(other) }
}

// Each of the `save` functions replaces the record that has this id, or adds one if the id is none.
pub fn Book.save_collar(edit self, id: Int?, collar: Collar) -> Int {
  claim if fails {
    identical(self, old self)
  } else {
    is_saved_alone(old @collars, @collars, id, result, collar)
  }

  claim identical(
    (@batteries, @schedules, @deployments),
    old (@batteries, @schedules, @deployments),
  )

  if id is some(known) and not @collars.has(known) { fail Refusal.gone }
  if @collars.any(
    (other_id, other) => id != other_id and is_same_name(other.serial, collar.serial)
  ) {
    fail Refusal.name_taken
  }

  saved_id = id else @new_id()
  @collars[saved_id] = collar
  saved_id
}

// A battery that's corrected keeps the readings that the book has for it.
pub fn Book.save_battery(edit self, id: Int?, battery: Battery) -> Int {
  spec saved_before = if id is some(known) { (old @batteries).get(known) } else { none }
  claim if fails {
    identical(self, old self)
  } else {
    kept = Battery { ..battery, readings: (saved_before else battery).readings }
    is_saved_alone(old @batteries, @batteries, id, result, kept)
  }

  claim identical((@collars, @schedules, @deployments), old (@collars, @schedules, @deployments))

  if id is some(known) and not @batteries.has(known) { fail Refusal.gone }
  if @batteries.any(
    (other_id, other) => id != other_id and is_same_name(other.serial, battery.serial)
  ) {
    fail Refusal.name_taken
  }

  for _, it in @deployments {
    if id == it.battery_id and it.start.day_number() < battery.made_on.day_number() {
      fail Refusal.battery_used_earlier(it.start)
    }
  }

  readings = if id is some(known) { copy @batteries[known].readings } else { battery.readings }
  if readings.first_where(it => it.day() < battery.made_on.day_number()) is some(first) {
    fail Refusal.battery_read_earlier(first)
  }

  if readings.max_by(it => it.high) is some(highest) and highest.high > battery.rated {
    fail Refusal.battery_read_higher(highest)
  }

  saved_id = id else @new_id()
  @batteries[saved_id] = Battery { ..battery, readings }
  saved_id
}

// Whether the book is as it was `before`, but that this battery has this reading for `day`, or has
// none.
spec fn Book.is_as_before_but_read(
  self,
  before: Book,
  id: Int,
  day: Day,
  reading: Reading?,
) -> Bool {
  identical(@collars, before.collars)
    and identical(@schedules, before.schedules)
    and identical(@deployments, before.deployments)
    and (every other: Int {
      other == id or @batteries.get(other) == before.batteries.get(other)
    })
    and before.batteries.get(id) is some(was)
    and @batteries.get(id) is some(now)
    and now == Battery { ..was, readings: now.readings }
    and every any_day: Int {
      now.reading_on(any_day) == if any_day == day { reading } else { was.reading_on(any_day) }
    }
}

// Only its ranges count against a reading, and never what it means for a collar.
pub fn Book.save_reading(edit self, battery_id: Int, reading: Reading, today: Day) {
  claim succeeds
    == ((old @batteries).get(battery_id) is some(it)
      and it.made_on.day_number() <= reading.day() <= today
      and reading.high <= it.rated)
  claim if fails {
    identical(self, old self)
  } else {
    @is_as_before_but_read(old self, battery_id, reading.day(), reading)
  }

  battery = @batteries.get(battery_id) else fail Refusal.gone
  if reading.day() > today { fail Refusal.reading_after_today }
  if reading.day() < battery.made_on.day_number() {
    fail Refusal.battery_made_later(battery.made_on)
  }

  if reading.high > battery.rated { fail Refusal.reading_above_rating(battery.rated) }
  @batteries[battery_id].put_reading(reading)
}

// A reading is named by its figures too, so that a tab that's out of date can't remove one that has
// taken its place.
pub fn Book.remove_reading(edit self, battery_id: Int, reading: Reading) {
  claim succeeds
    == ((old @batteries).get(battery_id) is some(it) and it.reading_on(reading.day()) == reading)
  claim if fails {
    identical(self, old self)
  } else {
    @is_as_before_but_read(old self, battery_id, reading.day(), none)
  }

  battery = @batteries.get(battery_id) else fail Refusal.gone
  if battery.reading_on(reading.day()) != reading { fail Refusal.gone }
  @batteries[battery_id].drop_reading(reading.day())
}

pub fn Book.save_schedule(edit self, id: Int?, schedule: Schedule) -> Int {
  // Collars keep the schedule that they were given.
  claim identical((@collars, @batteries, @deployments), old (@collars, @batteries, @deployments))
  claim if fails {
    identical(self, old self)
  } else {
    is_saved_alone(old @schedules, @schedules, id, result, schedule)
  }

  if id is some(known) and not @schedules.has(known) { fail Refusal.gone }
  if @schedules.any(
    (other_id, other) => id != other_id and is_same_name(other.name, schedule.name)
  ) {
    fail Refusal.name_taken
  }

  saved_id = id else @new_id()
  @schedules[saved_id] = schedule
  saved_id
}

// Whether the book is as it was `before`, but that this id has this deployment, or has none.
pub spec fn Book.is_as_before_but(self, before: Book, id: Int, deployment: Deployment?) -> Bool {
  identical(@collars, before.collars)
    and identical(@batteries, before.batteries)
    and identical(@schedules, before.schedules)
    and @deployments.get(id) == deployment
    and every other: Int {
      other == id or @deployments.get(other) == before.deployments.get(other)
    }
}

// Whether the deployment's collar and battery are there to be had, on all its days.
pub spec fn Book.has_room_for(self, id: Int?, deployment: Deployment) -> Bool {
  (if id is some(known) { @deployments.has(known) })
    and @collars.has(deployment.collar_id)
    and @batteries.get(deployment.battery_id) is some(battery)
    and battery.made_on.day_number() <= deployment.start.day_number()
    and every other_id, other in @deployments {
      id == other_id or not deployment.clashes_with(other)
    }
}

// What a deployment would leave behind if it had this battery. Its days are those in the book, and
// not those that the same edit may give it.
pub fn Book.left_behind(self, id: Int?, battery_id: Int) -> LeftBehind? {
  claim (result is not none)
    == (id is some(known)
      and @deployments.get(known) is some(it)
      and it.battery_id != battery_id
      and any reading in @batteries[it.battery_id].readings { it.is_out_on(reading.day()) })
  claim if result is some(left) and id is some(known) and @deployments.get(known) is some(it) {
    kept_by = @batteries[it.battery_id]
    left.serial == kept_by.serial
      and left.readings == kept_by.readings.filter(reading => it.is_out_on(reading.day()))
  }

  saved = try @deployments.get(try id)
  if saved.battery_id == battery_id { return none }
  battery = @batteries[saved.battery_id]
  readings = battery.readings.filter(it => saved.is_out_on(it.day()))
  if readings.is_empty() { none } else { LeftBehind { serial: battery.serial, readings } }
}

// Whether each reading from a deployment's days `before` is still one of its battery's, or is among
// those that someone has agreed to leave behind.
spec fn Book.loses_no_reading_unasked(self, before: Book, accepted: LeftBehind?) -> Bool {
  every id, was in before.deployments {
    every reading in before.batteries[was.battery_id].readings {
      if was.is_out_on(reading.day()) {
        (@deployments.get(id) is some(now) and @batteries[now.battery_id].readings.has(reading))
          or (accepted is some(it) and it.readings.has(reading))
      }
    }
  }
}

fn Book.save_deployment(
  edit self,
  id: Int?,
  deployment: Deployment,
  accepted: LeftBehind? = none,
) -> Int {
  spec left = (old self).left_behind(id, deployment.battery_id)
  claim @loses_no_reading_unasked(old self, accepted)
  claim succeeds == ((old self).has_room_for(id, deployment) and (left is none or left == accepted))
  claim if fails {
    identical(self, old self)
  } else {
    @is_as_before_but(old self, result, deployment)
  }

  claim if succeeds {
    if id is none { not (old @deployments).has(result) } else { id == result }
  }

  if id is some(known) and not @deployments.has(known) { fail Refusal.gone }
  if not @collars.has(deployment.collar_id) { fail Refusal.gone }
  made_on = @batteries.get(deployment.battery_id)?.made_on else fail Refusal.gone
  if made_on.day_number() > deployment.start.day_number() {
    fail Refusal.battery_made_later(made_on)
  }

  for other_id, other in @deployments {
    if id == other_id or not deployment.clashes_with(other) { continue }
    if other.collar_id == deployment.collar_id { fail Refusal.collar_is_out(other.animal) }
    fail Refusal.battery_is_out(other.animal)
  }

  // This comes last, so that nobody says yes to an edit that's then refused.
  if @left_behind(id, deployment.battery_id) is some(found) and accepted != found {
    fail Refusal.leaves_readings(found)
  }

  saved_id = id else @new_id()
  @deployments[saved_id] = deployment
  saved_id
}

// Saves what a deployment's form holds, and keeps the schedule changes that the book has for it.
// `accepted` is what someone has agreed to leave behind, which won't do if that has since changed.
pub fn Book.save_details(
  edit self,
  id: Int?,
  take details: Deployment,
  accepted: LeftBehind? = none,
) -> Int {
  spec saved_before = if id is some(known) { (old @deployments).get(known) } else { none }
  spec changes = (saved_before else old details).program.changes
  spec kept = Deployment {
    ..old details,
    program: Program { opening: (old details).program.opening, changes },
  }

  spec left = (old self).left_behind(id, (old details).battery_id)
  claim @loses_no_reading_unasked(old self, accepted)
  claim succeeds
    == ((old self).has_room_for(id, old details) and (left is none or left == accepted))
  claim if fails { identical(self, old self) } else { @is_as_before_but(old self, result, kept) }
  claim if succeeds {
    if id is none { not (old @deployments).has(result) } else { id == result }
  }

  if id is some(known) and @deployments.get(known) is some(saved) {
    details.program.changes = saved.program.changes
  }

  @save_deployment(id, details, accepted: accepted)
}

pub fn Book.recover(edit self, id: Int, recovered: BookDate) {
  claim succeeds
    == ((old @deployments).get(id) is some(it)
      and it.start.day_number() <= recovered.day_number()
      and (old self).has_room_for(id, Deployment { ..it, recovered }))
  claim if fails {
    identical(self, old self)
  } else {
    @is_as_before_but(old self, id, Deployment { ..(old @deployments)[id], recovered })
  }

  saved = @deployments.get(id) else fail Refusal.gone
  if recovered.day_number() < saved.start.day_number() { fail Refusal.before_start }
  _ = @save_deployment(id, Deployment { ..saved, recovered })
}

pub fn Book.move_release(edit self, id: Int, release: BookDate) {
  claim succeeds
    == ((old @deployments).get(id) is some(it) and it.start.day_number() <= release.day_number())
  claim if fails {
    identical(self, old self)
  } else {
    @is_as_before_but(old self, id, Deployment { ..(old @deployments)[id], release })
  }

  saved = @deployments.get(id) else fail Refusal.gone
  if release.day_number() < saved.start.day_number() { fail Refusal.before_start }
  _ = @save_deployment(id, Deployment { ..saved, release })
}

pub fn Book.remove_collar(edit self, id: Int) {
  claim fails == any _, it in old @deployments { it.collar_id == id }
  claim if fails { identical(self, old self) } else { not @collars.has(id) }
  claim every other: Int {
    other == id or @collars.get(other) == (old @collars).get(other)
  }

  claim identical(
    (@batteries, @schedules, @deployments),
    old (@batteries, @schedules, @deployments),
  )

  for _, it in @deployments {
    if it.collar_id == id { fail Refusal.in_use(it.animal) }
  }

  @collars.swap_remove(id)
}

pub fn Book.remove_battery(edit self, id: Int) {
  claim fails == any _, it in old @deployments { it.battery_id == id }
  claim if fails { identical(self, old self) } else { not @batteries.has(id) }
  claim every other: Int {
    other == id or @batteries.get(other) == (old @batteries).get(other)
  }

  claim identical((@collars, @schedules, @deployments), old (@collars, @schedules, @deployments))

  for _, it in @deployments {
    if it.battery_id == id { fail Refusal.in_use(it.animal) }
  }

  @batteries.swap_remove(id)
}

pub fn Book.remove_schedule(edit self, id: Int) {
  claim identical((@collars, @batteries, @deployments), old (@collars, @batteries, @deployments))
  claim not @schedules.has(id)
  claim every other: Int {
    other == id or @schedules.get(other) == (old @schedules).get(other)
  }

  @schedules.swap_remove(id)
}

pub fn Book.remove_deployment(edit self, id: Int) {
  claim @is_as_before_but(old self, id, none)

  @deployments.swap_remove(id)
}

pub fn Book.change_schedule(edit self, id: Int, change: Change, today: Day) {
  claim succeeds == ((old self).mission(id) is some(before) and may_record(before, change, today))
  claim if fails {
    identical(self, old self)
  } else {
    (old self).mission(id) is some(before)
      and @is_as_before_but(old self, id, before.changed(change).deployment)
  }

  mission = @mission(id) else fail Refusal.gone
  if not may_record(mission, change, today) { fail Refusal.would_need_reserve }
  _ = @save_deployment(id, mission.deployment.changed(change))
}

// A change is named by its place and by what it was, so that a second click, or a click in a tab
// that's out of date, can't remove its neighbor. `accepted` is the harm that someone has said
// yes to, which won't do if the book has since changed so as to give another.
pub fn Book.remove_change(
  edit self,
  id: Int,
  index: Size,
  change: Change,
  today: Day,
  accepted: Harm? = none,
) {
  claim succeeds
    == ((old self).mission(id) is some(it)
      and it.deployment.program.changes.get(index) == change
      and (harm_of_removing(it, index, today) is none
        or harm_of_removing(it, index, today) == accepted))
  claim if fails {
    identical(self, old self)
  } else {
    (old self).mission(id) is some(before)
      and @is_as_before_but(old self, id, before.without(index).deployment)
  }

  mission = @mission(id) else fail Refusal.gone
  if mission.deployment.program.changes.get(index) != change { fail Refusal.gone }
  if harm_of_removing(mission, index, today) is some(found) and accepted != found {
    fail Refusal.needs_a_yes(found)
  }

  _ = @save_deployment(id, mission.without(index).deployment)
}

// The change is named, and its harm is accepted, as for a removal.
pub fn Book.move_change(
  edit self,
  id: Int,
  index: Size,
  change: Change,
  to: Span,
  today: Day,
  accepted: Harm? = none,
) {
  claim succeeds
    == ((old self).mission(id) is some(it)
      and it.deployment.program.changes.get(index) == change
      and it.start() <= to.first_day.day_number() <= it.last_working_day()
      and to.first_day.day_number() <= (to.last_day else to.first_day).day_number()
      and match moving.weigh(it, index, to, today) {
        :harmless => true
        :needs_a_yes(found) => accepted == found
        :refused => false
      })

  claim if fails {
    identical(self, old self)
  } else {
    (old self).mission(id) is some(before)
      and @is_as_before_but(old self, id, before.moved(index, to).deployment)
  }

  mission = @mission(id) else fail Refusal.gone
  if mission.deployment.program.changes.get(index) != change { fail Refusal.changed_meanwhile }
  if not mission.limits().allow(to) { fail Refusal.days_out_of_range }
  match moving.weigh(mission, index, to, today) {
    :harmless => {}
    :needs_a_yes(found) => if accepted != found { fail Refusal.needs_a_yes(found) }
    :refused => fail Refusal.would_need_reserve
  }

  _ = @save_deployment(id, mission.moved(index, to).deployment)
}

pub fn Book.collar(self, id: Int?) -> Collar? { @collars.get(try id) }

// This is what a battery's form holds.
pub fn Book.battery_without_readings(self, id: Int?) -> Battery? {
  saved = try @batteries.get(try id)
  Battery { ..saved, readings: [] }
}

pub fn Book.schedule(self, id: Int?) -> Schedule? { @schedules.get(try id) }

// What a deployment's form holds, which is all but its schedule changes.
pub fn Book.details(self, id: Int?) -> Deployment? {
  saved = try @deployments.get(try id)
  Deployment { ..saved, program: Program { opening: saved.program.opening } }
}
