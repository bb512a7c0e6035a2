// A forecast charges each day for the deployment that had the battery, or else for the shelf.
part of book

// Whether a life charges a day for the deployment that had the battery, or for the shelf if none
// did.
pub spec fn Book.is_charged_truly(self, life: Life, battery_id: Int, day: Day, case: Case) -> Bool {
  load = life.load_on(day, case)
  is_shelved = every _, it in @deployments { it.battery_id != battery_id or not it.is_out_on(day) }
  (if is_shelved { load == life.battery.shelf_load(case) }) and every _, it in @deployments {
    if it.battery_id == battery_id and it.is_out_on(day) {
      outing = Outing { collar: @collars[it.collar_id], deployment: it }
      load == outing.load(life.battery, day, it.program.duty_on(date_of(day)), case)
    }
  }
}

// Up to a collar's recovery, its forecast leaves out none of its battery's work, and has none of
// another's.
pub proof fn mission_has_its_batterys_history(book: Book, id: Int, day: Day, case: Case) {
  claim if book.mission(id) is some(it) and (day < it.start() or it.deployment.is_out_on(day)) {
    if it.life() returns life {
      book.is_charged_truly(life, it.deployment.battery_id, day, case)
    }
  }

  if book.mission(id) is some(it) and it.life() returns life {
    if day < it.start() {
      before = Life { battery: it.battery, outings: it.earlier }
      prove life.outing_on(day) == before.outing_on(day)
      prove life.load_on(day, case) == before.load_on(day, case)
      prove book.is_charged_truly(before, it.deployment.battery_id, day, case)
    } else if it.deployment.is_out_on(day) {
      prove life.outing_on(day) == it.earlier.size
      prove every other_id, other in book.deployments {
        if other.battery_id == it.deployment.battery_id and other.is_out_on(day) { other_id == id }
      }
    }
  }
}

pub proof fn battery_has_its_own_history(book: Book, id: Int, today: Day, day: Day, case: Case) {
  require day < today
  claim if book.life_before(id, today) is some(life) { book.is_charged_truly(life, id, day, case) }
}

// After the recovery too, a forecast has the battery's whole history until it goes out again.
pub proof fn mission_is_true_until_the_next(book: Book, id: Int, day: Day, case: Case) {
  claim if book.mission(id) is some(it) and book.has_no_outing_after(it, day + 1) {
    if it.life() returns life {
      book.is_charged_truly(life, it.deployment.battery_id, day, case)
    }
  }

  if book.mission(id) is some(it) and it.life() returns life {
    if day < it.start() or it.deployment.is_out_on(day) {
      mission_has_its_batterys_history(book, id, day, case)
    } else if book.has_no_outing_after(it, day + 1) {
      // Those before it were over before it began, so the battery is on the shelf.
      prove every other_id, other in book.deployments {
        if other.battery_id == it.deployment.battery_id and other.is_out_on(day) {
          other.is_out_on(it.start())
        }
      }

      prove every other_id, other in book.deployments {
        if other.battery_id == it.deployment.battery_id and other.is_out_on(it.start()) {
          other_id == id
        }
      }

      prove every _, other in book.deployments {
        other.battery_id != it.deployment.battery_id or not other.is_out_on(day)
      }

      prove life.outings.all(outing => not outing.deployment.is_out_on(day))
    }
  }
}

// So it has the charge that Batteries gives.
pub proof fn mission_agrees_with_its_battery(
  book: Book,
  id: Int,
  today: Day,
  day: DayNumber,
  case: Case,
) {
  require day <= today
  claim if book.mission(id) is some(it)
      and book.has_no_outing_after(it, day)
      and it.life() returns life
      and book.life_before(it.deployment.battery_id, today) is some(whole) {
    life.charge_at(day, case) == whole.charge_at(day, case)
  }

  decreases max(0, day)

  if book.mission(id) is some(it) and day > it.battery.made_on.day_number() {
    mission_agrees_with_its_battery(book, id, today, day - 1, case)
    mission_is_true_until_the_next(book, id, day - 1, case)
    battery_has_its_own_history(book, it.deployment.battery_id, today, day - 1, case)
  }
}
