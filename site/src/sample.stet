// The book that a first visit shows. Its dates are counted from today, so it never goes stale.
import ./book { Book }
import ./days { Day, date_of }
import ./deployment { Deployment }
import ./hardware { Battery, Capacity, Collar, Cost, Reading, Share }
import ./program { Change, Program }
import ./schedule { Period, Schedule }
import ./season { MonthDay, Season, all_year }

fn between(first_month: Int, first_day: Int, last_month: Int, last_day: Int) -> Season {
  Season {
    first: MonthDay { month: first_month, day: first_day },
    last: MonthDay { month: last_month, day: last_day },
  }
}

const home_range = Schedule {
  name: "Home range",
  batch: 6,
  periods: [Period { season: all_year, interval: 240 }],
}

const movement = Schedule {
  name: "Movement",
  batch: 6,
  periods: [Period { season: all_year, interval: 60 }],
}

const calving = Schedule {
  name: "Calving and rut",
  batch: 6,
  periods: [
    Period { season: all_year, interval: 120 },
    Period { season: between(5, 15, 6, 30), interval: 15 },
    Period { season: between(9, 20, 10, 20), interval: 60 },
  ],
}

const kill_sites = Schedule {
  name: "Kill sites",
  batch: 4,
  periods: [
    Period { season: all_year, interval: 180 },
    Period { season: between(11, 15, 3, 31), from: 18 * 60, to: 6 * 60, interval: 20 },
    Period { season: between(5, 1, 7, 31), from: 3 * 60, to: 8 * 60, interval: 30 },
  ],
}

const denning = Schedule {
  name: "Out of the den",
  batch: 8,
  periods: [
    Period { season: all_year, from: 12 * 60, to: 12 * 60, interval: 1440 },
    Period { season: between(4, 1, 10, 31), interval: 30 },
  ],
}

fn ranger(serial: Str) -> Collar {
  Collar {
    serial,
    model: "Ranger 600",
    fix: Cost { low: 0.27, high: 0.32 },
    transmission: Cost { low: 1.3, high: 1.5 },
    standby: Cost { low: 1, high: 1.2 },
    beacon: Cost { low: 14, high: 16 },
  }
}

fn scout(serial: Str) -> Collar {
  Collar {
    serial,
    model: "Scout 250",
    fix: Cost { low: 0.2, high: 0.24 },
    transmission: Cost { low: 1, high: 1.2 },
    standby: Cost { low: 0.7, high: 0.9 },
    beacon: Cost { low: 8, high: 10 },
  }
}

fn cell(serial: Str, size: Str, rated: Capacity, made: Int) -> Battery {
  Battery {
    serial,
    kind: "Lithium {size}",
    made_on: date_of(made),
    rated,
    usable: Share { low: 82, high: 90 },
    self_discharge: Share { low: 1, high: 2.5 },
  }
}

// An animal's collar, from `start` to `release`, with 60 days to find it.
fn on(
  animal: Str,
  study: Str,
  kit: (Int, Int),
  start: Int,
  release: Int,
  opening: Schedule,
) -> Deployment {
  Deployment {
    animal,
    study,
    collar_id: kit.0,
    battery_id: kit.1,
    start: date_of(start),
    release: date_of(release),
    search_days: 60,
    program: Program { opening },
  }
}

fn add_kit(edit book: Book, collar: Collar, battery: Battery) -> (Int, Int) {
  (book.save_collar(none, collar), book.save_battery(none, battery))
}

fn deployments(edit book: Book, today: Day) -> List<Deployment> {
  wolf = add_kit(edit book, ranger("R-1041"), cell("D-2207", "D", 13_000, today - 520))
  caribou = add_kit(edit book, ranger("R-1042"), cell("D-2213", "D", 19_000, today - 640))
  bear = add_kit(edit book, ranger("R-1057"), cell("DD-0318", "double D", 35_000, today - 480))
  lynx = add_kit(edit book, scout("S-0312"), cell("C-0874", "C", 8500, today - 700))
  wolverine = add_kit(edit book, scout("S-0315"), cell("C-0861", "C", 8500, today - 560))
  moose = add_kit(edit book, ranger("R-1063"), cell("D-2290", "D", 19_000, today - 150))
  _ = add_kit(edit book, scout("S-0320"), cell("C-0902", "C", 8500, today - 90))

  // The last was measured on the bench, before it goes out.
  for (kit, days_ago, low, high) in [
    (wolverine, 280, 6150, 6350),
    (wolverine, 200, 5300, 5500),
    (wolverine, 100, 4200, 4400),
    (wolverine, 14, 3250, 3450),
    (wolverine, 7, 3170, 3370),
    (moose, 10, 15_600, 15_900),
  ] {
    book.save_reading(kit.1, Reading { taken_on: date_of(today - days_ago), low, high }, today)
  }

  trial = on("Pen trial", "Workshop", lynx, today - 600, today - 510, movement)
  [
    on("Wolf F12", "Tanana packs", wolf, today - 330, today + 520, movement)
      .changed(Change { first_day: date_of(today - 120), schedule: kill_sites }),
    on("Caribou 204", "Porcupine herd", caribou, today - 400, today + 620, calving),
    on("Grizzly M7", "Kluane bears", bear, today - 250, today + 600, denning),
    Deployment { ..trial, recovered: date_of(today - 508) },
    on("Lynx L31", "Boreal cycles", lynx, today - 200, today + 340, home_range),
    on("Wolverine W3", "Divide survey", wolverine, today - 371, today - 6, movement),
    on("Moose 88", "Highway crossings", moose, today + 21, today + 751, movement),
  ]
}

pub fn book_for(today: Day) -> Book {
  var book = Book()
  {
    for schedule in [home_range, movement, calving, kill_sites, denning] {
      _ = book.save_schedule(none, schedule)
    }

    for deployment in deployments(edit book, today) { _ = book.save_details(none, deployment) }
  } catch _ {
    panic("the sample breaks a rule of the book")
  }

  book
}
