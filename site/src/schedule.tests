import ./season { MonthDay, all_year }

fn slot(month: Int, day: Int) -> Slot { MonthDay { month, day }.slot() }

fn made_of(periods: List<Period>) -> Schedule { Schedule { name: "Test", periods, batch: 1 } }

const on_the_hour = Period { season: all_year, interval: 60 }

test "overlapping periods share the fixes that fall on the same minute" {
  // Every 20 minutes from 06:00 to 08:00 is 7 fixes, of which 3 are on the hour.
  dawn = Period { season: all_year, from: 360, to: 480, interval: 20 }
  expect made_of([on_the_hour, dawn]).fixes_on(0) == 24 + 7 - 3
  expect made_of([on_the_hour, on_the_hour]).fixes_on(0) == 24
}

test "fixes that are a minute apart are both counted" {
  expect made_of([on_the_hour, Period { ..on_the_hour, from: 1 }]).fixes_on(0) == 48
}

test "hours that run through midnight keep their rhythm" {
  // 23:00, 00:30 and 02:00.
  night = made_of([Period { season: all_year, from: 1380, to: 120, interval: 90 }])
  expect night.fixes_on(0) == 3
  expect night.plans(0, 30) and night.plans(0, 120) and not night.plans(0, 0)
}

test "a winter season runs through New Year and includes both its ends" {
  winter = Season { first: MonthDay { month: 11, day: 15 }, last: MonthDay { month: 2, day: 29 } }
  counts = made_of([Period { season: winter, interval: 720 }]).fixes_by_slot()
  days = [slot(11, 14), slot(11, 15), slot(1, 1), slot(2, 29), slot(3, 1)]
  expect days.map(day => Int(counts[day])) == [0, 2, 2, 2, 0]
}

test "the count agrees with stepping through each period" (periods: List<Period>, day: Slot) {
  var minutes = Set<Int>()
  for period in periods {
    if not period.season.has(day) { continue }
    end = if period.to >= period.from { period.to } else { period.to + 1440 }
    var at: Int = period.from
    while at <= end {
      minutes.add(at % 1440)
      at += period.interval
    }
  }

  expect made_of(periods).fixes_on(day) == minutes.size
}
