// One collar's time on one animal.
import json { Json }
import time { DayNumber }
import ./days { BookDate, date_of }
import ./program { Change, Duty, Program }

// This is the time allowed for finding the collar, which sets the size of the beacon's reserve.
pub type SearchDays = Int where 1 <= it <= 365, "Enter 1 to 365 days."

// The collar works from the beginning of `start` to the end of `release`, when it's due to drop
// off.
pub data Deployment {
  animal: Text,
  study: Text = "",
  collar_id: Int,
  battery_id: Int,
  start: BookDate,
  release: BookDate,
  search_days: SearchDays,
  program: Program,
  recovered: BookDate? = none,
}
  where start.day_number() <= release.day_number()
    and (recovered else start).day_number() >= start.day_number()

pub Deployment is Json

// Until it's recovered, a collar is taken to be out, however long ago its release was.
pub fn Deployment.is_out_on(self, day: Int) -> Bool {
  claim result == (@start.day_number() <= day <= (@recovered?.day_number() else day))

  is_back = @recovered is some(recovered) and day > recovered.day_number()
  day >= @start.day_number() and not is_back
}

// The duty for each day that the collar is out, from its start up to but not including `end`.
pub fn Deployment.duties_before(self, end: DayNumber) -> List<Duty> {
  back = @recovered.map(it => it.day_number() + 1) else end
  @program.duties(@start.day_number(), min(back, end))
}

// The first day, from `from` on, that the collar is out with this one of its changes in force.
pub fn Deployment.first_day_of(self, index: Size, from: Int) -> Int? {
  // What's in force can only alter as a change begins, or on the day after one ends.
  turns = [from].list()
    + @program.changes.map(it => Int(it.first_day.day_number()))
    + @program.changes.filter_map(it => (try it.last_day).day_number() + 1)
  turns
    .filter(day => day >= from and @is_out_on(day) and @program.change_on(date_of(day)) == index)
    .min()
}

pub fn Deployment.is_over_before(self, other: Deployment) -> Bool {
  @recovered is some(recovered) and recovered.day_number() < other.start.day_number()
}

// Whether the two would need the same collar or the same battery on the same day.
pub fn Deployment.clashes_with(self, other: Deployment) -> Bool {
  spec shares = @collar_id == other.collar_id or @battery_id == other.battery_id
  claim every day: Int {
    if shares and @is_out_on(day) and other.is_out_on(day) { result }
  }

  spec later_start = max(@start.day_number(), other.start.day_number())
  claim if result {
    shares and @is_out_on(later_start) and other.is_out_on(later_start)
  }

  (@collar_id == other.collar_id or @battery_id == other.battery_id)
    and not @is_over_before(other)
    and not other.is_over_before(self)
}

pub fn Deployment.changed(self, change: Change) -> Deployment {
  Deployment { ..self, program: @program.changed(change) }
}
