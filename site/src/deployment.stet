// One collar's time on one animal.
import json { Json }
import ./days { BookDate }
import ./program { Change, Program }

// This is the time allowed for finding the collar, which sets the size of the beacon's reserve.
pub type SearchDays = Int where 1 <= it <= 365, "Enter 1 to 365 days."

// The collar works from the beginning of `start` to the end of `release`, when it's due to drop
// off.
pub data Deployment {
  animal: Text,
  study: Text = "",
  collar_id: Int,
  battery_id: Int,
  start: BookDate,
  release: BookDate,
  search_days: SearchDays,
  program: Program,
  recovered: BookDate? = none,
} where start.day_number() <= release.day_number()

pub Deployment is Json

// Until it's recovered, a collar is taken to be out, however long ago its release was.
pub fn Deployment.is_out_on(self, day: Int) -> Bool {
  is_back = @recovered is some(recovered) and day > recovered.day_number()
  day >= @start.day_number() and not is_back
}

// A collar that came back after its release lay waiting to be found on the days between.
pub fn Deployment.lay_waiting_on(self, day: Int) -> Bool {
  @recovered is not none and day > @release.day_number()
}

pub fn Deployment.changed(self, change: Change) -> Deployment {
  Deployment { ..self, program: @program.changed(change) }
}
