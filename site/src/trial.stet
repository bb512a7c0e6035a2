// A schedule that someone is trying out on a deployment, before it's recorded as a change.
import ./change_days { Span, TypedDays, as_typed }
import ./days { BookDate, Day, date_of }
import ./mission { Mission }
import ./pace { at_pace, in_batches_of }
import ./program { Change }
import ./schedule { Batch, Schedule }

// Whatever is none is left as the collar has it on the first day.
pub data Dials { base: Schedule? = none, pace: Int = 0, batch: Batch? = none }

// What was being asked when an offer was tried, and the last day that the offer put in its place.
pub data Asked { dials: Dials, last_day: Text, offered_last_day: Text }

// `suggested_day` is the first day that the trial was given, and that nobody chose. `first_day` and
// `last_day` are what its fields hold.
pub data Trial {
  suggested_day: BookDate,
  first_day: BookDate?,
  last_day: Text = "",
  dials: Dials = Dials {},
  before_offer: Asked? = none,
}

// Today has already begun, so the soonest that a change can take effect is tomorrow.
fn soonest_day(mission: Mission, today: Day) -> BookDate {
  date_of((today + 1).clamp(mission.start(), mission.last_working_day()))
}

pub fn Trial.new(mission: Mission, today: Day) -> Trial {
  soonest = soonest_day(mission, today)
  Trial { suggested_day: soonest, first_day: soonest }
}

// A first day that nobody chose mustn't slip into the past, where a change isn't weighed.
pub fn Trial.move_on(edit self, mission: Mission, today: Day) {
  if @first_day != @suggested_day { return }
  soonest = soonest_day(mission, today)
  (@suggested_day, @first_day) = (soonest, soonest)
}

pub fn Trial.is_begun(self) -> Bool { @dials != Dials {} }

pub fn Trial.days(self) -> TypedDays { TypedDays { first_day: @first_day, last_day: @last_day } }

pub fn Trial.schedule(self, mission: Mission) -> Schedule {
  base = @dials.base
    else mission.deployment.program.schedule_on(@first_day else mission.deployment.start)
  at_pace(in_batches_of(base, @dials.batch else base.batch), @dials.pace)
}

pub fn Trial.request(self, mission: Mission) -> Change? {
  Span { first_day, last_day } = try @days().span(mission.limits())
  Change { first_day, last_day, schedule: @schedule(mission) }
}

// The request, once a control has been moved to something that the collar isn't already doing.
pub fn Trial.change(self, mission: Mission) -> Change? {
  request = try @request(mission)
  if @is_begun() and makes_a_difference(mission, request) { request } else { none }
}

// Starts again from another schedule, on the days that were asked for.
pub fn Trial.start_from(edit self, base: Schedule?) {
  @last_day = @question().last_day
  (@dials, @before_offer) = (Dials { base }, none)
}

pub fn Trial.try_offer(edit self, offered: Change) {
  Trial { dials, last_day, .. } = @question()
  @before_offer = Asked { dials, last_day, offered_last_day: as_typed(offered.last_day) }
  (@dials, @last_day) = (Dials { base: offered.schedule }, as_typed(offered.last_day))
}

pub fn Trial.is_set_to(self, offered: Change) -> Bool {
  @dials == Dials { base: offered.schedule } and @last_day == as_typed(offered.last_day)
}

// The trial that the offers answer. Trying one doesn't change this, so the rest stay to compare.
pub fn Trial.question(self) -> Trial {
  asked = @before_offer else return self
  if @dials.pace != 0 or @dials.batch is not none { return self }
  last_day = if @last_day == asked.offered_last_day { asked.last_day } else { @last_day }
  Trial { ..self, dials: asked.dials, last_day }
}

// Whether the collar would be told to do anything new on one of its working days.
fn makes_a_difference(mission: Mission, change: Change) -> Bool {
  mission.deployment.start.through(date_of(mission.last_working_day())).any(date => {
    change.covers(date) and mission.deployment.program.schedule_on(date) != change.schedule
  })
}

// A schedule that a change would override, and the first day on which it would.
pub data Overridden { schedule: Schedule, first_day: Int }

// The other changes that would have been in force on any of this one's days. One that's already
// under way is left out, since replacing that is what any change does.
pub fn overridden(mission: Mission, change: Change, today: Day) -> List<Overridden> {
  first = change.first_day.day_number()
  var found = List<Overridden>()
  for index, other in mission.deployment.program.changes {
    first_day = mission.deployment.first_day_of(index, first) else continue
    if not change.covers(date_of(first_day)) { continue }
    began = other.first_day.day_number()
    is_under_way = first_day == first and began < first and began <= today
    if not is_under_way {
      found.push(Overridden { schedule: other.schedule, first_day })
    }
  }

  found
}
