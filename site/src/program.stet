// What a collar has been told to do: the schedule that it went out with, and each change since.
import json { Json }
import time { Date }
import ./change_days { Span }
import ./days { BookDate }
import ./schedule { Batch, DailyFixes, Schedule }
import ./season { slot_of }

// A change takes effect at the midnight that begins `first_day`. With a `last_day`, the collar then
// goes back to what it would have been doing.
pub data Change { first_day: BookDate, last_day: BookDate? = none, schedule: Schedule }

// A program has its own copy of each schedule, as the collar does. So editing a schedule in the
// book can't rewrite days that have been recorded.
pub data Program { opening: Schedule, changes: List<Change> = [] }
pub Program is Json

// A day's work for a collar.
pub data Duty { fixes: DailyFixes, batch: Batch }

pub fn Change.covers(self, date: Date) -> Bool {
  spec day = date.day_number()
  claim result == (@first_day.day_number() <= day <= (@last_day?.day_number() else day))

  has_ended = @last_day is some(last) and date.day_number() > last.day_number()
  date.day_number() >= @first_day.day_number() and not has_ended
}

pub fn Change.span(self) -> Span { Span { first_day: @first_day, last_day: @last_day } }

pub fn Change.moved(self, to: Span) -> Change {
  Change { ..self, first_day: to.first_day, last_day: to.last_day }
}

// Where changes overlap, the one that was entered last is in force.
pub fn Program.change_on(self, date: Date) -> Size? {
  @changes.find_last_where(change => change.covers(date))
}

pub fn Program.schedule_on(self, date: Date) -> read Schedule {
  claim if every change in @changes { not change.covers(date) } { result == @opening }
  claim every i, change in @changes {
    is_hidden = any later in i + 1..@changes.size { @changes[later].covers(date) }
    if change.covers(date) and not is_hidden { result == change.schedule }
  }

  if @change_on(date) is some(index) { @changes[index].schedule } else { @opening }
}

pub fn Program.duty_on(self, date: Date) -> Duty {
  claim result.fixes == @schedule_on(date).fixes_on(slot_of(date))
  claim result.batch == @schedule_on(date).batch

  in_force = @schedule_on(date)
  Duty { fixes: in_force.fixes_on(slot_of(date)), batch: in_force.batch }
}

pub fn Program.changed(self, change: Change) -> Program {
  claim result.opening == @opening and result.changes == @changes + [change]
  claim every date: Date {
    result.schedule_on(date)
      == if change.covers(date) { change.schedule } else { @schedule_on(date) }
  }

  Program { opening: @opening, changes: @changes + [change] }
}

// The duty for each day from `first` up to, but not including, `end`.
pub fn Program.duties(self, first: time.DayNumber, end: time.DayNumber) -> List<Duty> {
  claim result.size == max(0, end - first)
  claim every i in 0..result.size { result[i] == @duty_on(Date.from_day_number(first + i)) }

  opening_fixes = @opening.fixes_by_slot()
  changed_fixes = @changes.map(change => change.schedule.fixes_by_slot())
  var duties = List<Duty>()
  for day in first..end {
    date = Date.from_day_number(day)
    slot = slot_of(date)
    duties.push(
      if @change_on(date) is some(index) {
        Duty { fixes: changed_fixes[index][slot], batch: @changes[index].schedule.batch }
      } else {
        Duty { fixes: opening_fixes[slot], batch: @opening.batch }
      }
    )
  }

  duties
}
