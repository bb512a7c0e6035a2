// Days of the year with no year attached, and the seasons that run between them.
import json { Json }
import time

// Every month gets 31 slots, so a day has the same slot in a leap year as in any other.
pub const slots_in_year = 12 * 31

pub type Slot = Int where 0 <= it < slots_in_year

pub data MonthDay { month: time.Month, day: time.Day }

// Both ends are in the season. One that ends before it begins runs through New Year.
pub data Season { first: MonthDay, last: MonthDay }
pub Season is Json

pub const all_year = Season {
  first: MonthDay { month: 1, day: 1 },
  last: MonthDay { month: 12, day: 31 },
}

pub fn MonthDay.slot(self) -> Slot { (@month - 1) * 31 + @day - 1 }

pub fn slot_of(date: time.Date) -> Slot { MonthDay { month: date.month, day: date.day }.slot() }

pub fn Season.has(self, slot: Slot) -> Bool {
  (first, last) = (@first.slot(), @last.slot())
  if first <= last { first <= slot <= last } else { slot >= first or slot <= last }
}

// Slots follow the calendar, so a season holds just the dates between its ends.
pub proof fn season_follows_the_calendar(season: Season, date: time.Date) {
  spec has_begun = (date.month, date.day) >= (season.first.month, season.first.day)
  spec has_not_ended = (date.month, date.day) <= (season.last.month, season.last.day)
  spec wraps = (season.first.month, season.first.day) > (season.last.month, season.last.day)
  claim season.has(slot_of(date))
    == if wraps { has_begun or has_not_ended } else { has_begun and has_not_ended }
}
