// The book keeps dates, and works on them as day numbers.
import time { Date }

// These are 1 January 1990 and 31 December 2099. The limits catch a year that's half typed, from
// which a forecast would have thousands of years to add up.
pub type Day = Int where 7305 <= it <= 47_481
pub type BookDate = Date where 7305 <= it.day_number() <= 47_481, "Enter a date from 1990 to 2099."

pub fn date_of(day: Int) -> Date { Date.from_day_number(day) }

expect "{date_of(7305)} {date_of(47_481)}" == "1990-01-01 2099-12-31"
