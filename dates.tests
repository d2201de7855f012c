// Dates and a calendar for tests. 1 March 2027 is a Monday.
import ./calendar { Calendar }

import time { Date, days_between }

// Counts on past the end of the month, so march(32) is 1 April.
pub fn march(day: Int) -> Date {
  Date { year: 2027, month: 3, day: 1 }.plus_days(day - 1) else panic("a test's date is in range")
}

// Undoes `march`.
pub fn day_in_march(date: Date) -> Int { days_between(march(0), date) }

pub const last_date = Date { year: 9999, month: 12, day: 31 }

pub fn working_week(holidays: [Date] = [], sitting_dates: [Date] = []) -> Calendar {
  Calendar.new([:monday, :tuesday, :wednesday, :thursday, :friday], holidays, sitting_dates)
}
