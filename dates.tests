// Dates for tests. 1 March 2027 is a Monday.
import time { Date }

// Counts on past the end of the month, so march(32) is 1 April.
pub fn march(day: Int) -> Date {
  Date { year: 2027, month: 3, day: 1 }.plus_days(day - 1) else panic("a test's date is in range")
}

pub const last_date = Date { year: 9999, month: 12, day: 31 }
