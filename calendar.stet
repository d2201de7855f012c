// The days on which a court can hear a case.
import time { Date, days_between }

// A number of calendar days.
pub type Days = Int where it >= 0

// The last date that there is, so every search for a later one ends.
pub const last_date = Date { year: 9999, month: 12, day: 31 }

// The numbers are those of Date.weekday.
pub table Weekday | number: Int {
  monday          | 1
  tuesday         | 2
  wednesday       | 3
  thursday        | 4
  friday          | 5
  saturday        | 6
  sunday          | 7
}

pub type Calendar { weekdays: List<Weekday>, holidays: Set<Date>, sitting_dates: Set<Date> }

// The court sits each week on `weekdays`, and also on `sitting_dates`, but never on a holiday.
pub fn Calendar.new(weekdays: [Weekday], holidays: [Date], sitting_dates: [Date] = []) -> Calendar {
  claim every date: Date {
    result.is_court_day(date)
      == (not holidays.has(date)
        and (sitting_dates.has(date)
          or any weekday in weekdays { weekday.number == date.weekday() }))
  }

  Calendar { weekdays, holidays: Set.of(holidays), sitting_dates: Set.of(sitting_dates) }
}

// A court day is a sitting day that isn't a holiday.
pub fn Calendar.is_court_day(self, date: Date) -> Bool {
  is_sitting_day =
    @weekdays.any(weekday => weekday.number == date.weekday()) or @sitting_dates.has(date)

  is_sitting_day and not @holidays.has(date)
}

// Returns the first court day that's at least `days` after `start`, or none if there isn't one.
pub fn Calendar.first_court_day(self, start: Date, days: Days) -> Date? {
  claim terminates
  claim if result is some(found) { @is_court_day(found) and days_between(start, found) >= days }
  claim every date: Date {
    if @is_court_day(date) and days_between(start, date) >= days {
      result is some(found) and days_between(found, date) >= 0
    }
  }

  var date = try start.plus_days(days)
  while not @is_court_day(date) {
    decreases days_between(date, last_date)

    date = try date.plus_days(1)
  }

  date
}
