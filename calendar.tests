import ./dates { march, working_week }

test "each weekday names its own day" {
  position = each(0..7)
  calendar = Calendar.new([Weekday.all[position]], holidays: [])
  for day in 0..14 {
    expect calendar.is_court_day(march(1 + day)) == (day % 7 == position)
  }
}

test "a court day is its own first court day" {
  expect working_week().first_court_day(march(1), 0) == march(1)
  expect working_week().first_court_day(march(1), 4) == march(5)
}

test "the search passes over weekends and holidays" {
  expect working_week([march(29), march(26)]).first_court_day(march(25), 1) == march(30)
}

test "a court can sit on listed dates, unless they are holidays" {
  calendar = Calendar.new([], holidays: [march(6)], sitting_dates: [march(20), march(6)])
  expect calendar.first_court_day(march(1), 0) == march(20)
}

test "no date is after the last one" { expect last_date.plus_days(1) is none }

test "there may be no court day left" {
  expect working_week([last_date]).first_court_day(last_date, 0) is none
  expect working_week().first_court_day(march(1), Int.max_value()) is none
  expect Calendar.new([], holidays: []).first_court_day(march(1), 0) is none
}
