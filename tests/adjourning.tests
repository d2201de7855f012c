// The clerk's date is checked, and the hearings that follow it move onto court days.
import ../dates { day_in_march, last_date, march, working_week }
import ../post { FakePost, Post }
import ./listing { Listing, letters }

import adjournment { Move, Refusal, session }
import time { Date }

with Post = FakePost {}

test "an adjournment makes the moves that its preview showed" {
  session(() => {
    var listing = Listing.new(working_week(holidays: [march(29)]))
    moves = listing.court.preview(listing.trial, march(22), today: march(8))
    expect moves == [
      Move { hearing: listing.trial, old_date: march(8), new_date: march(22) },
      Move { hearing: listing.sentencing, old_date: march(15), new_date: march(30) },
    ]

    expect listing.has_moved_or_sent_nothing()
    expect listing.court.adjourn(listing.trial, march(22), today: march(8)) == :all_sent(moves)
    expect listing.day_of(listing.trial) == 22 and listing.day_of(listing.sentencing) == 30
  })
}

test "a date that breaks a rule is refused, and nothing moves or is sent" {
  (day, today, refusal) = each(
    (5, -20, Refusal.not_later(march(8))),
    (8, -20, Refusal.not_later(march(8))),
    (27, 8, Refusal.not_a_court_day),
    (29, 8, Refusal.not_a_court_day),
    (22, 9, Refusal.too_little_notice(14)),
    (22, 50, Refusal.too_little_notice(14)),
  )

  session(() => {
    var listing = Listing.new(working_week(holidays: [march(29)]), today: march(today))
    expect listing.refusal(listing.trial, day) == refusal
  })
}

test "nothing moves or is sent if a dependent hearing has nowhere to go" {
  session(() => {
    var listing = Listing.new(today: march(8))
    expect listing.refusal(listing.trial, day_in_march(last_date)) is :no_court_day(_)
  })
}

test "there's no next date once the dates run out" {
  session(() => {
    var listing = Listing.new()
    expect listing.court.next_date(listing.trial, last_date, today: march(1)) == last_date
    expect listing.court.next_date(listing.trial, march(2), today: last_date) is none
    _ = listing.court.mark_days(listing.defence, march(1), last_date)
    expect listing.next_day(2) is none
  })
}

test "with 0 days of notice, a hearing can be adjourned to today, but to no earlier day" {
  session(() => {
    var listing = Listing.new(notice_days: 0, today: march(10))
    expect listing.refusal(listing.trial, 9) == :too_little_notice(0)
    expect listing.adjourn(listing.trial, 10) == [("Trial", 10), ("Sentencing", 17)]
  })

  expect letters() == [
    "2027-03-10 Defence: Trial has moved from 2027-03-08 to 2027-03-10",
    "2027-03-10 Defence: Sentencing has moved from 2027-03-15 to 2027-03-17",
    "2027-03-10 Probation: Sentencing has moved from 2027-03-15 to 2027-03-17",
  ]
}

test "a dependent hearing can take an extra sitting day, unless that's a holiday too" {
  is_holiday = each(false, true)
  holidays: List<Date> = if is_holiday { [march(27)] } else { [] }
  session(() => {
    var listing = Listing.new(working_week(holidays, sitting_dates: [march(27)]))
    costs = listing.add_after(listing.trial, gap: 5, "Costs", 15)
    expect listing.adjourn(listing.trial, 22).size == 3
    expect listing.day_of(costs) == if is_holiday { 29 } else { 27 }
    expect listing.day_of(listing.sentencing) == 29
  })
}

test "a dependent hearing can land on a leap day" {
  tuesday = day_in_march(Date { year: 2028, month: 2, day: 22 })
  session(() => {
    var listing = Listing.new()
    expect listing.adjourn(listing.trial, tuesday)
      == [("Trial", tuesday), ("Sentencing", tuesday + 7)]
  })

  expect letters() == [
    "2027-03-01 Defence: Trial has moved from 2027-03-08 to 2028-02-22",
    "2027-03-01 Defence: Sentencing has moved from 2027-03-15 to 2028-02-29",
    "2027-03-01 Probation: Sentencing has moved from 2027-03-15 to 2028-02-29",
  ]
}
