// Hearings are only moved to days that their parties can attend.
import ../dates { march }
import ../post { FakePost, Post }
import ./listing { Listing, letters }

import adjournment { Calendar, Hearing, Span, session }

with Post = FakePost {}

fn span(first: Int, last: Int) -> Span { Span { first: march(first), last: march(last) } }

test "marking returns the hearings in the span, and a hearing whose gap holds stays in it" {
  session(() => {
    var listing = Listing.new()
    expect listing.mark(listing.defence, 8, 15) == [listing.trial, listing.sentencing]
    expect listing.mark(listing.defence, 9, 14).is_empty()
    expect listing.has_moved_or_sent_nothing()
    expect listing.mark(listing.defence, 15, 8) fails :ends_before_start

    review = listing.add_after(listing.sentencing, gap: 7, "Review", 36)
    listing.court.join(listing.probation, review)
    expect listing.mark(listing.probation, 36, 36) == [review]
    expect listing.adjourn(listing.trial, 22) == [("Trial", 22), ("Sentencing", 29)]
    expect listing.day_of(review) == 36
  })
}

test "marking returns one day's hearings in the order that the party joined them" {
  session(() => {
    var listing = Listing.new()
    costs = listing.add("Costs", 15)
    listing.court.join(listing.defence, costs)
    expect listing.mark(listing.defence, 15, 15) == [listing.sentencing, costs]
  })
}

test "spans that overlap are read as one, and any part of them can be cleared" {
  session(() => {
    var listing = Listing.new()
    listing.mark(listing.defence, 22, 24)
    listing.mark(listing.defence, 24, 27)
    expect listing.court.marked_days(listing.defence) == [span(22, 27)]
    for party in [listing.defence, listing.probation] {
      listing.court.clear_days(party, march(24), march(24))
    }

    expect listing.court.marked_days(listing.defence) == [span(22, 23), span(25, 27)]
    expect listing.court.marked_days(listing.probation).is_empty()
    expect listing.has_moved_or_sent_nothing()
  })
}

test "a dependent hearing passes over the days that any of its parties can't attend" {
  session(() => {
    var listing = Listing.new()
    listing.mark(listing.probation, 29, 30)
    listing.mark(listing.defence, 31, 32)
    expect listing.adjourn(listing.trial, 22) == [("Trial", 22), ("Sentencing", 33)]
  })

  expect letters() == [
    "2027-03-01 Defence: Trial has moved from 2027-03-08 to 2027-03-22",
    "2027-03-01 Defence: Sentencing has moved from 2027-03-15 to 2027-04-02",
    "2027-03-01 Probation: Sentencing has moved from 2027-03-15 to 2027-04-02",
  ]
}

test "the clerk's date is refused while a party can't attend, after the other checks" {
  session(() => {
    var listing = Listing.new()
    listing.mark(listing.defence, 22, 24)
    listing.mark(listing.defence, 24, 27)
    expect listing.refusal(listing.trial, 22) == :cannot_attend(listing.defence, "Defence")
    expect listing.refusal(listing.trial, 27) == :not_a_court_day
    expect listing.next_day(2) == 15 and listing.next_day(22) == 29
    expect listing.has_moved_or_sent_nothing()

    listing.court.clear_days(listing.defence, march(24), march(24))
    expect listing.next_day(22) == 24
    expect listing.adjourn(listing.trial, 24) == [("Trial", 24), ("Sentencing", 31)]
  })
}

test "an adjournment is refused if a dependent hearing's last court day is marked" {
  session(() => {
    sitting_dates = [march(8), march(15), march(22), march(29)]
    var listing = Listing.new(Calendar.new([], holidays: [], sitting_dates))
    listing.mark(listing.probation, 29, 29)
    expect listing.next_day(16) == 22
    expect listing.refusal(listing.trial, 22)
      == :no_court_day(Hearing { title: "Sentencing", date: march(15) })
  })
}

test "the clerk's date has to suit a whole circle, but not a hearing that only follows it" {
  session(() => {
    var listing = Listing.new()
    second = listing.add_after(listing.trial, gap: 0, "Second trial", 8)
    third = listing.add_after(second, gap: 0, "Third trial", 8)
    listing.court.join(listing.probation, second)
    listing.mark(listing.probation, 22, 22)
    expect listing.court.preview(listing.trial, march(22), today: march(1)).map(it => it.new_date)
      == [march(22), march(23), march(23), march(29)]

    listing.court.link(third, listing.trial, gap: 0)
    expect listing.refusal(listing.trial, 22) == :cannot_attend(listing.probation, "Probation")
  })
}
