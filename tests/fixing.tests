// A hearing's date never changes while it's fixed.
import ../dates { march }
import ../post { FakePost, Post, post_to }
import ./listing { Listing, letters }

import adjournment { DailyLimit, session }

with Post = FakePost {}

test "a fixed hearing can't be adjourned, whatever the date, and has no next date" {
  session(() => {
    var listing = Listing.new()
    (trial, sentencing) = (listing.trial, listing.sentencing)
    expect not listing.court.is_fixed(trial) and not listing.court.is_fixed(sentencing)
    listing.court.fix(trial)
    expect listing.court.is_fixed(trial) and not listing.court.is_fixed(sentencing)
    for day in [22, 27, 5, 9] { expect listing.refusal(trial, day) == :fixed(trial, "Trial") }
    expect listing.next_day(2) is none
  })
}

test "a hearing whose date has passed can be fixed" {
  session(() => {
    var listing = Listing.new()
    bail = listing.add("Bail", -10)
    listing.court.fix(bail)
    expect listing.refusal(bail, 22) == :fixed(bail, "Bail")
  })
}

test "a hearing that moves together with a fixed one is held by it" {
  session(() => {
    var listing = Listing.new()
    listing.court.set_daily_limit(each<DailyLimit?>(none, 1, 2))
    plea = listing.add_with(listing.trial, "Plea")
    listing.court.fix(plea)
    for day in [22, 27] {
      expect listing.refusal(listing.trial, day) == :fixed(plea, "Plea")
    }

    expect listing.next_day(2) is none

    listing.court.fix(listing.trial)
    expect listing.refusal(listing.trial, 22) == :fixed(listing.trial, "Trial")
  })
}

test "one release is enough, and then it's as if the hearing had never been fixed" {
  session(() => {
    var listing = Listing.new()
    for _ in 0..2 { listing.court.fix(listing.trial) }
    expect listing.court.is_fixed(listing.trial)
    for _ in 0..2 {
      listing.court.release(listing.trial)
      expect not listing.court.is_fixed(listing.trial)
    }

    expect listing.next_day(2) == 15
    expect listing.adjourn(listing.trial, 22) == [("Trial", 22), ("Sentencing", 29)]
  })

  expect letters() == [
    "2027-03-01 Defence: Trial has moved from 2027-03-08 to 2027-03-22",
    "2027-03-01 Defence: Sentencing has moved from 2027-03-15 to 2027-03-29",
    "2027-03-01 Probation: Sentencing has moved from 2027-03-15 to 2027-03-29",
  ]
}

test "a hearing that follows a fixed one can be adjourned" {
  session(() => {
    var listing = Listing.new()
    listing.court.fix(listing.trial)
    expect listing.adjourn(listing.sentencing, 22) == [("Sentencing", 22)]
    expect listing.day_of(listing.trial) == 8 and listing.court.is_fixed(listing.trial)
  })

  expect letters() == [
    "2027-03-01 Defence: Sentencing has moved from 2027-03-15 to 2027-03-22",
    "2027-03-01 Probation: Sentencing has moved from 2027-03-15 to 2027-03-22",
  ]
}

test "a fixed hearing counts toward the limit, and can be joined, marked and linked" {
  session(() => {
    var listing = Listing.new()
    listing.court.set_daily_limit(1)
    mention = listing.add("Mention", 29)
    listing.court.fix(mention)
    expect listing.adjourn(listing.trial, 22) == [("Trial", 22), ("Sentencing", 30)]
    expect listing.day_of(mention) == 29

    listing.court.join(listing.defence, mention)
    expect listing.mark(listing.defence, 29, 29) == [mention]
    listing.court.link(listing.trial, mention, gap: 7)
    listing.court.link(mention, listing.sentencing, gap: 1)
  })
}

test "a notice that's owed for a fixed hearing can be sent again" {
  Post.down.add("Defence")
  session(() => {
    var listing = Listing.new()
    expect listing.adjourn_with_unsent(listing.trial, 22).size == 2
    listing.court.fix(listing.trial)
    listing.court.fix(listing.sentencing)
    expect Post.send.calls.size == 3

    listing.court.set_notifier(listing.defence, notice => post_to("by hand", notice))
    for _ in 0..2 { expect listing.court.resend(today: march(2)).is_empty() }
  })

  expect letters() == [
    "2027-03-01 Probation: Sentencing has moved from 2027-03-15 to 2027-03-29",
    "2027-03-02 by hand: Trial has moved from 2027-03-08 to 2027-03-22",
    "2027-03-02 by hand: Sentencing has moved from 2027-03-15 to 2027-03-29",
  ]
}

test "an adjournment that would push a fixed hearing is refused until that's released" {
  session(() => {
    var listing = Listing.new()
    listing.court.set_daily_limit(each<DailyLimit?>(none, 2))
    listing.court.fix(listing.sentencing)
    expect listing.refusal(listing.trial, 22) == :fixed(listing.sentencing, "Sentencing")
    expect listing.refusal(listing.trial, 27) == :not_a_court_day
    expect listing.next_day(2) == 15

    listing.court.release(listing.sentencing)
    expect listing.adjourn(listing.trial, 22) == [("Trial", 22), ("Sentencing", 29)]
  })
}

test "the slack before a fixed hearing can be used up, but no more" {
  session(() => {
    var listing = Listing.new()
    listing.court.set_daily_limit(each<DailyLimit?>(none, 1))
    review = listing.add_after(listing.sentencing, gap: 2, "Review", 31)
    listing.court.fix(review)
    expect listing.refusal(listing.trial, 23) == :fixed(review, "Review")

    listing.mark(listing.defence, 29, 29)
    expect listing.refusal(listing.trial, 22) == :fixed(review, "Review")

    listing.court.clear_days(listing.defence, march(29), march(29))
    expect listing.adjourn(listing.trial, 22) == [("Trial", 22), ("Sentencing", 29)]
    expect listing.day_of(review) == 31
  })
}

test "a full day can push a hearing too close to a fixed one" {
  session(() => {
    var listing = Listing.new()
    listing.court.set_daily_limit(1)
    listing.add("Mention", 29)
    review = listing.add_after(listing.sentencing, gap: 2, "Review", 31)
    listing.court.fix(review)
    expect listing.refusal(listing.trial, 22) == :fixed(review, "Review")
  })
}

test "a fixed hearing holds its place on the clerk's day, though it follows the adjourned one" {
  session(() => {
    var listing = Listing.new()
    listing.court.set_daily_limit(1)
    listing.court.fix(listing.sentencing)
    expect listing.refusal(listing.trial, 15) == :no_room(1)
  })
}

// If Review counted as leaving the 29th, the pair would fill that day and push Sentencing past it.
test "a fixed hearing holds its place while one that it follows is waiting" {
  session(() => {
    var listing = Listing.new()
    listing.court.set_daily_limit(2)
    bail = listing.add_after(listing.trial, gap: 7, "Bail", 15)
    plea = listing.add_with(bail, "Plea")
    listing.court.link(listing.trial, plea, gap: 7)

    review = listing.add_after(listing.sentencing, gap: 0, "Review", 29)
    listing.court.fix(review)
    expect listing.adjourn(listing.trial, 22)
      == [("Trial", 22), ("Sentencing", 29), ("Bail", 30), ("Plea", 30)]
    expect listing.day_of(listing.sentencing) == 29 and listing.day_of(review) == 29
  })
}
