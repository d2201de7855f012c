// Under a limit, a refusal blames the limit if that's what leaves a hearing no day.
import ../dates { march }
import ../post { FakePost, Post }
import ./listing { Listing }

import adjournment { Calendar, DailyLimit, Hearing, session }

with Post = FakePost {}

fn three_days() -> Calendar {
  Calendar.new([], holidays: [], sitting_dates: [march(22), march(29), march(30)])
}

test "the limit is blamed if more hearings move together than it allows" {
  session(() => {
    var listing = Listing.new()
    listing.court.set_daily_limit(1)
    listing.add_with(listing.sentencing, "Costs")
    expect listing.refusal(listing.trial, 22)
      == :no_day_within_limit(Hearing { title: "Costs", date: march(15) }, 1)
    expect listing.refusal(listing.sentencing, 22) == :no_room(1)

    listing.court.set_daily_limit(2)
    expect listing.adjourn(listing.trial, 22) == [("Trial", 22), ("Costs", 29), ("Sentencing", 29)]
  })
}

test "the limit is blamed if another hearing takes the only day that one could have had" {
  session(() => {
    var listing = Listing.new(three_days())
    listing.court.set_daily_limit(1)
    listing.add_after(listing.trial, gap: 7, "Costs", 15)
    listing.mark(listing.probation, 30, 30)
    expect listing.refusal(listing.trial, 22)
      == :no_day_within_limit(Hearing { title: "Sentencing", date: march(15) }, 1)

    listing.court.set_daily_limit(none)
    expect listing.adjourn(listing.trial, 22) == [("Trial", 22), ("Sentencing", 29), ("Costs", 29)]
  })
}

test "the limit is blamed if a dependent hearing's only day is full, even for the next date" {
  session(() => {
    var listing = Listing.new(Calendar.new([], holidays: [], sitting_dates: [march(22), march(29)]))
    listing.court.set_daily_limit(1)
    listing.add("Mention", 29)
    expect listing.next_day(2) == 22
    expect listing.refusal(listing.trial, 22)
      == :no_day_within_limit(Hearing { title: "Sentencing", date: march(15) }, 1)

    listing.court.set_daily_limit(2)
    expect listing.adjourn(listing.trial, 22) == [("Trial", 22), ("Sentencing", 29)]
  })
}

test "the calendar is blamed if it would have no day even with no limit" {
  session(() => {
    var listing = Listing.new(three_days())
    listing.court.set_daily_limit(each<DailyLimit?>(1, none))
    listing.add_after(listing.trial, gap: 7, "Costs", 15)
    listing.mark(listing.probation, 29, 30)
    expect listing.refusal(listing.trial, 22)
      == :no_court_day(Hearing { title: "Sentencing", date: march(15) })
  })
}

test "a fixed hearing is blamed if the limit leaves no day, but it would refuse without one" {
  session(() => {
    var listing = Listing.new()
    listing.court.set_daily_limit(each<DailyLimit?>(1, none))
    listing.add_with(listing.sentencing, "Costs")
    review = listing.add_after(listing.sentencing, gap: 2, "Review", 30)
    listing.court.fix(review)
    expect listing.refusal(listing.trial, 22) == :fixed(review, "Review")
  })
}

test "a title can decide a refusal, which adjourning the dependent hearing first gets round" {
  session(() => {
    var listing = Listing.new()
    listing.court.set_daily_limit(1)
    listing.add_after(listing.trial, gap: 7, "Costs", 15)
    review = listing.add_after(listing.sentencing, gap: 2, "Review", 31)
    listing.court.fix(review)
    expect listing.refusal(listing.trial, 22) == :fixed(review, "Review")

    expect listing.adjourn(listing.sentencing, 29) == [("Sentencing", 29)]
    expect listing.adjourn(listing.trial, 22) == [("Trial", 22), ("Costs", 30)]
    expect listing.day_of(listing.sentencing) == 29 and listing.day_of(review) == 31
  })
}

test "the same adjournment succeeds if the other hearing's title sorts later" {
  session(() => {
    var listing = Listing.new()
    listing.court.set_daily_limit(1)
    listing.add_after(listing.trial, gap: 7, "Taxation", 15)
    review = listing.add_after(listing.sentencing, gap: 2, "Review", 31)
    listing.court.fix(review)
    expect listing.adjourn(listing.trial, 22)
      == [("Trial", 22), ("Sentencing", 29), ("Taxation", 30)]
  })
}
