// Under a limit, a refusal blames the limit if that's what leaves a hearing no day.
import ../dates { march }
import ../post { FakePost, Post, post_to }

import adjournment { Calendar, Court, DailyLimit, Hearing, HearingId, PartyId, Refusal, session }
import time { days_between }

with Post = FakePost {}

type Listing {
  court: Court,
  trial: HearingId,
  sentencing: HearingId,
  costs: HearingId,
  probation: PartyId,
}

fn working_week() -> Calendar {
  Calendar.new([:monday, :tuesday, :wednesday, :thursday, :friday], holidays: [])
}

fn three_days() -> Calendar {
  Calendar.new([], holidays: [], sitting_dates: [march(22), march(29), march(30)])
}

// Trial is on Monday the 8th. Sentencing and Costs are on the 15th, and Sentencing follows Trial by
// a week. The limit is 1.
fn Listing.new(calendar: Calendar, costs_title: Str = "Costs") -> Listing {
  var court = Court.new(calendar, notice_days: 14)
  court.set_daily_limit(1)
  trial = court.add_hearing("Trial", march(8))
  sentencing = court.add_hearing("Sentencing", march(15))
  costs = court.add_hearing(costs_title, march(15))
  court.link(trial, sentencing, gap: 7)
  for name in ["Crown", "Defence"] {
    court.join(court.add_party(name, notice => post_to(name, notice)), trial)
  }

  probation = court.add_party("Probation", notice => post_to("Probation", notice))
  court.join(probation, sentencing)
  Listing { court, trial, sentencing, costs, probation }
}

// Costs follows Trial by a week too.
fn Listing.with_rivals(calendar: Calendar, costs_title: Str = "Costs") -> Listing {
  var listing = Listing.new(calendar, costs_title)
  listing.court.link(listing.trial, listing.costs, gap: 7)
  listing
}

fn Listing.add_fixed_review(edit self, day: Int, gap: Size) -> HearingId {
  review = @court.add_hearing("Review", march(day))
  @court.link(@sentencing, review, gap)
  @court.fix(review)
  review
}

// The days of Trial, Sentencing and Costs.
fn Listing.days(self) -> List<Int> {
  [@trial, @sentencing, @costs].map(id => {
    listed = @court.hearing(id) else panic("no hearing is lost")
    days_between(march(0), listed.date)
  })
}

fn Listing.adjourn(edit self, hearing: HearingId, day: Int) {
  expect @court.adjourn(hearing, march(day), today: march(1)) is :all_sent(_)
}

// Returns why a hearing can't be adjourned to `day`, which its preview has to say too. Nothing may
// have moved or been sent.
fn Listing.refusal(edit self, hearing: HearingId, day: Int) -> Refusal {
  _ = @court.adjourn(hearing, march(day), today: march(1)) catch refusal {
    expect @court.preview(hearing, march(day), today: march(1)) fails previewed
      and previewed == refusal
    expect @days() == [8, 15, 15] and Post.send.calls.is_empty()
    return refusal
  }

  panic("the adjournment wasn't refused")
}

test "the limit is blamed if more hearings move together than it allows" {
  session(() => {
    var listing = Listing.new(working_week())
    listing.court.link(listing.sentencing, listing.costs, gap: 0)
    listing.court.link(listing.costs, listing.sentencing, gap: 0)
    expect listing.refusal(listing.trial, 22)
      == :no_day_within_limit(Hearing { title: "Costs", date: march(15) }, 1)
    expect listing.refusal(listing.sentencing, 22) == :no_room(1)

    listing.court.set_daily_limit(2)
    listing.adjourn(listing.trial, 22)
    expect listing.days() == [22, 29, 29]
  })
}

test "the limit is blamed if another hearing takes the only day that one could have had" {
  session(() => {
    var listing = Listing.with_rivals(three_days())
    _ = listing.court.mark_days(listing.probation, march(30), march(30))
    expect listing.refusal(listing.trial, 22)
      == :no_day_within_limit(Hearing { title: "Sentencing", date: march(15) }, 1)

    listing.court.set_daily_limit(none)
    listing.adjourn(listing.trial, 22)
    expect listing.days() == [22, 29, 29]
  })
}

test "the calendar is blamed if it would have no day even with no limit" {
  session(() => {
    var listing = Listing.with_rivals(three_days())
    listing.court.set_daily_limit(each<DailyLimit?>(1, none))
    _ = listing.court.mark_days(listing.probation, march(29), march(30))
    expect listing.refusal(listing.trial, 22)
      == :no_court_day(Hearing { title: "Sentencing", date: march(15) })
  })
}

test "a fixed hearing is blamed if the limit leaves no day, but it would refuse without one" {
  session(() => {
    var listing = Listing.new(working_week())
    listing.court.set_daily_limit(each<DailyLimit?>(1, none))
    listing.court.link(listing.sentencing, listing.costs, gap: 0)
    listing.court.link(listing.costs, listing.sentencing, gap: 0)
    review = listing.add_fixed_review(30, gap: 2)
    expect listing.refusal(listing.trial, 22) == :fixed(review, "Review")
  })
}

test "a title can decide a refusal, which adjourning the dependent hearing first gets round" {
  session(() => {
    var listing = Listing.with_rivals(working_week())
    review = listing.add_fixed_review(31, gap: 2)
    expect listing.refusal(listing.trial, 22) == :fixed(review, "Review")

    listing.adjourn(listing.sentencing, 29)
    listing.adjourn(listing.trial, 22)
    expect listing.days() == [22, 29, 30] and listing.court.hearing(review)?.date == march(31)
  })
}

test "the same adjournment succeeds if the other hearing's title sorts later" {
  session(() => {
    var listing = Listing.with_rivals(working_week(), costs_title: "Taxation")
    _ = listing.add_fixed_review(31, gap: 2)
    listing.adjourn(listing.trial, 22)
    expect listing.days() == [22, 29, 30]
  })
}
