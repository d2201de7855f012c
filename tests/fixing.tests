// A hearing's date never changes while it's fixed.
import ../dates { march }
import ../post { FakePost, Post, post_to }

import adjournment { Calendar, Court, DailyLimit, Hearing, HearingId, PartyId, Refusal, session }
import idmap { Id }
import time { days_between }

with Post = FakePost {}

type Listing { court: Court, trial: HearingId, sentencing: HearingId, defence: PartyId }

// Trial is on Monday the 8th, and Sentencing follows it by a week. The Defence is a party to both.
fn Listing.new() -> Listing {
  calendar = Calendar.new([:monday, :tuesday, :wednesday, :thursday, :friday], holidays: [])
  var court = Court.new(calendar, notice_days: 14)
  trial = court.add_hearing("Trial", march(8))
  sentencing = court.add_hearing("Sentencing", march(15))
  court.link(trial, sentencing, gap: 7)

  defence = court.add_party("Defence", notice => post_to("chambers", notice))
  court.join(defence, trial)
  court.join(defence, sentencing)
  Listing { court, trial, sentencing, defence }
}

fn Listing.day_of(self, hearing: HearingId) -> Int {
  listed = @court.hearing(hearing) else panic("no hearing is lost")
  days_between(march(0), listed.date)
}

// Adjourns a hearing as its preview said, and returns the new days in order.
fn Listing.adjourn(edit self, hearing: HearingId, day: Int) -> List<Int> {
  moves = @court.preview(hearing, march(day), today: march(1))
  expect @court.adjourn(hearing, march(day), today: march(1)) == :all_sent(moves)
  moves.map(move => @day_of(move.hearing))
}

// Returns why a hearing can't be adjourned to `day`, which its preview has to say too. Trial and
// Sentencing have to be where they started, with nothing sent.
fn Listing.refusal(edit self, hearing: HearingId, day: Int) -> Refusal {
  _ = @court.adjourn(hearing, march(day), today: march(1)) catch refusal {
    expect @court.preview(hearing, march(day), today: march(1)) fails previewed
      and previewed == refusal
    expect @day_of(@trial) == 8 and @day_of(@sentencing) == 15 and Post.send.calls.is_empty()
    return refusal
  }

  panic("the adjournment wasn't refused")
}

fn letters() -> List<Text> { Post.sent.map(((_, notice)) => "{notice}") }

const both_letters: List<Text> = [
  "Trial has moved from 2027-03-08 to 2027-03-22",
  "Sentencing has moved from 2027-03-15 to 2027-03-29",
]

test "a fixed hearing can't be adjourned, whatever the date, and has no next date" {
  session(() => {
    var listing = Listing.new()
    (trial, sentencing) = (listing.trial, listing.sentencing)
    expect not listing.court.is_fixed(trial) and not listing.court.is_fixed(sentencing)
    listing.court.fix(trial)
    expect listing.court.is_fixed(trial) and not listing.court.is_fixed(sentencing)
    for day in [22, 27, 5, 9] { expect listing.refusal(trial, day) == :fixed(trial, "Trial") }
    expect listing.court.next_date(trial, march(2), today: march(1)) is none
  })
}

test "a hearing whose date has passed can be fixed" {
  session(() => {
    var listing = Listing.new()
    bail = listing.court.add_hearing("Bail", march(-10))
    listing.court.fix(bail)
    expect listing.refusal(bail, 22) == :fixed(bail, "Bail")
  })
}

test "a hearing that moves together with a fixed one is held by it" {
  session(() => {
    var listing = Listing.new()
    listing.court.set_daily_limit(each<DailyLimit?>(none, 1, 2))
    plea = listing.court.add_hearing("Plea", march(8))
    listing.court.link(listing.trial, plea, gap: 0)
    listing.court.link(plea, listing.trial, gap: 0)
    listing.court.fix(plea)
    for day in [22, 27] {
      expect listing.refusal(listing.trial, day) == :fixed(plea, "Plea")
    }

    expect listing.court.next_date(listing.trial, march(2), today: march(1)) is none

    listing.court.fix(listing.trial)
    expect listing.refusal(listing.trial, 22) == :fixed(listing.trial, "Trial")
  })
}

test "one release is enough, and then it's as if the hearing had never been fixed" {
  session(() => {
    var listing = Listing.new()
    for _ in 0..2 { listing.court.fix(listing.trial) }
    expect listing.court.is_fixed(listing.trial)
    for _ in 0..2 {
      listing.court.release(listing.trial)
      expect not listing.court.is_fixed(listing.trial)
    }

    expect listing.court.next_date(listing.trial, march(2), today: march(1)) == march(15)
    expect listing.adjourn(listing.trial, 22) == [22, 29]
  })

  expect letters() == both_letters
}

test "a hearing that follows a fixed one can be adjourned" {
  session(() => {
    var listing = Listing.new()
    listing.court.fix(listing.trial)
    expect listing.adjourn(listing.sentencing, 22) == [22]
    expect listing.day_of(listing.trial) == 8 and listing.court.is_fixed(listing.trial)
  })

  expect letters() == ["Sentencing has moved from 2027-03-15 to 2027-03-22"]
}

test "a fixed hearing counts toward the limit, and can be joined, marked and linked" {
  session(() => {
    var listing = Listing.new()
    listing.court.set_daily_limit(1)
    mention = listing.court.add_hearing("Mention", march(29))
    listing.court.fix(mention)
    expect listing.adjourn(listing.trial, 22) == [22, 30] and listing.day_of(mention) == 29

    listing.court.join(listing.defence, mention)
    expect listing.court.mark_days(listing.defence, march(29), march(29)) == [mention]
    listing.court.link(listing.trial, mention, gap: 7)
    listing.court.link(mention, listing.sentencing, gap: 1)
  })
}

test "a notice that's owed for a fixed hearing can be sent again" {
  Post.down.add("chambers")
  session(() => {
    var listing = Listing.new()
    outcome = listing.court.adjourn(listing.trial, march(22), today: march(1))
    expect outcome is :some_unsent(_, unsent) and unsent.size == 2
    listing.court.fix(listing.trial)
    listing.court.fix(listing.sentencing)
    expect Post.send.calls.size == 2

    listing.court.set_notifier(listing.defence, notice => post_to("by hand", notice))
    for _ in 0..2 { expect listing.court.resend(today: march(2)).is_empty() }
  })

  expect letters() == both_letters
}

test "an unknown hearing can't be fixed, released or read" {
  session(() => {
    var listing = Listing.new()
    unknown = Id.from_number<Hearing>(99)
    expect listing.court.fix(unknown) fails :unknown_hearing
    expect listing.court.release(unknown) fails :unknown_hearing
    expect listing.court.is_fixed(unknown) fails :unknown_hearing
  })
}

test "an adjournment that would push a fixed hearing is refused until that's released" {
  session(() => {
    var listing = Listing.new()
    listing.court.set_daily_limit(each<DailyLimit?>(none, 2))
    listing.court.fix(listing.sentencing)
    expect listing.refusal(listing.trial, 22) == :fixed(listing.sentencing, "Sentencing")
    expect listing.refusal(listing.trial, 27) == :not_a_court_day
    expect listing.court.next_date(listing.trial, march(2), today: march(1)) == march(15)

    listing.court.release(listing.sentencing)
    expect listing.adjourn(listing.trial, 22) == [22, 29]
  })
}

test "the slack before a fixed hearing can be used up, but no more" {
  session(() => {
    var listing = Listing.new()
    listing.court.set_daily_limit(each<DailyLimit?>(none, 1))
    review = listing.court.add_hearing("Review", march(31))
    listing.court.link(listing.sentencing, review, gap: 2)
    listing.court.fix(review)
    expect listing.refusal(listing.trial, 23) == :fixed(review, "Review")

    _ = listing.court.mark_days(listing.defence, march(29), march(29))
    expect listing.refusal(listing.trial, 22) == :fixed(review, "Review")

    listing.court.clear_days(listing.defence, march(29), march(29))
    expect listing.adjourn(listing.trial, 22) == [22, 29] and listing.day_of(review) == 31
  })
}

test "a full day can push a hearing too close to a fixed one" {
  session(() => {
    var listing = Listing.new()
    listing.court.set_daily_limit(1)
    _ = listing.court.add_hearing("Mention", march(29))
    review = listing.court.add_hearing("Review", march(31))
    listing.court.link(listing.sentencing, review, gap: 2)
    listing.court.fix(review)
    expect listing.refusal(listing.trial, 22) == :fixed(review, "Review")
  })
}

test "a fixed hearing holds its place on the clerk's day, though it follows the adjourned one" {
  session(() => {
    var listing = Listing.new()
    listing.court.set_daily_limit(1)
    listing.court.fix(listing.sentencing)
    expect listing.refusal(listing.trial, 15) == :no_room(1)
  })
}

// If Review counted as leaving the 29th, the pair would fill that day and push Sentencing past it.
test "a fixed hearing holds its place while one that it follows is waiting" {
  session(() => {
    var listing = Listing.new()
    listing.court.set_daily_limit(2)
    pair = ["Bail", "Plea"].map(title => listing.court.add_hearing(title, march(15)))
    for at, id in pair {
      listing.court.link(listing.trial, id, gap: 7)
      listing.court.link(id, pair[1 - at], gap: 0)
    }

    review = listing.court.add_hearing("Review", march(29))
    listing.court.link(listing.sentencing, review, gap: 0)
    listing.court.fix(review)
    expect listing.adjourn(listing.trial, 22) == [22, 29, 30, 30]
    expect listing.day_of(listing.sentencing) == 29 and listing.day_of(review) == 29
  })
}
