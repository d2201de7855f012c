// Hearings are only moved to days that their parties can attend, and that have room.
import ../dates { last_date, march }
import ../post { FakePost, Post, post_to }

import adjournment {
  Calendar, Court, DailyLimit, Hearing, HearingId, Move, Party, PartyId, Refusal, Span, session,
}
import idmap { Id }
import time

with Post = FakePost {}

type Listing {
  court: Court,
  trial: HearingId,
  sentencing: HearingId,
  defence: PartyId,
  probation: PartyId,
}

fn working_week() -> Calendar {
  Calendar.new([:monday, :tuesday, :wednesday, :thursday, :friday], holidays: [])
}

// Trial is on Monday the 8th, and Sentencing follows it by a week. The Defence is a party to both,
// and Probation only to Sentencing.
fn Listing.new(calendar: Calendar = working_week()) -> Listing {
  var court = Court.new(calendar, notice_days: 14)
  trial = court.add_hearing("Trial", march(8))
  sentencing = court.add_hearing("Sentencing", march(15))
  court.link(trial, sentencing, gap: 7)

  defence = court.add_party("Defence", notice => post_to("Defence", notice))
  probation = court.add_party("Probation", notice => post_to("Probation", notice))
  court.join(defence, sentencing)
  court.join(defence, trial)
  court.join(probation, sentencing)
  Listing { court, trial, sentencing, defence, probation }
}

fn Listing.mark(edit self, party: PartyId, first: Int, last: Int) -> ignorable List<HearingId> {
  @court.mark_days(party, march(first), march(last))
}

// Records a hearing that follows `predecessor`.
fn Listing.add_after(
  edit self,
  predecessor: HearingId,
  gap: Size,
  title: Str,
  day: Int,
) -> ignorable HearingId {
  hearing = @court.add_hearing(title, march(day))
  @court.link(predecessor, hearing, gap)
  hearing
}

// Adjourns Trial as its preview said, and returns each hearing that moved with its new day.
fn Listing.adjourn_trial(edit self, day: Int) -> List<(Text, Int)> {
  moves = @court.preview(@trial, march(day), today: march(1))
  expect @court.adjourn(@trial, march(day), today: march(1)) == :all_sent(moves)
  titles_and_days(@court, moves)
}

fn titles_and_days(court: Court, moves: [Move]) -> List<(Text, Int)> {
  moves.map(move => {
    listed = court.hearing(move.hearing) else panic("a move names a hearing")
    (listed.title, time.days_between(march(0), listed.date))
  })
}

fn Listing.has_moved_or_sent_nothing(self) -> Bool {
  @court.hearing(@trial)?.date == march(8)
    and @court.hearing(@sentencing)?.date == march(15)
    and Post.send.calls.is_empty()
}

// Returns why Trial can't be adjourned to `day`, which its preview has to say too.
fn Listing.refusal(edit self, day: Int) -> Refusal {
  _ = @court.adjourn(@trial, march(day), today: march(1)) catch refusal {
    expect @court.preview(@trial, march(day), today: march(1)) fails previewed
      and previewed == refusal
    return refusal
  }

  panic("the adjournment wasn't refused")
}

fn Listing.next_day(self, start: Int) -> Int? {
  @court.next_date(@trial, march(start), today: march(1))
    .map(date => time.days_between(march(0), date))
}

fn span(first: Int, last: Int) -> Span { Span { first: march(first), last: march(last) } }

test "marking returns the hearings in the span, and a hearing whose gap holds stays in it" {
  session(() => {
    var listing = Listing.new()
    expect listing.mark(listing.defence, 8, 15) == [listing.trial, listing.sentencing]
    expect listing.mark(listing.defence, 9, 14).is_empty()
    expect listing.has_moved_or_sent_nothing()
    expect listing.mark(listing.defence, 15, 8) fails :ends_before_start

    review = listing.add_after(listing.sentencing, gap: 7, "Review", 36)
    listing.court.join(listing.probation, review)
    expect listing.mark(listing.probation, 36, 36) == [review]
    expect listing.adjourn_trial(22) == [("Trial", 22), ("Sentencing", 29)]
    expect listing.court.hearing(review)?.date == march(36)
  })
}

test "spans that overlap are read as one, and any part of them can be cleared" {
  session(() => {
    var listing = Listing.new()
    listing.mark(listing.defence, 22, 24)
    listing.mark(listing.defence, 24, 27)
    expect listing.court.marked_days(listing.defence) == [span(22, 27)]
    for party in [listing.defence, listing.probation] {
      listing.court.clear_days(party, march(24), march(24))
    }

    expect listing.court.marked_days(listing.defence) == [span(22, 23), span(25, 27)]
    expect listing.court.marked_days(listing.probation).is_empty()
    expect listing.has_moved_or_sent_nothing()
  })
}

test "an unknown party is refused, and then a span that ends before it starts" {
  session(() => {
    var listing = Listing.new()
    unknown = Id.from_number<Party>(99)
    expect listing.court.mark_days(unknown, march(9), march(8)) fails :unknown_party
    expect listing.court.clear_days(unknown, march(9), march(8)) fails :unknown_party
    expect listing.court.marked_days(unknown) fails :unknown_party
    expect listing.court.clear_days(listing.defence, march(9), march(8)) fails :ends_before_start
  })
}

test "a dependent hearing passes over the days that any of its parties can't attend" {
  session(() => {
    var listing = Listing.new()
    listing.mark(listing.probation, 29, 30)
    listing.mark(listing.defence, 31, 32)
    expect listing.adjourn_trial(22) == [("Trial", 22), ("Sentencing", 33)]
  })

  expect Post.sent.map(((address, notice)) => "{address}: {notice}") == [
    "Defence: Trial has moved from 2027-03-08 to 2027-03-22",
    "Defence: Sentencing has moved from 2027-03-15 to 2027-04-02",
    "Probation: Sentencing has moved from 2027-03-15 to 2027-04-02",
  ]
}

test "the clerk's date is refused while a party can't attend, after the other checks" {
  session(() => {
    var listing = Listing.new()
    listing.mark(listing.defence, 22, 24)
    listing.mark(listing.defence, 24, 27)
    expect listing.refusal(22) == :cannot_attend(listing.defence, "Defence")
    expect listing.refusal(27) == :not_a_court_day
    expect listing.next_day(2) == 15 and listing.next_day(22) == 29
    expect listing.has_moved_or_sent_nothing()

    listing.court.clear_days(listing.defence, march(24), march(24))
    expect listing.next_day(22) == 24
    expect listing.adjourn_trial(24) == [("Trial", 24), ("Sentencing", 31)]
  })
}

test "an adjournment is refused if a dependent hearing's last court day is marked" {
  session(() => {
    sitting_dates = [march(8), march(15), march(22), march(29)]
    var listing = Listing.new(Calendar.new([], holidays: [], sitting_dates))
    listing.mark(listing.probation, 29, 29)
    expect listing.next_day(16) == 22
    expect listing.refusal(22) == :no_court_day(Hearing { title: "Sentencing", date: march(15) })
    expect listing.has_moved_or_sent_nothing()
  })
}

test "the clerk's date has to suit a whole circle, but not a hearing that only follows it" {
  session(() => {
    var listing = Listing.new()
    second = listing.add_after(listing.trial, gap: 0, "Second trial", 8)
    third = listing.add_after(second, gap: 0, "Third trial", 8)
    listing.court.join(listing.probation, second)
    listing.mark(listing.probation, 22, 22)
    expect listing.court.preview(listing.trial, march(22), today: march(1)).map(it => it.new_date)
      == [march(22), march(23), march(23), march(29)]

    listing.court.link(third, listing.trial, gap: 0)
    expect listing.refusal(22) == :cannot_attend(listing.probation, "Probation")
  })
}

test "the clerk's date needs room, which a hearing that leaves it makes" {
  session(() => {
    var listing = Listing.new()
    expect listing.court.daily_limit is none
    listing.court.set_daily_limit(1)
    mention = listing.court.add_hearing("Mention", march(22))
    expect listing.court.daily_limit == 1 and listing.refusal(22) == :no_room(1)

    listing.mark(listing.defence, 22, 22)
    expect listing.refusal(22) == :cannot_attend(listing.defence, "Defence")
    expect listing.has_moved_or_sent_nothing()
    listing.court.clear_days(listing.defence, march(22), march(22))
    expect listing.adjourn_trial(15) == [("Trial", 15), ("Sentencing", 23)]
    expect listing.court.hearing(mention)?.date == march(22)

    listing.court.set_daily_limit(none)
    expect listing.court.daily_limit is none
    expect listing.adjourn_trial(22) == [("Trial", 22), ("Sentencing", 29)]
  })
}

test "places go by old date and then by title, whatever the order of recording" {
  hearings: List<(Text, Int)> = [
    ("Trial", 8),
    ("Sentencing", 15),
    ("Mention", 29),
    ("Costs", 15),
    ("Appeal", 16),
    ("Review", 22),
  ]

  recorded = each(hearings, hearings.reversed())
  session(() => {
    var court = Court.new(working_week(), notice_days: 14), ids = Map<Text, HearingId>()
    court.set_daily_limit(2)
    for (title, day) in recorded { ids[title] = court.add_hearing(title, march(day)) }
    for title in ["Sentencing", "Costs", "Appeal"] { court.link(ids["Trial"], ids[title], gap: 7) }
    court.link(ids["Sentencing"], ids["Review"], gap: 7)

    :all_sent(moves) =
      court.adjourn(ids["Trial"], march(22), today: march(1)) else panic("nobody is owed a notice")
    expect titles_and_days(court, moves)
      == [("Trial", 22), ("Costs", 29), ("Sentencing", 30), ("Appeal", 30), ("Review", 37)]
  })
}

test "of two hearings with the same title and date, the one recorded first goes first" {
  session(() => {
    var listing = Listing.new()
    listing.court.set_daily_limit(1)
    first = listing.court.add_hearing("Costs", march(15))
    second = listing.add_after(listing.trial, gap: 7, "Costs", 15)
    listing.court.link(listing.trial, first, gap: 7)
    expect listing.court.preview(listing.trial, march(22), today: march(1)).map(it => it.hearing)
      == [listing.trial, first, second, listing.sentencing]
  })
}

test "no hearing goes ahead of one that it follows" {
  session(() => {
    var listing = Listing.new()
    listing.court.set_daily_limit(1)
    listing.add_after(listing.sentencing, gap: 0, "Appeal", 15)
    listing.add_after(listing.trial, gap: 7, "Costs", 15)
    expect listing.adjourn_trial(22)
      == [("Trial", 22), ("Costs", 29), ("Sentencing", 30), ("Appeal", 31)]
  })
}

test "hearings that move together need a day that suits them all, with room for them all" {
  session(() => {
    var listing = Listing.new()
    listing.court.set_daily_limit(2)
    _ = listing.court.add_hearing("Mention", march(22))
    second = listing.add_after(listing.trial, gap: 0, "Second trial", 8)
    listing.court.link(second, listing.trial, gap: 0)
    interpreter = listing.court.add_party("Interpreter", notice => post_to("Interpreter", notice))
    listing.court.join(interpreter, second)
    listing.mark(interpreter, 23, 23)
    expect listing.refusal(22) == :no_room(2)
    expect listing.refusal(23) == :cannot_attend(interpreter, "Interpreter")
    listing.court.set_daily_limit(1)
    expect listing.next_day(22) is none
    listing.court.set_daily_limit(2)
    expect listing.next_day(22) == 24
    expect listing.adjourn_trial(24) == [("Second trial", 24), ("Trial", 24), ("Sentencing", 31)]
  })
}

test "dependent hearings that move together wait for room, and are refused if no day could have it" {
  session(() => {
    var listing = Listing.new()
    costs = listing.add_after(listing.sentencing, gap: 0, "Costs", 15)
    listing.court.link(costs, listing.sentencing, gap: 0)
    listing.add_after(listing.trial, gap: 7, "Review", 16)
    _ = listing.court.add_hearing("Mention", march(29))
    listing.court.set_daily_limit(1)
    expect listing.refusal(22)
      == :no_day_within_limit(Hearing { title: "Costs", date: march(15) }, 1)

    listing.court.set_daily_limit(2)
    expect listing.adjourn_trial(22)
      == [("Trial", 22), ("Review", 29), ("Costs", 30), ("Sentencing", 30)]
  })
}

test "a hearing only comes to a day if there's room for one that it would keep there" {
  has_room_for_both = each(true, false)
  session(() => {
    var listing = Listing.new()
    listing.court.set_daily_limit(1)
    listing.add_after(listing.trial, gap: 0, "Mention", 23)
    expect listing.refusal(23) == :no_room(1)

    listing.add_after(listing.sentencing, gap: 0, "Costs", 29)
    if has_room_for_both {
      listing.court.set_daily_limit(2)
      expect listing.adjourn_trial(22) == [("Trial", 22), ("Sentencing", 29)]
    } else {
      expect listing.adjourn_trial(22) == [("Trial", 22), ("Sentencing", 30), ("Costs", 31)]
    }
  })
}

test "an unknown hearing's next date is refused, and there's none once the dates run out" {
  session(() => {
    var listing = Listing.new()
    expect listing.court.next_date(
      Id.from_number<Hearing>(99),
      march(2),
      today: march(1),
    ) fails :unknown_hearing
    expect listing.court.next_date(listing.trial, last_date, today: march(1)) == last_date
    expect listing.court.next_date(listing.trial, march(2), today: last_date) is none
    _ = listing.court.mark_days(listing.defence, march(1), last_date)
    expect listing.next_day(2) is none
  })
}

test "marking returns one day's hearings in the order that the party joined them" {
  session(() => {
    var listing = Listing.new()
    costs = listing.court.add_hearing("Costs", march(15))
    listing.court.join(listing.defence, costs)
    expect listing.mark(listing.defence, 15, 15) == [listing.sentencing, costs]
  })
}

test "a limit is at least 1, and can be any number above that" {
  expect DailyLimit.of(0) is none
  session(() => {
    var listing = Listing.new()
    listing.court.set_daily_limit(Int.max_value())
    expect listing.adjourn_trial(22) == [("Trial", 22), ("Sentencing", 29)]
  })
}
