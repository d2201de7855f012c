// Hearings are only moved to days that their parties can attend, and that have room.
import ../dates { march }
import ../post { FakePost, Post, post_to }

import adjournment { Calendar, Court, HearingId, Party, PartyId, Span, session }
import idmap { Id }
import time

with Post = FakePost {}

type Listing {
  court: Court,
  trial: HearingId,
  sentencing: HearingId,
  defence: PartyId,
  probation: PartyId,
}

fn working_week() -> Calendar {
  Calendar.new([:monday, :tuesday, :wednesday, :thursday, :friday], holidays: [])
}

// Trial is on Monday the 8th, and Sentencing follows it by a week. The Defence is a party to both,
// and Probation only to Sentencing.
fn Listing.new(calendar: Calendar = working_week()) -> Listing {
  var court = Court.new(calendar, notice_days: 14)
  trial = court.add_hearing("Trial", march(8))
  sentencing = court.add_hearing("Sentencing", march(15))
  court.link(trial, sentencing, gap: 7)

  defence = court.add_party("Defence", notice => post_to("Defence", notice))
  probation = court.add_party("Probation", notice => post_to("Probation", notice))
  court.join(defence, sentencing)
  court.join(defence, trial)
  court.join(probation, sentencing)
  Listing { court, trial, sentencing, defence, probation }
}

fn Listing.mark(edit self, party: PartyId, first: Int, last: Int) -> ignorable List<HearingId> {
  @court.mark_days(party, march(first), march(last))
}

// Records a hearing that follows `predecessor`.
fn Listing.add_after(
  edit self,
  predecessor: HearingId,
  gap: Size,
  title: Str,
  day: Int,
) -> ignorable HearingId {
  hearing = @court.add_hearing(title, march(day))
  @court.link(predecessor, hearing, gap)
  hearing
}

// Adjourns Trial as its preview said, and returns each hearing that moved with its new day.
fn Listing.adjourn_trial(edit self, day: Int) -> List<(Text, Int)> {
  moves = @court.preview(@trial, march(day), today: march(1))
  expect @court.adjourn(@trial, march(day), today: march(1)) == :all_sent(moves)
  moves.map(move => {
    listed = @court.hearing(move.hearing) else panic("a move names a hearing")
    (listed.title, time.days_between(march(0), listed.date))
  })
}

fn Listing.has_moved_or_sent_nothing(self) -> Bool {
  @court.hearing(@trial)?.date == march(8)
    and @court.hearing(@sentencing)?.date == march(15)
    and Post.send.calls.is_empty()
}

fn span(first: Int, last: Int) -> Span { Span { first: march(first), last: march(last) } }

test "marking returns the hearings in the span, and a hearing whose gap holds stays in it" {
  session(() => {
    var listing = Listing.new()
    expect listing.mark(listing.defence, 8, 15) == [listing.trial, listing.sentencing]
    expect listing.mark(listing.defence, 9, 14).is_empty()
    expect listing.has_moved_or_sent_nothing()
    expect listing.mark(listing.defence, 15, 8) fails :ends_before_start

    review = listing.add_after(listing.sentencing, gap: 7, "Review", 36)
    listing.court.join(listing.probation, review)
    expect listing.mark(listing.probation, 36, 36) == [review]
    expect listing.adjourn_trial(22) == [("Trial", 22), ("Sentencing", 29)]
    expect listing.court.hearing(review)?.date == march(36)
  })
}

test "spans that overlap are read as one, and any part of them can be cleared" {
  session(() => {
    var listing = Listing.new()
    listing.mark(listing.defence, 22, 24)
    listing.mark(listing.defence, 24, 27)
    expect listing.court.marked_days(listing.defence) == [span(22, 27)]
    for party in [listing.defence, listing.probation] {
      listing.court.clear_days(party, march(24), march(24))
    }

    expect listing.court.marked_days(listing.defence) == [span(22, 23), span(25, 27)]
    expect listing.court.marked_days(listing.probation).is_empty()
    expect listing.has_moved_or_sent_nothing()
  })
}

test "an unknown party is refused, and then a span that ends before it starts" {
  session(() => {
    var listing = Listing.new()
    unknown = Id.from_number<Party>(99)
    expect listing.court.mark_days(unknown, march(9), march(8)) fails :unknown_party
    expect listing.court.clear_days(unknown, march(9), march(8)) fails :unknown_party
    expect listing.court.marked_days(unknown) fails :unknown_party
    expect listing.court.clear_days(listing.defence, march(9), march(8)) fails :ends_before_start
  })
}
