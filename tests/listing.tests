// The court that the examples in this folder start from. Its days are numbered as `march` takes
// them, and each party's letters go to an address that's their name.
import ../dates { day_in_march, march, working_week }
import ../post { FakePost, Post, post_to }

import adjournment { Calendar, Court, Days, HearingId, Move, PartyId, Refusal, Unsent }
import time { Date }

with Post = FakePost {}

pub data Listing {
  court: Court,
  today: Date,
  trial: HearingId,
  sentencing: HearingId,
  defence: PartyId,
  probation: PartyId,

  // Every hearing, with the day on which it was recorded.
  first_days: List<(HearingId, Int)>,
}

// Trial is on Monday the 8th, and Sentencing follows it by a week. The Defence is a party to both,
// and Probation only to Sentencing.
pub fn Listing.new(
  calendar: Calendar = working_week(),
  notice_days: Days = 14,
  today: Date = march(1),
) -> Listing {
  var listing = Listing.unjoined(trial_day: 8, calendar, notice_days, today)

  // The later hearing is joined first, so that a list in order of joining isn't in order of date.
  listing.court.join(listing.defence, listing.sentencing)
  listing.court.join(listing.defence, listing.trial)
  listing.court.join(listing.probation, listing.sentencing)
  listing
}

// The same hearings and parties, before anyone has joined a hearing.
pub fn Listing.unjoined(
  trial_day: Int,
  calendar: Calendar = working_week(),
  notice_days: Days = 14,
  today: Date = march(1),
) -> Listing {
  var court = Court.new(calendar, notice_days)
  trial = court.add_hearing("Trial", march(trial_day))
  sentencing = court.add_hearing("Sentencing", march(trial_day + 7))
  court.link(trial, sentencing, gap: 7)
  defence = court.add_party("Defence", notice => post_to("Defence", notice))
  probation = court.add_party("Probation", notice => post_to("Probation", notice))
  first_days: List<(HearingId, Int)> = [(trial, trial_day), (sentencing, trial_day + 7)]
  Listing { court, today, trial, sentencing, defence, probation, first_days }
}

pub fn Listing.add(edit self, title: Str, day: Int) -> ignorable HearingId {
  hearing = @court.add_hearing(title, march(day))
  @first_days.push((hearing, day))
  hearing
}

// Records a hearing that follows `predecessor`.
pub fn Listing.add_after(
  edit self,
  predecessor: HearingId,
  gap: Days,
  title: Str,
  day: Int,
) -> ignorable HearingId {
  hearing = @add(title, day)
  @court.link(predecessor, hearing, gap)
  hearing
}

// Records a hearing that moves together with `other`, and so is on its day.
pub fn Listing.add_with(edit self, other: HearingId, title: Str) -> ignorable HearingId {
  hearing = @add_after(other, gap: 0, title, @day_of(other))
  @court.link(hearing, other, gap: 0)
  hearing
}

pub fn Listing.add_party(edit self, name: Str) -> PartyId {
  @court.add_party(name, notice => post_to(name, notice))
}

pub fn Listing.mark(edit self, party: PartyId, first: Int, last: Int) -> ignorable List<HearingId> {
  @court.mark_days(party, march(first), march(last))
}

pub fn Listing.day_of(self, hearing: HearingId) -> Int {
  listed = @court.hearing(hearing) else panic("no hearing is lost")
  day_in_march(listed.date)
}

// The last date that `party` was given for Trial.
pub fn Listing.known_date(self, party: PartyId) -> Date? { @court.known_date(@trial, party) }

// Returns why `party` can't join Trial as someone who was last given `day`, or none if they can.
pub fn Listing.join_refusal(edit self, party: PartyId, day: Int) -> Refusal? {
  refusal_of(() => @court.join(party, @trial, march(day)))
}

// The next day that Trial could be adjourned to.
pub fn Listing.next_day(self, start: Int) -> Int? {
  @court.next_date(@trial, march(start), @today).map(day_in_march)
}

// Adjourns a hearing as its preview said, with every notice sent. Returns each hearing that moved,
// with its new day.
pub fn Listing.adjourn(edit self, hearing: HearingId, day: Int) -> List<(Text, Int)> {
  moves = @court.preview(hearing, march(day), @today)
  expect @court.adjourn(hearing, march(day), @today) == :all_sent(moves)
  titles_and_days(@court, moves)
}

// Adjourns a hearing as its preview said, and returns the notices that couldn't be sent. There have
// to be some.
pub fn Listing.adjourn_with_unsent(
  edit self,
  hearing: HearingId,
  day: Int,
) -> ignorable List<Unsent> {
  previewed = @court.preview(hearing, march(day), @today)
  :some_unsent(moves, unsent) =
    @court.adjourn(hearing, march(day), @today) else panic("every notice was sent")
  expect moves == previewed
  unsent
}

// Returns why a hearing can't be adjourned to `day`. Nothing may have moved or been sent.
pub fn Listing.refusal(edit self, hearing: HearingId, day: Int) -> Refusal {
  refusal = adjournment_refusal(edit @court, hearing, march(day), @today)
  expect @has_moved_or_sent_nothing()
  refusal
}

// Every hearing is where it was recorded, and no notifier has so much as tried to send a letter.
pub fn Listing.has_moved_or_sent_nothing(self) -> Bool {
  @first_days.all(((hearing, day)) => @day_of(hearing) == day) and Post.send.calls.is_empty()
}

// Returns why `adjourn` is refused, which `preview` has to say too.
pub fn adjournment_refusal(
  edit court: Court,
  hearing: HearingId,
  date: Date,
  today: Date,
) -> Refusal {
  previewed = refusal_of(() => { _ = court.preview(hearing, date, today) })
  refusal = refusal_of(() => { _ = court.adjourn(hearing, date, today) })
    else panic("the adjournment wasn't refused")
  expect previewed == refusal
  refusal
}

pub fn refusal_of(call: fn() fails Refusal) -> Refusal? {
  call() catch refusal { return refusal }
  none
}

pub fn titles_and_days(court: Court, moves: [Move]) -> List<(Text, Int)> {
  moves.map(move => {
    listed = court.hearing(move.hearing) else panic("a move names a hearing")
    (listed.title, day_in_march(listed.date))
  })
}

// Each letter that has gone out, with its day and its address.
pub fn letters() -> List<Text> {
  Post.sent.map(((address, notice)) => "{notice.issued_on} {address}: {notice}")
}
