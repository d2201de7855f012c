// A listing system that restarts while a notice is owed.
import ../dates { march }
import ../post { FakePost, Post, post_to }

import adjournment { Calendar, Court, Hearing, HearingId, Party, PartyId, Refusal, session }
import idmap { Id }
import time { Date }

with Post = FakePost {}

type Listing { court: Court, trial: HearingId, crown: PartyId, defence: PartyId }

// The court sits Monday to Friday and gives 14 days of notice. Nobody has joined the trial yet.
fn Listing.with_trial_on(day: Int) -> Listing {
  calendar = Calendar.new([:monday, :tuesday, :wednesday, :thursday, :friday], holidays: [])
  var court = Court.new(calendar, notice_days: 14)
  trial = court.add_hearing("Trial", march(day))
  crown = court.add_party("Crown", notice => post_to("Crown", notice))
  defence = court.add_party("Defence", notice => post_to("Defence", notice))
  Listing { court, trial, crown, defence }
}

// The trial was adjourned from the 8th to the 22nd, and only the Crown was told.
fn Listing.rebuilt() -> Listing {
  var listing = Listing.with_trial_on(22)
  listing.court.join(listing.crown, listing.trial, known_date: march(22))
  listing.court.join(listing.defence, listing.trial, known_date: march(8))
  listing
}

fn Listing.known_date(self, party: PartyId) -> Date? { @court.known_date(@trial, party) }

fn Listing.join_refusal(edit self, party: PartyId, day: Int) -> Refusal? {
  @court.join(party, @trial, march(day)) catch refusal { return refusal }
  none
}

fn letters() -> List<Text> {
  Post.sent.map(((address, notice)) => "{notice.issued_on} {address}: {notice}")
}

const owed_letter = "2027-03-02 Defence: Trial has moved from 2027-03-08 to 2027-03-22"

test "the last date that each party was given can be read" {
  Post.down.add("Defence")
  session(() => {
    var listing = Listing.with_trial_on(8)
    probation = listing.court.add_party("Probation", notice => post_to("Probation", notice))
    for party in [listing.crown, listing.defence] { listing.court.join(party, listing.trial) }
    _ = listing.court.adjourn(listing.trial, march(22), today: march(1))

    expect listing.known_date(listing.crown) == march(22)
    expect listing.known_date(listing.defence) == march(8)
    expect listing.known_date(probation) is none
    expect listing.known_date(Id.from_number<Party>(99)) is none
    expect listing.court.known_date(Id.from_number<Hearing>(99), listing.crown) is none
  })

  expect Post.send.calls.size == 2
}

test "a notice that was owed before a restart is sent after it, once" {
  session(() => {
    var listing = Listing.rebuilt()
    expect letters().is_empty()
    for _ in 0..2 {
      expect listing.court.resend(today: march(2)).is_empty()
      expect letters() == [owed_letter] and listing.known_date(listing.defence) == march(22)
    }
  })
}

test "after a restart, a notice is sent with exactly the statutory days to go" {
  session(() => {
    var listing = Listing.rebuilt()
    expect listing.court.resend(today: march(8)).is_empty()
  })

  expect letters() == ["2027-03-08 Defence: Trial has moved from 2027-03-08 to 2027-03-22"]
}

test "after a restart, a notice that's a day too late is reported and stays owed" {
  session(() => {
    var listing = Listing.rebuilt()
    unsent = listing.court.resend(today: march(9))
    expect unsent.map(it => (it.notice.party, it.notice.old_date, it.notice.new_date, it.obstacle))
      == [(listing.defence, march(8), march(22), :too_late)]
    expect letters().is_empty() and listing.known_date(listing.defence) == march(8)
  })
}

test "an adjournment after a restart tells each party from the date that they were given" {
  session(() => {
    var listing = Listing.rebuilt()
    expect listing.court.adjourn(listing.trial, march(29), today: march(9)) is :all_sent(_)
    expect listing.court.resend(today: march(9)).is_empty()
  })

  expect letters() == [
    "2027-03-09 Crown: Trial has moved from 2027-03-22 to 2027-03-29",
    "2027-03-09 Defence: Trial has moved from 2027-03-08 to 2027-03-29",
  ]
}

test "a party can't join with a date after the hearing's" {
  session(() => {
    var listing = Listing.rebuilt()
    probation = listing.court.add_party("Probation", notice => post_to("Probation", notice))
    expect listing.join_refusal(probation, 23) == Refusal.after_hearing(march(22))
    expect listing.known_date(probation) is none
    _ = listing.court.adjourn(listing.trial, march(29), today: march(2))
  })

  expect Post.sent.map(((address, _)) => address) == ["Crown", "Defence"]
}

test "joining again can't change the date that a party was given" {
  session(() => {
    var listing = Listing.rebuilt()
    expect listing.join_refusal(listing.defence, 22) == Refusal.not_as_given(march(8))
    expect listing.join_refusal(listing.crown, 8) == Refusal.not_as_given(march(22))
    expect listing.join_refusal(listing.defence, 23) == Refusal.after_hearing(march(22))
    listing.court.join(listing.defence, listing.trial, march(8))
    listing.court.join(listing.defence, listing.trial)
    expect listing.court.resend(today: march(2)).is_empty()
  })

  expect letters() == [owed_letter]
}

test "an unknown id is refused before a wrong date" {
  session(() => {
    var listing = Listing.rebuilt()
    expect listing.court.join(
      Id.from_number<Party>(99),
      listing.trial,
      march(23),
    ) fails :unknown_party
    expect listing.court.join(
      listing.crown,
      Id.from_number<Hearing>(99),
      march(23),
    ) fails :unknown_hearing
  })
}

test "adjourning another hearing leaves a notice from before the restart for resend" {
  session(() => {
    var listing = Listing.rebuilt()
    mention = listing.court.add_hearing("Mention", march(10))
    listing.court.join(listing.crown, mention)
    expect listing.court.adjourn(mention, march(17), today: march(2)) is :all_sent(_)
    expect letters() == ["2027-03-02 Crown: Mention has moved from 2027-03-10 to 2027-03-17"]
    expect listing.court.resend(today: march(2)).is_empty()
    expect letters()[1..] == [owed_letter]
  })
}
