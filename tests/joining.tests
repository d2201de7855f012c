// A party joins with the last date that they were given, so that a restart loses no notice.
import ../dates { march }
import ../post { FakePost, Post }
import ./listing { Listing, letters }

import adjournment { Hearing, Party, Refusal, session }
import idmap { Id }

with Post = FakePost {}

// Trial was adjourned from the 8th to the 22nd before a restart, and only Probation was told.
fn rebuilt() -> Listing {
  var listing = Listing.unjoined(trial_day: 22)
  listing.court.join(listing.probation, listing.trial, known_date: march(22))
  listing.court.join(listing.defence, listing.trial, known_date: march(8))
  listing
}

const owed_letter = "2027-03-02 Defence: Trial has moved from 2027-03-08 to 2027-03-22"

test "the last date that each party was given can be read" {
  Post.down.add("Defence")
  session(() => {
    var listing = Listing.unjoined(trial_day: 8)
    witness = listing.add_party("Witness")
    for party in [listing.probation, listing.defence] { listing.court.join(party, listing.trial) }
    listing.adjourn_with_unsent(listing.trial, 22)

    expect listing.known_date(listing.probation) == march(22)
    expect listing.known_date(listing.defence) == march(8)
    expect listing.known_date(witness) is none
    expect listing.known_date(Id.from_number<Party>(99)) is none
    expect listing.court.known_date(Id.from_number<Hearing>(99), listing.probation) is none
  })

  expect Post.send.calls.size == 2
}

test "a notice that was owed before a restart is sent after it, once" {
  session(() => {
    var listing = rebuilt()
    expect letters().is_empty()
    for _ in 0..2 {
      expect listing.court.resend(today: march(2)).is_empty()
      expect letters() == [owed_letter] and listing.known_date(listing.defence) == march(22)
    }
  })
}

test "after a restart, a notice is sent with exactly the statutory days to go" {
  session(() => {
    var listing = rebuilt()
    expect listing.court.resend(today: march(8)).is_empty()
  })

  expect letters() == ["2027-03-08 Defence: Trial has moved from 2027-03-08 to 2027-03-22"]
}

test "after a restart, a notice that's a day too late is reported and stays owed" {
  session(() => {
    var listing = rebuilt()
    unsent = listing.court.resend(today: march(9))
    expect unsent.map(it => (it.notice.party, it.notice.old_date, it.notice.new_date, it.obstacle))
      == [(listing.defence, march(8), march(22), :too_late)]
    expect letters().is_empty() and listing.known_date(listing.defence) == march(8)
  })
}

test "an adjournment after a restart tells each party from the date that they were given" {
  session(() => {
    var listing = rebuilt()
    expect listing.court.adjourn(listing.trial, march(29), today: march(9)) is :all_sent(_)
    expect listing.court.resend(today: march(9)).is_empty()
  })

  expect letters() == [
    "2027-03-09 Probation: Trial has moved from 2027-03-22 to 2027-03-29",
    "2027-03-09 Defence: Trial has moved from 2027-03-08 to 2027-03-29",
  ]
}

test "a party can't join with a date after the hearing's" {
  session(() => {
    var listing = rebuilt()
    witness = listing.add_party("Witness")
    expect listing.join_refusal(witness, 23) == Refusal.after_hearing(march(22))
    expect listing.known_date(witness) is none
    _ = listing.court.adjourn(listing.trial, march(29), today: march(2))
  })

  expect Post.sent.map(((address, _)) => address) == ["Probation", "Defence"]
}

test "joining again can't change the date that a party was given" {
  session(() => {
    var listing = rebuilt()
    expect listing.join_refusal(listing.defence, 22) == Refusal.not_as_given(march(8))
    expect listing.join_refusal(listing.probation, 8) == Refusal.not_as_given(march(22))
    expect listing.join_refusal(listing.defence, 23) == Refusal.after_hearing(march(22))
    listing.court.join(listing.defence, listing.trial, march(8))
    listing.court.join(listing.defence, listing.trial)
    expect listing.court.resend(today: march(2)).is_empty()
  })

  expect letters() == [owed_letter]
}

test "adjourning another hearing leaves a notice from before the restart for resend" {
  session(() => {
    var listing = rebuilt()
    mention = listing.add("Mention", 10)
    listing.court.join(listing.probation, mention)
    expect listing.court.adjourn(mention, march(17), today: march(2)) is :all_sent(_)
    expect letters() == ["2027-03-02 Probation: Mention has moved from 2027-03-10 to 2027-03-17"]
    expect listing.court.resend(today: march(2)).is_empty()
    expect letters()[1..] == [owed_letter]
  })
}
