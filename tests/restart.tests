// A listing system that restarts while a notice is owed.
import ../dates { march }
import ../post { FakePost, Post, post_to }

import adjournment { Calendar, Court, HearingId, PartyId, session }

with Post = FakePost {}

type Listing { court: Court, trial: HearingId, crown: PartyId, defence: PartyId }

// The court sits Monday to Friday and gives 14 days of notice. Nobody has joined the trial yet.
fn Listing.with_trial_on(day: Int) -> Listing {
  calendar = Calendar.new([:monday, :tuesday, :wednesday, :thursday, :friday], holidays: [])
  var court = Court.new(calendar, notice_days: 14)
  trial = court.add_hearing("Trial", march(day))
  crown = court.add_party("Crown", notice => post_to("Crown", notice))
  defence = court.add_party("Defence", notice => post_to("Defence", notice))
  Listing { court, trial, crown, defence }
}

// The trial was adjourned from the 8th to the 22nd, and only the Crown was told.
fn Listing.rebuilt() -> Listing {
  var listing = Listing.with_trial_on(22)
  listing.court.join(listing.crown, listing.trial)
  listing.court.join(listing.defence, listing.trial)
  listing
}

fn letters() -> List<Text> {
  Post.sent.map(((address, notice)) => "{notice.issued_on} {address}: {notice}")
}

test "a notice that was owed before a restart is sent after it, once" {
  session(() => {
    var listing = Listing.rebuilt()
    expect letters().is_empty()
    for _ in 0..2 {
      expect listing.court.resend(today: march(2)).is_empty()
      expect letters() == ["2027-03-02 Defence: Trial has moved from 2027-03-08 to 2027-03-22"]
    }
  })
}

test "an adjournment after a restart tells each party from the date that they were given" {
  session(() => {
    var listing = Listing.rebuilt()
    expect listing.court.adjourn(listing.trial, march(29), today: march(9)) is :all_sent(_)
    expect listing.court.resend(today: march(9)).is_empty()
  })

  expect letters() == [
    "2027-03-09 Crown: Trial has moved from 2027-03-22 to 2027-03-29",
    "2027-03-09 Defence: Trial has moved from 2027-03-08 to 2027-03-29",
  ]
}
