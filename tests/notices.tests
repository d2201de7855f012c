// Each party gets one notice of each move, and one that couldn't be sent stays owed.
import ../dates { march, working_week }
import ../post { FakePost, Post, panic_reason, post_to }
import ./listing { Listing, letters }

import adjournment { Undelivered, session }
import sim
import tasks

with Post = FakePost {}

// Today is the 8th, so the 22nd leaves just enough notice. The 29th is a holiday, so Sentencing
// goes to the 30th whether Trial goes to the 22nd or the 23rd.
fn with_a_holiday() -> Listing {
  Listing.new(working_week(holidays: [march(29)]), today: march(8))
}

test "each party gets one notice for each of their hearings that moved" {
  session(() => {
    var listing = with_a_holiday()
    listing.court.join(listing.defence, listing.trial)
    expect listing.adjourn(listing.trial, 22) == [("Trial", 22), ("Sentencing", 30)]
  })

  expect letters() == [
    "2027-03-08 Defence: Trial has moved from 2027-03-08 to 2027-03-22",
    "2027-03-08 Defence: Sentencing has moved from 2027-03-15 to 2027-03-30",
    "2027-03-08 Probation: Sentencing has moved from 2027-03-15 to 2027-03-30",
  ]
}

test "a notifier that fails is reported, and doesn't stop the others" {
  Post.down.add("Defence")
  session(() => {
    var listing = with_a_holiday()
    unsent = listing.adjourn_with_unsent(listing.trial, 22)
    expect unsent.map(it => it.notice.title) == ["Trial", "Sentencing"]
    expect unsent.all(it => it.obstacle == :undelivered("Defence is down"))
    expect listing.day_of(listing.trial) == 22 and listing.day_of(listing.sentencing) == 30
  })

  expect letters() == ["2027-03-08 Probation: Sentencing has moved from 2027-03-15 to 2027-03-30"]
}

test "a notifier that panics is reported, and doesn't stop the others" {
  sim.allow_panics(2)
  session(() => {
    var listing = with_a_holiday()

    // It takes for granted that every party has a surname.
    listing.court.set_notifier(listing.defence, notice => {
      post_to(notice.party_name.words().list()[1], notice)
    })

    unsent = listing.adjourn_with_unsent(listing.trial, 22)
    expect unsent.map(it => it.notice.title) == ["Trial", "Sentencing"]
    expect unsent.all(it => it.obstacle == :undelivered(panic_reason))
    expect listing.day_of(listing.trial) == 22 and listing.day_of(listing.sentencing) == 30
  })

  expect letters() == ["2027-03-08 Probation: Sentencing has moved from 2027-03-15 to 2027-03-30"]
}

test "no notice is lost or repeated if the caller is canceled while a notifier waits" {
  session(() => {
    var listing = with_a_holiday()
    listing.court.set_notifier(listing.defence, notice => {
      if tasks.sleep(10s) is not :woke { fail Undelivered { reason: "it was canceled" } }
      post_to("Defence", notice)
    })

    unsent = tasks.cancel_when(
      () => listing.adjourn_with_unsent(listing.trial, 22),
      () => { _ = tasks.sleep(1s) },
    )

    expect unsent.map(it => it.notice.title) == ["Trial", "Sentencing"]
    expect letters() == ["2027-03-08 Probation: Sentencing has moved from 2027-03-15 to 2027-03-30"]
    expect listing.court.resend(today: march(8)).is_empty()
  })

  expect letters() == [
    "2027-03-08 Probation: Sentencing has moved from 2027-03-15 to 2027-03-30",
    "2027-03-08 Defence: Trial has moved from 2027-03-08 to 2027-03-22",
    "2027-03-08 Defence: Sentencing has moved from 2027-03-15 to 2027-03-30",
  ]
}

// Adjourns Trial to the 22nd while the Defence can't be reached, and then mends the post.
fn with_defence_untold() -> Listing {
  var listing = with_a_holiday()
  Post.down.add("Defence")
  listing.adjourn_with_unsent(listing.trial, 22)
  Post.down.clear()
  Post.sent.clear()
  listing
}

test "a resend reaches only those who weren't told, and only once" {
  session(() => {
    var listing = with_defence_untold()
    listing.court.join(listing.defence, listing.trial)
    for _ in 0..2 { expect listing.court.resend(today: march(8)).is_empty() }
  })

  expect letters() == [
    "2027-03-08 Defence: Trial has moved from 2027-03-08 to 2027-03-22",
    "2027-03-08 Defence: Sentencing has moved from 2027-03-15 to 2027-03-30",
  ]
}

test "a resend begins with the soonest hearing, whichever was recorded first" {
  session(() => {
    var listing = with_defence_untold()
    bail = listing.add("Bail", 2)
    listing.court.join(listing.defence, bail)
    Post.down.add("Defence")
    listing.adjourn_with_unsent(bail, 23)

    unsent = listing.court.resend(today: march(8))
    expect unsent.map(it => it.notice.title) == ["Trial", "Bail", "Sentencing"]
    Post.down.clear()
    expect listing.court.resend(today: march(8)).is_empty()
  })

  expect Post.sent.map(((_, notice)) => notice.title) == ["Trial", "Bail", "Sentencing"]
}

test "a notice that's too late is held back until the hearing is adjourned again" {
  session(() => {
    var listing = with_defence_untold()
    unsent = listing.court.resend(today: march(9))
    expect unsent.map(it => (it.notice.hearing, it.obstacle)) == [(listing.trial, :too_late)]
    expect "{unsent[0]}"
      == "Defence hasn't been told that Trial has moved from 2027-03-08 to 2027-03-22: "
        + "it's too late to give the statutory notice"
    expect listing.court.adjourn(listing.trial, march(23), today: march(9)) is :all_sent(_)
    expect listing.court.resend(today: march(9)).is_empty()
  })

  // The Defence never heard of the 22nd, so its notice doesn't mention that date.
  expect letters() == [
    "2027-03-09 Defence: Sentencing has moved from 2027-03-15 to 2027-03-30",
    "2027-03-09 Defence: Trial has moved from 2027-03-08 to 2027-03-23",
  ]
}

test "owed notices go through a new notifier" {
  session(() => {
    var listing = with_defence_untold()
    listing.court.set_notifier(listing.defence, notice => post_to("by hand", notice))
    expect listing.court.resend(today: march(8)).is_empty()
  })

  expect Post.sent.map(((address, _)) => address) == ["by hand", "by hand"]
}

test "a party who joins after a move isn't told of it, even if others are still owed it" {
  session(() => {
    var listing = with_defence_untold()
    witness = listing.add_party("Witness")
    listing.court.join(witness, listing.trial)
    expect listing.court.resend(today: march(8)).is_empty()
    expect Post.sent.map(((address, _)) => address) == ["Defence", "Defence"]

    Post.sent.clear()
    expect listing.adjourn(listing.trial, 23) == [("Trial", 23)]
  })

  expect letters() == [
    "2027-03-08 Defence: Trial has moved from 2027-03-22 to 2027-03-23",
    "2027-03-08 Witness: Trial has moved from 2027-03-22 to 2027-03-23",
  ]
}
