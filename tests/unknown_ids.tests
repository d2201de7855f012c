// A call is refused if it names a hearing or a party that the court doesn't have.
import ../dates { march }
import ../post { FakePost, Post }
import ./listing { Listing }

import adjournment { Hearing, Party, session }
import idmap { Id }

with Post = FakePost {}

test "unknown ids are refused" {
  session(() => {
    var listing = Listing.new()
    unknown = Id.from_number<Hearing>(99)
    expect listing.court.hearing(unknown) is none
    expect listing.court.preview(unknown, march(22), today: march(8)) fails :unknown_hearing
    expect listing.court.adjourn(unknown, march(22), today: march(8)) fails :unknown_hearing
    expect listing.court.join(listing.defence, unknown) fails :unknown_hearing
    expect listing.court.join(Id.from_number<Party>(99), listing.trial) fails :unknown_party
    expect listing.court.set_notifier(Id.from_number<Party>(99), _ => {}) fails :unknown_party
  })
}

test "an unknown party is refused, and then a span that ends before it starts" {
  session(() => {
    var listing = Listing.new()
    unknown = Id.from_number<Party>(99)
    expect listing.court.mark_days(unknown, march(9), march(8)) fails :unknown_party
    expect listing.court.clear_days(unknown, march(9), march(8)) fails :unknown_party
    expect listing.court.marked_days(unknown) fails :unknown_party
    expect listing.court.clear_days(listing.defence, march(9), march(8)) fails :ends_before_start
  })
}

test "an unknown hearing can't be fixed, released or read" {
  session(() => {
    var listing = Listing.new()
    unknown = Id.from_number<Hearing>(99)
    expect listing.court.fix(unknown) fails :unknown_hearing
    expect listing.court.release(unknown) fails :unknown_hearing
    expect listing.court.is_fixed(unknown) fails :unknown_hearing
  })
}

test "an unknown hearing's next date is refused" {
  session(() => {
    listing = Listing.new()
    unknown = Id.from_number<Hearing>(99)
    expect listing.court.next_date(unknown, march(2), today: march(1)) fails :unknown_hearing
  })
}

test "an unknown id is refused before a wrong date" {
  session(() => {
    var listing = Listing.new()
    (party, hearing) = (Id.from_number<Party>(99), Id.from_number<Hearing>(99))
    expect listing.court.join(party, listing.trial, march(23)) fails :unknown_party
    expect listing.court.join(listing.defence, hearing, march(23)) fails :unknown_hearing
  })
}
