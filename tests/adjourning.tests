// The clerk's date is checked, and the hearings that follow it move onto court days.
import ../dates { last_date, march }
import ../post { FakePost, Post }
import ./listing { Listing }

import adjournment { session }

with Post = FakePost {}

test "there's no next date once the dates run out" {
  session(() => {
    var listing = Listing.new()
    expect listing.court.next_date(listing.trial, last_date, today: march(1)) == last_date
    expect listing.court.next_date(listing.trial, march(2), today: last_date) is none
    _ = listing.court.mark_days(listing.defence, march(1), last_date)
    expect listing.next_day(2) is none
  })
}
