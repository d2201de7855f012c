// Hearings are only moved to days that have room, and take their places in a set order.
import ../dates { march, working_week }
import ../post { FakePost, Post }
import ./listing { Listing, titles_and_days }

import adjournment { Court, DailyLimit, Hearing, HearingId, session }

with Post = FakePost {}

test "a limit is at least 1, and can be any number above that" {
  expect DailyLimit.of(0) is none
  session(() => {
    var listing = Listing.new()
    listing.court.set_daily_limit(Int.max_value())
    expect listing.adjourn(listing.trial, 22) == [("Trial", 22), ("Sentencing", 29)]
  })
}

test "the clerk's date needs room, which a hearing that leaves it makes" {
  session(() => {
    var listing = Listing.new()
    expect listing.court.daily_limit is none
    listing.court.set_daily_limit(1)
    mention = listing.add("Mention", 22)
    expect listing.court.daily_limit == 1 and listing.refusal(listing.trial, 22) == :no_room(1)

    listing.mark(listing.defence, 22, 22)
    expect listing.refusal(listing.trial, 22) == :cannot_attend(listing.defence, "Defence")
    listing.court.clear_days(listing.defence, march(22), march(22))
    expect listing.adjourn(listing.trial, 15) == [("Trial", 15), ("Sentencing", 23)]
    expect listing.day_of(mention) == 22

    listing.court.set_daily_limit(none)
    expect listing.court.daily_limit is none
    expect listing.adjourn(listing.trial, 22) == [("Trial", 22), ("Sentencing", 29)]
  })
}

test "a hearing stays on a day that's over the limit until its gap is broken" {
  session(() => {
    var listing = Listing.new()
    listing.court.set_daily_limit(1)
    review = listing.add_after(listing.sentencing, gap: 7, "Review", 36)
    mention = listing.add("Mention", 36)
    expect listing.adjourn(listing.trial, 22) == [("Trial", 22), ("Sentencing", 29)]
    expect listing.day_of(review) == 36 and listing.day_of(mention) == 36
    expect listing.adjourn(listing.trial, 23) == [("Trial", 23), ("Sentencing", 30), ("Review", 37)]
    expect listing.day_of(mention) == 36
  })
}

test "places go by old date and then by title, whatever the order of recording" {
  hearings: List<(Text, Int)> = [
    ("Trial", 8),
    ("Sentencing", 15),
    ("Mention", 29),
    ("Costs", 15),
    ("Appeal", 16),
    ("Review", 22),
  ]

  recorded = each(hearings, hearings.reversed())
  session(() => {
    var court = Court.new(working_week(), notice_days: 14), ids = Map<Text, HearingId>()
    court.set_daily_limit(2)
    for (title, day) in recorded { ids[title] = court.add_hearing(title, march(day)) }
    for title in ["Sentencing", "Costs", "Appeal"] { court.link(ids["Trial"], ids[title], gap: 7) }
    court.link(ids["Sentencing"], ids["Review"], gap: 7)

    :all_sent(moves) =
      court.adjourn(ids["Trial"], march(22), today: march(1)) else panic("nobody is owed a notice")
    expect titles_and_days(court, moves)
      == [("Trial", 22), ("Costs", 29), ("Sentencing", 30), ("Appeal", 30), ("Review", 37)]
  })
}

test "titles sort by their bytes, so a capital letter goes first" {
  session(() => {
    var listing = Listing.new()
    listing.court.set_daily_limit(1)
    for title in ["appeal", "Zoning"] { listing.add_after(listing.trial, gap: 7, title, 15) }
    expect listing.adjourn(listing.trial, 22)
      == [("Trial", 22), ("Sentencing", 29), ("Zoning", 30), ("appeal", 31)]
  })
}

test "of two hearings with the same title and date, the one recorded first goes first" {
  session(() => {
    var listing = Listing.new()
    listing.court.set_daily_limit(1)
    first = listing.add("Costs", 15)
    second = listing.add_after(listing.trial, gap: 7, "Costs", 15)
    listing.court.link(listing.trial, first, gap: 7)
    expect listing.court.preview(listing.trial, march(22), today: march(1)).map(it => it.hearing)
      == [listing.trial, first, second, listing.sentencing]
  })
}

test "no hearing goes ahead of one that it follows" {
  session(() => {
    var listing = Listing.new()
    listing.court.set_daily_limit(1)
    listing.add_after(listing.sentencing, gap: 0, "Appeal", 15)
    listing.add_after(listing.trial, gap: 7, "Costs", 15)
    expect listing.adjourn(listing.trial, 22)
      == [("Trial", 22), ("Costs", 29), ("Sentencing", 30), ("Appeal", 31)]
  })
}

test "hearings that move together need a day that suits them all, with room for them all" {
  session(() => {
    var listing = Listing.new()
    listing.court.set_daily_limit(2)
    listing.add("Mention", 22)
    second = listing.add_with(listing.trial, "Second trial")
    interpreter = listing.add_party("Interpreter")
    listing.court.join(interpreter, second)
    listing.mark(interpreter, 23, 23)
    expect listing.refusal(listing.trial, 22) == :no_room(2)
    expect listing.refusal(listing.trial, 23) == :cannot_attend(interpreter, "Interpreter")
    listing.court.set_daily_limit(1)
    expect listing.next_day(22) is none
    listing.court.set_daily_limit(2)
    expect listing.next_day(22) == 24
    expect listing.adjourn(listing.trial, 24)
      == [("Second trial", 24), ("Trial", 24), ("Sentencing", 31)]
  })
}

test "dependent hearings that move together wait for room, and are refused if no day could have it" {
  session(() => {
    var listing = Listing.new()
    listing.add_with(listing.sentencing, "Costs")
    listing.add_after(listing.trial, gap: 7, "Review", 16)
    listing.add("Mention", 29)
    listing.court.set_daily_limit(1)
    expect listing.refusal(listing.trial, 22)
      == :no_day_within_limit(Hearing { title: "Costs", date: march(15) }, 1)

    listing.court.set_daily_limit(2)
    expect listing.adjourn(listing.trial, 22)
      == [("Trial", 22), ("Review", 29), ("Costs", 30), ("Sentencing", 30)]
  })
}

test "a hearing only comes to a day if there's room for one that it would keep there" {
  has_room_for_both = each(true, false)
  session(() => {
    var listing = Listing.new()
    listing.court.set_daily_limit(1)
    listing.add_after(listing.trial, gap: 0, "Mention", 23)
    expect listing.refusal(listing.trial, 23) == :no_room(1)

    listing.add_after(listing.sentencing, gap: 0, "Costs", 29)
    if has_room_for_both {
      listing.court.set_daily_limit(2)
      expect listing.adjourn(listing.trial, 22) == [("Trial", 22), ("Sentencing", 29)]
    } else {
      expect listing.adjourn(listing.trial, 22)
        == [("Trial", 22), ("Sentencing", 30), ("Costs", 31)]
    }
  })
}
