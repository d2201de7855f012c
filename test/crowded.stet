// Adjourns a trial that many hearings follow, where few fit on a day or their parties are often
// away. An argument gives their number.
import adjournment { Calendar, Court, DailyLimit, HearingId, Move, PartyId }
import time { Date }

fn hearing_count() -> Size {
  [count] = Env.args() else return 10_000
  Size.of(count.to_int() else panic("give a number")) else panic("give a positive number")
}

// Counts on past the end of the month. The 1st is a Monday.
fn march(day: Int) -> Date {
  Date { year: 2027, month: 3, day: 1 }.plus_days(day - 1) else panic("the date is in range")
}

type Listing { court: Court, trial: HearingId, dependents: List<HearingId>, defence: PartyId }

// Trial is on the 8th, and the rest are on the 15th and follow it by 7 days.
fn Listing.new(limit: DailyLimit?) -> Listing {
  calendar = Calendar.new([:monday, :tuesday, :wednesday, :thursday, :friday], holidays: [])
  var court = Court.new(calendar, notice_days: 14)
  court.set_daily_limit(limit)
  trial = court.add_hearing("Trial", march(8))
  dependents = List.filled_by(hearing_count(), at => court.add_hearing("Hearing {at}", march(15)))
  defence = court.add_party("Defence", _ => {})
  for id in dependents {
    court.link(trial, id, gap: 7)
    court.join(defence, id)
  }

  Listing { court, trial, dependents, defence }
}

// Adjourns Trial to the 22nd, which has to put `per_day` hearings on each day from the 29th that
// `is_usable`, until they run out. Returns how long that took.
fn Listing.adjourn(
  edit self,
  shape: Str,
  per_day: Size,
  is_usable: fn(Date) -> Bool,
) -> ignorable Duration {
  started = Clock.monotonic()
  :all_sent(moves) =
    @court.adjourn(@trial, march(22), today: march(1)) else panic("a notice is unsent")
  elapsed = Clock.monotonic() - started
  if moves.size != @dependents.size + 1 { panic("a hearing didn't move") }

  var day = 28
  for batch in moves[1..].chunks(per_day) {
    day += 1
    while not is_usable(march(day)) { day += 1 }
    if batch.any(move => move.new_date != march(day)) { panic("a hearing is on the wrong day") }
  }

  Console.print("{shape}: {moves.size} hearings moved in {elapsed}, the last to {march(day)}")
  elapsed
}

fn is_weekday(date: Date) -> Bool { date.weekday() <= 5 }

fn ten_a_day() {
  var listing = Listing.new(limit: 10)
  elapsed = listing.adjourn("ten a day", per_day: 10, is_weekday)
  if hearing_count() != 10_000 { return }
  if elapsed > 1s { panic("10,000 hearings have to take no more than a second") }
  if listing.court.next_date(listing.trial, march(29), today: march(1)) != Date.of(2027, 3, 29) {
    panic("Trial can take any day that its dependents would leave")
  }

  unlinked = listing.court.add_hearing("Mention", march(8))
  if listing.court.next_date(unlinked, march(29), today: march(1)) != Date.of(2031, 1, 27) {
    panic("every court day up to Friday 24 January 2031 is full, and no later one")
  }
}

// Each Friday is offered to every hearing that's still waiting.
fn away_on_fridays() {
  var listing = Listing.new(limit: 10)
  for week in 0..hearing_count() / 30 {
    _ = listing.court.mark_days(listing.defence, march(5 + 7 * week), march(5 + 7 * week))
  }

  listing.adjourn("away on Fridays", per_day: 10, date => date.weekday() <= 4)
}

// Each day's last place is offered to every pair that's still waiting.
fn pairs() {
  var listing = Listing.new(limit: 11)
  for pair in listing.dependents.chunks(2) {
    [first, second] = pair else panic("give an even number")
    listing.court.link(first, second, gap: 0)
    listing.court.link(second, first, gap: 0)
  }

  listing.adjourn("pairs", per_day: 10, is_weekday)
}

fn away_for_years() {
  var listing = Listing.new(limit: none)
  _ = listing.court.mark_days(listing.defence, march(29), march(36_500))
  listing.adjourn(
    "away for years",
    hearing_count(),
    date => date > march(36_500) and is_weekday(date),
  )
}

// Each hearing is followed by its own fixed one, with a century of slack.
fn before_fixed(shape: Str, limit: DailyLimit?) {
  var listing = Listing.new(limit)
  for at, id in listing.dependents {
    review = listing.court.add_hearing("Review {at}", march(36_500))
    listing.court.link(id, review, gap: 7)
    listing.court.fix(review)
  }

  listing.adjourn(shape, per_day: limit else hearing_count(), is_weekday)
}

// The last hearings to get a turn move together, and are more than any day can hold.
fn too_many_together() {
  var listing = Listing.new(limit: 10)
  circle = List.filled_by(11, at => listing.court.add_hearing("Review {at}", march(16)))
  for at, id in circle {
    listing.court.link(listing.trial, id, gap: 7)
    listing.court.link(id, circle[(at + 1) % circle.size], gap: 0)
  }

  started = Clock.monotonic()
  _ = listing.court.adjourn(listing.trial, march(22), today: march(1)) catch refusal {
    if refusal is not :no_day_within_limit(_, 10) { panic("the limit is to blame") }
    Console.print("too many together: refused in {Clock.monotonic() - started}")
    return
  }

  panic("the adjournment wasn't refused")
}

fn main() {
  adjournment.session(() => {
    ten_a_day()
    away_on_fridays()
    pairs()
    away_for_years()
    before_fixed("before fixed hearings", limit: none)
    before_fixed("ten a day, before fixed hearings", limit: 10)
    too_many_together()
  })
}
