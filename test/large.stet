// Adjourns many hearings at once, in the shapes that would show a slow cascade, and restarts with a
// notice owed for each. An argument gives their number. The default is small because a development
// build keeps every guard, which makes filling the court take quadratic time.
import adjournment { Calendar, Court, HearingId, Refusal, Weekday }
import time { Date }

fn hearing_count() -> Size {
  [count] = Env.args() else return 5_000
  Size.of(count.to_int() else panic("give a number")) else panic("give a positive number")
}

fn day(number: Int) -> Date {
  Date { year: 2027, month: 3, day: 1 }.plus_days(number) else panic("the date is in range")
}

// Adjourns the first hearing by 100 days, which has to move them all and tell the one party.
fn adjourn_all(
  shape: Str,
  day_of: fn(Int) -> Int,
  add_links: fn(edit Court, [HearingId]) fails Refusal,
) {
  var court = Court.new(Calendar.new(Weekday.all, holidays: []), notice_days: 14)
  ids = List.filled_by(hearing_count(), at => court.add_hearing("Hearing {at}", day(day_of(at))))
  prosecutor = court.add_party("Prosecutor", _ => {})
  for id in ids { court.join(prosecutor, id) }
  add_links(edit court, ids)

  started = Clock.monotonic()
  :all_sent(moves) = court.adjourn(ids[0], day(100), today: day(0)) else panic("a notice is unsent")
  Console.print("{shape}: {moves.size} hearings moved in {Clock.monotonic() - started}")
  if moves.size != ids.size { panic("a hearing didn't move") }
  if moves.any(move => time.days_between(move.old_date, move.new_date) != 100) {
    panic("a hearing moved by the wrong number of days")
  }

  if not court.resend(today: day(0)).is_empty() { panic("a notice is still owed") }
}

// Each hearing follows the three before it, so the number of paths grows exponentially.
fn link_ladder(edit court: Court, ids: [HearingId], gap: Size) {
  for at in 1..ids.size {
    for earlier in max(at - 3, 0)..at { court.link(ids[earlier], ids[at], gap) }
  }
}

fn link_fan(edit court: Court, ids: [HearingId]) {
  for id in ids[1..] { court.link(ids[0], id, gap: 1) }
}

// Rebuilds a court whose one party has missed every hearing's move, and tells them.
fn restart() {
  started = Clock.monotonic()
  var court = Court.new(Calendar.new(Weekday.all, holidays: []), notice_days: 14)
  ids = List.filled_by(hearing_count(), at => court.add_hearing("Hearing {at}", day(at + 100)))
  prosecutor = court.add_party("Prosecutor", _ => {})
  for at, id in ids { court.join(prosecutor, id, known_date: day(at)) }
  if ids.any(id => court.known_date(id, prosecutor) == court.hearing(id)?.date) {
    panic("a notice was lost")
  }

  if not court.resend(today: day(0)).is_empty() { panic("a notice is still owed") }
  if ids.any(id => court.known_date(id, prosecutor) != court.hearing(id)?.date) {
    panic("a notice wasn't sent")
  }

  Console.print("restart: {ids.size} notices sent in {Clock.monotonic() - started}")
}

fn main() {
  adjournment.session(() => {
    adjourn_all("ladder", at => at, (edit court, ids) => link_ladder(edit court, ids, gap: 1))
    adjourn_all("one day", _ => 0, (edit court, ids) => link_ladder(edit court, ids, gap: 0))
    adjourn_all("fan", at => min(at, 1), link_fan)
    restart()
  })
}
