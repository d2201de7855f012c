// Works out which hearings an adjournment pushes back, and how far. It changes nothing.
import time { Date, days_between }
import ./calendar { Calendar }
import ./schedule { HearingId, Refusal, Schedule }

// The hearings that move, each with its new date.
pub type NewDates = Map<HearingId, Date>

pub data Move { hearing: HearingId, old_date: Date, new_date: Date }

// Puts `adjourned` on `date`, and each hearing whose gap that breaks on the first court day that
// keeps all of its gaps.
pub fn reflow(
  schedule: Schedule,
  calendar: Calendar,
  adjourned: HearingId,
  date: Date,
) -> NewDates {
  require schedule.hearings.has(adjourned)
  proved require calendar.is_court_day(date)
  proved require days_between(schedule.hearings.at(adjourned).date, date) > 0

  var new_dates: NewDates = Map.of_pairs([(adjourned, date)]), waiting = Heap<Move>()
  old_date = schedule.hearings.at(adjourned).date
  waiting.push(Move { hearing: adjourned, old_date, new_date: date }, settles_first)
  while waiting.pop(settles_first) is some(move) {
    // Another predecessor has pushed it further since.
    if new_dates.get(move.hearing) != move.new_date { continue }

    for dependent in schedule.gaps.rights_of(move.hearing) {
      gap = schedule.gaps.at(move.hearing, dependent)
      listed = schedule.hearings.at(dependent)
      if days_between(move.new_date, new_dates.get(dependent) else listed.date) >= gap { continue }

      new_date = calendar.first_court_day(move.new_date, gap) else fail Refusal.no_court_day(listed)
      new_dates[dependent] = new_date
      waiting.push(Move { hearing: dependent, old_date: listed.date, new_date }, settles_first)
    }
  }

  new_dates
}

// Any order gives the same dates, but this one follows each link just once. The old dates keep
// every gap, so they put predecessors first. Hearings that shared a day can only push each other to
// the same new date, so among those, the one that has been pushed furthest is final.
fn settles_first(a: Move, b: Move) -> Bool {
  if a.old_date == b.old_date { a.new_date > b.new_date } else { a.old_date < b.old_date }
}
