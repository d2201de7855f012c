// Checks the dates that limit.stet proposes, since the steps that choose them aren't proved.
import ./backlog { DailyLimit }
import ./cascade { Adjournment }
import ./schedule { HearingId, NewDates, Schedule, are_gaps_kept, date_of, fits_limit }

import time { Date, days_between }

pub fn keeps_the_rules(adjournment: Adjournment, new_dates: NewDates, limit: DailyLimit) -> Bool {
  claim if result {
    adjournment.allows(new_dates)
      and fits_limit(adjournment.diary.schedule, new_dates, limit)
      and every _, date in new_dates { days_between(adjournment.date, date) >= 0 }
  }

  new_dates.get(adjournment.hearing) == adjournment.date
    and new_dates.all((id, date) => is_fair_move(adjournment, id, date))
    and new_dates.all(
      (id, date) => keeps_gaps_after(adjournment.diary.schedule, new_dates, id, date)
    )
    and is_within_limit(adjournment.diary.schedule, new_dates, limit)
}

fn is_fair_move(adjournment: Adjournment, id: HearingId, date: Date) -> Bool {
  claim result == (adjournment.diary.can_move(id, date) and date >= adjournment.date)

  listed = adjournment.diary.schedule.hearings.get(id) else return false
  not adjournment.diary.schedule.fixed.has(id)
    and date > listed.date
    and date >= adjournment.date
    and adjournment.diary.calendar.is_court_day(date)
    and adjournment.diary.absences.among(adjournment.diary.parties.known_dates.rights_of(id), date)
      is none
}

fn keeps_gaps_after(schedule: Schedule, new_dates: NewDates, id: HearingId, date: Date) -> Bool {
  claim if result and new_dates.get(id) == date { are_gaps_kept(schedule, new_dates, id) }

  schedule.gaps.rights_of(id).all(dependent => {
    later = new_dates.get(dependent) else schedule.hearings.at(dependent).date
    days_between(date, later) >= schedule.gaps.at(id, dependent)
  })
}

fn is_within_limit(schedule: Schedule, new_dates: NewDates, limit: DailyLimit) -> Bool {
  claim result == fits_limit(schedule, new_dates, limit)

  var counts = Map<Date, Int>()
  ids = schedule.hearings.ids()
  for at, id in ids {
    invariant every date: Date {
      (counts.get(date) else 0) == ids[..at].count(it => schedule.is_on(new_dates, it, date))
    }

    counts.increment(new_dates.get(id) else schedule.hearings.at(id).date)
  }

  new_dates.all((_, date) => (counts.get(date) else 0) <= limit)
}
