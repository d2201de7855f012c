// The steps that plan an adjournment under a daily limit. backlog.stet counts the room and proposes
// the dates, and isn't proved to do either rightly. So what's proved of the dates comes from
// audit.stet, which checks them on every call.
import ./audit { keeps_the_rules }
import ./backlog { Backlog, DailyLimit }
import ./cascade { Adjournment, reflow }
import ./schedule { Hearing, NewDates, Refusal, fits_limit }

import time { days_between }

// Returns the new dates that follow from a clerk's date that has passed every check but for room.
pub fn plan_within_limit(adjournment: Adjournment, limit: DailyLimit) -> NewDates {
  proved require adjournment.has_usable_date() and adjournment.diary.daily_limit == limit
  claim if adjournment.diary.has_room(adjournment.hearing, adjournment.date) {
    succeeds or fails :no_court_day(_) or fails :fixed(_, _) or fails :no_day_within_limit(_, _)
  } else {
    fails :no_room(given) and given == limit
  }

  claim if succeeds {
    adjournment.allows(result)
      and fits_limit(adjournment.diary.schedule, result, limit)
      and every _, date in result { days_between(adjournment.date, date) >= 0 }
  }

  diary = adjournment.diary
  backlog = Backlog.new(diary.schedule, diary.parties, adjournment.hearing, limit)
  if not backlog.has_room_for_adjourned(adjournment.date) { fail Refusal.no_room(limit) }
  new_dates = propose_dates(adjournment, backlog, limit)
  if not keeps_the_rules(adjournment, new_dates, limit) { panic("the new dates keep every rule") }
  new_dates
}

// It's only tested which dates this returns, and that it doesn't refuse when it needn't.
fn propose_dates(adjournment: Adjournment, take backlog: Backlog, limit: DailyLimit) -> NewDates {
  proved require adjournment.has_usable_date()
  claim if fails refusal {
    adjournment.is_obstacle(refusal) or refusal is :no_day_within_limit(_, _)
  }

  claim if fails :no_court_day(_) { not adjournment.is_possible() }
  claim if fails :no_day_within_limit(_, given) { given == limit and adjournment.is_possible() }

  new_dates = backlog.place_all(adjournment) catch unplaced {
    fail reason_for_no_day(adjournment, unplaced.hearing, limit)
  }

  check_gaps_before_fixed(adjournment, new_dates)
  new_dates
}

// The limit is only blamed if the adjournment would succeed without it.
fn reason_for_no_day(adjournment: Adjournment, unplaced: Hearing, limit: DailyLimit) -> Refusal {
  proved require adjournment.has_usable_date()
  claim if adjournment.is_possible() {
    result == Refusal.no_day_within_limit(unplaced, limit)
  } else {
    adjournment.is_obstacle(result)
  }

  _ = reflow(adjournment) catch reason_with_no_limit { return reason_with_no_limit }
  :no_day_within_limit(unplaced, limit)
}

// Fails if any of the moves comes too close to a fixed hearing that follows it.
fn check_gaps_before_fixed(adjournment: Adjournment, new_dates: NewDates) {
  claim succeeds or fails refusal and adjournment.is_obstacle(refusal)

  schedule = adjournment.diary.schedule
  if schedule.fixed.is_empty() { return }
  for id, date in new_dates {
    for dependent in schedule.gaps.rights_of(id) {
      listed = schedule.hearings.at(dependent)
      if schedule.fixed.has(dependent)
          and days_between(date, listed.date) < schedule.gaps.at(id, dependent) {
        fail Refusal.fixed(dependent, listed.title)
      }
    }
  }
}
