// Works out which hearings an adjournment pushes back, and how far. It changes nothing.
part proofs/cascade

import ./calendar { Days, last_date }
import ./diary { Diary }
import ./limit { plan_within_limit }
import ./links { chains_are_in_order, chains_keep_order, is_held_in_place, leads_to, move_together }
import ./notices { PartyId }
import ./schedule {
  HearingId, NewDates, Refusal, Schedule, are_gaps_kept, date_of, fits_limit, is_gap_kept,
}

import time { Date, days_between }

// The clerk's decision to put off one hearing until `date`.
pub data Adjournment { diary: Diary, hearing: HearingId, date: Date }

pub data Move { hearing: HearingId, old_date: Date, new_date: Date }

// `waiting` has the moves whose dependents haven't been looked at yet.
type Cascade { new_dates: NewDates = Map(), waiting: Heap<Move> = Heap() }

// Checks the clerk's date, and returns the new dates that follow from it.
pub fn Adjournment.plan(self, today: Date, notice_days: Days) -> NewDates {
  proved require @diary.parties.known_dates.joins(@diary.schedule.hearings, @diary.parties.by_id)
  claim terminates
  claim if succeeds { @allows(result) }
  claim if succeeds and @diary.daily_limit is some(limit) {
    fits_limit(@diary.schedule, result, limit)
  }

  // Only the clerk's date is tested for notice, since no dependent comes before it.
  claim if succeeds {
    every _, date in result { days_between(today, date) >= notice_days }
  }

  claim every other: NewDates {
    if @diary.daily_limit is none and @allows(other) and days_between(today, @date) >= notice_days {
      succeeds and is_no_later(result, other)
    }
  }

  claim if fails :fixed(id, title) { @is_obstacle(:fixed(id, title)) }
  claim if fails :no_court_day(_) { not @is_possible() }
  claim if fails :no_day_within_limit(_, limit) { @diary.daily_limit == limit and @is_possible() }

  proof circle_has_to_move(self)
  proof circle_has_to_attend(self)
  @diary.check_date(@hearing, @date, today, notice_days)
  if @diary.daily_limit is some(limit) { plan_within_limit(self, limit) } else { reflow(self) }
}

// Puts each hearing whose gap the adjournment breaks on the first court day that keeps its gaps,
// and that its parties can attend. This is all that it takes when there's no daily limit.
pub fn reflow(adjournment: Adjournment) -> NewDates {
  proved require adjournment.has_usable_date()
  claim succeeds or fails refusal and adjournment.is_obstacle(refusal)
  claim if succeeds { adjournment.allows(result) }
  claim if succeeds {
    every _, date in result { days_between(adjournment.date, date) >= 0 }
  }

  // Any other answer moves the same hearings at least as far, and if this fails there is none.
  claim every other: NewDates {
    if adjournment.allows(other) { succeeds and is_no_later(result, other) }
  }

  var cascade = Cascade {}
  cascade.postpone(adjournment.diary.schedule, adjournment.hearing, adjournment.date)
  while cascade.waiting.pop(settles_first) is some(move) {
    invariant adjournment.forces(cascade.new_dates)
    invariant every id: HearingId { cascade.is_in_hand(adjournment.diary.schedule, id) }
    decreases cascade.work_left(adjournment.diary.schedule)

    // A move is out of date if another predecessor has pushed its hearing further since.
    if cascade.new_dates.get(move.hearing) == move.new_date {
      cascade.push_dependents(adjournment, move)
    }
  }

  cascade.new_dates
}

fn Cascade.push_dependents(edit self, adjournment: Adjournment, move: Move) {
  proved require adjournment.forces(@new_dates) and @new_dates.get(move.hearing) == move.new_date
  claim if succeeds { adjournment.forces(@new_dates) }
  claim succeeds or fails refusal and adjournment.is_obstacle(refusal)
  claim @work_left(adjournment.diary.schedule) <= (old self).work_left(adjournment.diary.schedule)
  claim if fails {
    every other: NewDates { not adjournment.allows(other) }
  }

  claim if succeeds {
    are_gaps_kept(adjournment.diary.schedule, @new_dates, move.hearing)
  }

  claim every id: HearingId {
    if (old self).is_in_hand(adjournment.diary.schedule, id) {
      @is_in_hand(adjournment.diary.schedule, id)
    }
  }

  schedule = adjournment.diary.schedule
  dependents = schedule.gaps.rights_of(move.hearing)
  for at, dependent in dependents {
    invariant adjournment.forces(@new_dates) and @new_dates.get(move.hearing) == move.new_date
    invariant @work_left(schedule) <= (old self).work_left(schedule)
    invariant every done in dependents[..at] {
      is_gap_kept(schedule, @new_dates, move.hearing, done)
    }

    invariant every id: HearingId {
      if (old self).is_in_hand(schedule, id) { @is_in_hand(schedule, id) }
    }

    gap = schedule.gaps.at(move.hearing, dependent)
    listed = schedule.hearings.at(dependent)
    if days_between(move.new_date, @new_dates.get(dependent) else listed.date) >= gap { continue }

    proof dependent_must_wait(adjournment, @new_dates, move, dependent)
    if schedule.fixed.has(dependent) { fail Refusal.fixed(dependent, listed.title) }
    parties: List<PartyId> = if adjournment.diary.absences.may_have_any() {
      adjournment.diary.parties.known_dates.rights_of(dependent)
    } else {
      []
    }

    prove every date: Date {
      adjournment.diary.suits(parties, date) == adjournment.diary.is_usable(dependent, date)
    }

    new_date = adjournment.diary.first_usable_day(parties, move.new_date, gap)
      else fail Refusal.no_court_day(listed)
    spec before = @new_dates
    @postpone(schedule, dependent, new_date)
    proof push_is_forced(adjournment, before, @new_dates, move, dependent, new_date)
  }
}

fn Cascade.postpone(edit self, schedule: Schedule, hearing: HearingId, new_date: Date) {
  proved require schedule.hearings.has(hearing)
  proved require days_between(date_of(schedule, @new_dates, hearing), new_date) > 0
  claim is_updated(old @new_dates, @new_dates, hearing, new_date)
  claim @work_left(schedule) <= (old self).work_left(schedule)
  claim every id: HearingId {
    if id == hearing or (old self).is_in_hand(schedule, id) { @is_in_hand(schedule, id) }
  }

  @new_dates[hearing] = new_date
  proof move_uses_up_days(schedule, old @new_dates, @new_dates, hearing, new_date)
  old_date = schedule.hearings.at(hearing).date
  @waiting.push(Move { hearing, old_date, new_date }, settles_first)
}

// Any order gives the same dates, but this one follows each link just once. The old dates keep
// every gap, so they put predecessors first. Hearings that shared a day can only push each other to
// the same new date, so among those, the one that has been pushed furthest is final. Only a marked
// day can push one of them further, and then its links are followed again.
fn settles_first(a: Move, b: Move) -> Bool {
  if a.old_date == b.old_date { a.new_date > b.new_date } else { a.old_date < b.old_date }
}

// The adjourned hearing is on the clerk's date, no fixed hearing moves, every move is to a later
// court day that its parties can attend, and every gap is kept.
pub spec fn Adjournment.allows(self, new_dates: NewDates) -> Bool {
  new_dates.get(@hearing) == @date
    and (every id: HearingId {
      if new_dates.get(id) is some(date) { @diary.can_move(id, date) }
    })
    and every id: HearingId { are_gaps_kept(@diary.schedule, new_dates, id) }
}

// The hearing could move to the clerk's date, which suits the parties of all that move with it.
pub spec fn Adjournment.has_usable_date(self) -> Bool {
  @diary.can_move(@hearing, @date) and @diary.can_all_attend(@hearing, @date)
}

// Some dates would keep every rule but the daily limit.
pub spec fn Adjournment.is_possible(self) -> Bool {
  any new_dates: NewDates { @allows(new_dates) }
}

// A dependent hearing can refuse an adjournment in these two ways.
pub spec fn Adjournment.is_obstacle(self, refusal: Refusal) -> Bool {
  :fixed(id, title) = refusal else return refusal is :no_court_day(_)
  @diary.schedule.fixed.has(id) and @diary.schedule.hearings.get(id)?.title == title
}

pub spec fn is_no_later(new_dates: NewDates, other: NewDates) -> Bool {
  every id: HearingId {
    if new_dates.get(id) is some(date) {
      other.get(id) is some(other_date) and days_between(date, other_date) >= 0
    }
  }
}
