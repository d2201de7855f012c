// Why the cascade keeps every gap, moves nothing further than it has to, and ends.
part of cascade

// Either this hearing's dependents follow it by their gaps, or they're still to be looked at.
spec fn Cascade.is_in_hand(self, schedule: Schedule, id: HearingId) -> Bool {
  are_gaps_kept(schedule, @new_dates, id)
    or any move in @waiting.items() { move.hearing == id and @new_dates.get(id) == move.new_date }
}

// Every answer has to move these hearings at least this far.
spec fn Adjournment.forces(self, new_dates: NewDates) -> Bool {
  opaque

  new_dates.get(@hearing) == @date
    and @diary.can_all_attend(@hearing, @date)
    and (every id: HearingId {
      if new_dates.get(id) is some(date) { @diary.can_move(id, date) and @is_downstream(id, date) }
    })
    and every other: NewDates {
      if @allows(other) { is_no_later(new_dates, other) }
    }
}

// Only hearings that follow the adjourned one move, and one that leads back to it can only go with
// it. So nothing pushes the adjourned hearing past the clerk's date.
spec fn Adjournment.is_downstream(self, id: HearingId, new_date: Date) -> Bool {
  delay = days_between(@date, new_date)
  leads_to(@diary.schedule, @hearing, id)
    and delay >= 0
    and (delay == 0 or not leads_to(@diary.schedule, id, @hearing))
}

// Any dates that keep the gaps put the whole circle on the clerk's date.
proof fn circle_has_to_attend(adjournment: Adjournment) {
  claim every other: NewDates {
    if adjournment.allows(other) {
      adjournment.diary.can_all_attend(adjournment.hearing, adjournment.date)
    }
  }

  (schedule, hearing) = (adjournment.diary.schedule, adjournment.hearing)
  prove every other: NewDates {
    every id: HearingId {
      if adjournment.allows(other) and move_together(schedule, hearing, id) {
        adjournment.diary.can_attend(id, adjournment.date)
      }
    }
  } by {
    chains_keep_order(schedule, other, hearing, id)
    chains_keep_order(schedule, other, id, hearing)
    chains_are_in_order(schedule, id, hearing)
  }
}

// Any dates that keep the gaps move the whole circle, so none will do if one of it is fixed.
proof fn circle_has_to_move(adjournment: Adjournment) {
  claim every other: NewDates {
    if adjournment.allows(other) {
      not is_held_in_place(adjournment.diary.schedule, adjournment.hearing)
    }
  }

  (schedule, hearing) = (adjournment.diary.schedule, adjournment.hearing)
  prove every other: NewDates {
    every id: HearingId {
      if adjournment.allows(other) and move_together(schedule, hearing, id) {
        not schedule.fixed.has(id)
      }
    }
  } by {
    chains_keep_order(schedule, other, hearing, id)
    chains_are_in_order(schedule, id, hearing)
  }
}

spec fn is_updated(before: NewDates, after: NewDates, hearing: HearingId, date: Date) -> Bool {
  every id: HearingId {
    if id == hearing { after.get(id) == date } else { after.get(id) == before.get(id) }
  }
}

// The move is one that's forced, and it leaves `dependent` too little time.
spec fn Adjournment.breaks_gap(
  self,
  new_dates: NewDates,
  move: Move,
  dependent: HearingId,
) -> Bool {
  @forces(new_dates)
    and new_dates.get(move.hearing) == move.new_date
    and not is_gap_kept(@diary.schedule, new_dates, move.hearing, dependent)
}

// Every answer puts the dependent on a usable day that's a full gap after the move.
proof fn dependent_must_wait(
  adjournment: Adjournment,
  new_dates: NewDates,
  move: Move,
  dependent: HearingId,
) {
  require adjournment.breaks_gap(new_dates, move, dependent)
  claim dependent != move.hearing and dependent != adjournment.hearing
  claim every other: NewDates {
    if adjournment.allows(other) {
      other.get(dependent) is some(date)
        and adjournment.diary.is_usable(dependent, date)
        and days_between(move.new_date, date)
          >= adjournment.diary.schedule.gaps.at(move.hearing, dependent)
    }
  }

  link_in_circle(adjournment, move.hearing, dependent)
}

// A link that leads back to the adjourned hearing is part of its circle, and so has no gap.
proof fn link_in_circle(adjournment: Adjournment, predecessor: HearingId, dependent: HearingId) {
  require adjournment.diary.schedule.gaps.has(predecessor, dependent)
  require leads_to(adjournment.diary.schedule, adjournment.hearing, predecessor)
  claim leads_to(adjournment.diary.schedule, adjournment.hearing, dependent)
  claim if leads_to(adjournment.diary.schedule, dependent, adjournment.hearing) {
    leads_to(adjournment.diary.schedule, predecessor, adjournment.hearing)
      and adjournment.diary.schedule.gaps.at(predecessor, dependent) == 0
  }

  if leads_to(adjournment.diary.schedule, dependent, adjournment.hearing) {
    chains_are_in_order(adjournment.diary.schedule, dependent, predecessor)
  }
}

spec fn Adjournment.is_first_usable(
  self,
  id: HearingId,
  start: Date,
  days: Days,
  found: Date,
) -> Bool {
  @diary.is_usable(id, found) and days_between(start, found) >= days and every date: Date {
    if @diary.is_usable(id, date) and days_between(start, date) >= days {
      days_between(found, date) >= 0
    }
  }
}

proof fn push_is_forced(
  adjournment: Adjournment,
  before: NewDates,
  after: NewDates,
  move: Move,
  dependent: HearingId,
  new_date: Date,
) {
  require adjournment.breaks_gap(before, move, dependent)
  require adjournment.is_first_usable(
    dependent,
    move.new_date,
    adjournment.diary.schedule.gaps.at(move.hearing, dependent),
    new_date,
  )
  require is_updated(before, after, dependent, new_date)
  require not adjournment.diary.schedule.fixed.has(dependent)
  claim adjournment.forces(after)

  dependent_must_wait(adjournment, before, move, dependent)
  prove adjournment.diary.calendar.is_court_day(adjournment.date)
  prove adjournment.diary.can_move(dependent, new_date)
  prove adjournment.is_downstream(dependent, new_date) by {
    prove adjournment.is_downstream(move.hearing, move.new_date)
    link_in_circle(adjournment, move.hearing, dependent)
    prove if leads_to(adjournment.diary.schedule, dependent, adjournment.hearing) {
      move.new_date == adjournment.date and adjournment.diary.is_usable(dependent, adjournment.date)
    }
  }

  prove every other: NewDates {
    if adjournment.allows(other) { is_no_later(after, other) }
  }
}

// Each move that's queued uses up at least one of the days left, so this never grows.
spec fn Cascade.work_left(self, schedule: Schedule) -> Int {
  days_left(schedule, @new_dates) + @waiting.items().size
}

// How far all the hearings could still be put off, before dates run out.
spec fn days_left(schedule: Schedule, new_dates: NewDates) -> Int {
  opaque

  claim result >= 0

  schedule.hearings.ids().sum(id => days_left_for(schedule, new_dates, id))
}

spec fn days_left_for(schedule: Schedule, new_dates: NewDates, id: HearingId) -> Int {
  claim result >= 0

  if not schedule.hearings.has(id) { return 0 }
  days_between(date_of(schedule, new_dates, id), last_date)
}

proof fn move_uses_up_days(
  schedule: Schedule,
  before: NewDates,
  after: NewDates,
  hearing: HearingId,
  new_date: Date,
) {
  require schedule.hearings.has(hearing) and is_updated(before, after, hearing, new_date)
  require days_between(date_of(schedule, before, hearing), new_date) > 0
  claim days_left(schedule, after) < days_left(schedule, before)

  ids = schedule.hearings.ids()
  at = ids.find(hearing) else return
  sum_differs_at(
    ids,
    at,
    id => days_left_for(schedule, before, id),
    id => days_left_for(schedule, after, id),
  )
}
