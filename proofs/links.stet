// Why a search along the links finds just the hearings that they lead to.
part of links

spec fn is_linked(
  schedule: Schedule,
  direction: Direction,
  id: HearingId,
  next: HearingId,
) -> Bool {
  match direction {
    :dependents => schedule.gaps.has(id, next)
    :predecessors => schedule.gaps.has(next, id)
  }
}

spec fn reaches(schedule: Schedule, direction: Direction, start: HearingId, id: HearingId) -> Bool {
  match direction {
    :dependents => leads_to(schedule, start, id)
    :predecessors => leads_to(schedule, id, start)
  }
}

// Any dates that keep the gaps put a hearing no earlier than one that leads to it.
pub proof fn chains_keep_order(
  schedule: Schedule,
  new_dates: NewDates,
  first: HearingId,
  last: HearingId,
) {
  require schedule.hearings.has(first) and leads_to(schedule, first, last)
  require every id: HearingId { are_gaps_kept(schedule, new_dates, id) }
  claim schedule.hearings.has(last)
  claim days_between(date_of(schedule, new_dates, first), date_of(schedule, new_dates, last)) >= 0

  later = schedule.hearings.ids().filter(id => is_no_earlier(schedule, new_dates, first, id))
  prove every id: HearingId {
    later.has(id) == is_no_earlier(schedule, new_dates, first, id)
  }

  prove has_all_dependents(schedule, later)
}

spec fn is_no_earlier(
  schedule: Schedule,
  new_dates: NewDates,
  first: HearingId,
  id: HearingId,
) -> Bool {
  schedule.hearings.has(first)
    and schedule.hearings.has(id)
    and days_between(date_of(schedule, new_dates, first), date_of(schedule, new_dates, id)) >= 0
}

// The same goes for the dates that are listed now.
pub proof fn chains_are_in_order(schedule: Schedule, first: HearingId, last: HearingId) {
  require schedule.hearings.has(first) and leads_to(schedule, first, last)
  claim schedule.hearings.has(last)
  claim days_between(schedule.hearings.at(first).date, schedule.hearings.at(last).date) >= 0

  chains_keep_order(schedule, NewDates(), first, last)
}

spec fn is_listed_after(schedule: Schedule, first: HearingId, id: HearingId) -> Bool {
  schedule.hearings.has(first)
    and schedule.hearings.has(id)
    and days_between(schedule.hearings.at(first).date, schedule.hearings.at(id).date) > 0
}

// A chain that leaves a day never comes back to it, so a search of that day is enough.
proof fn no_follower_is_missed(schedule: Schedule, hearing: HearingId, followers: Set<HearingId>) {
  require schedule.hearings.has(hearing) and followers.has(hearing)
  require every id in followers {
    schedule.hearings.get(id)?.date == schedule.hearings.at(hearing).date
  }

  require every id: HearingId {
    every next: HearingId {
      if followers.has(id)
          and schedule.gaps.has(id, next)
          and schedule.hearings.get(next)?.date == schedule.hearings.at(hearing).date {
        followers.has(next)
      }
    }
  }

  claim every id: HearingId {
    if move_together(schedule, hearing, id) { followers.has(id) }
  }

  onward = schedule.hearings.ids()
    .filter(id => followers.has(id) or is_listed_after(schedule, hearing, id))
  prove every id: HearingId {
    onward.has(id) == (followers.has(id) or is_listed_after(schedule, hearing, id))
  }

  prove has_all_dependents(schedule, onward)
  prove every id: HearingId {
    if move_together(schedule, hearing, id) { followers.has(id) }
  } by {
    chains_are_in_order(schedule, id, hearing)
  }
}

// Nothing that follows `hearing` from outside its circle leads back into it.
proof fn no_member_is_missed(
  schedule: Schedule,
  hearing: HearingId,
  followers: Set<HearingId>,
  circle: Set<HearingId>,
) {
  require schedule.hearings.has(hearing) and circle.has(hearing)
  require every id: HearingId {
    if move_together(schedule, hearing, id) { followers.has(id) }
  }

  require every id in circle { leads_to(schedule, id, hearing) }
  require every id: HearingId {
    every next: HearingId {
      if circle.has(id) and schedule.gaps.has(next, id) and followers.has(next) { circle.has(next) }
    }
  }

  claim every id: HearingId {
    if move_together(schedule, hearing, id) { circle.has(id) }
  }

  outside =
    schedule.hearings.ids().filter(id => leads_to(schedule, hearing, id) and not circle.has(id))
  prove every id: HearingId {
    outside.has(id)
      == (schedule.hearings.has(id) and leads_to(schedule, hearing, id) and not circle.has(id))
  }

  prove has_all_dependents(schedule, outside)
}
