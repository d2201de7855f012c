// Which hearings follow which, through any number of links.
part proofs/links

import ./schedule { HearingId, NewDates, Schedule, are_gaps_kept, date_of }

import graph
import time { days_between }

type Direction = dependents | predecessors

// Returns `hearing`, and then the hearings that are linked with it both ways or in a circle. They
// always share its day.
pub fn circle_of(schedule: Schedule, hearing: HearingId) -> List<HearingId> {
  proved require schedule.hearings.has(hearing)
  claim every id: HearingId { result.has(id) == move_together(schedule, hearing, id) }

  date = schedule.hearings.at(hearing).date
  followers = reach(schedule, hearing, :dependents, id => schedule.hearings.get(id)?.date == date)
  circle = reach(schedule, hearing, :predecessors, id => followers.has(id))
  proof no_follower_is_missed(schedule, hearing, followers)
  proof no_member_is_missed(schedule, hearing, followers, circle)
  circle.into_list()
}

// Returns `hearing` if it's fixed, or else a fixed hearing that moves together with it.
pub fn fixed_in_circle(schedule: Schedule, hearing: HearingId) -> HearingId? {
  proved require schedule.hearings.has(hearing)
  claim (result is not none) == is_held_in_place(schedule, hearing)
  claim if result is some(id) {
    schedule.fixed.has(id) and move_together(schedule, hearing, id)
  }

  claim if schedule.fixed.has(hearing) { result == hearing }

  if schedule.fixed.is_empty() { return none }
  if schedule.fixed.has(hearing) { return hearing }
  circle_of(schedule, hearing).first_where(id => schedule.fixed.has(id))
}

// Returns `hearing` and all that it could push, in their circles. Most are a circle of one. A fixed
// hearing isn't pushed, and so pushes nothing.
pub fn circles_from(schedule: Schedule, hearing: HearingId) -> List<List<HearingId>> {
  proved require schedule.hearings.has(hearing)

  followers = reach(schedule, hearing, :dependents, id => not schedule.fixed.has(id)).into_list()
  var links =
    followers.flat_map(id => schedule.gaps.rights_of(id).map(dependent => (id, dependent)))
  links.retain(((_, dependent)) => not schedule.fixed.has(dependent))
  graph.strongly_connected_components(followers, links)
}

// Returns `start` and all that its links lead to, without passing through an unwanted hearing.
fn reach(
  schedule: Schedule,
  start: HearingId,
  direction: Direction,
  is_wanted: pure fn(HearingId) -> Bool,
) -> Set<HearingId> {
  proved require schedule.hearings.has(start)
  claim result.has(start)
  claim every id in result {
    schedule.hearings.has(id)
      and (id == start or is_wanted(id))
      and reaches(schedule, direction, start, id)
  }

  claim every id: HearingId {
    every next: HearingId {
      if result.has(id) and is_linked(schedule, direction, id, next) and is_wanted(next) {
        result.has(next)
      }
    }
  }

  var found = Set.of([start]), at = 0
  while at < found.size {
    invariant found.has(start) and 0 <= at <= found.size
    invariant every id in found {
      schedule.hearings.has(id)
        and (id == start or is_wanted(id))
        and reaches(schedule, direction, start, id)
    }

    invariant every done in found.keys()[..at] {
      every next: HearingId {
        if is_linked(schedule, direction, done, next) and is_wanted(next) { found.has(next) }
      }
    }

    decreases schedule.hearings.ids().size - at

    proof pigeonhole(found.keys(), id => id, schedule.hearings.ids())
    linked = match direction {
      :dependents => schedule.gaps.rights_of(found.key_at(at))
      :predecessors => schedule.gaps.lefts_of(found.key_at(at))
    }

    spec before = found.keys()
    for position, id in linked {
      invariant before.is_prefix_of(found.keys())
      invariant every it in found {
        schedule.hearings.has(it)
          and (it == start or is_wanted(it))
          and reaches(schedule, direction, start, it)
      }

      invariant every done in linked[..position] {
        if is_wanted(done) { found.has(done) }
      }

      if is_wanted(id) { found.add(id) }
    }

    at += 1
  }

  found
}

// It's fixed, or moves together with a hearing that is.
pub spec fn is_held_in_place(schedule: Schedule, hearing: HearingId) -> Bool {
  any id: HearingId {
    schedule.fixed.has(id) and move_together(schedule, hearing, id)
  }
}

pub spec fn move_together(schedule: Schedule, a: HearingId, b: HearingId) -> Bool {
  leads_to(schedule, a, b) and leads_to(schedule, b, a)
}

// `last` is `first`, or follows it through a chain of links. That's so just if it's in every set
// that has `first`, and has the dependents of each of its hearings.
pub spec fn leads_to(schedule: Schedule, first: HearingId, last: HearingId) -> Bool {
  every set: [HearingId] {
    if set.has(first) and has_all_dependents(schedule, set) { set.has(last) }
  }
}

spec fn has_all_dependents(schedule: Schedule, set: [HearingId]) -> Bool {
  every predecessor: HearingId {
    every dependent: HearingId {
      if set.has(predecessor) and schedule.gaps.has(predecessor, dependent) { set.has(dependent) }
    }
  }
}
