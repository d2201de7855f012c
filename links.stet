// Which hearings follow which, through any number of links.
import ./schedule { HearingId, Schedule }

import graph

type Direction = dependents | predecessors

// Returns `hearing`, and then the hearings that are linked with it both ways or in a circle. They
// always share its day.
pub fn circle_of(schedule: Schedule, hearing: HearingId) -> List<HearingId> {
  proved require schedule.hearings.has(hearing)
  claim every id: HearingId { result.has(id) == move_together(schedule, hearing, id) }

  date = schedule.hearings.at(hearing).date
  followers = reach(schedule, hearing, :dependents, id => schedule.hearings.get(id)?.date == date)
  reach(schedule, hearing, :predecessors, id => followers.has(id)).into_list()
}

// Returns `hearing` and all that follow it, in their circles. Most are a circle of one.
pub fn circles_from(schedule: Schedule, hearing: HearingId) -> List<List<HearingId>> {
  proved require schedule.hearings.has(hearing)

  followers = reach(schedule, hearing, :dependents, _ => true).into_list()
  links = followers.flat_map(id => schedule.gaps.rights_of(id).map(dependent => (id, dependent)))
  graph.strongly_connected_components(followers, links)
}

// Returns `start` and all that its links lead to, without passing through an unwanted hearing.
fn reach(
  schedule: Schedule,
  start: HearingId,
  direction: Direction,
  is_wanted: pure fn(HearingId) -> Bool,
) -> Set<HearingId> {
  var found = Set.of([start]), at = 0
  while at < found.size {
    linked = match direction {
      :dependents => schedule.gaps.rights_of(found.key_at(at))
      :predecessors => schedule.gaps.lefts_of(found.key_at(at))
    }

    for id in linked {
      if is_wanted(id) { found.add(id) }
    }

    at += 1
  }

  found
}

pub spec fn move_together(schedule: Schedule, a: HearingId, b: HearingId) -> Bool {
  leads_to(schedule, a, b) and leads_to(schedule, b, a)
}

// `last` is `first`, or follows it through a chain of links. That's so just if it's in every set
// that has `first`, and has the dependents of each of its hearings.
pub spec fn leads_to(schedule: Schedule, first: HearingId, last: HearingId) -> Bool {
  every set: Set<HearingId> {
    if set.has(first) and has_all_dependents(schedule, set) { set.has(last) }
  }
}

spec fn has_all_dependents(schedule: Schedule, set: Set<HearingId>) -> Bool {
  every predecessor: HearingId {
    every dependent: HearingId {
      if set.has(predecessor) and schedule.gaps.has(predecessor, dependent) { set.has(dependent) }
    }
  }
}
