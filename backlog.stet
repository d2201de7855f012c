// Gives out the places on each day, earliest day first, when there's a limit on hearings per day.
//
// The adjourned hearing and all that follow it start without a place. Once everything that a
// hearing follows has one, it keeps its old day if its gaps still hold, and otherwise it queues for
// a later one. So a hearing that may be leaving a day never holds a place there.
//
// A fixed hearing can't be leaving, so it holds its place from the start. The gaps before it are
// left for the caller to check.
import ./calendar { Days }
import ./cascade { Adjournment }
import ./links { circles_from }
import ./notices { Parties, PartyId }
import ./schedule { Hearing, HearingId, NewDates, Schedule }

import time { Date }

pub type DailyLimit = Int where it >= 1

// A hearing is left with no day. A Backlog can't tell whether the limit is to blame for that.
pub data Unplaced { hearing: Hearing }

// One hearing, or several that move together. `first` is the one whose turn they all take.
type Group {
  first: Hearing,
  hearings: List<HearingId>,
  parties: List<PartyId>,
  dependents: List<(Turn, Days)> = [],
}

// A group's position in the order that places are given out.
type Turn = Size

// `earliest` is the group's old date, or later if the links that are settled so far force that.
type Wait { open_links: Int = 0, earliest: Date }

pub type Backlog {
  limit: DailyLimit,
  groups: List<Group>,
  adjourned: Turn,
  places_taken: Map<Date, Size>,

  // A group is blocked while one that it follows has no place. If it then has to move, it's
  // upcoming until the first day that it could take, and due from that day on.
  blocked: Map<Turn, Wait>,
  upcoming: Map<Date, List<Turn>> = Map(),
  due: Heap<Turn> = Heap(),

  new_dates: NewDates = Map(),
}

pub fn Backlog.new(
  schedule: Schedule,
  parties: Parties,
  hearing: HearingId,
  limit: DailyLimit,
) -> Backlog {
  proved require schedule.hearings.has(hearing)

  var groups = groups_in_turn(schedule, parties, hearing), turns = Map<HearingId, Turn>()
  for turn, group in groups {
    for id in group.hearings { turns[id] = turn }
  }

  var blocked = Map<Turn, Wait>()
  for id, turn in turns {
    for dependent in schedule.gaps.rights_of(id) {
      if schedule.fixed.has(dependent) { continue }
      dependent_turn = turn_of(turns, dependent)
      if dependent_turn == turn { continue }
      edit group = groups.get(turn) else panic("each turn has a group")
      group.dependents.push((dependent_turn, schedule.gaps.at(id, dependent)))
      earliest = schedule.hearings.at(dependent).date
      blocked.get_or_insert(dependent_turn, Wait { earliest }).open_links += 1
    }
  }

  var places_taken = Map<Date, Size>()
  for id in schedule.hearings.ids() {
    if not turns.has(id) {
      places_taken.get_or_insert(schedule.hearings.at(id).date, 0) += 1
    }
  }

  Backlog { limit, groups, adjourned: turn_of(turns, hearing), places_taken, blocked }
}

fn groups_in_turn(schedule: Schedule, parties: Parties, hearing: HearingId) -> List<Group> {
  proved require schedule.hearings.has(hearing)

  var circles = circles_from(schedule, hearing)
  for edit circle in circles { circle.sort_with((a, b) => goes_before(schedule, a, b)) }
  circles.sort_with((a, b) => goes_before(schedule, first_of(a), first_of(b)))
  circles.map(hearings => Group {
    first: schedule.hearings.get(first_of(hearings)) else panic("a circle's hearings are listed"),
    hearings,
    parties: parties.of(hearings),
  })
}

// The earlier old date goes first, then the title that sorts first, then the one recorded first.
fn goes_before(schedule: Schedule, a: HearingId, b: HearingId) -> Bool {
  first = schedule.hearings.get(a) else panic("a circle's hearings are listed")
  second = schedule.hearings.get(b) else panic("a circle's hearings are listed")
  if first.date != second.date { return first.date < second.date }
  if first.title != second.title { return first.title < second.title }
  schedule.hearings.position_of(a) < schedule.hearings.position_of(b)
}

fn first_of(circle: [HearingId]) -> HearingId { circle.first() else panic("no circle is empty") }

fn turn_of(turns: Map<HearingId, Turn>, id: HearingId) -> Turn {
  turns.get(id) else panic("every hearing that could move is in a group")
}

// Whether the adjourned hearing, with any that move together with it, can have a place on `day`.
pub fn Backlog.has_room_on(self, day: Date) -> Bool {
  @could_fit(@adjourned) and @fits(@adjourned, day)
}

// Whether they would have room on a day that was empty.
pub fn Backlog.could_have_room(self) -> Bool {
  claim every day: Date { result or not @has_room_on(day) }

  @could_fit(@adjourned)
}

// Puts the adjourned hearing on the clerk's date, and fills each day from then on.
pub fn Backlog.fill_days(take self, adjournment: Adjournment) -> NewDates fails Unplaced {
  var day = adjournment.date
  @move(@adjourned, day)
  loop {
    decreases time.days_between(day, Date { year: 9999, month: 12, day: 31 })

    if @upcoming.swap_remove(day) is some(turns) {
      for turn in turns { @due.push(turn, is_sooner) }
    }

    if adjournment.calendar.is_court_day(day) { @fill(adjournment, day) }
    if @due.peek() is some(turn) {
      day = @group(turn).date_after(day, 1)
    } else if @upcoming.is_empty() {
      return @new_dates
    } else {
      day = day.plus_days(1) else panic("an upcoming group has a later day")
    }
  }
}

// Offers `day` to each group that's due, in turn, until it's full.
fn Backlog.fill(edit self, adjournment: Adjournment, day: Date) fails Unplaced {
  while @taken_on(day) < @limit and @due.pop(is_sooner) is some(turn) {
    decreases @blocked.size + @due.size

    if adjournment.absences.among(@group(turn).parties, day) is some(absence) {
      @put_off(turn, until_after: absence.until)
    } else if @fits(turn, day) {
      @move(turn, day)
    } else if @could_fit(turn) {
      @put_off(turn, until_after: day)
    } else {
      fail Unplaced { hearing: @group(turn).first }
    }
  }
}

fn Backlog.put_off(edit self, turn: Turn, until_after: Date) fails Unplaced {
  claim @blocked.size == old @blocked.size and @due.size == old @due.size

  @upcoming.get_or_insert(@group(turn).date_after(until_after, 1), []).push(turn)
}

// Whether `day` has room for this group, and for those that its coming would keep there. Only a gap
// of 0 can do that.
fn Backlog.fits(self, turn: Turn, day: Date) -> Bool {
  var needing_room: List<Turn> = [turn], settled_links = Map<Turn, Int>()
  var room = @limit - @taken_on(day)
  for at in 0..@groups.size {
    group = @group(needing_room.get(at) else break)
    if group.hearings.size > room { return false }
    room -= group.hearings.size
    for (dependent, gap) in group.dependents {
      if gap > 0 or @group(dependent).first.date != day { continue }
      wait = @blocked.get(dependent) else panic("a group is blocked until its links are settled")
      settled_links.increment(dependent)
      if settled_links.get(dependent) == wait.open_links and wait.earliest == day {
        needing_room.push(dependent)
      }
    }
  }

  true
}

fn Backlog.could_fit(self, turn: Turn) -> Bool { @group(turn).hearings.size <= @limit }

// Moves a group to `day`. Each group that this unblocks keeps its own day, or joins the queue.
fn Backlog.move(edit self, moved: Turn, day: Date) fails Unplaced {
  claim @blocked.size + @due.size <= old @blocked.size + old @due.size

  for id in copy @group(moved).hearings { @new_dates[id] = day }

  var placed: List<(Turn, Date)> = [(moved, day)]
  while placed.pop() is some((turn, date)) {
    decreases @blocked.size + placed.size

    group = @groups.get(turn) else panic("each turn has a group")
    for _ in group.hearings { @places_taken.get_or_insert(date, 0) += 1 }
    spec unsettled = @blocked.size + placed.size
    for (dependent, gap) in group.dependents {
      invariant @blocked.size + placed.size <= unsettled

      after_gap = @group(dependent).date_after(date, gap)
      edit wait =
        @blocked.get(dependent) else panic("a group is blocked until its links are settled")
      wait.earliest = max(wait.earliest, after_gap)
      wait.open_links -= 1
      if wait.open_links > 0 { continue }

      earliest = wait.earliest
      _ = @blocked.swap_remove(dependent)
      if earliest == @group(dependent).first.date {
        placed.push((dependent, earliest))
      } else if earliest == day {
        @due.push(dependent, is_sooner)
      } else {
        @upcoming.get_or_insert(earliest, []).push(dependent)
      }
    }
  }
}

fn Backlog.group(self, turn: Turn) -> read Group {
  @groups.get(turn) else panic("each turn has a group")
}

fn Backlog.taken_on(self, day: Date) -> Size { @places_taken.get(day) else 0 }

// Fails if the group would have to wait until after the last date that there is.
fn Group.date_after(self, date: Date, days: Days) -> Date fails Unplaced {
  date.plus_days(days) else fail Unplaced { hearing: @first }
}

fn is_sooner(a: Turn, b: Turn) -> Bool { a < b }
