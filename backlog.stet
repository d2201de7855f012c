// Gives out the places on each day, earliest day first, when there's a limit on hearings per day.
//
// The adjourned hearing and all that follow it start without a place. Once everything that a
// hearing follows has one, it keeps its old day if its gaps still hold, and otherwise it queues for
// a later one. So a hearing that may be leaving a day never holds a place there.
//
// A fixed hearing can't be leaving, so it holds its place from the start. The gaps before it are
// left for limit.stet to check.
import ./absences { Absences }
import ./calendar { Days, last_date }
import ./cascade { Adjournment }
import ./links { circles_from }
import ./notices { Parties, PartyId }
import ./schedule { Hearing, HearingId, NewDates, Schedule }

import time { Date }

pub type DailyLimit = Int where it >= 1

// A hearing is left with no day. A Backlog can't tell whether the limit is to blame for that.
pub data Unplaced { hearing: Hearing }

// Hearings that move together. Most circles have just one. `first` is the one whose turn they all
// take.
type Circle {
  first: Hearing,
  hearings: List<HearingId>,
  parties: List<PartyId>,
  dependents: List<(Turn, Days)> = [],
}

// A circle's position in the order that places are given out.
type Turn = Size

type Circles { in_turn: List<Circle> }

// `earliest` is the circle's old date, or later if the links that are settled so far force that.
type Wait { open_links: Int = 0, earliest: Date }

pub type Backlog {
  limit: DailyLimit,
  circles: Circles,
  adjourned: Turn,
  places_taken: Map<Date, Size>,

  // A circle is blocked while one that it follows has no place. If it then has to move, it's
  // upcoming until the first day that it could take, and due from that day on.
  blocked: Map<Turn, Wait>,
  upcoming: Map<Date, List<Turn>> = Map(),
  due: Heap<Turn> = Heap(),

  new_dates: NewDates = Map(),
}

pub fn Backlog.new(
  schedule: Schedule,
  parties: Parties,
  hearing: HearingId,
  limit: DailyLimit,
) -> Backlog {
  proved require schedule.hearings.has(hearing)

  var circles = Circles.new(schedule, parties, hearing), turns = Map<HearingId, Turn>()
  for turn, circle in circles.in_turn {
    for id in circle.hearings { turns[id] = turn }
  }

  var blocked = Map<Turn, Wait>()
  for turn, edit circle in circles.in_turn {
    for id in circle.hearings {
      for dependent in schedule.gaps.rights_of(id) {
        if schedule.fixed.has(dependent) { continue }
        dependent_turn = turn_of(turns, dependent)
        if dependent_turn == turn { continue }
        circle.dependents.push((dependent_turn, schedule.gaps.at(id, dependent)))
        earliest = schedule.hearings.at(dependent).date
        blocked.get_or_insert(dependent_turn, Wait { earliest }).open_links += 1
      }
    }
  }

  var places_taken = Map<Date, Size>()
  for id in schedule.hearings.ids() {
    if not turns.has(id) {
      places_taken.get_or_insert(schedule.hearings.at(id).date, 0) += 1
    }
  }

  Backlog { limit, circles, adjourned: turn_of(turns, hearing), places_taken, blocked }
}

// The circles of `hearing` and of all that it could push.
fn Circles.new(schedule: Schedule, parties: Parties, hearing: HearingId) -> Circles {
  proved require schedule.hearings.has(hearing)

  var circles = circles_from(schedule, hearing)
  for edit circle in circles { circle.sort_with((a, b) => goes_before(schedule, a, b)) }
  circles.sort_with((a, b) => goes_before(schedule, first_of(a), first_of(b)))
  in_turn = circles.map(hearings => Circle {
    first: schedule.hearings.get(first_of(hearings)) else panic("a circle's hearings are listed"),
    hearings,
    parties: parties.of(hearings),
  })

  Circles { in_turn }
}

fn Circles.at(self, turn: Turn) -> read Circle {
  @in_turn.get(turn) else panic("each turn has a circle")
}

// The earlier old date goes first, then the title that sorts first, then the one recorded first.
fn goes_before(schedule: Schedule, a: HearingId, b: HearingId) -> Bool {
  first = schedule.hearings.get(a) else panic("a circle's hearings are listed")
  second = schedule.hearings.get(b) else panic("a circle's hearings are listed")
  if first.date != second.date { return first.date < second.date }
  if first.title != second.title { return first.title < second.title }
  schedule.hearings.position_of(a) < schedule.hearings.position_of(b)
}

fn first_of(circle: [HearingId]) -> HearingId { circle.first() else panic("no circle is empty") }

fn turn_of(turns: Map<HearingId, Turn>, id: HearingId) -> Turn {
  turns.get(id) else panic("every hearing that could move is in a circle")
}

// Whether the adjourned hearing, with any that move together with it, can have a place on `day`.
pub fn Backlog.has_room_for_adjourned(self, day: Date) -> Bool {
  not @is_too_large(@adjourned) and @has_room_for(@adjourned, day)
}

// Whether they're more than even an empty day could hold.
pub fn Backlog.is_adjourned_too_large(self) -> Bool {
  claim every day: Date { not (result and @has_room_for_adjourned(day)) }

  @is_too_large(@adjourned)
}

// Puts the adjourned hearing on the clerk's date, and fills each day from then on.
pub fn Backlog.place_all(take self, adjournment: Adjournment) -> NewDates fails Unplaced {
  var day = adjournment.date
  @move(@adjourned, day)
  loop {
    decreases time.days_between(day, last_date)

    if @upcoming.swap_remove(day) is some(turns) {
      for turn in turns { @due.push(turn, is_sooner) }
    }

    if adjournment.diary.calendar.is_court_day(day) { @offer_day(adjournment.diary.absences, day) }
    if @due.peek() is some(turn) {
      day = @circles.at(turn).date_after(day, 1)
    } else if @upcoming.is_empty() {
      return @new_dates
    } else {
      day = day.plus_days(1) else panic("an upcoming circle has a later day")
    }
  }
}

// Offers `day` to each circle that's due, in turn, until it's full.
fn Backlog.offer_day(edit self, absences: Absences, day: Date) fails Unplaced {
  while @taken_on(day) < @limit and @due.pop(is_sooner) is some(turn) {
    decreases @blocked.size + @due.size

    if absences.among(@circles.at(turn).parties, day) is some(absence) {
      @put_off(turn, until_after: absence.until)
    } else if @has_room_for(turn, day) {
      @move(turn, day)
    } else if @is_too_large(turn) {
      fail Unplaced { hearing: @circles.at(turn).first }
    } else {
      @put_off(turn, until_after: day)
    }
  }
}

fn Backlog.put_off(edit self, turn: Turn, until_after: Date) fails Unplaced {
  claim @blocked.size == old @blocked.size and @due.size == old @due.size

  @upcoming.get_or_insert(@circles.at(turn).date_after(until_after, 1), []).push(turn)
}

// Whether `day` has room for this circle, and for those that its coming would keep there. Only a
// gap of 0 can do that.
fn Backlog.has_room_for(self, turn: Turn, day: Date) -> Bool {
  var needing_room: List<Turn> = [turn], settled_links = Map<Turn, Int>()
  var room = @limit - @taken_on(day)
  for at in 0..@circles.in_turn.size {
    circle = @circles.at(needing_room.get(at) else break)
    if circle.hearings.size > room { return false }
    room -= circle.hearings.size
    for (dependent, gap) in circle.dependents {
      if gap > 0 or @circles.at(dependent).first.date != day { continue }
      wait = @blocked.get(dependent) else panic("a circle is blocked until its links are settled")
      settled_links.increment(dependent)
      if settled_links.get(dependent) == wait.open_links and wait.earliest == day {
        needing_room.push(dependent)
      }
    }
  }

  true
}

fn Backlog.is_too_large(self, turn: Turn) -> Bool { @circles.at(turn).hearings.size > @limit }

// Moves a circle to `day`. Each circle that this unblocks keeps its own day, or joins the queue.
fn Backlog.move(edit self, moved: Turn, day: Date) fails Unplaced {
  claim @blocked.size + @due.size <= old @blocked.size + old @due.size

  for id in copy @circles.at(moved).hearings { @new_dates[id] = day }

  var placed: List<(Turn, Date)> = [(moved, day)]
  while placed.pop() is some((turn, date)) {
    decreases @blocked.size + placed.size

    circle = @circles.at(turn)
    for _ in circle.hearings { @places_taken.get_or_insert(date, 0) += 1 }
    spec unsettled = @blocked.size + placed.size
    for (dependent, gap) in circle.dependents {
      invariant @blocked.size + placed.size <= unsettled

      after_gap = @circles.at(dependent).date_after(date, gap)
      edit wait =
        @blocked.get(dependent) else panic("a circle is blocked until its links are settled")
      wait.earliest = max(wait.earliest, after_gap)
      wait.open_links -= 1
      if wait.open_links > 0 { continue }

      earliest = wait.earliest
      _ = @blocked.swap_remove(dependent)
      if earliest == @circles.at(dependent).first.date {
        placed.push((dependent, earliest))
      } else if earliest == day {
        @due.push(dependent, is_sooner)
      } else {
        @upcoming.get_or_insert(earliest, []).push(dependent)
      }
    }
  }
}

fn Backlog.taken_on(self, day: Date) -> Size { @places_taken.get(day) else 0 }

// Fails if the circle would have to wait until after the last date that there is.
fn Circle.date_after(self, date: Date, days: Days) -> Date fails Unplaced {
  date.plus_days(days) else fail Unplaced { hearing: @first }
}

fn is_sooner(a: Turn, b: Turn) -> Bool { a < b }
