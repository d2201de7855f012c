// Hearings, their dates and the gaps that they have to keep. Nothing here sends a notice.
import idmap { Id, IdMap, ManyToMany }
import time { Date, days_between }
import ./absences { Span }
import ./calendar { Days }
import ./notices { PartyId }

pub data Hearing { title: Text, date: Date }
pub type HearingId = Id<Hearing>

// The hearings that move, each with its new date.
pub type NewDates = Map<HearingId, Date>

// Why a change wasn't made.
pub type Refusal =
  | unknown_hearing
  | unknown_party
  | follows_itself
  | gap_not_kept(days_apart: Int, gap: Days)
  | not_later(listed: Date)
  | not_a_court_day
  | too_little_notice(notice_days: Days)
  | no_court_day(dependent: Hearing)
  | after_hearing(listed: Date)
  | not_as_given(known_date: Date)
  | ends_before_start
  | cannot_attend(party: PartyId, name: Text)
  | no_room(daily_limit: Int)
  | fixed(hearing: HearingId, title: Text)
  | no_day_within_limit(dependent: Hearing, daily_limit: Int)

Refusal is Shown {
  fn text(self) -> Text {
    match self {
      :unknown_hearing => "the court has no such hearing"
      :unknown_party => "the court has no such party"
      :follows_itself => "a hearing can't follow itself"
      :gap_not_kept(days_apart, gap) =>
        "the gap in days has to be at least {gap}, and the listed dates make it {days_apart}"
      :not_later(listed) => "the new date has to be after {listed}, when the hearing is listed now"
      :not_a_court_day => "the court doesn't sit on that day"
      :too_little_notice(notice_days) =>
        "the parties need {notice_days.with_noun("day", "days")} of notice"
      :no_court_day(dependent) => "the calendar has no court day late enough for {dependent.title}"
      :after_hearing(listed) =>
        "a party can't have been given a date after {listed}, when the hearing is listed now"
      :not_as_given(known_date) => "the party has joined already, and was last given {known_date}"
      :ends_before_start => "a span of days can't end before it starts"
      :cannot_attend(_, name) => "{name} can't attend on that day"
      :no_room(daily_limit) =>
        "that day has no room, with a limit of {daily_limit.with_noun("hearing", "hearings")} a day"
      :fixed(_, title) => "{title} is fixed to its date, and can't be moved"
      :no_day_within_limit(dependent, daily_limit) =>
        "the limit of {daily_limit.with_noun("hearing", "hearings")} a day "
          + "leaves no day for {dependent.title}"
    }
  }
}

pub type Schedule {
  pub readonly hearings: IdMap<Hearing> = IdMap.new(),

  // From each predecessor to each hearing that depends on it.
  pub readonly gaps: ManyToMany<Hearing, Hearing, Days> = ManyToMany.new(),

  // The hearings whose dates mustn't change.
  pub readonly fixed: Set<HearingId> = Set(),
}
  claim @gaps.joins(@hearings, @hearings)
  claim every id in @fixed { @hearings.has(id) }

  // A hearing always follows each of its predecessors by at least the required gap.
  claim every predecessor: HearingId {
    every dependent: HearingId {
      if @gaps.get(predecessor, dependent) is some(gap) {
        days_between(@hearings.at(predecessor).date, @hearings.at(dependent).date) >= gap
      }
    }
  }

pub fn Schedule.new() -> Schedule { Schedule {} }

pub fn Schedule.add(edit self, take hearing: Hearing) -> HearingId { @hearings.add(hearing) }

// Two links between the same hearings both have to hold, so the longer gap is kept.
pub fn Schedule.link(edit self, predecessor: HearingId, dependent: HearingId, gap: Days) {
  claim if succeeds {
    @gaps.get(predecessor, dependent) is some(kept) and kept >= gap
  }

  claim if fails { identical(self, old self) }
  claim identical(@hearings, old @hearings)

  // No link is dropped or shortened.
  claim every first: HearingId {
    every second: HearingId {
      if (old @gaps).get(first, second) is some(earlier) {
        @gaps.get(first, second) is some(kept) and kept >= earlier
      }
    }
  }

  first = @hearings.get(predecessor) else fail Refusal.unknown_hearing
  second = @hearings.get(dependent) else fail Refusal.unknown_hearing
  if predecessor == dependent { fail Refusal.follows_itself }

  // This also refuses a circle of links that no dates could satisfy.
  days_apart = days_between(first.date, second.date)
  if days_apart < gap { fail Refusal.gap_not_kept(days_apart, gap) }

  if not @gaps.add(predecessor, dependent, gap) {
    edit kept = @gaps.at(predecessor, dependent)
    kept = max(kept, gap)
  }
}

pub fn Schedule.set_fixed(edit self, id: HearingId, is_fixed: Bool) {
  if not @hearings.has(id) { fail Refusal.unknown_hearing }
  if is_fixed { @fixed.add(id) } else { @fixed.swap_remove(id) }
}

// Returns those of `ids` that are listed within `span`, soonest first.
pub fn Schedule.within(self, span: Span, ids: [HearingId]) -> List<HearingId> {
  proved require every id in ids { @hearings.has(id) }
  claim every id: HearingId {
    result.has(id) == (ids.has(id) and span.has(@hearings.at(id).date))
  }

  claim is_soonest_first(result, @hearings)

  soonest_first(ids.filter(id => span.has(@hearings.at(id).date)), @hearings)
}

// Returns `ids` in order of their dates. Those on one day keep their order.
pub fn soonest_first(ids: [HearingId], hearings: IdMap<Hearing>) -> List<HearingId> {
  proved require every id in ids { hearings.has(id) }
  claim every id: HearingId { result.has(id) == ids.has(id) }
  claim is_soonest_first(result, hearings)

  // The dates are looked up before the sort. To prove a lookup in its key, we'd have to know that
  // `sort_by` only passes it the list's own items, and std only assumes that.
  var dated = ids.map(id => (hearings.at(id).date, id))
  dated.sort_by(entry => entry.0)
  dated.map(entry => entry.1)
}

// Moves the hearings all at once, since a gap may not hold until they have all moved.
pub fn Schedule.move_all(edit self, new_dates: NewDates) {
  proved require every id, _ in new_dates { @hearings.has(id) and not @fixed.has(id) }
  proved require every id: HearingId { are_gaps_kept(self, new_dates, id) }
  claim identical(@gaps, old @gaps) and identical(@fixed, old @fixed)
  claim every id: HearingId { @hearings.has(id) == (old @hearings).has(id) }
  claim every id: HearingId {
    if @hearings.has(id) { @hearings.at(id).date == date_of(old self, new_dates, id) }
  }

  claim every id: HearingId { @hearings.get(id)?.title == (old @hearings).get(id)?.title }
  claim every date: Date {
    @count_on(date) == (old @hearings).ids().count(id => (old self).is_on(new_dates, id, date))
  }

  for moved, date in new_dates {
    invariant @hearings.ids() == (old @hearings).ids()
    invariant every id: HearingId { @hearings.get(id)?.title == (old @hearings).get(id)?.title }
    invariant every id: HearingId { @hearings.has(id) == (old @hearings).has(id) }
    invariant every id: HearingId {
      if @hearings.has(id) {
        @hearings.at(id).date
          == if _rest.has(id) {
            (old @hearings).at(id).date
          } else {
            date_of(old self, new_dates, id)
          }
      }
    }

    @hearings.at(moved).date = date
  }
}

pub spec fn is_soonest_first(ids: [HearingId], hearings: IdMap<Hearing>) -> Bool {
  every at in 1..ids.size {
    hearings.get(ids[at - 1]) is some(first)
      and hearings.get(ids[at]) is some(second)
      and first.date <= second.date
  }
}

// No day that a hearing moves to then holds more than `limit`.
pub spec fn fits_limit(schedule: Schedule, new_dates: NewDates, limit: Int) -> Bool {
  every _, date in new_dates {
    schedule.hearings.ids().count(id => schedule.is_on(new_dates, id, date)) <= limit
  }
}

pub spec fn Schedule.is_on(self, new_dates: NewDates, id: HearingId, date: Date) -> Bool {
  @hearings.has(id) and date_of(self, new_dates, id) == date
}

pub spec fn Schedule.count_on(self, date: Date) -> Int {
  @hearings.ids().count(id => @hearings.get(id)?.date == date)
}

pub spec fn are_gaps_kept(schedule: Schedule, new_dates: NewDates, predecessor: HearingId) -> Bool {
  every dependent: HearingId { is_gap_kept(schedule, new_dates, predecessor, dependent) }
}

pub spec fn is_gap_kept(
  schedule: Schedule,
  new_dates: NewDates,
  predecessor: HearingId,
  dependent: HearingId,
) -> Bool {
  gap = schedule.gaps.get(predecessor, dependent) else return true
  days_between(date_of(schedule, new_dates, predecessor), date_of(schedule, new_dates, dependent))
    >= gap
}

pub spec fn date_of(schedule: Schedule, new_dates: NewDates, id: HearingId) -> Date {
  require schedule.hearings.has(id)

  new_dates.get(id) else schedule.hearings.at(id).date
}
