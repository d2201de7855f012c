// Adjourns a court hearing, moves the hearings that depend on it, and tells their parties in time.

pub module

must only panic explicitly

import ./absences { Absences, are_in_order_and_apart, covers }
import ./backlog
import ./calendar
import ./cascade { Adjournment }
import ./diary { Diary }
import ./links { is_held_in_place, move_together }
import ./notices {
  Parties, has_true_names, is_excused, is_never_ahead, is_owed, is_told_or_reported,
}
import ./recipient { deliver }
import ./schedule { NewDates, Schedule, date_of, is_soonest_first }

import runs
import time { Date, days_between }

pub type Calendar = calendar.Calendar
pub type Days = calendar.Days
pub type Weekday = calendar.Weekday
pub type DailyLimit = backlog.DailyLimit
pub type Span = absences.Span
pub type Hearing = schedule.Hearing
pub type HearingId = schedule.HearingId
pub type Move = cascade.Move
pub type Refusal = schedule.Refusal
pub type Party = recipient.Party
pub type PartyId = notices.PartyId
pub type Notifier = notices.Notifier
pub type Notice = notices.Notice
pub type Undelivered = notices.Undelivered
pub type Unsent = notices.Unsent
pub type Obstacle = notices.Obstacle

// The hearings have moved in both cases.
pub type Outcome =
  | all_sent(moves: List<Move>)
  | some_unsent(moves: List<Move>, unsent: List<Unsent>)

// It's unique because a copy would send the same notices again.
pub unique type Court {
  pub readonly calendar: Calendar,
  pub readonly notice_days: Days,
  pub readonly daily_limit: DailyLimit? = none,
  schedule: Schedule = Schedule.new(),
  parties: Parties = Parties.new(),
  absences: Absences = Absences.new(),
}
  claim @parties.known_dates.joins(@schedule.hearings, @parties.by_id)

  // This is why every move leaves its parties owed a notice.
  claim is_never_ahead(@parties.known_dates, @schedule.hearings)

  // These bind every method that changes a Court, including any that's added later.
  claim every method {
    identical(@calendar, old @calendar) and @notice_days == old @notice_days
  }
  claim every method except [link] { identical(@schedule.gaps, old @schedule.gaps) }
  claim every method except [mark_days, clear_days] { identical(@absences, old @absences) }
  claim every method except [set_daily_limit] { @daily_limit == old @daily_limit }
  claim every method except [fix, release] { identical(@schedule.fixed, old @schedule.fixed) }
  claim every method except [adjourn] {
    every id: HearingId {
      if (old self).hearing(id) is some(before) { @hearing(id) == before }
    }
  }
  claim every method {
    every id: PartyId {
      if (old self).party_name(id) is some(name) { @party_name(id) == name }
    }
  }

  // A hearing's date never changes while it's fixed.
  claim every method {
    every id in old @schedule.fixed { @hearing(id) == (old self).hearing(id) }
  }

  // What a party knows changes with each delivery and at no other time, so a notice stays owed
  // until it's delivered, and no longer.
  claim every method except [join] { records_deliveries(old self, self) }
  claim every method except [adjourn, resend] { deliver never called }
  claim every method except [join, adjourn, resend] {
    identical(@parties.known_dates, old @parties.known_dates)
  }

  // A notice has the right names, and takes its party from the date that they know to a later one.
  claim every method {
    before deliver(_, notice) {
      has_true_names(notice, old @schedule.hearings, old @parties.by_id)
        and (old self).known_date(notice.hearing, notice.party) == notice.old_date
        and days_between(notice.old_date, notice.new_date) > 0
    }
  }

// `every method` leaves out those that only read a Court, which could call a notifier too.
claim never uses deliver except [Court.adjourn, Court.resend]

// Runs `work`, inside which a Court can keep and call notifiers. The Court can't outlast it.
pub fn session<R: Owned, E>(work: scope fn() -> R fails E) -> R fails E { runs.keeping(work) }

// `notice_days` is the statutory minimum from the day that a notice is sent to its hearing.
pub fn Court.new(take calendar: Calendar, notice_days: Days) -> Court {
  claim identical(result.calendar, calendar) and result.notice_days == notice_days
  claim result.daily_limit is none

  Court { calendar, notice_days }
}

// Records a hearing as it's listed now. Its date doesn't have to be a court day.
pub fn Court.add_hearing(edit self, take title: Text, date: Date) -> HearingId {
  claim (old self).hearing(result) is none and @hearing(result) == Hearing { title, date }
  claim not @schedule.fixed.has(result)

  @schedule.add(Hearing { title, date })
}

pub fn Court.hearing(self, id: HearingId) -> read Hearing? { try @schedule.hearings.get(id) }

// Keeps `dependent` at least `gap` days after `predecessor`, which it has to be already.
pub fn Court.link(edit self, predecessor: HearingId, dependent: HearingId, gap: Days)
    fails Refusal {
  // It's only refused if it has to be, and it adds just what was asked for.
  claim succeeds
    == (predecessor != dependent
      and @hearing(predecessor) is some(first)
      and @hearing(dependent) is some(second)
      and days_between(first.date, second.date) >= gap)
  claim every first: HearingId {
    every second: HearingId {
      if succeeds and first == predecessor and second == dependent {
        @schedule.gaps.get(first, second)
          == max(gap, (old @schedule).gaps.get(first, second) else 0)
      } else {
        @schedule.gaps.get(first, second) == (old @schedule).gaps.get(first, second)
      }
    }
  }

  @schedule.link(predecessor, dependent, gap)
}

pub fn Court.add_party(edit self, take name: Text, take notifier: Notifier) -> PartyId {
  claim (old self).party_name(result) is none and @party_name(result) == name

  @parties.add(name, notifier)
}

// Notices that are already owed go through the new notifier too, at the next `resend`.
pub fn Court.set_notifier(edit self, party: PartyId, take notifier: Notifier) fails Refusal {
  claim succeeds == @parties.by_id.has(party)

  if not @parties.by_id.has(party) { fail :unknown_party }
  @parties.set_notifier(party, notifier)
}

// Makes `party` a party to `hearing`. `known_date` is the last date that they were given for it,
// and if that's earlier than the hearing's, they're owed a notice. Without it, they're taken to
// know the present date.
pub fn Court.join(edit self, party: PartyId, hearing: HearingId, known_date: Date? = none)
    fails Refusal {
  claim if succeeds { @parties.known_dates.has(hearing, party) }
  claim if fails { identical(self, old self) }
  claim if (old self).join_refusal(party, hearing, known_date) is some(reason) {
    fails refusal and refusal == reason
  } else {
    succeeds
  }

  // A newcomer knows the date that they joined with, or else the present one. Nobody else's notices
  // change, nor theirs if they join again.
  claim every id: HearingId {
    every other: PartyId {
      if succeeds
          and id == hearing
          and other == party
          and (old self).known_date(id, other) is none {
        @known_date(id, other) == (known_date else @hearing(id)?.date)
      } else {
        @known_date(id, other) == (old self).known_date(id, other)
      }
    }
  }

  if not @parties.by_id.has(party) { fail :unknown_party }
  listed = @schedule.hearings.get(hearing) else fail :unknown_hearing
  if known_date is some(given) {
    if given > listed.date { fail :after_hearing(listed.date) }
    if @known_date(hearing, party) is some(last) and last != given { fail :not_as_given(last) }
  }

  @parties.join(party, hearing, known_date else listed.date)
}

// The last date that `party` was given for `hearing`, or none if they aren't a party to it or an id
// is unknown. Give it to `join` to rebuild a Court that owes the same notices.
pub fn Court.known_date(self, hearing: HearingId, party: PartyId) -> Date? {
  @parties.known_dates.get(hearing, party)
}

// Marks the days from `first` to `last`, both included, as days when `party` can't attend. It moves
// nothing, and returns their hearings on those days, soonest first, for the clerk to adjourn.
pub fn Court.mark_days(edit self, party: PartyId, first: Date, last: Date) -> List<HearingId>
    fails Refusal {
  claim if fails { identical(self, old self) }
  claim if @span_refusal(party, first, last) is some(reason) {
    fails refusal and refusal == reason
  } else {
    succeeds
  }

  claim every other: PartyId {
    every date: Date {
      @is_marked(other, date)
        == ((old self).is_marked(other, date)
          or (succeeds and other == party and first <= date <= last))
    }
  }

  claim if succeeds {
    every id: HearingId {
      result.has(id)
        == (@known_date(id, party) is not none
          and @hearing(id) is some(listed)
          and first <= listed.date <= last)
    }
  }

  claim if succeeds { is_soonest_first(result, @schedule.hearings) }

  span = @checked_span(party, first, last)
  @absences.mark(party, span)
  @schedule.within(span, @parties.known_dates.lefts_of(party))
}

// Lets `party` attend from `first` to `last`, however those days were marked.
pub fn Court.clear_days(edit self, party: PartyId, first: Date, last: Date) fails Refusal {
  claim if fails { identical(self, old self) }
  claim if @span_refusal(party, first, last) is some(reason) {
    fails refusal and refusal == reason
  } else {
    succeeds
  }

  claim every other: PartyId {
    every date: Date {
      @is_marked(other, date)
        == ((old self).is_marked(other, date)
          and not (succeeds and other == party and first <= date <= last))
    }
  }

  @absences.clear(party, @checked_span(party, first, last))
}

// Returns the days when `party` can't attend, in order. Spans that overlap or touch come as one.
pub fn Court.marked_days(self, party: PartyId) -> List<Span> fails Refusal {
  claim if @party_name(party) is none { fails :unknown_party } else { succeeds }
  claim if succeeds {
    are_in_order_and_apart(result)
      and every date: Date { covers(result, date) == @is_marked(party, date) }
  }

  if not @parties.by_id.has(party) { fail :unknown_party }
  @absences.spans_of(party)
}

// Limits how many hearings a day may hold once any has been moved to it, or removes the limit if
// it's none. It moves nothing, even from a day that's over the limit.
pub fn Court.set_daily_limit(edit self, limit: DailyLimit?) {
  claim @daily_limit == limit

  @daily_limit = limit
}

// Keeps `hearing` on its date until it's released. It moves nothing and sends nothing.
pub fn Court.fix(edit self, hearing: HearingId) fails Refusal {
  claim if @hearing(hearing) is none { fails :unknown_hearing } else { succeeds }
  claim every id: HearingId {
    @schedule.fixed.has(id) == ((old @schedule).fixed.has(id) or (succeeds and id == hearing))
  }

  @schedule.set_fixed(hearing, true)
}

// Lets `hearing` move again, however often it was fixed.
pub fn Court.release(edit self, hearing: HearingId) fails Refusal {
  claim if @hearing(hearing) is none { fails :unknown_hearing } else { succeeds }
  claim every id: HearingId {
    @schedule.fixed.has(id) == ((old @schedule).fixed.has(id) and id != hearing)
  }

  @schedule.set_fixed(hearing, false)
}

pub fn Court.is_fixed(self, hearing: HearingId) -> Bool fails Refusal {
  claim if @hearing(hearing) is none { fails :unknown_hearing } else { succeeds }
  claim if succeeds { result == @schedule.fixed.has(hearing) }

  if not @schedule.hearings.has(hearing) { fail :unknown_hearing }
  @schedule.fixed.has(hearing)
}

// Returns the earliest date, on or after `start`, that passes all the checks on a clerk's date, or
// none if none does, as for a fixed hearing. Adjourning to it is still refused if a dependent
// hearing has no day left, or is fixed and would have to move.
pub fn Court.next_date(self, hearing: HearingId, start: Date, today: Date) -> Date? fails Refusal {
  claim terminates
  claim if @hearing(hearing) is none { fails :unknown_hearing } else { succeeds }
  claim if succeeds and result is some(found) {
    found >= start and @passes_checks(hearing, found, today)
  }

  claim every date: Date {
    if date >= start and @passes_checks(hearing, date, today) {
      succeeds and result is some(found) and found <= date
    }
  }

  @diary().next_date(hearing, start, today, @notice_days)
}

// Returns the moves that `adjourn` would make, in order of their new dates, and changes nothing.
pub fn Court.preview(self, hearing: HearingId, new_date: Date, today: Date) -> List<Move>
    fails Refusal {
  claim terminates

  // A fixed hearing is refused whatever the date. Otherwise a refusal gives the first rule that the
  // clerk's date breaks.
  claim if @schedule.fixed.has(hearing) { fails :fixed(id, _) and id == hearing }
  claim if fails :fixed(id, title) { @schedule.fixed.has(id) and @hearing(id)?.title == title }
  claim if @hearing(hearing) is not none and is_held_in_place(@schedule, hearing) {
    fails :fixed(id, _) and move_together(@schedule, hearing, id)
  } else if @date_refusal(hearing, new_date, today) is some(reason) {
    fails refusal and refusal == reason
  } else if @is_anyone_away(hearing, new_date) {
    fails :cannot_attend(party, name)
      and @is_needed(party, hearing)
      and @is_marked(party, new_date)
      and @party_name(party) == name
  } else if not @has_room(hearing, new_date) {
    fails :no_room(limit) and @daily_limit == limit
  } else {
    succeeds or fails :no_court_day(_) or fails :fixed(_, _) or fails :no_day_within_limit(_, _)
  }

  // The calendar is never blamed for an adjournment that would succeed with no limit.
  claim if fails :no_court_day(_) or fails :not_a_court_day {
    not @adjournment(hearing, new_date).is_possible()
  }

  // The limit is only blamed for a dependent hearing if removing it would be enough.
  claim if fails :no_day_within_limit(_, limit) {
    @daily_limit == limit and @adjournment(hearing, new_date).is_possible()
  }

  // `stet add` only runs the short search, which needs this step.
  prove @is_anyone_away(hearing, new_date) == not @diary().can_all_attend(hearing, new_date)
  list_moves(@schedule, @adjournment(hearing, new_date).plan(today, @notice_days))
}

// Moves `hearing` to `new_date`, and the hearings that depend on it as far as they have to go. Then
// it sends their parties notice. `today` is the day on which the notifiers will send them.
pub fn Court.adjourn(edit self, hearing: HearingId, new_date: Date, today: Date) -> Outcome
    fails Refusal uses tasks {
  claim if fails { identical(self, old self) and deliver never called }
  claim if succeeds {
    @hearing(hearing) is some(adjourned) and adjourned.date == new_date
  }

  // It does just what `preview` said that it would.
  claim if (old self).preview(hearing, new_date, today) returns moves {
    succeeds and moves_in(result) == moves
  }

  claim if (old self).preview(hearing, new_date, today) fails previewed {
    fails refusal and refusal == previewed
  }

  claim if succeeds { lists_changes(moves_in(result), old @schedule, @schedule) }

  // No hearing is lost, and one that moves goes to a later court day that leaves time for notice.
  claim every id: HearingId {
    if (old self).hearing(id) is some(before) {
      @hearing(id) is some(after)
        and after.title == before.title
        and (after.date == before.date
          or (days_between(before.date, after.date) > 0
            and @calendar.is_court_day(after.date)
            and days_between(today, after.date) >= @notice_days))
    }
  }

  // No hearing is moved to a day that one of its parties can't attend.
  claim every id: HearingId {
    every party: PartyId {
      if @hearing(id) is some(after)
          and after.date != (old self).hearing(id)?.date
          and @known_date(id, party) is not none {
        not @is_marked(party, after.date)
      }
    }
  }

  // Nor to a day that then holds more than the limit.
  claim every id: HearingId {
    if @daily_limit is some(limit)
        and @hearing(id) is some(after)
        and after.date != (old self).hearing(id)?.date {
      @schedule.count_on(after.date) <= limit
    }
  }

  // With no limit, it succeeds if any dates would keep the rules, and puts no hearing later than
  // they would.
  claim every other: NewDates {
    if @daily_limit is none
        and (old self).adjournment(hearing, new_date).allows(other)
        and days_between(today, new_date) >= @notice_days {
      succeeds and every id: HearingId {
        if @hearing(id) is some(after) {
          days_between(after.date, date_of(old @schedule, other, id)) >= 0
        }
      }
    }
  }

  // A notice leaves the statutory days, and none is delivered twice.
  claim before deliver(_, notice) {
    notice.issued_on == today and days_between(today, notice.new_date) >= old @notice_days
  }

  claim before deliver(_, notice) {
    every deliver(_, earlier) returned _ { not earlier.is_for(notice.hearing, notice.party) }
  }

  // A notice goes to a party of a hearing that moved, and gives its new date.
  claim every deliver(_, notice) returned _ {
    is_owed(old @parties.known_dates, @schedule.hearings, notice)
      and @hearing(notice.hearing)?.date != (old self).hearing(notice.hearing)?.date
  }

  // Each party of each hearing that moved gets a notice, or else it's reported as undelivered.
  claim if succeeds {
    every id: HearingId {
      every party: PartyId {
        if (old @parties.known_dates).has(id, party)
            and @hearing(id)?.date != (old self).hearing(id)?.date {
          (any deliver(_, notice) returned _ { notice.is_for(id, party) })
            or (result is :some_unsent(_, unsent)
              and any entry in unsent { entry.notice.is_for(id, party) })
        }
      }
    }
  }

  // It only reports a notice that was owed and whose notifier failed. None is ever too late.
  claim if succeeds and result is :some_unsent(_, unsent) {
    not unsent.is_empty() and every entry in unsent {
      is_owed(old @parties.known_dates, @schedule.hearings, entry.notice)
        and is_excused(entry, today, @notice_days)
        and entry.obstacle is :undelivered(_)
    }
  }

  new_dates = @adjournment(hearing, new_date).plan(today, @notice_days)
  moves = list_moves(@schedule, new_dates)
  @schedule.move_all(new_dates)
  prove is_never_ahead(@parties.known_dates, @schedule.hearings)
  moved = moves.map(move => move.hearing)
  prove every id: HearingId { moved.has(id) == new_dates.has(id) }
  prove every id: HearingId {
    moved.has(id) == (@schedule.hearings.get(id)?.date != (old @schedule).hearings.get(id)?.date)
  }

  unsent = @parties.notify(@schedule.hearings, moved, today, @notice_days)
  if unsent.is_empty() { :all_sent(moves) } else { :some_unsent(moves, unsent) }
}

// Sends each notice that's still owed, if there's time, and returns those that remain. A notice
// that's too late remains until its hearing is adjourned again.
pub fn Court.resend(edit self, today: Date) -> List<Unsent> uses tasks {
  claim identical(@schedule, old @schedule)
  claim before deliver(_, notice) {
    is_owed(old @parties.known_dates, old @schedule.hearings, notice)
      and notice.issued_on == today
      and days_between(today, notice.new_date) >= old @notice_days
  }

  claim before deliver(_, notice) {
    every deliver(_, earlier) returned _ { not earlier.is_for(notice.hearing, notice.party) }
  }

  // Whatever is still owed is returned, and was either too late or tried without success.
  claim every entry in result {
    is_owed(old @parties.known_dates, @schedule.hearings, entry.notice)
      and is_excused(entry, today, @notice_days)
  }

  claim every id: HearingId {
    every party: PartyId {
      is_told_or_reported(@parties.known_dates, @schedule.hearings, result, id, party)
    }
  }

  untold = @parties.untold_hearings(@schedule.hearings)
  @parties.notify(@schedule.hearings, untold, today, @notice_days)
}

fn Court.checked_span(self, party: PartyId, first: Date, last: Date) -> Span fails Refusal {
  if not @parties.by_id.has(party) { fail :unknown_party }
  if last < first { fail :ends_before_start }
  Span { first, last }
}

fn Court.diary(self) -> Diary {
  Diary {
    schedule: @schedule,
    calendar: @calendar,
    parties: @parties,
    absences: @absences,
    daily_limit: @daily_limit,
  }
}

fn Court.adjournment(self, hearing: HearingId, date: Date) -> Adjournment {
  Adjournment { diary: @diary(), hearing, date }
}

fn list_moves(schedule: Schedule, new_dates: NewDates) -> List<Move> {
  proved require every id, _ in new_dates { schedule.hearings.has(id) }
  claim every move in result {
    new_dates.get(move.hearing) == move.new_date
      and schedule.hearings.get(move.hearing)?.date == move.old_date
  }

  claim is_in_order_without_repeats(result)
  claim every id, _ in new_dates {
    any move in result { move.hearing == id }
  }

  var moves = new_dates.map((hearing, new_date) => Move {
    hearing,
    old_date: schedule.hearings.at(hearing).date,
    new_date,
  })

  moves.sort_by(move => move.new_date)
  moves
}

pub spec fn Court.party_name(self, party: PartyId) -> Text? { @parties.by_id.get(party)?.name }

pub spec fn Court.is_marked(self, party: PartyId, date: Date) -> Bool {
  @absences.is_marked(party, date)
}

spec fn records_deliveries(before: Court, after: Court) -> Bool {
  (every deliver(_, notice) returned _ {
    before.known_date(notice.hearing, notice.party) == notice.old_date
      and after.known_date(notice.hearing, notice.party) == notice.new_date
      and after.hearing(notice.hearing)?.date == notice.new_date
      and days_between(notice.old_date, notice.new_date) > 0
  })
    and every id: HearingId {
      every party: PartyId {
        after.known_date(id, party) == before.known_date(id, party)
          or any deliver(_, notice) returned _ { notice.is_for(id, party) }
      }
    }
}

spec fn Court.date_refusal(self, hearing: HearingId, new_date: Date, today: Date) -> Refusal? {
  listed = @hearing(hearing) else return :unknown_hearing
  if days_between(listed.date, new_date) <= 0 { return :not_later(listed.date) }
  if not @calendar.is_court_day(new_date) { return :not_a_court_day }
  if days_between(today, new_date) < @notice_days { return :too_little_notice(@notice_days) }
  none
}

spec fn Court.passes_checks(self, hearing: HearingId, date: Date, today: Date) -> Bool {
  not is_held_in_place(@schedule, hearing)
    and @date_refusal(hearing, date, today) is none
    and not @is_anyone_away(hearing, date)
    and @has_room(hearing, date)
}

// This asks the code, so the claims that use it don't say that the room is counted rightly.
spec fn Court.has_room(self, hearing: HearingId, date: Date) -> Bool {
  @diary().has_room(hearing, date)
}

spec fn Court.is_anyone_away(self, hearing: HearingId, date: Date) -> Bool {
  any party: PartyId { @is_needed(party, hearing) and @is_marked(party, date) }
}

// They're a party to `hearing`, or to one that moves together with it.
spec fn Court.is_needed(self, party: PartyId, hearing: HearingId) -> Bool {
  any id: HearingId {
    move_together(@schedule, hearing, id) and @parties.known_dates.has(id, party)
  }
}

spec fn Court.join_refusal(self, party: PartyId, hearing: HearingId, date: Date?) -> Refusal? {
  if @party_name(party) is none { return :unknown_party }
  listed = @hearing(hearing) else return :unknown_hearing
  given = try date
  if days_between(listed.date, given) > 0 { return :after_hearing(listed.date) }
  last = try @known_date(hearing, party)
  if given == last { none } else { :not_as_given(last) }
}

spec fn Court.span_refusal(self, party: PartyId, first: Date, last: Date) -> Refusal? {
  if @party_name(party) is none { return :unknown_party }
  if days_between(first, last) < 0 { :ends_before_start } else { none }
}

spec fn moves_in(outcome: Outcome) -> [Move] {
  match outcome {
    :all_sent(moves) | :some_unsent(moves, _) => moves
  }
}

// There's one move for each hearing whose date changed, with its true dates, and there are no
// others.
spec fn lists_changes(moves: [Move], before: Schedule, after: Schedule) -> Bool {
  is_in_order_without_repeats(moves)
    and (every move in moves {
      before.hearings.get(move.hearing)?.date == move.old_date
        and after.hearings.get(move.hearing)?.date == move.new_date
        and move.old_date != move.new_date
    })
    and every id: HearingId {
      before.hearings.get(id)?.date == after.hearings.get(id)?.date
        or any move in moves { move.hearing == id }
    }
}

spec fn is_in_order_without_repeats(moves: [Move]) -> Bool {
  every second in 0..moves.size {
    every first in 0..second {
      moves[first].new_date <= moves[second].new_date
        and moves[first].hearing != moves[second].hearing
    }
  }
}
