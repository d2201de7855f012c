// Which days a hearing could be put on, with the court as it stands.
import ./absences { Absences }
import ./backlog { Backlog, DailyLimit }
import ./calendar { Calendar, Days, last_date }
import ./links { circle_of, fixed_in_circle, is_held_in_place, move_together }
import ./notices { Parties, PartyId }
import ./schedule { HearingId, Refusal, Schedule }

import time { Date, days_between }

// All that decides a date, borrowed from a Court.
pub data Diary {
  schedule: read Schedule,
  calendar: read Calendar,
  parties: read Parties,
  absences: read Absences,
  daily_limit: DailyLimit?,
}

// Fails with the first check that a clerk's date doesn't pass. Under a limit there's one more, for
// room, which limit.stet makes.
pub fn Diary.check_date(self, hearing: HearingId, date: Date, today: Date, notice_days: Days) {
  proved require @parties.known_dates.joins(@schedule.hearings, @parties.by_id)

  listed = @schedule.hearings.get(hearing) else fail Refusal.unknown_hearing
  if fixed_in_circle(@schedule, hearing) is some(id) {
    fail Refusal.fixed(id, @schedule.hearings.at(id).title)
  }

  if date <= listed.date { fail Refusal.not_later(listed.date) }
  if not @calendar.is_court_day(date) { fail Refusal.not_a_court_day }
  if days_between(today, date) < notice_days { fail Refusal.too_little_notice(notice_days) }
  if @absences.may_have_any()
      and @absences.among(@parties.of(circle_of(@schedule, hearing)), date) is some(absence) {
    fail Refusal.cannot_attend(absence.party, @parties.by_id.at(absence.party).name)
  }
}

// Returns the first date from `start` on that would pass `check_date` and have room.
pub fn Diary.next_date(
  self,
  hearing: HearingId,
  start: Date,
  today: Date,
  notice_days: Days,
) -> Date? {
  claim if @schedule.hearings.has(hearing) { succeeds } else { fails :unknown_hearing }
  claim if succeeds and result is some(found) {
    found >= start and @passes(hearing, found, today, notice_days)
  }

  claim every date: Date {
    if date >= start and @passes(hearing, date, today, notice_days) {
      succeeds and result is some(found) and found <= date
    }
  }

  listed = @schedule.hearings.get(hearing) else fail Refusal.unknown_hearing
  if fixed_in_circle(@schedule, hearing) is not none { return none }
  parties = @parties.of(circle_of(@schedule, hearing))
  prove every day: Date {
    @suits(parties, day) == (@calendar.is_court_day(day) and @can_all_attend(hearing, day))
  }

  earliest = max(start, max(try listed.date.plus_days(1), try today.plus_days(notice_days)))
  var date = try @first_usable_day(parties, earliest, 0)

  limit = @daily_limit else return date
  backlog = Backlog.new(@schedule, @parties, hearing, limit)
  if backlog.is_adjourned_too_large() { return none }
  while not backlog.has_room_for_adjourned(date) {
    invariant date >= earliest and @suits(parties, date)
    invariant every day: Date {
      if earliest <= day < date and @suits(parties, day) { not backlog.has_room_for_adjourned(day) }
    }

    decreases days_between(date, last_date)

    date = try @first_usable_day(parties, date, 1)
  }

  date
}

// Returns the first court day that's at least `days` after `start`, and that all of `parties` can
// attend, or none if there isn't one.
pub fn Diary.first_usable_day(self, parties: [PartyId], start: Date, days: Days) -> Date? {
  claim if result is some(found) {
    @suits(parties, found) and days_between(start, found) >= days
  }

  claim every date: Date {
    if @suits(parties, date) and days_between(start, date) >= days {
      result is some(found) and days_between(found, date) >= 0
    }
  }

  var date = try @calendar.first_court_day(start, days)
  while @absences.among(parties, date) is some(absence) {
    invariant @calendar.is_court_day(date) and days_between(start, date) >= days
    invariant every other: Date {
      if @suits(parties, other) and days_between(start, other) >= days {
        days_between(date, other) >= 0
      }
    }

    decreases days_between(date, last_date)

    date = try @calendar.first_court_day(absence.until, 1)
  }

  date
}

pub spec fn Diary.can_move(self, id: HearingId, date: Date) -> Bool {
  @schedule.hearings.has(id)
    and not @schedule.fixed.has(id)
    and days_between(@schedule.hearings.at(id).date, date) > 0
    and @is_usable(id, date)
}

pub spec fn Diary.is_usable(self, id: HearingId, date: Date) -> Bool {
  @calendar.is_court_day(date) and @can_attend(id, date)
}

pub spec fn Diary.can_attend(self, id: HearingId, date: Date) -> Bool {
  every party: PartyId {
    if @parties.known_dates.has(id, party) { not @absences.is_marked(party, date) }
  }
}

// `date` passes all the checks on a clerk's date.
pub spec fn Diary.passes(
  self,
  hearing: HearingId,
  date: Date,
  today: Date,
  notice_days: Days,
) -> Bool {
  @can_move(hearing, date)
    and not is_held_in_place(@schedule, hearing)
    and days_between(today, date) >= notice_days
    and @can_all_attend(hearing, date)
    and @has_room(hearing, date)
}

pub spec fn Diary.can_all_attend(self, hearing: HearingId, date: Date) -> Bool {
  every id: HearingId {
    if move_together(@schedule, hearing, id) { @can_attend(id, date) }
  }
}

pub spec fn Diary.has_room(self, hearing: HearingId, date: Date) -> Bool {
  limit = @daily_limit else return true
  @schedule.hearings.has(hearing)
    and Backlog.new(@schedule, @parties, hearing, limit).has_room_for_adjourned(date)
}

pub spec fn Diary.suits(self, parties: [PartyId], date: Date) -> Bool {
  @calendar.is_court_day(date) and every party in parties { not @absences.is_marked(party, date) }
}
