// Parties, the dates that they've been told, and the sending of notices.
//
// There is no queue of notices. One is owed for as long as the date that a party knows isn't the
// hearing's date, so it can't be lost, sent twice or sent with a date that has since changed.
import ./calendar { Days }
import ./recipient { Party, deliver }
import ./schedule { Hearing, HearingId, soonest_first }

import idmap { Id, IdMap, ManyToMany }
import time { Date, days_between }

// Sends one notice, such as by letter or by email. If it fails or panics, that counts as not sent.
pub type Notifier = later fn(Notice) fails Undelivered

pub data Undelivered { reason: Text }

pub type PartyId = Id<Party>

// `old_date` is the last date that this party was given.
pub data Notice {
  party: PartyId,
  party_name: Text,
  hearing: HearingId,
  title: Text,
  old_date: Date,
  new_date: Date,
  issued_on: Date,
}

Notice is Shown {
  fn text(self) -> Text { "{@title} has moved from {@old_date} to {@new_date}" }
}

// A notice that's still owed.
pub data Unsent { notice: Notice, obstacle: Obstacle }

// A notice that's too late would leave less than the statutory days, so it isn't sent.
pub type Obstacle = undelivered(reason: Text) | too_late

Unsent is Shown {
  fn text(self) -> Text {
    why = match @obstacle {
      :undelivered(reason) => reason
      :too_late => "it's too late to give the statutory notice"
    }

    "{@notice.party_name} hasn't been told that {@notice}: {why}"
  }
}

// Links each hearing to its parties, with the date that each was last given.
pub type KnownDates = ManyToMany<Hearing, Party, Date>

pub type Parties {
  pub readonly by_id: IdMap<Party> = IdMap.new(),
  pub readonly known_dates: KnownDates = ManyToMany.new(),
}

pub fn Parties.new() -> Parties { Parties {} }

pub fn Parties.add(edit self, take name: Text, take notifier: Notifier) -> PartyId {
  @by_id.add(Party.new(name, notifier))
}

pub fn Parties.set_notifier(edit self, party: PartyId, take notifier: Notifier) {
  require @by_id.has(party)

  @by_id.at(party).set_notifier(notifier)
}

// Joining a hearing again changes nothing, so it can't cancel a notice that's owed.
pub fn Parties.join(edit self, party: PartyId, hearing: HearingId, known_date: Date) {
  _ = @known_dates.add(hearing, party, known_date)
}

// Returns everyone who's a party to any of `hearings`, once.
pub fn Parties.of(self, hearings: [HearingId]) -> List<PartyId> {
  claim every party: PartyId {
    result.has(party) == any hearing in hearings { @known_dates.has(hearing, party) }
  }

  var parties = Set<PartyId>()
  for at, hearing in hearings {
    invariant every party: PartyId {
      parties.has(party) == any done in hearings[..at] { @known_dates.has(done, party) }
    }

    parties.extend(@known_dates.rights_of(hearing))
  }

  parties.into_list()
}

// Returns the hearings that some party hasn't been told the date of, soonest first.
pub fn Parties.untold_hearings(self, hearings: IdMap<Hearing>) -> List<HearingId> {
  claim every id in result { hearings.has(id) }
  claim every id: HearingId {
    every party: PartyId {
      if hearings.get(id) is some(listed) and @known_dates.get(id, party) is some(known_date) {
        known_date == listed.date or result.has(id)
      }
    }
  }

  untold = hearings.ids().filter(id => @is_anyone_untold(id, hearings.at(id).date))
  soonest_first(untold, hearings)
}

fn Parties.is_anyone_untold(self, hearing: HearingId, date: Date) -> Bool {
  claim every party: PartyId {
    if @known_dates.get(hearing, party) is some(known_date) and known_date != date { result }
  }

  @known_dates.rights_of(hearing).any(party => @known_dates.at(hearing, party) != date)
}

// Sends the notices that are owed for the hearings in `ids`, and returns those that it couldn't.
pub fn Parties.notify(
  edit self,
  hearings: IdMap<Hearing>,
  ids: [HearingId],
  today: Date,
  notice_days: Days,
) -> List<Unsent> {
  proved require @known_dates.joins(hearings, @by_id) and every id in ids { hearings.has(id) }

  // Only a notice that's owed is sent, only in time, and never after it has been delivered.
  claim before deliver(_, notice) {
    ids.has(notice.hearing)
      and is_owed(old @known_dates, hearings, notice)
      and notice.issued_on == today
      and days_between(today, notice.new_date) >= notice_days
  }

  claim before deliver(_, notice) {
    every deliver(_, earlier) returned _ { not earlier.is_for(notice.hearing, notice.party) }
  }

  claim before deliver(_, notice) { has_true_names(notice, hearings, old @by_id) }

  claim identical(@by_id, old @by_id)
  claim only_catches_up(old @known_dates, @known_dates, hearings)
  claim are_deliveries_recorded(old @known_dates, @known_dates, hearings, ids)
  claim are_told_or_reported(@known_dates, hearings, result, ids)
  claim are_owed(result, old @known_dates, hearings, ids)
  claim every entry in result { is_excused(entry, today, notice_days) }

  var unsent = List<Unsent>()
  for at, hearing in ids {
    invariant only_catches_up(old @known_dates, @known_dates, hearings)
    invariant are_deliveries_recorded(old @known_dates, @known_dates, hearings, ids)
    invariant are_told_or_reported(@known_dates, hearings, unsent, ids[..at])
    invariant are_owed(unsent, old @known_dates, hearings, ids)
    invariant every entry in unsent { is_excused(entry, today, notice_days) }

    listed = hearings.at(hearing)
    parties = @known_dates.rights_of(hearing)
    for position, party in parties {
      invariant only_catches_up(old @known_dates, @known_dates, hearings)
      invariant are_deliveries_recorded(old @known_dates, @known_dates, hearings, ids)
      invariant are_told_or_reported(@known_dates, hearings, unsent, ids[..at])
      invariant are_owed(unsent, old @known_dates, hearings, ids)
      invariant every entry in unsent { is_excused(entry, today, notice_days) }
      invariant every done in parties[..position] {
        is_told_or_reported(@known_dates, hearings, unsent, hearing, done)
      }

      old_date = @known_dates.at(hearing, party)
      if old_date == listed.date { continue }

      notice = Notice {
        party,
        party_name: @by_id.at(party).name,
        hearing,
        title: listed.title,
        old_date,
        new_date: listed.date,
        issued_on: today,
      }

      if days_between(today, listed.date) < notice_days {
        unsent.push(Unsent { notice, obstacle: :too_late })
        continue
      }

      deliver(@by_id, notice) catch e {
        unsent.push(Unsent { notice, obstacle: :undelivered(e.reason) })
        continue
      }

      @known_dates.at(hearing, party) = listed.date
    }
  }

  unsent
}

pub spec fn Notice.is_for(self, hearing: HearingId, party: PartyId) -> Bool {
  @hearing == hearing and @party == party
}

pub spec fn has_true_names(notice: Notice, hearings: IdMap<Hearing>, by_id: IdMap<Party>) -> Bool {
  hearings.get(notice.hearing) is some(listed)
    and listed.title == notice.title
    and by_id.get(notice.party) is some(party)
    and party.name == notice.party_name
}

// The notice takes its party from the date that they know to the hearing's real one.
pub spec fn is_owed(known_dates: KnownDates, hearings: IdMap<Hearing>, notice: Notice) -> Bool {
  known_dates.get(notice.hearing, notice.party) == notice.old_date
    and hearings.get(notice.hearing)?.date == notice.new_date
    and notice.old_date != notice.new_date
}

// The same parties belong to the same hearings, and a known date only changes to the real one.
pub spec fn only_catches_up(
  before: KnownDates,
  after: KnownDates,
  hearings: IdMap<Hearing>,
) -> Bool {
  every hearing: HearingId {
    every party: PartyId {
      after.has(hearing, party) == before.has(hearing, party)
        and (after.get(hearing, party) == before.get(hearing, party)
          or after.get(hearing, party) == hearings.get(hearing)?.date)
    }
  }
}

// A known date changes if a notice of it is delivered, and only then.
pub spec fn are_deliveries_recorded(
  before: KnownDates,
  after: KnownDates,
  hearings: IdMap<Hearing>,
  ids: [HearingId],
) -> Bool {
  (every deliver(_, notice) returned _ {
    ids.has(notice.hearing)
      and is_owed(before, hearings, notice)
      and after.get(notice.hearing, notice.party) == notice.new_date
  })
    and every hearing: HearingId {
      every party: PartyId {
        after.get(hearing, party) == before.get(hearing, party)
          or any deliver(_, notice) returned _ { notice.is_for(hearing, party) }
      }
    }
}

// Each party to these hearings either knows its date or is in `unsent`.
pub spec fn are_told_or_reported(
  known_dates: KnownDates,
  hearings: IdMap<Hearing>,
  unsent: [Unsent],
  ids: [HearingId],
) -> Bool {
  every hearing in ids {
    every party: PartyId {
      is_told_or_reported(known_dates, hearings, unsent, hearing, party)
    }
  }
}

pub spec fn is_told_or_reported(
  known_dates: KnownDates,
  hearings: IdMap<Hearing>,
  unsent: [Unsent],
  hearing: HearingId,
  party: PartyId,
) -> Bool {
  known_date = known_dates.get(hearing, party) else return true
  hearings.get(hearing)?.date == known_date
    or any entry in unsent { entry.notice.is_for(hearing, party) }
}

// Each entry is for one of these hearings, and has the true dates of a notice that's owed.
pub spec fn are_owed(
  unsent: [Unsent],
  known_dates: KnownDates,
  hearings: IdMap<Hearing>,
  ids: [HearingId],
) -> Bool {
  every entry in unsent {
    ids.has(entry.notice.hearing) and is_owed(known_dates, hearings, entry.notice)
  }
}

// A notice may only be left unsent if it's too late or its notifier failed, and the entry says
// which. This takes the entry's dates on trust, so claim that it's owed too.
pub spec fn is_excused(entry: Unsent, today: Date, notice_days: Days) -> Bool {
  match entry.obstacle {
    :too_late => days_between(today, entry.notice.new_date) < notice_days
    :undelivered(reason) => any deliver(_, tried) failed problem {
      tried == entry.notice and problem.reason == reason
    }
  }
}

// Nobody has been given a date after the real one.
pub spec fn is_never_ahead(known_dates: KnownDates, hearings: IdMap<Hearing>) -> Bool {
  every hearing: HearingId {
    every party: PartyId {
      if known_dates.get(hearing, party) is some(known_date)
          and hearings.get(hearing) is some(listed) {
        days_between(known_date, listed.date) >= 0
      }
    }
  }
}
