// Parties, the dates that they've been told, and the sending of notices.
//
// There is no queue of notices. One is owed for as long as the date that a party knows isn't the
// hearing's date, so it can't be lost, sent twice or sent with a date that has since changed.
import ./calendar { Days }
import ./schedule { Hearing, HearingId }

import idmap { Id, IdMap, ManyToMany }
import time { Date, days_between }

// Sends one notice, such as by letter or by email. If it fails, the notice counts as not sent.
pub type Notifier = later fn(Notice) fails Undelivered

pub data Undelivered { reason: Text }

pub type Party { name: Text, notifier: Notifier }
pub type PartyId = Id<Party>

// `old_date` is the last date that this party was given.
pub data Notice {
  party: PartyId,
  party_name: Text,
  hearing: HearingId,
  title: Text,
  old_date: Date,
  new_date: Date,
  issued_on: Date,
}

Notice is Shown {
  fn text(self) -> Text { "{@title} has moved from {@old_date} to {@new_date}" }
}

// A notice that's still owed.
pub data Unsent { notice: Notice, obstacle: Obstacle }

// A notice that's too late would leave less than the statutory days, so it isn't sent.
pub type Obstacle = undelivered(reason: Text) | too_late

pub type Parties {
  pub readonly by_id: IdMap<Party> = IdMap.new(),

  // Links each hearing to its parties, with the date that each was last given.
  pub readonly known_dates: ManyToMany<Hearing, Party, Date> = ManyToMany.new(),
}

pub fn Parties.new() -> Parties { Parties {} }

pub fn Parties.add(edit self, take name: Text, take notifier: Notifier) -> PartyId {
  @by_id.add(Party { name, notifier })
}

pub fn Parties.set_notifier(edit self, party: PartyId, take notifier: Notifier) {
  require @by_id.has(party)

  @by_id.at(party).notifier = notifier
}

// Joining a hearing again changes nothing, so it can't cancel a notice that's owed.
pub fn Parties.join(edit self, party: PartyId, hearing: HearingId, known_date: Date) {
  _ = @known_dates.add(hearing, party, known_date)
}

// Sends the notices that are owed for the hearings in `ids`, and returns those that it couldn't.
pub fn Parties.notify(
  edit self,
  hearings: IdMap<Hearing>,
  ids: [HearingId],
  today: Date,
  notice_days: Days,
) -> List<Unsent> {
  var unsent = List<Unsent>()
  for hearing in ids {
    listed = hearings.at(hearing)
    for party in @known_dates.rights_of(hearing) {
      old_date = @known_dates.at(hearing, party)
      if old_date == listed.date { continue }

      notice = Notice {
        party,
        party_name: @by_id.at(party).name,
        hearing,
        title: listed.title,
        old_date,
        new_date: listed.date,
        issued_on: today,
      }

      if days_between(today, listed.date) < notice_days {
        unsent.push(Unsent { notice, obstacle: :too_late })
        continue
      }

      deliver(@by_id, notice) catch e {
        unsent.push(Unsent { notice, obstacle: :undelivered(e.reason) })
        continue
      }

      @known_dates.at(hearing, party) = listed.date
    }
  }

  unsent
}

// This is the only place that calls a notifier, so claims about its calls cover every notice.
pub fn deliver(parties: IdMap<Party>, notice: Notice) fails Undelivered {
  parties.at(notice.party).notifier(notice)
}
