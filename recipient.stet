// Keeps a party's notifier where only `deliver` can call it, so that claims about the calls of
// `deliver` cover every notice. Add nothing else here that calls one or gives one out.
import ./notices { Notice, Notifier, Undelivered }

import idmap { IdMap }
import tasks

pub type Party { pub readonly name: Text, notifier: Notifier }

pub fn Party.new(take name: Text, take notifier: Notifier) -> Party { Party { name, notifier } }

pub fn Party.set_notifier(edit self, take notifier: Notifier) { @notifier = notifier }

// A notifier's panic counts as a failure, or it would leave an adjournment half announced.
pub fn deliver(parties: IdMap<Party>, notice: Notice) fails Undelivered {
  proved require parties.has(notice.party)

  party = parties.at(notice.party)
  tasks.isolated(() => party.notifier(notice)) catch tasks.StopReport(report) {
    fail Undelivered { reason: "the notifier didn't finish, because {report.reason}" }
  }
}
