// Keeps a party's notifier where only `deliver` can call it, so that claims about the calls of
// `deliver` cover every notice. Add nothing else here that calls one or gives one out.
import ./notices { Notice, Notifier, Undelivered }

import idmap { IdMap }

pub type Party { pub readonly name: Text, notifier: Notifier }

pub fn Party.new(take name: Text, take notifier: Notifier) -> Party { Party { name, notifier } }

pub fn Party.set_notifier(edit self, take notifier: Notifier) { @notifier = notifier }

pub fn deliver(parties: IdMap<Party>, notice: Notice) fails Undelivered {
  proved require parties.has(notice.party)

  parties.at(notice.party).notifier(notice)
}
