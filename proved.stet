// Laws about many calls on one Court. This file is only here for its proofs, and the package's
// users can't import it.
import ./adjournment { Court, DailyLimit, Days, HearingId, Notifier, PartyId }
import ./recipient { deliver }

import time { Date, days_between }

// There's a case for each method that changes a Court. Each call has its own `today`, so the law
// holds even if the listing system's clock goes back.
pub type Call =
  | add_hearing(title: Text, date: Date)
  | link(predecessor: HearingId, dependent: HearingId, gap: Days)
  | add_party(name: Text, notifier: Notifier)
  | set_notifier(party: PartyId, notifier: Notifier)
  | join(party: PartyId, hearing: HearingId, known_date: Date?)
  | mark_days(party: PartyId, first: Date, last: Date)
  | clear_days(party: PartyId, first: Date, last: Date)
  | set_daily_limit(limit: DailyLimit?)
  | fix(hearing: HearingId)
  | release(hearing: HearingId)
  | adjourn(hearing: HearingId, new_date: Date, today: Date)
  | resend(today: Date)

// Whatever a listing system does, and whichever notifiers fail, each notice gives a later date than
// any that its party has had for that hearing. So none is repeated, and none arrives out of date.
pub fn make_calls(edit court: Court, calls: [Call]) {
  claim before deliver(_, notice) {
    every deliver(_, earlier) returned _ {
      not earlier.is_for(notice.hearing, notice.party)
        or days_between(earlier.new_date, notice.new_date) > 0
    }
  }

  for call in calls {
    invariant every deliver(_, notice) returned _ {
      court.known_date(notice.hearing, notice.party) is some(known_date)
        and days_between(notice.new_date, known_date) >= 0
    }

    match call {
      :add_hearing(title, date) => _ = court.add_hearing(title, date)
      :link(predecessor, dependent, gap) => court.link(predecessor, dependent, gap) catch _ {}
      :add_party(name, notifier) => _ = court.add_party(name, notifier)
      :set_notifier(party, notifier) => court.set_notifier(party, notifier) catch _ {}
      :join(party, hearing, known_date) => court.join(party, hearing, known_date) catch _ {}
      :mark_days(party, first, last) => _ = court.mark_days(party, first, last) catch _ { continue }
      :clear_days(party, first, last) => court.clear_days(party, first, last) catch _ {}
      :set_daily_limit(limit) => court.set_daily_limit(limit)
      :fix(hearing) => court.fix(hearing) catch _ {}
      :release(hearing) => court.release(hearing) catch _ {}
      :adjourn(hearing, new_date, today) => _ = court.adjourn(hearing, new_date, today) catch _ {
        continue
      }
      :resend(today) => _ = court.resend(today)
    }
  }
}

// Joins a party in a rebuilt Court, where the ids may differ. The date that the old Court gives is
// never refused, and the party is owed the same notice as before, or none if none was owed.
pub fn carry_over(
  before: Court,
  old_hearing: HearingId,
  old_party: PartyId,
  edit after: Court,
  hearing: HearingId,
  party: PartyId,
) {
  proved require after.hearing(hearing) == before.hearing(old_hearing)
  proved require after.party_name(party) is not none and after.known_date(hearing, party) is none
  claim succeeds
  claim after.known_date(hearing, party) == before.known_date(old_hearing, old_party)
  claim after.hearing(hearing) == before.hearing(old_hearing)

  if before.known_date(old_hearing, old_party) is some(date) { after.join(party, hearing, date) }
}
