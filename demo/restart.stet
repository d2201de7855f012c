import adjournment {
  Calendar, Court, DailyLimit, Days, HearingId, Notice, PartyId, Refusal, Span, Undelivered,
}
import io
import json { Json }
import time { Date }

// Ids don't outlast a Court, so the records name hearings and parties in their own way.
data Records is Json {
  dates: Map<Text, Date>,
  links: List<(Text, Text, Days)>,
  known_dates: Map<(Text, Text), Date>,
  marked_days: Map<Text, List<Span>> = Map(),
  daily_limit: DailyLimit? = none,
  fixed: List<Text> = [],
}

fn load() -> Records { json.decode<Records>(io.read("listing.json")) }
fn save(records: Records) { io.save("listing.json", json.encode(records)) }

data RecordsInUse {}

RecordsInUse is Shown {
  fn text(self) -> LogLine { "the records are in use by another listing" }
}

// Keeps everyone else out until the lock is dropped or its program ends, even in a crash. It's on
// the folder, since each save replaces the file.
fn lock_records() -> io.Lock {
  io.lock("./", wait: 0s) catch io.Error { reason: :busy, .. } { fail RecordsInUse {} }
}

// Sends first and saves second, so a crash in between can't lose the notice.
fn notify(notice: Notice) {
  // Console.print wouldn't do, since it returns even if the line is never written.
  io.write_stdout("To {notice.party_name}: {notice}\n") catch problem {
    fail Undelivered { reason: "it couldn't be written: {problem}" }
  }

  {
    var records = load()
    records.known_dates[(notice.title, notice.party_name)] = notice.new_date
    save(records)
  } catch problem {
    fail Undelivered { reason: "it was sent, but not recorded: {problem}" }
  }
}

// The Court's notifiers send and save too, so it mustn't be kept without the lock.
type Listing {
  lock: io.Lock,
  court: Court,
  hearings: Map<Text, HearingId> = Map(),
  parties: Map<Text, PartyId> = Map(),
}

data NotListed { title: Text }

fn Listing.id_of(self, title: Str) -> HearingId {
  @hearings.get(title) else fail NotListed { title }
}

fn Listing.find_or_add_party(edit self, name: Str) -> PartyId {
  if not @parties.has(name) { @parties[name] = @court.add_party(name, notify) }
  @parties[name]
}

// Rebuilds the Court from the records, and sends what's still owed.
fn Listing.start(today: Date) -> Listing {
  lock = lock_records()

  // After a crash in a save, a power loss could still undo it, though its notices had gone out.
  io.sync_parent("listing.json")
  records = load()
  calendar = Calendar.new([:monday, :tuesday, :wednesday, :thursday, :friday], holidays: [])
  var listing = Listing { lock, court: Court.new(calendar, notice_days: 14) }
  for title, date in records.dates {
    listing.hearings[title] = listing.court.add_hearing(title, date)
  }

  for (first, second, gap) in records.links {
    listing.court.link(listing.id_of(first), listing.id_of(second), gap)
  }

  for (title, name), known_date in records.known_dates {
    party = listing.find_or_add_party(name)
    listing.court.join(party, listing.id_of(title), known_date)
  }

  for name, spans in records.marked_days {
    party = listing.find_or_add_party(name)
    for span in spans { _ = listing.court.mark_days(party, span.first, span.last) }
  }

  for title in records.fixed { listing.court.fix(listing.id_of(title)) }
  listing.court.set_daily_limit(records.daily_limit)
  for entry in listing.court.resend(today) { Console.print("{entry}") }
  listing
}

// Saves all the new dates at once, before anyone is told of them.
fn Listing.adjourn(edit self, title: Str, new_date: Date, today: Date) {
  var records = load()
  for move in @court.preview(@id_of(title), new_date, today) {
    moved = @court.hearing(move.hearing) else panic("a move names a hearing of this Court")
    records.dates[moved.title] = move.new_date
  }

  save(records)
  if @court.adjourn(@id_of(title), new_date, today) is :some_unsent(_, unsent) {
    for entry in unsent { Console.print("{entry}") }
  }
}

// Call this after marking or clearing days, or changing the limit.
fn Listing.save_marks_and_limit(self) {
  var records = load()
  for name, party in @parties { records.marked_days[name] = @court.marked_days(party) }
  records.daily_limit = @court.daily_limit
  save(records)
}

// Call this after fixing or releasing a hearing.
fn Listing.save_fixed(self) {
  var records = load()
  records.fixed = @hearings.keys().filter(title => @court.is_fixed(@id_of(title)))
  save(records)
}

// A listing system copies the code above. The rest only puts it through some restarts.

fn march(day: Int) -> Date { Date.of(2027, 3, day) else panic("March has that day") }

fn first_records() -> Records {
  Records {
    dates: Map.of_pairs([("Trial", march(8)), ("Sentencing", march(15))]),
    links: [("Trial", "Sentencing", 7)],
    known_dates: Map.of_pairs([
      (("Trial", "Crown"), march(8)),
      (("Trial", "Defence"), march(8)),
      (("Sentencing", "Probation"), march(15)),
    ]),
  }
}

fn reset_records() {
  _lock = lock_records()
  save(first_records())
}

// The outage lasts until this listing ends.
fn Listing.pretend_mail_is_down(edit self, name: Str) {
  party = @find_or_add_party(name)
  @court.set_notifier(party, _ => fail Undelivered { reason: "their mail is down" })
}

fn main() {
  reset_records()
  adjournment.session(() => {
    var listing = Listing.start(today: march(1))
    listing.pretend_mail_is_down("Defence")
    listing.adjourn("Trial", march(22), today: march(1))

    probation = listing.find_or_add_party("Probation")
    _ = listing.court.mark_days(probation, march(30), march(31))
    listing.court.set_daily_limit(1)
    listing.save_marks_and_limit()
  })

  for day in [2, 3] {
    Console.print("The system restarts on {march(day)}.")
    adjournment.session(() => { _listing = Listing.start(today: march(day)) })
  }

  Console.print("After one more restart, Trial is adjourned by a day.")
  adjournment.session(() => {
    var listing = Listing.start(today: march(4))
    listing.adjourn("Trial", march(23), today: march(4))
    listing.court.fix(listing.id_of("Sentencing"))
    listing.save_fixed()
  })

  Console.print("Sentencing is then fixed, and stays so after a restart.")
  adjournment.session(() => {
    var listing = Listing.start(today: march(5))
    listing.adjourn("Trial", march(26), today: march(5)) catch Refusal(refusal) {
      Console.print("Trial can't be adjourned: {refusal}")
    }
  })
}
