# adjournment

This is a Stet package for court listing systems. When a hearing is adjourned, others may have to move too, as when sentencing must follow a verdict by a set number of days. The package moves those hearings onto court days that their parties can attend, within a daily limit if you set one. It then sends each affected party notice of every date that changed.

## Adjourning a hearing
Add the package to a program with `stet add DIR court/adjournment`, where DIR is this folder. Then write `may use tasks` below its entry in your package.stet, since it runs each notifier in a task of its own.

You give a `Court` its calendar, its hearings, the links between them and its parties. Each party has a notifier, which is your own code for sending them a notice. Then you call `adjourn` with the clerk's new date.

```stet
import court/adjournment { Calendar, Court, Notice, Undelivered }
import io
import time { Date }

fn march(day: Int) -> Date { Date.of(2027, 3, day) else panic("March has that day") }

fn write_to_counsel(notice: Notice) {
  io.write_stdout("Dear counsel: {notice}\n") catch problem {
    fail Undelivered { reason: "it couldn't be written: {problem}" }
  }
}

fn main() {
  // A Court holds notifiers, so it's made and used inside a session.
  adjournment.session(() => {
    calendar = Calendar.new([:monday, :wednesday, :friday], holidays: [march(26), march(29)])
    var court = Court.new(calendar, notice_days: 14)

    verdict = court.add_hearing("Verdict", march(1))
    sentencing = court.add_hearing("Sentencing", march(8))
    court.link(verdict, sentencing, gap: 7)

    defence = court.add_party("Defence", write_to_counsel)
    court.join(defence, verdict)
    court.join(defence, sentencing)

    match court.adjourn(verdict, march(19), today: march(1)) {
      :all_sent(moves) => Console.print("{moves.size} hearings moved")
      :some_unsent(_, unsent) => for entry in unsent { Console.print("{entry}") }
    }
  })
}
```

    Dear counsel: Verdict has moved from 2027-03-01 to 2027-03-19
    Dear counsel: Sentencing has moved from 2027-03-08 to 2027-03-31
    2 hearings moved

Sentencing has to follow the verdict by 7 days, but the 26th and the 29th are holidays, so it goes to the 31st. demo/main.stet also shows a refused date and a notifier that fails.

Know these two things before you use it on real hearings:
- **A move can't be taken back.** A slip in a year, in the clerk's date or in a span of days when a party is away, can put hearings off for decades. The only way to undo that is to correct your records and rebuild the Court. So show the clerk what `preview` returns before you adjourn.
- **The package stores nothing.** A Court is only kept in memory, for one session. [Restarts](#restarts) says what to save so that no notice is lost.

## What's proved and what's only tested
### Dates
These rules are proved when there's no daily limit. With a limit, the steps that choose the dates aren't proved. A proved check tests their answer against these rules on every call, before anything moves, and an answer that failed it would panic.
- The adjourned hearing lands on the clerk's date.
- A hearing that moves lands on a sitting day that isn't a holiday, and that all its parties can attend. Its new date is later than its old one, and at least the notice days after `today`.
- Every linked hearing follows its predecessor by at least the gap.
- A hearing's date never changes while it's fixed.

**With no limit,** it's also proved that no hearing is put off for longer than those rules force, and that an adjournment is only refused if no dates could keep them.

**With a limit,** the check also makes sure that no day that a hearing moves to then holds more than the limit. It's only tested that a hearing moves just when it has to, which day it gets, and whether a day has room. So it isn't proved that a refusal for want of room, for the limit or for a fixed dependent is needed.

### Notices and refusals
These are proved with a limit or without:
- When `adjourn` returns, each party to each hearing that moved has had exactly one notice of its new date, or is in `unsent` because their notifier failed. Nobody else has had one.
- Only `adjourn` and `resend` send notices, and never with less than the notice days to go. A notice has its hearing's title and date, its party's name, and the last date that they were given.
- A notice stays owed until it's delivered, and no longer. `resend` tries just what's owed and in time, and returns all that's still owed afterward. Each entry in `unsent` has the true dates of a notice that was owed, and a true reason why it wasn't sent.
- Over any series of calls on one Court, each notice gives a later date than any that its party has had for that hearing, so none is delivered twice.
- Working out the moves always comes to an end. `adjourn` returns the same moves as `preview`, or the same refusal. The moves list just the hearings whose dates changed, once each, in order and with their true dates.
- A refused adjournment changes nothing and sends nothing. A clerk's date is refused for the first check that it fails, and a party who's named as away or a hearing that's named as fixed really is.
- The calendar is only blamed if no dates could keep the four rules above. `:no_day_within_limit` is only given if the adjournment would succeed with no limit.

It's only tested that a notice goes through its own party's latest notifier, that notices go out in order, that a notifier isn't tried twice for one notice in one call, and that `unsent` lists nothing twice and nothing that was delivered. So are the wording of messages, the names in a notice that's too late, and which dependent hearing a refusal names.

### The other calls
It's proved that no call but `adjourn` moves a hearing, that no link is dropped or shortened, that no party is dropped or renamed, and that every id that the package stores finds its hearing or party. Marks, the limit and what's fixed only change through their own calls.

`link`, `join`, `next_date` and the calls for marked days, the limit and fixing are proved to do what [the table of calls](#the-calls) says. They refuse nothing else but an unknown id, and a refusal changes nothing. But `link`'s reason for a refusal is only tested, and so is `next_date`'s count of the room under a limit.

If a rebuilt Court has a hearing as it was, it's proved that a party who rejoins it with their `known_date` is owed just what they were before. Rebuilding a whole Court is only tested.

### Where the proofs stop
The proofs count a notice as delivered if its notifier returns without failing, and say nothing of what a notifier really does, or whether it ever returns. They take `today`, the date that a party joins with and your ids on trust. They also rely on Stet's own claims about dates, lists, `idmap` and `graph`.

## The calls
| Call | What it does |
|-|-|
| `Calendar.new(weekdays, holidays, sitting_dates)` | The court sits on those weekdays and on any listed dates, but never on a holiday. |
| `Court.new(calendar, notice_days)` | Makes a Court, which has one notice period for all its hearings and no daily limit. |
| `add_hearing(title, date)`, `hearing(id)` | Records a hearing on any date, even one that's a holiday or full, and reads it back. |
| `link(predecessor, dependent, gap)` | Keeps one hearing at least `gap` days after another. It refuses a link from a hearing to itself, and one whose gap the listed dates don't keep. |
| `add_party(name, notifier)`, `set_notifier(party, notifier)` | Stores a party's notifier, or replaces it. |
| `join(party, hearing, known_date)` | Makes them a party to that hearing, even on a day when they're away. `known_date` is the last date that they were given, and you leave it out if they know the present one. Joining again changes nothing. It refuses a date that's later than the hearing's (`:after_hearing`), and then one that differs from the date that the party already has (`:not_as_given`). |
| `known_date(hearing, party)` | Returns the last date that they were given, or none if they aren't a party to it. |
| `mark_days(party, first, last)`, `clear_days(party, first, last)` | Marks days when they can't attend, or clears them, with both ends included. Marking returns their hearings on those days, soonest first, for the clerk to adjourn. Both refuse a span that ends before it starts (`:ends_before_start`). |
| `marked_days(party)` | Returns the `Span`s that are marked, in order. |
| `set_daily_limit(limit)`, `daily_limit` | Sets the most hearings that a day may hold, or removes the limit if it's `none`, and reads it. |
| `fix(hearing)`, `release(hearing)`, `is_fixed(hearing)` | Fixes a hearing to its date, whatever that is, lets it move again, and reads whether it's fixed. A new hearing isn't, and one release undoes any number of fixings. |
| `next_date(hearing, start, today)` | Returns the earliest date, on or after `start`, that passes all the checks on a clerk's date, or none if none does. |
| `preview(hearing, new_date, today)` | Returns the moves that an adjournment would make, in order of their new dates. |
| `adjourn(hearing, new_date, today)` | Makes those moves, and sends their notices in that order. |
| `resend(today)` | Sends the notices that are still owed, in order of their new dates, and returns those that remain. |

Given an id that the Court doesn't have, `hearing` and `known_date` return none. The other calls refuse it before anything else, and a party's before a hearing's.

Gaps and notice are counted in calendar days. A gap or a notice period that's negative, or a limit below 1, panics where you pass it in. So test a limit from outside first, as in `DailyLimit.of(number) else fail TooSmall {}`.

## Where hearings go
A hearing whose gap is broken goes to the first court day that keeps its gaps, that all its parties can attend, and that has room. One whose gaps still hold stays, even on a day that's marked or over the limit, so the slack in a gap is used up first.

A gap of 0 allows the same day. Hearings that are linked both ways, or in a circle, move together. Their day, even if it's the clerk's, has to suit all their parties and have room for them all.

### Refusals
`adjourn` and `preview` fail with a `Refusal`, which gives the first of these reasons that applies. The first four are the checks on a clerk's date.
1. The hearing is fixed, or else moves together with one that is (`:fixed`, which names that hearing).
2. The new date isn't later than the old one (`:not_later`), isn't a court day (`:not_a_court_day`) or leaves too little notice (`:too_little_notice`).
3. A party can't attend on that day (`:cannot_attend`).
4. That day has no room (`:no_room`).
5. A dependent hearing can't move as it would have to. It may be fixed (`:fixed`), the calendar may have no usable day left for it (`:no_court_day`), or the limit may leave it none (`:no_day_within_limit`).

`next_date` doesn't look ahead to the dependent hearings, so `preview` its date to see whether they can move too. `Refusal` may gain reasons in a later version, and a `match` that lists them all will then need more arms.

### Fixed hearings
Call `fix` when a hearing has been held, or the judge has made it a fixture. **A hearing whose date has passed can still be moved until you fix it,** by the clerk or as a dependent.

If an adjournment would break the gap before a fixed hearing, directly or through the hearings in between, the clerk has to choose a date that fits in the slack, or have that hearing released. It then behaves as if it had never been fixed.

A fixed hearing always holds its place under the limit. It can be linked and joined like any other, `mark_days` returns it, and `resend` sends its owed notices.

### The daily limit
Every hearing on a day counts toward the limit, and one that leaves frees its place, even within the same adjournment. Earlier days are filled first. The adjourned hearing goes first, and then it's the earlier old date, the title that sorts first and the one recorded first, but none goes ahead of a hearing that it follows. NOTES.md has the finer rules, by which a gap of 0 can leave a place unused.

If a dependent hearing is left with no day, the reason depends on what would happen with no limit. If the adjournment would then succeed, it's `:no_day_within_limit`, which gives the limit and names that hearing, or one that moves together with it. Otherwise it's the reason that you'd get with no limit.

Places are given out in that order even where another would have saved the adjournment, so **a title can decide a refusal.** Say that Costs and Sentencing are both pushed to a day with one place left, and Sentencing can't be any later, since a fixed hearing follows it or it has no other day. Costs takes the place and the adjournment is refused, though it would succeed if Costs were called Taxation. The clerk may get round this by adjourning Sentencing to that day first.

## Notifiers
A notifier is a closure that's given a `Notice`. It may use files, the network or your own ports. If it can't send the notice, it fails with `Undelivered { reason }`. The hearings stay moved, the other parties are still told, and `adjourn` returns `:some_unsent`. A notifier that panics is treated the same way, and the panic is logged. But a panic while it edits a shared value still ends the program, as it does anywhere in Stet.

Call `resend` to try those notices again. Once a notice would leave less than the statutory days, it isn't sent, and every `resend` reports it as `:too_late`. The clerk then has to adjourn that hearing again, after releasing it if it's fixed.

Take care over these when you write a notifier:
- If it returns, it's taken to have sent its notice. So send by a call that reports a failure, and leave nothing in a buffer. `Console.print` does neither, which is why the examples use `io.write_stdout`.
- If it fails after its message has gone out, `resend` repeats that message. So one that can't be sure should drop repeats of the same party, hearing and new date.
- Notifiers run one at a time, and the package sets no time limit, so give one to each of their waits.
- `today` has to be the day on which it sends. So one that might run past midnight should fail if the date is no longer `notice.issued_on`.

## Restarts
Keep the calendar, the notice period, the hearings, the links and the parties in your own records. Also save `marked_days` after you mark or clear, `daily_limit` after you change it, and `is_fixed` after you fix or release, since a rebuilt Court has none of those until you set them again. If one of those writes fails, rebuild from the records.

Use an id only with the Court that made it, since in another it may name a different hearing or party. So keep your own references, and take fresh ids when you rebuild. The order in which you record the hearings only matters under a limit, between those with the same title and date.

**Only one Court may use the records at a time.** A Court doesn't see what another saves, so two would undo each other's moves, even of a fixed hearing, and tell a party different dates. Lock the records before you read them, and hold the lock for as long as you keep the Court. Use a lock that ends with its program, so that a crash keeps nobody out.

Take these steps to lose no notice, even in a crash partway through an adjournment:
1. **When a party joins a hearing,** save their `known_date` with the join, even if nothing is owed. If they rejoined a rebuilt Court with no date, they'd be taken to know of every move.
2. **Before `adjourn`,** save the new dates that `preview` returns, all in one write, and change nothing in between. If you saved them afterward, a crash could leave a party told of a move that your records don't have. If that write fails, don't adjourn, and rebuild from the records, since it may still have been saved.
3. **After a notice has gone out,** and never before, save its `new_date` as that party's last date. The notifier is the best place. You can instead save each `known_date` when `adjourn` or `resend` returns, but then a crash repeats all that the call had sent.
4. **At each start,** lock the records, and sync them if a crash could have cut a save short. Then rebuild the Court with its marked days, limit and fixed hearings, join each party with their saved date, and call `resend`.

A crash between sending a notice and saving that date repeats that one notice, since nothing says that it went. To rule that out too, do both in one transaction, or have the sender drop repeats.

### An example
This is demo/restart.stet, which writes listing.json in the folder where it's run. It has these limits:
- It names hearings by their titles, so the titles have to differ.
- It reads and rewrites the whole file for each notice, which is slow in a large court. One adjournment of 1,000 hearings took a second, and one of 10,000 took a minute.
- A `Listing` locks the folder until it's dropped, and meanwhile another's start fails with `RecordsInUse`, in the same program or another. So drop a listing before you rebuild it.
- The lock is on the folder, so run every listing in the records' own folder, and not in one with a link to them. If several machines share that folder, lock a separate file in it instead, since a folder's lock may only reach one machine.

```stet
import court/adjournment {
  Calendar, Court, DailyLimit, Days, HearingId, Notice, PartyId, Refusal, Span, Undelivered,
}
import io
import json { Json }
import time { Date }

// Ids don't outlast a Court, so the records name hearings and parties in their own way.
data Records is Json {
  dates: Map<Text, Date>,
  links: List<(Text, Text, Days)>,
  known_dates: Map<(Text, Text), Date>,
  marked_days: Map<Text, List<Span>> = Map(),
  daily_limit: DailyLimit? = none,
  fixed: List<Text> = [],
}

fn load() -> Records { json.decode<Records>(io.read("listing.json")) }
fn save(records: Records) { io.save("listing.json", json.encode(records)) }

data RecordsInUse {}

RecordsInUse is Shown {
  fn text(self) -> LogLine { "the records are in use by another listing" }
}

// Keeps everyone else out until the lock is dropped or its program ends, even in a crash. It's on
// the folder, since each save replaces the file.
fn lock_records() -> io.Lock {
  io.lock("./", wait: 0s) catch io.Error { reason: :busy, .. } { fail RecordsInUse {} }
}

// Sends first and saves second, so a crash in between can't lose the notice.
fn notify(notice: Notice) {
  // Console.print wouldn't do, since it returns even if the line is never written.
  io.write_stdout("To {notice.party_name}: {notice}\n") catch problem {
    fail Undelivered { reason: "it couldn't be written: {problem}" }
  }

  {
    var records = load()
    records.known_dates[(notice.title, notice.party_name)] = notice.new_date
    save(records)
  } catch problem {
    fail Undelivered { reason: "it was sent, but not recorded: {problem}" }
  }
}

// The Court's notifiers send and save too, so it mustn't be kept without the lock.
type Listing {
  lock: io.Lock,
  court: Court,
  hearings: Map<Text, HearingId> = Map(),
  parties: Map<Text, PartyId> = Map(),
}

data NotListed { title: Text }

fn Listing.id_of(self, title: Str) -> HearingId {
  @hearings.get(title) else fail NotListed { title }
}

fn Listing.find_or_add_party(edit self, name: Str) -> PartyId {
  if not @parties.has(name) { @parties[name] = @court.add_party(name, notify) }
  @parties[name]
}

// Rebuilds the Court from the records, and sends what's still owed.
fn Listing.start(today: Date) -> Listing {
  lock = lock_records()

  // After a crash in a save, a power loss could still undo it, though its notices had gone out.
  io.sync_parent("listing.json")
  records = load()
  calendar = Calendar.new([:monday, :tuesday, :wednesday, :thursday, :friday], holidays: [])
  var listing = Listing { lock, court: Court.new(calendar, notice_days: 14) }
  for title, date in records.dates {
    listing.hearings[title] = listing.court.add_hearing(title, date)
  }

  for (first, second, gap) in records.links {
    listing.court.link(listing.id_of(first), listing.id_of(second), gap)
  }

  for (title, name), known_date in records.known_dates {
    party = listing.find_or_add_party(name)
    listing.court.join(party, listing.id_of(title), known_date)
  }

  for name, spans in records.marked_days {
    party = listing.find_or_add_party(name)
    for span in spans { _ = listing.court.mark_days(party, span.first, span.last) }
  }

  for title in records.fixed { listing.court.fix(listing.id_of(title)) }
  listing.court.set_daily_limit(records.daily_limit)
  for entry in listing.court.resend(today) { Console.print("{entry}") }
  listing
}

// Saves all the new dates at once, before anyone is told of them.
fn Listing.adjourn(edit self, title: Str, new_date: Date, today: Date) {
  var records = load()
  for move in @court.preview(@id_of(title), new_date, today) {
    moved = @court.hearing(move.hearing) else panic("a move names a hearing of this Court")
    records.dates[moved.title] = move.new_date
  }

  save(records)
  if @court.adjourn(@id_of(title), new_date, today) is :some_unsent(_, unsent) {
    for entry in unsent { Console.print("{entry}") }
  }
}

// Call this after marking or clearing days, or changing the limit.
fn Listing.save_marks_and_limit(self) {
  var records = load()
  for name, party in @parties { records.marked_days[name] = @court.marked_days(party) }
  records.daily_limit = @court.daily_limit
  save(records)
}

// Call this after fixing or releasing a hearing.
fn Listing.save_fixed(self) {
  var records = load()
  records.fixed = @hearings.keys().filter(title => @court.is_fixed(@id_of(title)))
  save(records)
}

// A listing system copies the code above. The rest only puts it through some restarts.

fn march(day: Int) -> Date { Date.of(2027, 3, day) else panic("March has that day") }

fn first_records() -> Records {
  Records {
    dates: Map.of_pairs([("Trial", march(8)), ("Sentencing", march(15))]),
    links: [("Trial", "Sentencing", 7)],
    known_dates: Map.of_pairs([
      (("Trial", "Crown"), march(8)),
      (("Trial", "Defence"), march(8)),
      (("Sentencing", "Probation"), march(15)),
    ]),
  }
}

fn reset_records() {
  _lock = lock_records()
  save(first_records())
}

// The outage lasts until this listing ends.
fn Listing.pretend_mail_is_down(edit self, name: Str) {
  party = @find_or_add_party(name)
  @court.set_notifier(party, _ => fail Undelivered { reason: "their mail is down" })
}

fn main() {
  reset_records()
  adjournment.session(() => {
    var listing = Listing.start(today: march(1))
    listing.pretend_mail_is_down("Defence")
    listing.adjourn("Trial", march(22), today: march(1))

    probation = listing.find_or_add_party("Probation")
    _ = listing.court.mark_days(probation, march(30), march(31))
    listing.court.set_daily_limit(1)
    listing.save_marks_and_limit()
  })

  for day in [2, 3] {
    Console.print("The system restarts on {march(day)}.")
    adjournment.session(() => { _listing = Listing.start(today: march(day)) })
  }

  Console.print("After one more restart, Trial is adjourned by a day.")
  adjournment.session(() => {
    var listing = Listing.start(today: march(4))
    listing.adjourn("Trial", march(23), today: march(4))
    listing.court.fix(listing.id_of("Sentencing"))
    listing.save_fixed()
  })

  Console.print("Sentencing is then fixed, and stays so after a restart.")
  adjournment.session(() => {
    var listing = Listing.start(today: march(5))
    listing.adjourn("Trial", march(26), today: march(5)) catch Refusal(refusal) {
      Console.print("Trial can't be adjourned: {refusal}")
    }
  })
}
```

    To Crown: Trial has moved from 2027-03-08 to 2027-03-22
    To Probation: Sentencing has moved from 2027-03-15 to 2027-03-29
    Defence hasn't been told that Trial has moved from 2027-03-08 to 2027-03-22: their mail is down
    The system restarts on 2027-03-02.
    To Defence: Trial has moved from 2027-03-08 to 2027-03-22
    The system restarts on 2027-03-03.
    After one more restart, Trial is adjourned by a day.
    To Crown: Trial has moved from 2027-03-22 to 2027-03-23
    To Defence: Trial has moved from 2027-03-22 to 2027-03-23
    To Probation: Sentencing has moved from 2027-03-29 to 2027-04-01
    Sentencing is then fixed, and stays so after a restart.
    Trial can't be adjourned: Sentencing is fixed to its date, and can't be moved

## Speed
Moving 100,000 hearings takes about 0.1 s, as does rebuilding a Court that owes 100,000 notices and sending them. In a development build, `idmap`'s checks make filling a Court take quadratic time, which is about 2 s for 16,000 hearings.

With a limit, each call also looks at the date of every hearing in the Court. Spreading 10,000 hearings at ten a day takes about 0.01 s, and 100,000 about 0.2 s. But a day that has room left is offered to every hearing that's waiting, so if most of them can't take it, the time grows with the square of their number. With a party who's away every Friday, or with pairs that can't use a day's last place, 10,000 take about 0.3 s and 100,000 about 25 s.

## Where the tests are
- tests/ has a file of examples for each rule. They start from the court in tests/listing.tests.
- tests/model/ compares a Court with a slow model, over generated calendars and series of calls, with a limit and without. Its notifiers fail and panic, and it rebuilds the Court at any step.
- demo/restart.tests runs the restart example with crashes, disk faults, a power loss, output that fills up and several clerks at once. test/restart.sh runs it as a real process.
- test/large.stet and test/crowded.stet time the large cascades.
- slow/importer.sh runs this page's examples in a program that adds the package. Run it after you change proved code, since `stet add` searches for proofs less hard than the gate does, and leaves out the saved ones.
