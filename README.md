# adjournment

A Stet package for court listing systems. When a hearing is adjourned, it moves the hearings that depend on it onto court days that their parties can attend and that have room, and sends each affected party notice of every date that changed.

Add it to a program with `stet add DIR court/adjournment`, where DIR is this folder. Then write `may use tasks` below its entry in your package.stet, since it runs each notifier in a task of its own.

```stet
import court/adjournment { Calendar, Court, Notice, Undelivered }
import io
import time { Date }

fn march(day: Int) -> Date { Date.of(2027, 3, day) else panic("March has that day") }

fn write_to_counsel(notice: Notice) {
  io.write_stdout("Dear counsel: {notice}\n") catch problem {
    fail Undelivered { reason: "it couldn't be written: {problem}" }
  }
}

fn main() {
  // A Court holds notifiers, so it's made and used inside a session.
  adjournment.session(() => {
    calendar = Calendar.new([:monday, :wednesday, :friday], holidays: [march(26), march(29)])
    var court = Court.new(calendar, notice_days: 14)

    verdict = court.add_hearing("Verdict", march(1))
    sentencing = court.add_hearing("Sentencing", march(8))
    court.link(verdict, sentencing, gap: 7)

    defence = court.add_party("Defence", write_to_counsel)
    court.join(defence, verdict)
    court.join(defence, sentencing)

    match court.adjourn(verdict, march(19), today: march(1)) {
      :all_sent(moves) => Console.print("{moves.size} hearings moved")
      :some_unsent(_, unsent) => for entry in unsent { Console.print("{entry}") }
    }
  })
}
```

    Dear counsel: Verdict has moved from 2027-03-01 to 2027-03-19
    Dear counsel: Sentencing has moved from 2027-03-08 to 2027-03-31
    2 hearings moved

demo/main.stet also shows a refused date and a notifier that fails.

| Call | What it does |
|-|-|
| `Calendar.new(weekdays, holidays, sitting_dates)` | The court sits on those weekdays and on any listed dates, but never on a holiday. |
| `add_hearing(title, date)`, `hearing(id)` | Records a hearing as it's listed now, and reads it back. |
| `link(predecessor, dependent, gap)` | Keeps one hearing at least `gap` days after another. |
| `add_party(name, notifier)`, `set_notifier(party, notifier)` | Stores a party's notifier, or replaces it. |
| `join(party, hearing, known_date)` | Makes them a party to that hearing, and sends nothing. `known_date` is the last date that they were given. Leave it out if they know the present one. |
| `known_date(hearing, party)` | Returns the last date that they were given, or none if they aren't a party to it or an id is unknown. |
| `mark_days(party, first, last)` | Marks days when they can't attend, both ends included. Returns their hearings on those days, soonest first, for the clerk to adjourn. |
| `clear_days(party, first, last)`, `marked_days(party)` | Clears any span of days, and returns the `Span`s that are marked, in order. |
| `set_daily_limit(limit)`, `daily_limit` | Sets the most hearings that a day may hold, or removes the limit if it's `none`, and reads it. A new Court has none. |
| `fix(hearing)`, `release(hearing)`, `is_fixed(hearing)` | Fixes a hearing to its date, lets it move again, and reads whether it's fixed. A new hearing isn't. |
| `next_date(hearing, start, today)` | Returns the earliest date, on or after `start`, that passes all the checks on a clerk's date, or none. |
| `preview(hearing, new_date, today)` | Returns the moves that an adjournment would make. |
| `adjourn(hearing, new_date, today)` | Makes the moves and sends the notices. |
| `resend(today)` | Sends the notices that are still owed, and returns those that remain. |

`adjourn` fails with a `Refusal` if the hearing is fixed (`:fixed`), if the new date isn't later than the old one, isn't a court day, leaves too little notice, is one that a party can't attend (`:cannot_attend`) or has no room (`:no_room`), or if a dependent hearing can't move as it would have to, since it's fixed (`:fixed`), the calendar has no usable day left for it (`:no_court_day`) or the daily limit leaves it none (`:no_day_within_limit`). It gives the first of those that applies, and a dependent hearing's reason comes last. Gaps and notice are counted in calendar days, with one notice period for the whole court, and a dependent hearing only moves once the slack in its gap is used up. A hearing whose date has passed can still be adjourned, with its dependents, so fix one once it has been held. `today` has to be the day on which the notifiers send, so one that might run past midnight should fail if the date is no longer `notice.issued_on`.

`join` refuses an unknown id, a date that's later than the hearing's (`:after_hearing`), and a date other than the last that a party who has joined already was given (`:not_as_given`).

`Refusal` may gain reasons in a later version, so a `match` that lists them all will then need more arms.

## Marked days and the daily limit
Marking days, clearing them and changing the limit move nothing and send nothing. They only decide where an adjournment may put a hearing, so you can still record one on any date and join any party to it. `mark_days`, `clear_days` and `marked_days` refuse an unknown party, and the first two then refuse a span that ends before it starts (`:ends_before_start`).

A hearing whose gap is broken goes to the first court day that keeps its gaps, that all its parties can attend, and that has room. One whose gaps still hold stays, even on a day that's marked or over the limit. Hearings that are linked both ways, or in a circle, move together, so their day has to suit all their parties and have room for them all.

Every hearing on a day counts toward the limit, and one that leaves frees its place, even within the same adjournment. Earlier days are filled first. The adjourned hearing goes first, and then it's the earlier old date, the title that sorts first and the one recorded first, but none goes ahead of a hearing that it follows. NOTES.md has the rule for other gaps of 0, which can leave a place unused.

If a dependent hearing is left with no day under a limit, the reason depends on what would happen without one. If the adjournment would then succeed, it's `:no_day_within_limit(dependent, daily_limit)`, which names that hearing, or one that moves together with it. Otherwise it's the reason that you'd get with no limit, which is `:no_court_day` or `:fixed`.

Places are given out in the order above even where another would have saved the adjournment, so a title can decide a refusal. Say that Costs and Sentencing are both pushed to a day with one place left, and Sentencing can't be any later, since a fixed hearing follows it or it has no other day. Costs takes the place and the adjournment is refused, though it would succeed if Costs were called Taxation. The clerk may get round this by adjourning the dependent hearing first, which here means putting Sentencing on that day.

`next_date` refuses an unknown hearing. It only checks the clerk's date, so `preview` that date to see whether the dependent hearings can move too.

## Fixed hearings
Call `fix` when a hearing has been held, or the judge has made it a fixture. Its date then can't change until you call `release`, after which it's as if it had never been fixed. Any hearing can be fixed, whatever its date, and one release is enough however often it was fixed. Neither call moves or sends anything. They and `is_fixed` refuse an unknown hearing.

`adjourn` and `preview` fail with `:fixed(hearing, title)`, which names the fixed hearing, in two cases:
- **The clerk picked a fixed hearing,** or one that moves together with a fixed one. That's refused before any check on the date, and `next_date` returns none.
- **The adjournment would break the gap before a fixed hearing,** directly or through the hearings in between. Nothing moves, so the clerk has to choose a date that fits in the slack, or have that hearing released. `next_date` doesn't look ahead to this.

A fixed hearing always holds its place under the daily limit. You can link it and join parties to it, and `mark_days` returns it like any other. A notice that's owed for it stays owed, and `resend` sends it. If that notice has become too late, release the hearing before the clerk adjourns it again. The example under Restarts fixes a hearing and saves that.

## Notifiers
A notifier is a closure that's given a `Notice`. It may use files, the network or your own ports. If it can't send the notice, it fails with `Undelivered { reason }`. The hearings stay moved, the other parties are still told, and `adjourn` returns `:some_unsent`. A notifier that panics is treated the same way, and the panic is logged. But a panic while it edits a shared value still ends the program, as it does anywhere in Stet. Notifiers run one at a time, so give each of their waits a time limit.

A notifier that returns is taken to have sent its notice, so send it by a call that reports a failure, and leave none of it in a buffer. `Console.print` does neither, which is why the examples use `io.write_stdout`.

Call `resend` to try those again. Once a notice would leave less than the statutory days, it's reported as `:too_late` and isn't sent, and the clerk has to adjourn that hearing again. If a notifier fails after its message has gone out, `resend` repeats it, so one that can't be sure should drop repeats of the same party, hearing and new date.

## Restarts
A Court is only kept in memory, for one session, and the package stores nothing. Keep the calendar, the notice period, the daily limit, the hearings, which of them are fixed, the links and the parties in your own records, with each party's marked days and the last date that they were given for each of their hearings. Use an id only with the Court that made it, since in another it may name a different hearing or party. So keep your own references, and take fresh ids when you rebuild. The order in which you record the hearings only matters between those with the same title and date, since under a limit the one recorded first gets the earlier place.

**Only one Court may use the records at a time.** A Court doesn't see what another saves, so two would undo each other's moves, even of a fixed hearing, and tell a party different dates. Lock the records before you read them, and hold the lock for as long as you keep the Court. Use a lock that ends with its program, so that a crash keeps nobody out.

Save `marked_days` after you mark or clear, `daily_limit` after you change it, and `is_fixed` after you fix or release. A rebuilt Court has nothing fixed until you fix it again. If one of those writes fails, rebuild from the records.

To lose no notice, even in a crash partway through an adjournment:
1. **When a party joins a hearing,** save their `known_date` with the join, even if nothing is owed. If they rejoined a rebuilt Court with no date, they'd be taken to know of every move.
2. **Before `adjourn`,** save the new dates that `preview` returns, all in one write, and change nothing in between. If you saved them afterward, a crash could leave a party told of a move that your records don't have. If that write fails, don't adjourn, and rebuild from the records, since it may still have been saved.
3. **After a notice has gone out,** and never before, save its `new_date` as that party's last date. The notifier is the best place. You can instead save each `known_date` when `adjourn` or `resend` returns, but then a crash repeats all that the call had sent.
4. **At each start,** lock the records, and sync them if a crash could have cut a save short. Then rebuild the Court with its marked days, limit and fixed hearings, join each party with their saved date, and call `resend`. It reports any notice that has become too late.

A crash between sending a notice and saving that date repeats that one notice, since nothing says that it went. To rule that out too, do both in one transaction, or have whatever sends it drop repeats of the same party, hearing and new date.

This is demo/restart.stet, which writes listing.json in the folder where it's run. A `Listing` locks that folder until it's dropped, and meanwhile another's start fails with `RecordsInUse`, in the same program or another. So drop a listing before you rebuild it, and run every listing in the records' own folder, not in one with a link to them. If several machines share that folder, lock a separate file in it instead, since a folder's lock may only reach one machine.

```stet
import court/adjournment {
  Calendar, Court, DailyLimit, Days, HearingId, Notice, PartyId, Refusal, Span, Undelivered,
}
import io
import json { Json }
import time { Date }

// Ids don't outlast a Court, so the records name hearings and parties in their own way.
data Records is Json {
  dates: Map<Text, Date>,
  links: List<(Text, Text, Days)>,
  known_dates: Map<(Text, Text), Date>,
  marked_days: Map<Text, List<Span>> = Map(),
  daily_limit: DailyLimit? = none,
  fixed: List<Text> = [],
}

fn load() -> Records { json.decode<Records>(io.read("listing.json")) }
fn save(records: Records) { io.save("listing.json", json.encode(records)) }

data RecordsInUse {}

RecordsInUse is Shown {
  fn text(self) -> LogLine { "the records are in use by another listing" }
}

// Keeps everyone else out until the lock is dropped or its program ends, even in a crash. It's on
// the folder, since each save replaces the file.
fn lock_records() -> io.Lock {
  io.lock("./", wait: 0s) catch io.Error { reason: :busy, .. } { fail RecordsInUse {} }
}

// Sends first and saves second, so a crash in between can't lose the notice.
fn notify(notice: Notice) {
  // Console.print wouldn't do, since it returns even if the line is never written.
  io.write_stdout("To {notice.party_name}: {notice}\n") catch problem {
    fail Undelivered { reason: "it couldn't be written: {problem}" }
  }

  {
    var records = load()
    records.known_dates[(notice.title, notice.party_name)] = notice.new_date
    save(records)
  } catch problem {
    fail Undelivered { reason: "it was sent, but not recorded: {problem}" }
  }
}

// The Court's notifiers send and save too, so it mustn't be kept without the lock.
type Listing {
  lock: io.Lock,
  court: Court,
  hearings: Map<Text, HearingId> = Map(),
  parties: Map<Text, PartyId> = Map(),
}

data NotListed { title: Text }

fn Listing.id_of(self, title: Str) -> HearingId {
  @hearings.get(title) else fail NotListed { title }
}

fn Listing.find_or_add_party(edit self, name: Str) -> PartyId {
  if not @parties.has(name) { @parties[name] = @court.add_party(name, notify) }
  @parties[name]
}

// Rebuilds the Court from the records, and sends what's still owed.
fn Listing.start(today: Date) -> Listing {
  lock = lock_records()

  // After a crash in a save, a power loss could still undo it, though its notices had gone out.
  io.sync_parent("listing.json")
  records = load()
  calendar = Calendar.new([:monday, :tuesday, :wednesday, :thursday, :friday], holidays: [])
  var listing = Listing { lock, court: Court.new(calendar, notice_days: 14) }
  for title, date in records.dates {
    listing.hearings[title] = listing.court.add_hearing(title, date)
  }

  for (first, second, gap) in records.links {
    listing.court.link(listing.id_of(first), listing.id_of(second), gap)
  }

  for (title, name), known_date in records.known_dates {
    party = listing.find_or_add_party(name)
    listing.court.join(party, listing.id_of(title), known_date)
  }

  for name, spans in records.marked_days {
    party = listing.find_or_add_party(name)
    for span in spans { _ = listing.court.mark_days(party, span.first, span.last) }
  }

  for title in records.fixed { listing.court.fix(listing.id_of(title)) }
  listing.court.set_daily_limit(records.daily_limit)
  for entry in listing.court.resend(today) { Console.print("{entry}") }
  listing
}

// Saves all the new dates at once, before anyone is told of them.
fn Listing.adjourn(edit self, title: Str, new_date: Date, today: Date) {
  var records = load()
  for move in @court.preview(@id_of(title), new_date, today) {
    moved = @court.hearing(move.hearing) else panic("a move names a hearing of this Court")
    records.dates[moved.title] = move.new_date
  }

  save(records)
  if @court.adjourn(@id_of(title), new_date, today) is :some_unsent(_, unsent) {
    for entry in unsent { Console.print("{entry}") }
  }
}

// Call this after marking or clearing days, or changing the limit.
fn Listing.save_marks_and_limit(self) {
  var records = load()
  for name, party in @parties { records.marked_days[name] = @court.marked_days(party) }
  records.daily_limit = @court.daily_limit
  save(records)
}

// Call this after fixing or releasing a hearing.
fn Listing.save_fixed(self) {
  var records = load()
  records.fixed = @hearings.keys().filter(title => @court.is_fixed(@id_of(title)))
  save(records)
}

// A listing system copies the code above. The rest only puts it through some restarts.

fn march(day: Int) -> Date { Date.of(2027, 3, day) else panic("March has that day") }

fn first_records() -> Records {
  Records {
    dates: Map.of_pairs([("Trial", march(8)), ("Sentencing", march(15))]),
    links: [("Trial", "Sentencing", 7)],
    known_dates: Map.of_pairs([
      (("Trial", "Crown"), march(8)),
      (("Trial", "Defence"), march(8)),
      (("Sentencing", "Probation"), march(15)),
    ]),
  }
}

fn reset_records() {
  _lock = lock_records()
  save(first_records())
}

// The outage lasts until this listing ends.
fn Listing.pretend_mail_is_down(edit self, name: Str) {
  party = @find_or_add_party(name)
  @court.set_notifier(party, _ => fail Undelivered { reason: "their mail is down" })
}

fn main() {
  reset_records()
  adjournment.session(() => {
    var listing = Listing.start(today: march(1))
    listing.pretend_mail_is_down("Defence")
    listing.adjourn("Trial", march(22), today: march(1))

    probation = listing.find_or_add_party("Probation")
    _ = listing.court.mark_days(probation, march(30), march(31))
    listing.court.set_daily_limit(1)
    listing.save_marks_and_limit()
  })

  for day in [2, 3] {
    Console.print("The system restarts on {march(day)}.")
    adjournment.session(() => { _listing = Listing.start(today: march(day)) })
  }

  Console.print("After one more restart, Trial is adjourned by a day.")
  adjournment.session(() => {
    var listing = Listing.start(today: march(4))
    listing.adjourn("Trial", march(23), today: march(4))
    listing.court.fix(listing.id_of("Sentencing"))
    listing.save_fixed()
  })

  Console.print("Sentencing is then fixed, and stays so after a restart.")
  adjournment.session(() => {
    var listing = Listing.start(today: march(5))
    listing.adjourn("Trial", march(26), today: march(5)) catch Refusal(refusal) {
      Console.print("Trial can't be adjourned: {refusal}")
    }
  })
}
```

    To Crown: Trial has moved from 2027-03-08 to 2027-03-22
    To Probation: Sentencing has moved from 2027-03-15 to 2027-03-29
    Defence hasn't been told that Trial has moved from 2027-03-08 to 2027-03-22: their mail is down
    The system restarts on 2027-03-02.
    To Defence: Trial has moved from 2027-03-08 to 2027-03-22
    The system restarts on 2027-03-03.
    After one more restart, Trial is adjourned by a day.
    To Crown: Trial has moved from 2027-03-22 to 2027-03-23
    To Defence: Trial has moved from 2027-03-22 to 2027-03-23
    To Probation: Sentencing has moved from 2027-03-29 to 2027-04-01
    Sentencing is then fixed, and stays so after a restart.
    Trial can't be adjourned: Sentencing is fixed to its date, and can't be moved

## What's proved
Less is proved when there's a daily limit. See "Under a daily limit", at the end of this section.

Dates:
- A hearing that moves lands on a sitting day that isn't a holiday, and that all its parties can attend. Its new date is later than its old one, and at least the notice days after `today`.
- The adjourned hearing lands on the clerk's date. No call but `adjourn` moves a hearing.
- Every linked hearing follows its predecessor by at least the gap, at all times. No link is dropped or shortened, and `link` accepts any two different hearings whose dates keep the gap.
- With no limit, an adjournment is only refused if no dates could keep those rules without moving a fixed hearing. No hearing is put off for longer than the rules force.
- With a limit or without, the calendar is only given as the reason if no dates could keep those rules without moving a fixed hearing. `:no_day_within_limit` gives the Court's limit, and is only the reason if the adjournment would succeed with none.
- A refused adjournment changes nothing and sends nothing. A clerk's date that fails a check is refused, with the first one that it fails.
- A party who's named as `:cannot_attend` is marked on that day, and is a party to the hearing or to one that moves together with it.
- `next_date` returns the earliest date from its start that passes the checks on a clerk's date, or none if none does. It only refuses an unknown hearing.
- `adjourn` returns the same moves as `preview`, or the same refusal. The moves list each hearing whose date changed and no other, once, with its true dates, in order of the new ones.
- Working out the moves always comes to an end.

Marked days:
- `mark_days` and `clear_days` change just the days of their span, for that party alone. They refuse an unknown party and then a span that ends before it starts, and nothing else. A refusal changes nothing.
- `mark_days` returns that party's hearings within the span and no others, soonest first. `marked_days` returns just the days that are marked, in order.
- No other call changes a mark, and none but `set_daily_limit` changes the limit.

Fixed hearings:
- A hearing's date never changes while it's fixed.
- `fix` and `release` change whether that one hearing is fixed, and no date, link, mark or notice. No other call fixes or releases one, and a new hearing isn't fixed. They and `is_fixed` refuse an unknown hearing, and nothing else.
- A hearing that's fixed, or moves together with one that is, is refused as `:fixed` before any check on the date, and has no next date. If it's fixed itself, it's the one that's named. A `:fixed` refusal always names a hearing that's fixed, with its title.

Notices:
- When `adjourn` returns, each party to each hearing that moved has had exactly one notice of its new date, or is in `unsent` because their notifier failed. Nobody else has had one.
- Only `adjourn` and `resend` send notices, and never with less than the notice days to go, whatever date a party joined with. A notice has its hearing's title and date, the name that `add_party` was given, and the last date that its party was given.
- A notice stays owed until it's delivered, and no longer. `resend` only sends what's owed, tries all of it that's in time, and returns every notice that's still owed afterward.
- Each entry in `unsent` has the true dates of a notice that was owed, and a true reason why it wasn't sent.
- Over any series of calls on one Court, no notice is delivered twice, and each gives a later date than any that its party has had for that hearing (proved.stet).

Joining and restarts:
- A party who joins a hearing is taken to know the date that they joined with, or else its present date. Joining again changes nothing, and nobody else's notices change.
- `join` refuses an unknown party, an unknown hearing, a date after the hearing's and a date that differs from the one that the party already has, in that order, and nothing else. A refusal changes nothing.
- A party's `known_date` carries over a restart (proved.stet). If the rebuilt Court has the hearing as it was, their first join with that date is never refused, and leaves them owed just what they were before. Rebuilding a whole Court is only tested.

Every id that the package stores finds its hearing or party. No party is dropped or renamed, and `set_notifier` only refuses an unknown one.

Under a daily limit:
- The steps that choose the dates aren't proved. Their answer is checked on every call, before anything moves, and one that failed would panic. The check is proved.
- It checks the rules above on where a hearing lands, on gaps and on fixed hearings, and that no day that a hearing moves to then holds more than the limit.
- The rest is only tested: that a hearing only moves if it has to, which day it gets, and whether a day has room. So it isn't proved that a refusal for want of room, for the limit or for a fixed dependent is needed, or that `next_date` judges room rightly.

## Where the proofs stop
- They count a notice as delivered if its notifier returns without failing. So a party can still get a notice twice, if a notifier fails after its message has gone out.
- They say nothing of what a notifier really does, or whether it ever returns. The step that calls the party's own notifier (`deliver`, in recipient.stet) is only tested.
- They take `today` and the date that a party joins with on trust, and can't tell if an id came from another Court.
- They rely on Stet's own claims about dates, lists, `idmap` and `graph`.

## What's only tested
tests/model.tests compares a Court with a slow model, over generated calendars and series of calls. It covers the rules above, and these, which aren't proved:
- A notice goes through its own party's latest notifier, once, and counts as delivered unless that fails or panics.
- Notices go out in order of their new dates, and a notifier that fails isn't tried again for that notice in the same call.
- `unsent` lists nothing twice and nothing that was delivered, and a notice that's too late has the right names.
- With a limit, a clerk's date is refused just when it has no room, places are given out in the order above, and an adjournment is only refused for a dependent hearing if that leaves it no day, or breaks its gap while it's fixed.
- With a limit, if a dependent hearing is left with no day, `:no_day_within_limit` names one that has none, or else the refusal is just the one that there would be with no limit.
- With a limit, a hearing whose gaps still hold stays. If there are no gaps of 0, one that moves only passes over an otherwise usable day if that day ends up full.
- A dependent hearing that's named as `:fixed` is one whose gap would be broken. Fixing hearings makes no difference to an adjournment that would have succeeded without moving them.
- A Court that's rebuilt at any step, with its marked days, limit and fixed hearings, and with the same ids or others, goes on to make the same moves and send the same notices.
- `link` gives the right reason for a refusal, and `:no_court_day` names a hearing that has none even with no limit.

demo/restart.tests runs the restart example with crashes, disk faults and a power loss. No notice is lost, and a crash repeats only the one that was being sent. Wherever its output fills up, just the parties whose letters were written whole are recorded as told. A party is told whatever their name. Over generated series of starts and endings, a listing is refused just while another has the records, and then saves and sends nothing. Of several that start at once, none undoes another's work. test/restart.sh runs it as a real process: on a full device, beside another, and after one is killed. slow/importer.sh runs this page's examples in a program that adds the package.

Examples test which of two hearings with the same title and date goes first, that a title can decide a refusal, that each `Weekday` is the day that it names, the refusals for unknown ids, a caller that's canceled while a notifier waits, and the wording of messages. test/large.stet times large cascades, and moving 100,000 hearings takes about 0.1 s, as does rebuilding a Court that owes 100,000 notices and sending them. In a development build, `idmap`'s checks make filling a Court take quadratic time, about 2 s for 16,000 hearings.

test/crowded.stet times cascades under a limit. Spreading 10,000 hearings at ten a day takes about 0.01 s, and 100,000 about 0.2 s, or a little longer with a fixed hearing after each. A day that has room left is offered to every hearing that's waiting, so if most of them can't take it, the time grows with the square of their number. With a party who's away every Friday, or with pairs that can't use a day's last place, 10,000 take about 0.3 s and 100,000 about 25 s. With a limit, each call also looks at the date of every hearing in the Court.

## What's checked at run time
A gap or a notice period that's negative, or a limit below 1, panics where you pass it in. Test a limit from outside first, as in `DailyLimit.of(number) else fail TooSmall {}`.
