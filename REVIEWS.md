# Reviews

## 2027-01-07, after "Fix a hearing to its date"
**No bug found.**

### What was tried
All of it was through built callers that aren't committed.
- 16,000 random courts against a separate model, written to the rules in NOTES.md. They had up to 24 hearings, many ties, empty and non-ASCII titles, gaps of 0, circles, marked days, limits, fixed hearings, failing notifiers and calendars that run out. Every move, refusal, next date and notice agreed, over about 228,000 adjournments.
- With a limit and without: a chain and a circle of 100,000 hearings, 100,000 parties to one hearing, a million links, a million joins, 100,000 hearings fixed and released, and a party who's away for 8,000 years. None took more than about a second.
- Dates thousands of years apart, and the largest gap and limit.
- Notifiers that panic, overflow the stack, or wait while the caller is canceled. The other parties were still told, once each. Giving a Court a notifier from an inner session doesn't compile.
- slow/importer.sh, and the restart example with its file cut short, which it refuses and leaves alone.

### For the owner to decide
Each was seen. None breaks SPEC.md, README.md or NOTES.md, but each could hurt a user. Dates are in March 2027, the court gives 14 days of notice, and today is the 1st. Trial is on the 8th, and Sentencing is on the 15th and follows it by 7 days.

1. **Under a limit, a title can decide whether a fixed hearing refuses an adjournment.** The limit is 1. Costs is also on the 15th and follows Trial by 7 days. Review is fixed on the 31st and follows Sentencing by 2. Adjourning Trial to the 22nd is refused, as "Review is fixed to its date", because Costs takes the 29th. With Costs renamed Taxation it succeeds, and Review stays. The clerk may have a fixture released for no need. Should a hearing that a fixed one follows go first?
2. **`next_date` offers a date when no date can work.** With Sentencing fixed, Trial's next date from the 2nd is the 15th. Adjourning to it is refused, as it is for any later date. This is an open question in NOTES.md.
3. **A hearing that has been held is relisted if nobody fixed it.** Plea was on 1 February, and a trial that follows it by 7 days was on 15 February. Adjourning Plea to the 22nd moves that trial to the 29th, and its parties are told.
4. **An id from before a restart silently names another hearing.** The old Court recorded Trial first, and the new one Mention and then Trial. `fix` with Trial's old id fixes Mention, and Trial can still be adjourned.
5. **A slip in the year can't be undone.** Adjourning Trial to 21 March 2072 succeeds and takes Sentencing with it. No call brings them back, so the listing system has to correct its records and rebuild.
6. **A party who's too late to tell is never told.** Trial moves to the 22nd while their notifier is down, and it's mended on the 9th. `resend` then only reports `:too_late`, so they still know the 8th. If Trial is a fixture, the only way to tell them is to release it and move it.
7. **The restart example is slow on a large court.** It reads and rewrites all of listing.json for each notice. With a `main` that opens a larger file, one adjournment of 1,000 hearings took 1 s, and of 10,000 took 60 s. It also keys hearings by title, so a system that copies it can't hold two called "Trial".
8. **A refusal blames the calendar for the limit.** With a limit of 1, pushing two hearings that move together gives "the calendar has no court day late enough", though more court days wouldn't help.
9. **The package trusts its notifiers and `today`.** A notifier that sends and then fails is repeated at each `resend`. One that waits holds up every party after it. A stale `today` sends a notice that was already reported as too late.
10. **Under a limit, marked days make a very large cascade slow,** as README.md says. At ten a day, with a party who's away every Friday, 100,000 hearings took 16 s.

## 2027-01-07, a second look
**One small bug, in README.md's restart example. None was found in the package itself.**

### Bug
**The restart example records notices as given when it couldn't write them, so they're lost.**
- **Input:** build demo/restart.stet, and run it with its output on a full device, as in `restart > /dev/full`.
- **Right answer:** no notice went out, so listing.json should still have each party's first date, and the notices should stay owed. README.md says to save a party's date "after a notice has gone out, and never before". NOTES.md's rule 5 says that a notice that couldn't be sent stays owed.
- **What it did:** none of its six notices was written, yet listing.json has Crown and Defence knowing 23 March, and Probation 1 April. The only sign is at the very end, when it logs "The program couldn't write its standard output" and exits with 101. With a `main` that keeps the file, the next start had working output, and sent and reported nothing.

### What was tried
All of it was through built callers that aren't committed. Most added the package by `stet add`.
- 30,000 random courts of up to 301 hearings, many with mostly gaps of 0, each built in ways that should agree. No limit was compared with the largest one. Twins were recorded in a shuffled order, were wholly fixed and marked and then released and cleared, and were shifted to a leap day, 1969 or 2100. `next_date` was compared with `preview` on every day up to its answer. Nothing differed or panicked in 960,000 tries, of which 365,000 were adjournments that succeeded.
- One day's list of 100,000 hearings, as a chain, a ladder and a circle with gaps of 0, whose 200 parties have scattered marks. Also a circle whose parties share no free day for ten years. None took over 0.3 s.
- A long session, with 200,000 adjournments whose notifiers are replaced and succeed, fail or panic, or with 200,000 rebuilds. Memory didn't grow.
- test/large.stet and test/crowded.stet from before the ticket and after it, which are about as quick. `stet release` passes.
- The restart example as a real process, killed 300 times, 120 of them between its first notice and its last. No notice was lost, and at most one was repeated. A closed pipe, a linked listing.json, and quotes, newlines and non-ASCII text in names did no harm.

### For the owner to decide
Each was seen, and the dates and hearings are as in the review above.

11. **Two Courts over the same records can undo each other, and README.md doesn't warn of it.** Two of the restart example's `Listing`s start from one file, as two clerks might. The first adjourns Trial to the 29th and fixes it. The second then adjourns it to the 22nd, so the saved date of a fixed hearing goes back a week, and Crown is told both dates. If the second can't reach the Defence, they're saved as knowing the 29th, and the next start fails with `:after_hearing`. Should README.md say that only one Court may use the records at a time?
12. **Under a limit, a title can decide a refusal even with nothing fixed** (compare 1). The court sits only on the 22nd, 29th and 30th, the limit is 1, and Sentencing's party is away on the 30th. Costs is also on the 15th and follows Trial by 7 days. Adjourning Trial to the 22nd is refused, as "the calendar has no court day late enough for Sentencing", because Costs takes the 29th. With Costs renamed Taxation it succeeds.
13. **Under a limit, many small adjournments are slow in a large court,** since each call looks at every hearing, as README.md says. In a court of 100,000, relisting 2,698 cases of four hearings by `next_date`, `preview` and `adjourn` took 18 s with a limit, and 0.03 s without.
14. **A slip in a marked span silently puts a dependent hearing off for decades** (compare 5). Sentencing's party is marked from 29 March 2027 to 29 March 2072. Adjourning Trial to the 22nd then puts Sentencing on 30 March 2072, though the clerk's own date was right. Only reading `preview` would catch it in time.
15. **A notice that's too late never goes away.** A year after the hearing, `resend` still reports it. The only ways to clear it are to adjourn that hearing again or to change the records and rebuild, so old entries can bury new ones.
16. **The restart example never tells a party whose name is empty.** It reports that "their mail is down" at each start, though it isn't.
