# Reviews

## 2027-01-07, after "Fix a hearing to its date"
**No bug found.**

### What was tried
All of it was through built callers that aren't committed.
- 16,000 random courts against a separate model, written to the rules in NOTES.md. They had up to 24 hearings, many ties, empty and non-ASCII titles, gaps of 0, circles, marked days, limits, fixed hearings, failing notifiers and calendars that run out. Every move, refusal, next date and notice agreed, over about 228,000 adjournments.
- With a limit and without: a chain and a circle of 100,000 hearings, 100,000 parties to one hearing, a million links, a million joins, 100,000 hearings fixed and released, and a party who's away for 8,000 years. None took more than about a second.
- Dates thousands of years apart, and the largest gap and limit.
- Notifiers that panic, overflow the stack, or wait while the caller is canceled. The other parties were still told, once each. Giving a Court a notifier from an inner session doesn't compile.
- slow/importer.sh, and the restart example with its file cut short, which it refuses and leaves alone.

### For the owner to decide
Each was seen. None breaks SPEC.md, README.md or NOTES.md, but each could hurt a user. Dates are in March 2027, the court gives 14 days of notice, and today is the 1st. Trial is on the 8th, and Sentencing is on the 15th and follows it by 7 days.

1. **Under a limit, a title can decide whether a fixed hearing refuses an adjournment.** The limit is 1. Costs is also on the 15th and follows Trial by 7 days. Review is fixed on the 31st and follows Sentencing by 2. Adjourning Trial to the 22nd is refused, as "Review is fixed to its date", because Costs takes the 29th. With Costs renamed Taxation it succeeds, and Review stays. The clerk may have a fixture released for no need. Should a hearing that a fixed one follows go first?
2. **`next_date` offers a date when no date can work.** With Sentencing fixed, Trial's next date from the 2nd is the 15th. Adjourning to it is refused, as it is for any later date. This is an open question in NOTES.md.
3. **A hearing that has been held is relisted if nobody fixed it.** Plea was on 1 February, and a trial that follows it by 7 days was on 15 February. Adjourning Plea to the 22nd moves that trial to the 29th, and its parties are told.
4. **An id from before a restart silently names another hearing.** The old Court recorded Trial first, and the new one Mention and then Trial. `fix` with Trial's old id fixes Mention, and Trial can still be adjourned.
5. **A slip in the year can't be undone.** Adjourning Trial to 21 March 2072 succeeds and takes Sentencing with it. No call brings them back, so the listing system has to correct its records and rebuild.
6. **A party who's too late to tell is never told.** Trial moves to the 22nd while their notifier is down, and it's mended on the 9th. `resend` then only reports `:too_late`, so they still know the 8th. If Trial is a fixture, the only way to tell them is to release it and move it.
7. **The restart example is slow on a large court.** It reads and rewrites all of listing.json for each notice. With a `main` that opens a larger file, one adjournment of 1,000 hearings took 1 s, and of 10,000 took 60 s. It also keys hearings by title, so a system that copies it can't hold two called "Trial".
8. **A refusal blames the calendar for the limit.** With a limit of 1, pushing two hearings that move together gives "the calendar has no court day late enough", though more court days wouldn't help.
9. **The package trusts its notifiers and `today`.** A notifier that sends and then fails is repeated at each `resend`. One that waits holds up every party after it. A stale `today` sends a notice that was already reported as too late.
10. **Under a limit, marked days make a very large cascade slow,** as README.md says. At ten a day, with a party who's away every Friday, 100,000 hearings took 16 s.
