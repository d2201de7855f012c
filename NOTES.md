# Notes

## Open questions about the spec
- **May `Refusal` gain cases?** Programs that use the package are to work unchanged, and `join` is to have two more reasons for a refusal. They're cases of `Refusal`. Every existing call behaves as it did, but a program that matches on all of its cases with no `else` won't compile until it has arms for `:after_hearing` and `:not_as_given`. The alternative is to leave `join` alone, and give the date to a second method with a failure type of its own.
- **What if a notifier fails?** The spec wants every party told, and told in time, and a failure can rule out one or the other. The hearings stay moved, since other parties may have been told already. The notice stays owed, and can be sent again while there's still time. After that it's held back, and the clerk has to adjourn that hearing again.
- **Who says what day it is?** The caller does, once for each call. If the notifiers run past midnight, or a letter is only posted the next morning, a party can get less than the statutory days. The alternative is to give the Court a clock and a time zone, and check before each notice.
- **Will a listing system have several Courts, or keep ids after a restart?** It's taken not to mix them. Each Court gives out the same ids, so one from another Court can adjourn the wrong hearing and tell its parties, with no refusal. The alternative is to name hearings and parties by the listing system's own references.
- **How long may a notifier take?** As long as it likes, and the parties after it wait. The alternative is a time limit for each notice, which the spec doesn't give.
- **Can a hearing whose date has passed be moved?** It's taken that it can, since the package isn't told which hearings were held. So adjourning last year's verdict by mistake relists its sentencing too. The alternative is to refuse.
- **Are notice days and gaps calendar days or court days?** They're taken as calendar days. With 14 days of notice, a notice that's sent on the 1st allows a hearing on the 15th.
- **Is there one notice period?** It's taken to be one for the whole court, and not one for each party or kind of hearing.
- **Are sitting days weekdays or dates?** A calendar takes either, or both.
- **Does a dependent hearing move if its gap still holds?** It's taken not to. A gap is a minimum, so slack is used up first.

## Rules that must always hold
1. No hearing is moved to a day when the court doesn't sit, or to a holiday.
2. Nobody is sent a notice that leaves them less than the statutory notice days, whatever date they joined with.
3. A hearing always follows each of its predecessors by at least the required gap.
4. No hearing is moved earlier than its old date.
5. Each party gets one notice for each of their hearings whose date changed, and no others. A notice that couldn't be sent stays owed until it is.
6. An adjournment that's refused moves nothing and tells nobody.
7. No hearing is put off for longer than the clerk's date, the gaps and the calendar force.
8. A restart loses no notice and repeats none. A Court that's rebuilt from the same calendar, notice period, hearings, links, parties and last given dates makes the same moves and owes the same notices as the one before it.

## Other rules
- The clerk's date is never rolled forward to a court day. It's refused, and so is the date that the hearing already has.
- If the clerk's date breaks several rules, the refusal gives the first of these: it isn't later, it isn't a court day, it leaves too little notice.
- A link is refused if the listed dates don't keep its gap, or if it joins a hearing to itself. Linking the same two again keeps the longer gap.
- A gap may be 0, which allows the same day. Hearings that are linked both ways with no gap move together.
- A hearing can be recorded on any date, even a holiday, and stays there until something moves it.
- A court day holds any number of hearings, and a party's clashes aren't looked for.
- Moves are listed, and their notices sent, in order of their new dates. `resend` keeps that order too.
- Joining never sends a notice. A party who joins with no date is taken to know the hearing's. One who joins with an earlier date is owed a notice from it, just as if their notifier had failed.
- Joining again, with no date or with the last that the party was given, changes nothing.
- A join that's refused changes nothing, and gives the first of these reasons: the party is unknown, the hearing is unknown, the date is after the hearing's, the party has joined already and was last given another date.
- If a hearing moves again while a notice is owed, that party gets one notice, from the last date that they were given to the latest.
- `adjourn` only sends and reports notices for the hearings that it moved. Older ones wait for `resend`.
