# Notes

## Open questions about the spec
- **May `Refusal` gain cases?** Programs that use the package are to work unchanged, and `join` is to have two more reasons for a refusal. They're cases of `Refusal`. Every existing call behaves as it did, but a program that matches on all of its cases with no `else` won't compile until it has arms for `:after_hearing` and `:not_as_given`. The alternative is to leave `join` alone, and give the date to a second method with a failure type of its own.

## Rules that must always hold
1. No hearing is moved to a day when the court doesn't sit, or to a holiday.
2. Nobody is sent a notice that leaves them less than the statutory notice days, whatever date they joined with.
3. A hearing always follows each of its predecessors by at least the required gap.
4. No hearing is moved earlier than its old date.
5. Each party gets one notice for each of their hearings whose date changed, and no others. A notice that couldn't be sent stays owed until it is.
6. An adjournment that's refused moves nothing and tells nobody.
7. No hearing is put off for longer than the clerk's date, the gaps and the calendar force.
8. A restart loses no notice and repeats none. A Court that's rebuilt from the same calendar, notice period, hearings, links, parties and last given dates makes the same moves and owes the same notices as the one before it.

## Other rules
- When a notifier fails, the hearings stay moved and the notice stays owed. It can be sent again while there's time. After that it's held back, and the clerk has to adjourn that hearing again.
- The caller says what day it is, once for each call.
- A notifier limits its own waits. The package sets no time limit, and the parties after it wait.
- An id is good only in the Court that made it. The listing system keeps its own references, and takes fresh ids when it rebuilds.
- A hearing whose date has passed can be adjourned, since clerks often enter an adjournment after the day.
- Notice and gaps are in calendar days. With 14 days of notice, a notice that's sent on the 1st allows a hearing on the 15th.
- There's one notice period for the whole court.
- Sitting days are weekdays, dates or both.
- Slack in a gap is used up first, so a dependent hearing doesn't move while its gap still holds.
- The clerk's date is never rolled forward to a court day. It's refused, and so is the date that the hearing already has.
- If the clerk's date breaks several rules, the refusal gives the first of these: it isn't later, it isn't a court day, it leaves too little notice.
- A link is refused if the listed dates don't keep its gap, or if it joins a hearing to itself. Linking the same two again keeps the longer gap.
- A gap may be 0, which allows the same day. Hearings that are linked both ways with no gap move together.
- A hearing can be recorded on any date, even a holiday, and stays there until something moves it.
- A court day holds any number of hearings, and a party's clashes aren't looked for.
- Moves are listed, and their notices sent, in order of their new dates. `resend` keeps that order too.
- A Court that's rebuilt in another order may order one day's moves and notices differently. If several hearings have no court day left, its refusal may name another of them.
- Joining never sends a notice. A party who joins with no date is taken to know the hearing's. One who joins with an earlier date is owed a notice from it, just as if their notifier had failed.
- Joining again, with no date or with the last that the party was given, changes nothing.
- A join that's refused changes nothing, and gives the first of these reasons: the party is unknown, the hearing is unknown, the date is after the hearing's, the party has joined already and was last given another date.
- If a hearing moves again while a notice is owed, that party gets one notice, from the last date that they were given to the latest.
- `adjourn` only sends and reports notices for the hearings that it moved. Older ones wait for `resend`.
