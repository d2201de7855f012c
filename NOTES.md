# Notes

## Open questions about the spec
None.

## Rules that must always hold
1. No hearing is moved to a day when the court doesn't sit, or to a holiday.
2. Nobody is sent a notice that leaves them less than the statutory notice days, whatever date they joined with.
3. A hearing always follows each of its predecessors by at least the required gap.
4. No hearing is moved earlier than its old date.
5. Each party gets one notice for each of their hearings whose date changed, and no others. A notice that couldn't be sent stays owed until it is.
6. An adjournment that's refused moves nothing and tells nobody.
7. With no daily limit, no hearing is put off for longer than the clerk's date, the gaps, the calendar and the marked days force. With a limit and no gaps of 0, a hearing only passes over an otherwise usable day if that day ends up full.
8. A restart loses no notice and repeats none. A Court that's rebuilt from the same calendar, notice period, hearings, links, parties, last given dates, marked days, limit and fixed hearings makes the same moves and owes the same notices as the one before it. The order of recording matters only between hearings with the same title and date.
9. No hearing is moved to a day that one of its parties can't attend, or that then holds more than the limit.
10. A hearing's date never changes while it's fixed.
11. The restart example never records a party as told of a notice that didn't go out.
12. No listing in the restart example saves or sends anything while another has the records. One that has ended or crashed keeps nobody out.
13. An adjournment that would succeed with no limit is never refused with the calendar as its reason.

## Other rules
- When a notifier fails, the hearings stay moved and the notice stays owed. It can be sent again while there's time. After that it's held back, and the clerk has to adjourn that hearing again, after releasing it if it's fixed.
- The caller says what day it is, once for each call.
- A notifier limits its own waits. The package sets no time limit, and the parties after it wait.
- An id is good only in the Court that made it. The listing system keeps its own references, and takes fresh ids when it rebuilds.
- A hearing whose date has passed can be adjourned unless it's fixed, since clerks often enter an adjournment after the day.
- Notice and gaps are in calendar days. With 14 days of notice, a notice that's sent on the 1st allows a hearing on the 15th.
- There's one notice period for the whole court.
- Sitting days are weekdays, dates or both.
- Slack in a gap is used up first, so a dependent hearing doesn't move while its gaps still hold, even from a day that's marked or over the limit. None moves just to make room.
- The clerk's date is never rolled forward to a court day. It's refused, and so is the date that the hearing already has.
- If the clerk's date breaks several rules, the refusal gives the first of these: it isn't later, it isn't a court day, it leaves too little notice, a party can't attend, the day has no room.
- A link is refused if the listed dates don't keep its gap, or if it joins a hearing to itself. Linking the same two again keeps the longer gap.
- A gap may be 0, which allows the same day. Hearings that are linked both ways, or in a circle, move together. Their day, even if it's the clerk's, has to suit all their parties and have room for them all.
- A hearing can be recorded on any date, even one that's a holiday or full, and stays there until something moves it. Any party can join it, even on a day that they can't attend.
- A party may have several hearings on one day.
- Marking, clearing and changing the limit move nothing and send nothing.
- Marking, clearing and reading all refuse an unknown party. Marking and clearing then refuse a span that ends before it starts.
- Marks belong to days, so spans that overlap or touch are read back as one, and clearing a day clears it however often it was marked.
- Marking returns the party's hearings within the span, soonest first, and those on one day in the order that the party joined them.
- Every hearing on a day counts toward the limit. One that leaves frees its place, even within the same adjournment.
- Earlier days are filled first. When too many could come to a day, the adjourned hearing goes first. Then it's the earlier old date, then the title that sorts first, then the one recorded first, but none goes ahead of a hearing that it follows. Titles sort by their bytes, so "Z" is before "a".
- Hearings that move together take the turn of the first of them. If they don't all fit they wait, and those behind them may take the places. If there are more of them than the limit, any adjournment that would move them is refused.
- Under a limit, if a dependent hearing is left with no day, the refusal names it and the limit if the adjournment would succeed with no limit. Otherwise it gives the reason that it would with no limit, which may name another hearing.
- **Who's leaving a day, with a gap of 0:** a hearing counts as leaving its day for as long as any hearing that it follows is still waiting for a date. So the last of those can only come to that day if there's room both for itself and for every hearing that its coming would keep there. If there isn't, it waits and they leave, which may leave a place unused. The clerk's date is judged in the same way.
- The next date only has to pass the checks on a clerk's date, so adjourning to it is still refused if a dependent hearing has no day left, or is fixed and would have to move.
- Any hearing can be fixed, whatever its date, and a new one isn't. Fixing and releasing move nothing and send nothing. They and reading refuse an unknown hearing, and nothing else.
- One release undoes any number of fixings, and the hearing then behaves as if it had never been fixed.
- Adjourning or previewing a fixed hearing is refused before any check on the clerk's date, with a reason that names it, and it has no next date. The same goes for a hearing that moves together with a fixed one, and the reason names the fixed one.
- An adjournment that would break the gap before a fixed hearing is refused whole, after the checks on the clerk's date, with a reason that names it. One that fits in the slack goes ahead. If another dependent has no day left as well, then with no limit either reason may be given. Under a limit, the rule for a hearing that's left with no day decides.
- A fixed hearing never counts as leaving its day, so it always holds its place under the limit. No hearing gets an earlier turn because a fixed one follows it, or because it has few days to choose from, even if that would have saved the adjournment.
- A fixed hearing can be linked and joined, marking returns it, and its owed notices are sent, like any other's.
- `Refusal` may gain reasons, and a program that lists them all then has to add the new ones.
- Moves are listed, and their notices sent, in order of their new dates. `resend` keeps that order too.
- A Court that's rebuilt in another order may order one day's moves and notices differently. If several hearings have no day left or are fixed, or several parties can't attend, its refusal may name another of them.
- Joining never sends a notice. A party who joins with no date is taken to know the hearing's. One who joins with an earlier date is owed a notice from it, just as if their notifier had failed.
- Joining again, with no date or with the last that the party was given, changes nothing.
- A join that's refused changes nothing, and gives the first of these reasons: the party is unknown, the hearing is unknown, the date is after the hearing's, the party has joined already and was last given another date.
- If a hearing moves again while a notice is owed, that party gets one notice, from the last date that they were given to the latest.
- `adjourn` only sends and reports notices for the hearings that it moved. Older ones wait for `resend`.
