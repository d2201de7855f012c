# Notes

## Open questions about the spec
None.

## Rules that must always hold
1. A hearing is only moved to a later day, on which the court sits, which isn't a holiday, which all its parties can attend, and which then holds no more than the limit.
2. A hearing always follows each of its predecessors by at least the required gap.
3. A hearing's date never changes while it's fixed.
4. With no daily limit, no hearing is put off for longer than the clerk's date, the gaps, the calendar and the marked days force. With a limit and no gaps of 0, a hearing only passes over an otherwise usable day if that day ends up full.
5. An adjournment that's refused moves nothing and tells nobody. If it would succeed with no limit, the calendar is never given as the reason.
6. Nobody is sent a notice that leaves them less than the statutory notice days, whatever date they joined with.
7. Each party gets one notice for each of their hearings whose date changed, and no others. A notice that couldn't be sent stays owed until it is, and the restart example never records it as given.
8. A restart loses no notice and repeats none. A Court that's rebuilt from the same calendar, notice period, hearings, links, parties, last given dates, marked days, limit and fixed hearings makes the same moves and owes the same notices as the one before it. The order of recording matters only between hearings with the same title and date.
9. No listing in the restart example saves or sends anything while another has the records. One that has ended or crashed keeps nobody out.

## Other rules
- Linking the same two hearings again keeps the longer gap.
- A party may have several hearings on one day. Marking returns those in the order that the party joined them.
- Marks belong to days, so spans that overlap or touch are read back as one, and clearing a day clears it however often it was marked.
- Titles sort by their bytes, so "Z" is before "a".
- Under a limit, hearings that move together take the turn of the first of them. If they don't all fit they wait, and those behind them may take the places. If there are more of them than the limit, any adjournment that would move them is refused.
- Under a limit, a hearing that isn't fixed counts as leaving its day for as long as any hearing that it follows is still waiting for a date. So with a gap of 0, the last of those can only come to that day if there's room both for itself and for every hearing that its coming would keep there. If there isn't, it waits and they leave, which may leave a place unused. The clerk's date is judged in the same way.
- If several parties can't attend, or several hearings are fixed or have no day left, a refusal may name any of them. Under a limit, though, a hearing that's left with no day decides the reason before a fixed one does. A Court that's rebuilt in another order may name another, and may order one day's moves and notices differently.
- A party who joins with a date that's earlier than the hearing's is owed a notice from it, just as if their notifier had failed.
- If a hearing moves again while a notice is owed, that party gets one notice, from the last date that they were given to the latest.
- `adjourn` only sends and reports notices for the hearings that it moved. Older ones wait for `resend`.
