# Notes

## Open questions about the spec
- **What if a notifier fails?** The spec wants every party told, and told in time, and a failure can rule out one or the other. The hearings stay moved, since other parties may have been told already. The notice stays owed, and can be sent again while there's still time. After that it's held back, and the clerk has to adjourn that hearing again.
- **Are notice days and gaps calendar days or court days?** They're taken as calendar days. With 14 days of notice, a notice that's sent on the 1st allows a hearing on the 15th.
- **Is there one notice period?** It's taken to be one for the whole court, and not one for each party or kind of hearing.
- **Are sitting days weekdays or dates?** A calendar takes either, or both.
- **Does a dependent hearing move if its gap still holds?** It's taken not to. A gap is a minimum, so slack is used up first.

## Rules that must always hold
1. No hearing is moved to a day when the court doesn't sit, or to a holiday.
2. Nobody is sent a notice that leaves them less than the statutory notice days.
3. A hearing always follows each of its predecessors by at least the required gap.
4. No hearing is moved earlier than its old date.
5. Each party gets one notice for each of their hearings whose date changed, and no others. A notice that couldn't be sent is never lost.
6. An adjournment that's refused moves nothing and tells nobody.
7. No hearing is put off for longer than the clerk's date, the gaps and the calendar force.
