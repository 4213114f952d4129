# Notes

## Open questions about the spec
- **Is the audit period a range of log days, or the time during which an auditor may work?** It's taken as a range of log days, with both ends included. An assignment lasts until a supervisor withdraws it.
- **Does an auditor see a driver who has no log in the period?** Yes. They see each driver of an assigned carrier, whatever days that driver has.
- **Does the on-duty total include driving?** No. Each status has its own total, and the four add up to 1440. Add `driving` and `on_duty` for the hours-of-service figure.
- **How do logs and edits arrive?** Supervisors load them from the carrier's records. Carriers have no accounts.
- **What is the size of an edit?** The number of minutes whose status it changed, in the day as the earlier edits left it.

## Rules that must always hold
1. A replayed day, original or edited, covers all 1440 minutes from midnight, with no gap or overlap, and no two neighboring segments have the same status.
2. The edited day is the original with each edit applied in the order that the carrier made them.
3. The difference lists exactly the minutes whose status changed, so applying it to the original gives the edited day.
4. The driving and on-duty totals match the segments that they're shown with.
5. An auditor can't see, count or record a finding on anything outside their assignments, or tell that it exists.
6. Only a supervisor decides who audits what, and loads logs and edits.
7. An original log, an edit or a finding is never rewritten or lost once it's recorded.
