# Notes

## Rules that must always hold
1. A replayed day, original or edited, covers all 1440 minutes from midnight, with no gap or overlap, and no two neighboring segments have the same status.
2. The edited day is the original with each edit applied in the order that the carrier made them.
3. The difference lists exactly the minutes whose status changed, so applying it to the original gives the edited day.
4. The driving and on-duty totals match the segments that they're shown with.
5. A replay's breaches are exactly the minutes that break each limit in the segments that they're shown with, and its overnight breaches are those that do once the day in `carried_from` is carried in. The totals of each match them. Carrying a day in never hides a breach, so each minute in `breaches` is in `overnight_breaches` too, under the same limit.
6. An edit's six changes in hours agree with its own replay, wherever they're shown and in whatever order the edits were loaded. So over a day's edits, each adds up to the edited day's total minus the original's.
7. An original log, an edit or a finding is never rewritten or lost once it's recorded.
8. Sending an edit again, whoever does it and however much later, never adds a second one or changes a replay.
9. An auditor can't see, count or record a finding on anything outside their assignments, or tell that it exists, even from the reply to a search that's refused.
10. Only a supervisor decides who audits what, and loads logs and edits. An auditor saves nothing but findings and their own account.
11. Only an admin can make someone a supervisor.
12. Nobody can shut out the admin whom the settings name, while they name that admin.
13. Whoever may send an invitation can retry it, and gets a code that works.
14. What a search matches, and its order, don't depend on the database's language or time zone.

## Other rules
- An audit period is a range of log days, with both ends included. It doesn't limit when an auditor may work, and an assignment lasts until a supervisor withdraws it.
- An auditor sees each driver of an assigned carrier, even one who has no log in the period.
- Each status has its own total, so the on-duty total leaves out driving, and the four add up to 1440. Add `driving` and `on_duty` for the hours-of-service figure.
- Supervisors load logs and edits from the carrier's records. Carriers have no accounts.
- An edit's size is the number of minutes whose status it changed, in the day as the earlier edits left it. A finding shows that size, and the edit's changes in hours, as they are today.
- An auditor may have any number of assignments, which may overlap. The same one can't be given twice.
- Whatever is outside an auditor's assignments gets the same 404 as something that doesn't exist.
- The day before is only carried in for someone who may open it, by any of their assignments. Otherwise `carried_from` is `null`, as if it had no log (rule 9). So on the first day of a period, an auditor can see fewer overnight breaches than a supervisor does.
- A finding is seen by everyone who sees its edit, and stays after its author is withdrawn or disabled. To revise one, record another.
- Supervisors see everything, but can't be assigned or record findings. So inviting an assigned auditor again as a supervisor gets 409, until their assignments are withdrawn.
- Every day has 1440 minutes, even when the clocks change. An edit sets one stretch of one day to one status.
- Edits that were made at the same instant replay in the order that they were loaded. Loading an earlier edit can change the sizes of later ones, and their changes in hours.
- An edit's time is kept to the microsecond and shown in UTC, even if it's before its day or in the future, since that's for an auditor to judge. A new edit gets 400 unless its year in UTC is from 0001 to 9999.
- Nothing that has been loaded can be corrected, voided or deleted through the service, and a driver's day has one original log. The database also refuses to change or delete a log, an edit or a finding by hand, apart from an edit's size and its changes in hours.
- A filter gets 400 if it compares a field with a date or a time whose year in UTC isn't from 0001 to 9999.
- Searches are ordered by day, driver and the time of the edit, after any `sort`. Edits that still tie are ordered by id, so only a replay shows which came first.
- A sheet has what its reader could see when it was written. A download that takes over ten minutes is cut off.
- In a sheet, a `'` goes before text that could run as a formula, and before a name, a reason or a note that a spreadsheet would change, such as 007. An id or a negative change in hours never gets one.
- One person can have two searches and two downloads running on each server. Another waits up to 20 seconds for its turn, and then gets 429. A search is stopped after 30 seconds.
- An invitation's code works once, within a week, for whoever holds it. It ends if the person is invited again, or whoever invited them is disabled.
- Nobody can set another's password. Someone who forgets theirs needs a new account.
- A supervisor can disable and enable only auditors, and an admin supervisors too. The admin whom `ADMIN_NAME` names can do so to the other admins. If it's unset or names no admin, nobody can. As in a login, the name's case is ignored.
- Naming a disabled admin in `ADMIN_NAME` doesn't let them back in. Nobody can enable them until the settings name another admin.
- A new carrier gets 409 `name_taken` if its name differs from another's only in the case of A to Z, or in spaces at its start or end. A tab or a no-break space isn't a space. A name is kept as it was sent, and so are twins from before this rule.
- A driver's name needn't be unique. The name of a carrier, a driver or an editor has up to 200 characters, a reason or a note up to 2,000, and a day up to 1,000 edits.
