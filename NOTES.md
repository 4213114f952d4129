# Notes

## Rules that must always hold
1. A replayed day, original or edited, covers all 1440 minutes from midnight, with no gap or overlap, and no two neighboring segments have the same status.
2. The edited day is the original with each edit applied in the order that the carrier made them.
3. The difference lists exactly the minutes whose status changed, so applying it to the original gives the edited day.
4. The driving and on-duty totals match the segments that they're shown with.
5. A replay's breaches are exactly the minutes that break each limit in the segments that they're shown with, and its overnight breaches are those that do once the day in `carried_from` is carried in. The totals of each match them. Carrying a day in never hides a breach, so each minute in `breaches` is in `overnight_breaches` too, under the same limit.
6. An edit's six changes in hours agree with its own replay, wherever they're shown and in whatever order the edits were loaded. So over a day's edits, each adds up to the edited day's total minus the original's.
7. An original log, an edit or a finding is never rewritten or lost once it's recorded.
8. Sending an edit again, whoever does it and however much later, never adds a second one or changes a replay.
9. An auditor can't see, count or record a finding on anything outside their assignments, or tell that it exists, even from the reply to a search that's refused.
10. Only a supervisor decides who audits what, and loads logs and edits. An auditor saves nothing but findings and their own account.
11. Only an admin can make someone a supervisor.
12. Nobody can shut out the admin whom the settings name, while they name that admin.
13. Whoever may send an invitation can retry it, and gets a code that works.
14. What a search matches, and its order, don't depend on the database's language or time zone.

## Other rules

### Assignments and findings
- An audit period is a range of log days, with both ends included. It doesn't limit when an auditor may work, and an assignment lasts until a supervisor withdraws it.
- An auditor may have any number of assignments, which may overlap. The same one can't be given twice.
- An auditor sees each driver of an assigned carrier, even one who has no log in the period. Whatever is outside their assignments gets the same 404 as something that doesn't exist.
- A finding is seen by everyone who sees its edit, and stays after its author is withdrawn or disabled. To revise one, record another.
- Supervisors see everything, but can't be assigned or record findings. So inviting an assigned auditor again as a supervisor gets 409, until their assignments are withdrawn.

### Loading
- A new carrier gets 409 `name_taken` if its name differs from another's only in the case of A to Z, or in spaces at its start or end. A tab or a no-break space isn't a space. A name is kept as it was sent, and a driver's needn't be unique.
- The name of a carrier, a driver or an editor has up to 200 characters, a reason or a note up to 2,000, and a day up to 1,000 edits.
- A driver's day has one original log, whose segments have to run in order from minute 0 to 1440, even when the clocks change. An edit sets one stretch of one day to one status.
- An edit's time is kept to the microsecond and shown in UTC, even if it's before its day or in the future, since that's for an auditor to judge. A new edit gets 400 unless its year in UTC is from 0001 to 9999.
- A copy of an edit has the same driver, day, `editor`, `reason`, `start`, `end` and `status`, with text matching byte for byte, and the same `edited_at` in any offset. It gets `already_loaded` even on a day that's full.

### Replays
- Each status has its own total, so the on-duty total leaves out driving, and the four add up to 1440. Add `driving` and `on_duty` for the hours-of-service figure.
- Edits that were made at the same instant replay in the order that they were loaded.
- An edit's size and its changes in hours are measured on the day as the earlier edits left it, so loading an earlier edit can change them. A finding shows them as they are today.
- Each breach is a whole unbroken stretch. Breaches are ordered by `start`, and then as `eleven_hour`, `fourteen_hour` and `rest_break`.
- Overnight, the driver counts as fully rested when the earlier day began, and a shift, a rest or a break carries on through midnight. Only the opened day's minutes are listed and counted, so a breach that's already under way starts at 0.
- `original` carries in the earlier day's original, and `edited` carries in that day with all of the edits that it has now. The replay of one edit has no `carried_from` or overnight breaches.

### Searches, sheets and lists
- Searches are ordered by day, driver and the time of the edit, after any `sort`. Edits that still tie are ordered by id, so only a replay shows which came first. Carriers and drivers are listed by their names' bytes.
- A search, a sheet or a list gives 400 for a query parameter that it doesn't take, and names it in `field`. `/accounts` takes none. A sheet takes `limit` and `after`, and ignores them.
- Comparing `status` or `verdict` with text that isn't one of its values, by `=`, `!=` or `in`, gets a 400 that lists them.
- A filter compares two times to the microsecond. It gets 400 if it compares a field with a date or a time whose year in UTC isn't from 0001 to 9999.
- A sheet has what its reader could see when it was written. Its last six columns are the changes in hours.
- Besides text that could run as a formula, a sheet puts a `'` before a name, a reason or a note that a spreadsheet would change, such as 007. An id or a negative change in hours never gets one.
- One person can have two searches and two downloads running on each server. Another waits up to 20 seconds for its turn, and then gets 429. A search is stopped after 30 seconds, and a download after ten minutes.

### Accounts
- An invitation's code works once, within a week, for whoever holds it. It ends if whoever sent it is disabled, or the person is invited again. A retry counts as inviting again, even under the same `Idempotency-Key`, and gets a new code.
- Carriers have no accounts. Nobody can set another's password, so someone who forgets theirs needs a new account.
- A supervisor can disable and enable only auditors, and an admin supervisors too. The admin whom `ADMIN_NAME` names can do so to the other admins. If it's unset or names no admin, nobody can. As in a login, the name's case is ignored.
- `ADMIN_NAME` can name an existing admin, but it never promotes an account, changes a password or lets a disabled admin back in. Nobody can enable that admin until the settings name another.
