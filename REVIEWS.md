# Reviews

## 2027-01-07, at 2171382
One small bug. No lost data, wrong replay or leak of a hidden row was found.

### Bug: a supervisor's retry of an invitation to another supervisor is refused
- **Input:** Sue, a supervisor who isn't an admin, sends `POST /accounts` with `{"name": "sam", "role": "supervisor"}` and `Idempotency-Key: k1`. The reply is lost, so she sends the same request again.
- **Right answer:** 201, with a code that Sam can use. README.md says that a supervisor invites supervisors, and "To retry a write safely, send an `Idempotency-Key` header". The same retry gets 201 and a new code when an admin sends it, or when Sue invites an auditor.
- **What it did:** 201 and then 403 `outranked`, as if she may not invite Sam. Yet Sam's account exists, and the code in the lost reply still joins as a supervisor. She also gets 403 if she invites Sam again without a key, in either role, or disables him. So only an admin can give Sam a code, or end the lost one.

### For the owner to decide
Each of these was seen, and breaks no written rule. They're listed worst first.
1. **A disabled supervisor can keep their rights.** Sue invites `sue2` as a supervisor, and joins with the code herself. The admin disables Sue, and `sue2` is still a supervisor. `GET /accounts` doesn't say who invited whom. Should only an admin invite supervisors?
2. **An auditor can miss an overnight breach on the first day of their period.** With the logs of the ticket's case 1, and an assignment from February 11, Ann gets `carried_from: null` and no breach. A supervisor gets `eleven_hour` 330–390. That keeps February 10 hidden, as the spec asks, but to her it reads as a clean day. Should her reply say that the day before is outside her period, whether or not it has a log?
3. **No search finds an edit that hides only an overnight breach.** With the same logs, an edit that sets 330–390 of February 11 to `off_duty` removes the breach, and has a `breach_change` of 0. The ticket asks for this, so each night shift has to be opened by hand.
4. **A date in a filter on `edited_at` leaves out that day's edits.** `edited_at = 2027-01-05` gives a total of 0 when edits were made at 09:00 UTC that day, and `edited_at <= 2027-01-05` leaves them out too. README.md says that a date means its midnight, but the reply gives no warning.
5. **Recording a finding can stop the paging of a search.** Search `findings = 0` with `sort=reason`, where reasons have 1,100 characters, and record a finding on the page's last edit. Its `next` then gets 400, "the previous page's last row has changed". With 300 characters it works. Starting again loses nothing.
6. **A carrier's name with a tab or a no-break space at its end is a new carrier,** as NOTES.md says. It looks the same in a list, and the first carrier's auditor wouldn't see what's loaded under it.
7. **`findings = 0` is slow for a supervisor.** With a million edits it took 12 s, against 4 s for an auditor who sees nearly all of them. Sixteen at once took up to 28 s, and a search is stopped at 30. Another person's list wasn't delayed.

### What was tried
All on the built server, with Postgres 15.
- **Replays:** 550 drawn days and 2,000 edits, loaded out of order, the edits through two servers. Replays, overnight breaches, differences, sizes and changes in hours matched a separately written model, for an admin and for an auditor with 12 assignments. So did the rows of pages and sheets.
- **Edges:** leap days, the years 0001 and 9999, offsets, leap seconds, and a database in another time zone. Formulas, quotes, line ends and NUL in text. About 85 odd filters and query strings.
- **Sizes:** a day that changes every minute, 1,000 of the longest edits with 3,000 of the longest findings, and a million edits with 2,750 assignments for one auditor.
- **Callers:** strangers, repeats under one key, 40 loaders at once, and 16 on one day. Inviting again, promoting and disabling. Changing or deleting rows by hand.
- **Restarts:** three kills during 600 retried loads, which left each edit once. An upgrade from the build before changes in hours, killed partway and finished by two servers.
