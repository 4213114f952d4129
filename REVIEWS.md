# Reviews

## 2027-01-07, at 2171382
One small bug. No lost data, wrong replay or leak of a hidden row was found.

### Bug: a supervisor's retry of an invitation to another supervisor is refused
- **Input:** Sue, a supervisor who isn't an admin, sends `POST /accounts` with `{"name": "sam", "role": "supervisor"}` and `Idempotency-Key: k1`. The reply is lost, so she sends the same request again.
- **Right answer:** 201, with a code that Sam can use. README.md says that a supervisor invites supervisors, and "To retry a write safely, send an `Idempotency-Key` header". The same retry gets 201 and a new code when an admin sends it, or when Sue invites an auditor.
- **What it did:** 201 and then 403 `outranked`, as if she may not invite Sam. Yet Sam's account exists, and the code in the lost reply still joins as a supervisor. She also gets 403 if she invites Sam again without a key, in either role, or disables him. So only an admin can give Sam a code, or end the lost one.

### For the owner to decide
Each of these was seen, and breaks no written rule. They're listed worst first.
1. **A disabled supervisor can keep their rights.** Sue invites `sue2` as a supervisor, and joins with the code herself. The admin disables Sue, and `sue2` is still a supervisor. `GET /accounts` doesn't say who invited whom. Should only an admin invite supervisors?
2. **An auditor can miss an overnight breach on the first day of their period.** With the logs of the ticket's case 1, and an assignment from February 11, Ann gets `carried_from: null` and no breach. A supervisor gets `eleven_hour` 330–390. That keeps February 10 hidden, as the spec asks, but to her it reads as a clean day. Should her reply say that the day before is outside her period, whether or not it has a log?
3. **No search finds an edit that hides only an overnight breach.** With the same logs, an edit that sets 330–390 of February 11 to `off_duty` removes the breach, and has a `breach_change` of 0. The ticket asks for this, so each night shift has to be opened by hand.
4. **A date in a filter on `edited_at` leaves out that day's edits.** `edited_at = 2027-01-05` gives a total of 0 when edits were made at 09:00 UTC that day, and `edited_at <= 2027-01-05` leaves them out too. README.md says that a date means its midnight, but the reply gives no warning.
5. **Recording a finding can stop the paging of a search.** Search `findings = 0` with `sort=reason`, where reasons have 1,100 characters, and record a finding on the page's last edit. Its `next` then gets 400, "the previous page's last row has changed". With 300 characters it works. Starting again loses nothing.
6. **A carrier's name with a tab or a no-break space at its end is a new carrier,** as NOTES.md says. It looks the same in a list, and the first carrier's auditor wouldn't see what's loaded under it.
7. **`findings = 0` is slow for a supervisor.** With a million edits it took 12 s, against 4 s for an auditor who sees nearly all of them. Sixteen at once took up to 28 s, and a search is stopped at 30. Another person's list wasn't delayed.

### What was tried
All on the built server, with Postgres 15.
- **Replays:** 550 drawn days and 2,000 edits, loaded out of order, the edits through two servers. Replays, overnight breaches, differences, sizes and changes in hours matched a separately written model, for an admin and for an auditor with 12 assignments. So did the rows of pages and sheets.
- **Edges:** leap days, the years 0001 and 9999, offsets, leap seconds, and a database in another time zone. Formulas, quotes, line ends and NUL in text. About 85 odd filters and query strings.
- **Sizes:** a day that changes every minute, 1,000 of the longest edits with 3,000 of the longest findings, and a million edits with 2,750 assignments for one auditor.
- **Callers:** strangers, repeats under one key, 40 loaders at once, and 16 on one day. Inviting again, promoting and disabling. Changing or deleting rows by hand.
- **Restarts:** three kills during 600 retried loads, which left each edit once. An upgrade from the build before changes in hours, killed partway and finished by two servers.

## 2027-01-07, second review, at 69dc918
One small bug. No lost data, wrong replay or leak of a hidden row was found. The code hasn't changed since the review above, so its bug and its seven points still stand.

### Bug: text is sorted by the database's language, and not by bytes
- **Input:** a database whose text is in English order, as it is where Postgres is set up under `en_US`. The drivers Adams, Zed, de Vries and Émile each have an edit. Ask for `/edits?sort=driver`.
- **Right answer:** Adams, Zed, de Vries, Émile. README.md says that "other comparisons and sorts go by bytes", and asks only for Postgres 14 or later. The development database, whose collation is `C`, gives that order.
- **What it did:** Adams, de Vries, Émile, Zed, and the same in `/edits.csv`. Filters still go by bytes, so the two disagree. `driver <= "Zed"` gives only Adams and Zed, and leaves out the two who are listed between them.
- **How it was seen:** the development role can't create a database, so the column was given that collation instead, by `alter table driver alter name type text collate "en-US-x-icu"`. A database with it as the default wasn't tried. The sort's SQL names no collation, so it should do the same.

### For the owner to decide
Each of these was seen, and breaks no written rule. They're listed worst first.
1. **An `Idempotency-Key` lasts one day, and only for the account that sent it.** README.md gives neither limit. The same edit under the same key was loaded again when another supervisor sent it, and when the saved key was aged by 25 hours. So running a failed load again on Monday can double Friday's edits, and they can't be voided. Should an exact copy of an edit get 409, as a second log for a day does?
2. **Paging by `size` can skip an edit while others are loaded.** A day's edits have the sizes 60, 50, 40 and 0. Ann reads the first two with `sort=-size&limit=2`. An earlier edit is then loaded, which makes the 0 into 120. Her last page has only the 40, so she never sees the day's largest edits. The only sign is that `total` went from 4 to 5.
3. **A sheet puts a `'` inside ordinary notes.** A note with the lines `Checked:` and `- toll receipt` comes out with `'- toll receipt`, and `a;-5 min` as `a;'-5 min`. That stops formulas, but a report then misquotes its auditor. Yet `May 5` and `10 AM` get no mark, though `10:30` does, and a spreadsheet may read them as a date and a time. No spreadsheet was tried.
4. **Two people's slow downloads hold up everyone else's.** With two each, Ann's sheet of a few rows took 62 s, where it had taken under 0.1 s. Her searches still worked. README.md names this gap for searches, which stop after 30 s, but a download may run for ten minutes. The filter was made to be slow: 20 long `like` patterns over about 3,600 edits.

### What was tried
All on the built server, with Postgres 15.
- **Searches:** 3,000 drawn filters and sorts on every field, paged and compared with a separate model, for an admin and an auditor. They compared fields with fields, huge and fractional numbers, and odd text. Of those, 89 differed, and those that were read had a time finer than a microsecond, which is cut short. Then 2,000 without such times ran under a Turkish collation, which led to the bug above.
- **A failing database:** connections cut at random during 600 loads and their findings, with and without keys. Nothing acknowledged was lost or doubled, and the sizes and breach changes matched their replays. A full outage gave 503, and the server recovered.
- **Failing downloads:** the database cut off partway, no temporary folder, and a temporary file that couldn't grow. Each gave 503, and never part of a sheet. Hanging up stops the query.
- **Accounts:** 60 races each, across two servers, of inviting with disabling, promoting with assigning, joining twice, and joining with promoting. Odd names, changing a password, logging out, repeats after a withdrawal, and three servers starting at once on empty tables.
- **The worst load:** an early edit that changes all 997 others of its day took under 0.3 s, with the longest texts. So did one like it with a delayed database, or while findings were recorded on that day.
- **Old data:** an upgrade straight from d3d4b6e, with twin carriers, years outside 0001 to 9999, an open invitation and a saved key. Then `pg_dump` and `pg_restore`. `truncate` by hand is refused.
- **Odd requests:** repeated parameters, very long filters, and JSON with repeated keys, unknown fields or broken text.
