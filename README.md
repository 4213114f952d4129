# Edited Log Review Desk

An HTTP service where auditors review the edits that carriers made to their drivers' duty logs. Supervisors load logs and edits, and assign auditors to carriers for an audit period. An auditor searches the edits, replays a day's original beside its edited version, records findings, and downloads sheets for the report.

## Running it
It keeps its data in Postgres 14 or later. Build it with `stet build`, and start it on an empty database:

    DATABASE_URL=postgres://… ADMIN_NAME=admin ADMIN_PASSWORD='choose a long one' tmp/main

It listens on `HOST` and `PORT` (127.0.0.1:8080). Set `HOSTS` to its public names when you deploy it. A large sheet is written to a private file in `TMPDIR` (or /tmp) before it's sent, which takes about 300 MB for a million edits. To try it on a development database, leave out `DATABASE_URL` and run `kit/bin/with-database tmp/main`.

**To upgrade a database from before edits had changes in hours,** start the new build on it. It works them out for every old edit before it listens, which takes about 5 minutes for a million edits, and carries on at the next start if it's stopped. From then on an older build won't start, and one that's still running can't load edits, since it would leave their changes wrong.

**Stop every older server when you upgrade.** A build from before copies of edits were refused still runs on the same database. It would load them, and let any supervisor invite another.

**To replace an admin,** restart every server with `ADMIN_NAME` set to a name that no account has, and `ADMIN_PASSWORD` to the new admin's password. They log in, find the old admin's id in `GET /accounts`, and send `POST /accounts/:id/disable`. That ends the old admin's sessions and open invitations. Only the admin whom `ADMIN_NAME` names can disable or enable another, and nobody can disable them. The setting can also name an existing admin, but it never promotes an account, changes a password or enables someone who's disabled.

**Only an admin can invite a supervisor.** Any other supervisor who tries gets 403, and nothing changes. Supervisors and invitations from before this rule stay as they are, so look through `GET /accounts` for any that you don't know.

**Supervisors are trusted with auditors' invitations.** Whoever invites someone is given their code. So any supervisor can invite again an auditor who hasn't joined yet, join as them, and record findings in their name. Someone whose code is refused should tell the admin.

## A first audit
```sh
api() { token=$1 route=$2; shift 2; curl -s "127.0.0.1:8080$route" -H "Authorization: Bearer $token" "$@"; }
field() { python3 -c "import json, sys; print(json.load(sys.stdin)['$1'])"; }
log_in() { curl -s 127.0.0.1:8080/login --json "{\"name\": \"$1\", \"password\": \"$2\"}" | field token; }

# The admin, who is a supervisor, loads a day and an edit that hides an hour of driving.
admin=$(log_in admin 'choose a long one')
carrier=$(api $admin /carriers --json '{"name": "Acme"}' | field id)
driver=$(api $admin /carriers/$carrier/drivers --json '{"name": "Dana"}' | field id)
api $admin /drivers/$driver/days --json '{"day": "2027-01-04", "segments": [
  {"start": 0, "end": 420, "status": "off_duty"},
  {"start": 420, "end": 1140, "status": "driving"},
  {"start": 1140, "end": 1440, "status": "sleeper"}]}'
edit=$(api $admin /drivers/$driver/days/2027-01-04/edits --json '{"editor": "Dispatch",
  "edited_at": "2027-01-05T09:00:00Z", "reason": "Forgot to log off",
  "start": 1080, "end": 1140, "status": "sleeper"}' | field id)

# Ann is invited, chooses her password, and is assigned to Acme for January.
invitation=$(api $admin /accounts --json '{"name": "ann", "role": "auditor"}')
curl -s 127.0.0.1:8080/join --json "{\"code\": \"$(echo $invitation | field code)\", \"password\": \"her own secret\"}"
api $admin /assignments --json "{\"auditor_id\": \"$(echo $invitation | field id)\",
  \"carrier_id\": \"$carrier\", \"first_day\": \"2027-01-01\", \"last_day\": \"2027-01-31\"}"

# She searches, replays the day, records a finding and downloads the sheet.
ann=$(log_in ann 'her own secret')
api $ann /edits -G --data-urlencode 'filter=carrier = "Acme" and size >= 30' -d sort=-size
api $ann /drivers/$driver/days/2027-01-04
api $ann /edits/$edit/findings --json '{"verdict": "improper", "note": "Toll paid at 18:40"}'
api $ann /findings.csv
```

## Routes
| Route | Who | What it does |
|-|-|-|
| `POST /login`, `/join` | Anyone | Logs in by `name` and `password`, or accepts an invitation by `code` and `password` |
| `POST /logout`, `/password` | Signed in | Ends the session, or changes `old_password` to `password` |
| `GET`, `POST /accounts` | Supervisor | Lists accounts, or invites an `auditor`. An admin can also invite a `supervisor` |
| `POST /accounts/:id/disable`, `/enable` | Supervisor | Shuts someone out, or lets them back in |
| `POST /assignments`, `DELETE /assignments/:id` | Supervisor | Assigns an auditor, or withdraws them |
| `POST /carriers`, `/carriers/:id/drivers` | Supervisor | Adds a carrier or a driver |
| `POST /drivers/:id/days`, `/drivers/:id/days/:day/edits` | Supervisor | Loads an original log or an edit |
| `GET /assignments`, `/carriers`, `/drivers?carrier_id=`, `/drivers/:id/days` | Signed in | Lists those that the caller may see |
| `GET /drivers/:id/days/:day` | Signed in | Replays a day, with its `edits`, the `original` and `edited` segments, totals and breaches, and the `difference`. It also has `carried_from`, and each version's overnight breaches |
| `GET /edits/:id` | Signed in | Replays one edit in the same form, where `original` is the day just before that edit. It has no `carried_from` or overnight breaches |
| `GET /edits`, `/findings` | Signed in | Searches, and gives the `total` of matches |
| `GET /edits.csv`, `/findings.csv` | Signed in | Downloads all that the same search matches |
| `POST /edits/:id/findings` | Auditor | Records a `note` and a `verdict`, which is `honest_correction`, `improper` or `inconclusive` |

A status is `off_duty`, `sleeper`, `driving` or `on_duty`. `start` and `end` are minutes since midnight, and the minute at `end` isn't included. Searches and lists, apart from accounts, give up to 100 `items`, or `limit`. Pass a page's `next` as `after` to get the following one. A search, a sheet or a list gives 400 for a query parameter that it doesn't take, and names it in `field`. `/accounts` takes none. A sheet may be sent `limit` and `after`, and still has every match.

To retry a write safely, send an `Idempotency-Key` header, and the retry gets the first reply. A key has two limits: it lasts one day, and it holds only for the account that sent it. An invitation needs no key, and its first reply isn't kept: each retry gets a new code, which ends the one before.

**Two identical edits can't both be loaded,** so a failed load of edits can be run again by any supervisor, at any time. Unless it's a retry under a key that still holds, a copy gets 409 `already_loaded` and changes nothing, even on a day that's full. A copy has the same driver, day, `editor`, `reason`, `start`, `end` and `status`, with text matching byte for byte, and the same `edited_at` to the microsecond, in any offset. Copies that an older build loaded are all kept.

**Searches** take a `filter`, such as `day >= 2027-01-01 and (reason contains "forgot" or size > 60)`, and a `sort`, such as `carrier,-size`. A filter has `=`, `!=`, `<`, `<=`, `>`, `>=`, `in`, `contains`, `starts_with`, `and`, `or` and `not`. `contains` and `starts_with` ignore the case of A to Z, and other comparisons and sorts go by bytes, whatever the database's language. So do the lists of carriers and drivers, which are in order of name. A time that's compared with a date counts as its date in UTC. So `edited_at <= 2027-01-31` includes all of January 31, and `edited_at > day` lists the edits that were made on a later day than their log's. Two times are compared to the microsecond. Comparing `status` or `verdict` with text that isn't one of its values, by `=`, `!=` or `in`, gets a 400 that lists them. A filter and a sort can use any field of the results:
- Edits and findings have `id`, `carrier`, `carrier_id`, `driver`, `driver_id`, `day`, `editor`, `edited_at`, `reason`, `start`, `end`, `status`, `size` and the six changes in hours below.
- An edit also has its count of `findings`, so `findings = 0` lists those still to review.
- A finding also has `edit_id`, `verdict`, `note`, `auditor` and `recorded_at`.

## The hours limits
Rest is `off_duty` or `sleeper`, in any mix. A shift starts at the day's first minute that isn't rest, and a new one at the first such minute after 600 or more minutes of unbroken rest. Only a minute of driving can break a limit, and it may break several:
- `eleven_hour`: its shift already has 660 minutes of driving.
- `fourteen_hour`: it begins 840 or more minutes after its shift started. A shorter rest doesn't stop that clock.
- `rest_break`: there have already been 480 minutes of driving since the last break, or since midnight if there was none. A break is 30 or more minutes in a row without driving.

**Searches and sheets still judge each day alone, as if the driver were fully rested at midnight. So do `breaches`, `breach_totals`, the replay of one edit and an edit's changes in hours. They can all miss a breach in a shift that crosses midnight, which only a day's overnight breaches show. The weekly limits, split sleeper rests and other exceptions aren't applied.**

In a replay, `original` and `edited` each have `breaches`, with a `start`, an `end` and a `limit` for each unbroken stretch that breaks that limit. They're ordered by `start`, and then as the limits are above. `breach_totals` has the minutes that break each limit, and `any`, which counts each such minute once.

A day's replay also has **overnight breaches**. `carried_from` is the date of the calendar day before, whose log for the same driver is carried in. It's `null` if there's no such log, or if that day is outside the caller's assignments. So to have the first day of a period judged overnight, assign its auditor the day before as well. `original` and `edited` each have `overnight_breaches` and `overnight_breach_totals`, in the same form and order as `breaches` and `breach_totals`:
- The limits are applied to the two days as one run, as if the driver were fully rested when the earlier day began. A shift, a rest and a break carry on through the midnight between them. Nothing earlier counts.
- Only the opened day's minutes are listed and counted, so a breach that's already under way starts at 0.
- `original` carries in the earlier day's original, and `edited` carries in that day with all of the edits that it has now.
- When `carried_from` is `null`, they equal `breaches` and `breach_totals`.

An edit has six **changes in hours**, in replays, searches and sheets. Each is a total of minutes for the day just after the edit, minus the same total just before it. `driving_change` and `on_duty_change` come from those statuses' totals. `eleven_hour_change`, `fourteen_hour_change` and `rest_break_change` come from `breach_totals`, and `breach_change` from its `any`. So the filter `breach_change < 0` with the sort `breach_change` lists the edits that hid a breach, worst first. They're a sheet's last six columns, in that order. Like `size`, they can change when an earlier edit is loaded.

## What's proved and what's tested
The proofs stop at the SQL, the JSON and the server library. So these are only tested, for every rule below: that the right rows are read and saved, that a reply names the right driver and day and is written out correctly, that the caller and their role are recognized, and that a valid request succeeds.

**Proved of every log and every list of edits,** in src/timeline.stet, src/hours.stet, src/comparison.stet, src/overnight.stet and src/history.stet:
- The check on a new log accepts it exactly when its segments run from minute 0 to 1440 with no gap or overlap. Merging its segments doesn't change the day. That loading a log applies this check, and saves that day, is only tested.
- A replayed day, original or edited, covers all 1440 minutes with no gap or overlap, and no two neighboring segments have the same status.
- Edits replay in the order that they were made, and ties in the order of loading. Each minute of the edited day has the status of the last edit that covers it, or else its original one.
- The difference lists exactly the minutes whose status changed, and applying it to the original gives the edited day.
- Each status's total is the sum of its segments, and the four add up to 1440.
- The breaches are exactly the minutes that break each limit in the segments that they're shown with, in whole stretches and in order. The breach totals count those minutes.
- The overnight breaches and their totals are exact in the same way, once the earlier day is carried in. With nothing carried in, they equal the breaches and their totals.
- Carrying a day in never hides a breach. Each minute in `breaches` is in `overnight_breaches` too, under the same limit.
- A day has no breach if its work fits in 14 hours, with at most 8 hours of driving. For overnight breaches, the two days together have to fit.
- Driving past 11 hours is always shown as a breach, if the rest taken since that driving began adds up to under 10 hours. `breaches` counts only that day's driving, and `overnight_breaches` both days'.
- An edit's size is worked out as the number of minutes that it changed, and its six changes in hours as those of its own replay. Over a day's edits, each of the six adds up to the edited day's total minus the original's. Replays, searches and sheets show saved copies of these numbers, and that the copies match is only tested.

**Proved of opening and loading,** in src/edits.stet, src/upgrade.stet and src/main.stet:
- Opening a day replays all of the edits that were read for it. Opening an edit shows the day just before it beside the day just after it.
- Opening a day carries in the log that was found for the day before, and gives its date as `carried_from`. `original` carries in that log as it was loaded, and `edited` carries it in with all of the edits that were read for it. That the right log is found, and never a hidden one, is only tested.
- Loading an edit only succeeds once it has measured all of that day's edits again, and saved each size or change in hours that was out of date.
- An upgrade measures each day that it finds in the same way, and the server doesn't listen until that has succeeded. That it finds every old edit is only tested.
- The permissions to write edits (src/access.stet) are used only to add an edit, and to save sizes and changes in hours.

**Proved of who can do what,** in src/main.stet, src/accounts.stet and src/reports.stet:
- Every route needs a signed-in caller, apart from logging in, joining and `/healthz`.
- Every route that writes needs a supervisor, apart from logging in and out, joining, changing a password, recording a finding and downloading a sheet.
- An auditor can write to the desk's own tables only by joining or by recording a finding. Which rows those two write is only tested, and so are changes to accounts, which the server library keeps.
- A download only reads the database, and touches only temporary files. It doesn't use the database while it's being sent.
- A search or a download always waits for its caller's turn. That each person gets just two turns at once is only tested.
- Every search, sheet and list checks for unknown query parameters before it reads its rows. That the check refuses the right names is only tested.
- An invitation makes someone a supervisor only if an admin sends it, and never makes an admin. No other route invites anyone or changes a role. That a refused invitation changes nothing, and that a retry gets a code that works, are only tested.
- Disabling or enabling an account takes a higher rank. It's proved that only the named admin gets an exception, and not for their own account. The rule on ranks, finding that admin from `ADMIN_NAME`, and that the exception is used on the right account are only tested.

**Checked by the database at each commit,** whichever route or program makes the change (src/database.stet):
- A log, an edit or a finding is never changed or deleted, apart from an edit's size and its changes in hours.
- Only an auditor has assignments.
- A new carrier's name differs from every other's by more than the case of A to Z and spaces at its ends.

**Only tested:**
- That an auditor can't see, count, notice or record a finding on anything outside their assignments. The rule is SQL, which a proof can't see into. The compiler does make each statement get its tables from src/access.stet, where that rule is. Every route is tried with and without hidden rows, for an auditor with one assignment and for one with several, and the replies have to be the same.
- That an auditor's filter or order is never tried on a hidden row, so they can't test a guess by timing a search (src/helpers/tripwires.tests). How long a request takes can still depend on how many hidden rows there are.
- Lists, replays, which day is carried in, stored sizes and changes in hours, searches, counts, pages and sheets. They're compared with a plain model, on drawn logs, assignments, filters, orders and page sizes (src/model.tests and src/search_model.tests). test/run.py also tries the largest day, many callers at once, and that slow downloads and one person's slow searches keep nobody else waiting. Several people's slow searches together still can.
- An upgrade, including one that stops partway or that several servers run at once (src/upgrade.tests), and that loading an edit on a day that has 999 takes under a second, as does opening a day when it and the day before have 1,000 (test/run.py, which needs `psql`).
- That a copy of an edit is refused and changes no replay, whoever sends it and whenever, and that an edit which differs at all is loaded (src/copies.tests).
- That a time which a filter compares with a date counts as its date in UTC, on drawn comparisons of fields, values and lists (src/dates.tests and src/search_model.tests), and on a database in another time zone (test/run.py).
- That text is ordered by its bytes, on columns that are in English, Turkish or Hawaiian order (src/languages.tests).
- That a misspelled status or verdict is refused anywhere in a filter, that a refused search's reply doesn't depend on hidden rows, and that an edit's time is refused outside the years 0001 to 9999.
- Accounts and invitations, who can disable whom, and that a supervisor can't record a finding.
