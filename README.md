# Edited Log Review Desk

A carrier can edit its drivers' duty logs after the fact. This HTTP service helps auditors decide which of those edits are honest corrections. Supervisors load the logs and edits, and assign auditors to carriers for an audit period. An auditor, who sees only those carriers and days, searches the edits, replays a day's original beside its edited version, records findings, and downloads sheets for the report.

## Starting it
These commands build the desk and start it on a development database, with one admin:

```sh
stet build
ADMIN_NAME=admin ADMIN_PASSWORD='choose a long one' kit/bin/with-database tmp/main
```

It's ready when it says that it's listening on `http://127.0.0.1:8080`.

## A first audit
Run this once, in another terminal. It needs curl 7.82 or later, and Python 3.

```sh
api() { token=$1 route=$2; shift 2; curl -sw '\n' "127.0.0.1:8080$route" -H "Authorization: Bearer $token" "$@"; }
field() { python3 -c "import json, sys; print(json.load(sys.stdin)['$1'])"; }
log_in() { curl -s 127.0.0.1:8080/login --json "{\"name\": \"$1\", \"password\": \"$2\"}" | field token; }

# The admin, who is a supervisor, loads a day and an edit that hides an hour of driving.
admin=$(log_in admin 'choose a long one')
carrier=$(api $admin /carriers --json '{"name": "Acme"}' | field id)
driver=$(api $admin /carriers/$carrier/drivers --json '{"name": "Dana"}' | field id)
api $admin /drivers/$driver/days --json '{"day": "2027-01-04", "segments": [
  {"start": 0, "end": 420, "status": "off_duty"},
  {"start": 420, "end": 1140, "status": "driving"},
  {"start": 1140, "end": 1440, "status": "sleeper"}]}'
edit=$(api $admin /drivers/$driver/days/2027-01-04/edits --json '{"editor": "Dispatch",
  "edited_at": "2027-01-05T09:00:00Z", "reason": "Forgot to log off",
  "start": 1080, "end": 1140, "status": "sleeper"}' | field id)

# Ann is invited, chooses her password, and is assigned to Acme for January.
invitation=$(api $admin /accounts --json '{"name": "ann", "role": "auditor"}')
curl -s 127.0.0.1:8080/join --json "{\"code\": \"$(echo $invitation | field code)\", \"password\": \"her own secret\"}"
api $admin /assignments --json "{\"auditor_id\": \"$(echo $invitation | field id)\",
  \"carrier_id\": \"$carrier\", \"first_day\": \"2027-01-01\", \"last_day\": \"2027-01-31\"}"

# She searches, replays the day, records a finding and downloads the sheet.
ann=$(log_in ann 'her own secret')
api $ann /edits -G --data-urlencode 'filter=carrier = "Acme" and size >= 30' -d sort=-size
api $ann /drivers/$driver/days/2027-01-04
api $ann /edits/$edit/findings --json '{"verdict": "improper", "note": "Toll paid at 18:40"}'
api $ann /findings.csv
```

Apart from three new ids, you should see these replies:
- The search has a `total` of 1. Its edit has a `size` of 60, which is how many minutes it changed, and a `breach_change` of -60.
- The replay has 720 minutes of driving in `original`, and 660 in `edited`. Its `difference` is `[{"start":1080,"end":1140,"from":"driving","to":"sleeper"}]`. Only the original has an `eleven_hour` breach, so the edit hid it.
- The sheet has a header and one row, with Ann's verdict and note beside the edit.

## Routes
A signed-in caller sends the `token` from their login in an `Authorization: Bearer` header.

| Route | Who | What it does |
|-|-|-|
| `POST /login`, `/join` | Anyone | Logs in by `name` and `password`, or accepts an invitation by `code` and `password` |
| `POST /logout`, `/password` | Signed in | Ends the session, or changes `old_password` to `password` |
| `GET`, `POST /accounts` | Supervisor | Lists accounts, or invites an `auditor`. Only an admin can invite a `supervisor` |
| `POST /accounts/:id/disable`, `/enable` | Supervisor | Shuts someone out, or lets them back in |
| `POST /assignments`, `DELETE /assignments/:id` | Supervisor | Assigns an auditor, or withdraws them |
| `POST /carriers`, `/carriers/:id/drivers` | Supervisor | Adds a carrier or a driver |
| `POST /drivers/:id/days`, `/drivers/:id/days/:day/edits` | Supervisor | Loads an original log or an edit |
| `GET /assignments`, `/carriers`, `/drivers?carrier_id=`, `/drivers/:id/days` | Signed in | Lists those that the caller may see |
| `GET /drivers/:id/days/:day` | Signed in | Replays a day, with its `edits`, its `original` and `edited` versions, and their `difference` |
| `GET /edits/:id` | Signed in | Replays one edit in the same form, where `original` is the day just before that edit |
| `GET /edits`, `/findings` | Signed in | Searches, and gives the `total` of matches |
| `GET /edits.csv`, `/findings.csv` | Signed in | Downloads all that the same search matches |
| `POST /edits/:id/findings` | Auditor | Records a `note` and a `verdict`, which is `honest_correction`, `improper` or `inconclusive` |

A status is `off_duty`, `sleeper`, `driving` or `on_duty`. `start` and `end` are minutes since midnight, and the minute at `end` isn't included. Searches and lists, apart from accounts, give up to 100 `items`, or a smaller `limit`. Pass a page's `next` as `after` to get the following one.

To retry a write safely, send an `Idempotency-Key` header. For one day, a retry from the same account gets the first reply, except that an invitation gets a new code. A failed load of edits can also be run again without keys, because an exact copy of an edit gets 409 `already_loaded`.

## Searches and sheets
A search takes a `filter`, such as `day >= 2027-01-01 and (reason contains "forgot" or size > 60)`, and a `sort`, such as `carrier,-size`. Both can use any field of the results:
- Edits and findings have `id`, `carrier`, `carrier_id`, `driver`, `driver_id`, `day`, `editor`, `edited_at`, `reason`, `start`, `end`, `status`, `size` and the six changes in hours below.
- An edit also has its count of `findings`, so `findings = 0` lists those still to review.
- A finding also has `edit_id`, `verdict`, `note`, `auditor` and `recorded_at`.

A filter has `=`, `!=`, `<`, `<=`, `>`, `>=`, `in`, `contains`, `starts_with`, `and`, `or` and `not`. `contains` and `starts_with` ignore the case of A to Z, and other comparisons and sorts go by bytes. A time that's compared with a date counts as its date in UTC, so `edited_at <= 2027-01-31` includes all of January 31.

Searches and sheets have these limits:
- Paging by `size` can skip an edit while earlier edits are being loaded. A sheet has no pages, so it doesn't.
- Recording a finding can end the paging of `findings = 0` with a 400, when it's sorted by very long text. Starting again loses nothing.
- To stop text from running as a formula, a sheet can put a `'` inside a note, such as before a `-` that begins a line.
- Two people's slow downloads can hold up a third's. Several people's slow searches can hold up other people's too.

## The hours limits
Rest is `off_duty` or `sleeper`, in any mix. A shift starts at the day's first minute that isn't rest, and a new one at the first such minute after 600 or more minutes of unbroken rest. Only a minute of driving can break a limit, and it may break several:
- `eleven_hour`: its shift already has 660 minutes of driving.
- `fourteen_hour`: it begins 840 or more minutes after its shift started. A shorter rest doesn't stop that clock.
- `rest_break`: there have already been 480 minutes of driving since the last break, or since midnight if there was none. A break is 30 or more minutes in a row without driving.

**Searches and sheets judge each day alone, as if the driver were fully rested at midnight. So do `breaches`, `breach_totals`, the replay of one edit and an edit's changes in hours. They can all miss a breach in a shift that crosses midnight, which only a day's overnight breaches show. The weekly limits, split sleeper rests and other exceptions aren't applied.**

In a replay, `original` and `edited` each list their `breaches`, which are the stretches that break a limit. `breach_totals` has the minutes that break each limit, and `any`, which counts each such minute once.

A day's replay also has `overnight_breaches` and `overnight_breach_totals`, which apply the limits to that day and the one before it as one run. `carried_from` is the earlier day's date. It's `null` if that day has no log or is outside the caller's assignments, and then the day is judged alone. So to have the first day of a period judged overnight, assign its auditor the day before as well.

An edit has six **changes in hours**, each of which is a total of minutes just after the edit, minus the same total just before it. They are `driving_change`, `on_duty_change`, `eleven_hour_change`, `fourteen_hour_change`, `rest_break_change` and `breach_change`, which is the change in `any`. So the filter `breach_change < 0` with the sort `breach_change` lists the edits that hid a breach, worst first.

## Managing it
For real use, give the desk an empty database of its own, in Postgres 14 or later:

    DATABASE_URL=postgres://… ADMIN_NAME=admin ADMIN_PASSWORD='choose a long one' tmp/main

It listens on `HOST` and `PORT`, which default to 127.0.0.1 and 8080. Set `HOSTS` to its public names. A large sheet is written to a private file in `TMPDIR` (or /tmp) before it's sent, which takes about 300 MB for a million edits.

**To replace an admin,** restart every server with `ADMIN_NAME` set to a name that no account has, and `ADMIN_PASSWORD` to the new admin's password. They log in, find the old admin's id in `GET /accounts`, and send `POST /accounts/:id/disable`. That ends the old admin's sessions and open invitations.

**Supervisors are trusted with auditors' invitations.** Whoever invites someone is given their code. So any supervisor can invite again an auditor who hasn't joined yet, join as them, and record findings in their name. Someone whose code is refused should tell the admin.

## Upgrading it
Stop every older server, and then start the new build on the same database. An older one that's left running could load copies of edits, and let any supervisor invite another. Supervisors who were invited in that way keep their accounts or their codes, so look through `GET /accounts` for any that you don't know.

If the database is from before edits had changes in hours, the new build works them out before it listens. That takes about 5 minutes for a million edits, and carries on at the next start if it's stopped. The older build won't start on that database again.

## What's proved and what's tested
`stet prove --thorough` checks the proofs. `stet test --thorough --scripts` runs the tests, and needs `psql`.

**These are proved of any log and its edits:**
- A replayed day covers all 1440 minutes with no gap or overlap, and no two neighboring segments have the same status. Each total matches its segments.
- Edits replay in the order that they were made. The difference lists exactly the minutes that changed, and applying it to the original gives the edited day.
- The breaches and the overnight breaches are exactly the minutes that break each limit, and their totals count them. Carrying a day in never hides a breach.
- An edit's size and its changes in hours, as they're worked out, agree with its own replay. Loading an edit works them out again for the whole day.

**These are proved of the routes:**
- Every route needs a signed-in caller, apart from logging in, joining and `/healthz`.
- An auditor can write to the desk's own tables only by joining or by recording a finding.
- An invitation makes someone a supervisor only if an admin sends it, and never makes an admin.

**The database itself checks** that a log, an edit or a finding is never changed or deleted, apart from an edit's size and its changes in hours. It also checks that only auditors have assignments, and that a new carrier has a name of its own.

The proofs stop at the SQL, the JSON and the server library, so **these are only tested:**
- An auditor can't see, count or notice anything outside their assignments. Every route is tried with and without hidden rows, though how long a request takes can still depend on how many there are.
- The right rows are read and saved, including the day that's carried in and the saved sizes and changes in hours. Replays, lists, searches and sheets are compared with a plain model.
- Callers and their roles are recognized, accounts and invitations work, valid requests succeed, and copies of edits and other bad requests are refused.
- The desk copes with upgrades, a database in another language or time zone, the fullest day, many callers at once and slow clients.
