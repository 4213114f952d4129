#!/usr/bin/env python3
# Drives the built server with the largest inputs that it allows, and with many callers at once.
# It's run with the program in PROGRAM, a free port in PORT and an empty database in DATABASE_URL.
import csv
import http.client
import io
import itertools
import json
import os
import random
import re
import socket
import subprocess
import time
from concurrent.futures import ThreadPoolExecutor, wait
from dataclasses import dataclass
from urllib.parse import urlencode

PORT = int(os.environ["PORT"])
PASSWORD = "a password for tests"
STATUSES = ["off_duty", "sleeper", "driving", "on_duty"]
LIMITS = ["eleven_hour", "fourteen_hour", "rest_break"]
CHANGES = [f"{total}_change" for total in ["driving", "on_duty", *LIMITS, "breach"]]
LONGEST_NAME, LONGEST_PROSE = "🚚" * 200, "🚚" * 2000
MAX_EDITS_PER_DAY = 1000


def start():
    settings = {"ADMIN_NAME": "admin", "ADMIN_PASSWORD": PASSWORD}
    server = subprocess.Popen([os.environ["PROGRAM"]], env={**os.environ, **settings})
    while server.poll() is None:
        try:
            socket.create_connection(("127.0.0.1", PORT)).close()
            return server
        except ConnectionRefusedError:
            time.sleep(0.05)
    raise AssertionError("the server didn't start")


def kill(server):
    server.kill()
    server.wait()


def psql(statement):
    subprocess.run(["psql", "--quiet", "--command", statement, os.environ["DATABASE_URL"]], check=True)


def rows_of(sheet):
    return list(csv.DictReader(io.StringIO(sheet, newline="")))


def call(token, method, path, body=None, status=200):
    """Checks the status, and returns the reply's JSON, or a sheet's rows."""
    headers = {"Content-Type": "application/json"}
    if token:
        headers["Authorization"] = f"Bearer {token}"
    connection = http.client.HTTPConnection("127.0.0.1", PORT, timeout=60)
    connection.request(method, path, None if body is None else json.dumps(body), headers)
    response = connection.getresponse()
    text = response.read().decode("utf-8-sig")
    connection.close()
    assert response.status == status, (method, path, response.status, text[:500])
    if response.getheader("content-type", "").startswith("text/csv"):
        return rows_of(text)
    return json.loads(text) if text else None


def add(token, path, body):
    return call(token, "POST", path, body, 201)["id"]


def log_in(name):
    return call(None, "POST", "/login", {"name": name, "password": PASSWORD})["token"]


def join(invited_by, name, role):
    """Returns the new member's id and token."""
    invitation = call(invited_by, "POST", "/accounts", {"name": name, "role": role}, 201)
    call(None, "POST", "/join", {"code": invitation["code"], "password": PASSWORD}, 204)
    return invitation["id"], log_in(name)


def begin_get(token, path):
    """Returns a connection that has sent the request, and reads nothing until it's asked to."""
    connection = http.client.HTTPConnection("127.0.0.1", PORT)
    connection.sock = socket.socket()
    connection.sock.setsockopt(socket.SOL_SOCKET, socket.SO_RCVBUF, 65536)
    connection.sock.settimeout(20)
    connection.sock.connect(("127.0.0.1", PORT))
    connection.request("GET", path, headers={"Authorization": f"Bearer {token}"})
    return connection


def stalled_download(token, path):
    return begin_get(token, path).getresponse()


def all_pages(token, path, **query):
    page = call(token, "GET", f"{path}?{urlencode(query)}")
    items = page["items"]
    while page.get("next"):
        page = call(token, "GET", f"{path}?{urlencode({**query, 'after': page['next']})}")
        items += page["items"]
    assert page["total"] == len(items)
    return items


# ## A plain model of a replay, in which a day is a list of 1440 statuses


def runs(values):
    """Yields (start, end, value) for each run of equal values."""
    start = 0
    for value, run in itertools.groupby(values):
        end = start + len(list(run))
        yield start, end, value
        start = end


def breaking(minutes):
    """Returns the set of the last day's minutes that break each limit."""
    midnight = len(minutes) - 1440
    log = "".join({"driving": "D", "on_duty": "W"}.get(status, "r") for status in minutes)
    shifts = [found.end() for found in re.finditer("^r*|r{600,}", log)]
    breaks = [0] + [found.end() for found in re.finditer("[^D]{30,}", log)]
    broken = {limit: set() for limit in LIMITS}
    for minute in (found.start() for found in re.finditer("D", log) if found.start() >= midnight):
        shift, last_break = (max(at for at in ends if at <= minute) for ends in (shifts, breaks))
        if log.count("D", shift, minute) >= 660:
            broken["eleven_hour"].add(minute - midnight)
        if minute - shift >= 840:
            broken["fourteen_hour"].add(minute - midnight)
        if log.count("D", last_break, minute) >= 480:
            broken["rest_break"].add(minute - midnight)
    return broken


def breach_totals(broken):
    return {**{limit: len(broken[limit]) for limit in LIMITS}, "any": len(set().union(*broken.values()))}


def judged(minutes):
    broken = breaking(minutes)
    breaches = [
        {"start": a, "end": b, "limit": limit}
        for limit in LIMITS
        for a, b, is_broken in runs(minute in broken[limit] for minute in range(1440))
        if is_broken
    ]
    return {"breaches": sorted(breaches, key=lambda breach: breach["start"]), "breach_totals": breach_totals(broken)}


def version(minutes):
    return {
        "segments": [{"start": a, "end": b, "status": status} for a, b, status in runs(minutes)],
        "totals": {status: minutes.count(status) for status in STATUSES},
        **judged(minutes),
    }


def hours(minutes):
    """Returns the totals that an edit has changes in, in the order of CHANGES."""
    return [minutes.count("driving"), minutes.count("on_duty"), *breach_totals(breaking(minutes)).values()]


def history(original, edits):
    """Yields each edit in the order that they were made, with the day before it and after it."""
    before = original
    for edit in sorted(edits, key=lambda edit: edit["edited_at"]):
        after = [edit["status"] if edit["start"] <= m < edit["end"] else before[m] for m in range(1440)]
        changes = {name: now - was for name, was, now in zip(CHANGES, hours(before), hours(after))}
        yield {**edit, "size": sum(a != b for a, b in zip(before, after)), **changes}, before, after
        before = after


def check_replay(opened, steps):
    original, edited = steps[0][1], steps[-1][2]
    assert opened["edits"] == [edit for edit, _, _ in steps]
    assert opened["original"] == version(original) and opened["edited"] == version(edited)
    assert opened["difference"] == [
        {"start": a, "end": b, "from": was, "to": now}
        for a, b, (was, now) in runs(zip(original, edited))
        if was != now
    ]


def check_day(opened, steps, carried_from=None, steps_before=None):
    assert opened["carried_from"] == carried_from
    original, edited = steps[0][1], steps[-1][2]
    if carried_from:
        original, edited = steps_before[0][1] + original, steps_before[-1][2] + edited
    for name, minutes in ("original", original), ("edited", edited):
        for field, expected in judged(minutes).items():
            assert opened[name].pop(f"overnight_{field}") == expected
    check_replay(opened, steps)


# ## Loading

# Every day has this log, whose status changes each minute.
ORIGINAL = [STATUSES[minute % 4] for minute in range(1440)]


@dataclass(frozen=True)
class Audit:
    """The admin's and Ann's tokens, and the ids of one carrier and its driver."""

    admin: str
    ann: str
    carrier: str
    driver: str

    def path(self, date):
        return f"/drivers/{self.driver}/days/{date}"

    def load_log(self, date):
        log = {"day": date, "segments": version(ORIGINAL)["segments"]}
        return add(self.admin, f"/drivers/{self.driver}/days", log)

    def load_edit(self, date, edit):
        """Returns the edit with its id."""
        return {**edit, "id": add(self.admin, f"{self.path(date)}/edits", edit)}


class Day:
    """A day whose edits have been loaded, and what the model makes of them."""

    def __init__(self, date, loaded):
        self.date = date
        self.steps = list(history(ORIGINAL, loaded))
        self.edits = [edit for edit, _, _ in self.steps]


def random_edits(count, editor, reason):
    """Returns edits that were each made at a different time, out of order."""
    edits = []
    for second in random.sample(range(3600), count):
        start = random.randrange(1440)
        edits.append({
            "editor": editor,
            "edited_at": f"2027-02-01T09:{second // 60:02}:{second % 60:02}.000Z",
            "reason": reason,
            "start": start,
            "end": min(1440, start + random.randint(1, 90)),
            "status": random.choice(STATUSES),
        })
    return edits


def new_auditor(admin, name, carrier, periods):
    """Returns the token of an auditor who's assigned to the carrier for each (first day, last day)."""
    id, token = join(admin, name, "auditor")
    for first, last in periods:
        add(admin, "/assignments", {"auditor_id": id, "carrier_id": carrier, "first_day": first, "last_day": last})
    return token


def new_audit(date):
    """Ann audits just that day."""
    admin = log_in("admin")
    carrier = add(admin, "/carriers", {"name": LONGEST_NAME})
    driver = add(admin, f"/carriers/{carrier}/drivers", {"name": LONGEST_NAME})
    return Audit(admin, new_auditor(admin, "ann", carrier, [(date, date)]), carrier, driver)


def load_fullest_day(audit, date):
    audit.load_log(date)
    *others, last = random_edits(MAX_EDITS_PER_DAY, LONGEST_NAME, LONGEST_PROSE)
    loaded = [audit.load_edit(date, edit) for edit in others]
    began = time.monotonic()
    loaded.append(audit.load_edit(date, last))
    assert time.monotonic() - began < 1, "loading the last edit that a day can have was slow"
    return Day(date, loaded)


def load_days_at_once(audit, dates):
    """Eight callers load 25 edits on each day."""
    for date in dates:
        audit.load_log(date)
    work = [(date, edit) for date in dates for edit in random_edits(25, "Dispatch", "Forgot")]
    random.shuffle(work)
    with ThreadPoolExecutor(8) as pool:
        loads = [(date, pool.submit(audit.load_edit, date, edit)) for date, edit in work]
    return [Day(date, [load.result() for on, load in loads if on == date]) for date in dates]


def record_findings_at_once(audit, day):
    """Eight callers record the longest note, and two on each of 100 edits. Returns (edit id, note) for each."""
    first, *others = (edit["id"] for edit in day.edits[:101])
    work = [(first, {"verdict": "improper", "note": LONGEST_PROSE})]
    work += [(id, {"verdict": "inconclusive", "note": "No receipt"}) for id in sorted(others * 2)]
    with ThreadPoolExecutor(8) as pool:
        list(pool.map(lambda job: add(audit.ann, f"/edits/{job[0]}/findings", job[1]), work))
    return [(id, finding["note"]) for id, finding in work]


# ## Checks
# `fullest` is a day with the most edits, and the only one that Ann audits.


def check_nothing_is_lost(audit, days, notes):
    sheet = call(audit.admin, "GET", "/edits.csv")
    assert sorted(row["id"] for row in sheet) == sorted(edit["id"] for day in days for edit in day.edits)
    sheet = call(audit.ann, "GET", "/findings.csv")
    assert sorted((row["edit_id"], row["note"]) for row in sheet) == sorted(notes)


def check_full_day_takes_no_more(audit, fullest):
    sent = ["editor", "edited_at", "reason", "start", "end", "status"]
    copy = {name: fullest.edits[0][name] for name in sent}
    path = f"{audit.path(fullest.date)}/edits"
    assert call(audit.admin, "POST", path, {**copy, "editor": "Dispatch"}, 409)["code"] == "too_many_edits"
    assert call(audit.admin, "POST", path, copy, 409)["code"] == "already_loaded"


def check_replays(audit, fullest, days_after):
    check_day(call(audit.ann, "GET", audit.path(fullest.date)), fullest.steps)
    for step in fullest.steps[::50] + fullest.steps[-1:]:
        check_replay(call(audit.ann, "GET", f"/edits/{step[0]['id']}"), [step])
    for before, day in zip([fullest, *days_after], days_after):
        check_day(call(audit.admin, "GET", audit.path(day.date)), day.steps, before.date, before.steps)


def check_sort_by_longest_text(audit, fullest):
    fields = ["id", "reason", "size", *CHANGES]
    by_size = sorted(fullest.edits, key=lambda edit: -edit["size"])
    expected = [[edit[name] for name in fields] for edit in by_size]
    found = all_pages(audit.ann, "/edits", sort="reason,carrier,-size")
    assert [[item[name] for name in fields] for item in found] == expected
    sheet = call(audit.ann, "GET", "/edits.csv?sort=reason,carrier,-size")
    assert [[row[name] for name in fields] for row in sheet] == [list(map(str, row)) for row in expected]


def set_database_time_zone():
    """In this zone, random_edits' times are on January 31, and not on February 1."""
    psql("""do $$ begin
        execute format('alter role current_user in database %I set timezone = %L', current_database(), 'Pacific/Pago_Pago');
    end $$""")


def check_dates_go_by_utc(audit, day):
    in_utc = urlencode({"filter": f"edited_at = 2027-02-01 and day = {day.date}T09:00:00Z"})
    assert call(audit.admin, "GET", f"/edits?{in_utc}")["total"] == len(day.edits)
    assert len(call(audit.admin, "GET", f"/edits.csv?{in_utc}")) == len(day.edits)


def check_slow_downloads(audit, fullest):
    """Slow clients keep nobody else waiting, and each gets the sheet as it was when they asked."""
    before = call(audit.admin, "GET", "/edits.csv")
    slow = [join(audit.admin, f"slow-{i}", "supervisor")[1] for i in range(5)]
    downloads = [stalled_download(token, "/edits.csv") for token in slow]

    audit.load_log("2027-06-01")
    audit.load_edit("2027-06-01", random_edits(1, "Dispatch", LONGEST_PROSE)[0])
    assert call(audit.admin, "GET", "/edits?limit=1")["total"] == len(before) + 1
    assert len(call(audit.ann, "GET", "/edits.csv")) == len(fullest.edits)
    for download in downloads:
        assert rows_of(download.read().decode("utf-8-sig")) == before


def check_third_download_waits(audit):
    """One person's third download waits for one of the others, so their files can't fill the disk."""
    first, second = (stalled_download(audit.ann, "/edits.csv") for _ in range(2))
    with ThreadPoolExecutor(1) as pool:
        third = pool.submit(call, audit.ann, "GET", "/edits.csv")
        assert not wait([third], timeout=2).done
        first.close()
        assert third.result() == rows_of(second.read().decode("utf-8-sig"))


def check_slow_searches(audit, fullest):
    """One person's slow searches keep nobody else waiting, and end when they hang up."""
    total = call(audit.admin, "GET", "/edits?limit=1")["total"]
    slow_filter = " or ".join(f'reason like "%🚚{"_" * 1000}{i}"' for i in range(20))
    searches = [begin_get(audit.ann, f"/edits?{urlencode({'filter': slow_filter})}") for _ in range(20)]
    time.sleep(1)
    began = time.monotonic()
    assert call(log_in("admin"), "GET", "/edits?limit=1")["total"] == total
    for search in searches:
        search.close()
    assert call(audit.ann, "GET", "/edits?limit=1")["total"] == len(fullest.edits)
    assert time.monotonic() - began < 15, "the slow searches held up the others"


def check_two_full_days_open_quickly(audit, fullest, date_before):
    """The day before gets the same log and edits. Copying them in SQL saves 15 seconds."""
    day_id = audit.load_log(date_before)
    columns = ", ".join(["load_order", "editor", "edited_at", "reason", "start", '"end"', "status", "size", *CHANGES])
    psql(f"""
        insert into edit (day_id, {columns})
        select '{day_id}', {columns} from edit join duty_day on duty_day.id = day_id where day = '{fullest.date}'""")

    # Another auditor opens them, so that Ann still sees just one day.
    bo = new_auditor(audit.admin, "bo", audit.carrier, [(fullest.date, fullest.date), (date_before, fullest.date)])
    assert len(call(bo, "GET", audit.path(date_before))["edits"]) == len(fullest.edits)
    began = time.monotonic()
    opened = call(bo, "GET", audit.path(fullest.date))
    assert time.monotonic() - began < 1, "opening a full day after another was slow"
    check_day(opened, fullest.steps, date_before, fullest.steps)


def main():
    random.seed(1)
    set_database_time_zone()
    server = start()
    try:
        audit = new_audit("2027-01-01")
        fullest = load_fullest_day(audit, "2027-01-01")
        days_after = load_days_at_once(audit, [f"2027-01-0{day}" for day in range(2, 10)])
        notes = record_findings_at_once(audit, fullest)

        kill(server)
        server = start()
        check_nothing_is_lost(audit, [fullest, *days_after], notes)

        # These can run in any order.
        check_full_day_takes_no_more(audit, fullest)
        check_replays(audit, fullest, days_after)
        check_sort_by_longest_text(audit, fullest)
        check_dates_go_by_utc(audit, fullest)
        check_slow_downloads(audit, fullest)
        check_third_download_waits(audit)
        check_slow_searches(audit, fullest)
        check_two_full_days_open_quickly(audit, fullest, "2026-12-31")
    finally:
        kill(server)


main()
