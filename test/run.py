#!/usr/bin/env python3
# Drives the built server with the largest inputs that it allows, and with many callers at once.
# It's run with the program in PROGRAM, a free port in PORT and an empty database in DATABASE_URL.
import csv
import http.client
import io
import itertools
import json
import os
import random
import re
import socket
import subprocess
import time
from concurrent.futures import ThreadPoolExecutor, wait
from urllib.parse import urlencode

PORT = int(os.environ["PORT"])
PASSWORD = "a password for tests"
STATUSES = ["off_duty", "sleeper", "driving", "on_duty"]
LIMITS = ["eleven_hour", "fourteen_hour", "rest_break"]
CHANGES = [f"{total}_change" for total in ["driving", "on_duty", *LIMITS, "breach"]]
LONGEST_NAME, LONGEST_PROSE = "🚚" * 200, "🚚" * 2000


def start():
    settings = {"ADMIN_NAME": "admin", "ADMIN_PASSWORD": PASSWORD}
    server = subprocess.Popen([os.environ["PROGRAM"]], env={**os.environ, **settings})
    while server.poll() is None:
        try:
            socket.create_connection(("127.0.0.1", PORT)).close()
            return server
        except ConnectionRefusedError:
            time.sleep(0.05)
    raise AssertionError("the server didn't start")


def psql(statement):
    subprocess.run(["psql", "--quiet", "--command", statement, os.environ["DATABASE_URL"]], check=True)


def rows_of(sheet):
    return list(csv.DictReader(io.StringIO(sheet, newline="")))


def call(token, method, path, body=None, status=200):
    """Checks the status, and returns the reply's JSON, or a sheet's rows."""
    headers = {"Content-Type": "application/json"}
    if token:
        headers["Authorization"] = f"Bearer {token}"
    connection = http.client.HTTPConnection("127.0.0.1", PORT, timeout=60)
    connection.request(method, path, None if body is None else json.dumps(body), headers)
    response = connection.getresponse()
    text = response.read().decode("utf-8-sig")
    connection.close()
    assert response.status == status, (method, path, response.status, text[:500])
    if response.getheader("content-type", "").startswith("text/csv"):
        return rows_of(text)
    return json.loads(text) if text else None


def add(token, path, body):
    return call(token, "POST", path, body, 201)["id"]


def log_in(name):
    return call(None, "POST", "/login", {"name": name, "password": PASSWORD})["token"]


def join(invited_by, name, role):
    """Returns the new member's id and token."""
    invitation = call(invited_by, "POST", "/accounts", {"name": name, "role": role}, 201)
    call(None, "POST", "/join", {"code": invitation["code"], "password": PASSWORD}, 204)
    return invitation["id"], log_in(name)


def begin_get(token, path):
    """Returns a connection that has sent the request, and reads nothing until it's asked to."""
    connection = http.client.HTTPConnection("127.0.0.1", PORT)
    connection.sock = socket.socket()
    connection.sock.setsockopt(socket.SOL_SOCKET, socket.SO_RCVBUF, 65536)
    connection.sock.settimeout(20)
    connection.sock.connect(("127.0.0.1", PORT))
    connection.request("GET", path, headers={"Authorization": f"Bearer {token}"})
    return connection


def stalled_download(token, path):
    return begin_get(token, path).getresponse()


def all_pages(token, path, **query):
    page = call(token, "GET", f"{path}?{urlencode(query)}")
    items = page["items"]
    while page.get("next"):
        page = call(token, "GET", f"{path}?{urlencode({**query, 'after': page['next']})}")
        items += page["items"]
    assert page["total"] == len(items)
    return items


# ## A plain model of a replay, in which a day is a list of 1440 statuses


def runs(values):
    """Yields (start, end, value) for each run of equal values."""
    start = 0
    for value, run in itertools.groupby(values):
        end = start + len(list(run))
        yield start, end, value
        start = end


def breaking(minutes):
    """Returns the set of the last day's minutes that break each limit."""
    midnight = len(minutes) - 1440
    log = "".join({"driving": "D", "on_duty": "W"}.get(status, "r") for status in minutes)
    shifts = [found.end() for found in re.finditer("^r*|r{600,}", log)]
    breaks = [0] + [found.end() for found in re.finditer("[^D]{30,}", log)]
    broken = {limit: set() for limit in LIMITS}
    for minute in (found.start() for found in re.finditer("D", log) if found.start() >= midnight):
        shift, last_break = (max(at for at in ends if at <= minute) for ends in (shifts, breaks))
        if log.count("D", shift, minute) >= 660:
            broken["eleven_hour"].add(minute - midnight)
        if minute - shift >= 840:
            broken["fourteen_hour"].add(minute - midnight)
        if log.count("D", last_break, minute) >= 480:
            broken["rest_break"].add(minute - midnight)
    return broken


def breach_totals(broken):
    return {**{limit: len(broken[limit]) for limit in LIMITS}, "any": len(set().union(*broken.values()))}


def judged(minutes):
    broken = breaking(minutes)
    breaches = [
        {"start": a, "end": b, "limit": limit}
        for limit in LIMITS
        for a, b, is_broken in runs(minute in broken[limit] for minute in range(1440))
        if is_broken
    ]
    return {"breaches": sorted(breaches, key=lambda breach: breach["start"]), "breach_totals": breach_totals(broken)}


def version(minutes):
    return {
        "segments": [{"start": a, "end": b, "status": status} for a, b, status in runs(minutes)],
        "totals": {status: minutes.count(status) for status in STATUSES},
        **judged(minutes),
    }


def hours(minutes):
    """Returns the totals that an edit has changes in, in the order of CHANGES."""
    return [minutes.count("driving"), minutes.count("on_duty"), *breach_totals(breaking(minutes)).values()]


def history(original, edits):
    """Yields each edit in the order that they were made, with the day before it and after it."""
    before = original
    for edit in sorted(edits, key=lambda edit: edit["edited_at"]):
        after = [edit["status"] if edit["start"] <= m < edit["end"] else before[m] for m in range(1440)]
        changes = {name: now - was for name, was, now in zip(CHANGES, hours(before), hours(after))}
        yield {**edit, "size": sum(a != b for a, b in zip(before, after)), **changes}, before, after
        before = after


def check_replay(opened, steps):
    original, edited = steps[0][1], steps[-1][2]
    assert opened["edits"] == [edit for edit, _, _ in steps]
    assert opened["original"] == version(original) and opened["edited"] == version(edited)
    assert opened["difference"] == [
        {"start": a, "end": b, "from": was, "to": now}
        for a, b, (was, now) in runs(zip(original, edited))
        if was != now
    ]


def check_day(opened, steps, carried_from=None, steps_before=None):
    assert opened["carried_from"] == carried_from
    original, edited = steps[0][1], steps[-1][2]
    if carried_from:
        original, edited = steps_before[0][1] + original, steps_before[-1][2] + edited
    for name, minutes in ("original", original), ("edited", edited):
        for field, expected in judged(minutes).items():
            assert opened[name].pop(f"overnight_{field}") == expected
    check_replay(opened, steps)


def load(token, day_path, edit):
    edit["id"] = add(token, f"{day_path}/edits", edit)
    return edit["id"]


def random_edits(count, editor, reason):
    """Returns edits that were each made at a different time, out of order."""
    edits = []
    for second in random.sample(range(3600), count):
        start = random.randrange(1440)
        edits.append({
            "editor": editor,
            "edited_at": f"2027-02-01T09:{second // 60:02}:{second % 60:02}.000Z",
            "reason": reason,
            "start": start,
            "end": min(1440, start + random.randint(1, 90)),
            "status": random.choice(STATUSES),
        })
    return edits


# In this zone, the edits below were made on January 31, and not on February 1.
psql("""do $$ begin
    execute format('alter role current_user in database %I set timezone = %L', current_database(), 'Pacific/Pago_Pago');
end $$""")
random.seed(1)
server = start()
try:
    admin = log_in("admin")
    ann_id, ann = join(admin, "ann", "auditor")
    carrier = add(admin, "/carriers", {"name": LONGEST_NAME})
    driver = add(admin, f"/carriers/{carrier}/drivers", {"name": LONGEST_NAME})
    period = {"first_day": "2027-01-01", "last_day": "2027-01-01"}
    add(admin, "/assignments", {"auditor_id": ann_id, "carrier_id": carrier, **period})

    days = f"/drivers/{driver}/days"
    original = [STATUSES[minute % 4] for minute in range(1440)]
    for day in range(1, 10):
        add(admin, days, {"day": f"2027-01-0{day}", "segments": version(original)["segments"]})

    # The fullest day that's allowed.
    edits = random_edits(1000, LONGEST_NAME, LONGEST_PROSE)
    sent_again = dict(edits[0])
    one_more = {**sent_again, "editor": "Dispatch"}
    ids = [load(admin, f"{days}/2027-01-01", edit) for edit in edits[:999]]
    began = time.monotonic()
    ids.append(load(admin, f"{days}/2027-01-01", edits[999]))
    assert time.monotonic() - began < 1, "loading an edit on a day that has 999 was slow"
    assert call(admin, "POST", f"{days}/2027-01-01/edits", one_more, 409)["code"] == "too_many_edits"
    assert call(admin, "POST", f"{days}/2027-01-01/edits", sent_again, 409)["code"] == "already_loaded"
    add(ann, f"/edits/{ids[0]}/findings", {"verdict": "improper", "note": LONGEST_PROSE})

    # Eight callers load edits at once, to days that Ann doesn't audit.
    others = {f"2027-01-0{day}": random_edits(25, "Dispatch", "Forgot") for day in range(2, 10)}
    work = [(day, edit) for day in others for edit in others[day]]
    random.shuffle(work)
    with ThreadPoolExecutor(8) as pool:
        list(pool.map(lambda job: load(admin, f"{days}/{job[0]}", job[1]), work))

        # And they record findings at once, two on each edit.
        finding = {"verdict": "inconclusive", "note": "No receipt"}
        list(pool.map(lambda id: add(ann, f"/edits/{id}/findings", finding), sorted(ids[1:101] * 2)))

    server.kill()
    server.wait()
    server = start()

    steps = list(history(original, edits))
    check_day(call(ann, "GET", f"{days}/2027-01-01"), steps)
    for step in steps[::50] + steps[-1:]:
        check_replay(call(ann, "GET", f"/edits/{step[0]['id']}"), [step])
    histories = {"2027-01-01": steps, **{day: list(history(original, others[day])) for day in others}}
    for earlier, day in zip(histories, others):
        check_day(call(admin, "GET", f"{days}/{day}"), histories[day], earlier, histories[earlier])

    found = all_pages(ann, "/edits", sort="reason,carrier,-size")
    by_size = sorted((edit for edit, _, _ in steps), key=lambda edit: -edit["size"])
    assert [(edit["id"], edit["size"]) for edit in found] == [(edit["id"], edit["size"]) for edit in by_size]
    sheet = call(ann, "GET", "/edits.csv?sort=reason,carrier,-size")
    assert [(row["id"], row["reason"]) for row in sheet] == [(edit["id"], LONGEST_PROSE) for edit in found]
    for shown in found, sheet:
        assert [[str(row[name]) for name in CHANGES] for row in shown] == [
            [str(edit[name]) for name in CHANGES] for edit in by_size
        ]
    changes = [[str(edit[name]) for name in CHANGES] for edit in by_size]
    assert all([[str(row[name]) for name in CHANGES] for row in rows] == changes for rows in (found, sheet))
    assert len(call(admin, "GET", "/edits.csv")) == 1200
    in_utc = urlencode({"filter": "edited_at = 2027-02-01 and day = 2027-01-01T09:00:00Z"})
    assert call(admin, "GET", f"/edits?{in_utc}")["total"] == len(call(admin, "GET", f"/edits.csv?{in_utc}")) == 1000
    assert sorted((row["edit_id"], row["note"]) for row in call(ann, "GET", "/findings.csv")) == sorted(
        [(ids[0], LONGEST_PROSE)] + [(id, "No receipt") for id in ids[1:101] * 2]
    )

    # Slow clients keep nobody else waiting, and each gets the sheet as it was when they asked.
    everything = call(admin, "GET", "/edits.csv")
    slow = [join(admin, f"slow-{i}", "supervisor")[1] for i in range(5)]
    downloads = [stalled_download(token, "/edits.csv") for token in slow]
    add(admin, f"{days}/2027-01-09/edits", one_more)
    assert len(call(ann, "GET", "/edits.csv")) == 1000
    for download in downloads:
        assert rows_of(download.read().decode("utf-8-sig")) == everything

    # One person's third download waits for one of the others, so their files can't fill the disk.
    first, second = (stalled_download(ann, "/edits.csv") for _ in range(2))
    with ThreadPoolExecutor(1) as pool:
        third = pool.submit(call, ann, "GET", "/edits.csv")
        assert not wait([third], timeout=2).done
        first.close()
        assert third.result() == rows_of(second.read().decode("utf-8-sig"))

    # One person's slow searches keep nobody else waiting, and end when they hang up.
    slow_filter = " or ".join(f'reason like "%🚚{"_" * 1000}{i}"' for i in range(20))
    searches = [begin_get(ann, f"/edits?{urlencode({'filter': slow_filter})}") for _ in range(20)]
    time.sleep(1)
    began = time.monotonic()
    assert call(log_in("admin"), "GET", "/edits?limit=1")["total"] == 1201
    for search in searches:
        search.close()
    assert call(ann, "GET", "/edits?limit=1")["total"] == 1000
    assert time.monotonic() - began < 15, "the slow searches held up the others"

    # The day before the fullest one gets the same log and edits. Copying them saves 15 seconds.
    day_before = add(admin, days, {"day": "2026-12-31", "segments": version(original)["segments"]})
    add(admin, "/assignments", {"auditor_id": ann_id, "carrier_id": carrier, **period, "first_day": "2026-12-31"})
    columns = ", ".join(["load_order", "editor", "edited_at", "reason", "start", '"end"', "status", "size", *CHANGES])
    copy_edits = f"""
        insert into edit (day_id, {columns})
        select '{day_before}', {columns} from edit join duty_day on duty_day.id = day_id where day = '2027-01-01'"""
    psql(copy_edits)
    assert len(call(ann, "GET", f"{days}/2026-12-31")["edits"]) == 1000
    began = time.monotonic()
    opened = call(ann, "GET", f"{days}/2027-01-01")
    assert time.monotonic() - began < 1, "opening a day was slow, when it and the day before have 1,000 edits"
    check_day(opened, steps, "2026-12-31", steps)
finally:
    server.kill()
