import tasks
import server/scenarios { Reply, TestClient, kill, start }
import ./helpers/replies { added, changes_in, moment }
import ./helpers/requests {
  SentEdit, joined, logged_in, new_carrier, new_day, new_driver, send_assignment, send_edit,
}
import ./helpers/scenes { by_hand, with_server }

fn first_day(admin: TestClient) -> Text {
  new_day(admin, new_driver(admin, new_carrier(admin, "Acme"), "Dana"), "2027-01-10")
}

fn sizes(opened: Reply) -> List<Int> {
  List.filled_by(opened.int_at("edits.size"), i => opened.int_at("edits.{i}.size"))
}

test "a day opens with the original beside the edited version, even after a kill" with scenarios {
  with_server(() => {
    admin = logged_in("admin")
    day = first_day(admin)
    unedited = admin.get(day)
    expect unedited.json_at("edited") == unedited.json_at("original")
    expect unedited.json_at("difference") == "[]"

    id = added(send_edit(admin, day, SentEdit { start: 1080, end: 1200, status: "sleeper" }))
    kill()
    start([])
    opened = admin.get(day)
    expect opened.text_at("driver.name") == "Dana" and opened.text_at("day") == "2027-01-10"
    expect opened.text_at("edits.0.id") == id and opened.text_at("edits.0.editor") == "Dispatch"
    expect opened.text_at("edits.0.edited_at") == "2027-02-01T09:00:00.000Z"
    expect opened.text_at("edits.0.reason") == "Forgot to log off" and sizes(opened) == [60]
    expect opened.json_at("original") == unedited.json_at("original")
    expect opened.json_at("original.totals")
      == `{"off_duty":360,"sleeper":300,"driving":720,"on_duty":60}`
    expect opened.json_at("edited.totals")
      == `{"off_duty":360,"sleeper":360,"driving":660,"on_duty":60}`
    expect opened.json_at("edited.segments.3") == `{"start":1080,"end":1440,"status":"sleeper"}`
    expect opened.json_at("difference")
      == `[{"start":1080,"end":1140,"from":"driving","to":"sleeper"}]`
  })
}

test "edits replay in the order that they were made, and ties in the order of loading"
    with scenarios {
  with_server(() => {
    admin = logged_in("admin")
    day = first_day(admin)
    _ = added(send_edit(admin, day, SentEdit { start: 600, end: 700 }))
    _ = added(send_edit(admin, day, SentEdit { start: 690, end: 700, status: "on_duty" }))
    expect sizes(admin.get(day)) == [100, 10]

    // This was made an hour before the others.
    _ = added(send_edit(admin, day, SentEdit {
      edited_at: "2027-02-01T10:00:00+02:00",
      start: 660,
      end: 700,
    }))

    opened = admin.get(day)
    expect sizes(opened) == [40, 60, 10]
    expect opened.json_at("edited.segments.4") == `{"start":690,"end":700,"status":"on_duty"}`
  })
}

test "an edit opens by itself, and shows what it replaced even once it's undone" with scenarios {
  with_server(() => {
    admin = logged_in("admin")
    day = first_day(admin)
    hiding = added(send_edit(admin, day, SentEdit { start: 600, end: 700 }))
    undoing = added(send_edit(admin, day, SentEdit { start: 590, end: 700, status: "driving" }))
    expect admin.get(day).json_at("difference") == "[]"

    (first, second) = (admin.get("/edits/{hiding}"), admin.get("/edits/{undoing}"))
    expect first.json_at("difference")
      == `[{"start":600,"end":700,"from":"driving","to":"off_duty"}]`
    expect second.json_at("difference")
      == `[{"start":600,"end":700,"from":"off_duty","to":"driving"}]`
    expect second.json_at("original") == first.json_at("edited")
    expect second.text_at("edits.0.id") == undoing and sizes(second) == [100]
    expect joined(admin, "ann").client.get("/edits/{hiding}").status() == 404
  })
}

test "an edit says who, when and why, and stays inside a day that has a log" with scenarios {
  with_server(() => {
    admin = logged_in("admin")
    day = first_day(admin)
    for wrong in [
      SentEdit { editor: "" },
      SentEdit { editor: "a".repeat(201) },
      SentEdit { reason: " " },
      SentEdit { reason: "a".repeat(2001) },
      SentEdit { reason: "a\u{0}b" },
      SentEdit { edited_at: "yesterday" },
      SentEdit { start: -1 },
      SentEdit { end: 1441 },
      SentEdit { start: 60, end: 60 },
      SentEdit { status: "napping" },
    ] {
      expect send_edit(admin, day, wrong).status() == 400
    }

    expect send_edit(admin, day.replace("2027-01-10", "2027-01-11")).status() == 404
    expect sizes(admin.get(day)).is_empty()
  })
}

test "an auditor opens only the days in their period, and can't edit them" with scenarios {
  with_server(() => {
    admin = logged_in("admin")
    (ann, acme) = (joined(admin, "ann"), new_carrier(admin, "Acme"))
    dana = new_driver(admin, acme, "Dana")
    (inside, outside) = (new_day(admin, dana, "2027-01-20"), new_day(admin, dana, "2027-01-21"))
    _ = (added(send_edit(admin, inside)), added(send_assignment(admin, ann.id, acme)))
    expect ann.client.get(inside).body == admin.get(inside).body
    expect ann.client.get(outside).status() == 404
    expect send_edit(ann.client, inside).status() == 403
  })
}

test "when edits to one day arrive at once, each is kept and measured against the others"
    with scenarios {
  with_server(() => {
    admin = logged_in("admin")
    day = first_day(admin)
    statuses = simulate(only: [], () => tasks.map_index(3, i => {
      sent = SentEdit { edited_at: "2027-02-0{i + 1}T09:00:00Z", start: 600, end: 610 + 20 * i }
      send_edit(admin, day, sent).status()
    }))

    expect statuses == [201, 201, 201]
    expect sizes(admin.get(day)) == [10, 20, 20]

    // The second completes a break, which allows driving until 1110.
    expect changes_in(admin.get(day), "edits")
      == [[-10, 0, -10, 0, -10, -10], [-20, 0, -20, 0, -200, -200], [-20, 0, -20, 0, -20, -20]]
  })
}

test "a retry doesn't load an edit twice, even if a reply is lost" with scenarios {
  with_server(() => {
    admin = logged_in("admin")
    (day, retrying) = (first_day(admin), admin.with_header("idempotency-key", "k"))
    _ = simulate(only: [:lost_reply], () => send_edit(retrying, day))
    expect send_edit(retrying, day).status() == 201
    expect sizes(admin.get(day)) == [60]
  })
}

test "an edit's time has to be in the years 0001 to 9999, in UTC" with scenarios {
  with_server(() => {
    admin = logged_in("admin")
    day = first_day(admin)
    _ = added(send_edit(admin, day))
    for edited_at in ["9999-12-31T23:59:59-10:00", "0001-01-01T00:00:00+10:00"] {
      expect send_edit(admin, day, SentEdit { edited_at }).status() == 400
    }

    expect sizes(admin.get(day)).size == 1
    _ = added(send_edit(admin, day, SentEdit { edited_at: "9999-12-31T23:59:59Z" }))
  })
}

test "an edit that was saved with a later year still replays" with scenarios {
  with_server(() => {
    admin = logged_in("admin")
    day = first_day(admin)
    by_hand("""
      insert into edit (day_id, load_order, editor, edited_at, reason, start, "end", status,
        size, driving_change, on_duty_change, eleven_hour_change, fourteen_hour_change,
        rest_break_change, breach_change)
      select id, 0, 'Dispatch', '9999-12-31T23:59:59-10:00', 'Forgot', 1080, 1140, 'sleeper',
        60, -60, 0, -60, 0, -60, -60
      from duty_day
      """)
    _ = added(send_edit(admin, day))
    expect admin.get(day).text_at("edits.1.edited_at") == "+010000-01-01T09:59:59.000Z"
    expect admin.get("/edits").int_at("total") == 2
  })
}

type Offset = Int where -1440 < it < 1440  // minutes ahead of UTC

test "a time near either end is loaded just if its year in UTC fits, and comes back as that time" (
  drawn: Offset,
) with scenarios {
  with_server(() => {
    admin = logged_in("admin")
    day = first_day(admin)
    for i, offset in [drawn, -1, 0, 1] {
      zone = "{if offset < 0 { "-" } else { "+" }}{(offset.abs() / 60).zero_pad(2)}:{(offset.abs() % 60).zero_pad(2)}"
      for (local, fits) in [
        ("0000-12-31T23:59:59.999999", offset < 0),
        ("0001-01-01T00:00:00", offset <= 0),
        ("9999-12-31T23:59:00", offset >= 0),
        ("9999-12-31T23:59:59.999999999", offset >= 0),
      ] {
        // Two offsets can give the same instant, so each has a reason of its own.
        reply = send_edit(admin, day, SentEdit { edited_at: "{local}{zone}", reason: "Offset {i}" })
        expect reply.status() == if fits { 201 } else { 400 }
        if not fits { continue }
        shown = admin.get("/edits/{added(reply)}").text_at("edits.0.edited_at")
        expect moment(shown) == moment("{local}{zone}")
      }
    }
  })
}
