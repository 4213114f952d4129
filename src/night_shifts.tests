// The audit of Crest goes on, with shifts that cross midnight.
import json
import server/scenarios { Reply }
import ./helpers/audits { BreachesAudit, audit_with_breaches }
import ./helpers/replies { added }
import ./helpers/requests { joined, log_with, new_driver, send_assignment, send_day, send_edit }
import ./helpers/scenes { with_server }

fn load_day(crest: BreachesAudit, day: Str, mentioned: [(Str, Int, Int)]) -> Text {
  _ = added(send_day(crest.admin, crest.driver_id, day, json.encode(log_with(mentioned))))
  "/drivers/{crest.driver_id}/days/{day}"
}

// Returns a version's overnight breaches, as in "rest_break 0-60, eleven_hour 30-60".
fn overnight_in(opened: Reply, version: Str) -> Text {
  List
    .filled_by(opened.int_at("{version}.overnight_breaches.size"), i => {
      at = "{version}.overnight_breaches.{i}"
      "{opened.text_at("{at}.limit")} {opened.int_at("{at}.start")}-{opened.int_at("{at}.end")}"
    })
    .join(", ")
}

fn expect_nothing_carried(opened: Reply) {
  expect opened.json_at("carried_from") == "null"
  for version in ["original", "edited"] {
    for field in ["breaches", "breach_totals"] {
      expect opened.json_at("{version}.overnight_{field}") == opened.json_at("{version}.{field}")
    }
  }
}

test "a night shift's breach is shown, and an edit of the day before can hide it" with scenarios {
  with_server(() => {
    var crest = audit_with_breaches()
    _ = load_day(crest, "2027-02-10", [("on_duty", 1050, 1080), ("driving", 1080, 1440)])
    day = load_day(crest, "2027-02-11", [("driving", 30, 390)])
    unedited = crest.ann.get(day)
    expect unedited.text_at("carried_from") == "2027-02-10"
    for version in ["original", "edited"] {
      expect unedited.json_at("{version}.breaches") == "[]"
      expect unedited.json_at("{version}.overnight_breaches")
        == `[{"start":330,"end":390,"limit":"eleven_hour"}]`
      expect unedited.json_at("{version}.overnight_breach_totals")
        == `{"eleven_hour":60,"fourteen_hour":0,"rest_break":0,"any":60}`
    }

    crest.load_edit(10, "10:00", 1080, 1140, "on_duty")
    expect crest.ann.get(crest.path(10)).int_at("edits.0.breach_change") == 0
    opened = crest.ann.get(day)
    expect opened.json_at("edits") == "[]" and opened.json_at("difference") == "[]"
    expect opened.json_at("original") == unedited.json_at("original")
    expect opened.json_at("edited.overnight_breaches") == "[]"
    expect opened.json_at("edited.overnight_breach_totals")
      == `{"eleven_hour":0,"fourteen_hour":0,"rest_break":0,"any":0}`
  })
}

test "neither another driver's log nor an older one is carried in" with scenarios {
  with_server(() => {
    crest = audit_with_breaches()
    second = BreachesAudit { ..crest, driver_id: new_driver(crest.admin, crest.id, "Eli") }
    _ = load_day(second, "2027-02-12", [("driving", 1000, 1440)])
    _ = load_day(crest, "2027-02-11", [("driving", 30, 390)])
    opened = crest.ann.get(load_day(crest, "2027-02-13", [("driving", 0, 500)]))
    expect_nothing_carried(opened)
    expect overnight_in(opened, "original") == "rest_break 480-500"
  })
}

test "a rest through midnight ends a shift, until an edit shortens it" with scenarios {
  with_server(() => {
    var crest = audit_with_breaches()
    _ = load_day(crest, "2027-02-15", [("driving", 600, 1080), ("on_duty", 1080, 1140)])
    day = load_day(crest, "2027-02-16", [("sleeper", 0, 300), ("driving", 300, 400)])
    expect overnight_in(crest.ann.get(day), "edited") == ""

    crest.load_edit(16, "10:00", 299, 300, "on_duty")
    expect overnight_in(crest.ann.get(day), "edited") == "fourteen_hour 300-400"
    expect overnight_in(crest.ann.get(day), "original") == ""
  })
}

test "edits on both sides of midnight make up one break" with scenarios {
  with_server(() => {
    var crest = audit_with_breaches()
    _ = load_day(crest, "2027-02-18", [("driving", 900, 1440)])
    day = load_day(crest, "2027-02-19", [("driving", 0, 60)])
    expect overnight_in(crest.ann.get(day), "edited") == "rest_break 0-60"

    crest.load_edit(19, "10:00", 0, 15, "on_duty")
    expect overnight_in(crest.ann.get(day), "edited") == "rest_break 15-60"

    crest.load_edit(18, "10:00", 1425, 1440, "on_duty")
    expect overnight_in(crest.ann.get(day), "edited") == ""

    // This was made before that one, so it doesn't undo the break.
    crest.load_edit(18, "09:00", 1425, 1440, "driving")
    expect overnight_in(crest.ann.get(day), "edited") == ""
    expect overnight_in(crest.ann.get(day), "original") == "rest_break 0-60"
  })
}

test "only one day is carried in" with scenarios {
  with_server(() => {
    crest = audit_with_breaches()
    _ = load_day(crest, "2027-02-21", [("driving", 1000, 1400)])
    second = load_day(crest, "2027-02-22", [("driving", 400, 700), ("on_duty", 1200, 1210)])
    third = load_day(crest, "2027-02-23", [("driving", 100, 200)])
    for version in ["original", "edited"] {
      expect overnight_in(crest.ann.get(second), version)
        == "fourteen_hour 400-700, eleven_hour 660-700"
      expect crest.ann.get(second).int_at("{version}.overnight_breach_totals.any") == 300
      expect overnight_in(crest.ann.get(third), version) == "fourteen_hour 100-200"
    }
  })
}

test "a day that's loaded later is carried in, even from another month or year" with scenarios {
  with_server(() => {
    crest = audit_with_breaches()
    for (earlier, later) in [
      ("2026-12-31", "2027-01-01"),
      ("2028-02-29", "2028-03-01"),
      ("0001-01-01", "0001-01-02"),
      ("9999-12-30", "9999-12-31"),
    ] {
      day = load_day(crest, later, [("driving", 0, 200)])
      expect_nothing_carried(crest.admin.get(day))
      expect overnight_in(crest.admin.get(day), "original") == ""

      expect_nothing_carried(crest.admin.get(load_day(crest, earlier, [("driving", 1100, 1440)])))
      opened = crest.admin.get(day)
      expect opened.text_at("carried_from") == earlier
      for version in ["original", "edited"] {
        expect overnight_in(opened, version) == "rest_break 140-200"
      }
    }
  })
}

test "the day before is carried in only while one of the auditor's assignments covers it"
    with scenarios {
  with_server(() => {
    crest = audit_with_breaches()
    (day, unlogged) = (crest.path(1), crest.ann.get(crest.path(1)).body)
    _ = added(send_edit(crest.admin, load_day(crest, "2027-01-31", [("driving", 900, 1440)])))
    expect crest.admin.get(day).text_at("carried_from") == "2027-01-31"
    expect overnight_in(crest.admin.get(day), "edited") != ""
    expect_nothing_carried(crest.ann.get(day))
    expect crest.ann.get(day).body == unlogged

    bo = joined(crest.admin, "bo")
    _ = added(send_assignment(crest.admin, bo.id, crest.id, "2027-02-01", "2027-02-01"))
    january = added(send_assignment(crest.admin, bo.id, crest.id, "2027-01-01", "2027-01-31"))
    expect bo.client.get(day).body == crest.admin.get(day).body
    expect crest.ann.get(day).body == unlogged

    expect crest.admin.delete("/assignments/{january}").status() == 204
    expect bo.client.get(day).body == unlogged
  })
}
