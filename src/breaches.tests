// An audit of Crest, whose edits hide some breaches of the hours limits and cause another.
import json
import sql
import server/scenarios { TestClient }
import ./helpers/audits { BreachesAudit, audit_with_breaches, crest_log }
import ./helpers/replies { added, all_pages, changes_in }
import ./helpers/requests { joined, logged_in, search_path, send_assignment, send_finding }
import ./helpers/scenes { with_server, with_upgraded_server }

test "a replay shows the breaches in the original day and in the edited one" with scenarios {
  with_server(() => {
    crest = audit_with_breaches()
    first = crest.ann.get(crest.path(1))
    expect first.json_at("original.breaches") == `[{"start":1080,"end":1140,"limit":"eleven_hour"}]`
    expect first.json_at("original.breach_totals")
      == `{"eleven_hour":60,"fourteen_hour":0,"rest_break":0,"any":60}`
    expect first.json_at("edited.breaches") == "[]"
    expect first.json_at("edited.breach_totals")
      == `{"eleven_hour":0,"fourteen_hour":0,"rest_break":0,"any":0}`

    second = crest.ann.get(crest.path(2))
    expect second.json_at("original.breaches")
      == `[{"start":1140,"end":1200,"limit":"fourteen_hour"}]`
    expect second.json_at("edited.breaches") == "[]"

    third = crest.ann.get(crest.path(3))
    expect third.json_at("original.breaches")
      == `[{"start":480,"end":900,"limit":"rest_break"},{"start":660,"end":900,"limit":"eleven_hour"},{"start":840,"end":900,"limit":"fourteen_hour"}]`
    expect third.int_at("original.breach_totals.any") == 420

    completing_a_break = crest.ann.get("/edits/{crest.edit_ids[3]}")
    expect completing_a_break.int_at("original.breach_totals.any") == 391
    expect completing_a_break.int_at("edited.breach_totals.any") == 210
    expect completing_a_break.json_at("edited.breaches")
      == `[{"start":690,"end":900,"limit":"eleven_hour"},{"start":840,"end":900,"limit":"fourteen_hour"}]`

    fourth = crest.ann.get(crest.path(4))
    expect fourth.json_at("original.breaches") == "[]"
    expect fourth.json_at("edited.breaches")
      == `[{"start":1000,"end":1400,"limit":"fourteen_hour"},{"start":1260,"end":1400,"limit":"eleven_hour"}]`
  })
}

test "a replay shows each edit's changes in hours, which follow the order that edits were made in"
    with scenarios {
  with_server(() => {
    var crest = audit_with_breaches()
    expect changes_in(crest.ann.get(crest.path(1)), "edits") == [[-60, 60, -60, 0, 0, -60]]
    expect changes_in(crest.ann.get(crest.path(2)), "edits") == [[0, -60, 0, -60, 0, -60]]
    expect changes_in(crest.ann.get(crest.path(3)), "edits")
      == [[-29, 29, -29, 0, -29, -29], [-1, 0, -1, 0, -391, -181]]
    expect changes_in(crest.ann.get(crest.path(4)), "edits") == [[0, 1, 140, 400, 0, 400]]

    crest.load_edit(1, "09:00", 1110, 1140, "off_duty")
    expect changes_in(crest.ann.get(crest.path(1)), "edits")
      == [[-30, 0, -30, 0, 0, -30], [-30, 60, -30, 0, 0, -30]]
    first_loaded = crest.ann.get("/edits/{crest.edit_ids[0]}")
    expect first_loaded.int_at("edits.0.size") == 60
    expect changes_in(first_loaded, "edits") == [[-30, 60, -30, 0, 0, -30]]
  })
}

// Ann records a finding on the first edit, and then one that was made before it is loaded.
fn audited_crest() -> BreachesAudit {
  var crest = audit_with_breaches()
  _ = added(send_finding(crest.ann, crest.edit_ids[0], "improper"))
  crest.load_edit(1, "09:00", 1110, 1140, "off_duty")
  crest
}

fn expect_finding_as_of_today(viewer: TestClient) {
  found = viewer.get("/findings")
  expect found.int_at("items.0.size") == 60
  expect changes_in(found, "items") == [[-30, 60, -30, 0, 0, -30]]
  expect viewer.get("/findings.csv").body.lines()[1].ends_with(",60,-30,60,-30,0,0,-30")
}

fn expect_worst_first(viewer: TestClient) {
  hiding = `carrier = "Crest" and breach_change < 0`
  pages = all_pages(viewer, search_path("/edits", hiding, "breach_change"), limit: 2)
  for page in pages { expect page.int_at("total") == 5 }
  expect pages.map(page => changes_in(page, "items").map(changes => changes[5]))
    == [[-181, -60], [-30, -30], [-29]]

  sheet = viewer.get(search_path("/edits.csv", hiding, "breach_change")).body.lines()
  expect sheet[1].ends_with(",-1,0,-1,0,-391,-181")
  less_driving = viewer.get(search_path("/edits", `carrier = "Crest" and driving_change <= -30`))
  expect less_driving.int_at("total") == 2
}

test "a finding shows its edit's changes in hours as they are today" with scenarios {
  with_server(() => expect_finding_as_of_today(audited_crest().ann))
}

test "a search lists the edits that hid a breach, worst first" with scenarios {
  with_server(() => expect_worst_first(audited_crest().ann))
}

test "an auditor finds only the hidden breaches in their own period" with scenarios {
  with_server(() => {
    crest = audited_crest()
    bo = joined(crest.admin, "bo")
    _ = added(send_assignment(crest.admin, bo.id, crest.id, "2027-02-02", "2027-02-02"))
    expect bo.client.get(search_path("/edits", "breach_change < 0")).int_at("total") == 1
  })
}

test "the first search after an upgrade finds the same edits" with scenarios {
  logs = List.filled_by(4, i => json.encode(crest_log(i + 1)))
  inserts: [Sql] = [
    "insert into st_member (id, name, login_name, role, stamp) values ('cy', 'cy', 'cy', 0, '')",
    "insert into carrier (name) values ('Crest')",
    "insert into driver (carrier_id, name) select id, 'Dana' from carrier",
    """
      insert into duty_day (carrier_id, driver_id, day, original)
      select carrier_id, id, '2027-01-31'::date + day::int, log::jsonb
      from driver, unnest({logs}::text[]) with ordinality logs (log, day)
      """,
    """
      insert into edit (day_id, load_order, editor, edited_at, reason, start, "end", status, size)
      select id, load_order, 'Dispatch', '2027-02-10'::date + made_at::time, 'Forgot', start, stop, status, size
      from duty_day join (values
        (1, 0, '10:00', 1080, 1140, 'on_duty', 60),
        (2, 0, '10:00', 300, 360, 'off_duty', 60),
        (3, 0, '10:00', 480, 509, 'on_duty', 29),
        (3, 1, '11:00', 509, 510, 'sleeper', 1),
        (4, 0, '10:00', 999, 1000, 'on_duty', 1),
        (1, 1, '09:00', 1110, 1140, 'off_duty', 30)
      ) sent (day, load_order, made_at, start, stop, status, size) on sent.day = extract(day from duty_day.day)
      """,
    """
      insert into finding (edit_id, auditor_id, verdict, note)
      select id, 'cy', 'improper', 'Toll' from edit where start = 1080
      """,
  ]
  with_upgraded_server(:before_changes_in_hours, inserts, () => {
    admin = logged_in("admin")
    (ann, crest_id) = (joined(admin, "ann"), admin.get("/carriers").text_at("items.0.id"))
    _ = added(send_assignment(admin, ann.id, crest_id, "2027-02-01", "2027-02-28"))
    expect_worst_first(ann.client)
    expect_finding_as_of_today(ann.client)
  })
}
