// One short audit, which pins the form of the replies: the order of fields, a sheet's bytes, and
// which search takes which field or cursor.
import json
import server/scenarios { TestClient }
import ./helpers/audits { danas_day, edit_a }
import ./helpers/replies { added, changes_in }
import ./helpers/requests {
  SentEdit, joined, logged_in, new_carrier, new_driver, search_path, send_assignment, send_day,
  send_edit, send_finding,
}
import ./helpers/scenes { with_server }

// Each search, with its sheet's header.
const headers: [(Str, Str)] = [
  (
    "/edits",
    "id,carrier_id,carrier,driver_id,driver,day,editor,edited_at,reason,start,end,status,size,findings,driving_change,on_duty_change,eleven_hour_change,fourteen_hour_change,rest_break_change,breach_change",
  ),
  (
    "/findings",
    "id,verdict,note,auditor,recorded_at,edit_id,carrier_id,carrier,driver_id,driver,day,editor,edited_at,reason,start,end,status,size,driving_change,on_duty_change,eleven_hour_change,fourteen_hour_change,rest_break_change,breach_change",
  ),
]

fn field_names(object: Str) -> Text {
  var names = List<Text>()
  for field in json.parse(object).root().entries() { names.push(field.name) }

  names.join(",")
}

fn check_empty_searches(ann: TestClient) {
  for (route, header) in headers {
    expect ann.get(route).body == `{"items":[],"total":0}`
    expect ann.get("{route}.csv").body == "\u{feff}{header}\r\n"
  }
}

fn check_sheet_rows(ann: TestClient, edit_id: Str) {
  note = "Checked:\n- toll receipt"
  _ = added(send_finding(ann, edit_id, "improper", note))
  expect ann.get("/findings").text_at("items.0.note") == note

  (edits, findings) = (ann.get("/edits.csv").body, ann.get("/findings.csv").body)
  expect edits.ends_with(
    ",Dana,2027-01-04,Kim,2027-01-05T09:00:00.000Z,fix,1080,1140,on_duty,60,1,-60,60,-60,0,-60,-60\r\n"
  )
  expect findings.contains("\"Checked:\n'- toll receipt\"")
  expect findings.ends_with(",\"on_duty\",\"60\",-60,60,-60,0,-60,-60\r\n")
}

fn check_search_fields(ann: TestClient) {
  for (route, header) in headers {
    expect field_names(ann.get(route).json_at("items.0")) == header
    for (filter, total) in [
      ("on_duty_change = size", 1),
      ("editor > driver", 1),
      ("driving_change > size", 0),
    ] {
      expect ann.get(search_path(route, filter)).int_at("total") == total
    }
  }

  for (route, filter, sort, unknown) in [
    ("/edits", `verdict = "improper"`, "", "verdict"),
    ("/edits", "recorded_at > day", "", "recorded_at"),
    ("/edits", "", "verdict", "verdict"),
    ("/findings", "findings = 1", "", "findings"),
    ("/findings", "", "findings", "findings"),
  ] {
    reply = ann.get(search_path(route, filter, sort))
    expect reply.status() == 400 and reply.text_at("error") == "there's no field named {unknown}"
  }
}

fn check_replay_fields(ann: TestClient, day_path: Str, edit_id: Str) {
  (day, one_edit) = (ann.get(day_path), ann.get("/edits/{edit_id}"))
  expect field_names(day.body) == "driver,day,carried_from,edits,original,edited,difference"
  expect field_names(one_edit.body) == "driver,day,edits,original,edited,difference"
}

fn check_edit_that_changes_nothing(ann: TestClient, edit_id: Str) {
  opened = ann.get("/edits/{edit_id}")
  expect opened.json_at("original") == opened.json_at("edited")
  expect opened.int_at("edited.totals.driving") == 660 and opened.json_at("difference") == "[]"
  expect opened.int_at("edits.0.size") == 0 and changes_in(opened, "edits") == [[0, 0, 0, 0, 0, 0]]

  found = ann.get(search_path("/edits", "size = 0"))
  expect found.int_at("total") == 1 and found.text_at("items.0.id") == edit_id
}

fn check_repeated_finding(ann: TestClient, edit_id: Str) {
  keyed = ann.with_header("idempotency-key", "f1")
  id = added(send_finding(keyed, edit_id))
  expect added(send_finding(keyed, edit_id)) == id

  reused = send_finding(keyed, edit_id, note: "Another note")
  expect reused.status() == 409 and reused.text_at("code") == "key_reused"

  expect added(send_finding(ann, edit_id)) != id
  expect ann.get(search_path("/edits", "id = '{edit_id}'")).int_at("items.0.findings") == 2
}

fn check_paging(ann: TestClient, last_edit_id: Str) {
  too_many = ann.get("/edits?limit=101")
  expect too_many.status() == 400 and too_many.text_at("field") == "limit"

  next = ann.get("/edits?limit=1").text_at("next")
  rest = ann.get("/edits?after={next}")
  expect rest.int_at("items.size") == 1 and rest.text_at("items.0.id") == last_edit_id
  expect ann.get("/edits?sort=-size&after={next}").status() == 400
  expect ann.get("/findings?after={next}").status() == 400
}

fn check_new_driver(admin: TestClient, ann: TestClient, carrier_id: Str) {
  eli = new_driver(admin, carrier_id, "Eli")
  expect ann.get("/drivers/{eli}/days").body == `{"items":[]}`

  split = `[{"start":0,"end":700,"status":"sleeper"},{"start":700,"end":1440,"status":"sleeper"}]`
  _ = added(send_day(admin, eli, "2027-01-04", split))
  opened = ann.get("/drivers/{eli}/days/2027-01-04")
  expect opened.json_at("edits") == "[]"
  for version in ["original", "edited"] {
    expect opened.json_at("{version}.segments") == `[{"start":0,"end":1440,"status":"sleeper"}]`
  }
}

test "a short audit gets exactly these replies" with scenarios {
  with_server(() => {
    admin = logged_in("admin")
    (auditor, acme) = (joined(admin, "ann"), new_carrier(admin, "Acme"))
    _ = added(send_assignment(admin, auditor.id, acme, "2027-01-01", "2027-01-31"))
    (ann, day) = (auditor.client, danas_day(admin, acme))
    check_empty_searches(ann)

    first = added(send_edit(admin, day, edit_a))
    check_sheet_rows(ann, first)
    check_search_fields(ann)
    check_replay_fields(ann, day, first)

    again = SentEdit { ..edit_a, reason: "again", edited_at: "2027-01-06T09:00:00Z" }
    second = added(send_edit(admin, day, again))
    check_edit_that_changes_nothing(ann, second)
    check_repeated_finding(ann, second)
    check_paging(ann, second)
    check_new_driver(admin, ann, acme)
  })
}
