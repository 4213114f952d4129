// An audit of Crest, whose edits hide some breaches of the hours limits and cause another.
import json
import sql
import server/scenarios { TestClient }
import ./helpers/replies { added, changes_in }
import ./helpers/requests {
  SentEdit, joined, logged_in, new_carrier, new_driver, search_path, send_assignment, send_day,
  send_edit, send_finding,
}
import ./helpers/scenes { with_server, with_upgraded_server }
import ./model { Segment }

// A minute that isn't mentioned is off duty.
pub fn log_with(mentioned: [(Str, Int, Int)]) -> List<Segment> {
  var segments = List<Segment>(), until = 0
  for (status, start, end) in mentioned {
    segments.push(Segment { start: until, end: start, status: "off_duty" })
    segments.push(Segment { start, end, status })
    until = end
  }

  segments.push(Segment { start: until, end: 1440, status: "off_duty" })
  segments.filter(each => each.start < each.end)
}

// February 1 to 4.
fn log_of(day: Int) -> List<Segment> {
  mentioned: List<(Str, Int, Int)> = match day {
    1 => [("on_duty", 360, 390), ("driving", 390, 690), ("driving", 720, 1140)]
    2 => [
      ("on_duty", 300, 420),
      ("driving", 420, 720),
      ("sleeper", 720, 960),
      ("driving", 960, 1200),
    ]
    3 => [("driving", 0, 900)]
    else => [("driving", 0, 400), ("sleeper", 700, 1000), ("driving", 1000, 1400)]
  }

  log_with(mentioned)
}

pub data Crest {
  admin: TestClient,
  ann: TestClient,
  id: Text,
  driver_id: Text,
  edit_ids: List<Text> = [],
}

pub fn Crest.path(self, day: Int) -> Text { "/drivers/{@driver_id}/days/2027-02-{day.zero_pad(2)}" }

pub fn Crest.load_edit(edit self, day: Int, made_at: Str, start: Int, end: Int, status: Str) {
  sent = SentEdit { edited_at: "2027-02-10T{made_at}:00Z", start, end, status }
  @edit_ids.push(added(send_edit(@admin, @path(day), sent)))
}

pub fn new_crest() -> Crest {
  admin = logged_in("admin")
  (ann, id) = (joined(admin, "ann"), new_carrier(admin, "Crest"))
  _ = added(send_assignment(admin, ann.id, id, "2027-02-01", "2027-02-28"))
  var crest = Crest { admin, ann: ann.client, id, driver_id: new_driver(admin, id, "Dana") }
  for day in 1..=4 {
    _ = added(send_day(admin, crest.driver_id, "2027-02-0{day}", json.encode(log_of(day))))
  }

  crest.load_edit(1, "10:00", 1080, 1140, "on_duty")
  crest.load_edit(2, "10:00", 300, 360, "off_duty")
  crest.load_edit(3, "10:00", 480, 509, "on_duty")
  crest.load_edit(3, "11:00", 509, 510, "sleeper")
  crest.load_edit(4, "10:00", 999, 1000, "on_duty")
  crest
}

test "a replay shows the breaches in the original day and in the edited one" with scenarios {
  with_server(() => {
    crest = new_crest()
    first = crest.ann.get(crest.path(1))
    expect first.json_at("original.breaches") == `[{"start":1080,"end":1140,"limit":"eleven_hour"}]`
    expect first.json_at("original.breach_totals")
      == `{"eleven_hour":60,"fourteen_hour":0,"rest_break":0,"any":60}`
    expect first.json_at("edited.breaches") == "[]"
    expect first.json_at("edited.breach_totals")
      == `{"eleven_hour":0,"fourteen_hour":0,"rest_break":0,"any":0}`

    second = crest.ann.get(crest.path(2))
    expect second.json_at("original.breaches")
      == `[{"start":1140,"end":1200,"limit":"fourteen_hour"}]`
    expect second.json_at("edited.breaches") == "[]"

    third = crest.ann.get(crest.path(3))
    expect third.json_at("original.breaches")
      == `[{"start":480,"end":900,"limit":"rest_break"},{"start":660,"end":900,"limit":"eleven_hour"},{"start":840,"end":900,"limit":"fourteen_hour"}]`
    expect third.int_at("original.breach_totals.any") == 420

    completing_a_break = crest.ann.get("/edits/{crest.edit_ids[3]}")
    expect completing_a_break.int_at("original.breach_totals.any") == 391
    expect completing_a_break.int_at("edited.breach_totals.any") == 210
    expect completing_a_break.json_at("edited.breaches")
      == `[{"start":690,"end":900,"limit":"eleven_hour"},{"start":840,"end":900,"limit":"fourteen_hour"}]`

    fourth = crest.ann.get(crest.path(4))
    expect fourth.json_at("original.breaches") == "[]"
    expect fourth.json_at("edited.breaches")
      == `[{"start":1000,"end":1400,"limit":"fourteen_hour"},{"start":1260,"end":1400,"limit":"eleven_hour"}]`
  })
}

test "a replay shows each edit's changes in hours, which follow the order that edits were made in"
    with scenarios {
  with_server(() => {
    var crest = new_crest()
    expect changes_in(crest.ann.get(crest.path(1)), "edits") == [[-60, 60, -60, 0, 0, -60]]
    expect changes_in(crest.ann.get(crest.path(2)), "edits") == [[0, -60, 0, -60, 0, -60]]
    expect changes_in(crest.ann.get(crest.path(3)), "edits")
      == [[-29, 29, -29, 0, -29, -29], [-1, 0, -1, 0, -391, -181]]
    expect changes_in(crest.ann.get(crest.path(4)), "edits") == [[0, 1, 140, 400, 0, 400]]

    crest.load_edit(1, "09:00", 1110, 1140, "off_duty")
    expect changes_in(crest.ann.get(crest.path(1)), "edits")
      == [[-30, 0, -30, 0, 0, -30], [-30, 60, -30, 0, 0, -30]]
    first_loaded = crest.ann.get("/edits/{crest.edit_ids[0]}")
    expect first_loaded.int_at("edits.0.size") == 60
    expect changes_in(first_loaded, "edits") == [[-30, 60, -30, 0, 0, -30]]
  })
}

// Ann records a finding on the first edit, and then one that was made before it is loaded.
fn audited_crest() -> Crest {
  var crest = new_crest()
  _ = added(send_finding(crest.ann, crest.edit_ids[0], "improper"))
  crest.load_edit(1, "09:00", 1110, 1140, "off_duty")
  crest
}

fn expect_finding_as_of_today(viewer: TestClient) {
  found = viewer.get("/findings")
  expect found.int_at("items.0.size") == 60
  expect changes_in(found, "items") == [[-30, 60, -30, 0, 0, -30]]
  expect viewer.get("/findings.csv").body.lines()[1].ends_with(",60,-30,60,-30,0,0,-30")
}

fn expect_worst_first(viewer: TestClient) {
  hiding = `carrier = "Crest" and breach_change < 0`
  var pages = List<List<Int>>(), after = ""
  loop {
    page = viewer.get("{search_path("/edits", hiding, "breach_change")}&limit=2&after={after}")
    expect page.int_at("total") == 5
    pages.push(changes_in(page, "items").map(changes => changes[5]))
    after = json.parse(page.body).at("next").opt_text() else break
  }

  expect pages == [[-181, -60], [-30, -30], [-29]]
  sheet = viewer.get(search_path("/edits.csv", hiding, "breach_change")).body.lines()
  expect sheet[1].ends_with(",-1,0,-1,0,-391,-181")
  less_driving = viewer.get(search_path("/edits", `carrier = "Crest" and driving_change <= -30`))
  expect less_driving.int_at("total") == 2
}

test "a finding shows its edit's changes in hours as they are today" with scenarios {
  with_server(() => expect_finding_as_of_today(audited_crest().ann))
}

test "a search lists the edits that hid a breach, worst first" with scenarios {
  with_server(() => expect_worst_first(audited_crest().ann))
}

test "an auditor finds only the hidden breaches in their own period" with scenarios {
  with_server(() => {
    crest = audited_crest()
    bo = joined(crest.admin, "bo")
    _ = added(send_assignment(crest.admin, bo.id, crest.id, "2027-02-02", "2027-02-02"))
    expect bo.client.get(search_path("/edits", "breach_change < 0")).int_at("total") == 1
  })
}

test "the first search after an upgrade finds the same edits" with scenarios {
  logs = List.filled_by(4, i => json.encode(log_of(i + 1)))
  inserts: [Sql] = [
    "insert into st_member (id, name, login_name, role, stamp) values ('cy', 'cy', 'cy', 0, '')",
    "insert into carrier (name) values ('Crest')",
    "insert into driver (carrier_id, name) select id, 'Dana' from carrier",
    """
      insert into duty_day (carrier_id, driver_id, day, original)
      select carrier_id, id, '2027-01-31'::date + day::int, log::jsonb
      from driver, unnest({logs}::text[]) with ordinality logs (log, day)
      """,
    """
      insert into edit (day_id, load_order, editor, edited_at, reason, start, "end", status, size)
      select id, load_order, 'Dispatch', '2027-02-10'::date + made_at::time, 'Forgot', start, stop, status, size
      from duty_day join (values
        (1, 0, '10:00', 1080, 1140, 'on_duty', 60),
        (2, 0, '10:00', 300, 360, 'off_duty', 60),
        (3, 0, '10:00', 480, 509, 'on_duty', 29),
        (3, 1, '11:00', 509, 510, 'sleeper', 1),
        (4, 0, '10:00', 999, 1000, 'on_duty', 1),
        (1, 1, '09:00', 1110, 1140, 'off_duty', 30)
      ) sent (day, load_order, made_at, start, stop, status, size) on sent.day = extract(day from duty_day.day)
      """,
    """
      insert into finding (edit_id, auditor_id, verdict, note)
      select id, 'cy', 'improper', 'Toll' from edit where start = 1080
      """,
  ]
  with_upgraded_server(:before_changes_in_hours, inserts, () => {
    admin = logged_in("admin")
    (ann, crest_id) = (joined(admin, "ann"), admin.get("/carriers").text_at("items.0.id"))
    _ = added(send_assignment(admin, ann.id, crest_id, "2027-02-01", "2027-02-28"))
    expect_worst_first(ann.client)
    expect_finding_as_of_today(ann.client)
  })
}
