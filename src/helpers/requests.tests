// The requests that scenes make. A `send_…` returns the reply, whatever it is. A `new_…` expects to
// succeed, and returns the id or the path of what it added.
import json { Json }
import server/scenarios { Reply, TestClient, anonymous, as_user }
import ./replies { added }

// ## Accounts and assignments

pub data Person { id: Text, client: TestClient }

pub fn send_login(name: Str, password: Str) -> Reply {
  anonymous().post("/login", json.object().put("name", name).put("password", password).finish())
}

pub fn logged_in(name: Str) -> TestClient {
  as_user(name).with_login(send_login(name, "a password for {name}"))
}

pub fn send_invitation(by: TestClient, name: Str, role: Str) -> Reply {
  by.post("/accounts", json.object().put("name", name).put("role", role).finish())
}

pub fn accept(invitation: Reply) -> Reply {
  body = json.object()
    .put("code", invitation.text_at("code"))
    .put("password", "a password for {invitation.text_at("name")}")
  anonymous().post("/join", body.finish())
}

pub fn joined(invited_by: TestClient, name: Str, role: Str = "auditor") -> Person {
  invitation = send_invitation(invited_by, name, role)
  id = added(invitation)
  expect accept(invitation).status() == 204
  Person { id, client: logged_in(name) }
}

pub fn send_assignment(
  by: TestClient,
  auditor_id: Str,
  carrier_id: Str,
  first_day: Str = "2027-01-10",
  last_day: Str = "2027-01-20",
) -> Reply {
  body = json.object()
    .put("auditor_id", auditor_id)
    .put("carrier_id", carrier_id)
    .put("first_day", first_day)
    .put("last_day", last_day)
  by.post("/assignments", body.finish())
}

// ## Carriers, drivers and days

pub fn named(name: Str) -> Text { json.object().put("name", name).finish() }

pub fn new_carrier(supervisor: TestClient, name: Str) -> Text {
  added(supervisor.post("/carriers", named(name)))
}

pub fn new_driver(supervisor: TestClient, carrier_id: Str, name: Str) -> Text {
  added(supervisor.post("/carriers/{carrier_id}/drivers", named(name)))
}

pub data SentSegment is Json { start: Int, end: Int, status: Text }

// A minute that isn't mentioned is off duty.
pub fn log_with(mentioned: [(Str, Int, Int)]) -> List<SentSegment> {
  var segments = List<SentSegment>(), until = 0
  for (status, start, end) in mentioned {
    segments.push(SentSegment { start: until, end: start, status: "off_duty" })
    segments.push(SentSegment { start, end, status })
    until = end
  }

  segments.push(SentSegment { start: until, end: 1440, status: "off_duty" })
  segments.filter(each => each.start < each.end)
}

// Off duty until 06:00, on duty for an hour, driving until 19:00, and then in the sleeper.
pub const long_day: Str = `[{"start":0,"end":360,"status":"off_duty"},{"start":360,"end":420,"status":"on_duty"},{"start":420,"end":1140,"status":"driving"},{"start":1140,"end":1440,"status":"sleeper"}]`

pub fn send_day(by: TestClient, driver_id: Str, day: Str, segments: Str = long_day) -> Reply {
  by.post("/drivers/{driver_id}/days", "\{\"day\": \"{day}\", \"segments\": {segments}}")
}

// Loads the usual log for a day, and returns that day's path.
pub fn new_day(supervisor: TestClient, driver_id: Str, day: Str) -> Text {
  _ = added(send_day(supervisor, driver_id, day))
  "/drivers/{driver_id}/days/{day}"
}

// ## Edits, findings and searches

pub data SentEdit is Json {
  editor: Text = "Dispatch",
  edited_at: Text = "2027-02-01T09:00:00Z",
  reason: Text = "Forgot to log off",
  start: Int = 1080,
  end: Int = 1140,
  status: Text = "off_duty",
}

pub fn send_edit(by: TestClient, day_path: Str, sent: SentEdit = SentEdit {}) -> Reply {
  by.post("{day_path}/edits", json.encode(sent))
}

pub fn send_finding(
  by: TestClient,
  edit_id: Str,
  verdict: Str = "improper",
  note: Str = "Fuel receipt at 10:15",
) -> Reply {
  by.post(
    "/edits/{edit_id}/findings",
    json.object().put("verdict", verdict).put("note", note).finish(),
  )
}

pub fn search_path(path: Str, filter: Str, sort: Str = "") -> Text {
  "{path}?filter={filter.percent_encode()}&sort={sort.percent_encode()}"
}
