// The audits that scenes start from.
import json
import server/scenarios { TestClient }
import ./replies { added }
import ./requests {
  Person, SentEdit, SentSegment, joined, log_with, logged_in, new_carrier, new_day, new_driver,
  send_assignment, send_day, send_edit, send_finding,
}

// ## Edits inside and outside Ann's assignments

pub data HiddenEditsAudit { admin: TestClient, ann: Person, acme: Text, edit_ids: Map<Int, Text> }

// Ann audits Acme and Bolt from January 10 to 20. Each edit has a size of its own, which the tests
// know it by, and she may see those under 100.
pub fn audit_with_hidden_edits() -> HiddenEditsAudit {
  admin = logged_in("admin")
  ann = joined(admin, "ann")
  (acme, bolt) = (new_carrier(admin, "Acme"), new_carrier(admin, "Bolt"))
  (dana, cruz) = (new_driver(admin, acme, "Dana"), new_driver(admin, acme, "Cruz"))
  (eli, flo) =
    (new_driver(admin, bolt, "Eli"), new_driver(admin, new_carrier(admin, "Cargo"), "Flo"))
  for carrier in [acme, bolt] { _ = added(send_assignment(admin, ann.id, carrier)) }

  // This overlaps her first assignment, and mustn't show her anything twice.
  _ = added(send_assignment(admin, ann.id, acme, "2027-01-12", "2027-01-20"))

  var edit_ids = Map<Int, Text>()
  for (driver, day, size, reason) in [
    (dana, "2027-01-09", 100, "Forgot to log off"),
    (dana, "2027-01-10", 30, "Forgot to log off"),
    (eli, "2027-01-15", 40, "Yard move"),
    (flo, "2027-01-15", 200, "Yard move"),
    (dana, "2027-01-20", 20, "=1+1, \"100%\" sure"),
    (cruz, "2027-01-20", 10, "Driver forgot"),
    (cruz, "2027-01-21", 300, "Device fault"),
  ] {
    sent = SentEdit { reason, start: 600, end: 600 + size }
    edit_ids[size] = added(send_edit(admin, new_day(admin, driver, day), sent))
  }

  HiddenEditsAudit { admin, ann, acme, edit_ids }
}

// ## A finding at each of two carriers

pub data FindingsAudit {
  admin: TestClient,
  ann: Person,
  acme: Text,
  bolt: Text,
  day_paths: List<Text>,
}

// Acme and Bolt each have one day with one edit, which Ann has found improper.
pub fn audit_with_findings() -> FindingsAudit {
  admin = logged_in("admin")
  (ann, acme, bolt) = (joined(admin, "ann"), new_carrier(admin, "Acme"), new_carrier(admin, "Bolt"))
  day_paths = [acme, bolt].map(carrier => {
    _ = added(send_assignment(admin, ann.id, carrier, "2027-01-01", "2027-01-31"))
    day = new_day(admin, new_driver(admin, carrier, "Dana"), "2027-01-04")
    _ = added(send_finding(ann.client, added(send_edit(admin, day, SentEdit {
      status: "sleeper",
    }))))

    day
  })

  FindingsAudit { admin, ann, acme, bolt, day_paths }
}

// ## Edits that hide or cause a breach

// February 1 to 4.
pub fn crest_log(day: Int) -> List<SentSegment> {
  mentioned: List<(Str, Int, Int)> = match day {
    1 => [("on_duty", 360, 390), ("driving", 390, 690), ("driving", 720, 1140)]
    2 => [
      ("on_duty", 300, 420),
      ("driving", 420, 720),
      ("sleeper", 720, 960),
      ("driving", 960, 1200),
    ]
    3 => [("driving", 0, 900)]
    else => [("driving", 0, 400), ("sleeper", 700, 1000), ("driving", 1000, 1400)]
  }

  log_with(mentioned)
}

pub data BreachesAudit {
  admin: TestClient,
  ann: TestClient,
  id: Text,
  driver_id: Text,
  edit_ids: List<Text> = [],
}

pub fn BreachesAudit.path(self, day: Int) -> Text {
  "/drivers/{@driver_id}/days/2027-02-{day.zero_pad(2)}"
}

pub fn BreachesAudit.load_edit(
  edit self,
  day: Int,
  made_at: Str,
  start: Int,
  end: Int,
  status: Str,
) {
  sent = SentEdit { edited_at: "2027-02-10T{made_at}:00Z", start, end, status }
  @edit_ids.push(added(send_edit(@admin, @path(day), sent)))
}

// Ann audits Crest for February. The first four edits hide breaches, and the last causes one.
pub fn audit_with_breaches() -> BreachesAudit {
  admin = logged_in("admin")
  (ann, id) = (joined(admin, "ann"), new_carrier(admin, "Crest"))
  _ = added(send_assignment(admin, ann.id, id, "2027-02-01", "2027-02-28"))
  var crest = BreachesAudit { admin, ann: ann.client, id, driver_id: new_driver(admin, id, "Dana") }
  for day in 1..=4 {
    _ = added(send_day(admin, crest.driver_id, "2027-02-0{day}", json.encode(crest_log(day))))
  }

  crest.load_edit(1, "10:00", 1080, 1140, "on_duty")
  crest.load_edit(2, "10:00", 300, 360, "off_duty")
  crest.load_edit(3, "10:00", 480, 509, "on_duty")
  crest.load_edit(3, "11:00", 509, 510, "sleeper")
  crest.load_edit(4, "10:00", 999, 1000, "on_duty")
  crest
}

// ## One day, and two edits to load on it

pub const danas_log: Str = `[{"start":0,"end":420,"status":"off_duty"},{"start":420,"end":1140,"status":"driving"},{"start":1140,"end":1440,"status":"off_duty"}]`

// Loads Dana's log for 2027-01-04, and returns that day's path.
pub fn danas_day(admin: TestClient, carrier_id: Str) -> Text {
  dana = new_driver(admin, carrier_id, "Dana")
  _ = added(send_day(admin, dana, "2027-01-04", danas_log))
  "/drivers/{dana}/days/2027-01-04"
}

// B undoes A, and was made at the same instant.
pub const edit_a: SentEdit = SentEdit {
  editor: "Kim",
  edited_at: "2027-01-05T09:00:00Z",
  reason: "fix",
  status: "on_duty",
}

pub const edit_b: SentEdit = SentEdit { ..edit_a, status: "driving" }
