import random { Rng }
import sim
import server/scenarios { Reply, TestClient }
import ./helpers/draws { pick }
import ./helpers/replies { added, sizes_at }
import ./helpers/requests {
  Person, SentEdit, joined, logged_in, new_carrier, new_day, new_driver, search_path,
  send_assignment, send_edit, send_finding,
}
import ./helpers/scenes { with_server }

pub data Desk { admin: TestClient, ann: Person, acme: Text, edit_ids: Map<Int, Text> }

// Ann audits Acme and Bolt from January 10 to 20. Each edit has a size of its own, which the tests
// know it by, and she may see those under 100.
pub fn new_desk() -> Desk {
  admin = logged_in("admin")
  ann = joined(admin, "ann")
  (acme, bolt) = (new_carrier(admin, "Acme"), new_carrier(admin, "Bolt"))
  (dana, cruz) = (new_driver(admin, acme, "Dana"), new_driver(admin, acme, "Cruz"))
  (eli, flo) =
    (new_driver(admin, bolt, "Eli"), new_driver(admin, new_carrier(admin, "Cargo"), "Flo"))
  for carrier in [acme, bolt] { _ = added(send_assignment(admin, ann.id, carrier)) }

  // This overlaps her first assignment, and mustn't show her anything twice.
  _ = added(send_assignment(admin, ann.id, acme, "2027-01-12", "2027-01-20"))

  var edit_ids = Map<Int, Text>()
  for (driver, day, size, reason) in [
    (dana, "2027-01-09", 100, "Forgot to log off"),
    (dana, "2027-01-10", 30, "Forgot to log off"),
    (eli, "2027-01-15", 40, "Yard move"),
    (flo, "2027-01-15", 200, "Yard move"),
    (dana, "2027-01-20", 20, "=1+1, \"100%\" sure"),
    (cruz, "2027-01-20", 10, "Driver forgot"),
    (cruz, "2027-01-21", 300, "Device fault"),
  ] {
    sent = SentEdit { reason, start: 600, end: 600 + size }
    edit_ids[size] = added(send_edit(admin, new_day(admin, driver, day), sent))
  }

  Desk { admin, ann, acme, edit_ids }
}

pub data Audit { admin: TestClient, ann: Person, acme: Text, bolt: Text, day_paths: List<Text> }

// Acme and Bolt each have one day with one edit, which Ann has found improper.
pub fn new_audit() -> Audit {
  admin = logged_in("admin")
  (ann, acme, bolt) = (joined(admin, "ann"), new_carrier(admin, "Acme"), new_carrier(admin, "Bolt"))
  day_paths = [acme, bolt].map(carrier => {
    _ = added(send_assignment(admin, ann.id, carrier, "2027-01-01", "2027-01-31"))
    day = new_day(admin, new_driver(admin, carrier, "Dana"), "2027-01-04")
    _ = added(send_finding(ann.client, added(send_edit(admin, day, SentEdit {
      status: "sleeper",
    }))))

    day
  })

  Audit { admin, ann, acme, bolt, day_paths }
}

fn found(viewer: TestClient, filter: Str, sort: Str = "") -> List<Int> {
  sizes_at(viewer, search_path("/edits", filter, sort))
}

test "edits are filtered by carrier, driver, day, size and reason" with scenarios {
  with_server(() => {
    desk = new_desk()
    ann = desk.ann.client
    expect found(ann, `carrier = "Bolt"`) == [40]
    expect found(ann, "carrier_id = '{desk.acme}'") == [30, 10, 20]
    expect found(ann, `driver = "Dana"`) == [30, 20]
    expect found(ann, "day >= 2027-01-11 and day < 2027-01-20") == [40]
    expect found(ann, "size >= 20 and size < 40") == [30, 20]
    expect found(ann, `reason contains "FORGOT"`) == [30, 10]
    expect found(ann, `reason contains "%"`) == [20]
    expect found(ann, `status = "off_duty" and end = 640`) == [40]
  })
}

test "edits are sorted by carrier, driver, day, size and reason" with scenarios {
  with_server(() => {
    ann = new_desk().ann.client
    expect found(ann, "") == [30, 40, 10, 20]
    expect found(ann, "", "-carrier") == [40, 30, 10, 20]
    expect found(ann, "", "driver,-day") == [10, 20, 30, 40]
    expect found(ann, "", "-day") == [10, 20, 40, 30]
    expect found(ann, "", "-size") == [40, 30, 20, 10]
    expect found(ann, "", "reason") == [20, 10, 30, 40]
  })
}

test "no filter finds or counts an edit outside the assignment" with scenarios {
  with_server(() => {
    desk = new_desk()
    for filter in [
      "size >= 100",
      "not size < 100",
      `carrier = "Cargo" or day in (2027-01-09, 2027-01-21)`,
    ] {
      expect found(desk.admin, filter) == [100, 200, 300]
      expect found(desk.ann.client, filter).is_empty()
    }

    expect found(joined(desk.admin, "bo").client, "true").is_empty()
  })
}

test "a search that makes no sense is refused" with scenarios {
  with_server(() => {
    admin = logged_in("admin")
    for filter in [
      "size >",
      "wage > 1",
      `size = "big"`,
      "edited_at > 0000-12-31",
      "day = 9999-12-31T23:59:59-10:00",
      "assignment.any()",
      "1=1; drop table edit",
    ] {
      expect admin.get(search_path("/edits", filter)).status() == 400
    }

    for query in ["sort=wage", "after=nonsense", "limit=0"] {
      expect admin.get("/edits?{query}").status() == 400
    }
  })
}

// A cursor leaves out a long sort key, so the server has to look its row up again.
test "a cursor tells nothing of a row that has since been hidden" with scenarios {
  with_server(() => {
    desk = new_desk()
    ann = desk.ann.client
    day = new_day(desk.admin, new_driver(desk.admin, desk.acme, "Gus"), "2027-03-03")
    _ = added(send_edit(desk.admin, day, SentEdit { reason: "!".repeat(2000) }))
    assignment =
      added(send_assignment(desk.admin, desk.ann.id, desk.acme, "2027-03-03", "2027-03-03"))
    next_page = "/edits?sort=reason&after={ann.get("/edits?sort=reason&limit=1").text_at("next")}"
    expect ann.get(next_page).int_at("items.size") == 4

    expect desk.admin.delete("/assignments/{assignment}").status() == 204
    expect ann.get(next_page).status() == 400
  })
}

const all_verdicts: Str = "honest_correction, improper, inconclusive"
const all_statuses: Str = "off_duty, sleeper, driving, on_duty"

fn expect_misspelled(reply: Reply, values: Str) {
  expect reply.status() == 400 and reply.text_at("error").ends_with(values)
}

test "a misspelled status or verdict is refused, and doesn't read as a clean audit" with scenarios {
  with_server(() => {
    ann = new_audit().ann.client
    for path in ["/findings", "/findings.csv"] {
      for filter in [`verdict = "Improper"`, `size > 0 or not (verdict != "honest")`] {
        expect_misspelled(ann.get(search_path(path, filter)), all_verdicts)
      }
    }

    misspelled = `status in ("sleeper", "drivng")`
    expect_misspelled(ann.get(search_path("/edits", misspelled)), all_statuses)

    for (filter, total) in [
      (`verdict = "improper"`, 2),
      (`verdict starts_with "honest"`, 0),
      (`status contains "sleep"`, 2),
    ] {
      expect ann.get(search_path("/findings", filter)).int_at("total") == total
    }
  })
}

// Returns a filter that has `comparison` somewhere inside it.
fn bury(edit rng: Rng, comparison: Str) -> Text {
  var filter = Text(comparison)
  for _ in 0..rng.below(5) {
    other = pick(edit rng, ["true", "false", "size > 0", `status = "driving"`])
    joined_by = pick(edit rng, ["and", "or"])
    filter = match rng.below(3) {
      0 => "not ({filter})"
      1 => "({filter}) {joined_by} {other}"
      else => "{other} {joined_by} ({filter})"
    }
  }

  filter
}

test "a filter is refused just when it says that a status or a verdict is or isn't some other text" (
  seed: sim.Seed,
) with scenarios {
  with_server(() => {
    var rng = random.new(seed)
    admin = logged_in("admin")
    for (route, field, values) in [
      ("/edits", "status", all_statuses),
      ("/findings", "status", all_statuses),
      ("/findings", "verdict", all_verdicts),
    ] {
      right = pick(edit rng, values.split_text(", ").list())
      wrong = pick(edit rng, [
        "",
        right.upper_ascii(),
        "{right} ",
        right[1..],
        if field == "status" { "improper" } else { "driving" },
      ])

      for (form, needs_a_value) in [
        ("F = V", true),
        ("V = F", true),
        ("F != V", true),
        ("V != `F`", true),
        ("F in (V, '{right}')", true),
        ("F not in ('{right}', V)", true),
        ("F contains V", false),
        ("V starts_with F", false),
        ("F like V", false),
        ("F <= V", false),
        ("V < F", false),
        ("reason = V or F = reason", false),
      ] {
        filter = bury(edit rng, form.replace("F", field))
        path = "{route}{pick(edit rng, ["", ".csv"])}"
        expect admin.get(search_path(path, filter.replace("V", "'{right}'"))).status() == 200
        reply = admin.get(search_path(path, filter.replace("V", "'{wrong}'")))
        if needs_a_value { expect_misspelled(reply, values) } else { expect reply.status() == 200 }
      }
    }
  })
}
