import random { Rng }
import sim
import server/scenarios { Reply, TestClient }
import ./helpers/audits { audit_with_findings, audit_with_hidden_edits }
import ./helpers/draws { pick }
import ./helpers/replies { added, sizes_at }
import ./helpers/requests {
  SentEdit, joined, logged_in, new_day, new_driver, search_path, send_assignment, send_edit,
}
import ./helpers/scenes { with_server }
import ./helpers/tripwires { set_tripwires }

fn found(viewer: TestClient, filter: Str, sort: Str = "") -> List<Int> {
  sizes_at(viewer, search_path("/edits", filter, sort))
}

test "edits are filtered by carrier, driver, day, size and reason" with scenarios {
  with_server(() => {
    audit = audit_with_hidden_edits()
    ann = audit.ann.client
    expect found(ann, `carrier = "Bolt"`) == [40]
    expect found(ann, "carrier_id = '{audit.acme}'") == [30, 10, 20]
    expect found(ann, `driver = "Dana"`) == [30, 20]
    expect found(ann, "day >= 2027-01-11 and day < 2027-01-20") == [40]
    expect found(ann, "size >= 20 and size < 40") == [30, 20]
    expect found(ann, `reason contains "FORGOT"`) == [30, 10]
    expect found(ann, `reason contains "%"`) == [20]
    expect found(ann, `status = "off_duty" and end = 640`) == [40]
  })
}

test "edits are sorted by carrier, driver, day, size and reason" with scenarios {
  with_server(() => {
    ann = audit_with_hidden_edits().ann.client
    expect found(ann, "") == [30, 40, 10, 20]
    expect found(ann, "", "-carrier") == [40, 30, 10, 20]
    expect found(ann, "", "driver,-day") == [10, 20, 30, 40]
    expect found(ann, "", "-day") == [10, 20, 40, 30]
    expect found(ann, "", "-size") == [40, 30, 20, 10]
    expect found(ann, "", "reason") == [20, 10, 30, 40]
  })
}

test "no filter finds or counts an edit outside the assignment" with scenarios {
  with_server(() => {
    audit = audit_with_hidden_edits()
    for filter in [
      "size >= 100",
      "not size < 100",
      `carrier = "Cargo" or day in (2027-01-09, 2027-01-21)`,
    ] {
      expect found(audit.admin, filter) == [100, 200, 300]
      expect found(audit.ann.client, filter).is_empty()
    }

    expect found(joined(audit.admin, "bo").client, "true").is_empty()
  })
}

test "an auditor's guess at a hidden carrier's name is never tried on that name" with scenarios {
  with_server(() => {
    audit = audit_with_hidden_edits()
    guess = search_path("/edits", `carrier starts_with "Car"`)
    set_tripwires([audit.admin.get(guess).text_at("items.0.carrier_id")])
    expect audit.admin.get(guess).status() == 500

    reply = audit.ann.client.get(guess)
    expect reply.status() == 200 and reply.int_at("total") == 0
  })
}

test "a search that makes no sense is refused" with scenarios {
  with_server(() => {
    admin = logged_in("admin")
    for filter in [
      "size >",
      "wage > 1",
      `size = "big"`,
      "edited_at > 0000-12-31",
      "day = 9999-12-31T23:59:59-10:00",
      "assignment.any()",
      "1=1; drop table edit",
    ] {
      expect admin.get(search_path("/edits", filter)).status() == 400
    }

    for query in ["sort=wage", "after=nonsense", "limit=0"] {
      expect admin.get("/edits?{query}").status() == 400
    }
  })
}

// A cursor leaves out a long sort key, so the server has to look its row up again.
test "a cursor tells nothing of a row that has since been hidden" with scenarios {
  with_server(() => {
    audit = audit_with_hidden_edits()
    ann = audit.ann.client
    day = new_day(audit.admin, new_driver(audit.admin, audit.acme, "Gus"), "2027-03-03")
    _ = added(send_edit(audit.admin, day, SentEdit { reason: "!".repeat(2000) }))
    assignment =
      added(send_assignment(audit.admin, audit.ann.id, audit.acme, "2027-03-03", "2027-03-03"))
    next_page = "/edits?sort=reason&after={ann.get("/edits?sort=reason&limit=1").text_at("next")}"
    expect ann.get(next_page).int_at("items.size") == 4

    expect audit.admin.delete("/assignments/{assignment}").status() == 204
    expect ann.get(next_page).status() == 400
  })
}

const all_verdicts: Str = "honest_correction, improper, inconclusive"
const all_statuses: Str = "off_duty, sleeper, driving, on_duty"

fn expect_misspelled(reply: Reply, values: Str) {
  expect reply.status() == 400 and reply.text_at("error").ends_with(values)
}

test "a misspelled status or verdict is refused, and doesn't read as a clean audit" with scenarios {
  with_server(() => {
    ann = audit_with_findings().ann.client
    for path in ["/findings", "/findings.csv"] {
      for filter in [`verdict = "Improper"`, `size > 0 or not (verdict != "honest")`] {
        expect_misspelled(ann.get(search_path(path, filter)), all_verdicts)
      }
    }

    misspelled = `status in ("sleeper", "drivng")`
    expect_misspelled(ann.get(search_path("/edits", misspelled)), all_statuses)

    for (filter, total) in [
      (`verdict = "improper"`, 2),
      (`verdict starts_with "honest"`, 0),
      (`status contains "sleep"`, 2),
    ] {
      expect ann.get(search_path("/findings", filter)).int_at("total") == total
    }
  })
}

// Returns a filter that has `comparison` somewhere inside it.
fn bury(edit rng: Rng, comparison: Str) -> Text {
  var filter = Text(comparison)
  for _ in 0..rng.below(5) {
    other = pick(edit rng, ["true", "false", "size > 0", `status = "driving"`])
    joined_by = pick(edit rng, ["and", "or"])
    filter = match rng.below(3) {
      0 => "not ({filter})"
      1 => "({filter}) {joined_by} {other}"
      else => "{other} {joined_by} ({filter})"
    }
  }

  filter
}

test "a filter is refused just when it says that a status or a verdict is or isn't some other text" (
  seed: sim.Seed,
) with scenarios {
  with_server(() => {
    var rng = random.new(seed)
    admin = logged_in("admin")
    for (route, field, values) in [
      ("/edits", "status", all_statuses),
      ("/findings", "status", all_statuses),
      ("/findings", "verdict", all_verdicts),
    ] {
      right = pick(edit rng, values.split_text(", ").list())
      wrong = pick(edit rng, [
        "",
        right.upper_ascii(),
        "{right} ",
        right[1..],
        if field == "status" { "improper" } else { "driving" },
      ])

      for (form, needs_a_value) in [
        ("F = V", true),
        ("V = F", true),
        ("F != V", true),
        ("V != `F`", true),
        ("F in (V, '{right}')", true),
        ("F not in ('{right}', V)", true),
        ("F contains V", false),
        ("V starts_with F", false),
        ("F like V", false),
        ("F <= V", false),
        ("V < F", false),
        ("reason = V or F = reason", false),
      ] {
        filter = bury(edit rng, form.replace("F", field))
        path = "{route}{pick(edit rng, ["", ".csv"])}"
        expect admin.get(search_path(path, filter.replace("V", "'{right}'"))).status() == 200
        reply = admin.get(search_path(path, filter.replace("V", "'{wrong}'")))
        if needs_a_value { expect_misspelled(reply, values) } else { expect reply.status() == 200 }
      }
    }
  })
}
