// These tests find each route by themselves, so they also cover routes that are added later.
import server/access_test { Customer }
import server/scenarios
import server/test_db
import server/two_worlds
import ./accounts { joined, logged_in }
import ./assignments { send_assignment }
import ./carriers { new_carrier, new_driver }
import ./edits { SentEdit, new_day, send_edit }
import ./findings { send_finding }
import ./main { added, with_server }
import ./search { with_search }

// A carrier, with one auditor who stays, one who's withdrawn and one who's disabled.
fn set_up_audit(name: Str) -> Customer {
  admin = logged_in("admin")
  (auditor, withdrawn, disabled) =
    (joined(admin, name), joined(admin, "withdrawn-{name}"), joined(admin, "disabled-{name}"))
  carrier = new_carrier(admin, "{name} freight")
  for person in [auditor, disabled] { _ = added(send_assignment(admin, person.id, carrier)) }
  assignment = added(send_assignment(admin, withdrawn.id, carrier))

  day = new_day(admin, new_driver(admin, carrier, "driver for {name}"), "2027-01-15")
  edit_id =
    added(send_edit(admin, day, SentEdit { editor: "office of {name}", reason: "{name} forgot" }))
  finding = added(send_finding(auditor.client, edit_id, note: "{name} has a receipt"))
  _ = auditor.client.get(day)
  for path in ["/edits", "/edits.csv", "/findings", "/findings.csv"] {
    _ = auditor.client.get(with_search(path, "size > 0", "-size"))
  }

  Customer {
    people: [copy auditor.client],
    staff: [copy admin],
    staff_only: [
      "/accounts/*",
      "POST /carriers/*",
      "POST /drivers/*",
      "POST DELETE /assignments/*",
    ],
    never_changes: [
      ([copy auditor.client], "select * from assignment"),
      ([copy auditor.client, copy admin], "select * from finding where id::text = {finding}"),
      (
        [copy auditor.client, copy admin],
        """
          select carrier.*, driver.*, duty_day.*, to_jsonb(edit) - 'size'
          from edit join duty_day on duty_day.id = edit.day_id
          join driver on driver.id = duty_day.driver_id join carrier on carrier.id = driver.carrier_id
          where edit.id::text = {edit_id}
          """,
      ),
    ],
    leavers: [
      (withdrawn.client, admin.new_request("DELETE", "/assignments/{assignment}", "")),
      (disabled.client, admin.new_request("POST", "/accounts/{disabled.id}/disable", "")),
    ],
  }
}

test "each route keeps the audits of two carriers apart" with scenarios {
  set_time_limit(5m)

  // An invitation is handed over outside the server, so it works for whoever holds its code.
  access_test.run(
    with_server,
    set_up_audit,
    [:shared_input("POST /join", "code")],
    read_rows: test_db.rows,
  )
}

test "an auditor can't tell that there are drivers, days, edits or findings outside their assignment"
    with scenarios {
  set_time_limit(5m)
  two_worlds.run(with_server, worlds => {
    admin = logged_in("admin")
    (ann, bo, acme) = (joined(admin, "ann"), joined(admin, "bo"), new_carrier(admin, "Acme"))
    dana = new_driver(admin, acme, "Dana")
    _ = added(send_assignment(admin, ann.id, acme, "2027-01-10", "2027-01-20"))
    for day in ["2027-01-10", "2027-01-20"] {
      _ = added(send_finding(ann.client, added(send_edit(admin, new_day(admin, dana, day)))))
    }

    _ = worlds.secretly(owner: admin, outsiders: [ann.client], () => {
      bolt = new_carrier(admin, "Bolt")
      for carrier in [acme, bolt] {
        _ = added(send_assignment(admin, bo.id, carrier, "2027-01-01", "2027-01-31"))
      }

      for day in [
        new_day(admin, dana, "2027-01-09"),
        new_day(admin, dana, "2027-01-21"),
        new_day(admin, new_driver(admin, bolt, "Eli"), "2027-01-15"),
      ] {
        _ = added(send_finding(bo.client, added(send_edit(admin, day))))
      }

      admin.get("/findings")
    })

    worlds.also_get([
      "/edits?limit=1",
      "/edits?limit=2",
      "/findings?limit=2",
      "/drivers?limit=1",
      "/drivers/{dana}/days?limit=2",
      "/drivers/{dana}/days/2027-01-09",
      "/drivers/{dana}/days/2027-01-21",
      with_search("/edits", "findings > 0"),
      with_search("/edits", "day > 2027-01-10", "-findings"),
      with_search("/findings", `auditor = "bo"`),
    ])
  })
}
