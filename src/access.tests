// These tests find each route by themselves, so they also cover routes that are added later.
import server/access_test { Customer }
import server/request_search
import server/scenarios
import server/test_db
import server/two_worlds
import ./helpers/replies { added }
import ./helpers/requests {
  SentEdit, joined, logged_in, new_carrier, new_day, new_driver, search_path, send_assignment,
  send_edit, send_finding,
}
import ./helpers/scenes { with_server }

// A carrier, with one auditor who stays, one who's withdrawn and one who's disabled.
fn set_up_audit(name: Str) -> Customer {
  admin = logged_in("admin")
  (auditor, withdrawn, disabled) =
    (joined(admin, name), joined(admin, "withdrawn-{name}"), joined(admin, "disabled-{name}"))
  carrier = new_carrier(admin, "{name} freight")
  for person in [auditor, disabled] { _ = added(send_assignment(admin, person.id, carrier)) }
  assignment = added(send_assignment(admin, withdrawn.id, carrier))

  day = new_day(admin, new_driver(admin, carrier, "driver for {name}"), "2027-01-15")
  edit_id =
    added(send_edit(admin, day, SentEdit { editor: "office of {name}", reason: "{name} forgot" }))
  finding = added(send_finding(auditor.client, edit_id, note: "{name} has a receipt"))
  _ = auditor.client.get(day)
  for path in ["/edits", "/edits.csv", "/findings", "/findings.csv"] {
    _ = auditor.client.get(search_path(path, "size > 0", "-size"))
  }

  Customer {
    people: [copy auditor.client],
    staff: [copy admin],
    staff_only: [
      "/accounts/*",
      "POST /carriers/*",
      "POST /drivers/*",
      "POST DELETE /assignments/*",
    ],
    never_changes: [
      ([copy auditor.client], "select * from assignment"),
      ([copy auditor.client, copy admin], "select * from finding where id::text = {finding}"),
      (
        [copy auditor.client, copy admin],
        """
          select carrier.*, driver.*, duty_day.*, to_jsonb(edit) - 'size'
          from edit join duty_day on duty_day.id = edit.day_id
          join driver on driver.id = duty_day.driver_id join carrier on carrier.id = driver.carrier_id
          where edit.id::text = {edit_id}
          """,
      ),
    ],
    leavers: [
      (withdrawn.client, admin.new_request("DELETE", "/assignments/{assignment}", "")),
      (disabled.client, admin.new_request("POST", "/accounts/{disabled.id}/disable", "")),
    ],
  }
}

test "each route keeps the audits of two carriers apart" with scenarios {
  set_time_limit(5m)

  // An invitation is handed over outside the server, so it works for whoever holds its code.
  access_test.run(
    with_server,
    set_up_audit,
    [:shared_input("POST /join", "code")],
    read_rows: test_db.rows,
  )
}

type SearchSeed = u8 where it < 8  // Each search takes over ten seconds.

test "no run of requests breaks a rule of the database's, or gets a 500" (seed: SearchSeed)
    with scenarios {
  set_time_limit(5m)
  request_search.run(with_server, seed, name => {
    // Supervisors send most of the writes, so the search has to act as one too.
    audit = set_up_audit(name)
    Customer { people: audit.people + audit.staff }
  }, requests: 200)
}

test "an auditor can't tell that there are drivers, days, edits or findings outside their assignment"
    with scenarios {
  set_time_limit(5m)
  two_worlds.run(with_server, worlds => {
    admin = logged_in("admin")
    (ann, bo, acme) = (joined(admin, "ann"), joined(admin, "bo"), new_carrier(admin, "Acme"))
    dana = new_driver(admin, acme, "Dana")
    _ = added(send_assignment(admin, ann.id, acme, "2027-01-10", "2027-01-20"))
    for day in ["2027-01-10", "2027-01-20"] {
      _ = added(send_finding(ann.client, added(send_edit(admin, new_day(admin, dana, day)))))
    }

    _ = worlds.secretly(owner: admin, outsiders: [ann.client], () => {
      bolt = new_carrier(admin, "Bolt")
      for carrier in [acme, bolt] {
        _ = added(send_assignment(admin, bo.id, carrier, "2027-01-01", "2027-01-31"))
      }

      for day in [
        new_day(admin, dana, "2027-01-09"),
        new_day(admin, dana, "2027-01-21"),
        new_day(admin, new_driver(admin, bolt, "Eli"), "2027-01-15"),
      ] {
        _ = added(send_finding(bo.client, added(send_edit(admin, day))))
      }

      admin.get("/findings")
    })

    worlds.also_get([
      "/edits?limit=1",
      "/edits?limit=2",
      "/findings?limit=2",
      "/drivers?limit=1",
      "/drivers/{dana}/days?limit=2",
      "/drivers/{dana}/days/2027-01-09",
      "/drivers/{dana}/days/2027-01-10",
      "/drivers/{dana}/days/2027-01-21",
      search_path("/edits", "findings > 0"),
      search_path("/edits", "day > 2027-01-10", "-findings"),
      search_path("/findings", `auditor = "bo"`),
      search_path("/edits", "breach_change < 0", "breach_change"),

      // These are refused.
      "/drivers/{dana}/days?day=2027-01-09",
      "/findings.csv?carrier=Bolt",
      search_path("/findings", `carrier = "Bolt" and verdict = "Improper"`),
      search_path("/edits.csv", `status = "drivng"`),
    ])
  })
}

// Her periods at Acme have a gap, which is covered by her period at Bolt, by one that's been
// withdrawn and by Bo's. Bolt's hidden day is in one of her periods at Acme.
test "an auditor with several assignments can't tell what lies between them" with scenarios {
  set_time_limit(5m)
  two_worlds.run(with_server, worlds => {
    admin = logged_in("admin")
    (ann, bo) = (joined(admin, "ann"), joined(admin, "bo"))
    (acme, bolt) = (new_carrier(admin, "Acme"), new_carrier(admin, "Bolt"))
    (dana, eli) = (new_driver(admin, acme, "Dana"), new_driver(admin, bolt, "Eli"))
    for (auditor, carrier, first_day, last_day) in [
      (ann.id, acme, "2027-01-10", "2027-01-14"),
      (ann.id, acme, "2027-01-16", "2027-01-20"),
      (ann.id, acme, "2027-01-16", "2027-01-16"),
      (ann.id, bolt, "2027-01-15", "2027-01-15"),
      (bo.id, acme, "2027-01-15", "2027-01-15"),
    ] {
      _ = added(send_assignment(admin, auditor, carrier, first_day, last_day))
    }

    withdrawn = added(send_assignment(admin, ann.id, acme))
    expect admin.delete("/assignments/{withdrawn}").status() == 204
    for day in [new_day(admin, dana, "2027-01-16"), new_day(admin, eli, "2027-01-15")] {
      _ = added(send_finding(ann.client, added(send_edit(admin, day))))
    }

    hidden = worlds.secretly(owner: admin, outsiders: [ann.client], () => {
      _ = added(send_edit(admin, new_day(admin, eli, "2027-01-16")))
      in_gap = send_edit(admin, new_day(admin, dana, "2027-01-15"))
      _ = added(send_finding(bo.client, added(in_gap)))
      in_gap
    })

    expect send_finding(ann.client, added(hidden)).status() == 404
    worlds.also_get([
      "/edits?limit=1",
      "/edits?limit=2",
      "/findings?limit=2",
      "/drivers/{dana}/days?limit=1",
      "/drivers/{dana}/days/2027-01-15",
      "/drivers/{dana}/days/2027-01-16",
      "/drivers/{eli}/days/2027-01-16",
      search_path("/edits", `carrier = "Acme" and day = 2027-01-15`),
      search_path("/edits.csv", "", "carrier,-day"),
      search_path("/findings.csv", `auditor != "ann"`),
    ])
  })
}
