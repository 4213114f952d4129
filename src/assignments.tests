import tasks
import server/scenarios
import ./helpers/replies { added }
import ./helpers/requests {
  accept, joined, logged_in, new_carrier, send_assignment, send_invitation,
}
import ./helpers/scenes { with_server, with_upgraded_server }

test "an auditor sees a carrier only while they're assigned to it" with scenarios {
  with_server(() => {
    admin = logged_in("admin")
    (ann, bo) = (joined(admin, "ann"), joined(admin, "bo"))
    (acme, _) = (new_carrier(admin, "Acme"), new_carrier(admin, "Bolt"))
    id = added(send_assignment(admin, ann.id, acme))
    expect admin.get("/carriers").int_at("items.size") == 2
    expect ann.client.get("/carriers").json_at("items")
      == `[{"id":"ID","name":"Acme"}]`.replace("ID", acme)
    expect ann.client.get("/assignments").text_at("items.0.id") == id
    expect bo.client.get("/carriers").int_at("items.size") == 0
    expect bo.client.get("/assignments").int_at("items.size") == 0

    expect ann.client.delete("/assignments/{id}").status() == 403
    expect admin.delete("/assignments/{id}").status() == 204
    expect admin.delete("/assignments/{id}").status() == 404
    expect ann.client.get("/carriers").int_at("items.size") == 0
  })
}

test "an assignment needs a supervisor, an auditor, a carrier and a period" with scenarios {
  with_server(() => {
    admin = logged_in("admin")
    (ann, sue, acme) =
      (joined(admin, "ann"), joined(admin, "sue", "supervisor"), new_carrier(admin, "Acme"))
    expect send_assignment(ann.client, ann.id, acme).status() == 403
    expect send_assignment(admin, "nobody", acme).status() == 404
    expect send_assignment(admin, sue.id, acme).status() == 400
    expect send_assignment(admin, ann.id, "{uuid.nil}").status() == 404
    expect send_assignment(admin, ann.id, acme, "2027-01-02", "2027-01-01").status() == 400
    expect send_assignment(sue.client, ann.id, acme, "2027-01-01", "2027-01-01").status() == 201
    expect send_assignment(admin, ann.id, acme, "2027-01-01", "2027-01-01").status() == 409
    expect send_assignment(admin, ann.id, acme, "0001-01-01", "9999-12-31").status() == 201
    expect send_assignment(admin, ann.id, acme, "0000-01-01", "9999-12-31").status() == 400
  })
}

test "someone who's assigned can't be invited again as a supervisor until they're withdrawn"
    with scenarios {
  with_server(() => {
    admin = logged_in("admin")
    (acme, first) = (new_carrier(admin, "Acme"), send_invitation(admin, "ann", "auditor"))
    _ = added(send_assignment(admin, added(first), acme))
    expect send_invitation(admin, "ann", "supervisor").status() == 409

    // The refusal changed nothing, so her first code still makes her an auditor.
    expect accept(first).status() == 204
    expect logged_in("ann").get("/accounts").status() == 403

    assignment = added(send_assignment(admin, added(send_invitation(admin, "bo", "auditor")), acme))
    expect send_invitation(admin, "bo", "auditor").status() == 201
    expect admin.delete("/assignments/{assignment}").status() == 204
    expect send_invitation(admin, "bo", "supervisor").status() == 201
  })
}

test "when an assignment races with an invitation as a supervisor, just one of them is saved"
    with scenarios {
  with_server(() => {
    admin = logged_in("admin")
    (acme, ann) = (new_carrier(admin, "Acme"), added(send_invitation(admin, "ann", "auditor")))
    statuses = simulate(only: [], () => tasks.map_index(2, i => match i {
      0 => send_assignment(admin, ann, acme).status()
      else => send_invitation(admin, "ann", "supervisor").status()
    }))

    assigned = admin.get("/assignments").int_at("items.size")
    match admin.get("/accounts").text_at("items.1.role") {
      "auditor" => expect statuses == [201, 409] and assigned == 1

      // It's 400 if she was a supervisor when the request began, and 409 if she became one since.
      else => expect statuses is [400 | 409, 201] and assigned == 0
    }
  })
}

test "an upgrade withdraws the assignments that supervisors were left with, and no others"
    with scenarios {
  inserts: [Sql] = [
    """
      insert into st_member (id, name, login_name, role, stamp)
      values ('ann', 'ann', 'ann', 0, ''), ('sue', 'sue', 'sue', 1, '')
      """,
    "insert into carrier (name) values ('Acme')",
    """
      insert into assignment (auditor_id, carrier_id, first_day, last_day)
      select st_member.id, carrier.id, '2027-01-10', '2027-01-20' from st_member, carrier
      """,
  ]
  with_upgraded_server(:before_database_rules, inserts, () => {
    listed = logged_in("admin").get("/assignments")
    expect listed.int_at("items.size") == 1 and listed.text_at("items.0.auditor_id") == "ann"
  })
}
