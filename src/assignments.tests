import server/scenarios { Reply, TestClient }
import ./accounts { joined, logged_in }
import ./carriers { new_carrier }
import ./main { added, with_server }

pub fn send_assignment(
  by: TestClient,
  auditor_id: Str,
  carrier_id: Str,
  first_day: Str = "2027-01-10",
  last_day: Str = "2027-01-20",
) -> Reply {
  body = json.object()
    .put("auditor_id", auditor_id)
    .put("carrier_id", carrier_id)
    .put("first_day", first_day)
    .put("last_day", last_day)
  by.post("/assignments", body.finish())
}

test "an auditor sees a carrier only while they're assigned to it" with scenarios {
  with_server(() => {
    admin = logged_in("admin")
    (ann, bo) = (joined(admin, "ann"), joined(admin, "bo"))
    (acme, _) = (new_carrier(admin, "Acme"), new_carrier(admin, "Bolt"))
    id = added(send_assignment(admin, ann.id, acme))
    expect admin.get("/carriers").int_at("items.size") == 2
    expect ann.client.get("/carriers").json_at("items")
      == `[{"id":"ID","name":"Acme"}]`.replace("ID", acme)
    expect ann.client.get("/assignments").text_at("items.0.id") == id
    expect bo.client.get("/carriers").int_at("items.size") == 0
    expect bo.client.get("/assignments").int_at("items.size") == 0

    expect ann.client.delete("/assignments/{id}").status() == 403
    expect admin.delete("/assignments/{id}").status() == 204
    expect admin.delete("/assignments/{id}").status() == 404
    expect ann.client.get("/carriers").int_at("items.size") == 0
  })
}

test "an assignment needs a supervisor, an auditor, a carrier and a period" with scenarios {
  with_server(() => {
    admin = logged_in("admin")
    (ann, sue, acme) =
      (joined(admin, "ann"), joined(admin, "sue", "supervisor"), new_carrier(admin, "Acme"))
    expect send_assignment(ann.client, ann.id, acme).status() == 403
    expect send_assignment(admin, "nobody", acme).status() == 404
    expect send_assignment(admin, sue.id, acme).status() == 400
    expect send_assignment(admin, ann.id, "{uuid.nil}").status() == 404
    expect send_assignment(admin, ann.id, acme, "2027-01-02", "2027-01-01").status() == 400
    expect send_assignment(sue.client, ann.id, acme, "2027-01-01", "2027-01-01").status() == 201
    expect send_assignment(admin, ann.id, acme, "2027-01-01", "2027-01-01").status() == 409
    expect send_assignment(admin, ann.id, acme, "0001-01-01", "9999-12-31").status() == 201
    expect send_assignment(admin, ann.id, acme, "0000-01-01", "9999-12-31").status() == 400
  })
}
