import server/scenarios { TestClient, anonymous }
import ./accounts { joined, logged_in }
import ./assignments { send_assignment }
import ./main { added, with_server }

fn named(name: Str) -> Text { json.object().put("name", name).finish() }

pub fn new_carrier(supervisor: TestClient, name: Str) -> Text {
  added(supervisor.post("/carriers", named(name)))
}

pub fn new_driver(supervisor: TestClient, carrier_id: Str, name: Str) -> Text {
  added(supervisor.post("/carriers/{carrier_id}/drivers", named(name)))
}

test "only a supervisor adds a carrier, and it needs a name of its own" with scenarios {
  with_server(() => {
    admin = logged_in("admin")
    expect anonymous().post("/carriers", named("Acme")).status() == 401
    expect joined(admin, "ann").client.post("/carriers", named("Acme")).status() == 403
    _ = added(admin.post("/carriers", named("Acme")))
    expect admin.post("/carriers", named("Acme")).status() == 409
    expect admin.post("/carriers", named(" ")).status() == 400
  })
}

test "an auditor sees only the drivers of their carriers" with scenarios {
  with_server(() => {
    admin = logged_in("admin")
    (ann, acme, bolt) =
      (joined(admin, "ann"), new_carrier(admin, "Acme"), new_carrier(admin, "Bolt"))
    (dana, _) = (new_driver(admin, acme, "Dana"), new_driver(admin, bolt, "Eli"))
    _ = added(send_assignment(admin, ann.id, acme))
    expect admin.get("/drivers").int_at("items.size") == 2
    expect admin.get("/drivers?carrier_id={bolt}").text_at("items.0.name") == "Eli"

    seen = ann.client.get("/drivers")
    expect seen.int_at("items.size") == 1 and seen.text_at("items.0.id") == dana
    expect ann.client.get("/drivers?carrier_id={bolt}").int_at("items.size") == 0
    expect ann.client.post("/carriers/{acme}/drivers", named("Flo")).status() == 403
    expect admin.post("/carriers/{uuid.nil}/drivers", named("Flo")).status() == 404
  })
}
