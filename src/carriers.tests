import server/scenarios { TestClient, anonymous }
import ./accounts { joined, logged_in }
import ./main { added, with_server }

fn named(name: Str) -> Text { json.object().put("name", name).finish() }

pub fn new_carrier(supervisor: TestClient, name: Str) -> Text {
  added(supervisor.post("/carriers", named(name)))
}

test "only a supervisor adds a carrier, and it needs a name of its own" with scenarios {
  with_server(() => {
    admin = logged_in("admin")
    expect anonymous().post("/carriers", named("Acme")).status() == 401
    expect joined(admin, "ann").client.post("/carriers", named("Acme")).status() == 403
    _ = added(admin.post("/carriers", named("Acme")))
    expect admin.post("/carriers", named("Acme")).status() == 409
    expect admin.post("/carriers", named(" ")).status() == 400
  })
}
