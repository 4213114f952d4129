// These tests run the real server beside an empty database, on a simulated network and clock.
import json
import keys { FakeKeys }
import server/db { Schema }
import server/scenarios { Reply, TestClient, anonymous, as_user }
import server/test_db

with scenarios

// The test database accepts any client, so its password is empty.
with Keys, KeyChecks = FakeKeys.with_keys([("DATABASE_URL", "".bytes)])

fn with_server(scene: fn()) {
  first_admin = ["ADMIN_NAME=admin", "ADMIN_PASSWORD=a password for admin"]
  test_db.run(main, database.Migrations.steps, settings: first_admin, scene)
}

fn log_in(name: Str) -> TestClient {
  body = json.object().put("name", name).put("password", "a password for {name}").finish()
  as_user(name).with_login(anonymous().post("/login", body))
}

fn named(name: Str) -> Text { json.object().put("name", name).finish() }

// Returns the id of the row that a request added.
fn added(reply: Reply) -> Text {
  expect reply.status() == 201
  reply.text_at("id")
}

// ## Carriers and drivers

test "a carrier needs a name of its own" {
  with_server(() => {
    admin = log_in("admin")
    expect anonymous().post("/carriers", named("Acme")).status() == 401
    _ = added(admin.post("/carriers", named("Acme")))
    expect admin.post("/carriers", named("Acme")).status() == 409
    expect admin.post("/carriers", named(" ")).status() == 400
  })
}
