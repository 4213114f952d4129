// Scenes run the real server beside an empty database, on a simulated network and clock.
import server/db { Schema }
import server/scenarios { Reply }
import server/test_db

pub const first_admin: [Str] = ["ADMIN_NAME=admin", "ADMIN_PASSWORD=a password for admin"]

pub fn with_server(scene: fn()) {
  test_db.run(main, database.Migrations.steps, settings: first_admin, scene)
}

// Returns the id of the row that a request added.
pub fn added(reply: Reply) -> Text {
  expect reply.status() == 201
  reply.text_at("id")
}
