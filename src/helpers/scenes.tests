// Scenes run the real server beside its own database, on a simulated network and clock.
import sql
import server/db { Schema }
import server/test_db
import ../database
import ../main

pub const first_admin: [Str] = ["ADMIN_NAME=admin", "ADMIN_PASSWORD=a password for admin"]

pub fn with_server(scene: fn()) {
  test_db.run(main.main, database.Migrations.steps, settings: first_admin, scene)
}

// Changes the scene's database behind the server's back.
pub fn by_hand(statement: Sql) {
  with db.Pool = db.new_pool(), db.Db = test_db.of_scene() {
    _ = db.execute(db.unchecked(statement))
  }
}
