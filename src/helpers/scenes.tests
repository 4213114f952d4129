// Scenes run the real server beside its own database, on a simulated network and clock.
import sql
import server/db { Schema }
import server/test_db
import ../database
import ../main

const first_admin: [Str] = ["ADMIN_NAME=admin", "ADMIN_PASSWORD=a password for admin"]

pub fn with_server(scene: fn()) {
  test_db.run(main.main, database.Migrations.steps, settings: first_admin, scene)
}

// Earlier builds, each with how many of the migration steps it had.
pub table OldBuild         | steps: Size {
  before_database_rules    | 13  // up to create_open_invitation
  before_refusing_twins    | 21  // up to finding_is_kept
  before_changes_in_hours  | 22  // up to refuse_twin_carriers
  before_refusing_copies   | 24  // up to create_unmeasured_day
  before_ordering_by_bytes | 24  // the same, since refusing copies took no step
}

// Starts the server on a database that the old build made, and that `inserts` have filled.
pub fn with_upgraded_server(build: OldBuild, inserts: [Sql], scene: fn()) {
  old_steps = database.Migrations.steps[..build.steps]
  test_db.run(main.main, old_steps, settings: first_admin, inserts: inserts, scene)
}

// Changes the scene's database behind the server's back.
pub fn by_hand(statement: Sql) {
  with db.Pool = db.new_pool(), db.Db = test_db.of_scene() {
    _ = db.execute(db.unchecked(statement))
  }
}
