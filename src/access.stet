// Who is calling, and which rows they may reach. A statement can only name a table through one of
// these functions, so a handler can't forget the rule.
import json { Json }
import sql
import server/http
import server/tables

// In order of rank, since the library knows a role by its number. An admin is a supervisor who
// comes from the server's settings, and who can disable other supervisors.
pub type Role = auditor | supervisor | admin
pub Role is Json

pub type Supervisor = http.Staff<Text>

pub type Carriers {}
Carriers is tables.Shared { name = "carrier" }

pub fn all_carriers(_: Supervisor) -> sql.Writable<Carriers, sql.Everyone> { Carriers.rows() }
