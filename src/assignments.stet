// Supervisors assign auditors to carriers, for an audit period.
import error
import json { Json }
import sql { Row }
import time { Date }
import uuid { Uuid }
import server/db { Page, Tx }
import server/http { Created, Request }
import server/members_sql
import server/verbs { Verbs }
import ./access { Role, Supervisor, Viewer }
import ./carriers { Carrier }
import ./fields { Added, Paging }
import ./parameters

pub fn add_routes(edit router: http.Router<Text>) {
  router.read("GET /assignments", list_assignments)
  router.change_after("POST /assignments", check_auditor, assign)
  router.change("DELETE /assignments/:id", withdraw)
}

data Assignment is Json, Row {
  id: Uuid,
  auditor_id: Text,
  carrier_id: Uuid,
  first_day: Date,
  last_day: Date,
}

fn list_assignments(viewer: Viewer, request: Request, paging: Paging) -> Page<Assignment> {
  parameters.allow_only(request, ["limit", "after"])
  db.page<Assignment>(access.assignments(viewer), "first_day, last_day, id", paging.page())
}

data NewAssignment is Json { auditor_id: Text, carrier_id: Uuid, first_day: Date, last_day: Date }
  where first_day <= last_day, "last_day can't be before first_day"

// The library can't read an account in a transaction, so this runs just before it. If their role
// changes in between, the database refuses the assignment.
fn check_auditor(_: Supervisor, take _key: http.CallKey, new: NewAssignment) -> NewAssignment {
  auditor = members_sql.get(new.auditor_id) else fail error.not_found("there's no such auditor")
  error.check(auditor.role == Int(Role.auditor), "only an auditor can be assigned")
  new
}

fn assign(supervisor: Supervisor, edit tx: Tx, new: NewAssignment) -> Created<Added> {
  carrier = tx.find<Carrier>(access.writable_carriers(supervisor), new.carrier_id)
    else fail error.not_found("there's no such carrier")

  // A second copy would keep the auditor's access after the first was withdrawn.
  added = tx.execute_one<Added>("""
    insert into {access.writable_assignments(supervisor)} (auditor_id, carrier_id, first_day, last_day)
    values ({new.auditor_id}, {carrier.id}, {new.first_day}, {new.last_day})
    on conflict (auditor_id, carrier_id, first_day, last_day) do nothing returning id
    """)
  Created(
    added else fail error.conflict("they already have that assignment", code: "already_assigned")
  )
}

fn withdraw(supervisor: Supervisor, edit tx: Tx, id: Uuid) {
  tx.must_change("delete from {access.writable_assignments(supervisor)} where id = {id}")
}
