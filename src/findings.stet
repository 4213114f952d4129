// What auditors find about particular edits. A finding is never changed, so an auditor who thinks
// again records another.
import error
import json { Json }
import uuid { Uuid }
import server/db { Tx }
import server/http { Created }
import server/row
import server/verbs { Verbs }
import ./access { Auditor }
import ./fields { Added, Prose, Verdict }

pub fn add_routes(edit router: http.Router<Text>) {
  router.change("POST /edits/:id/findings", record)
}

data NewFinding is Json { verdict: Verdict, note: Prose }

fn record(auditor: Auditor, edit tx: Tx, id: Uuid, new: NewFinding) -> Created<Added> {
  edit_id =
    error.found(tx.one<Uuid>("select id from {access.edits(auditor.viewer)} where id = {id}"))
  Created(row.required(tx.execute_one<Added>("""
    insert into {access.own_findings(auditor)} (edit_id, auditor_id, verdict, note)
    values ({edit_id}, {auditor.viewer.caller.id}, {new.verdict}, {new.note})
    returning id
    """)))
}
