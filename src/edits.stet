// The edits that a carrier made to a day, and the replay of that day.
import error
import format { Flat }
import json { Json }
import sql { Row }
import time { Date }
import uuid { Uuid }
import server/db { Tx }
import server/http { Created }
import server/row
import server/verbs { Verbs }
import ./access { Supervisor, Viewer }
import ./carriers { Driver }
import ./comparison { Comparison }
import ./days
import ./fields { Added, Name, Prose }
import ./timeline { Minute, Segment, Status }

pub fn add_routes(edit router: http.Router<Text>) {
  router.query("GET /drivers/:driver_id/days/:day", open_day)
  router.change("POST /drivers/:driver_id/days/:day/edits", add_edit)
}

// A day's edits are read and sent all together.
const max_edits_per_day = 1000

data Edit is Json, Row {
  id: Uuid,
  editor: Text,
  edited_at: Moment,
  reason: Text,
  start: Minute,
  end: Minute,
  status: Status,
  size: Minute,
} where start < end

fn Edit.segment(self) -> Segment { Segment { start: @start, end: @end, status: @status } }

// Returns a day's edits in the order that they were made. Ties go by the order of loading.
fn history(edit tx: Tx, edits: sql.Rows<access.Edits>, day_id: Uuid) -> List<Edit> {
  tx.all<Edit>("select * from {edits} where day_id = {day_id} order by edited_at, load_order")
}

data OpenedDay is Json {
  driver: Driver,
  day: Date,
  edits: List<Edit>,
  comparison: Flat<Comparison>,
}

fn open_day(viewer: Viewer, edit tx: Tx, driver_id: Uuid, day: Date) -> OpenedDay {
  log = days.find(edit tx, access.days(viewer), driver_id, day)
  driver = row.required(tx.find<Driver>(access.drivers(viewer), driver_id))
  edits = history(edit tx, access.edits(viewer), log.id)
  original = log.timeline()
  edited = original.replay(edits.map(each => each.segment()))
  OpenedDay { driver, day, edits, comparison: Flat(comparison.compare(original, edited)) }
}

data NewEdit is Json, Row {
  editor: Name,
  edited_at: Moment,
  reason: Prose,
  start: Minute,
  end: Minute,
  status: Status,
} where start < end, "must end after it starts"

fn add_edit(
  supervisor: Supervisor,
  edit tx: Tx,
  driver_id: Uuid,
  day: Date,
  new: NewEdit,
) -> Created<Added> {
  log = days.find(edit tx, access.all_days(supervisor).read_only(), driver_id, day)
  edits = access.all_edits(supervisor)
  loaded = row.required(tx.one<Int>("select count(*) from {edits} where day_id = {log.id}"))
  if loaded >= max_edits_per_day {
    fail error.conflict("a day can have {max_edits_per_day} edits at most", code: "too_many_edits")
  }

  added = row.required(tx.execute_one<Added>("""
    insert into {edits} (day_id, load_order, editor, edited_at, reason, start, "end", status, size)
    values ({log.id}, {loaded}, {new.editor}, {new.edited_at}, {new.reason}, {new.start}, {new.end}, {new.status}, 0)
    returning id
    """))
  update_sizes(edit tx, supervisor, log)
  Created(added)
}

// Sizes are stored so that searches can use them. An edit that's loaded late changes what the
// later ones replaced, so this measures them all.
fn update_sizes(edit tx: Tx, supervisor: Supervisor, log: days.Log) {
  rows = access.all_edits(supervisor)
  edits = history(edit tx, rows.read_only(), log.id)
  for i, size in log.timeline().edit_sizes(edits.map(each => each.segment())) {
    if size != edits[i].size {
      tx.must_change("update {rows} set size = {size} where id = {edits[i].id}")
    }
  }
}
