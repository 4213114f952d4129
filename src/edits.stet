// The edits that a carrier made to a day, and the replay of that day.
import error
import format { Flat }
import json { Json }
import sql { Row }
import time { Date }
import uuid { Uuid }
import server/db { Tx }
import server/http { Created }
import server/row
import server/verbs { Verbs }
import ./access { Supervisor, Viewer }
import ./carriers { Driver }
import ./comparison { Comparison }
import ./days { Log }
import ./fields { Added, Name, Prose }
import ./timeline { Minute, Segment, Status, Timeline }

pub fn add_routes(edit router: http.Router<Text>) {
  router.query("GET /drivers/:driver_id/days/:day", open_day)
  router.query("GET /edits/:id", open_edit)
  router.change("POST /drivers/:driver_id/days/:day/edits", add_edit)
}

// A day's edits are read and sent all together.
const max_edits_per_day = 1000

data Edit is Json, Row {
  id: Uuid,
  editor: Text,
  edited_at: Moment,
  reason: Text,
  start: Minute,
  end: Minute,
  status: Status,
  size: Minute,
} where start < end

fn segments_of(edits: [Edit]) -> List<Segment> {
  edits.map(each => Segment { start: each.start, end: each.end, status: each.status })
}

// Returns a day's edits in the order that they were made. Ties go by the order of loading.
fn history(edit tx: Tx, edits: sql.Rows<access.Edits>, day_id: Uuid) -> List<Edit> {
  tx.all<Edit>("select * from {edits} where day_id = {day_id} order by edited_at, load_order")
}

data Replay is Json { driver: Driver, day: Date, edits: List<Edit>, comparison: Flat<Comparison> }

// Shows `before` beside what these edits make of it.
fn replay(edit tx: Tx, viewer: Viewer, log: Log, before: Timeline, edits: [Edit]) -> Replay {
  driver = row.required(tx.find<Driver>(access.drivers(viewer), log.driver_id))
  compared = comparison.compare(before, before.replay(segments_of(edits)))
  Replay { driver, day: log.day, edits, comparison: Flat(compared) }
}

fn open_day(viewer: Viewer, edit tx: Tx, driver_id: Uuid, day: Date) -> Replay {
  log = days.find(edit tx, access.days(viewer), driver_id, day)
  edits = history(edit tx, access.edits(viewer), log.id)
  replay(edit tx, viewer, log, log.timeline(), edits)
}

// Replays one edit on the day as the earlier ones left it. That shows what it replaced, even if a
// later edit has undone it.
fn open_edit(viewer: Viewer, edit tx: Tx, id: Uuid) -> Replay {
  day_id = error.found(tx.one<Uuid>("select day_id from {access.edits(viewer)} where id = {id}"))
  log = row.required(tx.find<Log>(access.days(viewer), day_id))
  edits = history(edit tx, access.edits(viewer), day_id)
  at = edits.find_where(each => each.id == id) else panic("an edit is in its own day's history")
  replay(edit tx, viewer, log, log.timeline().replay(segments_of(edits[..at])), edits[at..at + 1])
}

data NewEdit is Json, Row {
  editor: Name,
  edited_at: Moment,
  reason: Prose,
  start: Minute,
  end: Minute,
  status: Status,
} where start < end, "must end after it starts"

fn add_edit(
  supervisor: Supervisor,
  edit tx: Tx,
  driver_id: Uuid,
  day: Date,
  new: NewEdit,
) -> Created<Added> {
  log = days.find(edit tx, access.all_days(supervisor).read_only(), driver_id, day)
  edits = access.all_edits(supervisor)
  loaded = row.required(tx.one<Int>("select count(*) from {edits} where day_id = {log.id}"))
  if loaded >= max_edits_per_day {
    fail error.conflict("a day can have {max_edits_per_day} edits at most", code: "too_many_edits")
  }

  added = row.required(tx.execute_one<Added>("""
    insert into {edits} (day_id, load_order, editor, edited_at, reason, start, "end", status, size)
    values ({log.id}, {loaded}, {new.editor}, {new.edited_at}, {new.reason}, {new.start}, {new.end}, {new.status}, 0)
    returning id
    """))
  update_sizes(edit tx, supervisor, log)
  Created(added)
}

// Sizes are stored so that searches can use them. An edit that's loaded late changes what the
// later ones replaced, so this measures them all.
fn update_sizes(edit tx: Tx, supervisor: Supervisor, log: Log) {
  rows = access.all_edits(supervisor)
  edits = history(edit tx, rows.read_only(), log.id)
  for i, size in log.timeline().edit_sizes(segments_of(edits)) {
    if size != edits[i].size {
      tx.must_change("update {rows} set size = {size} where id = {edits[i].id}")
    }
  }
}
