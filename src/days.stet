// The days of a driver's log, each of which is saved as it was before any edit.
import error
import json { Json }
import sql { Row }
import time { Date }
import uuid { Uuid }
import server/db { Page, Tx }
import server/http { Created, Request }
import server/verbs { Verbs }
import ./access { Supervisor, Viewer }
import ./carriers { Driver }
import ./fields { Added, Paging }
import ./history { Edit, History }
import ./parameters
import ./timeline { Segment, Timeline }

pub fn add_routes(edit router: http.Router<Text>) {
  router.query("GET /drivers/:driver_id/days", list_days)
  router.change("POST /drivers/:driver_id/days", add_day)
}

pub type Log {
  pub readonly id: Uuid,
  pub readonly driver_id: Uuid,
  pub readonly day: Date,
  original: json.AsText<List<Segment>>,
}

pub Log is Row

pub fn Log.timeline(self) -> Timeline {
  Timeline.of(@original.value) else panic("a log is only saved if it covers its day")
}

// Fails with 404 unless it's one of `days`.
pub fn find(edit tx: Tx, days: sql.Rows<access.Days>, driver_id: Uuid, day: Date) -> Log {
  error.found(tx.one<Log>("select * from {days} where driver_id = {driver_id} and day = {day}"))
}

// Returns the same driver's log for the calendar day before, if it's one of `days`.
pub fn find_before(edit tx: Tx, days: sql.Rows<access.Days>, log: Log) -> Log? {
  tx.one<Log>(
    "select * from {days} where driver_id = {log.driver_id} and day = {log.day}::date - 1"
  )
}

// Returns the log with those of `edits` that were made to it.
pub fn read_history(edit tx: Tx, edits: sql.Rows<access.Edits>, log: Log) -> History {
  claim if succeeds {
    result.original == log.timeline()
      and last Tx.all<Edit>(_, _) returned rows
      and is_permutation(result.edits, rows)
  }

  History(log.timeline(), tx.all<Edit>("select * from {edits} where day_id = {log.id}"))
}

data ListedDay is Json, Row { id: Uuid, day: Date }

fn list_days(
  viewer: Viewer,
  edit tx: Tx,
  request: Request,
  driver_id: Uuid,
  paging: Paging,
) -> Page<ListedDay> {
  parameters.allow_only(request, ["limit", "after"])
  driver = error.found(tx.find<Driver>(access.drivers(viewer), driver_id))
  tx.page<ListedDay>(access.days(viewer).where("driver_id = {driver.id}"), "day", paging.page())
}

data NewDay is Json { day: Date, segments: List<Segment> }

fn add_day(supervisor: Supervisor, edit tx: Tx, driver_id: Uuid, new: NewDay) -> Created<Added> {
  original = error.check_field(
    "segments",
    Timeline.of(new.segments),
    "must run in order from minute 0 to 1440, with no gap or overlap",
  )
  driver = error.found(tx.find<Driver>(access.writable_drivers(supervisor), driver_id))
  added = tx.execute_one<Added>("""
    insert into {access.writable_days(supervisor)} (carrier_id, driver_id, day, original)
    values ({driver.carrier_id}, {driver.id}, {new.day}, {json.AsText(original.segments())})
    on conflict (driver_id, day) do nothing returning id
    """)
  Created(added else fail error.conflict("that day already has a log", code: "already_logged"))
}
