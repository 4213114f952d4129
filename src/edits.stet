// Loading the edits that a carrier made to a day.
import error
import json { Json }
import sql
import time { Date }
import uuid { Uuid }
import server/db { Tx }
import server/http { Created }
import server/row
import server/verbs { Verbs }
import ./access { Measurer, Supervisor }
import ./days { Log }
import ./fields { Added, Name, Prose }
import ./measures { update_measures }
import ./timeline { Minute, Status }

pub fn add_routes(edit router: http.Router<Text>) {
  router.change("POST /drivers/:driver_id/days/:day/edits", add_edit)
}

// A day's edits are read and sent all together.
const max_edits_per_day = 1000

const earliest: Moment = Date { year: 1, month: 1, day: 1 }.start_of_day()
const too_late: Moment = Date { year: 9999, month: 12, day: 31 }.start_of_day() + 24h

// Only a new edit has to fit this. One that's already saved may have any time.
type EditTime = Moment where earliest <= it < too_late, "must be in the years 0001 to 9999, in UTC"

data NewEdit is Json {
  editor: Name,
  edited_at: EditTime,
  reason: Prose,
  start: Minute,
  end: Minute,
  status: Status,
} where start < end, "must end after it starts"

fn add_edit(
  supervisor: Supervisor,
  edit tx: Tx,
  driver_id: Uuid,
  day: Date,
  new: NewEdit,
) -> Created<Added> {
  claim if succeeds {
    after insert_edit(log: changed) returned _ { update_measures(log: changed) returned _ }
  }

  log = days.find(edit tx, access.writable_days(supervisor).read_only(), driver_id, day)
  loaded = count_loaded(edit tx, supervisor, log, new)

  // Copies are refused first, so that a load that's run again gets the same answer on a full day.
  refuse_copy(loaded)
  refuse_full_day(loaded)

  added = insert_edit(edit tx, supervisor, log, new, loaded.next_load_order())
  update_measures(edit tx, Measurer.of(supervisor), log)
  Created(added)
}

// How many edits a day has, and how many of them are the same as a new one.
data Loaded is sql.Row { edits: Int, copies: Int }

fn count_loaded(edit tx: Tx, supervisor: Supervisor, log: Log, new: NewEdit) -> Loaded {
  row.required(tx.one<Loaded>("""
    select count(*) as edits,
      count(*) filter (
        where edited_at = {new.edited_at}
          and start = {new.start} and "end" = {new.end} and status = {new.status}
          and editor collate "C" = {new.editor} and reason collate "C" = {new.reason}) as copies
    from {access.edits_to_count(supervisor)} where day_id = {log.id}
    """))
}

fn refuse_copy(loaded: Loaded) {
  if loaded.copies > 0 {
    fail error.conflict("that edit has already been loaded", code: "already_loaded")
  }
}

fn refuse_full_day(loaded: Loaded) {
  if loaded.edits >= max_edits_per_day {
    fail error.conflict("a day can have {max_edits_per_day} edits at most", code: "too_many_edits")
  }
}

// A day's edits are numbered from 0, and none is ever deleted, so their count is the next number.
fn Loaded.next_load_order(self) -> Int { @edits }

// The size and the changes in hours depend on the day's other edits, and can't be null. So they're
// saved as zeros, which update_measures has to replace in the same transaction.
fn insert_edit(
  edit tx: Tx,
  supervisor: Supervisor,
  log: Log,
  new: NewEdit,
  load_order: Int,
) -> Added {
  edits = access.writable_edits(supervisor)
  row.required(tx.execute_one<Added>("""
    insert into {edits} (day_id, load_order, editor, edited_at, reason, start, "end", status,
      size, driving_change, on_duty_change, eleven_hour_change, fourteen_hour_change,
      rest_break_change, breach_change)
    values ({log.id}, {load_order}, {new.editor}, {new.edited_at}, {new.reason},
      {new.start}, {new.end}, {new.status},
      0, 0, 0, 0, 0, 0, 0)
    returning id
    """))
}
