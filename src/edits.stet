// The edits that a carrier made to a day, and the replay of that day.
import error
import format { Flat }
import json { Json }
import sql
import time { Date }
import uuid { Uuid }
import server/db { Tx }
import server/http { Created }
import server/row
import server/verbs { Verbs }
import ./access { Measurer, Supervisor, Viewer }
import ./carriers { Driver }
import ./comparison { Change, Comparison, HoursChange }
import ./days { Log }
import ./fields { Added, Name, Prose }
import ./history { Edit, History }
import ./overnight
import ./timeline { Minute, Status }

pub fn add_routes(edit router: http.Router<Text>) {
  router.query("GET /drivers/:driver_id/days/:day", open_day)
  router.query("GET /edits/:id", open_edit)
  router.change("POST /drivers/:driver_id/days/:day/edits", add_edit)
}

// A day's edits are read and sent all together.
const max_edits_per_day = 1000

fn read_history(edit tx: Tx, edits: sql.Rows<access.Edits>, log: Log) -> History {
  claim if succeeds {
    result.original == log.timeline()
      and last Tx.all<Edit>(_, _) returned rows
      and is_permutation(result.edits, rows)
  }

  History(log.timeline(), tx.all<Edit>("select * from {edits} where day_id = {log.id}"))
}

data Replay is Json { driver: Driver, day: Date, edits: List<Edit>, comparison: Flat<Comparison> }

// The replay has the edits in `from..until`, with the day before them beside the day after them.
spec fn shows(replay: Replay, history: History, from: Size, until: Size) -> Bool {
  from <= until <= history.edits.size
    and replay.edits == history.edits[from..until]
    and replay.comparison.value
      == comparison.compare(history.day_after(from), history.day_after(until))
}

fn replay(
  edit tx: Tx,
  viewer: Viewer,
  log: Log,
  history: History,
  from: Size,
  until: Size,
) -> Replay {
  require from <= until <= history.edits.size
  claim if succeeds { shows(result, history, from, until) }

  driver = row.required(tx.find<Driver>(access.drivers(viewer), log.driver_id))
  compared = comparison.compare(history.day_after(from), history.day_after(until))
  Replay { driver, day: log.day, edits: history.edits[from..until], comparison: Flat(compared) }
}

data DayBefore { day: Date, history: History }

// A day that the viewer may not open is treated as one with no log. Its breaches would otherwise
// tell them that it exists, and what's in it.
fn read_day_before(edit tx: Tx, viewer: Viewer, log: Log) -> DayBefore? {
  claim if succeeds {
    last days.find_before(log: log) returned found and match found {
      none => result is none
      some(earlier) => result is some(before)
        and before.day == earlier.day
        and last read_history(log: earlier) returned saved
        and before.history == saved
    }
  }

  earlier = try days.find_before(edit tx, access.days(viewer), log)
  DayBefore { day: earlier.day, history: read_history(edit tx, access.edits(viewer), earlier) }
}

data DayReplay {
  driver: Driver,
  day: Date,
  carried_from: Date?,
  edits: List<Edit>,
  original: overnight.Version,
  edited: overnight.Version,
  difference: List<Change>,
}

DayReplay is Json { writes_null = true }

// The replay without what's carried in.
spec fn DayReplay.alone(self) -> Replay {
  compared = Comparison {
    original: @original.alone.value,
    edited: @edited.alone.value,
    difference: @difference,
  }

  Replay { driver: @driver, day: @day, edits: @edits, comparison: Flat(compared) }
}

fn open_day(viewer: Viewer, edit tx: Tx, driver_id: Uuid, day: Date) -> DayReplay {
  claim if succeeds {
    last read_history returned saved and shows(result.alone(), saved, 0, saved.edits.size)
  }

  // The original follows the earlier day's original, and the edited day its edited one.
  claim if succeeds {
    last days.find returned opened
      and last read_history(log: opened) returned saved
      and last read_day_before(log: opened) returned earlier
      and result.carried_from == earlier?.day
      and overnight.carries_in(result.original, earlier?.history.original, saved.original)
      and overnight.carries_in(result.edited, earlier?.history.edited(), saved.edited())
  }

  claim if succeeds {
    overnight.hides_nothing(result.original) and overnight.hides_nothing(result.edited)
  }

  log = days.find(edit tx, access.days(viewer), driver_id, day)
  before = read_day_before(edit tx, viewer, log)
  history = read_history(edit tx, access.edits(viewer), log)
  alone = replay(edit tx, viewer, log, history, from: 0, until: history.edits.size)
  prove history.day_after(0) == history.original
  Comparison { original, edited, difference } = take alone.comparison.value
  DayReplay {
    driver: alone.driver,
    day: alone.day,
    carried_from: before?.day,
    edits: take alone.edits,
    original: overnight.carry_in(before?.history.original, history.original, original),
    edited: overnight.carry_in(before?.history.edited(), history.edited(), edited),
    difference,
  }
}

// Replays one edit on the day as the earlier ones left it. That shows what it replaced, even if a
// later edit has undone it.
fn open_edit(viewer: Viewer, edit tx: Tx, id: Uuid) -> Replay {
  claim if succeeds {
    last read_history returned saved
      and any at, each in saved.edits { each.id == id and shows(result, saved, at, at + 1) }
  }

  day_id = error.found(tx.one<Uuid>("select day_id from {access.edits(viewer)} where id = {id}"))
  log = row.required(tx.find<Log>(access.days(viewer), day_id))
  history = read_history(edit tx, access.edits(viewer), log)
  at = history.edits.find_where(each => each.id == id)
    else panic("an edit is in its own day's history")
  replay(edit tx, viewer, log, history, from: at, until: at + 1)
}

const earliest: Moment = Date { year: 1, month: 1, day: 1 }.start_of_day()
const too_late: Moment = Date { year: 9999, month: 12, day: 31 }.start_of_day() + 24h

// Only a new edit has to fit this. One that's already saved may have any time.
type EditTime = Moment where earliest <= it < too_late, "must be in the years 0001 to 9999, in UTC"

data NewEdit is Json {
  editor: Name,
  edited_at: EditTime,
  reason: Prose,
  start: Minute,
  end: Minute,
  status: Status,
} where start < end, "must end after it starts"

fn add_edit(
  supervisor: Supervisor,
  edit tx: Tx,
  driver_id: Uuid,
  day: Date,
  new: NewEdit,
) -> Created<Added> {
  claim if succeeds {
    after insert_edit(log: changed) returned _ { update_measures(log: changed) returned _ }
  }

  log = days.find(edit tx, access.all_days(supervisor).read_only(), driver_id, day)
  added = insert_edit(edit tx, supervisor, log, new)
  update_measures(edit tx, Measurer.of(supervisor), log)
  Created(added)
}

// How many edits a day has, and how many of them are the same as a new one.
data Loaded is sql.Row { edits: Int, copies: Int }

fn insert_edit(edit tx: Tx, supervisor: Supervisor, log: Log, new: NewEdit) -> Added {
  edits = access.edits_to_write(supervisor)
  loaded = row.required(tx.one<Loaded>("""
    select count(*) as edits,
      count(*) filter (
        where edited_at = {new.edited_at}
          and start = {new.start} and "end" = {new.end} and status = {new.status}
          and editor collate "C" = {new.editor} and reason collate "C" = {new.reason}) as copies
    from {edits} where day_id = {log.id}
    """))

  // This comes first, so that a load that's run again gets the same answer on a full day.
  if loaded.copies > 0 {
    fail error.conflict("that edit has already been loaded", code: "already_loaded")
  }

  if loaded.edits >= max_edits_per_day {
    fail error.conflict("a day can have {max_edits_per_day} edits at most", code: "too_many_edits")
  }

  row.required(tx.execute_one<Added>("""
    insert into {edits} (day_id, load_order, editor, edited_at, reason, start, "end", status,
      size, driving_change, on_duty_change, eleven_hour_change, fourteen_hour_change,
      rest_break_change, breach_change)
    values ({log.id}, {loaded.edits}, {new.editor}, {new.edited_at}, {new.reason}, {new.start}, {new.end}, {new.status},
      0, 0, 0, 0, 0, 0, 0)
    returning id
    """))
}

// An edit's size and its changes in hours are stored so that searches can use them. An edit that's
// loaded late changes what the later ones replaced, so this measures them all.
pub fn update_measures(edit tx: Tx, measurer: Measurer, log: Log) {
  // No wrong measure is saved.
  claim before save_measures(_, _, id, size, hours) {
    last read_history(log: log) returned saved and any at, each in saved.edits {
      each.id == id and size == saved.sizes()[at] and hours == saved.hours_changes()[at]
    }
  }

  // And none is left.
  claim if succeeds {
    last read_history(log: log) returned saved and every at, each in saved.edits {
      (each.size == saved.sizes()[at] and each.hours.value == saved.hours_changes()[at])
        or save_measures(
          id: each.id,
          size: saved.sizes()[at],
          hours: saved.hours_changes()[at],
        ) returned _
    }
  }

  history = read_history(edit tx, access.all_edits(measurer), log)
  (sizes, changes) = (history.sizes(), history.hours_changes())
  for at, each in history.edits {
    if each.size != sizes[at] or each.hours.value != changes[at] {
      save_measures(edit tx, measurer, each.id, sizes[at], changes[at])
    }
  }
}

fn save_measures(edit tx: Tx, measurer: Measurer, id: Uuid, size: Minute, hours: HoursChange) {
  tx.must_change("""
    update {access.edits_to_measure(measurer)}
    set size = {size},
      driving_change = {hours.driving_change},
      on_duty_change = {hours.on_duty_change},
      eleven_hour_change = {hours.eleven_hour_change},
      fourteen_hour_change = {hours.fourteen_hour_change},
      rest_break_change = {hours.rest_break_change},
      breach_change = {hours.breach_change}
    where id = {id}
    """)
}
