// Opening a day or one edit, to replay the original beside the edited version.
import error
import format { Flat }
import json { Json }
import time { Date }
import uuid { Uuid }
import server/db { Tx }
import server/http
import server/row
import server/verbs { Verbs }
import ./access { Viewer }
import ./carriers { Driver }
import ./comparison { Change, Comparison }
import ./days { Log, read_history }
import ./history { Edit, History }
import ./overnight

pub fn add_routes(edit router: http.Router<Text>) {
  router.query("GET /drivers/:driver_id/days/:day", open_day)
  router.query("GET /edits/:id", open_edit)
}

data Replay is Json { driver: Driver, day: Date, edits: List<Edit>, comparison: Flat<Comparison> }

// The replay has the edits in `from..until`, with the day before them beside the day after them.
spec fn shows(replay: Replay, history: History, from: Size, until: Size) -> Bool {
  from <= until <= history.edits.size
    and replay.edits == history.edits[from..until]
    and replay.comparison.value
      == comparison.compare(history.day_after(from), history.day_after(until))
}

fn replay(
  edit tx: Tx,
  viewer: Viewer,
  log: Log,
  history: History,
  from: Size,
  until: Size,
) -> Replay {
  require from <= until <= history.edits.size
  claim if succeeds { shows(result, history, from, until) }

  driver = row.required(tx.find<Driver>(access.drivers(viewer), log.driver_id))
  compared = comparison.compare(history.day_after(from), history.day_after(until))
  Replay { driver, day: log.day, edits: history.edits[from..until], comparison: Flat(compared) }
}

data DayBefore { day: Date, history: History }

// A day that the viewer may not open is treated as one with no log. Its breaches would otherwise
// tell them that it exists, and what's in it.
fn read_day_before(edit tx: Tx, viewer: Viewer, log: Log) -> DayBefore? {
  claim if succeeds {
    last days.find_before(log: log) returned found and match found {
      none => result is none
      some(earlier) => result is some(before)
        and before.day == earlier.day
        and last read_history(log: earlier) returned saved
        and before.history == saved
    }
  }

  earlier = try days.find_before(edit tx, access.days(viewer), log)
  DayBefore { day: earlier.day, history: read_history(edit tx, access.edits(viewer), earlier) }
}

data DayReplay {
  driver: Driver,
  day: Date,
  carried_from: Date?,
  edits: List<Edit>,
  original: overnight.Version,
  edited: overnight.Version,
  difference: List<Change>,
}

DayReplay is Json { writes_null = true }

// The replay without what's carried in.
spec fn DayReplay.alone(self) -> Replay {
  compared = Comparison {
    original: @original.alone.value,
    edited: @edited.alone.value,
    difference: @difference,
  }

  Replay { driver: @driver, day: @day, edits: @edits, comparison: Flat(compared) }
}

fn open_day(viewer: Viewer, edit tx: Tx, driver_id: Uuid, day: Date) -> DayReplay {
  claim if succeeds {
    last read_history returned saved and shows(result.alone(), saved, 0, saved.edits.size)
  }

  // The original follows the earlier day's original, and the edited day its edited one.
  claim if succeeds {
    last days.find returned opened
      and last read_history(log: opened) returned saved
      and last read_day_before(log: opened) returned earlier
      and result.carried_from == earlier?.day
      and overnight.carries_in(result.original, earlier?.history.original, saved.original)
      and overnight.carries_in(result.edited, earlier?.history.edited(), saved.edited())
  }

  claim if succeeds {
    overnight.hides_nothing(result.original) and overnight.hides_nothing(result.edited)
  }

  log = days.find(edit tx, access.days(viewer), driver_id, day)
  before = read_day_before(edit tx, viewer, log)
  history = read_history(edit tx, access.edits(viewer), log)
  alone = replay(edit tx, viewer, log, history, from: 0, until: history.edits.size)
  prove history.day_after(0) == history.original
  Comparison { original, edited, difference } = take alone.comparison.value
  DayReplay {
    driver: alone.driver,
    day: alone.day,
    carried_from: before?.day,
    edits: take alone.edits,
    original: overnight.carry_in(before?.history.original, history.original, original),
    edited: overnight.carry_in(before?.history.edited(), history.edited(), edited),
    difference,
  }
}

// Replays one edit on the day as the earlier ones left it. That shows what it replaced, even if a
// later edit has undone it.
fn open_edit(viewer: Viewer, edit tx: Tx, id: Uuid) -> Replay {
  claim if succeeds {
    last read_history returned saved
      and any at, each in saved.edits { each.id == id and shows(result, saved, at, at + 1) }
  }

  day_id = error.found(tx.one<Uuid>("select day_id from {access.edits(viewer)} where id = {id}"))
  log = row.required(tx.find<Log>(access.days(viewer), day_id))
  history = read_history(edit tx, access.edits(viewer), log)
  at = history.edits.find_where(each => each.id == id)
    else panic("an edit is in its own day's history")
  replay(edit tx, viewer, log, history, from: at, until: at + 1)
}
