// Opening a day or one edit, to replay the original beside the edited version.
import error
import json { Json }
import time { Date }
import uuid { Uuid }
import server/db { Tx }
import server/http
import server/row
import server/verbs { Verbs }
import ./access { Viewer }
import ./carriers { Driver }
import ./comparison { Change, Comparison, Version }
import ./days { Log, read_history }
import ./history { Edit, History }
import ./overnight { OvernightVersion }

pub fn add_routes(edit router: http.Router<Text>) {
  router.query("GET /drivers/:driver_id/days/:day", open_day)
  router.query("GET /edits/:id", open_edit)
}

// V is an OvernightVersion in the replay of a day, and a Version in that of one edit.
data Replay<V> {
  driver: Driver,
  day: Date,
  carried_from: Date??,  // left out for one edit, and null for a day with nothing carried in
  edits: List<Edit>,
  original: V,
  edited: V,
  difference: List<Change>,
}

Replay<V: Json> is Json

fn read_driver(edit tx: Tx, viewer: Viewer, log: Log) -> Driver {
  row.required(tx.find<Driver>(access.drivers(viewer), log.driver_id))
}

data DayBefore { day: Date, history: History }

// A day that the viewer may not open is treated as one with no log. Its breaches would otherwise
// tell them that it exists, and what's in it.
fn read_day_before(edit tx: Tx, viewer: Viewer, log: Log) -> DayBefore? {
  claim if succeeds {
    last days.find_before(log: log) returned found and match found {
      none => result is none
      some(earlier) => result is some(before)
        and before.day == earlier.day
        and last read_history(log: earlier) returned saved
        and before.history == saved
    }
  }

  earlier = try days.find_before(edit tx, access.days(viewer), log)
  DayBefore { day: earlier.day, history: read_history(edit tx, access.edits(viewer), earlier) }
}

fn open_day(viewer: Viewer, edit tx: Tx, driver_id: Uuid, day: Date) -> Replay<OvernightVersion> {
  // The replay has all of the edits, with the day before them beside the day after them.
  claim if succeeds {
    last read_history returned saved
      and result.edits == saved.edits
      and comparison.compare(saved.original, saved.edited()) == Comparison {
        original: result.original.alone.value,
        edited: result.edited.alone.value,
        difference: result.difference,
      }
  }

  // The original follows the earlier day's original, and the edited day its edited one.
  claim if succeeds {
    last days.find returned opened
      and last read_history(log: opened) returned saved
      and last read_day_before(log: opened) returned earlier
      and result.carried_from == some(earlier?.day)
      and overnight.carries_in(result.original, earlier?.history.original, saved.original)
      and overnight.carries_in(result.edited, earlier?.history.edited(), saved.edited())
  }

  claim if succeeds {
    overnight.hides_nothing(result.original) and overnight.hides_nothing(result.edited)
  }

  log = days.find(edit tx, access.days(viewer), driver_id, day)
  before = read_day_before(edit tx, viewer, log)
  history = read_history(edit tx, access.edits(viewer), log)
  edited_day = history.edited()
  Comparison { original, edited, difference } = comparison.compare(history.original, edited_day)
  Replay {
    driver: read_driver(edit tx, viewer, log),
    day: log.day,
    carried_from: some(before?.day),
    edits: history.edits,
    original: overnight.carry_in(before?.history.original, history.original, original),
    edited: overnight.carry_in(before?.history.edited(), edited_day, edited),
    difference,
  }
}

// Replays one edit on the day as the earlier ones left it. That shows what it replaced, even if a
// later edit has undone it.
fn open_edit(viewer: Viewer, edit tx: Tx, id: Uuid) -> Replay<Version> {
  // The replay has just that edit, with the day before it beside the day after it.
  claim if succeeds {
    last read_history returned saved and any at, each in saved.edits {
      each.id == id
        and result.edits == saved.edits[at..at + 1]
        and comparison.compare(saved.day_after(at), saved.day_after(at + 1)) == Comparison {
          original: result.original,
          edited: result.edited,
          difference: result.difference,
        }
    }
  }

  claim if succeeds { result.carried_from is none }

  day_id = error.found(tx.one<Uuid>("select day_id from {access.edits(viewer)} where id = {id}"))
  log = row.required(tx.find<Log>(access.days(viewer), day_id))
  history = read_history(edit tx, access.edits(viewer), log)
  at = history.edits.find_where(each => each.id == id)
    else panic("an edit is in its own day's history")
  Comparison { original, edited, difference } =
    comparison.compare(history.day_after(at), history.day_after(at + 1))
  Replay {
    driver: read_driver(edit tx, viewer, log),
    day: log.day,
    carried_from: none,
    edits: history.edits[at..at + 1],
    original,
    edited,
    difference,
  }
}
