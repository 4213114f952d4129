// An edit's measures are its size and its changes in hours. They're stored so that searches can use
// them.
import uuid { Uuid }
import server/db { Tx }
import ./access { Measurer }
import ./comparison { HoursChange }
import ./days { Log, read_history }
import ./timeline { Minute }

// An edit that's loaded late changes what the later ones replaced, so this measures them all.
pub fn update_measures(edit tx: Tx, measurer: Measurer, log: Log) {
  // No wrong measure is saved.
  claim before save_measures(_, _, id, size, hours) {
    last read_history(log: log) returned saved and any at, each in saved.edits {
      each.id == id and size == saved.sizes()[at] and hours == saved.hours_changes()[at]
    }
  }

  // And none is left.
  claim if succeeds {
    last read_history(log: log) returned saved and every at, each in saved.edits {
      (each.size == saved.sizes()[at] and each.hours.value == saved.hours_changes()[at])
        or save_measures(
          id: each.id,
          size: saved.sizes()[at],
          hours: saved.hours_changes()[at],
        ) returned _
    }
  }

  history = read_history(edit tx, access.edits_to_measure(measurer), log)
  (sizes, changes) = (history.sizes(), history.hours_changes())
  for at, each in history.edits {
    if each.size != sizes[at] or each.hours.value != changes[at] {
      save_measures(edit tx, measurer, each.id, sizes[at], changes[at])
    }
  }
}

fn save_measures(edit tx: Tx, measurer: Measurer, id: Uuid, size: Minute, hours: HoursChange) {
  tx.must_change("""
    update {access.writable_measures(measurer)}
    set size = {size},
      driving_change = {hours.driving_change},
      on_duty_change = {hours.on_duty_change},
      eleven_hour_change = {hours.eleven_hour_change},
      fourteen_hour_change = {hours.fourteen_hour_change},
      rest_break_change = {hours.rest_break_change},
      breach_change = {hours.breach_change}
    where id = {id}
    """)
}
