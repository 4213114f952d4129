// Gives the edits that an older build loaded their changes in hours.
import uuid { Uuid }
import server/db { Tx }
import ./access { Measurer }
import ./days { Log }
import ./measures

const days_per_batch = 100

// Returns once no day is left. Each batch is saved by itself, so a server that's stopped partway
// carries on at its next start.
pub fn measure_old_edits() {
  measurer = Measurer.at_startup()
  loop {
    // These are chosen outside the transaction. If another server takes them first, the retry then
    // has nothing to do, and doesn't race it for the next batch.
    day_ids = db.all<Uuid>(
      "select day_id from {access.unmeasured_days(measurer)} order by day_id limit {days_per_batch}"
    )
    if day_ids.is_empty() { return }
    db.transaction(tx => measure_days(edit tx, measurer, day_ids))
  }
}

fn measure_days(edit tx: Tx, measurer: Measurer, day_ids: [Uuid]) {
  claim if succeeds {
    last Tx.all<Log>(_, _) returned found
      and every each in found { measures.update_measures(log: each) returned _ }
  }

  taken = tx.execute_all<Uuid>(
    "delete from {access.unmeasured_days(measurer)} where day_id = any({day_ids}) returning day_id"
  )
  logs = tx.all<Log>("select * from {access.days_to_measure(measurer)} where id = any({taken})")
  for log in logs { measures.update_measures(edit tx, measurer, log) }
}
