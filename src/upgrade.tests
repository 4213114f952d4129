import sql
import tasks
import server/scenarios { kill, start }
import server/test_db
import ./helpers/replies { changes_in }
import ./helpers/requests { logged_in }
import ./helpers/scenes { by_hand, with_upgraded_server }

// There are more days than one batch holds. Each is spent driving, and has two edits that were
// loaded out of order, the later of which completes a break.
const old_days: [Sql] = [
  "insert into carrier (name) values ('Acme')",
  "insert into driver (carrier_id, name) select id, 'Dana' from carrier",
  `insert into duty_day (carrier_id, driver_id, day, original) select carrier_id, id, '2026-01-01'::date + n, '[{"start":0,"end":1440,"status":"driving"}]' from driver, generate_series(0, 100) n`,
  """
    insert into edit (day_id, load_order, editor, edited_at, reason, start, "end", status, size)
    select id, 0, 'Dispatch', '2027-02-10T11:00:00Z'::timestamptz, 'Forgot', 509, 510, 'sleeper', 1 from duty_day
    union all
    select id, 1, 'Dispatch', '2027-02-10T10:00:00Z', 'Forgot', 480, 509, 'on_duty', 29 from duty_day
    """,
]

fn expect_all_measured() {
  expect test_db.rows("""
      select count(*), concat_ws(' ', size, driving_change, on_duty_change, eleven_hour_change,
        fourteen_hour_change, rest_break_change, breach_change)
      from edit group by 2 order by 2
      """)
    == [["101", "1 -1 0 -1 0 -481 -181"], ["101", "29 -29 29 -29 0 -29 -29"]]
  expect test_db.rows("select * from unmeasured_day").is_empty()
}

test "every edit from before the upgrade is measured before the first request" with scenarios {
  with_upgraded_server(:before_changes_in_hours, old_days, () => {
    expect_all_measured()
    admin = logged_in("admin")
    opened = admin.get("/drivers/{admin.get("/drivers").text_at("items.0.id")}/days/2026-01-01")
    expect changes_in(opened, "edits") == [[-29, 29, -29, 0, -29, -29], [-1, 0, -1, 0, -481, -181]]
  })
}

// Leaves the rows as the migrations do.
fn undo_measuring() {
  by_hand("""
    update edit set driving_change = 0, on_duty_change = 0, eleven_hour_change = 0,
      fourteen_hour_change = 0, rest_break_change = 0, breach_change = 0
    """)
  by_hand("insert into unmeasured_day select id from duty_day")
}

fn measure_as_another_server() -> Bool {
  with db.Pool = db.new_pool(), db.Db = test_db.of_scene() {
    measure_old_edits() catch _ { return false }
  }

  true
}

test "an upgrade that stops partway is finished at the next start" with scenarios {
  with_upgraded_server(:before_changes_in_hours, old_days, () => {
    kill()
    undo_measuring()

    // The last day is alone in the second batch.
    by_hand("create table blocker (day_id uuid references unmeasured_day)")
    by_hand("insert into blocker select day_id from unmeasured_day order by 1 desc limit 1")
    expect not measure_as_another_server()
    expect test_db.rows("select count(*) from edit where breach_change = 0") == [["2"]]

    by_hand("drop table blocker")
    start([])
    expect_all_measured()
  })
}

test "when servers upgrade at once, none of them goes on until every edit is measured"
    with scenarios {
  with_upgraded_server(:before_changes_in_hours, old_days, () => {
    undo_measuring()
    _ = tasks.map_index(3, _ => {
      expect measure_as_another_server()
      expect_all_measured()
    })
  })
}
