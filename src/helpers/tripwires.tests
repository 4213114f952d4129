// How long a search takes tells its author which rows passed their filter, so a filter must never
// be tried on a hidden row. Tests can't time the database, so these make it fail if that happens.
import sql
import ./scenes { by_hand }

// Puts a view in each table's place, which Postgres plans as it would the table. Ids and days are
// left alone, since the access rule reads them. Nothing can be loaded afterward.
const wiring: [Sql] = [
  "create table tripwire (id text primary key)",
  """
    create function wired(id anycompatible, value anyelement) returns anyelement
    language plpgsql stable parallel safe cost 1 as $$
    begin
      if exists (select 1 from tripwire where tripwire.id = wired.id::text) then
        raise 'a hidden row was read';
      end if;
      return value;
    end $$
    """,
  "analyze carrier, driver, duty_day, edit, finding, assignment",
  "alter table carrier rename to plain_carrier",
  "create view carrier as select id, wired(id, name) as name from plain_carrier",
  "alter table driver rename to plain_driver",
  "create view driver as select id, carrier_id, wired(id, name) as name from plain_driver",
  "alter table edit rename to plain_edit",
  """
    create view edit as
    select id, day_id, wired(id, editor) as editor, wired(id, edited_at) as edited_at,
      wired(id, reason) as reason, wired(id, start) as start, wired(id, "end") as "end",
      wired(id, status) as status, wired(id, size) as size,
      wired(id, driving_change) as driving_change, wired(id, on_duty_change) as on_duty_change,
      wired(id, eleven_hour_change) as eleven_hour_change,
      wired(id, fourteen_hour_change) as fourteen_hour_change,
      wired(id, rest_break_change) as rest_break_change, wired(id, breach_change) as breach_change
    from plain_edit
    """,
  "alter table finding rename to plain_finding",
  """
    create view finding as
    select id, edit_id, auditor_id, wired(id, verdict) as verdict, wired(id, note) as note,
      wired(id, recorded_at) as recorded_at
    from plain_finding
    """,
]

// From now on, a statement fails if it reads a value from a row that has one of these ids.
pub fn set_tripwires(ids: [Text]) {
  for statement in wiring { by_hand(statement) }
  by_hand("insert into tripwire select unnest({ids}::text[])")
}
