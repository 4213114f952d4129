// The tables, and where accounts are kept.
import server/db
import server/db_rules
import server/idempotency_sql
import server/jobs_sql
import server/members_sql
import server/session_sql

pub const accounts: members_sql.Accounts = members_sql.Accounts {}

pub type Migrations {}

// At startup the server runs any of these that it hasn't run before. To change a table, add a step
// at the end, and never edit one that has run.
//
// Ids are random, because the gaps in a sequence would tell an auditor how much is hidden.
pub Migrations is db.Schema {
  steps = [
    db.app_id("c2d31c220b9ebb9e"),
    members_sql.create_table,
    members_sql.create_reset_table,
    session_sql.create_table,
    idempotency_sql.create_table,
    jobs_sql.create_calls_table,  // which invitations need
    db.step(
      "create_carrier",
      """
        create table carrier (
          id uuid primary key default gen_random_uuid(),
          name text not null unique)
        """,
    ),
    db.step(
      "create_assignment",
      """
        create table assignment (
          id uuid primary key default gen_random_uuid(),
          auditor_id text not null references st_member,
          carrier_id uuid not null references carrier,
          first_day date not null,
          last_day date not null check (first_day <= last_day),
          unique (auditor_id, carrier_id, first_day, last_day))
        """,
    ),
    db.step(
      "create_driver",
      """
        create table driver (
          id uuid primary key default gen_random_uuid(),
          carrier_id uuid not null references carrier,
          name text not null,
          unique (carrier_id, id))
        """,
    ),
    db.step(
      "create_duty_day",
      """
        create table duty_day (
          id uuid primary key default gen_random_uuid(),
          carrier_id uuid not null,
          driver_id uuid not null,
          day date not null,
          original jsonb not null,
          foreign key (carrier_id, driver_id) references driver (carrier_id, id),
          unique (driver_id, day));
        create index duty_day_by_carrier on duty_day (carrier_id, day)
        """,
    ),
    db.step(
      "create_edit",
      """
        create table edit (
          id uuid primary key default gen_random_uuid(),
          day_id uuid not null references duty_day,
          load_order int not null,
          editor text not null,
          edited_at timestamptz not null,
          reason text not null,
          start int not null,
          "end" int not null,
          status text not null,
          size int not null,
          check (0 <= start and start < "end" and "end" <= 1440),
          unique (day_id, load_order))
        """,
    ),
    db.step(
      "create_finding",
      """
        create table finding (
          id uuid primary key default gen_random_uuid(),
          edit_id uuid not null references edit,
          auditor_id text not null references st_member,
          verdict text not null,
          note text not null,
          recorded_at timestamptz not null default now());
        create index finding_by_edit on finding (edit_id)
        """,
    ),
    db.step(
      "create_open_invitation",
      """
        create table open_invitation (
          member_id text primary key references st_member,
          invited_by text not null references st_member)
        """,
    ),

    // Inviting someone again can change their role. An auditor's is 0.
    db.step(
      "withdraw_supervisors",
      "delete from assignment where auditor_id in (select id from st_member where role <> 0)",
    ),
    db_rules.always(
      "only_auditors_are_assigned",
      "assignment",
      "exists (select 1 from st_member where st_member.id = assignment.auditor_id and role = 0)",
      message: "a supervisor can't have an assignment",
    ),

    // What's recorded is final, whoever sends the statement. Only an edit's size and its changes
    // in hours can change, since they depend on the edits before it.
    db_rules.on_update("log_is_final", "duty_day", "false"),
    db_rules.on_delete("log_is_kept", "duty_day", "false"),
    db_rules.on_update(
      "edit_is_final",
      "edit",
      """
        (new.id, new.day_id, new.load_order, new.editor, new.edited_at, new.reason, new.start, new."end", new.status)
          = (old.id, old.day_id, old.load_order, old.editor, old.edited_at, old.reason, old.start, old."end", old.status)
        """,
    ),
    db_rules.on_delete("edit_is_kept", "edit", "false"),
    db_rules.on_update("finding_is_final", "finding", "false"),
    db_rules.on_delete("finding_is_kept", "finding", "false"),

    // Names that differ only in the case of A to Z, or in spaces at either end, are one name. Where
    // carriers already share one, they all stay, and just one of them holds it in the index.
    db.step(
      "refuse_twin_carriers",
      """
        alter table carrier add column is_old_twin boolean not null default false;
        update carrier set is_old_twin = true where id in (
          select id from carrier
          except select distinct on (lower(btrim(name, ' ') collate "C")) id from carrier);
        create unique index carrier_by_folded_name on carrier (lower(btrim(name, ' ') collate "C"))
          where not is_old_twin
        """,
    ),

    // The columns are left with no default, so that an older build that's still serving can't load
    // an edit. It would leave that day's changes wrong.
    db.step(
      "add_hours_changes",
      """
        alter table edit
          add column driving_change int not null default 0,
          add column on_duty_change int not null default 0,
          add column eleven_hour_change int not null default 0,
          add column fourteen_hour_change int not null default 0,
          add column rest_break_change int not null default 0,
          add column breach_change int not null default 0;
        alter table edit
          alter driving_change drop default,
          alter on_duty_change drop default,
          alter eleven_hour_change drop default,
          alter fourteen_hour_change drop default,
          alter rest_break_change drop default,
          alter breach_change drop default
        """,
    ).block_rollback(),

    // The days whose edits still have those zeros. A server measures them before it listens.
    db.step(
      "create_unmeasured_day",
      """
        create table unmeasured_day (day_id uuid primary key);
        insert into unmeasured_day select distinct day_id from edit
        """,
    ),

    // Carriers are listed and searched by their names' bytes, which the first index doesn't serve.
    db.step(
      "index_carrier_by_bytes",
      `create index concurrently if not exists carrier_by_bytes on carrier (name collate "C")`,
    ),
  ]
}
