// Who is calling, and which rows they may reach. A statement can only name a table through one of
// these functions, so a handler can't forget the rule.
import error
import json { Json }
import sql { Row }
import time { Date }
import uuid { Uuid }
import server/http
import server/members
import server/members_sql
import server/tables
import server/verbs
import ./comparison { HoursChange }
import ./search_rows { EditDetails, EditRow, FindingRow }

// In order of rank, since the library knows a role by its number. An admin is a supervisor who
// comes from the server's settings, and who can invite and disable other supervisors.
pub type Role = auditor | supervisor | admin
pub Role is Json

pub type Supervisor = http.Staff<Text>

// Anyone who's signed in. A supervisor sees everything, and an auditor what they're assigned.
pub type Viewer = http.MaybeStaff<Text>

// Supervisors choose who audits what, so they don't record findings themselves.
pub check Auditor { pub readonly viewer: Viewer }

pub Auditor is verbs.Caller<Text> {
  checks = ["auditor"]
  fn admit(take by: Viewer, _given: (), edit _tx: verbs.NoDatabase) -> Auditor {
    if by.staff is not none { fail error.forbidden("only an auditor can do this") }
    Auditor { viewer: by }
  }
}

// Whoever may read any day's edits and save their measures. That's a supervisor who loads an edit,
// or the server itself as it starts.
pub check Measurer {}

pub fn Measurer.of(_: Supervisor) -> Measurer { Measurer {} }
pub fn Measurer.at_startup() -> Measurer { Measurer {} }

// ## Tables

pub type OpenInvitations {}
OpenInvitations is tables.Shared { name = "open_invitation" }

pub type Carriers {}

Carriers is tables.Shared {
  name = "carrier"
  fixed = ["name"]
}

pub type Assignments {}
Assignments is tables.Shared { name = "assignment" }

pub type Drivers {}

Drivers is tables.Shared {
  name = "driver"
  fixed = ["carrier_id", "name"]
}

pub type Days {}

Days is tables.Shared {
  name = "duty_day"
  fixed = ["carrier_id", "driver_id", "day", "original"]
}

pub type Edits {}

Edits is tables.Shared {
  name = "edit"
  fixed = ["day_id", "load_order", "editor", "edited_at", "reason", "start", "end", "status"]
}

pub type UnmeasuredDays {}
UnmeasuredDays is tables.Shared { name = "unmeasured_day" }

pub type Findings {}

Findings is tables.Shared {
  name = "finding"
  fixed = ["edit_id", "auditor_id", "verdict", "note", "recorded_at"]
}

// ## What a viewer may read
// Each rule reads the assignments in the same statement as the rows, so none can be out of date.

pub fn assignments(viewer: Viewer) -> sql.Rows<Assignments> {
  all = Assignments.rows().read_only()
  if viewer.staff is not none { return all }
  all.where("auditor_id = {viewer.caller.id}")
}

pub fn carriers(viewer: Viewer) -> sql.Rows<Carriers> {
  all = Carriers.rows().read_only()
  if viewer.staff is not none { return all }
  all.where("id in (select assignment.carrier_id from {assignments(viewer)})")
}

pub fn drivers(viewer: Viewer) -> sql.Rows<Drivers> {
  Drivers.rows().read_only().where("carrier_id in (select carrier.id from {carriers(viewer)})")
}

// One assignment has to cover both the carrier and the day.
pub fn days(viewer: Viewer) -> sql.Rows<Days> {
  all = Days.rows().read_only()
  if viewer.staff is not none { return all }
  all.where("""
    exists (
      select 1 from {assignments(viewer)}
      where assignment.carrier_id = duty_day.carrier_id
        and duty_day.day between assignment.first_day and assignment.last_day)
    """)
}

pub fn edits(viewer: Viewer) -> sql.Rows<Edits> {
  Edits.rows().read_only().where("day_id in (select duty_day.id from {days(viewer)})")
}

// ## What a viewer may search
// Each text is given the collation "C", so that it's sorted by its bytes in any database.

data NamedEdit is Row { edit_id: Uuid, details: EditDetails, hours: HoursChange, edited_on: Date }

// The rule is applied once, to the day, and whatever is joined to a day is seen with it. Applying
// it to each table misleads Postgres's planner.
fn named_edits(viewer: Viewer) -> sql.Rows<NamedEdit> {
  """
    select edit.id as edit_id, duty_day.carrier_id, carrier.name collate "C" as carrier,
      duty_day.driver_id, driver.name collate "C" as driver, duty_day.day,
      edit.editor collate "C" as editor, edit.edited_at, edit.reason collate "C" as reason,
      edit.start, edit."end", edit.status collate "C" as status, edit.size,
      edit.driving_change, edit.on_duty_change, edit.eleven_hour_change,
      edit.fourteen_hour_change, edit.rest_break_change, edit.breach_change,
      (edit.edited_at at time zone 'UTC')::date as edited_on
    from {days(viewer)}
    join {Edits.rows()} on edit.day_id = duty_day.id
    join {Drivers.rows()} on driver.id = duty_day.driver_id
    join {Carriers.rows()} on carrier.id = duty_day.carrier_id
    """
}

type Fence {}

// Postgres may try a filter on a row before it finds that the row is hidden, and the search's time
// then tells whether the row passed. It never moves a filter into a subquery that has an offset.
fn fence(viewer: Viewer) -> sql.Fragment<Fence> {
  if viewer.staff is none { "offset 0" } else { "" }
}

// Findings are counted outside the fence, so that it's only done for the edits that need it.
pub fn edit_rows(viewer: Viewer) -> sql.Rows<EditRow> {
  """
    select seen.edit_id as id, seen.*,
      (select count(*) from {Findings.rows()} where finding.edit_id = seen.edit_id) as findings
    from (select * from {named_edits(viewer)} named {fence(viewer)}) seen
    """
}

pub fn finding_rows(viewer: Viewer) -> sql.Rows<FindingRow> {
  """
    select finding.id, finding.verdict collate "C" as verdict, finding.note collate "C" as note,
      author.name collate "C" as auditor, finding.recorded_at,
      (finding.recorded_at at time zone 'UTC')::date as recorded_on, about.*
    from {named_edits(viewer)} about
    join {Findings.rows()} on finding.edit_id = about.edit_id
    join {members_sql.member_names()} author on author.id = finding.auditor_id
    {fence(viewer)}
    """
}

// ## What someone who's joining may write

pub fn own_invitation(member: members.Member) -> sql.Writable<OpenInvitations, sql.Everyone> {
  OpenInvitations.rows().restrict_to("member_id = {member.id}")
}

// ## What an auditor may write

pub fn own_findings(auditor: Auditor) -> sql.Writable<Findings, sql.Everyone> {
  Findings.rows().restrict_to("""
    auditor_id = {auditor.viewer.caller.id}
      and exists (select 1 from {edits(auditor.viewer)} where edit.id = finding.edit_id)
    """)
}

// ## What a supervisor may count and write

pub fn edits_to_count(_: Supervisor) -> sql.Rows<Edits> { Edits.rows().read_only() }

pub fn writable_invitations(_: Supervisor) -> sql.Writable<OpenInvitations, sql.Everyone> {
  OpenInvitations.rows()
}

pub fn writable_carriers(_: Supervisor) -> sql.Writable<Carriers, sql.Everyone> { Carriers.rows() }

pub fn writable_assignments(_: Supervisor) -> sql.Writable<Assignments, sql.Everyone> {
  Assignments.rows()
}

pub fn writable_drivers(_: Supervisor) -> sql.Writable<Drivers, sql.Everyone> { Drivers.rows() }
pub fn writable_days(_: Supervisor) -> sql.Writable<Days, sql.Everyone> { Days.rows() }
pub fn writable_edits(_: Supervisor) -> sql.Writable<Edits, sql.Everyone> { Edits.rows() }

// ## What a measurer may read and write

pub fn days_to_measure(_: Measurer) -> sql.Rows<Days> { Days.rows().read_only() }
pub fn edits_to_measure(_: Measurer) -> sql.Rows<Edits> { Edits.rows().read_only() }
pub fn writable_measures(_: Measurer) -> sql.Writable<Edits, sql.Everyone> { Edits.rows() }

pub fn unmeasured_days(_: Measurer) -> sql.Writable<UnmeasuredDays, sql.Everyone> {
  UnmeasuredDays.rows()
}
