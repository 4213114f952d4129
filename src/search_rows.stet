// What a search of edits or findings gives, and the fields that its filter and its sort can use.
// access.stet selects the rows.
import csv { Csv }
import format { Flat }
import json { Json }
import sql { Row }
import time { Date }
import uuid { Uuid }
import server/db_query
import ./comparison { HoursChange }
import ./fields { Verdict }
import ./timeline { Status }

// ## Results

// What both searches show of an edit, between its id and its changes in hours.
pub data EditDetails is Csv, Json, Row {
  carrier_id: Uuid,
  carrier: Text,
  driver_id: Uuid,
  driver: Text,
  day: Date,
  editor: Text,
  edited_at: Moment,
  reason: Text,
  start: Int,
  end: Int,
  status: Status,
  size: Int,
}

pub data FoundEdit is Csv, Json, Row {
  id: Uuid,
  details: Flat<EditDetails>,
  findings: Int,  // how many have been recorded against it
}

// A finding comes with its edit, so that a row of a report can be read by itself.
pub data FoundFinding is Csv, Json, Row {
  id: Uuid,
  verdict: Verdict,
  note: Text,
  auditor: Text,
  recorded_at: Moment,
  edit_id: Uuid,
  details: Flat<EditDetails>,
}

// An edit or a finding, followed by the edit's changes in hours.
pub data WithHours<T> { found: Flat<T>, hours: Flat<HoursChange> }
pub WithHours<T: Csv> is Csv
pub WithHours<T: Json> is Json
pub WithHours<T: Row> is Row

// ## Fields

// A field of the rows T.
pub data Field<T> {
  column: sql.ColumnOf<T>,
  kind: db_query.Kind,
  values: List<Literal>? = none,         // all that it can be, if there are only a few
  date_column: sql.ColumnOf<T>? = none,  // for a time, where its date in UTC is
}

// What's searched is a result, with the date of each of its times.
pub data EditRow is Row { shown: WithHours<FoundEdit>, edited_on: Date }
pub data FindingRow is Row { shown: WithHours<FoundFinding>, edited_on: Date, recorded_on: Date }

const statuses: List<Literal> = Status.all.map(status => status.name)
const verdicts: List<Literal> = Verdict.all.map(verdict => verdict.name)

// An edit's details and its changes in hours.
fn shared_fields<T: sql.Named>() -> List<Field<T>> {
  [
    Field { column: "carrier_id", kind: :uuid },
    Field { column: "carrier", kind: :text },
    Field { column: "driver_id", kind: :uuid },
    Field { column: "driver", kind: :text },
    Field { column: "day", kind: :date },
    Field { column: "editor", kind: :text },
    Field { column: "edited_at", kind: :time, date_column: "edited_on" },
    Field { column: "reason", kind: :text },
    Field { column: "start", kind: :int },
    Field { column: "end", kind: :int },
    Field { column: "status", kind: :text, values: statuses },
    Field { column: "size", kind: :int },
    Field { column: "driving_change", kind: :int },
    Field { column: "on_duty_change", kind: :int },
    Field { column: "eleven_hour_change", kind: :int },
    Field { column: "fourteen_hour_change", kind: :int },
    Field { column: "rest_break_change", kind: :int },
    Field { column: "breach_change", kind: :int },
  ]
}

pub fn edit_fields() -> List<Field<EditRow>> {
  shared_fields<EditRow>()
    + [Field { column: "id", kind: :uuid }, Field { column: "findings", kind: :int }]
}

pub fn finding_fields() -> List<Field<FindingRow>> {
  shared_fields<FindingRow>() + [
    Field { column: "id", kind: :uuid },
    Field { column: "verdict", kind: :text, values: verdicts },
    Field { column: "note", kind: :text },
    Field { column: "auditor", kind: :text },
    Field { column: "recorded_at", kind: :time, date_column: "recorded_on" },
    Field { column: "edit_id", kind: :uuid },
  ]
}
