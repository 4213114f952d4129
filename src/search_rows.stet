// What a search of edits or findings gives.
import csv { Csv }
import format { Flat }
import json { Json }
import sql { Row }
import time { Date }
import uuid { Uuid }
import ./comparison { HoursChange }
import ./fields { Verdict }
import ./timeline { Status }

// What both searches show of an edit, between its id and its changes in hours.
pub data EditDetails is Csv, Json, Row {
  carrier_id: Uuid,
  carrier: Text,
  driver_id: Uuid,
  driver: Text,
  day: Date,
  editor: Text,
  edited_at: Moment,
  reason: Text,
  start: Int,
  end: Int,
  status: Status,
  size: Int,
}

pub data FoundEdit is Csv, Json, Row {
  id: Uuid,
  details: Flat<EditDetails>,
  findings: Int,  // how many have been recorded against it
}

// A finding comes with its edit, so that a row of a report can be read by itself.
pub data FoundFinding is Csv, Json, Row {
  id: Uuid,
  verdict: Verdict,
  note: Text,
  auditor: Text,
  recorded_at: Moment,
  edit_id: Uuid,
  details: Flat<EditDetails>,
}

// An edit or a finding, followed by the edit's changes in hours.
pub data WithHours<T> { found: Flat<T>, hours: Flat<HoursChange> }
pub WithHours<T: Csv> is Csv
pub WithHours<T: Json> is Json
pub WithHours<T: Row> is Row
