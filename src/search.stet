// Filtering, sorting and counting edits and findings. The rows come from access.stet, so a search
// only ever meets those that its viewer may see.
import csv { Csv }
import filters
import json { Json }
import sql { Row }
import time { Date }
import uuid { Uuid }
import server/db { Tx }
import server/db_query { Query, column }
import server/http
import server/members_sql
import server/row
import server/verbs { Verbs }
import ./access { Viewer }
import ./fields { Paging }
import ./findings { Verdict }
import ./timeline { Status }

pub fn add_routes(edit router: http.Router<Text>) {
  router.query("GET /edits", search_edits)
  router.query("GET /findings", search_findings)
}

// As in ?filter=carrier = "Acme" and size >= 30&sort=-size
pub data Search is http.Query { filter: Text = "", sort: Text = "" }

// One page. `total` counts the matches on all of the pages.
data Results<T> { items: List<T>, next: Text?, total: Int }
Results<T: Json> is Json

fn search_edits(viewer: Viewer, edit tx: Tx, search: Search, paging: Paging) -> Results<FoundEdit> {
  results<FoundEdit>(edit tx, edit_query(viewer, search), paging)
}

fn search_findings(
  viewer: Viewer,
  edit tx: Tx,
  search: Search,
  paging: Paging,
) -> Results<FoundFinding> {
  results<FoundFinding>(edit tx, finding_query(viewer, search), paging)
}

fn results<T: Row + Owned>(edit tx: Tx, query: Query, paging: Paging) -> Results<T> {
  page = query.page_in<T>(edit tx, paging.page())
  Results {
    items: page.items,
    next: page.next,
    total: row.required(tx.one<Int>(query.select_count())),
  }
}

pub fn edit_query(viewer: Viewer, search: Search) -> Query {
  build(viewer, "edits", search, usual_order: ["day", "driver", "driver_id", "edited_at"])
}

pub fn finding_query(viewer: Viewer, search: Search) -> Query {
  build(viewer, "findings", search, usual_order: [
    "day", "driver", "driver_id", "edited_at", "edit_id", "recorded_at",
  ])
}

// Rows that the search's own order leaves tied are in the usual order.
fn build(viewer: Viewer, table: Str, search: Search, usual_order: [Str]) -> Query {
  filter = if search.filter.is_blank() {
    filters.everything()
  } else {
    filters.parse(search.filter)
  }

  sort = filters.parse_sort(search.sort) + usual_order.map(field => filters.Sort { path: [field] })
  db_query.build(table, filter, sort, name => table_for(viewer, name))
}

fn table_for(viewer: Viewer, name: Str) -> db_query.Table {
  from constants

  match name {
    "edits" => edits_table(viewer)
    "findings" => findings_table(viewer)
    else => panic("a search only reaches the tables that are named in this file")
  }
}

// ## Edits

pub data FoundEdit is Csv, Json, Row {
  id: Uuid,
  carrier_id: Uuid,
  carrier: Text,
  driver_id: Uuid,
  driver: Text,
  day: Date,
  editor: Text,
  edited_at: Moment,
  reason: Text,
  start: Int,
  end: Int,
  status: Status,
  size: Int,
}

fn found_edits(viewer: Viewer) -> sql.Rows<FoundEdit> {
  """
    select edit.id, duty_day.carrier_id, carrier.name as carrier, duty_day.driver_id,
      driver.name as driver, duty_day.day, edit.editor, edit.edited_at, edit.reason,
      edit.start, edit."end", edit.status, edit.size
    from {access.edits(viewer)}
    join {access.days(viewer)} on duty_day.id = edit.day_id
    join {access.drivers(viewer)} on driver.id = duty_day.driver_id
    join {access.carriers(viewer)} on carrier.id = duty_day.carrier_id
    """
}

fn edits_table(viewer: Viewer) -> db_query.Table {
  from constants

  db_query.table(
    found_edits(viewer),
    fields: [
      column("id", :uuid),
      column("carrier_id", :uuid),
      column("carrier", :text),
      column("driver_id", :uuid),
      column("driver", :text),
      column("day", :date),
      column("editor", :text),
      column("edited_at", :time),
      column("reason", :text),
      column("start", :int),
      column("end", :int),
      column("status", :text),
      column("size", :int),
    ],
    rule: filters.everything(),
    relations: [db_query.relation("findings", "id", "findings", "edit_id")],
  )
}

// ## Findings

// A finding comes with its edit, so that a row of a report can be read by itself.
pub data FoundFinding is Csv, Json, Row {
  id: Uuid,
  verdict: Verdict,
  note: Text,
  auditor: Text,
  recorded_at: Moment,
  edit_id: Uuid,
  carrier_id: Uuid,
  carrier: Text,
  driver_id: Uuid,
  driver: Text,
  day: Date,
  editor: Text,
  edited_at: Moment,
  reason: Text,
  start: Int,
  end: Int,
  status: Status,
  size: Int,
}

fn found_findings(viewer: Viewer) -> sql.Rows<FoundFinding> {
  """
    select finding.id, finding.verdict, finding.note, author.name as auditor, finding.recorded_at,
      finding.edit_id, about.carrier_id, about.carrier, about.driver_id, about.driver, about.day,
      about.editor, about.edited_at, about.reason, about.start, about."end", about.status, about.size
    from {access.findings(viewer)}
    join {found_edits(viewer)} about on about.id = finding.edit_id
    join {members_sql.member_names()} author on author.id = finding.auditor_id
    """
}

fn findings_table(viewer: Viewer) -> db_query.Table {
  from constants

  db_query.table(
    found_findings(viewer),
    fields: [
      column("id", :uuid),
      column("verdict", :text),
      column("note", :text),
      column("auditor", :text),
      column("recorded_at", :time),
      column("edit_id", :uuid),
      column("carrier_id", :uuid),
      column("carrier", :text),
      column("driver_id", :uuid),
      column("driver", :text),
      column("day", :date),
      column("editor", :text),
      column("edited_at", :time),
      column("reason", :text),
      column("start", :int),
      column("end", :int),
      column("status", :text),
      column("size", :int),
    ],
    rule: filters.everything(),
  )
}
