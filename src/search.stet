// Filtering, sorting and counting edits and findings. The rows come from access.stet, so a search
// only ever meets those that its viewer may see.
import csv { Csv }
import error
import filters { Filter }
import format { Flat }
import json { Json }
import sql { Row }
import time { Date }
import uuid { Uuid }
import server/db
import server/db_query { Query, column }
import server/http { Request }
import server/row
import server/verbs { Verbs }
import ./access { Viewer }
import ./comparison { HoursChange }
import ./dates
import ./fields { Paging }
import ./findings { Verdict }
import ./parameters
import ./timeline { Status }
import ./turns

pub fn add_routes(edit router: http.Router<Text>) {
  router.read("GET /edits", search_edits)
  router.read("GET /findings", search_findings)
}

// As in ?filter=carrier = "Acme" and size >= 30&sort=-size
pub data Search is http.Query { filter: Text = "", sort: Text = "" }

// A sheet takes these too, so that a search's query can be sent to it unchanged. It has no pages.
pub const parameter_names: [Str] = ["filter", "sort", "limit", "after"]

// An edit or a finding, followed by the edit's changes in hours.
pub data WithHours<T> { found: Flat<T>, hours: Flat<HoursChange> }
pub WithHours<T: Csv> is Csv
pub WithHours<T: Json> is Json
pub WithHours<T: Row> is Row

// One page. `total` counts the matches on all of the pages.
data Results<T> { items: List<T>, next: Text?, total: Int }
Results<T: Json> is Json

fn search_edits(
  viewer: Viewer,
  request: Request,
  search: Search,
  paging: Paging,
) -> Results<WithHours<FoundEdit>> {
  parameters.allow_only(request, parameter_names)
  results<WithHours<FoundEdit>>(viewer, edit_query(viewer, search), paging)
}

fn search_findings(
  viewer: Viewer,
  request: Request,
  search: Search,
  paging: Paging,
) -> Results<WithHours<FoundFinding>> {
  parameters.allow_only(request, parameter_names)
  results<WithHours<FoundFinding>>(viewer, finding_query(viewer, search), paging)
}

// The turn comes first, so that a search holds no connection while it waits.
fn results<T: Row + Owned>(viewer: Viewer, query: Query, paging: Paging) -> Results<T> {
  turns.run("search", viewer, () => db.snapshot(tx => {
    page = query.page_in<T>(edit tx, paging.page())
    total = row.required(tx.one<Int>(query.select_count()))
    Results { items: page.items, next: page.next, total }
  }))
}

pub fn edit_query(viewer: Viewer, search: Search) -> Query {
  filter = search.parsed_filter()
  check_spelling(filter, "status", statuses)
  build(edits_table(viewer), filter, search.sort, usual_order: [
    "day", "driver", "driver_id", "edited_at",
  ])
}

pub fn finding_query(viewer: Viewer, search: Search) -> Query {
  filter = search.parsed_filter()
  check_spelling(filter, "status", statuses)
  check_spelling(filter, "verdict", verdicts)
  build(findings_table(viewer), filter, search.sort, usual_order: [
    "day", "driver", "driver_id", "edited_at", "edit_id", "recorded_at",
  ])
}

fn Search.parsed_filter(self) -> Filter {
  if @filter.is_blank() { filters.everything() } else { filters.parse(@filter) }
}

// Rows that the search's own order leaves tied are in the usual order.
fn build(take table: db_query.Table, filter: Filter, order: Str, usual_order: [Str]) -> Query {
  sort = filters.parse_sort(order) + usual_order.map(field => filters.Sort { path: [field] })

  // The filter is checked as it was sent. What runs may need hidden fields, which only a rule can
  // read.
  _ = db_query.build("rows", filter, sort, _ => copy table)
  table.rule = :all_of([table.rule, dates.by_whole_days(filter)])
  db_query.build("rows", filters.everything(), sort, _ => copy table)
}

// ## Fields that have only a few values

const statuses: List<Literal> = Status.all.map(status => status.name)
const verdicts: List<Literal> = Verdict.all.map(verdict => verdict.name)

// A misspelled value would match nothing, which reads as a clean audit. So this fails with a 400
// that lists `values` if the filter tests whether the field is any other text.
fn check_spelling(filter: Filter, field: Literal, values: [Literal]) {
  match filter {
    // `!=` and `not in` are read as a `none_of`.
    :all_of(parts) | :any_of(parts) | :none_of(parts) => for part in parts {
      check_spelling(part, field, values)
    }
    :compare(:field(name), :equal, :value(value))
      | :compare(:value(value), :equal, :field(name)) => if name.text == field {
        check_value(value, field, values)
      }
    :one_of(:field(name), listed) => if name.text == field {
      for value in listed { check_value(value, field, values) }
    }

    // A search has no relations, so any `exists` is refused later.
    :compare(_, _, _) | :one_of(_, _) | :is_null(_) | :exists(_, _) => {}
  }
}

fn check_value(value: filters.Value, field: Literal, values: [Literal]) {
  if value is :text(text) and not values.any(each => each == text) {
    var listed: error.Sentence = "{values[0]}"
    for each in values[1..] { listed = "{listed}, {each}" }
    fail error.with_field(error.bad_request("a {field} is one of {listed}"), "filter")
  }
}

// ## Edits

pub data FoundEdit is Csv, Json, Row {
  id: Uuid,
  carrier_id: Uuid,
  carrier: Text,
  driver_id: Uuid,
  driver: Text,
  day: Date,
  editor: Text,
  edited_at: Moment,
  reason: Text,
  start: Int,
  end: Int,
  status: Status,
  size: Int,
  findings: Int,  // how many have been recorded against it
}

// An edit, with the date in UTC on which it was made.
data DatedEdit is Row { found: WithHours<FoundEdit>, edited_on: Date }

fn edits_table(viewer: Viewer) -> db_query.Table {
  from constants

  rows: sql.Rows<DatedEdit> = """
    select found.*, (edited_at at time zone 'UTC')::date as edited_on
    from {access.found_edits(viewer)} found
    """
  db_query.table(
    rows,
    fields: [
      column("id", :uuid),
      column("carrier_id", :uuid),
      column("carrier", :text),
      column("driver_id", :uuid),
      column("driver", :text),
      column("day", :date),
      column("editor", :text),
      column("edited_at", :time),
      column("edited_on", :date, is_hidden: true),
      column("reason", :text),
      column("start", :int),
      column("end", :int),
      column("status", :text),
      column("size", :int),
      column("findings", :int),
      column("driving_change", :int),
      column("on_duty_change", :int),
      column("eleven_hour_change", :int),
      column("fourteen_hour_change", :int),
      column("rest_break_change", :int),
      column("breach_change", :int),
    ],
    rule: filters.everything(),
  )
}

// ## Findings

// A finding comes with its edit, so that a row of a report can be read by itself.
pub data FoundFinding is Csv, Json, Row {
  id: Uuid,
  verdict: Verdict,
  note: Text,
  auditor: Text,
  recorded_at: Moment,
  edit_id: Uuid,
  carrier_id: Uuid,
  carrier: Text,
  driver_id: Uuid,
  driver: Text,
  day: Date,
  editor: Text,
  edited_at: Moment,
  reason: Text,
  start: Int,
  end: Int,
  status: Status,
  size: Int,
}

// A finding, with the dates in UTC on which its edit was made and it was recorded.
data DatedFinding is Row { found: WithHours<FoundFinding>, edited_on: Date, recorded_on: Date }

fn findings_table(viewer: Viewer) -> db_query.Table {
  from constants

  rows: sql.Rows<DatedFinding> = """
    select found.*, (edited_at at time zone 'UTC')::date as edited_on,
      (recorded_at at time zone 'UTC')::date as recorded_on
    from {access.found_findings(viewer)} found
    """
  db_query.table(
    rows,
    fields: [
      column("id", :uuid),
      column("verdict", :text),
      column("note", :text),
      column("auditor", :text),
      column("recorded_at", :time),
      column("recorded_on", :date, is_hidden: true),
      column("edit_id", :uuid),
      column("carrier_id", :uuid),
      column("carrier", :text),
      column("driver_id", :uuid),
      column("driver", :text),
      column("day", :date),
      column("editor", :text),
      column("edited_at", :time),
      column("edited_on", :date, is_hidden: true),
      column("reason", :text),
      column("start", :int),
      column("end", :int),
      column("status", :text),
      column("size", :int),
      column("driving_change", :int),
      column("on_duty_change", :int),
      column("eleven_hour_change", :int),
      column("fourteen_hour_change", :int),
      column("rest_break_change", :int),
      column("breach_change", :int),
    ],
    rule: filters.everything(),
  )
}
