// Turns a client's filter and sort into a query. The rows come from access.stet, so a search only
// ever meets those that its viewer may see.
import filters { Filter }
import sql { Row }
import time { Date }
import server/db_query { Query, column }
import server/http
import ./access { Viewer }
import ./dates
import ./fields { Verdict }
import ./search_rows { FoundEdit, FoundFinding, WithHours }
import ./spelling { check_spelling }
import ./timeline { Status }

// As in ?filter=carrier = "Acme" and size >= 30&sort=-size
pub data Search is http.Query { filter: Text = "", sort: Text = "" }

// A sheet takes these too, so that a search's query can be sent to it unchanged. It has no pages.
pub const parameter_names: [Str] = ["filter", "sort", "limit", "after"]

pub fn edit_query(viewer: Viewer, search: Search) -> Query {
  filter = search.parsed_filter()
  check_spelling(filter, "status", statuses)
  build(edits_table(viewer), filter, search.sort, usual_order: [
    "day", "driver", "driver_id", "edited_at",
  ])
}

pub fn finding_query(viewer: Viewer, search: Search) -> Query {
  filter = search.parsed_filter()
  check_spelling(filter, "status", statuses)
  check_spelling(filter, "verdict", verdicts)
  build(findings_table(viewer), filter, search.sort, usual_order: [
    "day", "driver", "driver_id", "edited_at", "edit_id", "recorded_at",
  ])
}

fn Search.parsed_filter(self) -> Filter {
  if @filter.is_blank() { filters.everything() } else { filters.parse(@filter) }
}

// Rows that the search's own order leaves tied are in the usual order.
fn build(take table: db_query.Table, filter: Filter, order: Str, usual_order: [Str]) -> Query {
  sort = filters.parse_sort(order) + usual_order.map(field => filters.Sort { path: [field] })

  // The filter is checked as it was sent. What runs may need hidden fields, which only a rule can
  // read.
  _ = db_query.build("rows", filter, sort, _ => copy table)
  table.rule = :all_of([table.rule, dates.by_whole_days(filter)])
  db_query.build("rows", filters.everything(), sort, _ => copy table)
}

// ## Fields that have only a few values

const statuses: List<Literal> = Status.all.map(status => status.name)
const verdicts: List<Literal> = Verdict.all.map(verdict => verdict.name)

// ## Edits

// What both searches can use of an edit.
fn edit_columns<T: sql.Named>() -> List<db_query.FieldOf<T>> {
  [
    column("carrier_id", :uuid),
    column("carrier", :text),
    column("driver_id", :uuid),
    column("driver", :text),
    column("day", :date),
    column("editor", :text),
    column("edited_at", :time),
    column("edited_on", :date, is_hidden: true),
    column("reason", :text),
    column("start", :int),
    column("end", :int),
    column("status", :text),
    column("size", :int),
    column("driving_change", :int),
    column("on_duty_change", :int),
    column("eleven_hour_change", :int),
    column("fourteen_hour_change", :int),
    column("rest_break_change", :int),
    column("breach_change", :int),
  ]
}

// An edit, with the date in UTC on which it was made.
data DatedEdit is Row { found: WithHours<FoundEdit>, edited_on: Date }

fn edits_table(viewer: Viewer) -> db_query.Table {
  from constants

  rows: sql.Rows<DatedEdit> = """
    select found.*, (edited_at at time zone 'UTC')::date as edited_on
    from {access.found_edits(viewer)} found
    """
  db_query.table(
    rows,
    fields: edit_columns<DatedEdit>() + [column("id", :uuid), column("findings", :int)],
    rule: filters.everything(),
  )
}

// ## Findings

// A finding, with the dates in UTC on which its edit was made and it was recorded.
data DatedFinding is Row { found: WithHours<FoundFinding>, edited_on: Date, recorded_on: Date }

fn findings_table(viewer: Viewer) -> db_query.Table {
  from constants

  rows: sql.Rows<DatedFinding> = """
    select found.*, (edited_at at time zone 'UTC')::date as edited_on,
      (recorded_at at time zone 'UTC')::date as recorded_on
    from {access.found_findings(viewer)} found
    """
  db_query.table(
    rows,
    fields: edit_columns<DatedFinding>() + [
      column("id", :uuid),
      column("verdict", :text),
      column("note", :text),
      column("auditor", :text),
      column("recorded_at", :time),
      column("recorded_on", :date, is_hidden: true),
      column("edit_id", :uuid),
    ],
    rule: filters.everything(),
  )
}
