// Turns a client's filter and sort into a query. The rows come from access.stet, so a search only
// ever meets those that its viewer may see.
import filters { Filter }
import sql
import system { no_limit }
import server/db_query { Query, column }
import server/http
import ./access { Viewer }
import ./dates
import ./search_rows { Field }
import ./spelling { check_spelling }

// As in ?filter=carrier = "Acme" and size >= 30&sort=-size
pub data Search is http.Query { filter: Text = "", sort: Text = "" }

// A sheet takes these too, so that a search's query can be sent to it unchanged. It has no pages.
pub const parameter_names: [Str] = ["filter", "sort", "limit", "after"]

pub fn edit_query(viewer: Viewer, search: Search) -> Query {
  build(access.edit_rows(viewer), search_rows.edit_fields(), search, usual_order: [
    "day", "driver", "driver_id", "edited_at",
  ])
}

pub fn finding_query(viewer: Viewer, search: Search) -> Query {
  build(access.finding_rows(viewer), search_rows.finding_fields(), search, usual_order: [
    "day", "driver", "driver_id", "edited_at", "edit_id", "recorded_at",
  ])
}

// Rows that the search's own order leaves tied are in the usual order.
fn build<T: sql.Named>(
  rows: sql.Rows<T>,
  fields: [Field<T>],
  search: Search,
  usual_order: [Str],
) -> Query {
  filter = parse_filter(search.filter, fields)
  sort = filters.parse_sort(search.sort) + usual_order.map(name => filters.Sort { path: [name] })
  columns = fields.map(field => column(field.column, field.kind))
  as_sent = db_query.build("rows", filter, sort, _ => table_of(rows, columns))

  rewritten = dates.by_whole_days(filter, fields)
  if rewritten == filter { return as_sent }

  // This filter compares a date with a time. It has been checked above, in the client's own words,
  // so its rewriting may be longer than a client's can be, and may name the date columns.
  with_dates = columns + fields.filter_map(field => column(try field.date_column, :date))
  limits = db_query.Limits { max_terms: no_limit, max_depth: no_limit }
  db_query.build("rows", rewritten, sort, _ => table_of(rows, with_dates), limits)
}

fn parse_filter<T>(text: Str, fields: [Field<T>]) -> Filter {
  if text.is_blank() { return filters.everything() }
  filter = filters.parse(text)
  for field in fields {
    if field.values is some(values) { check_spelling(filter, field.column.name, values) }
  }

  filter
}

// The table needs no access rule, since `rows` has only what the viewer may see.
fn table_of<T: sql.Named>(rows: sql.Rows<T>, columns: [db_query.FieldOf<T>]) -> db_query.Table {
  db_query.table(rows, columns, rule: filters.everything())
}
