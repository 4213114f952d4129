// Searches of edits and findings, downloaded as sheets for the audit report.
import csv { Csv }
import file_changes { Spool }
import io
import sql { Row }
import server/db
import server/db_query { Query }
import server/http { Request }
import server/sheets
import server/verbs { Verbs }
import ./access { Viewer }
import ./comparison { HoursChange }
import ./parameters
import ./queries { Search }
import ./search_rows { FoundEdit, FoundFinding, WithHours }
import ./turns

pub fn add_routes(edit router: http.Router<Text>) {
  // These routes count as writes, but whatever handles them only reads rows and fills a spool.
  claim never uses db.Db except [db_query.build, db.each_batch]
  claim never uses files except [io.temp_folder, file_changes.spool_with, Spool.add, Spool.next]

  // A download may write a temporary file, and a slow client mustn't keep that for ever.
  router.with(http.Options { time_limit: 10m }, group => {
    group.write_stream("GET /edits.csv", download_edits)
    group.write_stream("GET /findings.csv", download_findings)
  })
}

fn download_edits(viewer: Viewer, edit out: http.Stream, request: Request, wanted: Search) {
  parameters.allow_only(request, queries.parameter_names)
  download<FoundEdit>(edit out, viewer, "edits.csv", queries.edit_query(viewer, wanted))
}

fn download_findings(viewer: Viewer, edit out: http.Stream, request: Request, wanted: Search) {
  parameters.allow_only(request, queries.parameter_names)
  download<FoundFinding>(edit out, viewer, "findings.csv", queries.finding_query(viewer, wanted))
}

// A larger sheet is kept in a temporary file.
const max_bytes_in_memory = 256 << 10

// The whole sheet is written before any of it is sent, so the database never waits for the client.
// The turn lasts until it's sent, which limits how much disk one person can fill.
fn download<T: Row + Csv + Owned>(edit out: http.Stream, viewer: Viewer, name: Str, query: Query) {
  turns.run("download", viewer, () => {
    file_changes.spool_with(io.temp_folder(), max_bytes_in_memory, spool => {
      write_sheet<T>(edit spool, query)
      send(edit out, name, edit spool)
    })
  })
}

// Any cell that could run as a formula is marked with a '. So is one in these columns that a
// spreadsheet would turn into a number or a date, such as a driver who's called 007.
const written_by_people: [Str] = ["carrier", "driver", "editor", "reason", "note", "auditor"]

fn format_of(column: Str) -> csv.ColumnFormat {
  if written_by_people.has(column) { :words } else { :general }
}

fn write_sheet<T: Row + Csv + Owned>(edit spool: Spool, query: Query) {
  claim never uses send

  header = csv.column_names<WithHours<T>>().join(",")
  spool.add("\u{feff}{header}\r\n")  // Excel needs this mark to read UTF-8.

  columns = csv.column_names<T>()
  var sheet = csv.Writer.for_people(',', columns.map(column => format_of(column)))
  sheet.use_header(columns)
  db.each_batch(query.select<WithHours<T>>(), (batch: List<WithHours<T>>) => {
    var rows = ""
    for each in batch {
      sheet.write_record(each.found.value) catch _ { panic("each field fits in a cell") }
      rows.add(sheet.take_text().trim_suffix("\r\n"))
      end_row_with(edit rows, each.hours.value)
    }

    spool.add(rows)
  })
}

// These go round the Writer, which would quote every cell of a row that has a negative number.
fn end_row_with(edit rows: Text, hours: HoursChange) {
  changes = [
    hours.driving_change,
    hours.on_duty_change,
    hours.eleven_hour_change,
    hours.fourteen_hour_change,
    hours.rest_break_change,
    hours.breach_change,
  ]
  for minutes in changes {
    rows.push(',')
    rows.add_int(minutes)
  }

  rows.add("\r\n")
}

fn send(edit out: http.Stream, name: Str, edit spool: Spool) {
  claim never uses db.Db

  out.send_with(http.bytes(200, sheets.content_type, []).as_attachment(name), body => {
    body.set_length(spool.size)
    var at: Size = 0
    while spool.next(edit at) is some(chunk) { body.add(chunk) }
  })
}
