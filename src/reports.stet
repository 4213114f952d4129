// Searches of edits and findings, downloaded as sheets for the audit report.
import csv { Csv }
import sql { Row }
import server/db
import server/db_query { Query }
import server/http
import server/sheets
import server/verbs { Verbs }
import ./access { Viewer }
import ./search { FoundEdit, FoundFinding, Search }

pub fn add_routes(edit router: http.Router<Text>) {
  // A download holds a connection to the database, so a slow client can't keep one for ever.
  router.with(http.Options { time_limit: 10m }, group => {
    group.stream("GET /edits.csv", download_edits)
    group.stream("GET /findings.csv", download_findings)
  })
}

fn download_edits(viewer: Viewer, edit out: http.Stream, wanted: Search) {
  send<FoundEdit>(edit out, "edits.csv", search.edit_query(viewer, wanted))
}

fn download_findings(viewer: Viewer, edit out: http.Stream, wanted: Search) {
  send<FoundFinding>(edit out, "findings.csv", search.finding_query(viewer, wanted))
}

// Sends the rows as they're read, so that a sheet needn't fit in memory.
fn send<T: Row + Csv + Owned>(edit out: http.Stream, name: Str, query: Query) {
  claim never uses db.Db

  out.send_with(http.bytes(200, sheets.content_type, []).as_attachment(name), body => {
    var sheet = csv.Writer.for_people(',')
    sheet.write_header<T>()
    body.add("\u{feff}{sheet.take_text()}")  // Excel needs this mark to read UTF-8.
    db.each_batch(query.select<T>(), (batch: List<T>) => {
      for each in batch {
        sheet.write_record(each) catch _ { panic("each field fits in a cell") }
      }

      body.add(sheet.take_text())
    })
  })
}
