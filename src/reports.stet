// Searches of edits and findings, downloaded as sheets for the audit report.
import csv { Csv }
import settings
import sql { Row }
import server/db
import server/db_query { Query }
import server/exports
import server/http
import server/sheets
import server/verbs { Verbs }
import ./access { Viewer }
import ./search { FoundEdit, FoundFinding, Search }

// A sheet is written to a temporary file here, so that it needn't fit in memory, and a slow client
// doesn't hold a connection to the database.
pub data SpoolFolder { path: Path }

pub fn add_routes(edit router: http.Router<Text>) {
  router.with(exports.long, group => {
    group.stream("GET /edits.csv", download_edits)
    group.stream("GET /findings.csv", download_findings)
  })
}

fn download_edits(viewer: Viewer, edit out: http.Stream, wanted: Search) {
  send<FoundEdit>(viewer, edit out, "edits.csv", search.edit_query(viewer, wanted))
}

fn download_findings(viewer: Viewer, edit out: http.Stream, wanted: Search) {
  send<FoundFinding>(viewer, edit out, "findings.csv", search.finding_query(viewer, wanted))
}

fn send<T: Row + Csv + Owned>(viewer: Viewer, edit out: http.Stream, name: Str, query: Query) {
  exports.send_with(
    settings.Given<SpoolFolder>.get().path,
    viewer.caller.id,
    exports.File { name, content_type: sheets.content_type },
    spool => {
      var sheet = csv.Writer.for_people(',')
      sheet.write_header<T>()
      sheets.add(edit spool, edit sheet)
      db.each_batch(query.select<T>(), (batch: List<T>) => {
        for each in batch {
          sheet.write_record(each) catch _ { panic("each field fits in a cell") }
        }

        sheets.add(edit spool, edit sheet)
      })
    },
    () => true,  // The sheet has only what they could see when they asked for it.
    edit out,
  )
}
