// Searches of edits and findings, a page at a time.
import json { Json }
import sql { Row }
import server/db
import server/db_query { Query }
import server/http { Request }
import server/row
import server/verbs { Verbs }
import ./access { Viewer }
import ./fields { Paging }
import ./parameters
import ./queries { Search }
import ./search_rows { FoundEdit, FoundFinding, WithHours }
import ./turns

pub fn add_routes(edit router: http.Router<Text>) {
  router.read("GET /edits", search_edits)
  router.read("GET /findings", search_findings)
}

// One page. `total` counts the matches on all of the pages.
data Results<T> { items: List<T>, next: Text?, total: Int }
Results<T: Json> is Json

fn search_edits(
  viewer: Viewer,
  request: Request,
  search: Search,
  paging: Paging,
) -> Results<WithHours<FoundEdit>> {
  parameters.allow_only(request, queries.parameter_names)
  results<WithHours<FoundEdit>>(viewer, queries.edit_query(viewer, search), paging)
}

fn search_findings(
  viewer: Viewer,
  request: Request,
  search: Search,
  paging: Paging,
) -> Results<WithHours<FoundFinding>> {
  parameters.allow_only(request, queries.parameter_names)
  results<WithHours<FoundFinding>>(viewer, queries.finding_query(viewer, search), paging)
}

// The turn comes first, so that a search holds no connection while it waits.
fn results<T: Row + Owned>(viewer: Viewer, query: Query, paging: Paging) -> Results<T> {
  turns.run("search", viewer, () => db.snapshot(tx => {
    page = query.page_in<T>(edit tx, paging.page())
    total = row.required(tx.one<Int>(query.select_count()))
    Results { items: page.items, next: page.next, total }
  }))
}
