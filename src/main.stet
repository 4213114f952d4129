// A desk where auditors review the edits that carriers made to duty logs. NOTES.md lists its rules.
//
// Settings: DATABASE_URL, HOST, PORT, HOSTS, and ADMIN_NAME and ADMIN_PASSWORD for the admin
// who's added at startup, and who can disable other admins.

import cores
import settings
import server/account
import server/config
import server/db { Db }
import server/db_query
import server/http
import server/members
import server/members_sql
import server/password_reset
import server/session
import server/session_sql
import ./access { Role }
import ./accounts
import ./assignments
import ./carriers
import ./database
import ./days
import ./edits
import ./findings
import ./measures
import ./parameters
import ./replays
import ./reports
import ./search
import ./turns
import ./upgrade

// A stranger can only log in, join, or ask whether the server is up.
claim before http.Router.adds(_, route, _) {
  route.entry is :credential | :maybe_staff | :staff
    or route.text is "POST /login" | "POST /join" | "GET /healthz"
}

// Apart from their own account, all that an auditor can save is a finding. A download only writes a
// temporary file, since it has to be added by reports.add_routes, whose claims cover its handler.
claim never uses http.Router.writes_stream except [reports.add_routes]

claim before http.Router.adds(_, route, streams) {
  route.entry is :staff
    or not route.writes
    or route.text is "POST /login" | "POST /join" | "POST /logout" | "POST /password"
      | "POST /edits/:id/findings"
    or (streams and route.text is "GET /edits.csv" | "GET /findings.csv")
}

// Nor can a new handler on one of those routes save anything else.
claim never uses db.Db.write except [
  // An auditor can reach these.
  accounts.join,
  findings.record,

  // These need a supervisor.
  accounts.invite,
  accounts.disable,
  assignments.assign,
  assignments.withdraw,
  carriers.add_carrier,
  carriers.add_driver,
  days.add_day,
  edits.add_edit,

  // No route reaches this.
  upgrade.measure_old_edits,
]

// One function decides when the ranks don't protect an account.
claim never uses members.allowed_by_app except [accounts.permission_over]

// And one function gives roles, under claims that say who may give which.
claim never uses members.set_role except [accounts.invite]
claim never uses password_reset.invite_by_hand except [accounts.invite]

// Edits are only written by the functions whose claims keep their measures right.
claim never uses access.writable_edits except [edits.insert_edit]
claim never uses access.writable_measures except [measures.save_measures]
claim never uses edits.insert_edit except [edits.add_edit]
claim never uses measures.save_measures except [measures.update_measures]

// No request is served until the edits from before an upgrade have been measured.
claim before http.serve(_, _, _, _, _, _) { upgrade.measure_old_edits returned _ }

// A slow client holds nothing of the database's. One function reads a sheet's rows and sends
// nothing, and another sends it and reads no rows.
claim never uses db.each_batch except [reports.write_sheet]
claim never uses http.Stream.send_with except [reports.send]
claim never uses http.Stream.send_file
claim never uses http.Stream.write except [reports.send]

// A client's filter can be slow, so it's only run in one of that person's turns.
claim before db_query.Query.page_in(_, _, _, _) inside turns.run { true }
claim before db_query.Query.select_count(_) inside turns.run { true }
claim before db_query.Query.select(_) inside turns.run { true }

// No search, sheet or list is read until its request's parameters have been checked.
spec fn has_known_parameters() -> Bool { parameters.allow_only returned _ }

claim before db_query.build(_, _, _, _, _) inside http.run_route,
    reports.download_edits,
    reports.download_findings {
  has_known_parameters()
}

claim before db.page(_, _, _) inside http.run_route { has_known_parameters() }
claim before db.Tx.page(_, _, _, _) inside http.run_route { has_known_parameters() }
claim before members_sql.list(_, _) inside http.run_route { has_known_parameters() }

fn add_routes(edit router: http.Router<Text>) {
  // No request can act as the server itself, which reads every day and every edit.
  claim never uses access.Measurer.at_startup

  accounts.add_routes(edit router)
  carriers.add_routes(edit router)
  assignments.add_routes(edit router)
  days.add_routes(edit router)
  edits.add_routes(edit router)
  replays.add_routes(edit router)
  search.add_routes(edit router)
  findings.add_routes(edit router)
  reports.add_routes(edit router)
  router.health("/healthz", () => true)
}

fn main() {
  session.bearer_only()
  account.reserve_hash_memory()
  host = settings.host("HOST") else "127.0.0.1"
  port = settings.port("PORT") else 8080

  // A day whose status changes every minute takes about 70 KB.
  http_config = http.Config { max_body: 262_144, staff_role: Int(Role.supervisor) }

  // Check the settings first, since a migration can't be undone.
  http_config.validate(host)

  // Transactions behave as if they ran one at a time, so what a handler has checked is still true
  // when it commits.
  var opened = db.open_from_settings(db.all_serializable())
  opened.migrate<database.Migrations>()
  named_admin = with Db = opened {
    upgrade.measure_old_edits()
    members.add_admin_from_env("ADMIN_NAME", "ADMIN_PASSWORD", database.accounts, Int(Role.admin))
    accounts.find_named_admin()
  }

  cores.each(config.core_count(port), _ => {
    with Db = opened,
        session.Sessions = session_sql.in_db(),
        settings.Given = settings.give(named_admin) {
      http.serve(
        host,
        port,
        http_config,
        request => members_sql.identify_caller(request, database.accounts),
        http.json_errors,
        add_routes,
      )
    }
  })
}
