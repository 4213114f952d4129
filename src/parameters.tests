import csv
import server/scenarios { Reply }
import ./helpers/audits { audit_with_findings }
import ./helpers/requests { logged_in, new_carrier, new_driver, search_path }
import ./helpers/scenes { with_server }

fn expect_refused(reply: Reply, parameter: Str) {
  expect reply.status() == 400
  expect reply.text_at("error").contains(parameter)

  // As in ?=1, which has no name to give.
  if not parameter.is_empty() { expect reply.text_at("field") == parameter }
}

fn row_count(sheet: Reply) -> Int { csv.rows(sheet.body, ',').size - 1 }

test "a search, a sheet or a list refuses a query parameter that it doesn't take" with scenarios {
  with_server(() => {
    audit = audit_with_findings()
    ann = audit.ann.client
    expect_refused(ann.get("/findings.csv?carrier=Bolt"), "carrier")
    expect_refused(ann.get("/edits?filtre=x"), "filtre")
    expect_refused(ann.get("/drivers?carrier=Bolt"), "carrier")
    expect_refused(ann.get("/carriers?filter=x"), "filter")

    expect row_count(ann.get(search_path("/findings.csv", `carrier = "Bolt"`))) == 1
    expect row_count(ann.get("/edits.csv?limit=1")) == 2
    expect ann.get("/drivers?carrier_id={audit.bolt}&limit=5").int_at("items.size") == 1
  })
}

// Each name that some route takes, with a value that it accepts there.
const known: [(Str, Str)] = [
  ("filter", "true"),
  ("sort", "day"),
  ("limit", "1"),
  ("after", ""),
  ("carrier_id", "00000000-0000-0000-0000-000000000000"),
]

// Every search, sheet and list, with the names that README.md gives it.
fn listings(driver_id: Str) -> List<(Text, Text)> {
  [
    ("/edits", "filter sort limit after"),
    ("/findings", "filter sort limit after"),
    ("/edits.csv", "filter sort limit after"),
    ("/findings.csv", "filter sort limit after"),
    ("/assignments", "limit after"),
    ("/carriers", "limit after"),
    ("/drivers", "carrier_id limit after"),
    ("/drivers/{driver_id}/days", "limit after"),
    ("/accounts", ""),
  ]
}

test "each search, sheet and list takes its own parameters, and names any other" (drawn: Text)
    with scenarios {
  with_server(() => {
    admin = logged_in("admin")
    for (path, taken) in listings(new_driver(admin, new_carrier(admin, "Acme"), "Dana")) {
      own = known
        .filter(((name, _)) => taken.words().has(name))
        .map(((name, value)) => "{name}={value}")
        .join("&")
      expect admin.get("{path}?{own}").status() == 200

      near_misses = known.flat_map(((name, _)) => [Text(name), name.upper_ascii(), "{name}[]"])
      for name in near_misses + [drawn.first_bytes(60)] {
        if taken.words().has(name) { continue }
        sent = name.percent_encode()
        expect_refused(admin.get("{path}?{own}&{sent}=1"), name)
        expect_refused(admin.get("{path}?{sent}=&{own}"), name)
      }
    }
  })
}

test "a sheet ignores any limit, and other routes ignore any parameter" with scenarios {
  with_server(() => {
    audit = audit_with_findings()
    expect row_count(audit.admin.get("/findings.csv?limit=0&limit=x&after=nonsense")) == 2
    expect audit.admin.get("/healthz?x=1").status() == 200
    expect audit.admin.get("{audit.day_paths[0]}?x=1").status() == 200
    expect audit.admin.post("/carriers?x=1", `{"name": "Cargo"}`).status() == 201
  })
}
