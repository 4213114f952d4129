import csv
import server/scenarios { Reply }
import ./main { with_server }
import ./search { new_audit, with_search }

fn expect_refused(reply: Reply, parameter: Str) {
  expect reply.status() == 400
  expect reply.text_at("field") == parameter and reply.text_at("error").contains(parameter)
}

fn row_count(sheet: Reply) -> Int { csv.rows(sheet.body, ',').size - 1 }

test "a search, a sheet or a list refuses a query parameter that it doesn't take" with scenarios {
  with_server(() => {
    audit = new_audit()
    ann = audit.ann.client
    expect_refused(ann.get("/findings.csv?carrier=Bolt"), "carrier")
    expect_refused(ann.get("/edits?filtre=x"), "filtre")
    expect_refused(ann.get("/drivers?carrier=Bolt"), "carrier")
    expect_refused(ann.get("/carriers?filter=x"), "filter")

    expect row_count(ann.get(with_search("/findings.csv", `carrier = "Bolt"`))) == 1
    expect row_count(ann.get("/edits.csv?limit=1")) == 2
    expect ann.get("/drivers?carrier_id={audit.bolt}&limit=5").int_at("items.size") == 1
  })
}
