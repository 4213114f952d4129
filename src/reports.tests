import json
import server/scenarios { Reply, anonymous, set_disk_fault }
import ./helpers/audits { audit_with_findings, audit_with_hidden_edits }
import ./helpers/replies { added }
import ./helpers/requests {
  SentEdit, new_day, new_driver, search_path, send_assignment, send_edit, send_finding,
}
import ./helpers/scenes { by_hand, with_server }

fn rows_of<T: Csv + Owned>(sheet: Reply) -> List<WithHours<T>> {
  csv.decode<WithHours<T>>(sheet.body, ',', csv.RecordOptions { unescape_formulas: true })
}

test "a sheet of edits has the same rows as the search, in the same order" with scenarios {
  with_server(() => {
    ann = audit_with_hidden_edits().ann.client
    sheet = ann.get(search_path("/edits.csv", "size >= 20", "-size"))
    expect sheet.header("content-type") == sheets.content_type
    expect sheet.header("content-disposition").contains("edits.csv")
    expect rows_of<FoundEdit>(sheet).map(each => each.found.value.details.value.size)
      == [40, 30, 20]
    expect json.encode(rows_of<FoundEdit>(sheet))
      == ann.get(search_path("/edits", "size >= 20", "-size")).json_at("items")

    // A carrier writes the reason, so it mustn't run as a formula.
    expect sheet.body.contains("'=1+1")

    expect rows_of<FoundEdit>(ann.get(search_path("/edits.csv", "size >= 100"))).is_empty()
    expect ann.get(search_path("/edits.csv", "size >")).status() == 400
    expect anonymous().get("/edits.csv").status() == 401
  })
}

test "a sheet of findings has each finding beside its edit" with scenarios {
  with_server(() => {
    audit = audit_with_hidden_edits()
    ann = audit.ann.client
    _ = added(send_finding(ann, audit.edit_ids[10], "inconclusive", "Two lines,\nand a café"))
    _ = added(send_finding(ann, audit.edit_ids[40]))
    rows = rows_of<FoundFinding>(ann.get("/findings.csv"))
    expect rows.map(each => each.found.value.details.value.size) == [40, 10]
    expect rows[1].found.value.note == "Two lines,\nand a café"
    expect json.encode(rows) == ann.get("/findings").json_at("items")
  })
}

test "a large sheet that doesn't fit on the disk is refused, and not cut short" with scenarios {
  with_server(() => {
    audit = audit_with_hidden_edits()
    ann = audit.ann.client
    day = new_day(audit.admin, new_driver(audit.admin, audit.acme, "Gus"), "2027-01-15")
    for start in 0..40 {
      _ = added(send_edit(audit.admin, day, SentEdit { reason: "🚚".repeat(2000), start }))
    }

    set_disk_fault(:full)
    for _ in 0..3 { expect ann.get("/edits.csv").status() == 507 }

    set_disk_fault(:ok)
    expect rows_of<FoundEdit>(ann.get("/edits.csv")).size == 44
  })
}

test "an id is written as it is, even if it resembles a number" with scenarios {
  with_server(() => {
    audit = audit_with_hidden_edits()
    by_hand("alter table edit alter id set default '23612576-e442-4191-9895-342053231864'")
    day = new_day(audit.admin, new_driver(audit.admin, audit.acme, "007"), "2027-01-15")
    id = added(send_edit(audit.admin, day))
    row = csv.rows(audit.ann.client.get(search_path("/edits.csv", `driver = "007"`)).body, ',')[1]
    expect row[0] == id

    // A spreadsheet would show this name as 7.
    expect row[4] == "'007"
  })
}

test "an auditor's downloads leave even their oldest assignment alone" with scenarios {
  with_server(() => {
    audit = audit_with_findings()
    ann = audit.ann.client
    _ = added(send_assignment(audit.admin, audit.ann.id, audit.acme, "1999-01-01", "1999-12-31"))
    for path in ["/edits.csv", "/findings.csv"] { expect ann.get(path).status() == 200 }
    expect ann.get("/assignments").int_at("items.size") == 3
  })
}

test "changes in hours are plain numbers, even beside text that's marked and quoted"
    with scenarios {
  with_server(() => {
    audit = audit_with_hidden_edits()
    day = new_day(audit.admin, new_driver(audit.admin, audit.acme, "Gus"), "2027-01-15")
    _ = added(send_edit(audit.admin, day, SentEdit { reason: "-1+1;=2\r\n" }))
    sheet = audit.ann.client.get(search_path("/edits.csv", `driver = "Gus"`))
    expect sheet.body.contains("'-1+1;'=2\r\n")
    expect sheet.body.ends_with(",-60,0,-60,0,-60,-60\r\n")
  })
}
