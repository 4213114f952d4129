import tasks
import server/scenarios { wait }
import ./helpers/audits { audit_with_hidden_edits }
import ./helpers/replies { added, sizes_at }
import ./helpers/requests { joined, search_path, send_assignment, send_finding }
import ./helpers/scenes { with_server }

test "a finding shows its author, its time and the edit that it's about" with scenarios {
  with_server(() => {
    audit = audit_with_hidden_edits()
    ann = audit.ann.client
    id = added(send_finding(ann, audit.edit_ids[40]))
    wait(1s)
    _ = added(send_finding(ann, audit.edit_ids[30], "honest_correction"))

    found = ann.get(search_path("/findings", `verdict = "improper"`))
    expect found.int_at("total") == 1 and found.text_at("items.0.id") == id
    expect found.text_at("items.0.auditor") == "ann"
    expect found.text_at("items.0.note") == "Fuel receipt at 10:15"
    expect found.text_at("items.0.recorded_at").starts_with("2027-03-01T09:")
    expect found.text_at("items.0.edit_id") == audit.edit_ids[40]
    expect found.text_at("items.0.driver") == "Eli"

    expect sizes_at(audit.admin, search_path("/findings", "")) == [30, 40]
    expect sizes_at(ann, search_path("/findings", "", "recorded_at")) == [40, 30]
    expect sizes_at(ann, search_path("/edits", "findings = 0")) == [10, 20]
    expect sizes_at(ann, search_path("/edits", "findings = 1")) == [30, 40]
  })
}

test "only an auditor who sees an edit records a finding on it" with scenarios {
  with_server(() => {
    audit = audit_with_hidden_edits()
    ann = audit.ann.client
    for hidden in [100, 200, 300] {
      expect send_finding(ann, audit.edit_ids[hidden]).status() == 404
    }

    expect send_finding(audit.admin, audit.edit_ids[10]).status() == 403
    expect send_finding(ann, audit.edit_ids[10], "guilty").status() == 400
    expect send_finding(ann, audit.edit_ids[10], note: "").status() == 400
    expect audit.admin.get("/findings").int_at("total") == 0
  })
}

test "a finding is seen by whoever sees its edit, and outlasts its author's assignment"
    with scenarios {
  with_server(() => {
    audit = audit_with_hidden_edits()
    bo = joined(audit.admin, "bo")
    assignment = added(send_assignment(audit.admin, bo.id, audit.acme, "2027-01-09", "2027-01-10"))
    for size in [100, 30] { _ = added(send_finding(bo.client, audit.edit_ids[size])) }
    expect sizes_at(audit.ann.client, search_path("/findings", "")) == [30]

    expect audit.admin.delete("/assignments/{assignment}").status() == 204
    expect bo.client.get("/findings").int_at("total") == 0
    expect send_finding(bo.client, audit.edit_ids[30]).status() == 404
    expect sizes_at(audit.admin, search_path("/findings", `auditor = "bo"`)) == [100, 30]

    expect audit.admin.post("/accounts/{bo.id}/disable", "").status() == 204
    expect sizes_at(audit.ann.client, search_path("/findings", `auditor = "bo"`)) == [30]
  })
}

test "a finding that races with a withdrawal is either saved or refused" with scenarios {
  with_server(() => {
    audit = audit_with_hidden_edits()
    bo = joined(audit.admin, "bo")
    assignment = added(send_assignment(audit.admin, bo.id, audit.acme))
    statuses = simulate(only: [], () => tasks.map_index(3, i => match i {
      0 => send_finding(audit.ann.client, audit.edit_ids[10]).status()
      1 => audit.admin.delete("/assignments/{assignment}").status()
      else => send_finding(bo.client, audit.edit_ids[10]).status()
    }))

    saved = audit.admin.get("/findings").int_at("total")
    expect (statuses == [201, 204, 201] and saved == 2)
      or (statuses == [201, 204, 404] and saved == 1)
  })
}
