// These send statements that no route does, to see that the database itself keeps the rules.
import sql
import server/scenarios
import server/test_db
import ./helpers/audits { audit_with_hidden_edits }
import ./helpers/replies { added }
import ./helpers/requests { new_driver, send_day, send_finding }
import ./helpers/scenes { by_hand, with_server }

// Returns why the statement was refused, or none if it was saved.
fn refusal(statement: Sql) -> Text? {
  by_hand(statement) catch e { return "{e}" }
  none
}

fn recorded() -> List<List<Text?>> {
  test_db.rows("""
    select duty_day::text from duty_day union all select edit::text from edit
    union all select finding::text from finding order by 1
    """)
}

test "no statement rewrites or removes a log, an edit or a finding" with scenarios {
  with_server(() => {
    audit = audit_with_hidden_edits()
    _ = added(send_finding(audit.ann.client, audit.edit_ids[10]))

    // Nothing refers to this log, or to the edit of size 20, so no foreign key protects them.
    _ = added(send_day(audit.admin, new_driver(audit.admin, audit.acme, "Gus"), "2027-03-03"))
    before = recorded()
    cases: [(Str, Sql)] = [
      ("log_is_final", "update duty_day set original = '[]'"),
      ("log_is_final", "update duty_day set day = '2027-03-04' where day = '2027-03-03'"),
      ("log_is_kept", "delete from duty_day where day = '2027-03-03'"),
      ("edit_is_final", "update edit set id = gen_random_uuid() where size = 20"),
      (
        "edit_is_final",
        """
          update edit set day_id = (select id from duty_day where day = '2027-03-03') where size = 20
          """,
      ),
      ("edit_is_final", "update edit set load_order = 1"),
      ("edit_is_final", "update edit set editor = 'Someone else'"),
      ("edit_is_final", "update edit set edited_at = now()"),
      ("edit_is_final", "update edit set reason = 'A better one'"),
      ("edit_is_final", "update edit set start = 0"),
      ("edit_is_final", `update edit set "end" = 1440`),
      ("edit_is_final", "update edit set status = 'driving'"),
      ("edit_is_kept", "delete from edit where size = 20"),
      ("finding_is_final", "update finding set verdict = 'honest_correction'"),
      ("finding_is_kept", "delete from finding"),
    ]
    for (rule, statement) in cases { expect refusal(statement) == "it broke the rule {rule}" }
    expect refusal("truncate finding") is not none
    expect recorded() == before
    expect refusal("update edit set size = 0, breach_change = 0") is none
  })
}

test "an older build can't load an edit without its changes in hours" with scenarios {
  with_server(() => {
    _ = audit_with_hidden_edits()
    before = recorded()
    expect refusal("""
      insert into edit (day_id, load_order, editor, edited_at, reason, start, "end", status, size)
      select id, 1, 'Dispatch', now(), 'Forgot', 1080, 1140, 'sleeper', 60 from duty_day
      """)
      is not none
    expect recorded() == before
  })
}
