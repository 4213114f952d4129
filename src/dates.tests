// In a filter, a time that's compared with a date counts as its date in UTC.
import csv
import time
import server/scenarios { TestClient }
import ./helpers/audits { danas_day, edit_a, edit_b }
import ./helpers/replies { added }
import ./helpers/requests {
  SentEdit, joined, logged_in, new_carrier, search_path, send_assignment, send_edit, send_finding,
}
import ./helpers/scenes { with_server }

// Dana's log for 2027-01-04 has six edits. Returns its auditor, and the first edit's id.
fn six_edits() -> (TestClient, Text) {
  admin = logged_in("admin")
  (ann, acme) = (joined(admin, "ann"), new_carrier(admin, "Acme"))
  _ = added(send_assignment(admin, ann.id, acme, "2027-01-01", "2027-01-31"))
  day = danas_day(admin, acme)
  ids = [
    edit_a,
    edit_b,
    SentEdit { ..edit_a, reason: "Fix" },
    SentEdit { ..edit_a, edited_at: "2027-01-05T09:00:00.000001Z" },
    SentEdit { ..edit_a, edited_at: "2027-01-06T00:00:00Z" },
    SentEdit { ..edit_a, edited_at: "2027-01-04T23:59:59.999999Z" },
  ].map(sent => added(send_edit(admin, day, sent)))
  (ann.client, ids[0])
}

// Returns a search's total, which its sheet has to agree with.
fn matches(viewer: TestClient, route: Str, filter: Str) -> Int {
  total = viewer.get(search_path(route, filter)).int_at("total")
  expect csv.rows(viewer.get(search_path("{route}.csv", filter)).body, ',').size == total + 1
  total
}

test "a date in a filter covers all of that day's edits" with scenarios {
  with_server(() => {
    (ann, _) = six_edits()
    for (filter, total) in [
      ("edited_at = 2027-01-05", 4),
      ("edited_at != 2027-01-05", 2),
      ("edited_at < 2027-01-05", 1),
      ("edited_at <= 2027-01-05", 5),
      ("edited_at > 2027-01-05", 1),
      ("edited_at >= 2027-01-05", 5),
      ("2027-01-05 >= edited_at", 5),
      ("edited_at in (2027-01-04, 2027-01-06)", 2),
      ("edited_at <= 9999-12-31", 6),
      ("edited_at = day", 1),
      ("edited_at > day", 5),
      ("day = 2027-01-04T09:00:00Z", 6),
      ("edited_at <= 2027-01-05T00:00:00Z", 1),
    ] {
      expect (filter, matches(ann, "/edits", filter)) == (filter, total)
    }
  })
}

test "a date in a filter covers all of that day's findings" with scenarios {
  with_server(() => {
    (ann, id) = six_edits()
    _ = added(send_finding(ann, id))
    today = time.date(Clock.now())
    expect matches(ann, "/findings", "edited_at = 2027-01-05") == 1
    expect matches(ann, "/findings", "recorded_at = {today}") == 1
    expect matches(ann, "/findings", "recorded_at > {today}") == 0
  })
}

test "a list of dates and times works in the widest filter that's allowed, and in the deepest"
    with scenarios {
  with_server(() => {
    (ann, _) = six_edits()
    is_deep = each(false, true)
    var filter = "edited_at in (2027-01-05, 2027-01-06T00:00:00Z)"
    if not is_deep { filter += " or end=0".repeat(490) }
    expect matches(ann, "/edits", filter) == 5
    loop {
      filter = if is_deep { "end>0 and (end=0 or {filter})" } else { "{filter} or end=0" }
      reply = ann.get(search_path("/edits", filter))
      if reply.status() == 400 { break }
      expect reply.int_at("total") == 5
    }
  })
}

test "the limit on a filter's size counts it as it was sent" with scenarios {
  with_server(() => {
    (ann, _) = six_edits()

    // Each of these lists counts twice, and the usual order has four keys.
    widest = List.filled(248, "edited_at in (2027-01-05)").join(" or ")
    expect matches(ann, "/edits", widest) == 4
    expect ann.get(search_path("/edits", "{widest} or end=0")).text_at("error")
      == "the query has more than 500 comparisons and sort keys"
  })
}

test "a date that's refused is reported with the field that the client wrote" with scenarios {
  with_server(() => {
    reply = logged_in("admin").get(search_path("/edits", "edited_at > 0000-12-31"))
    expect reply.status() == 400 and reply.text_at("error").starts_with(`"edited_at" is a time`)
  })
}

test "a search can't name the columns that hold the times' dates" with scenarios {
  with_server(() => {
    admin = logged_in("admin")
    for route in ["/edits", "/findings"] {
      for field in ["edited_on", "recorded_on"] {
        expect admin.get(search_path(route, "{field} = 2027-01-05")).status() == 400
        expect admin.get(search_path(route, "", field)).status() == 400
      }
    }
  })
}
