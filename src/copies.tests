// An edit that's sent again is never loaded again.
import random { Rng }
import sim
import sql
import tasks
import server/scenarios { Reply, TestClient, move_clock }
import ./helpers/audits { danas_day, danas_log, edit_a, edit_b }
import ./helpers/draws { pick }
import ./helpers/replies { added, moment }
import ./helpers/requests { SentEdit, joined, logged_in, new_carrier, new_day, send_edit }
import ./helpers/scenes { with_server, with_upgraded_server }

fn is_refused_as_copy(reply: Reply) -> Bool {
  reply.status() == 409 and reply.text_at("code") == "already_loaded"
}

test "a copy of an edit is refused, unless it's a retry under a key that still holds"
    with scenarios {
  with_server(() => {
    admin = logged_in("admin")
    (sue, day) = (joined(admin, "sue", "supervisor"), danas_day(admin, new_carrier(admin, "Acme")))
    keyed = admin.with_header("idempotency-key", "e1")
    id = added(send_edit(keyed, day, edit_a))
    _ = added(send_edit(admin, day, edit_b))
    expect added(send_edit(keyed, day, edit_a)) == id

    expect is_refused_as_copy(send_edit(admin, day, edit_a))
    expect is_refused_as_copy(
      send_edit(sue.client.with_header("idempotency-key", "e1"), day, edit_a)
    )
    in_new_york = SentEdit { ..edit_a, edited_at: "2027-01-05T04:00:00-05:00" }
    expect is_refused_as_copy(send_edit(admin, day, in_new_york))
    expect admin.get(day).int_at("edits.size") == 2 and admin.get(day).json_at("difference") == "[]"

    _ = added(send_edit(admin, day, SentEdit { ..edit_a, reason: "Fix" }))
    for edited_at in ["2027-01-05T09:00:00.000001Z", "2027-01-06T00:00:00Z"] {
      _ = added(send_edit(admin, day, SentEdit { ..edit_a, edited_at }))
    }

    raced = SentEdit { ..edit_a, edited_at: "2027-01-04T23:59:59.999999Z" }
    replies = tasks.map_index(16, _ => send_edit(admin, day, raced))
    expect replies.count(reply => reply.status() == 201) == 1
    expect replies.count(reply => is_refused_as_copy(reply)) == 15
    expect admin.get(day).int_at("edits.size") == 6
  })
}

test "an upgrade keeps the copies that there are, and allows no more" with scenarios {
  inserts: [Sql] = [
    "insert into carrier (name) values ('Acme')",
    "insert into driver (carrier_id, name) select id, 'Dana' from carrier",
    """
      insert into duty_day (carrier_id, driver_id, day, original)
      select carrier_id, id, '2027-01-04', {danas_log}::text::jsonb from driver
      """,
    """
      insert into edit
      select gen_random_uuid(), id, n, 'Kim', '2027-01-05T09:00:00Z', 'fix', 1080, 1140, 'on_duty',
        size, -size, size, -size, 0, -size, -size
      from duty_day, (values (0, 60), (1, 0)) as loads (n, size)
      """,
  ]
  with_upgraded_server(:before_refusing_copies, inserts, () => {
    admin = logged_in("admin")
    day = "/drivers/{admin.get("/drivers").text_at("items.0.id")}/days/2027-01-04"
    expect admin.get(day).int_at("edits.size") == 2
    expect is_refused_as_copy(send_edit(admin, day, edit_a))

    // This was made first, so both of the copies are measured again.
    _ = added(send_edit(admin, day, SentEdit { ..edit_a, edited_at: "2027-01-05T08:00:00Z" }))
    _ = added(send_edit(admin, day, edit_b))
    expect admin.get(day).int_at("edits.size") == 4 and admin.get(day).json_at("difference") == "[]"
  })
}

// ## Drawn loads

// The edits that a carrier made. Each differs from the first in just one way, and as little as it
// can.
fn near_twins(day_paths: [Text]) -> List<(Text, SentEdit)> {
  first = SentEdit { ..edit_a, reason: "café" }
  on_one_day: List<SentEdit> = [
    SentEdit { ..first, editor: "kim" },
    SentEdit { ..first, editor: "Kim " },
    SentEdit { ..first, reason: "Café" },
    SentEdit { ..first, reason: "cafe\u{301}" },
    SentEdit { ..first, edited_at: "2027-01-05T09:00:00.000001Z" },
    SentEdit { ..first, start: first.start + 1 },
    SentEdit { ..first, end: first.end + 1 },
    SentEdit { ..first, status: "driving" },
  ]
  day_paths.map(path => (copy path, copy first))
    + on_one_day.map(sent => (copy day_paths[0], copy sent))
}

fn in_drawn_offset(edit rng: Rng, utc: Str) -> Text {
  (ahead, offset) = pick(edit rng, [(0h, "Z"), (-10h, "-10:00"), (330m, "+05:30")])
  "{moment(utc) + ahead}".replace("Z", offset)
}

test "however edits are sent again, each is loaded once, and no copy changes a replay" (
  seed: sim.Seed,
) with scenarios {
  set_time_limit(5m)
  with_server(() => {
    var rng = random.new(seed)
    admin = logged_in("admin")
    var senders: List<TestClient> = [copy admin, joined(admin, "sue", "supervisor").client]
    acme = new_carrier(admin, "Acme")
    (day, other_driver) = (danas_day(admin, acme), danas_day(admin, acme))
    other_day = new_day(admin, admin.get(day).text_at("driver.id"), "2027-01-05")
    made = near_twins([copy day, other_driver, other_day])

    var loaded = Set<Int>(), first_replies = Map<(Int, Text), Text>()
    for _ in 0..50 {
      if rng.chance(0.05) {
        move_clock(25h)
        senders = ["admin", "sue"].map(name => logged_in(name))
        first_replies = Map()
      }

      (who, which) = (rng.below(2), rng.below(made.size))
      (path, sent) = made[which]
      edited_at = in_drawn_offset(edit rng, sent.edited_at)
      key = if rng.chance(0.7) { "{which}-{edited_at}" } else { "" }
      sender = if key == "" {
        senders[who]
      } else {
        senders[who].with_header("idempotency-key", key)
      }

      before = sender.get(path)
      reply = send_edit(sender, path, SentEdit { ..sent, edited_at })
      after = sender.get(path)
      if not loaded.has(which) {
        expect reply.status() == 201
          and after.int_at("edits.size") == before.int_at("edits.size") + 1
        loaded.add(which)
        if key != "" { first_replies[(who, key)] = reply.body }
      } else {
        expect after.body == before.body
        match first_replies.get((who, key)) {
          some(first) => expect reply.status() == 201 and reply.body == first
          none => expect is_refused_as_copy(reply)
        }
      }
    }
  })
}
