import random
import sim
import tasks
import server/scenarios { Reply, anonymous }
import ./helpers/draws { pick }
import ./helpers/replies { added, texts_in }
import ./helpers/requests { joined, logged_in, named, new_carrier, new_driver, send_assignment }
import ./helpers/scenes { with_server, with_upgraded_server }

test "only a supervisor adds a carrier, and it needs a name of its own" with scenarios {
  with_server(() => {
    admin = logged_in("admin")
    expect anonymous().post("/carriers", named("Acme")).status() == 401
    expect joined(admin, "ann").client.post("/carriers", named("Acme")).status() == 403
    _ = added(admin.post("/carriers", named("Acme")))
    expect admin.post("/carriers", named("Acme")).status() == 409
    expect admin.post("/carriers", named(" ")).status() == 400
  })
}

fn expect_taken(reply: Reply) {
  expect reply.status() == 409 and reply.text_at("code") == "name_taken"
}

test "a name that differs only in case or in outer spaces is taken" with scenarios {
  with_server(() => {
    admin = logged_in("admin")
    _ = new_carrier(admin, "Acme")
    for twin in ["acme", "ACME", " Acme "] { expect_taken(admin.post("/carriers", named(twin))) }
    _ = new_carrier(admin, "Acme Freight")
  })
}

test "a name is kept as it was sent, unless it's an earlier one's twin" (seed: sim.Seed)
    with scenarios {
  with_server(() => {
    admin = logged_in("admin")
    var rng = random.new(seed), kept = Map<Text, Text>()
    for _ in 0..60 {
      edges = List.filled_by(2, _ => pick(edit rng, ["", "", " ", "  ", "\t", "\u{a0}"]))
      middle = pick(edit rng, ["Peña", "PEñA", "PEÑA", "A i", "a I", "a  i", "a İ", "a_i"])
      name = "{edges[0]}{middle}{edges[1]}"
      (reply, folded) = (admin.post("/carriers", named(name)), name.trim_chars(" ").lower_ascii())
      if kept.has(folded) {
        expect_taken(reply)
      } else {
        _ = added(reply)
        kept[folded] = name
      }
    }

    expect texts_in(admin.get("/carriers"), "name") == kept.values().sorted()
  })
}

test "when twins are added at once, just one of them is saved" with scenarios {
  with_server(() => {
    admin = logged_in("admin")
    names: [Str] = ["Acme", "ACME", "acme "]
    statuses = simulate(only: [], () => {
      tasks.map_index(3, i => admin.post("/carriers", named(names[i])).status())
    })

    expect statuses.sorted() == [201, 409, 409] and admin.get("/carriers").int_at("items.size") == 1
  })
}

test "an upgrade keeps the twins that there are, and allows no more" with scenarios {
  inserts: [Sql] = ["insert into carrier (name) values ('Acme'), ('acme'), ('Acme '), ('Bolt')"]
  with_upgraded_server(:before_refusing_twins, inserts, () => {
    admin = logged_in("admin")
    for name in ["Acme", "acme", "Acme ", "ACME", "bolt"] {
      expect_taken(admin.post("/carriers", named(name)))
    }

    expect texts_in(admin.get("/carriers"), "name") == ["Acme", "Acme ", "Bolt", "acme"]
  })
}

test "an auditor sees only the drivers of their carriers" with scenarios {
  with_server(() => {
    admin = logged_in("admin")
    (ann, acme, bolt) =
      (joined(admin, "ann"), new_carrier(admin, "Acme"), new_carrier(admin, "Bolt"))
    (dana, _) = (new_driver(admin, acme, "Dana"), new_driver(admin, bolt, "Eli"))
    _ = added(send_assignment(admin, ann.id, acme))
    expect admin.get("/drivers").int_at("items.size") == 2
    expect admin.get("/drivers?carrier_id={bolt}").text_at("items.0.name") == "Eli"

    seen = ann.client.get("/drivers")
    expect seen.int_at("items.size") == 1 and seen.text_at("items.0.id") == dana
    expect ann.client.get("/drivers?carrier_id={bolt}").int_at("items.size") == 0
    expect ann.client.post("/carriers/{acme}/drivers", named("Flo")).status() == 403
    expect admin.post("/carriers/{uuid.nil}/drivers", named("Flo")).status() == 404
  })
}
