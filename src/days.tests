import server/scenarios
import ./helpers/replies { added, texts_in }
import ./helpers/requests {
  joined, logged_in, long_day, new_carrier, new_driver, send_assignment, send_day,
}
import ./helpers/scenes { with_server }

test "a day's log is loaded once, by a supervisor, and has to cover the day" with scenarios {
  with_server(() => {
    admin = logged_in("admin")
    dana = new_driver(admin, new_carrier(admin, "Acme"), "Dana")
    for (right, wrong) in [
      (`"start":0,`, `"start":1,`),
      (`"start":360`, `"start":361`),
      (`"start":360`, `"start":359`),
      (`"end":420`, `"end":360`),
      (`1440`, `1439`),
      (`1440`, `1441`),
      (`sleeper`, `napping`),
    ] {
      expect send_day(admin, dana, "2027-01-10", long_day.replace(right, wrong)).status() == 400
    }

    expect send_day(admin, dana, "2027-02-29").status() == 400
    expect send_day(admin, "{uuid.nil}", "2027-01-10").status() == 404
    expect send_day(joined(admin, "ann").client, dana, "2027-01-10").status() == 403
    expect send_day(admin, dana, "2027-01-10").status() == 201
    expect send_day(admin, dana, "2027-01-10").status() == 409
  })
}

test "an auditor sees each carrier's days from the first of its period to the last" with scenarios {
  with_server(() => {
    admin = logged_in("admin")
    (ann, acme, bolt) =
      (joined(admin, "ann"), new_carrier(admin, "Acme"), new_carrier(admin, "Bolt"))
    (dana, eli) = (new_driver(admin, acme, "Dana"), new_driver(admin, bolt, "Eli"))
    for day in ["2027-01-21", "2027-01-20", "2027-01-10", "2027-01-09"] {
      _ = (added(send_day(admin, dana, day)), added(send_day(admin, eli, day)))
    }

    _ = added(send_assignment(admin, ann.id, acme, "2027-01-10", "2027-01-20"))
    expect ann.client.get("/drivers/{eli}/days").status() == 404

    _ = added(send_assignment(admin, ann.id, bolt, "2027-01-21", "2027-01-21"))
    expect texts_in(ann.client.get("/drivers/{dana}/days"), "day") == ["2027-01-10", "2027-01-20"]
    expect texts_in(ann.client.get("/drivers/{eli}/days"), "day") == ["2027-01-21"]
    expect texts_in(admin.get("/drivers/{eli}/days"), "day").size == 4
  })
}
