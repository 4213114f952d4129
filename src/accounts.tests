import server/scenarios { Reply, TestClient, anonymous, as_user, move_clock }
import ./main { added, with_server }

pub data Person { id: Text, client: TestClient }

fn send_login(name: Str, password: Str) -> Reply {
  anonymous().post("/login", json.object().put("name", name).put("password", password).finish())
}

pub fn logged_in(name: Str) -> TestClient {
  as_user(name).with_login(send_login(name, "a password for {name}"))
}

pub fn send_invitation(by: TestClient, name: Str, role: Str) -> Reply {
  by.post("/accounts", json.object().put("name", name).put("role", role).finish())
}

pub fn accept(invitation: Reply) -> Reply {
  body = json.object()
    .put("code", invitation.text_at("code"))
    .put("password", "a password for {invitation.text_at("name")}")
  anonymous().post("/join", body.finish())
}

pub fn joined(invited_by: TestClient, name: Str, role: Str = "auditor") -> Person {
  invitation = send_invitation(invited_by, name, role)
  id = added(invitation)
  expect accept(invitation).status() == 204
  Person { id, client: logged_in(name) }
}

test "an invitation works once, and a new one ends the last" with scenarios {
  with_server(() => {
    admin = logged_in("admin")
    first = send_invitation(admin, "ann", "auditor")
    second = send_invitation(admin, "ann", "auditor")
    expect send_login("ann", "a password for ann").status() == 401
    expect accept(first).status() == 403
    expect accept(second).status() == 204
    expect accept(second).status() == 403
    expect send_login("ann", "a password for ann").text_at("role") == "auditor"

    // Otherwise a supervisor could take over her account.
    expect send_invitation(admin, "ann", "auditor").status() == 409
  })
}

test "only a supervisor manages accounts, and only those of a lower rank" with scenarios {
  with_server(() => {
    admin = logged_in("admin")
    sue = joined(admin, "sue", "supervisor")
    (sam, ann) = (joined(sue.client, "sam", "supervisor"), joined(sue.client, "ann"))
    expect send_invitation(ann.client, "bo", "auditor").status() == 403
    expect send_invitation(admin, "bo", "admin").status() == 400
    expect ann.client.get("/accounts").status() == 403
    expect sue.client.get("/accounts").int_at("items.size") == 4

    expect sue.client.post("/accounts/{sam.id}/disable", "").status() == 403
    expect admin.post("/accounts/{sam.id}/disable", "").status() == 204
    expect sam.client.get("/accounts").status() == 401
  })
}

test "a disabled auditor is shut out until they're enabled" with scenarios {
  with_server(() => {
    admin = logged_in("admin")
    ann = joined(admin, "ann")
    expect admin.post("/accounts/{ann.id}/disable", "").status() == 204
    expect ann.client.post("/logout", "").status() == 401
    expect send_login("ann", "a password for ann").status() == 403
    expect admin.post("/accounts/{ann.id}/enable", "").status() == 204
    expect send_login("ann", "a password for ann").status() == 200
  })
}

test "a new password or a logout ends a session" with scenarios {
  with_server(() => {
    first = logged_in("admin")
    wrong = `{"old_password": "a wrong guess", "password": "something else entirely"}`
    expect first.post("/password", wrong).status() == 403
    changed = first.post("/password", wrong.replace("a wrong guess", "a password for admin"))
    second = as_user("admin").with_login(changed)
    expect first.get("/accounts").status() == 401
    expect second.post("/logout", "").status() == 204
    expect second.get("/accounts").status() == 401
    expect send_login("admin", "something else entirely").status() == 200
  })
}

test "disabling a supervisor ends the invitations that are still open in their name"
    with scenarios {
  with_server(() => {
    admin = logged_in("admin")
    sue = joined(admin, "sue", "supervisor")
    (ann, way_back) = (joined(sue.client, "ann"), send_invitation(sue.client, "sam", "supervisor"))
    _ = send_invitation(sue.client, "bo", "auditor")
    renewed = send_invitation(admin, "bo", "auditor")
    expect admin.post("/accounts/{sue.id}/disable", "").status() == 204
    expect accept(way_back).status() == 403
    expect accept(renewed).status() == 204
    expect ann.client.get("/carriers").status() == 200
  })
}

test "an invitation's code lasts a week" with scenarios {
  with_server(() => {
    admin = logged_in("admin")
    (ann, bo) = (send_invitation(admin, "ann", "auditor"), send_invitation(admin, "bo", "auditor"))
    move_clock(7 * 24h - 1m)
    expect accept(ann).status() == 204
    move_clock(2m)
    expect accept(bo).status() == 403
  })
}
