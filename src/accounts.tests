import random
import sim
import tasks
import server/scenarios { Reply, as_user, move_clock, start }
import ./helpers/draws { pick }
import ./helpers/replies { texts_in }
import ./helpers/requests { Person, accept, joined, logged_in, send_invitation, send_login }
import ./helpers/scenes { by_hand, with_server }

test "an invitation works once, and a new one ends the last" with scenarios {
  with_server(() => {
    admin = logged_in("admin")
    first = send_invitation(admin, "ann", "auditor")
    second = send_invitation(admin, "ann", "auditor")
    expect send_login("ann", "a password for ann").status() == 401
    expect accept(first).status() == 403
    expect accept(second).status() == 204
    expect accept(second).status() == 403
    expect send_login("ann", "a password for ann").text_at("role") == "auditor"

    // Otherwise a supervisor could take over her account.
    expect send_invitation(admin, "ann", "auditor").status() == 409
  })
}

test "only a supervisor manages accounts, and only those of a lower rank" with scenarios {
  with_server(() => {
    admin = logged_in("admin")
    sue = joined(admin, "sue", "supervisor")
    (sam, ann) = (joined(admin, "sam", "supervisor"), joined(sue.client, "ann"))
    expect send_invitation(ann.client, "bo", "auditor").status() == 403
    expect send_invitation(admin, "bo", "admin").status() == 400
    expect ann.client.get("/accounts").status() == 403
    expect sue.client.get("/accounts").int_at("items.size") == 4

    expect sue.client.post("/accounts/{sam.id}/disable", "").status() == 403
    expect admin.post("/accounts/{sam.id}/disable", "").status() == 204
    expect sam.client.get("/accounts").status() == 401
  })
}

test "a disabled auditor is shut out until they're enabled" with scenarios {
  with_server(() => {
    admin = logged_in("admin")
    ann = joined(admin, "ann")
    expect admin.post("/accounts/{ann.id}/disable", "").status() == 204
    expect ann.client.post("/logout", "").status() == 401
    expect send_login("ann", "a password for ann").status() == 403
    expect admin.post("/accounts/{ann.id}/enable", "").status() == 204
    expect send_login("ann", "a password for ann").status() == 200
  })
}

test "a new password or a logout ends a session" with scenarios {
  with_server(() => {
    first = logged_in("admin")
    wrong = `{"old_password": "a wrong guess", "password": "something else entirely"}`
    expect first.post("/password", wrong).status() == 403
    changed = first.post("/password", wrong.replace("a wrong guess", "a password for admin"))
    second = as_user("admin").with_login(changed)
    expect first.get("/accounts").status() == 401
    expect second.post("/logout", "").status() == 204
    expect second.get("/accounts").status() == 401
    expect send_login("admin", "something else entirely").status() == 200
  })
}

test "disabling a supervisor ends the invitations that are still open in their name"
    with scenarios {
  with_server(() => {
    admin = logged_in("admin")
    sue = joined(admin, "sue", "supervisor")
    (ann, way_back) = (joined(sue.client, "ann"), send_invitation(sue.client, "sam", "auditor"))
    _ = send_invitation(sue.client, "bo", "auditor")
    renewed = send_invitation(admin, "bo", "auditor")
    expect admin.post("/accounts/{sue.id}/disable", "").status() == 204
    expect accept(way_back).status() == 403
    expect accept(renewed).status() == 204
    expect ann.client.get("/carriers").status() == 200
  })
}

test "an invitation's code lasts a week" with scenarios {
  with_server(() => {
    admin = logged_in("admin")
    (ann, bo) = (send_invitation(admin, "ann", "auditor"), send_invitation(admin, "bo", "auditor"))
    move_clock(7 * 24h - 1m)
    expect accept(ann).status() == 204
    move_clock(2m)
    expect accept(bo).status() == 403
  })
}

// ## Admins

// Starts the server again with this ADMIN_NAME, which adds that admin if the name is new.
fn name_admin(name: Str) {
  start(["ADMIN_NAME={name}", "ADMIN_PASSWORD=a password for {name}"])
}

fn person(name: Str) -> Person {
  login = send_login(name, "a password for {name}")
  Person { id: login.text_at("id"), client: as_user(name).with_login(login) }
}

fn Person.send(self, action: Str, to: Person) -> Int {
  @client.post("/accounts/{to.id}/{action}", "").status()
}

test "the admin whom the settings name disables and enables another" with scenarios {
  with_server(() => {
    name_admin("rosa")
    (admin, rosa) = (person("admin"), person("rosa"))
    way_back = send_invitation(admin.client, "sam", "supervisor")
    expect admin.send("disable", rosa) == 403
    expect rosa.send("disable", rosa) == 403

    expect rosa.send("disable", admin) == 204
    expect admin.client.get("/accounts").status() == 401
    login = send_login("admin", "a password for admin")
    expect login.status() == 403 and login.text_at("code") == "shut_out"
    expect accept(way_back).status() == 403

    // An invitation would let someone else choose the admin's password, or lower their role.
    expect send_invitation(rosa.client, "admin", "auditor").status() == 409
    expect rosa.client.post("/accounts/nobody/disable", "").status() == 404

    expect rosa.send("enable", admin) == 204
    expect send_login("admin", "a password for admin").text_at("role") == "admin"
    expect admin.client.get("/accounts").status() == 401
  })
}

test "an account is disabled or enabled only by a higher rank, or by the named admin"
    with scenarios {
  with_server(() => {
    name_admin("rosa")
    _ = (joined(logged_in("rosa"), "sue", "supervisor"), joined(logged_in("rosa"), "ann"))
    ranks: [(Str, Int)] = [("admin", 2), ("rosa", 2), ("sue", 1), ("ann", 0)]

    // Sue isn't an admin, and "newcomer" isn't added, for want of a password.
    setting = each("admin", "rosa", "ROSA", "sue", "newcomer", "")
    start(["ADMIN_NAME={setting}", "ADMIN_PASSWORD="])
    for (actor_name, actor_rank) in ranks {
      is_named = actor_rank == 2 and actor_name == setting.lower_ascii()
      for (target_name, target_rank) in ranks {
        (actor, target) = (person(actor_name), person(target_name))
        is_allowed = actor_rank > target_rank or (is_named and target_name != actor_name)
        expect actor.send("disable", target) == if is_allowed { 204 } else { 403 }
        expect target.client.get("/carriers").status() == if is_allowed { 401 } else { 200 }
        expect actor.send("enable", target) == if is_allowed { 204 } else { 403 }
      }
    }
  })
}

test "naming an admin who's disabled doesn't let them back in" with scenarios {
  with_server(() => {
    name_admin("rosa")
    (admin, rosa) = (person("admin"), person("rosa"))
    expect rosa.send("disable", admin) == 204
    name_admin("admin")
    expect send_login("admin", "a password for admin").status() == 403
    expect rosa.send("enable", admin) == 403
  })
}

test "when two admins disable each other at once, the named one stays, and the other's code ends"
    with scenarios {
  with_server(() => {
    name_admin("rosa")
    (admin, rosa) = (person("admin"), person("rosa"))
    replies = simulate(only: [], () => tasks.map_index(3, i => match i {
      0 => rosa.client.post("/accounts/{admin.id}/disable", "")
      1 => admin.client.post("/accounts/{rosa.id}/disable", "")
      else => send_invitation(admin.client, "sam", "supervisor")
    }))

    // The admin gets 401 once they've been disabled.
    expect replies.map(reply => reply.status()) is [204, 401 | 403, 201 | 401]
    expect rosa.client.get("/accounts").status() == 200
    if replies[2].status() == 201 { expect accept(replies[2]).status() == 403 }
  })
}

// ## Who may invite whom

fn role_after_joining(invitation: Reply) -> Text {
  expect accept(invitation).status() == 204
  name = invitation.text_at("name")
  send_login(name, "a password for {name}").text_at("role")
}

test "a supervisor who isn't an admin invites auditors, but can't make one a supervisor"
    with scenarios {
  with_server(() => {
    sue = joined(logged_in("admin"), "sue", "supervisor").client
    expect send_invitation(sue, "sue2", "supervisor").status() == 403

    as_auditor = send_invitation(sue, "sam", "auditor")
    expect as_auditor.status() == 201
    expect send_invitation(sue, "sam", "supervisor").status() == 403
    expect role_after_joining(as_auditor) == "auditor"
  })
}

test "a retried invitation is answered as the first was, and its code works" with scenarios {
  with_server(() => {
    admin = logged_in("admin").with_header("idempotency-key", "k1")
    sue = joined(logged_in("admin"), "sue", "supervisor").client
      .with_header("idempotency-key", "k1")
    refused = List.filled_by(2, _ => send_invitation(sue, "sam", "supervisor").status())
    expect refused == [403, 403] and texts_in(sue.get("/accounts"), "name") == ["admin", "sue"]

    for (by, name, role) in [(admin, "tom", "supervisor"), (sue, "uma", "auditor")] {
      replies = List.filled_by(2, _ => send_invitation(by, name, role))
      expect replies.map(reply => reply.status()) == [201, 201]
      expect role_after_joining(replies[1]) == role
    }
  })
}

test "an invitation as a supervisor that Sue sent from an older build works until she's disabled"
    with scenarios {
  with_server(() => {
    admin = logged_in("admin")
    sue = joined(admin, "sue", "supervisor")
    (sam, tom) =
      (send_invitation(sue.client, "sam", "auditor"), send_invitation(sue.client, "tom", "auditor"))
    by_hand("update st_member set role = 1 where name in ('sam', 'tom')")
    expect role_after_joining(sam) == "supervisor"
    expect admin.post("/accounts/{sue.id}/disable", "").status() == 204
    expect accept(tom).status() == 403
  })
}

// What's known of a name that has been invited.
data Invitee { role: Text, latest: Reply, has_joined: Bool = false }

test "whoever invites whom, only an admin makes a supervisor, and any invitation can be retried" (
  seed: sim.Seed,
) with scenarios {
  set_time_limit(5m)
  with_server(() => {
    var rng = random.new(seed), invitees = Map<Text, Invitee>()
    admin = logged_in("admin")
    sue = joined(admin, "sue", "supervisor").client
    for step in 0..20 {
      (name, role) =
        (pick(edit rng, ["sam", "tom", "uma"]), pick(edit rng, ["auditor", "supervisor"]))
      is_admin = rng.chance(0.4)
      by = (if is_admin { admin } else { sue }).with_header("idempotency-key", "k{step}")
      expected = match invitees.get(name) {
        _ if role == "supervisor" and not is_admin => 403
        some(known) if known.has_joined => 409
        some(known) if known.role == "supervisor" and not is_admin => 403
        else => 201
      }

      before = admin.get("/accounts").body
      for _ in 0..=rng.below(3) {
        reply = send_invitation(by, name, role)
        expect reply.status() == expected
        if expected == 201 { invitees[name] = Invitee { role, latest: reply } }
      }

      if expected != 201 { expect admin.get("/accounts").body == before }
      if rng.chance(0.1) and edit invitees.get(name) is some(known) and not known.has_joined {
        expect role_after_joining(known.latest) == known.role
        known.has_joined = true
      }
    }

    for name, known in invitees {
      if not known.has_joined { expect role_after_joining(known.latest) == known.role }
    }
  })
}
