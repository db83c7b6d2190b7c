import server/scenarios
import ./studio { calm_a3, give_roles, hire, join, log_in, new_library, with_server, with_studio }

with scenarios

test "a newcomer sees nothing until the admin gives them a role, or after it's taken away" {
  with_server(() => {
    (admin, ann) = (log_in("admin").client, join("ann"))
    expect ann.client.get("/people").status() == 403

    expect give_roles(admin, ann, ["engineer", "producer", "engineer"]).status() == 200
    expect ann.client.get("/people").json_at("items.1.roles") == `["producer","engineer"]`

    expect give_roles(admin, ann, []).status() == 200
    expect ann.client.get("/people").status() == 403
  })
}

test "only the admin gives roles, and only to someone who has joined" {
  with_server(() => {
    producer = hire("pat", "producer")
    expect give_roles(producer.client, producer, ["engineer"]).status() == 403
    expect log_in("admin").client.put("/people/nobody/roles", `{"roles":[]}`).status() == 404
  })
}

// ## Replacing the admin

// The password is the one that `log_in` sends.
fn restart_with_admin(name: Str) {
  scenarios.start(["ADMIN_NAME={name}", "ADMIN_PASSWORD={name}'s password"])
}

test "a start that adds an admin shuts the old one out for good, and any other changes nothing" {
  with_studio(calm_a3, it => {
    first = log_in("admin")
    retrying = first.client.with_header("idempotency-key", "once")
    expect give_roles(retrying, first, ["producer"]).status() == 200

    restart_with_admin(it.performer.name)
    expect give_roles(it.performer, first, []).status() == 403
    expect give_roles(first.client, first, ["producer"]).status() == 200

    restart_with_admin("admin2")
    second = log_in("admin2")
    expect give_roles(first.client, first, ["producer"]).status() == 403
    expect new_library(first.client, it.performer_id, calm_a3).status() == 201
    expect give_roles(second.client, first, []).status() == 200
    expect new_library(first.client, it.performer_id, calm_a3).status() == 403

    _ = give_roles(retrying, first, ["producer"])
    expect new_library(first.client, it.performer_id, calm_a3).status() == 403

    restart_with_admin("admin")
    for old_admin in [first.client, log_in("admin").client] {
      expect give_roles(old_admin, first, ["producer"]).status() == 403
      expect old_admin.get("/people").status() == 403
    }

    expect give_roles(second.client, first, ["engineer"]).status() == 200
  })
}

type Name = admin | ann | bo | cy
type Event = start_with(Name) | joins(Name) | logs_in(Name) | loses_power

test "only the last admin that a start added gives roles, whatever came before" (
  events: [Event; 8],
) {
  with_server(() => {
    var logins = [log_in("admin")].map(it => (Name.admin, it)), current = Name.admin
    for event in events {
      match event {
        :start_with(who) => {
          restart_with_admin(who.name)
          if not logins.any(it => it.0 == who) { current = who }
          logins.push((who, log_in(who.name)))
        }
        :joins(who) => if not logins.any(it => it.0 == who) { logins.push((who, join(who.name))) }
        :logs_in(who) => if logins.any(it => it.0 == who) { logins.push((who, log_in(who.name))) }
        :loses_power => {
          scenarios.power_loss()
          scenarios.start([])
        }
      }

      for (who, person) in logins {
        reply = give_roles(person.client, person, ["producer"])
        expect reply.status() == if who == current { 200 } else { 403 }
      }
    }
  })
}

test "whatever fails during a start, the new admin and the old never both give roles" {
  with_server(() => {
    first = log_in("admin")
    simulate(() => restart_with_admin("admin2"))

    restart_with_admin("admin2")
    expect give_roles(first.client, first, []).status() == 403
    expect give_roles(log_in("admin2").client, first, []).status() == 200
  })
}

test "a new password alone is ignored" {
  with_server(() => {
    scenarios.start(["ADMIN_PASSWORD=another password"])
    login = `{"name":"admin","password":"another password"}`
    expect scenarios.anonymous().post("/login", login).status() == 401
    admin = log_in("admin")
    expect give_roles(admin.client, admin, []).status() == 200
  })
}
