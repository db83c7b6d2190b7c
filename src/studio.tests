// What the tests of the routes share. They run the real server on a simulated network, disk and
// clock.
import json
import server/scenarios { Reply, TestClient, anonymous, as_user }
import ./main

pub fn with_server(scene: fn()) {
  scenarios.run(main.main, settings: ["ADMIN_NAME=admin", "ADMIN_PASSWORD=admin's password"], scene)
}

pub data Person { id: Text, client: TestClient }

fn enter(path: Str, name: Str) -> Person {
  body = json.object().put("name", name).put("password", "{name}'s password").finish()
  reply = anonymous().post(path, body)
  Person { id: reply.text_at("id"), client: as_user(name).with_login(reply) }
}

pub fn join(name: Str) -> Person { enter("/join", name) }
pub fn log_in(name: Str) -> Person { enter("/login", name) }

pub fn give_roles(by: TestClient, person: Person, roles: [Str]) -> Reply {
  by.put("/people/{person.id}/roles", json.object().put("roles", roles).finish())
}

pub fn hire(name: Str, role: Str) -> Person {
  person = join(name)
  expect give_roles(log_in("admin").client, person, [role]).status() == 200
  person
}
