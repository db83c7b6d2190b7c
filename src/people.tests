import server/scenarios { move_clock }
import ./studio { give_roles, hire, join, log_in, with_server }

with scenarios

test "a newcomer sees nothing until the admin gives them a role, or after it's taken away" {
  with_server(() => {
    (admin, ann) = (log_in("admin").client, join("ann"))
    expect ann.client.get("/people").status() == 403

    expect give_roles(admin, ann, ["engineer", "producer", "engineer"]).status() == 200
    expect ann.client.get("/people").json_at("items.1.roles") == `["producer","engineer"]`

    expect give_roles(admin, ann, []).status() == 200
    expect ann.client.get("/people").status() == 403
  })
}

test "only the admin gives roles, and only to someone who has joined" {
  with_server(() => {
    producer = hire("pat", "producer")
    expect give_roles(producer.client, producer, ["engineer"]).status() == 403
    expect log_in("admin").client.put("/people/nobody/roles", `{"roles":[]}`).status() == 404
  })
}

test "a login lasts 30 days" {
  with_server(() => {
    ann = join("ann").client
    move_clock(24h * 29)
    expect ann.get("/libraries").status() == 200
    move_clock(25h)
    expect ann.get("/libraries").status() == 401
  })
}
