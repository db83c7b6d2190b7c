import server/scenarios { TestClient, kill, move_clock, start }
import ./studio { calm_a3, with_server, with_studio }

with scenarios

test "a login lasts 30 days" {
  with_server(() => {
    ann = studio.join("ann").client
    move_clock(24h * 29)
    expect ann.get("/libraries").status() == 200
    move_clock(25h)
    expect ann.get("/libraries").status() == 401
  })
}

fn statuses_of(logins: [TestClient]) -> List<Int> {
  logins.map(it => it.get("/libraries").status())
}

test "logging out ends just that login, even after a restart" {
  with_studio(calm_a3, it => {
    (first, second) =
      (studio.log_in(it.engineer.name).client, studio.log_in(it.engineer.name).client)
    expect first.post("/logout", "").status() == 204

    kill()
    start([])
    expect statuses_of([first, second]) == [401, 200]
  })
}

test "an account keeps the 20 logins that were used last" {
  with_studio(calm_a3, _ => {
    var logins: List<TestClient> = [studio.join("ann").client]
    for _ in 0..19 { logins.push(studio.log_in("ann").client) }
    expect statuses_of(logins) == List.filled(20, 200)

    logins.push(studio.log_in("ann").client)
    expect statuses_of(logins) == [401] + List.filled(20, 200)
  })
}
