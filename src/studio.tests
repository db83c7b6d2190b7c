// What the tests of the routes share. They run the real server on a simulated network, disk and
// clock.
import json
import server/scenarios { Reply, TestClient, anonymous, as_user }
import ./main
import ./sent_reviews { SentReview }

pub fn with_server(scene: fn()) {
  scenarios.run(main.main, settings: ["ADMIN_NAME=admin", "ADMIN_PASSWORD=admin's password"], scene)
}

pub data Person { id: Text, client: TestClient }

fn enter(path: Str, name: Str) -> Person {
  body = json.object().put("name", name).put("password", "{name}'s password").finish()
  reply = anonymous().post(path, body)
  Person { id: reply.text_at("id"), client: as_user(name).with_login(reply) }
}

pub fn join(name: Str) -> Person { enter("/join", name) }
pub fn log_in(name: Str) -> Person { enter("/login", name) }

pub fn give_roles(by: TestClient, person: Person, roles: [Str]) -> Reply {
  by.put("/people/{person.id}/roles", json.object().put("roles", roles).finish())
}

pub fn hire(name: Str, role: Str) -> Person {
  person = join(name)
  expect give_roles(log_in("admin").client, person, [role]).status() == 200
  person
}

data Listing<Item> { items: List<Item>, next: Text? }
Listing<Item: json.Json> is json.Json

// Follows a list's `next` to its end. `path` must already have a query.
pub fn all_pages<Item: json.Json + Owned>(client: TestClient, path: Str) -> List<List<Item>> {
  var pages = List<List<Item>>(), cursor = ""
  loop {
    Listing { items, next } = json.decode<Listing<Item>>(client.get("{path}&from={cursor}").body)
    pages.push(items)
    expect next != cursor
    cursor = next else return pages
  }
}

// ## A studio with one library

pub const calm_a3 = `{"pitches":["A3"],"moods":["calm"]}`
pub const calm_c4 = `{"pitches":["C4"],"moods":["calm"]}`
pub const hard_c5 = `{"pitches":["C5","C4"],"moods":["calm"],"demanding":{"pitches":["C5"]}}`

pub fn needs_of(pitches: [Str], moods: [Str]) -> Text {
  json.object().put("pitches", pitches).put("moods", moods).finish()
}

// `library` is the library's path.
pub data Studio {
  producer: TestClient,
  engineer: TestClient,
  performer: TestClient,
  performer_id: Text,
  library: Text,
}

pub fn new_library(by: TestClient, performer_id: Str, needs: Str) -> Reply {
  by.post(
    "/libraries",
    `{"name":"Voice by `
      + by.name
      + `","performer_id":"`
      + performer_id
      + `","needs":`
      + needs
      + "}",
  )
}

// Everyone's name begins with `name`.
pub fn Studio.new(name: Str, needs: Str) -> Studio {
  producer = hire("{name}-producer", "producer").client
  performer = hire("{name}-performer", "performer")
  Studio {
    producer,
    engineer: hire("{name}-engineer", "engineer").client,
    performer: performer.client,
    performer_id: performer.id,
    library: "/libraries/{new_library(producer, performer.id, needs).text_at("id")}",
  }
}

// The same people, at work on a new library for the same performer.
pub fn Studio.with_another_library(self, needs: Str) -> Studio {
  id = new_library(@producer, @performer_id, needs).text_at("id")
  Studio { ..self, library: "/libraries/{id}" }
}

pub fn Studio.log_in_again(edit self) {
  @producer = log_in(@producer.name).client
  @engineer = log_in(@engineer.name).client
  @performer = log_in(@performer.name).client
}

pub fn with_studio(needs: Str, scene: fn(Studio)) { with_server(() => scene(Studio("our", needs))) }

data NewLine is json.Json { text: Text, pronunciation: Text }

// Each line is written just as it's pronounced.
pub fn lines_body(pronunciations: [Str]) -> Text {
  json.object()
    .put("lines", pronunciations.map(text => NewLine { text, pronunciation: text }))
    .finish()
}

// Returns the line's id.
pub fn Studio.add_line(self, pronunciation: Str) -> Text {
  @producer.post("{@library}/lines", lines_body([pronunciation])).text_at("ids.0")
}

pub fn Studio.set_limit(self, demanding_takes: Int) {
  body = json.object().put("demanding_takes", demanding_takes).finish()
  expect @performer.put("/performers/{@performer_id}/limit", body).status() == 200
}

pub fn Studio.set_performer_roles(self, admin: TestClient, roles: [Str]) {
  expect give_roles(admin, Person { id: @performer_id, client: @performer }, roles).status() == 200
}

pub fn take_body(line_id: Str, pitch: Str, mood: Str = "calm") -> Text {
  json.object().put("line_id", line_id).put("pitch", pitch).put("mood", mood).finish()
}

pub fn Studio.start_take(self, line_id: Str, pitch: Str, mood: Str = "calm") -> Reply {
  @engineer.post("{@library}/takes", take_body(line_id, pitch, mood))
}

pub fn Studio.review_path(self, take_id: Str) -> Text { "{@library}/takes/{take_id}/review" }

pub fn Studio.review(self, take_id: Str, review: SentReview) -> Reply {
  @engineer.put(@review_path(take_id), json.encode(review))
}

pub fn Studio.pin_path(self, take_id: Str, position: Int) -> Text {
  "{@library}/takes/{take_id}/pins/{position}"
}

pub fn Studio.pin(self, take_id: Str, position: Int) -> Reply {
  @engineer.put(@pin_path(take_id, position), "")
}

pub fn Studio.unpin(self, take_id: Str, position: Int) -> Reply {
  @engineer.delete(@pin_path(take_id, position))
}

pub fn Studio.prompt(self, hold: Str = "") -> Reply {
  @performer.get(if hold.is_empty() { "{@library}/prompt" } else { "{@library}/prompt?{hold}" })
}

// The line, the pitch and the mood that are prompted, or else the reason that there are none.
pub fn Studio.offered(self, hold: Str = "") -> Text {
  reply = @prompt(hold)
  expect reply.contains(`"prompt"`) == (reply.text_at("status") == "record")
  if reply.text_at("status") != "record" { return reply.text_at("status") }
  ["line.text", "pitch", "mood"].map(field => reply.text_at("prompt.{field}")).join(" ")
}
