// Records a small library on the built server, with real sockets and files, and kills the server
// along the way. PROGRAM is the server's path, and URL is the address that it will listen on.
import exec
import json
import settings
import unix
import web

// The last is as long as a line can be.
const pronunciations: List<Text> = [
  "안녕하세요",
  "가치 가요",
  "꼬치 예뻐요",
  "궁무리 뜨거워요",
  "가요",
  "강".repeat(200),
]

const password = "a long password"

// Starts the server, and waits until it says that it's ready.
fn start() -> exec.Child {
  program = settings.program("PROGRAM") else panic("PROGRAM isn't set")
  options = exec.Start {
    output: :pipe,
    error: :inherit,
    env: [
      exec.Variable { name: "ADMIN_NAME", value: "admin" },
      exec.Variable { name: "ADMIN_PASSWORD", value: password },
    ],
    overrides: exec.any_environment(),
  }

  :started(server) = exec.start(program, options) else panic("the server didn't start")
  if Exec.stream(server, :output)?.next() is none { panic("the server didn't start") }
  server
}

fn send(api: web.Client, method: Str, path: Url, body: Str) -> json.Doc {
  json.parse(
    api.request(path, web.Request {
      method,
      body: :bytes("application/json", copy body.bytes),
    }).body
  )
}

fn get(api: web.Client, path: Url) -> json.Doc { json.parse(api.get(path).body) }

data NewLine is json.Json { text: Text, pronunciation: Text }

// The admin takes every role. Returns the library's id.
fn set_up(api: web.Client, admin_id: Str) -> Text {
  _ = send(api, "PUT", "/people/{admin_id}/roles", `{"roles":["producer","engineer","performer"]}`)
  needs = json.object().put("pitches", ["A3", "D4"]).put("moods", ["calm"])
  body = json.object().put("name", "Voice").put("performer_id", admin_id).object("needs", needs)
  id: Text = send(api, "POST", "/libraries", body.finish()).at("id").text()
  lines = pronunciations.map(text => NewLine { text, pronunciation: text })
  _ = send(api, "POST", "/libraries/{id}/lines", json.object().put("lines", lines).finish())
  id
}

// Records the prompted line, and accepts all of it.
fn record(api: web.Client, id: Str, prompt: json.Node) {
  slate = json.object()
    .put("line_id", prompt.at("line").at("id").text())
    .put("pitch", prompt.at("pitch").text())
    .put("mood", prompt.at("mood").text())
  take_id: Text = send(api, "POST", "/libraries/{id}/takes", slate.finish()).at("id").text()

  last_sound = prompt.at("line").at("sounds").items().count() - 1
  review = `{"recording":"`
    + take_id
    + `.wav","parts":[{"verdict":"accepted","start_ms":0,"end_ms":900,`
    + `"first_sound":0,"last_sound":`
    + "{last_sound}}]}"
  _ = send(api, "PUT", "/libraries/{id}/takes/{take_id}/review", review)
}

fn main() {
  url = settings.url("URL") else panic("URL isn't set")
  var api = web.Client { site: web.site(url) }, server = start()
  login = json.object().put("name", "admin").put("password", password).finish()
  admin = send(api, "POST", "/login", login)
  api.auth = web.bearer_from_secret(admin.at("token").text(), url)
  id = set_up(api, admin.at("id").text())

  // 가요 is part of another line, so five lines are enough at each pitch.
  for _ in 0..10 {
    record(api, id, get(api, "/libraries/{id}/prompt").at("prompt"))
  }

  _ = exec.stop(server, :kill, 0s)
  server = start()
  if get(api, "/libraries/{id}/prompt").at("status").text() != "complete" {
    panic("the library isn't complete")
  }

  if get(api, "/libraries/{id}/index").at("items").items().count() != 10 {
    panic("the index has lost a take")
  }

  // On Windows, :term is a kill.
  stopped = exec.stop(server, :term, 10s)
  if stopped is not :exited(0) and Process.system() is not :windows {
    panic("the server didn't stop cleanly")
  }
}
