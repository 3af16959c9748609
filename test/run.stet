// Runs the built server, for what a simulation can't show: real sockets, files and time.
//
// It starts in an empty folder, with the program's path in PROGRAM, a free port in PORT, and its
// address in URL.
import exec
import json { Json }
import settings
import web

data Login is Json { name: Text, password: Text }
data Session is Json { token: Text }
data NewRound is Json { closes_at: Moment, starts_at: Moment, ends_at: Moment, gap_minutes: Int }
data Made is Json { id: Text }

const password = "a long password"

// Starts the server, and waits until it says that it's ready.
fn start() -> exec.Child {
  program = settings.program("PROGRAM") else panic("PROGRAM isn't set")
  options = exec.Start {
    output: :pipe,
    error: :inherit,
    env: [
      exec.Variable { name: "CENTER_NAME", value: "center" },
      exec.Variable { name: "CENTER_PASSWORD", value: password },
    ],
    overrides: exec.any_environment(),
  }

  :started(server) = exec.start(program, options) else panic("the server didn't start")
  if Exec.stream(server, :output)?.next() is none { panic("the server didn't start") }
  server
}

fn signed_in(path: Url, name: Str) -> web.Client {
  url = settings.url("URL") else panic("URL isn't set")
  var client = web.Client { site: web.site(url) }
  token = client.post_json<Session>(path, json.encode(Login { name, password })).token
  client.auth = web.bearer_from_secret(copy token, url)
  client
}

fn main() {
  server = start()
  center = signed_in("/login", "center")
  starts_at = (Clock.now() + 1h).round_up(1m)
  round = NewRound { closes_at: starts_at, starts_at, ends_at: starts_at + 24h, gap_minutes: 10 }
  _ = center.post_json<Made>("/rounds", json.encode(round))

  if exec.stop(server, :term, 10s) is not :exited(0) { panic("the server didn't stop cleanly") }
}
