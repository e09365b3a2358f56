// A check of the built server, for what a simulation can't show: real sockets, files and sizes.
// It runs in an empty folder, with the program's path in PROGRAM and its address in URL.
import exec
import json { Json }
import settings
import unix
import web

data Login is Json { name: Text, password: Text }
data LoggedIn is Json { token: Text }
data Added is Json { id: Text }

const librarian = Login { name: "head", password: "a long password" }

// Starts the server, and waits until it says that it's ready.
fn start() -> exec.Child {
  program = settings.program("PROGRAM") else panic("PROGRAM isn't set")
  options = exec.Start {
    output: :pipe,
    error: :inherit,
    env: [
      exec.Variable { name: "LIBRARIAN_NAME", value: librarian.name },
      exec.Variable { name: "LIBRARIAN_PASSWORD", value: librarian.password },
    ],
    overrides: exec.any_environment(),
  }

  :started(server) = exec.start(program, options) else panic("the server didn't start")
  if Exec.stream(server, :output)?.next() is none { panic("the server didn't start") }
  server
}

fn main() {
  url = settings.url("URL") else panic("URL isn't set")
  var api = web.Client { site: web.site(url) }
  server = start()
  token = api.post_json<LoggedIn>("/login", json.encode(librarian)).token
  api.auth = web.bearer_from_secret(copy token, url)
  _ = api.post_json<Added>(
    "/editions",
    `{"title":"Heart Sutra","blocks":"Derge","numbering":{"last_leaf":5}}`,
  )

  // On Windows, :term is a kill.
  stopped = exec.stop(server, :term, 10s)
  if stopped is not :exited(0) and Process.system() is not :windows {
    panic("the server didn't stop cleanly")
  }
}
