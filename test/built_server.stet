// Starts and stops the built server, for the scripts beside this file. PROGRAM is the server's
// path, and PORT and URL say where it listens.
import exec
import json
import settings
import web

// Returns once it's listening. `given` is added to its environment.
pub fn start(given: List<exec.EnvVar>) -> exec.Child {
  program = settings.program("PROGRAM") else panic("PROGRAM isn't set")
  options = exec.Start {
    output: :pipe,
    error: :inherit,
    overrides: exec.any_environment(),
    settings: given,
  }

  :started(server) = exec.start(program, options) else panic("the server didn't start")
  if Exec.stream(server, :output)?.next() is none { panic("the server didn't start") }
  server
}

pub fn stop(take server: exec.Child) {
  if exec.stop(server, :term, 10s) is not :exited(0) { panic("the server didn't stop cleanly") }
}

// Returns a client that's logged in as the administrator.
pub fn log_in(password: Str) -> web.Client {
  url = settings.url("URL") else panic("URL isn't set")
  var api = web.Client { site: web.site(url) }
  body = json.object().put("name", "admin").put("password", password).finish()
  token = api.post_json<json.Tree>("/login", body).at("token").text()
  api.auth = web.bearer_from_secret(copy token, url)
  api
}
