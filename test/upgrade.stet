// Starts the built server on data that an earlier release wrote, with rows that would now be
// refused. It has the fields of `open_tunnel` in src/scenes.tests, the unit rpm, and these
// formulas:
//   spread = sqrt(rise^2 + drift^2), in degC
//   variance = rise^2 + drift^2
//   mean = (air + sqrt(variance) + wall)/2, in degC
// Its one run has `tunnel_readings`, and omega as 50 Hz.
import exec
import io
import json
import settings
import web

const earlier_data = embed "earlier_data/"

fn start() -> exec.Child {
  io.make_folders("data")
  for (name, bytes) in earlier_data { io.save("data/{name}", bytes) }
  program = settings.program("PROGRAM") else panic("PROGRAM isn't set")
  options = exec.Start { output: :pipe, error: :inherit, overrides: exec.any_environment() }
  :started(server) = exec.start(program, options) else panic("the server didn't start")
  if Exec.stream(server, :output)?.next() is none { panic("the server didn't start") }
  server
}

// Adds something at the facility, and returns "accepted" or else the code that it's refused with.
fn add(api: web.Client, kind: Str, body: Str) -> Text {
  request = web.Request { method: "POST", body: :json(body) }
  :response(reply) = api.send("/facilities/north/{kind}", request) else panic("there was no reply")
  if reply.status == 201 { "accepted" } else { json.parse(reply.body).at("error").text() }
}

// Returns how many runs meet a condition, or else the code that it's refused with.
fn count_matches(api: web.Client, condition: Str) -> Text {
  asked = json.object().put("conditions", [json.decode<json.Tree>(condition)])
  request = web.Request { method: "POST", body: :json(asked.finish()) }
  :response(reply) = api.send("/match", request) else panic("there was no reply")
  body = json.parse(reply.body)
  if reply.status == 200 { "{body.at("total").int()}" } else { body.at("error").text() }
}

fn check(found: Str, expected: Str) {
  if found == expected { return }
  Log.line("expected {expected}, and got {found}")
  panic("a reply is wrong")
}

fn main() {
  url = settings.url("URL") else panic("URL isn't set")
  var api = web.Client { site: web.site(url) }
  server = start()
  login = api.post_json<json.Tree>("/login", `{"name":"admin","password":"admin password"}`)
  api.auth = web.bearer_from_secret(copy login.at("token").text(), url)

  id = api.get_json<json.Tree>("/facilities/north/runs").at("runs").item(0).at("id").text()
  values = api.get_json<json.Tree>("/runs/{id}").at("values")
  for (name, expected) in [
    ("spread", "-272.65 degC"),
    ("mean", "25.25 degC"),
    ("omega", "50 rad/s"),
  ] {
    check("{values.at(name).at("value").float()} {values.at(name).at("unit").text()}", expected)
  }

  for (condition, expected) in [
    (`{"expression":"spread","target":-272.65,"within":0.1}`, "temperature_mixup"),
    (`{"expression":"spread","unit":"delta_degF","target":0.9,"within":0.1}`, "1"),
    (`{"expression":"mean","target":25.25,"within":0.1}`, "1"),
    (`{"expression":"omega","unit":"rpm","target":477,"within":1}`, "1"),
  ] {
    check(count_matches(api, condition), expected)
  }

  for (unit, expected) in [("rpm", "accepted"), ("Hz", "angle_mixup")] {
    body = `{"label":"b","readings":{"omega":{"value":50,"unit":"#"}}}`.replace("#", unit)
    check(add(api, "runs", body), expected)
  }

  for (expression, unit, expected) in [
    ("spread", "degC", "temperature_mixup"),
    ("sqrt(variance)", "degC", "temperature_mixup"),
    ("air + spread", "degC", "accepted"),
    ("mean", "delta_K", "temperature_mixup"),
    ("mean - air", "delta_K", "accepted"),
  ] {
    body = json.object().put("name", "in_{unit}").put("expression", expression).put("unit", unit)
    check(add(api, "formulas", body.finish()), expected)
  }

  // An account from then can change its password, which ends the session that it's using.
  _ = api.post_json<json.Tree>(
    "/password",
    `{"old_password":"admin password","password":"a new password"}`,
  )
  :response(ended) = api.send("/facilities", web.Request {}) else panic("there was no reply")
  check("{ended.status}", "401")

  if exec.stop(server, :term, 10s) is not :exited(0) { panic("the server didn't stop cleanly") }
}
