// Starts the built server on data that an earlier release wrote, with rows that would now be
// refused.
import error
import exec
import io
import json
import web
import ./built_server

// This has the fields of `open_tunnel` in src/scenes.tests, the unit rpm, and these formulas:
//   spread = sqrt(rise^2 + drift^2), in degC
//   variance = rise^2 + drift^2
//   mean = (air + sqrt(variance) + wall)/2, in degC
// Its one run has `tunnel_readings`, and omega as 50 Hz.
const earlier_data = embed "earlier_data/"

// This has the fields air and wall, in degC, and these formulas:
//   gap = -air + wall, in degC
//   heating = gap/air
// With air at 20 degC, wall is 30 in the run "warm" at north, and 10 in "cold" at south.
const earlier_difference = embed "earlier_difference/"

// Runs `checks` as the administrator, on a server that has these files as its data.
fn with_data(
  folder: Literal,
  files: [(Str, [u8])],
  checks: fn(web.Client) fails error.Error | json.Error,
) {
  io.make_folders("{folder}")
  for (name, bytes) in files { io.save("{folder}/{name}", bytes) }
  server = built_server.start([exec.EnvVar { name: "DATA", value: "{folder}" }])
  checks(built_server.log_in("admin password"))
  built_server.stop(server)
}

// Adds something at the facility, and returns "accepted" or else the code that it's refused with.
fn add(api: web.Client, kind: Str, body: Str) -> Text {
  request = web.Request { method: "POST", body: :json(body) }
  :response(reply) = api.send("/facilities/north/{kind}", request) else panic("there was no reply")
  if reply.status == 201 { "accepted" } else { json.parse(reply.body).at("error").text() }
}

// Returns how many runs meet a condition, or else the code that it's refused with.
fn count_matches(api: web.Client, condition: Str) -> Text {
  asked = json.object().put("conditions", [json.decode<json.Tree>(condition)])
  request = web.Request { method: "POST", body: :json(asked.finish()) }
  :response(reply) = api.send("/match", request) else panic("there was no reply")
  body = json.parse(reply.body)
  if reply.status == 200 { "{body.at("total").int()}" } else { body.at("error").text() }
}

fn check(found: Str, expected: Str) {
  if found == expected { return }
  Log.line("expected {expected}, and got {found}")
  panic("a reply is wrong")
}

fn only_run(api: web.Client, facility: Str) -> Text {
  api.get_json<json.Tree>("/facilities/{facility}/runs").at("runs").item(0).at("id").text()
}

// Returns what a run shows for a field or a formula, as in "20 degC", or else "undefined".
fn shown(api: web.Client, id: Str, name: Str) -> Text {
  run = api.get_json<json.Tree>("/runs/{id}")
  if run.at("undefined").items().any(it => it.as_text() == name) { return "undefined" }
  value = run.at("values").at(name)
  "{value.at("value").float()} {value.at("unit").text()}"
}

// Returns the one run that a search or a match finds, as in "cold at 0".
fn found(api: web.Client, path: Url, body: Str, measure: Str) -> Text {
  results = api.post_json<json.Tree>(path, body)
  check("{results.at("total").int()} {results.at("not_comparable").int()}", "1 0")
  first = results.at("matches").item(0)
  "{first.at("label").text()} at {first.at(measure).float()}"
}

fn check_refused_rows(api: web.Client) {
  id = only_run(api, "north")
  for (name, expected) in [
    ("spread", "-272.65 degC"),
    ("mean", "25.25 degC"),
    ("omega", "50 rad/s"),
  ] {
    check(shown(api, id, name), expected)
  }

  for (condition, expected) in [
    (`{"expression":"spread","target":-272.65,"within":0.1}`, "temperature_mixup"),
    (`{"expression":"spread","unit":"delta_degF","target":0.9,"within":0.1}`, "1"),
    (`{"expression":"mean","target":25.25,"within":0.1}`, "1"),
    (`{"expression":"omega","unit":"rpm","target":477,"within":1}`, "1"),
  ] {
    check(count_matches(api, condition), expected)
  }

  for (unit, expected) in [("rpm", "accepted"), ("Hz", "angle_mixup")] {
    body = `{"label":"b","readings":{"omega":{"value":50,"unit":"#"}}}`.replace("#", unit)
    check(add(api, "runs", body), expected)
  }

  for (expression, unit, expected) in [
    ("spread", "degC", "temperature_mixup"),
    ("sqrt(variance)", "degC", "temperature_mixup"),
    ("air + spread", "degC", "accepted"),
    ("mean", "delta_K", "temperature_mixup"),
    ("mean - air", "delta_K", "accepted"),
  ] {
    body = json.object().put("name", "in_{unit}").put("expression", expression).put("unit", unit)
    check(add(api, "formulas", body.finish()), expected)
  }

  // An account from then can change its password, which ends the session that it's using.
  _ = api.post_json<json.Tree>(
    "/password",
    `{"old_password":"admin password","password":"a new password"}`,
  )
  :response(ended) = api.send("/facilities", web.Request {}) else panic("there was no reply")
  check("{ended.status}", "401")
}

// The saved formulas keep their old values in a run, and have new ones as a match's columns.
fn check_saved_values(api: web.Client) {
  check(shown(api, only_run(api, "north"), "heating"), "0.0341122292342 1")
  cold = api.get_json<json.Tree>("/runs/{only_run(api, "south")}")
  check(json.encode(cold.at("undefined").tree()), `["gap","heating"]`)

  asked = `{"conditions":[{"expression":"wall","target":10,"within":1}],"show":[#]}`
  both = asked.replace("#", `{"expression":"heating"},{"expression":"gap","unit":"delta_degF"}`)
  check(found(api, "/match", both, "distance"), "cold at 0")
  columns = api.post_json<json.Tree>("/match", both).at("matches").item(0).at("shown").tree()
  check(json.encode(columns), "[-0.0341122292342,-18]")

  request = web.Request { method: "POST", body: :json(asked.replace("#", `{"expression":"gap"}`)) }
  :response(reply) = api.send("/match", request) else panic("there was no reply")
  refusal = json.parse(reply.body)
  check(
    "{reply.status} {refusal.at("error").text()} in {refusal.at("field").text()}",
    "422 temperature_mixup in show[0]",
  )
}

fn check_negative_difference(api: web.Client) {
  (warm, cold) = (only_run(api, "north"), only_run(api, "south"))
  window = `{"conditions":[{"expression":"gap","unit":"delta_K","target":-10,"within":1}]}`
  check(found(api, "/match", window, "distance"), "cold at 0")
  for group in ["abs(gap)/air", "abs(heating)"] {
    search = json.object().put("run", warm).put("groups", [group]).finish()
    check(found(api, "/search", search, "deviation"), "cold at 0")
  }

  for (name, expression, unit, in_warm, in_cold) in [
    ("surface", "air + gap", "degC", "30 degC", "10 degC"),
    ("excess", "gap", "delta_K", "10 delta_K", "-10 delta_K"),
    ("chilled", "wall - 290 [delta_K]", "K", "13.15 K", "undefined"),
    ("ratio", "chilled/air", "1", "0.0448575814429 1", "undefined"),
  ] {
    body = json.object().put("name", name).put("expression", expression).put("unit", unit)
    check(add(api, "formulas", body.finish()), "accepted")
    check(shown(api, warm, name), in_warm)
    check(shown(api, cold, name), in_cold)
  }

  check(shown(api, warm, "gap"), "-263.15 degC")
  check(shown(api, cold, "gap"), "undefined")
}

fn main() {
  with_data("refused_rows", earlier_data, check_refused_rows)
  with_data("negative_difference", earlier_difference, check_negative_difference)
  with_data("saved_values", earlier_difference, check_saved_values)
}
