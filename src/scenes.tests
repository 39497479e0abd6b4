// Helpers for the tests that run the real server on a simulated network, disk and clock.
import json
import server/scenarios { Reply, TestClient, anonymous, as_user }
import ./main

pub fn with_server(scene: fn()) {
  scenarios.run(main.main, settings: ["ADMIN_NAME=admin", "ADMIN_PASSWORD=admin password"], scene)
}

// `path` is /join or /login.
pub fn post_login(path: Str, name: Str, password: Str) -> Reply {
  anonymous().post(path, json.object().put("name", name).put("password", password).finish())
}

// Ann's password is "ann password" unless another is given, here and in `log_in`.
pub fn sign_up(name: Str, password: Text? = none) -> TestClient {
  as_user(name).with_login(post_login("/join", name, password else "{name} password"))
}

pub fn log_in(name: Str, password: Text? = none) -> TestClient {
  as_user(name).with_login(post_login("/login", name, password else "{name} password"))
}

pub fn appoint(boss: TestClient, facility: Str, name: Str, role: Str) {
  path = "/facilities/{facility}/people/{name.percent_encode()}"
  expect boss.put(path, json.object().put("role", role).finish()).status() == 200
}

// Signs up a new person, and has `boss` give them a role at a facility.
pub fn hire(boss: TestClient, facility: Str, role: Str) -> TestClient {
  name = "{facility}_{role}"
  person = sign_up(name)
  appoint(boss, facility, name, role)
  person
}

// Adds a facility, and returns its lead.
pub fn open_facility(name: Str) -> TestClient {
  admin = log_in("admin")
  expect admin.post("/facilities", json.object().put("name", name).finish()).status() == 201
  hire(admin, name, "lead")
}

pub fn define_unit(lead: TestClient, name: Str, factor: F64, base: Str) {
  body = json.object().put("name", name).put("factor", factor).put("base", base).finish()
  expect lead.post("/facilities/north/units", body).status() == 201
}

pub fn post_conversion(client: TestClient, value: F64, from: Str, to: Str) -> Reply {
  client.post(
    "/convert",
    json.object().put("value", value).put("from", from).put("to", to).finish(),
  )
}

// Takes each field's name and unit.
pub fn define_fields(lead: TestClient, facility: Str, fields: [(Str, Str)]) {
  for (name, unit) in fields {
    body = json.object().put("name", name).put("unit", unit).finish()
    expect lead.post("/facilities/{facility}/fields", body).status() == 201
  }
}

data Reading is json.Json { value: F64, unit: Text }

// `readings` is written as in "speed=100 ft/s, air=50 degF".
pub fn run_body(label: Str, readings: Str) -> Text {
  var entered = Map<Text, Reading>()
  for reading in readings.split(',') {
    [name, value, unit] =
      reading.replace("=", " ").words().map(word => Text(word)) else panic("it has three parts")
    entered[name] = Reading { value: value.to_float() else panic("it's a number"), unit }
  }

  json.object().put("label", label).put("readings", entered).finish()
}

pub fn enter_run(client: TestClient, facility: Str, label: Str, readings: Str) -> Reply {
  client.post("/facilities/{facility}/runs", run_body(label, readings))
}

pub fn post_formula(lead: TestClient, name: Str, expression: Str, unit: Str? = none) -> Reply {
  var body = json.object().put("name", name).put("expression", expression)
  if unit is some(declared) { body = body.put("unit", declared) }
  lead.post("/facilities/north/formulas", body.finish())
}

// Opens the facility "north" with the fields of a Reynolds number, and air, and returns its lead.
pub fn open_with_flow_fields() -> TestClient {
  lead = open_facility("north")
  define_fields(lead, "north", [
    ("density", "kg/m^3"),
    ("speed", "m/s"),
    ("chord", "m"),
    ("viscosity", "Pa*s"),
    ("air", "K"),
  ])
  lead
}

// Opens the facility "north" with fields for temperatures and rotation, and returns its lead.
pub fn open_tunnel() -> TestClient {
  lead = open_facility("north")
  define_fields(lead, "north", [
    ("air", "degC"),
    ("wall", "degC"),
    ("rise", "delta_degC"),
    ("drift", "delta_degC"),
    ("speed", "m/s"),
    ("cp", "J/(kg*K)"),
    ("chord", "m"),
    ("omega", "rad/s"),
  ])
  lead
}

// For each of those fields but omega.
pub const tunnel_readings = "air=20 degC, wall=30 degC, rise=0.3 delta_degC, drift=0.4 delta_degC, "
  + "speed=50 m/s, cp=1000 J/(kg*K), chord=0.2 m"

// Returns what a run shows for a field or a formula, as in "0.5 delta_K".
pub fn value_in(run: Reply, name: Str) -> Text {
  "{run.json_at("values.{name}.value")} {run.text_at("values.{name}.unit")}"
}

pub fn post_search(
  client: TestClient,
  id: Str,
  groups: [Str],
  tolerance: F64? = none,
  skip: Int? = none,
  limit: Int? = none,
) -> Reply {
  var body = json.object().put("run", id).put("groups", groups.map(it => Text(it)))
  if tolerance is some(share) { body = body.put("tolerance", share) }
  if skip is some(count) { body = body.put("skip", count) }
  if limit is some(count) { body = body.put("limit", count) }
  client.post("/search", body.finish())
}

// Returns the runs that a search or a match found, and how many it couldn't compare if there were
// any, as in "twin at 0, near at 0.02, 1 not comparable".
pub fn found_in(results: Reply) -> Text {
  expect results.status() == 200
  measure = if results.contains(`"conditions":`) { "distance" } else { "deviation" }
  var found = List.filled_by(results.int_at("matches.size"), i => {
    "{results.text_at("matches.{i}.label")} at {results.json_at("matches.{i}.{measure}")}"
  })

  left_out = results.int_at("not_comparable")
  if left_out != 0 { found.push("{left_out} not comparable") }
  found.join(", ")
}

// Returns a refusal that names a field of the request, as in "422 no_value in groups[0]".
pub fn refusal_in(reply: Reply) -> Text {
  "{reply.status()} {reply.text_at("error")} in {reply.text_at("field")}"
}
