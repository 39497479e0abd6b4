// Sends the built server its largest requests, and checks that a run is really on the disk.
import exec
import json { Json }
import settings
import web
import ./built_server

data Value is Json { value: F64, unit: Text }
data Column is Json { expression: Text, unit: Text }
data Condition is Json { expression: Text, unit: Text, within: F64 }

fn start() -> exec.Child {
  built_server.start([
    exec.EnvVar { name: "ADMIN_NAME", value: "admin" },
    exec.EnvVar { name: "ADMIN_PASSWORD", value: "a long password" },
  ])
}

fn post(api: web.Client, path: Url, body: Str) -> json.Tree { api.post_json<json.Tree>(path, body) }

fn put(api: web.Client, path: Url, body: Str) {
  _ = api.request(path, web.Request { method: "PUT", body: :json(body) })
}

fn field_name(i: Int) -> Text { "f{i.zero_pad(63)}" }

fn main() {
  var server = start(), api = built_server.log_in("a long password")
  for facility in ["north", "south"] {
    _ = post(api, "/facilities", json.object().put("name", facility).finish())
    put(api, "/facilities/{facility}/people/admin", `{"role":"lead"}`)
  }

  // A run with the most fields, each with the longest name.
  var readings = Map<Text, Value>()
  for i in 0..500 {
    _ = post(
      api,
      "/facilities/north/fields",
      json.object().put("name", field_name(i)).put("unit", "m").finish(),
    )
    readings[field_name(i)] = Value { value: 1.0, unit: "ft" }
  }

  run = json.object().put("label", "x".repeat(200)).put("readings", readings).finish()
  id = post(api, "/facilities/north/runs", run).at("id").text()
  _ = post(api, "/facilities/south/runs", run)

  // The longest and the deepest formulas.
  for (name, expression) in [
    ("long", "1+".repeat(499) + "1"),
    ("deep", "(".repeat(63) + "1" + ")".repeat(63)),
  ] {
    _ = post(
      api,
      "/facilities/south/formulas",
      json.object().put("name", name).put("expression", expression).finish(),
    )
  }

  // The longest passwords. The rest is done with the token that the administrator's new one gives.
  longest = "x".repeat(4_096)
  _ = post(api, "/join", `{"name":"tom","password":"a long password"}`)
  put(api, "/facilities/north/people/tom", `{"role":"technician"}`)
  put(api, "/facilities/north/people/tom/password", json.object().put("password", longest).finish())
  own = json.object().put("old_password", "a long password").put("password", longest)
  url = settings.url("URL") else panic("URL isn't set")
  api.auth =
    web.bearer_from_secret(copy post(api, "/password", own.finish()).at("token").text(), url)

  _ = exec.stop(server, :kill, 0s)
  server = start()
  for name in ["tom", "admin"] {
    _ = post(api, "/login", json.object().put("name", name).put("password", longest).finish())
  }

  values = api.get_json<json.Tree>("/runs/{id}").at("values")
  if values.at(field_name(499)).at("value").float() != 0.3048 { panic("a reading is wrong") }
  if values.at("long").at("value").float() != 500.0 { panic("a formula is wrong") }

  // The most fields to combine, and a search by all of their groups.
  offered =
    post(api, "/groups", json.object().put("fields", List.filled_by(32, field_name)).finish())
  groups = offered.at("groups").items().map(group => group.at("expression").text())
  found = post(api, "/search", json.object().put("run", id).put("groups", groups).finish())
  if groups.size != 31 or found.at("total").int() != 1 { panic("the other run wasn't found") }

  // The most conditions and columns, with 1,000 steps among them.
  conditions =
    List.filled_by(32, i => Condition { expression: field_name(i), unit: "in", within: 1.0 })
  columns = List.filled_by(32, i => {
    more = if i == 0 { 34 } else { 14 }
    Column { expression: "1*".repeat(more) + field_name(i), unit: "in" }
  })

  asked = json.object().put("run", id).put("conditions", conditions).put("show", columns)
  matched = post(api, "/match", asked.finish()).at("matches").item(0)
  if matched.at("shown").item(31).float() != 12.0 { panic("the other run wasn't shown") }

  built_server.stop(server)
}
