// Tests that try every route, including any that's added later.
import json
import server/access_test { Customer }
import server/request_search
import server/scenarios { TestClient, as_user }
import server/two_worlds
import ./scenes {
  define_fields, enter_run, hire, log_in, open_facility, post_search, sign_up, with_server,
}

// A run may use any facility's fields and units, so these belong to neither facility under test.
// One of each kind sorts before their names. Otherwise the access test would take the first that's
// listed for the caller's own, and couldn't try the route that deletes it.
fn with_center(scene: fn()) {
  with_server(() => {
    lead = open_facility("center")
    define(lead, "/facilities/center/units", "arm", "base", "ft")
    define_fields(lead, "center", [("area", "m^2"), ("span", "m"), ("chord", "m")])
    define(lead, "/facilities/center/formulas", "aspect", "expression", "span / chord")
    scene()
  })
}

// Opens a facility, and sends each route a request that works.
fn set_up_facility(name: Str) -> Customer {
  lead = open_facility(name)
  (technician, researcher) = (hire(lead, name, "technician"), hire(lead, name, "researcher"))
  here = "/facilities/{name}"

  id = enter_run(technician, name, "{name} run", "span=2 arm, chord=1 m").text_at("id")
  expect post_search(researcher, id, ["aspect"]).status() == 200
  near = `{"conditions":[{"expression":"span","unit":"ft","target":2,"within":1},`
    + `{"expression":"aspect","unit":"1","target":0.6,"tolerance":0.1}],`
    + `"show":[{"expression":"chord","unit":"ft"}],`
    + `"run":"ID","facilities":["NAME","center"],"skip":0,"limit":9}`
  expect researcher.post("/match", near.replace("ID", id).replace("NAME", name)).status() == 200
  expect researcher.post("/groups", json.object().put("fields", [Text("span")]).finish()).status()
    == 200
  expect researcher.post("/convert", `{"value":1,"from":"ft","to":"m"}`).status() == 200

  // Fields and formulas share their names, so each kind's is different.
  for (kind, key, value) in [
    ("units", "base", "m"),
    ("fields", "unit", "m"),
    ("formulas", "expression", "1"),
  ] {
    define(lead, "{here}/{kind}", "{name}_{kind}", key, value)
    expect lead.delete("/{kind}/{name}_{kind}").status() == 204
  }

  // A new password ends a person's sessions, so it's for someone who does nothing else.
  spare = renew_password(sign_up("{name}_spare"))

  Customer {
    people: [lead, technician, researcher, spare],
    staff: [log_in("admin")],
    staff_only: ["POST /facilities"],
    refused: [
      (sign_up("{name}_stranger"), "/* except /logout /login /join /password /healthz"),
      (
        researcher,
        "POST PUT DELETE /* except /logout /login /join /password /convert /groups /search /match",
      ),
      (
        technician,
        "POST PUT DELETE /* except /logout /login /join /password /convert /groups /search /match /runs/* /facilities/:facility/runs",
      ),
    ],
  }
}

// The password stays the same, so that the request works when it's copied.
fn renew_password(person: TestClient) -> TestClient {
  password = "{person.name} password"
  body = json.object().put("old_password", password).put("password", password)
  as_user(person.name).with_login(person.post("/password", body.finish()))
}

fn define(lead: TestClient, path: Str, name: Str, key: Str, value: Str) {
  expect lead.post(path, json.object().put("name", name).put(key, value).finish()).status() == 201
}

test "facilities read each other's data, and change only their own" with scenarios {
  set_time_limit(5m)
  access_test.run(with_center, set_up_facility, [
    // Everyone who has a role reads everything.
    :shared("GET /*"),
    :shared("POST /search"),
    :shared("POST /match"),
    :shared("POST /groups"),
    :shared("POST /convert"),
    // A person may work at several facilities.
    :shared_input("PUT /facilities/:facility/people/:name", "name"),
  ])
}

test "no sequence of requests breaks a rule" (seed: request_search.Seed) with scenarios {
  set_time_limit(5m)
  request_search.run(with_center, seed, set_up_facility)
}

test "someone with no role can't even tell what exists" with scenarios {
  with_center(() => {
    lead = set_up_facility("north").people[0]
    (id, stranger) = (lead.get("/facilities/north/runs").text_at("runs.0.id"), sign_up("stranger"))
    for path in ["/facilities", "/units", "/fields", "/formulas", "/runs/{id}", "/runs/none"] {
      expect stranger.get(path).status() == 403
    }

    for path in ["north/people", "north/runs", "west/people", "west/runs"] {
      expect stranger.get("/facilities/{path}").status() == 403
    }

    for path in [
      "runs/{id}",
      "runs/x",
      "units/arm",
      "units/x",
      "fields/span",
      "fields/x",
      "formulas/x",
    ] {
      expect stranger.delete("/{path}").status() == 403
    }

    expect stranger.post("/convert", `{"value":1,"from":"arm","to":"x"}`).status() == 403
    expect stranger.post("/groups", `{"fields":["span"]}`).status() == 403
    expect stranger.post("/search", `{"run":"x","groups":["1"]}`).status() == 403
  })
}

test "no route tells someone with no role whether a facility and its data exist" with scenarios {
  set_time_limit(5m)
  two_worlds.run(with_server, worlds => {
    (admin, stranger) = (log_in("admin"), renew_password(sign_up("stranger")))

    // Each word here is tried in each input of each route, so there are as few as can be.
    _ = worlds.secretly(owner: admin, outsiders: [stranger], () => {
      expect admin.post("/facilities", `{"name":"x"}`).status() == 201
      expect admin.put("/facilities/x/people/admin", `{"role":"lead"}`).status() == 200
      define(admin, "/facilities/x/units", "x", "base", "1")
      define_fields(admin, "x", [("x", "x")])
      define(admin, "/facilities/x/formulas", "y", "expression", "x")
      enter_run(admin, "x", "x", "x=1 x")
    })
  })
}
