// Tests that try every route, including any that's added later.
import json
import server/access_test { Customer }
import server/request_search
import server/scenarios { TestClient }
import ./scenes { define_fields, enter_run, hire, log_in, open_facility, sign_up, with_server }

// A run may use any facility's fields and units, so these belong to neither facility under test.
fn with_center(scene: fn()) {
  with_server(() => {
    lead = open_facility("center")
    define(lead, "/facilities/center/units", "foot", "base", "ft")
    define_fields(lead, "center", [("span", "m"), ("chord", "m")])
    scene()
  })
}

// Opens a facility, and sends each route a request that works.
fn set_up_facility(name: Str) -> Customer {
  lead = open_facility(name)
  (technician, researcher) = (hire(lead, name, "technician"), hire(lead, name, "researcher"))
  here = "/facilities/{name}"
  define(lead, "{here}/formulas", "{name}_ratio", "expression", "span / 1 [m]")

  id = enter_run(technician, name, "{name} run", "span=2 foot, chord=1 m").text_at("id")
  similar = json.object().put("run", id).put("groups", [Text("{name}_ratio")]).finish()
  expect researcher.post("/search", similar).status() == 200
  expect researcher.post("/groups", json.object().put("fields", [Text("span")]).finish()).status()
    == 200
  expect researcher.post("/convert", `{"value":1,"from":"ft","to":"m"}`).status() == 200

  for (kind, key, value) in [
    ("units", "base", "m"),
    ("fields", "unit", "m"),
    ("formulas", "expression", "1"),
  ] {
    define(lead, "{here}/{kind}", "{name}_spare", key, value)
    expect lead.delete("/{kind}/{name}_spare").status() == 204
  }

  Customer {
    people: [lead, technician, researcher],
    staff: [log_in("admin")],
    staff_only: ["POST /facilities"],
    refused: [
      (researcher, "POST PUT DELETE /* except /logout /login /join /convert /groups /search"),
      (
        technician,
        "POST PUT DELETE /* except /logout /login /join /convert /groups /search /runs/* /facilities/:facility/runs",
      ),
    ],
  }
}

fn define(lead: TestClient, path: Str, name: Str, key: Str, value: Str) {
  expect lead.post(path, json.object().put("name", name).put(key, value).finish()).status() == 201
}

test "facilities read each other's data, and change only their own" with scenarios {
  set_time_limit(5m)
  access_test.run(with_center, set_up_facility, [
    // Everyone who has a role reads everything.
    :shared("GET /*"),
    :shared("POST /search"),
    :shared("POST /groups"),
    :shared("POST /convert"),
    // A person may work at several facilities.
    :shared_input("PUT /facilities/:facility/people/:name", "name"),
    // This test can't repeat these, since their names are center-wide. The scenes in uses.tests and
    // quantities.tests try them from another facility and with a lower role.
    :untested("DELETE /units/:name"),
    :untested("DELETE /formulas/:name"),
    :untested("POST /facilities/:facility/fields"),
  ])
}

test "no sequence of requests breaks a rule" (seed: request_search.Seed) with scenarios {
  set_time_limit(5m)
  request_search.run(with_center, seed, set_up_facility)
}

test "someone with no role can't even tell what exists" with scenarios {
  with_center(() => {
    lead = set_up_facility("north").people[0]
    (id, stranger) = (lead.get("/facilities/north/runs").text_at("runs.0.id"), sign_up("stranger"))
    for path in ["/facilities", "/units", "/fields", "/formulas", "/runs/{id}", "/runs/none"] {
      expect stranger.get(path).status() == 403
    }

    for path in ["north/people", "north/runs", "west/people", "west/runs"] {
      expect stranger.get("/facilities/{path}").status() == 403
    }

    for path in [
      "runs/{id}",
      "runs/x",
      "units/foot",
      "units/x",
      "fields/span",
      "fields/x",
      "formulas/x",
    ] {
      expect stranger.delete("/{path}").status() == 403
    }

    expect stranger.post("/convert", `{"value":1,"from":"foot","to":"x"}`).status() == 403
    expect stranger.post("/groups", `{"fields":["span"]}`).status() == 403
    expect stranger.post("/search", `{"run":"x","groups":["1"]}`).status() == 403
  })
}
