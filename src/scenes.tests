// Helpers for the tests that run the real server on a simulated network, disk and clock.
import json
import server/scenarios { TestClient, anonymous, as_user }
import ./main

pub fn with_server(scene: fn()) {
  scenarios.run(main.main, settings: ["ADMIN_NAME=admin", "ADMIN_PASSWORD=admin password"], scene)
}

fn enter(path: Str, name: Str) -> TestClient {
  as_user(name).with_login(anonymous().post(path, "name={name}&password={name}+password", :form))
}

pub fn sign_up(name: Str) -> TestClient { enter("/join", name) }
pub fn log_in(name: Str) -> TestClient { enter("/login", name) }

// Signs up a new person, and has `boss` give them a role at a facility.
pub fn hire(boss: TestClient, facility: Str, role: Str) -> TestClient {
  name = "{facility}_{role}"
  person = sign_up(name)
  body = json.object().put("role", role).finish()
  expect boss.put("/facilities/{facility}/people/{name}", body).status() == 200
  person
}

// Adds a facility, and returns its lead.
pub fn open_facility(name: Str) -> TestClient {
  admin = log_in("admin")
  expect admin.post("/facilities", json.object().put("name", name).finish()).status() == 201
  hire(admin, name, "lead")
}
