// These tests run the real server on a simulated network, disk and clock.
import server/scenarios { TestClient, anonymous, as_user, kill, start }

fn with_server(scene: fn()) {
  scenarios.run(main, settings: ["ADMIN_NAME=admin", "ADMIN_PASSWORD=admin password"], scene)
}

fn enter(path: Str, name: Str) -> TestClient {
  as_user(name).with_login(anonymous().post(path, "name={name}&password={name}+password", :form))
}

fn sign_up(name: Str) -> TestClient { enter("/join", name) }
fn log_in(name: Str) -> TestClient { enter("/login", name) }

test "only an administrator adds a facility, and it survives a crash" with scenarios {
  with_server(() => {
    (admin, body) = (log_in("admin"), `{"name":"north"}`)
    expect anonymous().post("/facilities", body).status() == 401
    expect sign_up("ann").post("/facilities", body).status() == 403
    expect admin.post("/facilities", `{"name":"no spaces"}`).status() == 400
    expect admin.post("/facilities", body).status() == 201

    kill()
    start([])
    expect admin.post("/facilities", body).status() == 409
  })
}
