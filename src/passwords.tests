import server/scenarios { Reply, TestClient, anonymous, as_user, kill, start }
import ./scenes { log_in, with_server }

const first = "first secret phrase"
const blue = "blue kettle on the hill"
const green = "green ladder in the rain"

fn enter(path: Str, name: Str, password: Str) -> Reply {
  anonymous().post(path, json.object().put("name", name).put("password", password).finish())
}

fn join(name: Str) -> TestClient { as_user(name).with_login(enter("/join", name, first)) }

fn new_session(name: Str, password: Str) -> TestClient {
  as_user(name).with_login(enter("/login", name, password))
}

fn login_status(name: Str, password: Str) -> Int { enter("/login", name, password).status() }

// This is 401 once the session has ended, and 403 for someone with no role.
fn session_status(client: TestClient) -> Int { client.get("/facilities").status() }

fn is_refused(reply: Reply, status: Int, code: Str) -> Bool {
  reply.status() == status and reply.text_at("error") == code
}

fn appoint(boss: TestClient, facility: Str, name: Str, role: Str) {
  path = "/facilities/{facility}/people/{name.percent_encode()}"
  expect boss.put(path, json.object().put("role", role).finish()).status() == 200
}

data People {
  admin: TestClient,
  nora: TestClient,
  tom: TestClient,
  rita: TestClient,
  sam: TestClient,
  pat: TestClient,
}

// Everyone is logged in, and all but the administrator have the password `first`.
fn with_people(scene: fn(People)) {
  with_server(() => {
    admin = log_in("admin")
    people = People {
      admin,
      nora: join("nora"),
      tom: join("tom"),
      rita: join("rita"),
      sam: join("sam"),
      pat: join("pat"),
    }

    for body in [`{"name":"north"}`, `{"name":"south"}`] {
      expect admin.post("/facilities", body).status() == 201
    }

    appoint(admin, "north", "nora", "lead")
    appoint(admin, "north", "tom", "technician")
    appoint(admin, "north", "rita", "researcher")
    appoint(admin, "south", "sam", "lead")
    scene(people)
  })
}

fn change(client: TestClient, old_password: Str, password: Str) -> Reply {
  body = json.object().put("old_password", old_password).put("password", password)
  client.post("/password", body.finish())
}

test "someone with no role changes their password, and a refusal changes nothing" with scenarios {
  with_people((People { pat, .. }) => {
    expect change(anonymous(), first, green).status() == 401
    expect is_refused(change(pat, blue, green), 403, "bad_password")
    expect is_refused(change(pat, first, "x"), 400, "bad_password")
    expect is_refused(pat.post("/password", `{"old_password":"x"}`), 400, "bad_password")
    expect login_status("pat", green) == 401 and login_status("pat", first) == 200

    changed = change(pat, first, green)
    expect changed.status() == 200
    expect is_refused(as_user("pat").with_login(changed).get("/facilities"), 403, "not_allowed")
  })
}

fn without_token(login: Reply) -> Text { login.body.replace(login.text_at("token"), "") }

test "changing my password replies as logging in does, and ends just my earlier sessions"
    with scenarios {
  with_people((People { nora, tom, .. }) => {
    login = enter("/login", "tom", first)
    changed = change(tom, first, green)
    expect without_token(changed) == without_token(login)

    if each(false, true) {
      kill()
      start([])
    }

    expect session_status(tom) == 401 and session_status(as_user("tom").with_login(login)) == 401
    expect login_status("tom", first) == 401 and login_status("tom", green) == 200
    expect session_status(as_user("tom").with_login(changed)) == 200
    expect session_status(nora) == 200
  })
}

test "a restart doesn't give the administrator the password in ADMIN_PASSWORD again"
    with scenarios {
  with_server(() => {
    expect change(log_in("admin"), "admin password", green).status() == 200
    kill()
    start([])
    expect login_status("admin", "admin password") == 401 and login_status("admin", green) == 200
  })
}

// A name, a password, and whether someone can join with them.
const tried_passwords: List<(Text, Text, Bool)> = [
  ("ann", "", false),
  ("ann", "7 chars", false),
  ("ann", "8 chars.", true),
  ("ann", "é".repeat(7), false),
  ("ann", "x".repeat(4_096), true),
  ("ann", "x".repeat(4_097), false),
  ("ann", "ILoveYou", false),
  ("ann", "has a \0 in it", true),
  ("ann", "cafe\u{301} au lait", true),
  ("Annabelle", "Annabelle", false),
  ("Annabelle", " aNNABELLE ", false),
  ("Annabelle", "Annabelle2", true),
  ("Émilie Roux", "e\u{301}milie roux", false),
  ("Émilie Roux", "emilie roux", true),
  ("Hans Strauß", "HANS STRAUSS", false),
]

test "a new password has to pass the same check as at joining" with scenarios {
  (name, password, is_good) = each(tried_passwords)
  is_joining = each(true, false)
  with_server(() => {
    reply = if is_joining {
      enter("/join", name, password)
    } else {
      change(join(name), first, password)
    }

    expect if is_good { reply.status() == 200 } else { is_refused(reply, 400, "bad_password") }
    expect login_status(name, password) == if is_good { 200 } else { 401 }
  })
}
