import tasks
import server/scenarios { power_loss, Reply, TestClient, anonymous, as_user, kill, start }
import ./scenes {
  appoint, define_fields, enter_run, log_in, open_facility, post_login, sign_up, with_server,
}

const first = "first secret phrase"
const blue = "blue kettle on the hill"
const green = "green ladder in the rain"

fn login_status(name: Str, password: Str) -> Int { post_login("/login", name, password).status() }

// This is 401 once the session has ended, and 403 for someone with no role.
fn session_status(client: TestClient) -> Int { client.get("/facilities").status() }

fn is_refused(reply: Reply, status: Int, code: Str) -> Bool {
  reply.status() == status and reply.text_at("error") == code
}

data People {
  admin: TestClient,
  nora: TestClient,
  tom: TestClient,
  rita: TestClient,
  sam: TestClient,
  pat: TestClient,
}

// Everyone is logged in, and all but the administrator have the password `first`.
fn with_people(scene: fn(People)) {
  with_server(() => {
    admin = log_in("admin")
    people = People {
      admin,
      nora: sign_up("nora", first),
      tom: sign_up("tom", first),
      rita: sign_up("rita", first),
      sam: sign_up("sam", first),
      pat: sign_up("pat", first),
    }

    for body in [`{"name":"north"}`, `{"name":"south"}`] {
      expect admin.post("/facilities", body).status() == 201
    }

    appoint(admin, "north", "nora", "lead")
    appoint(admin, "north", "tom", "technician")
    appoint(admin, "north", "rita", "researcher")
    appoint(admin, "south", "sam", "lead")
    scene(people)
  })
}

fn change(client: TestClient, old_password: Str, password: Str) -> Reply {
  body = json.object().put("old_password", old_password).put("password", password)
  client.post("/password", body.finish())
}

fn set(client: TestClient, name: Str, password: Str, facility: Str = "north") -> Reply {
  path = "/facilities/{facility}/people/{name.percent_encode()}/password"
  client.put(path, json.object().put("password", password).finish())
}

test "someone with no role changes their password, and a refusal changes nothing" with scenarios {
  with_people((People { pat, .. }) => {
    expect change(anonymous(), first, green).status() == 401
    expect is_refused(change(pat, blue, green), 403, "bad_password")
    expect is_refused(change(pat, first, "x"), 400, "bad_password")
    expect is_refused(pat.post("/password", `{"old_password":"x"}`), 400, "bad_password")
    expect login_status("pat", green) == 401 and login_status("pat", first) == 200

    changed = change(pat, first, green)
    expect changed.status() == 200
    expect is_refused(as_user("pat").with_login(changed).get("/facilities"), 403, "not_allowed")
  })
}

fn without_token(login: Reply) -> Text { login.body.replace(login.text_at("token"), "") }

test "changing my password replies as logging in does, and ends just my earlier sessions"
    with scenarios {
  with_people((People { nora, tom, .. }) => {
    login = post_login("/login", "tom", first)
    changed = change(tom, first, green)
    expect without_token(changed) == without_token(login)

    if each(false, true) {
      kill()
      start([])
    }

    expect session_status(tom) == 401 and session_status(as_user("tom").with_login(login)) == 401
    expect login_status("tom", first) == 401 and login_status("tom", green) == 200
    expect session_status(as_user("tom").with_login(changed)) == 200
    expect session_status(nora) == 200
  })
}

test "a restart doesn't give the administrator the password in ADMIN_PASSWORD again"
    with scenarios {
  with_server(() => {
    expect change(log_in("admin"), "admin password", green).status() == 200
    kill()
    start([])
    expect login_status("admin", "admin password") == 401 and login_status("admin", green) == 200
  })
}

// A name, a password, and whether someone can join with them.
const tried_passwords: List<(Text, Text, Bool)> = [
  ("ann", "", false),
  ("ann", "7 chars", false),
  ("ann", "8 chars.", true),
  ("ann", "é".repeat(7), false),
  ("ann", "x".repeat(4_096), true),
  ("ann", "x".repeat(4_097), false),
  ("ann", "ILoveYou", false),
  ("ann", "has a \0 in it", true),
  ("ann", "cafe\u{301} au lait", true),
  ("Annabelle", "Annabelle", false),
  ("Annabelle", " aNNABELLE ", false),
  ("Annabelle", "Annabelle2", true),
  ("Émilie Roux", "e\u{301}milie roux", false),
  ("Émilie Roux", "emilie roux", true),
  ("Hans Strauß", "HANS STRAUSS", false),
]

type Route = joining | own | set_by_lead

test "a new password has to pass the same check as at joining" with scenarios {
  ((name, password, is_good), route) = (each(tried_passwords), each(Route.all))
  with_server(() => {
    reply = match route {
      :joining => post_login("/join", name, password)
      :own => change(sign_up(name, first), first, password)
      :set_by_lead => {
        (lead, _) = (open_facility("north"), sign_up(name, first))
        appoint(lead, "north", name, "technician")
        set(lead, name, password)
      }
    }

    success = if route is :set_by_lead { 204 } else { 200 }
    expect if is_good { reply.status() == success } else { is_refused(reply, 400, "bad_password") }
    expect login_status(name, password) == if is_good { 200 } else { 401 }
  })
}

test "a lead sets a technician's password, which ends just that person's sessions" with scenarios {
  with_people((People { nora, tom, rita, .. }) => {
    tom_again = log_in("tom", first)
    expect set(nora, "tom", blue).status() == 204
    if each(false, true) {
      kill()
      start([])
    }

    expect session_status(tom) == 401 and session_status(tom_again) == 401
    expect login_status("tom", first) == 401
    expect session_status(nora) == 200 and session_status(rita) == 200

    back = log_in("tom", blue)
    expect back.get("/facilities/north/people").contains(`{"name":"tom","role":"technician"}`)
    define_fields(nora, "north", [("speed", "m/s")])
    expect enter_run(back, "north", "a", "speed=1 m/s").status() == 201
  })
}

test "an administrator with no role sets a lead's password" with scenarios {
  with_people((People { admin, nora, .. }) => {
    expect set(admin, "nora", blue).status() == 204
    expect session_status(nora) == 401
    define_fields(log_in("nora", blue), "north", [("speed", "m/s")])
  })
}

test "an administrator who is also a lead sets a password as an administrator" with scenarios {
  with_people((People { admin, sam, .. }) => {
    appoint(admin, "north", "admin", "lead")
    appoint(admin, "north", "sam", "researcher")
    expect set(admin, "sam", blue).status() == 204
    expect session_status(sam) == 401
  })
}

test "anyone else is refused, whatever name or password they give" with scenarios {
  with_people((People { nora, tom, rita, sam, pat, .. }) => {
    usual = pat.get("/facilities")
    expect is_refused(usual, 403, "not_allowed")
    for caller in [tom, rita, sam, pat] {
      for (name, password) in [("tom", blue), ("nobody", blue), ("tom", "x")] {
        refused = set(caller, name, password)
        expect refused.status() == 403 and refused.body == usual.body
      }
    }

    expect set(anonymous(), "tom", blue).status() == 401
    expect session_status(tom) == 200 and login_status("tom", first) == 200
    expect session_status(nora) == 200
  })
}

test "nobody sets their own password without giving the old one" with scenarios {
  with_people((People { admin, nora, .. }) => {
    for (caller, name) in [(nora, "nora"), (nora, "NORA"), (admin, "admin")] {
      expect is_refused(set(caller, name, blue), 403, "not_allowed")
    }

    appoint(admin, "north", "admin", "lead")
    expect is_refused(set(admin, "admin", blue), 403, "not_allowed")
    expect session_status(nora) == 200 and login_status("nora", first) == 200
    expect session_status(admin) == 200 and login_status("admin", "admin password") == 200
  })
}

test "only one of the facility's people gets a new password, and only a good one" with scenarios {
  with_people((People { admin, nora, tom, .. }) => {
    for name in ["nobody", "pat", "sam"] {
      expect set(nora, name, blue).status() == 404 and set(admin, name, "x").status() == 404
    }

    expect set(admin, "tom", blue, facility: "west").status() == 404
    expect is_refused(set(nora, "tom", "x"), 400, "bad_password")
    expect is_refused(nora.put("/facilities/north/people/tom/password", `{}`), 400, "bad_password")
    expect nora.delete("/facilities/north/people/rita").status() == 204
    expect set(nora, "rita", blue).status() == 404

    for name in ["tom", "rita", "pat", "sam"] { expect login_status(name, first) == 200 }
    expect session_status(tom) == 200
  })
}

test "someone whose password was set for them chooses their own" with scenarios {
  with_people((People { nora, .. }) => {
    expect set(nora, "tom", blue).status() == 204
    tom = log_in("tom", blue)
    changed = change(tom, blue, green)
    expect changed.status() == 200 and session_status(as_user("tom").with_login(changed)) == 200
    expect session_status(tom) == 401
    expect login_status("tom", blue) == 401 and login_status("tom", green) == 200
  })
}

test "a lead can't take over the administrator or another facility's lead by appointing them"
    with scenarios {
  with_people((People { admin, nora, sam, .. }) => {
    for name in ["admin", "sam"] {
      appoint(nora, "north", name, "researcher")
      expect is_refused(set(nora, name, blue), 403, "not_allowed")
      expect login_status(name, blue) == 401
    }

    expect session_status(admin) == 200 and session_status(sam) == 200
    expect set(admin, "sam", blue).status() == 204
  })
}

test "a lead can't take over another facility's researcher by appointing them" with scenarios {
  with_people((People { admin, nora, rita, .. }) => {
    appoint(admin, "south", "rita", "researcher")
    expect admin.delete("/facilities/north/people/rita").status() == 204

    appoint(nora, "north", "rita", "researcher")
    expect is_refused(set(nora, "rita", blue), 403, "not_allowed")
    expect session_status(rita) == 200 and login_status("rita", first) == 200
    expect set(admin, "rita", blue).status() == 204
  })
}

test "a lead sets a password only while they lead everywhere that the person has a role"
    with scenarios {
  with_people((People { admin, nora, .. }) => {
    expect set(nora, "tom", blue).status() == 204
    for name in ["nora", "tom"] { appoint(admin, "south", name, "technician") }
    expect is_refused(set(nora, "tom", blue), 403, "not_allowed")
    appoint(admin, "south", "nora", "lead")
    expect set(nora, "tom", blue).status() == 204
  })
}

test "any role elsewhere stands in the way, unless the lead leads there too" with scenarios {
  ranked = ["none", "researcher", "technician", "lead"]
  (noras, toms) = (each(0..4), each(0..4))
  with_people((People { nora, sam, .. }) => {
    appoint(nora, "north", "tom", "lead")
    if noras > 0 { appoint(sam, "south", "nora", ranked[noras]) }
    if toms > 0 { appoint(sam, "south", "tom", ranked[toms]) }

    is_allowed = ranked[toms] == "none" or ranked[noras] == "lead"
    expect set(nora, "tom", blue).status() == if is_allowed { 204 } else { 403 }
    expect login_status("tom", if is_allowed { blue } else { first }) == 200
  })
}

test "whatever fails, a new password and the end of the old sessions are saved together"
    with scenarios {
  set_time_limit(120s)
  is_own = each(true, false)
  with_people((People { nora, tom, .. }) => {
    reply = simulate(() => if is_own { change(tom, first, blue) } else { set(nora, "tom", blue) })
    found = (session_status(tom), login_status("tom", first), login_status("tom", blue))
    is_changed = found == (401, 401, 200)
    expect is_changed or (found == (200, 200, 401) and reply.end is not :status(200 | 204))

    power_loss()
    start([])
    if is_changed {
      expect session_status(tom) == 401 and login_status("tom", first) == 401
    }
  })
}

test "someone who has the old password can't stay in by using it as it's being replaced"
    with scenarios {
  set_time_limit(120s)
  is_logging_in = each(true, false)
  with_people((People { nora, tom, .. }) => {
    (reset, thief) = simulate(only: [], () => {
      tasks.all(
        () => set(nora, "tom", blue),
        () => if is_logging_in {
          post_login("/login", "tom", first)
        } else {
          change(tom, first, green)
        },
      )
    })

    expect reset.status() == 204 and session_status(tom) == 401
    if thief.status() == 200 {
      expect session_status(as_user("tom").with_login(thief)) == 401
    }

    expect [first, green, blue].map(it => login_status("tom", it)) == [401, 401, 200]
  })
}

test "of two changes from the same old password, just one is made" with scenarios {
  set_time_limit(120s)
  with_people((People { tom, .. }) => {
    (sessions, passwords) = ([tom, log_in("tom", first)], [blue, green])
    replies =
      simulate(only: [], () => tasks.map_index(2, i => change(sessions[i], first, passwords[i])))
    expect replies.count(reply => reply.status() == 200) == 1
    for i, reply in replies {
      expect (login_status("tom", passwords[i]) == 200) == (reply.status() == 200)
    }
  })
}

test "of two leads who set each other's password at once, just one does" with scenarios {
  set_time_limit(120s)
  with_people((People { nora, tom, .. }) => {
    appoint(nora, "north", "tom", "lead")
    (by_nora, by_tom) = simulate(only: [], () => {
      tasks.all(() => set(nora, "tom", blue).status(), () => set(tom, "nora", blue).status())
    })

    expect (by_nora == 204) != (by_tom == 204)
    expect (login_status("tom", blue) == 200) == (by_nora == 204)
    expect (login_status("nora", blue) == 200) == (by_tom == 204)
  })
}

test "a lead who is dismissed while their request is under way sets no password" with scenarios {
  set_time_limit(120s)
  with_people((People { admin, nora, tom, .. }) => {
    (status, was_changed_by_then) = simulate(only: [], () => {
      tasks.all(
        () => set(nora, "tom", blue).status(),
        () => {
          expect admin.delete("/facilities/north/people/nora").status() == 204
          session_status(tom) == 401
        },
      )
    })

    expect status == if was_changed_by_then { 204 } else { 403 }
  })
}

test "repeating a request with its idempotency key doesn't bring back a password or a token"
    with scenarios {
  with_people((People { nora, .. }) => {
    (lead, guest) =
      (nora.with_header("idempotency-key", "a"), anonymous().with_header("idempotency-key", "b"))
    login = json.object().put("name", "tom").put("password", blue).finish()
    expect set(lead, "tom", blue).status() == 204
    tom = as_user("tom").with_login(guest.post("/login", login))
    expect change(tom, blue, green).status() == 200

    expect is_refused(set(lead, "tom", blue), 409, "already_done")
    expect guest.post("/login", login).status() == 401
    expect login_status("tom", green) == 200
  })
}
