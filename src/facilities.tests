import server/scenarios { anonymous, as_user, kill, start }
import ./scenes { hire, log_in, open_facility, post_login, sign_up, with_server }

test "only an administrator adds a facility, and it survives a crash" with scenarios {
  with_server(() => {
    (admin, body) = (log_in("admin"), `{"name":"north"}`)
    expect anonymous().post("/facilities", body).status() == 401
    expect sign_up("ann").post("/facilities", body).status() == 403
    expect admin.post("/facilities", `{"name":"no spaces"}`).status() == 400
    expect admin.post("/facilities", body).status() == 201

    kill()
    start([])
    expect admin.post("/facilities", body).status() == 409
  })
}

test "a lead appoints people at their own facility only" with scenarios {
  with_server(() => {
    (north, south) = (open_facility("north"), open_facility("south"))
    (technician, as_lead) = (hire(north, "north", "technician"), `{"role":"lead"}`)
    path = "/facilities/north/people/north_technician"
    for outsider in [south, technician] {
      expect outsider.put(path, as_lead).status() == 403
      expect outsider.delete(path).status() == 403
    }

    expect north.put("/facilities/north/people/nobody", as_lead).status() == 404
    expect log_in("admin").put("/facilities/west/people/admin", as_lead).status() == 404
    people = south.get("/facilities/north/people")
    expect people.int_at("people.size") == 2
    expect people.contains(`{"name":"north_technician","role":"technician"}`)
  })
}

test "reading takes a role, and ends with it" with scenarios {
  with_server(() => {
    lead = open_facility("north")
    expect sign_up("stranger").get("/facilities").status() == 403

    researcher = hire(lead, "north", "researcher")
    expect researcher.get("/facilities").text_at("facilities.0.name") == "north"
    expect lead.delete("/facilities/north/people/north_researcher").status() == 204
    expect researcher.get("/facilities").status() == 403
  })
}

test "joining and logging in take a form, as well as JSON" with scenarios {
  with_server(() => {
    for path in ["/join", "/login"] {
      reply = anonymous().post(path, "name=ann&password=ann+password", :form)
      expect as_user("ann").with_login(reply).post("/logout", "").status() == 204
    }
  })
}

test "nobody joins under an email address, which no lead could appoint" with scenarios {
  with_server(() => {
    login = `{"name":"ann@lab.org","password":"a long password"}`
    refused = anonymous().post("/join", login)
    expect refused.status() == 400 and refused.text_at("error") == "bad_name"
    expect anonymous().post("/login", login).status() == 401
    expect anonymous().post("/join", login.replace("@", " at ")).text_at("name") == "ann at lab.org"
  })
}

test "a name counts as an email address if it has an @ and doesn't begin with one" with scenarios {
  with_server(() => {
    for name in ["@x", "@x@y", "@@b"] {
      expect post_login("/join", name, "a long password").status() == 200
    }

    for name in ["x@y", "a@", "a@b@c"] {
      refused = post_login("/join", name, "a long password")
      expect refused.status() == 400 and refused.text_at("error") == "bad_name"
    }
  })
}

const marks: List<Text> = [
  "@", ".", "/", "\\", " ", "%41", "?", "#", "+", ";", ":", "*", "'", "É", "ß", "İ", "日",
]

type Ending = Text where it.size <= 8

test "whoever can join can be appointed and dismissed" (ending: Ending) with scenarios {
  with_server(() => {
    lead = open_facility("north")
    for mark in marks {
      for name in ["{mark}{ending}", "ann{mark}lab{ending}"] {
        joined = post_login("/join", name, "a long password")
        if joined.status() == 400 and joined.text_at("error") == "bad_name" { continue }

        person = as_user(name).with_login(joined)
        path = "/facilities/north/people/{name.percent_encode()}"
        expect lead.put(path, `{"role":"researcher"}`).status() == 200
        expect person.get("/facilities").status() == 200
        expect lead.delete(path).status() == 204 and person.get("/facilities").status() == 403
      }
    }
  })
}
