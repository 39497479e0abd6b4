import tasks
import server/scenarios { Reply, TestClient }
import ./scenes { define_fields, enter_run, hire, open_facility, run_body, sign_up, with_server }

fn open_north() -> TestClient {
  lead = open_facility("north")
  define_fields(lead, "north", [("speed", "m/s"), ("air", "degC"), ("rise", "delta_K")])
  lead
}

test "a technician enters a run in any compatible units" with scenarios {
  with_server(() => {
    technician = hire(open_north(), "north", "technician")
    id = enter_run(technician, "north", "a", "speed=100 ft/s, air=50 degF, rise=9 delta_degF")
      .text_at("id")
    shown = open_facility("south").get("/runs/{id}")
    expect shown.text_at("entered_by") == "north_technician"
    expect shown.json_at("readings.speed") == `{"value":100,"unit":"ft/s"}`
    expect shown.json_at("values.speed") == `{"value":30.48,"unit":"m/s"}`
    expect shown.json_at("values.air") == `{"value":10,"unit":"degC"}`
    expect shown.json_at("values.rise") == `{"value":5,"unit":"delta_K"}`
  })
}

test "one bad reading refuses the whole run, and is named" with scenarios {
  with_server(() => {
    lead = open_north()
    for (reading, code) in [
      ("air=1 kg", "wrong_dimension"),
      ("air=1 delta_degC", "temperature_mixup"),
      ("rise=1 degC", "temperature_mixup"),
      ("rise=1 K", "temperature_mixup"),
      ("air=-1 K", "below_absolute_zero"),
      ("air=1 celsius", "unknown_unit"),
      ("lift=1 N", "unknown_name"),
    ] {
      refused = enter_run(lead, "north", "a", "speed=1 m/s, {reading}")
      expect refused.status() == 422 and refused.text_at("error") == code
      expect refused.text_at("field") == "readings.{reading.cut('=').0}"
    }

    path = "/facilities/north/runs"
    expect lead.post(path, `{"label":"a","readings":{"speed":{"value":1}}}`).status() == 400
    expect lead.post(path, `{"label":"a","readings":{}}`).status() == 400
    twice = run_body("a", "speed=1 m/s, air=1 m/s").replace("air", "speed")
    expect lead.post(path, twice).status() == 400
    expect lead.get(path).int_at("runs.size") == 0
  })
}

test "only a facility's own technicians and leads change its runs" with scenarios {
  with_server(() => {
    lead = open_north()
    id = enter_run(lead, "north", "a", "speed=1 m/s").text_at("id")
    for other in [open_facility("south"), hire(lead, "north", "researcher"), sign_up("stranger")] {
      expect enter_run(other, "north", "b", "speed=1 m/s").status() == 403
      expect other.delete("/runs/{id}").status() == 403
    }

    statuses = simulate(only: [], () => tasks.map_index(2, _ => lead.delete("/runs/{id}").status()))
    expect statuses.sorted() == [204, 404]
  })
}

fn enter_once(client: TestClient, i: Int) -> Reply {
  enter_run(client.with_header("idempotency-key", "key-{i}"), "north", "run {i}", "speed={i} m/s")
}

test "someone who has been dismissed can't get a run back by repeating its request" with scenarios {
  with_server(() => {
    lead = open_north()
    technician = hire(lead, "north", "technician")
    id = enter_once(technician, 1).text_at("id")
    expect enter_once(technician, 1).contains(id)

    expect lead.delete("/facilities/north/people/north_technician").status() == 204
    repeated = enter_once(technician, 1)
    expect repeated.text_at("error") == "already_done" and not repeated.contains(id)
  })
}

test "whatever fails, an acknowledged run is kept and a retry doesn't save it twice"
    with scenarios {
  with_server(() => {
    lead = open_north()
    replies = simulate(() => tasks.map_index(3, i => enter_once(lead, i)))
    for i, reply in replies {
      if reply.end is :status(201) {
        expect lead.get("/runs/{reply.text_at("id")}").int_at("values.speed.value") == i
      }
    }

    expect tasks.map_index(3, i => enter_once(lead, i)).all(reply => reply.status() == 201)
    expect lead.get("/facilities/north/runs").int_at("runs.size") == 3
  })
}
