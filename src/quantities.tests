import server/scenarios { TestClient, kill, start }
import ./scenes { define_fields, post_formula, enter_run, hire, open_facility, with_server }

const fields = "/facilities/north/fields"

test "a lead defines a field, whose unit says what it measures" with scenarios {
  with_server(() => {
    (north, south) = (open_facility("north"), open_facility("south"))
    viscosity = `{"name":"viscosity","unit":"Pa*s"}`
    expect hire(north, "north", "researcher").post(fields, viscosity).status() == 403
    expect south.post(fields, viscosity).status() == 403
    expect north.post(fields, viscosity).json_at("dimension")
      == `{"length":"-1","mass":"1","time":"-1","temperature":"0"}`
    expect south.post("/facilities/south/fields", viscosity).status() == 409

    expect north.post(fields, `{"name":"air","unit":"degF"}`).text_at("kind") == "temperature"
    expect north.post(fields, `{"name":"rise","unit":"delta_degF"}`).text_at("kind")
      == "temperature_difference"
    expect north.post(fields, `{"name":"span","unit":"cubit"}`).text_at("part") == "cubit"

    first = south.get("/fields?limit=2")
    expect first.text_at("fields.0.name") == "air" and first.int_at("fields.size") == 2
    expect south.get("/fields?from={first.text_at("next")}").text_at("fields.0.name") == "viscosity"
  })
}

fn open_north() -> TestClient {
  lead = open_facility("north")
  define_fields(lead, "north", [
    ("density", "kg/m^3"),
    ("speed", "m/s"),
    ("air", "K"),
    ("wall", "K"),
  ])
  lead
}

test "a formula gets its dimension, or is refused with the part at fault" with scenarios {
  with_server(() => {
    lead = open_north()
    expect post_formula(hire(lead, "north", "technician"), "x", "1").status() == 403
    expect post_formula(lead, "q", "density * speed^2 / 2").text_at("unit") == "kg/(m*s^2)"
    expect post_formula(lead, "root", "sqrt(q)").text_at("dimension.length") == "-1/2"
    expect post_formula(lead, "speed", "1").status() == 409
    expect post_formula(lead, "x", "x + 1").text_at("error") == "unknown_name"
    expect post_formula(lead, "x", "q", "K").text_at("error") == "wrong_dimension"

    refused = post_formula(lead, "x", "2 * (q + speed)")
    expect refused.status() == 422 and refused.text_at("error") == "unlike_dimensions"
    expect refused.text_at("part") == "q + speed" and refused.int_at("start") == 5
    expect lead.get("/formulas").int_at("formulas.size") == 2
    expect lead.get("/fields").int_at("fields.size") == 4
  })
}

test "a formula's unit can settle its kind of temperature, but can't change it" with scenarios {
  with_server(() => {
    (lead, heating) = (open_north(), "speed^2 / 2010 [J/(kg*K)]")
    expect post_formula(lead, "x", "wall - air", "degC").text_at("error") == "temperature_mixup"
    expect post_formula(lead, "x", "wall", "delta_K").text_at("error") == "temperature_mixup"
    expect post_formula(lead, "x", heating).text_at("error") == "ambiguous_temperature"
    expect post_formula(lead, "x", heating, "m").text_at("error") == "wrong_dimension"
    expect post_formula(lead, "heating", heating, "delta_K").text_at("kind")
      == "temperature_difference"
    expect post_formula(lead, "total", "air + heating").text_at("unit") == "K"
    expect post_formula(lead, "excess", "wall - total").text_at("unit") == "delta_K"
  })
}

test "a run shows each formula that it has the fields for" with scenarios {
  with_server(() => {
    lead = open_north()
    id = enter_run(lead, "north", "a", "air=10 degC, wall=86 degF, speed=0 m/s").text_at("id")
    for (name, expression, unit) in [
      ("excess", "wall - air", "delta_degF"),
      ("film", "air + excess / 2", "degF"),
      ("frozen", "air - 20 * excess", "K"),
      ("pace", "1 / speed", "s/m"),
      ("flux", "density * speed", "kg/(m^2*s)"),
    ] {
      expect post_formula(lead, name, expression, unit).status() == 201
    }

    kill()
    start([])
    shown = lead.get("/runs/{id}")
    expect shown.int_at("values.excess.value") == 36 and shown.int_at("values.film.value") == 68
    expect shown.json_at("undefined") == `["frozen","pace"]` and not shown.contains("flux")
    expect enter_run(lead, "north", "b", "film=1 K").status() == 422
  })
}

test "a float's noise isn't shown as a value, and doesn't make one undefined" with scenarios {
  with_server(() => {
    lead = open_north()
    define_fields(lead, "north", [("rise", "delta_K"), ("yaw", "deg")])
    readings = "air=20.1 degC, wall=20.3 degC, rise=0.2 delta_K, yaw=90 deg, speed=-2 m/s"
    id = enter_run(lead, "north", "a", readings).text_at("id")
    for (name, expression) in [
      ("rest", "wall - air - rise"),
      ("gain", "rise / rest"),
      ("root", "sqrt(rest / rise)"),
      ("slope", "tan(yaw)"),
      ("cube", "speed^(0.3 / 0.1)"),
    ] {
      expect post_formula(lead, name, expression).status() == 201
    }

    shown = lead.get("/runs/{id}")
    expect shown.json_at("undefined") == `["gain","slope"]`
    expect shown.json_at("values.rest.value") == "0" and shown.json_at("values.root.value") == "0"
    expect shown.json_at("values.cube.value") == "-8"
  })
}

test "formulas that keep doubling are refused before they get large" with scenarios {
  with_server(() => {
    lead = open_north()
    expect post_formula(lead, "f0", "speed").status() == 201
    for i in 0..8 {
      expect post_formula(lead, "f{i + 1}", "f{i} + f{i}").status() == 201
    }

    expect post_formula(lead, "f9", "f8 + f8").text_at("error") == "too_complex"
  })
}
