import server/scenarios { TestClient }
import ./scenes { define_fields, hire, open_facility, post_formula, with_server }

fn open_north() -> TestClient {
  lead = open_facility("north")
  define_fields(lead, "north", [
    ("density", "kg/m^3"),
    ("speed", "m/s"),
    ("chord", "m"),
    ("viscosity", "Pa*s"),
    ("air", "K"),
  ])
  lead
}

test "a researcher is offered combinations that are unitless as formulas too" with scenarios {
  with_server(() => {
    lead = open_north()
    researcher = hire(lead, "north", "researcher")
    offered = researcher.post("/groups", `{"fields":["viscosity","density","air","speed","chord"]}`)
    expect offered.int_at("groups.size") == 1 and offered.json_at("unused") == `["air"]`
    expect offered.text_at("groups.0.expression") == "density*speed*chord/viscosity"
    expect offered.text_at("groups.0.exponents.viscosity") == "-1"
    expect post_formula(lead, "reynolds", offered.text_at("groups.0.expression")).text_at("unit")
      == "1"

    expect post_formula(lead, "root", "chord^(2/3)").status() == 201
    expect researcher.post("/groups", `{"fields":["chord","root"]}`).text_at("groups.0.expression")
      == "root^3/chord^2"
  })
}

test "a bad choice of fields is refused" with scenarios {
  with_server(() => {
    lead = open_north()
    expect lead.post("/groups", `{"fields":[]}`).status() == 400
    expect lead.post("/groups", `{"fields":["air","air"]}`).status() == 400
    expect lead.post("/groups", `{"fields":["air","lift"]}`).text_at("error") == "unknown_name"

    define_fields(lead, "north", [("huge", "m^1000000"), ("tiny", "m^0.000001")])
    expect lead.post("/groups", `{"fields":["huge","tiny"]}`).text_at("error")
      == "exponent_too_large"
  })
}
