import server/scenarios { TestClient }
import ./formula
import ./samples
import ./scenes {
  define_fields, enter_run, found_in, hire, open_facility, post_formula, post_search, refusal_in,
  with_server,
}

fn open_north() -> TestClient {
  lead = open_facility("north")
  define_fields(lead, "north", [
    ("density", "kg/m^3"),
    ("speed", "m/s"),
    ("chord", "m"),
    ("viscosity", "Pa*s"),
    ("air", "K"),
  ])
  lead
}

test "a researcher is offered combinations that are unitless as formulas too" with scenarios {
  with_server(() => {
    lead = open_north()
    researcher = hire(lead, "north", "researcher")
    offered = researcher.post("/groups", `{"fields":["viscosity","density","air","speed","chord"]}`)
    expect offered.int_at("groups.size") == 1 and offered.json_at("unused") == `["air"]`
    expect offered.text_at("groups.0.expression") == "density*speed*chord/viscosity"
    expect offered.text_at("groups.0.exponents.viscosity") == "-1"
    expect post_formula(lead, "reynolds", offered.text_at("groups.0.expression")).text_at("unit")
      == "1"

    expect post_formula(lead, "root", "chord^(2/3)").status() == 201
    expect researcher.post("/groups", `{"fields":["chord","root"]}`).text_at("groups.0.expression")
      == "root^3/chord^2"
  })
}

test "a bad choice of fields is refused" with scenarios {
  with_server(() => {
    lead = open_north()
    expect lead.post("/groups", `{"fields":[]}`).status() == 400
    expect lead.post("/groups", `{"fields":["air","air"]}`).status() == 400
    expect lead.post("/groups", `{"fields":["air","lift"]}`).text_at("error") == "unknown_name"

    define_fields(lead, "north", [("huge", "m^1000000"), ("tiny", "m^0.000001")])
    expect lead.post("/groups", `{"fields":["huge","tiny"]}`).text_at("error")
      == "exponent_too_large"
  })
}

// A field's exponents in sixths. Few values make combinations likely.
type Sixths = Int where it is -12 | -6 | -3 | 0 | 2 | 6
type DrawnFields = List<[Sixths; 4]> where 1 <= it.size <= 8

// Some of these look like a function, a unit or part of a number.
const field_names: List<Name> = ["sqrt", "e1", "m", "T", "t", "delta_K", "ln", "a_2"]

// Adds each name's power in a product that's itself raised to `power`.
fn add_powers(edit powers: Map<Text, Int>, node: syntax.Node, power: Int) {
  match node.shape {
    :name(name) => powers.get_or_insert(name, 0) += power
    :binary(:power, base, exponent) =>
      add_powers(edit powers, base, power * (exponent.part.text.to_int() else panic("it's whole")))
    :binary(operator, left, right) if operator is :multiply | :divide => {
      add_powers(edit powers, left, power)
      add_powers(edit powers, right, if operator is :divide { -power } else { power })
    }
    else => panic("it's a product of powers")
  }
}

test "a suggested expression has the listed exponents, and is unitless as a formula" (
  drawn: DrawnFields,
) {
  var sample = Catalog {}
  fields: Chosen = copy field_names[..drawn.size]
  for i, it in drawn {
    unit_text = "m^({it[0]}/6) * kg^({it[1]}/6) * s^({it[2]}/6) * K^({it[3]}/6)"
    samples.add_field(edit sample, fields[i], unit_text)
  }

  offered = suggestions(fields, dimensions_of(sample, fields))
  expect offered.groups.size >= drawn.size - 4
  var used = Set<Text>()
  for group in offered.groups {
    var powers = Map<Text, Int>()
    add_powers(edit powers, syntax.parse(group.expression), 1)
    expect group.exponents == Map.of_pairs(powers.map((name, power) => (name, "{power}")))
    expect formula.define(sample, "north", "", group.expression, none).unit_text == "1"

    listed = fields.map(name => powers.get(name) else 0)
    for base in 0..4 {
      expect List.filled_by(drawn.size, i => listed[i] * drawn[i][base]).sum() == 0
    }

    var common = 0
    for power in listed { common = common.gcd(power) }
    expect common == 1  // They're in lowest terms.
    used.extend(powers.keys())
  }

  expect offered.unused == fields.filter(name => not used.has(name)).map(name => Text(name))
}

test "a search finds other facilities' runs, whatever their units and model sizes" with scenarios {
  with_server(() => {
    (north, south) = (open_north(), open_facility("south"))
    air = "density=1.2 kg/m^3, viscosity=1.8e-5 Pa*s"
    metric = "speed=30.48 m/s, chord=0.3048 m, {air}"
    id = enter_run(north, "north", "reference", metric).text_at("id")
    expect enter_run(north, "north", "own", metric).status() == 201
    for (label, readings) in [
      ("at the limit", "speed=105 ft/s, chord=1 ft"),
      ("past the limit", "speed=105.001 ft/s, chord=1 ft"),
      ("half scale", "speed=200 ft/s, chord=6 in"),
      ("slower", "speed=98 ft/s, chord=12 in"),
      ("backward", "speed=-100 ft/s, chord=1 ft"),
      ("no chord", "speed=100 ft/s"),
    ] {
      expect enter_run(south, "south", label, "{readings}, {air}").status() == 201
    }

    researcher = hire(north, "north", "researcher")
    reynolds = "density*speed*chord/viscosity"
    results = post_search(researcher, id, [reynolds])
    expect found_in(results)
      == "half scale at 0, slower at 0.02, at the limit at 0.05, 1 not comparable"
    expect results.json_at("reference") == "[619353.6]"
    expect results.json_at("matches.1.values") == "[606966.528]"
    expect found_in(post_search(researcher, id, [reynolds], tolerance: 0.0))
      == "half scale at 0, 1 not comparable"

    // Every group has to match.
    expect found_in(post_search(researcher, id, [reynolds, "speed / 340 [m/s]"]))
      == "slower at 0.02, at the limit at 0.05, 1 not comparable"

    second = post_search(researcher, id, [reynolds], skip: 1, limit: 1)
    expect found_in(second) == "slower at 0.02, 1 not comparable" and second.int_at("total") == 3
    expect found_in(post_search(researcher, id, [reynolds], skip: 9)) == "1 not comparable"
  })
}

test "a search finds a run whose value is 0 too, whatever units it was entered in" with scenarios {
  with_server(() => {
    (north, south) = (open_facility("north"), open_facility("south"))
    define_fields(north, "north", [("tap", "Pa"), ("stream", "Pa"), ("yaw", "deg")])
    id = enter_run(north, "north", "a", "tap=1 bar, stream=1 bar, yaw=0 deg").text_at("id")
    mixed = "tap=10.71 psi, stream=1542.24 lbf/ft^2, yaw=180 deg"  // The two pressures are equal.
    expect enter_run(south, "south", "b", mixed).status() == 201
    for group in ["(tap - stream) / stream", "ln(tap / stream)", "sin(yaw)"] {
      expect found_in(post_search(north, id, [group])) == "b at 0"
    }
  })
}

test "a search by a small difference of large readings finds the same runs from any units"
    with scenarios {
  with_server(() => {
    (north, south) = (open_facility("north"), open_facility("south"))
    define_fields(north, "north", [("p", "Pa"), ("p0", "Pa"), ("q", "Pa")])
    a = enter_run(north, "north", "a", "p=14.6961 psi, p0=14.696 psi, q=0.001 psi")
    stream = "p0=101325 Pa, q=10 Pa"
    b = enter_run(north, "north", "b", "p=101326 Pa, {stream}")
    others = [("same", "101326"), ("edge", "101325.95"), ("beyond", "101325.949999")].map(
      ((label, p)) => enter_run(south, "south", label, "p={p} Pa, {stream}")
    )

    for (from, tolerance, expected) in [
      (a, 0.0, "same at 0"),
      (b, 0.0, "same at 0"),
      (a, 0.05, "same at 0, edge at 0.05"),
      (b, 0.05, "same at 0, edge at 0.05"),
      (others[0], 0.0, "a at 0, b at 0"),
    ] {
      results = post_search(north, from.text_at("id"), ["(p-p0)/q"], tolerance)
      expect found_in(results) == expected
    }
  })
}

test "a search that can't be made says why" with scenarios {
  with_server(() => {
    lead = open_north()
    id = enter_run(lead, "north", "still", "speed=0 m/s").text_at("id")
    for (group, code) in [
      ("speed", "wrong_dimension"),
      ("1 + speed", "unlike_dimensions"),
      ("air/air", "no_value"),
      ("speed/speed", "no_value"),
    ] {
      expect refusal_in(post_search(lead, id, ["1", group])) == "422 {code} in groups[1]"
    }

    long = "1+".repeat(300) + "1"
    expect post_search(lead, id, [long, long]).text_at("error") == "too_complex"
    expect post_search(lead, id, ["1.7976931348623157e308"]).status() == 200
    expect post_search(lead, "nothing", ["1"]).status() == 404
    expect lead.post("/search", `{"run":"a","groups":["1"],"tolerance":-1}`).status() == 400
  })
}
