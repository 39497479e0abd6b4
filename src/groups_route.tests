import server/scenarios
import ./formula
import ./samples
import ./scenes { define_fields, hire, open_with_flow_fields, post_formula, with_server }
import ./syntax

test "a researcher is offered combinations that are unitless as formulas too" with scenarios {
  with_server(() => {
    lead = open_with_flow_fields()
    researcher = hire(lead, "north", "researcher")
    offered = researcher.post("/groups", `{"fields":["viscosity","density","air","speed","chord"]}`)
    expect offered.int_at("groups.size") == 1 and offered.json_at("unused") == `["air"]`
    expect offered.text_at("groups.0.expression") == "density*speed*chord/viscosity"
    expect offered.text_at("groups.0.exponents.viscosity") == "-1"
    expect post_formula(lead, "reynolds", offered.text_at("groups.0.expression")).text_at("unit")
      == "1"

    expect post_formula(lead, "root", "chord^(2/3)").status() == 201
    expect researcher.post("/groups", `{"fields":["chord","root"]}`).text_at("groups.0.expression")
      == "root^3/chord^2"
  })
}

test "a bad choice of fields is refused" with scenarios {
  with_server(() => {
    lead = open_with_flow_fields()
    expect lead.post("/groups", `{"fields":[]}`).status() == 400
    expect lead.post("/groups", `{"fields":["air","air"]}`).status() == 400
    expect lead.post("/groups", `{"fields":["air","lift"]}`).text_at("error") == "unknown_name"

    define_fields(lead, "north", [("huge", "m^1000000"), ("tiny", "m^0.000001")])
    expect lead.post("/groups", `{"fields":["huge","tiny"]}`).text_at("error")
      == "exponent_too_large"
  })
}

// A field's exponents in sixths. Few values make combinations likely.
type Sixths = Int where it is -12 | -6 | -3 | 0 | 2 | 6
type DrawnFields = List<[Sixths; 4]> where 1 <= it.size <= 8

// Some of these look like a function, a unit or part of a number.
const field_names: List<Name> = ["sqrt", "e1", "m", "T", "t", "delta_K", "ln", "a_2"]

// Adds each name's power in a product that's itself raised to `power`.
fn add_powers(edit powers: Map<Text, Int>, node: syntax.Node, power: Int) {
  match node.shape {
    :name(name) => powers.get_or_insert(name, 0) += power
    :binary(:power, base, exponent) =>
      add_powers(edit powers, base, power * (exponent.part.text.to_int() else panic("it's whole")))
    :binary(operator, left, right) if operator is :multiply | :divide => {
      add_powers(edit powers, left, power)
      add_powers(edit powers, right, if operator is :divide { -power } else { power })
    }
    else => panic("it's a product of powers")
  }
}

test "a suggested expression has the listed exponents, and is unitless as a formula" (
  drawn: DrawnFields,
) {
  var sample = Catalog {}
  fields: Chosen = copy field_names[..drawn.size]
  for i, it in drawn {
    unit_text = "m^({it[0]}/6) * kg^({it[1]}/6) * s^({it[2]}/6) * K^({it[3]}/6)"
    samples.add_field(edit sample, fields[i], unit_text)
  }

  offered = suggestions(fields, dimensions_of(sample, fields))
  expect offered.groups.size >= drawn.size - 4
  var used = Set<Text>()
  for group in offered.groups {
    var powers = Map<Text, Int>()
    add_powers(edit powers, syntax.parse(group.expression), 1)
    expect group.exponents == Map.of_pairs(powers.map((name, power) => (name, "{power}")))
    expect formula.define(sample, "north", "", group.expression, none).unit_text == "1"

    listed = fields.map(name => powers.get(name) else 0)
    for base in 0..4 {
      expect List.filled_by(drawn.size, i => listed[i] * drawn[i][base]).sum() == 0
    }

    var common = 0
    for power in listed { common = common.gcd(power) }
    expect common == 1  // They're in lowest terms.
    used.extend(powers.keys())
  }

  expect offered.unused == fields.filter(name => not used.has(name)).map(name => Text(name))
}
