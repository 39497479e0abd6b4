import server/scenarios { Reply, TestClient }
import ./scenes {
  define_fields, enter_run, found_in, hire, open_facility, post_formula, refusal_in, sign_up,
  with_server,
}

// `ids` has each run's, by its label.
data Center { lead: TestClient, researcher: TestClient, ids: Map<Text, Text> }

fn open_center() -> Center {
  facilities: List<Text> = ["north", "south", "cryo"]
  leads = facilities.map(name => open_facility(name))
  define_fields(leads[0], "north", [
    ("speed", "m/s"),
    ("chord", "m"),
    ("nu", "m^2/s"),
    ("alpha", "deg"),
    ("air", "degC"),
    ("Mach", "1"),
    ("Cd", "1"),
  ])
  expect post_formula(leads[0], "Re", "speed*chord/nu").status() == 201

  var ids = Map<Text, Text>()
  for (label, at, readings) in [
    ("ref", 0, "chord=0.3 m, Mach=0.8 1, alpha=0 deg, air=20 degC, Cd=0.02 1"),
    ("again", 0, "chord=0.3 m, Mach=0.801 1, alpha=0.01 deg, air=21 degC, Cd=0.021 1"),
    ("a", 1, "chord=12 in, Mach=0.802 1, alpha=0.02 deg, air=77 degF, Cd=0.022 1"),
    ("b", 1, "chord=0.315 m, Mach=0.8 1, alpha=-0.1 deg, air=288.15 K"),
    ("c", 1, "chord=0.3 m, Mach=0.76 1, alpha=0 deg, air=26 degC, Cd=0.018 1"),
    ("d", 2, "chord=0.3 m, Mach=0.8 1, air=110 K, Cd=0.019 1"),
  ] {
    entered = "speed=250 m/s, nu=1.5e-5 m^2/s, {readings}"
    ids[label] = enter_run(leads[at], facilities[at], label, entered).text_at("id")
  }

  Center { lead: leads[0], researcher: hire(leads[0], "north", "researcher"), ids }
}

// `run` is a run's label, and `more` has the body's other members, as in `"skip":1`.
fn Center.body(self, run: Str?, conditions: Str, more: Str = "") -> Text {
  var members: List<Text> = ["\"conditions\":[{conditions}]"]
  if run is some(label) { members.push("\"run\":\"{@ids.get(label) else label}\"") }
  if more != "" { members.push(more) }
  "\{{members.join(",")}}"
}

fn Center.ask(self, run: Str?, conditions: Str, more: Str = "") -> Reply {
  @researcher.post("/match", @body(run, conditions, more))
}

// Returns one member of each item in a list, as in "0.8 0".
fn each_of(reply: Reply, list: Str, member: Str) -> Text {
  members = List.filled_by(reply.int_at("{list}.size"), i => reply.json_at("{list}.{i}.{member}"))
  members.join(" ").replace("\"", "")
}

const re_and_mach = `{"expression":"Re","tolerance":0.05}, {"expression":"Mach","within":0.005}`
const cruise = re_and_mach + `, {"expression":"alpha","within":0.1}`

test "each quantity has its own window around a run's value" with scenarios {
  with_server(() => {
    center = open_center()
    (whole, second) = (center.ask("ref", cruise), center.ask("ref", cruise, `"skip":1,"limit":1`))
    expect found_in(whole) == "a at 0.4, b at 1, 1 not comparable"
    expect found_in(second) == "b at 1, 1 not comparable"
    expect whole.json_at("matches.0.values") == "[5080000,0.802,0.02]"
    expect whole.text_at("matches.0.id") == center.ids.get("a")
    expect each_of(whole, "matches", "facility") == "south south"
    for reply in [whole, second] {
      expect reply.int_at("total") == 2
      expect each_of(reply, "conditions", "unit") == "1 1 deg"
      expect each_of(reply, "conditions", "target") == "5000000 0.8 0"
      expect each_of(reply, "conditions", "within") == "250000 0.005 0.1"
      expect each_of(reply, "conditions", "inside") == "4 3 3"
      expect each_of(reply, "conditions", "no_value") == "0 0 1"
    }

    expect found_in(center.ask("ref", cruise, `"limit":1`)) == "a at 0.4, 1 not comparable"
    expect found_in(center.ask("ref", cruise, `"skip":9`)) == "1 not comparable"
  })
}

test "a window on a temperature finds the same runs on any scale" with scenarios {
  with_server(() => {
    center = open_center()
    in_fahrenheit = center.ask(none, `{"expression":"air","unit":"degF","target":68,"within":9}`)
    expect each_of(in_fahrenheit, "matches", "values.0") == "68 69.8 77 59"
    for reply in [
      in_fahrenheit,
      center.ask(none, `{"expression":"air","target":20,"within":5}`),
      center.ask(none, `{"expression":"air","unit":"K","target":293.15,"within":5}`),
    ] {
      expect found_in(reply) == "ref at 0, again at 0.2, a at 1, b at 1"
    }
  })
}

test "a tolerance on a temperature counts from absolute zero" with scenarios {
  with_server(() => {
    center = open_center()
    near = "ref at 0, again at 0.170561146, a at 0.852805731, b at 0.852805731"
    for (condition, within, found) in [
      (`{"expression":"air","target":20,"tolerance":0.02}`, "5.863", near),
      (`{"expression":"air","unit":"degF","target":68,"tolerance":0.02}`, "10.5534", near),
      (`{"expression":"air","unit":"degC","target":0,"tolerance":0.02}`, "5.463", ""),
    ] {
      reply = center.ask(none, condition)
      expect reply.json_at("conditions.0.within") == within and found_in(reply) == found
    }
  })
}

test "a window on a temperature difference is never shifted" with scenarios {
  with_server(() => {
    center = open_center()
    condition = `{"expression":"air - 20 [degC]","unit":"delta_degF","target":9,"within":1.8}`
    warmer = center.ask(none, condition)
    expect found_in(warmer) == "a at 0, c at 1"
      and each_of(warmer, "matches", "values.0") == "9 10.8"
    expect refusal_in(center.ask(none, condition.replace("delta_", "")))
      == "422 temperature_mixup in conditions[0]"

    colder = center.ask(none, `{"expression":"air - 20 [degC]","target":-5,"tolerance":0.1}`)
    expect colder.text_at("conditions.0.unit") == "delta_K"
    expect colder.json_at("conditions.0.within") == "0.5" and found_in(colder) == "b at 0"
  })
}

test "the facilities to search can be chosen, and a target can replace the run's" with scenarios {
  with_server(() => {
    center = open_center()
    own = center.ask("ref", cruise, `"facilities":["north"]`)
    expect found_in(own) == "again at 0.2"
    expect found_in(center.ask("ref", cruise, `"facilities":["north","south","south"]`))
      == "again at 0.2, a at 0.4, b at 1"
    for name in ["nowhere", "", "x".repeat(40_000)] {
      expect center.ask("ref", cruise, `"facilities":["north","#"]`.replace("#", name)).status()
        == 404
      expect center.ask(name, cruise).status() == 404
    }

    lower = re_and_mach + `, {"expression":"alpha","target":-0.1,"within":0.05}`
    expect found_in(center.ask("ref", lower)) == "b at 1, 1 not comparable"

    expect refusal_in(center.ask("d", cruise)) == "422 no_value in conditions[2]"
    level = re_and_mach + `, {"expression":"alpha","target":0,"within":0.1}`
    expect found_in(center.ask("d", level)) == "ref at 0, again at 0.2, a at 0.4, b at 1"
  })
}

test "a target from a run has all of its digits" with scenarios {
  with_server(() => {
    reply = open_center().ask("ref", `{"expression":"chord/7","within":1e-14}`)
    expect reply.json_at("conditions.0.target") == "0.0428571428571"
    expect found_in(reply) == "c at 0, d at 0"
  })
}

test "a run is found even if its value is too small to show in the unit" with scenarios {
  with_server(() => {
    condition = `{"expression":"chord*1e-306","unit":"km","target":0,"within":1}`
    reply = open_center().ask(none, condition, `"facilities":["cryo"]`)
    expect found_in(reply) == "d at 0" and reply.json_at("matches.0.values") == "[null]"
  })
}

test "a condition that makes no sense is refused, and named" with scenarios {
  with_server(() => {
    center = open_center()
    lost_angle = `{"expression":"alpha","unit":"1","within":1}`
    for (condition, code) in [
      (lost_angle, "angle_mixup"),
      (`{"expression":"air","unit":"delta_K","within":1}`, "temperature_mixup"),
      (`{"expression":"speed","unit":"m","within":1}`, "wrong_dimension"),
      (`{"expression":"air*(1 + 0.2*Mach^2)","within":1}`, "ambiguous_temperature"),
      (`{"expression":"air","target":-300,"within":1}`, "below_absolute_zero"),
      (`{"expression":"alpha","tolerance":0.05}`, "zero_target"),
      (`{"expression":"1/alpha","within":1}`, "no_value"),
      (`{"expression":"chord*1e306","unit":"mm","within":1}`, "out_of_range"),
    ] {
      expect refusal_in(center.ask("ref", condition)) == "422 {code} in conditions[0]"
      expect refusal_in(center.ask("ref", "{cruise}, {condition}")) == "422 {code} in conditions[3]"
    }

    on_zero = `{"expression":"alpha","tolerance":0.05}`
    expect center.ask("ref", on_zero).text_at("message").contains("Use `within`")

    // Angles are checked last.
    expect refusal_in(center.ask("ref", "{lost_angle}, {on_zero}"))
      == "422 zero_target in conditions[1]"
  })
}

const drag_and_more =
  `"show":[{"expression":"Cd"}, {"expression":"air","unit":"degF"}, {"expression":"chord/speed"}]`

test "extra columns are shown for the same matches, with null where there's no value"
    with scenarios {
  with_server(() => {
    center = open_center()
    (plain, reply) = (center.ask("ref", cruise), center.ask("ref", cruise, drag_and_more))
    expect found_in(reply) == "a at 0.4, b at 1, 1 not comparable"
    for member in ["total", "not_comparable", "conditions", "matches.0.values"] {
      expect reply.json_at(member) == plain.json_at(member)
    }

    expect each_of(reply, "matches", "shown") == "[0.022,77,0.0012192] [null,59,0.00126]"
    expect each_of(reply, "columns", "unit") == "1 degF s"
    expect each_of(reply, "columns", "reference") == "0.02 68 0.0012"
    expect plain.json_at("columns") == "[]" and each_of(plain, "matches", "shown") == "[] []"

    expect each_of(center.ask("b", cruise, drag_and_more), "columns", "reference")
      == "null 59 0.00126"
    no_run = center.ask(none, `{"expression":"Mach","target":0.8,"within":1}`, drag_and_more)
    expect each_of(no_run, "columns", "reference") == "null null null"
  })
}

test "a column that makes no sense is refused, and named" with scenarios {
  with_server(() => {
    center = open_center()
    unlike = center.ask("ref", cruise, `"show":[{"expression":"2*(speed + chord)"}]`)
    expect refusal_in(unlike) == "422 unlike_dimensions in show[0]"
    expect unlike.text_at("part") == "speed + chord" and unlike.int_at("start") == 3

    lost_angle = `"show":[{"expression":"Cd"}, {"expression":"alpha","unit":"1"}]`
    expect refusal_in(center.ask("ref", cruise, lost_angle)) == "422 angle_mixup in show[1]"

    drag = `{"expression":"Cd"}`
    expect center.ask("ref", cruise, "\"show\":[{"{drag},".repeat(31)}{drag}]").status() == 200
    expect center.ask("ref", cruise, "\"show\":[{"{drag},".repeat(32)}{drag}]").status() == 400
  })
}

test "conditions and columns share the limit of 1,000 steps" with scenarios {
  with_server(() => {
    center = open_center()
    expect post_formula(center.lead, "long", "1+".repeat(499) + "1").status() == 201  // 999 steps
    (long, air) = (`{"expression":"long","within":1}`, `{"expression":"air","within":1}`)
    show_air = `"show":[{"expression":"air"}]`
    expect center.ask("ref", long, show_air).status() == 200
    expect center.ask("ref", "{long}, {air}").status() == 200
    expect center.ask("ref", "{long}, {air}", show_air).text_at("error") == "too_complex"
    expect refusal_in(center.ask("ref", air, `"show":[{"expression":"long + 1"}]`))
      == "422 too_complex in show[0]"
  })
}

test "a badly formed request gets 400" with scenarios {
  with_server(() => {
    center = open_center()
    one = `{"expression":"Mach","within":1}`
    for conditions in [
      `{"expression":"Mach","within":1,"tolerance":1}`,
      `{"expression":"Mach"}`,
      `{"expression":"Mach","within":0}`,
      `{"expression":"Mach","tolerance":0}`,
      `{"expression":"Mach","tolerance":-1}`,
      `{"expression":"Mach","within":1e999}`,
      `{"within":1}`,
      "",
      "{one},".repeat(32) + one,
    ] {
      expect center.ask("ref", conditions).status() == 400
    }

    for more in [`"facilities":[]`, `"skip":-1`, `"limit":0`, `"limit":201`] {
      expect center.ask("ref", one, more).status() == 400
    }

    expect center.ask(none, cruise).status() == 400
    expect center.ask("ref", "{one},".repeat(31) + one).status() == 200
  })
}

test "someone with no role gets 403, whether or not the run or the facility exists" with scenarios {
  with_server(() => {
    (center, stranger) = (open_center(), sign_up("stranger"))
    for body in [
      center.body("ref", cruise),
      center.body("unknown", cruise),
      center.body("ref", cruise, `"facilities":["nowhere"]`),
    ] {
      reply = stranger.post("/match", body)
      expect reply.status() == 403 and reply.text_at("error") == "not_allowed"
    }
  })
}
