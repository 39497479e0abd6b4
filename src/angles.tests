// Tests that no reading or conversion gains or loses an angle.
import server/scenarios { Reply, kill, start }
import ./angle
import ./refusals { outcome }
import ./samples
import ./scenes {
  define_fields, define_unit, enter_run, found_in, open_facility, open_tunnel, post_conversion,
  post_formula, refusal_in, value_in, with_server,
}
import ./standard_units

// Returns a 422's code and part, as in "angle_mixup: Hz", or else "accepted".
fn verdict(reply: Reply) -> Text {
  if reply.status() is 200 | 201 { return "accepted" }
  expect reply.status() == 422
  "{reply.text_at("error")}: {reply.text_at("part")}"
}

test "a conversion that gains or loses an angle is refused" with scenarios {
  with_server(() => {
    lead = open_tunnel()
    expect verdict(post_conversion(lead, 50.0, "Hz", "rad/s")) == "angle_mixup: rad/s"
    expect verdict(post_conversion(lead, 50.0, "rad/s", "1/s")) == "angle_mixup: 1/s"
    expect verdict(post_conversion(lead, 5.0, "percent", "deg")) == "angle_mixup: deg"
    expect post_conversion(lead, 180.0, "deg/s", "rad/s").json_at("value") == "3.14159265359"
    expect post_conversion(lead, 0.1, "1/deg", "1/rad").json_at("value") == "5.72957795131"
    expect post_conversion(lead, 3000.0, "1/min", "Hz").json_at("value") == "50"
  })
}

test "a wrong dimension or a temperature mixup is reported before an angle" with scenarios {
  with_server(() => {
    lead = open_tunnel()
    expect verdict(post_conversion(lead, 1.0, "deg", "m")) == "wrong_dimension: m"
    expect verdict(post_conversion(lead, 1.0, "K*rad", "degC")) == "temperature_mixup: degC"
    expect verdict(enter_run(lead, "north", "a", "omega=1 m")) == "wrong_dimension: m"
    expect verdict(enter_run(lead, "north", "a", "air=1 K*rad")) == "temperature_mixup: K*rad"
  })
}

test "hertz aren't taken for radians a second, nor a lead's rpm for hertz" with scenarios {
  with_server(() => {
    lead = open_tunnel()
    define_unit(lead, "rpm", 360.0, "deg/min")
    expect value_in(enter_run(lead, "north", "a", "omega=3000 rpm"), "omega")
      == "314.159265359 rad/s"

    refused = enter_run(lead, "north", "b", "speed=50 m/s, omega=50 Hz")
    expect verdict(refused) == "angle_mixup: Hz" and refused.text_at("field") == "readings.omega"
    expect lead.get("/facilities/north/runs").int_at("runs.size") == 1

    expect verdict(post_conversion(lead, 3000.0, "rpm", "Hz")) == "angle_mixup: Hz"
    kill()
    start([])
    expect verdict(post_conversion(lead, 3000.0, "rpm", "Hz")) == "angle_mixup: Hz"
  })
}

test "conversions, runs and matches check angles alike, and after all else" with scenarios {
  with_server(() => {
    lead = open_facility("north")
    define_unit(lead, "turn", 360.0, "deg")
    define_unit(lead, "rpm", 1.0, "turn/min")
    define_fields(lead, "north", [("spin", "rpm"), ("chord", "m")])
    in_turns = `{"conditions":[{"expression":"spin","unit":"turn/s","target":1,"within":0.1}]}`
    expect post_conversion(lead, 60.0, "rpm", "rad/s").json_at("value") == "6.28318530718"
    expect value_in(enter_run(lead, "north", "a", "spin=360 deg/s"), "spin") == "60 rpm"
    expect found_in(lead.post("/match", in_turns)) == "a at 0"

    in_hertz = in_turns.replace("turn/s", "Hz")
    expect verdict(post_conversion(lead, 60.0, "rpm", "Hz")) == "angle_mixup: Hz"
    expect refusal_in(enter_run(lead, "north", "b", "spin=360 Hz"))
      == "422 angle_mixup in readings.spin"
    expect refusal_in(lead.post("/match", in_hertz)) == "422 angle_mixup in conditions[0]"

    expect refusal_in(enter_run(lead, "north", "b", "spin=360 Hz, chord=1 s"))
      == "422 wrong_dimension in readings.chord"
    with_lift = in_hertz.replace("]}", `],"show":[{"expression":"lift"}]}`)
    expect refusal_in(lead.post("/match", with_lift)) == "422 unknown_name in show[0]"
  })
}

test "to formulas and combinations, an angle is a pure number of radians" with scenarios {
  with_server(() => {
    lead = open_tunnel()
    define_unit(lead, "rpm", 360.0, "deg/min")
    expect post_formula(lead, "reduced", "omega*chord/(2*speed)").status() == 201
    expect post_formula(lead, "rate", "omega + 0 [Hz]", "Hz").status() == 201
    expect post_formula(lead, "turns", "omega/(360 [deg])", "Hz").status() == 201
    id = enter_run(lead, "north", "a", "omega=3000 rpm, chord=0.2 m, speed=50 m/s").text_at("id")
    shown = lead.get("/runs/{id}")
    expect value_in(shown, "reduced") == "0.628318530718 1"
    expect value_in(shown, "rate") == "314.159265359 Hz" and value_in(shown, "turns") == "50 Hz"

    offered = lead.post("/groups", `{"fields":["speed","chord","omega"]}`)
    expect offered.int_at("groups.size") == 1
    expect offered.json_at("groups.0.exponents") == `{"speed":"-1","chord":"1","omega":"1"}`
  })
}

test "of the standard units, only rad and deg have an angle" with scenarios {
  with_server(() => {
    lead = open_tunnel()
    for name in standard_units.all.keys() {
      // This cancels a unit's dimension with SI units, and leaves any angle that it has.
      unit = if name is "degC" | "degF" { "delta_{name}" } else { name }
      in_si = standard_units.all[name].measure.si_unit_text()
      left = if name is "rad" | "deg" { "rad" } else { "1" }
      expect verdict(post_conversion(lead, 1.0, "{unit}/({in_si})", left)) == "accepted"
    }
  })
}

// A unit that's a pure number, and its power of angle. Floats hold those exactly.
data Known { text: Text, angle: F64 }

type Form = alias | product | quotient | root | inverse

// A unit that's made from one or two earlier ones, which `left` and `right` pick.
data NewUnit { form: Form, left: u8, right: u8, is_defined: Bool }
type NewUnits = List<NewUnit> where it.size <= 5

fn NewUnit.made_from(self, earlier: [Known]) -> Known {
  (a, b) = (earlier[Int(@left) % earlier.size], earlier[Int(@right) % earlier.size])
  match @form {
    :alias => a
    :product => Known { text: "{a.text}*{b.text}", angle: a.angle + b.angle }
    :quotient => Known { text: "{a.text}/({b.text})", angle: a.angle - b.angle }
    :root => Known { text: "({a.text})^(1/2)", angle: a.angle / 2.0 }
    :inverse => Known { text: "({a.text})^-1", angle: -a.angle }
  }
}

test "a reading or a conversion is accepted just if it neither gains nor loses an angle" (
  drawn: NewUnits,
) with scenarios {
  set_time_limit(5m)
  with_server(() => {
    lead = open_tunnel()
    var units: List<Known> = [
      Known { text: "deg", angle: 1.0 },
      Known { text: "rad*Hz*s", angle: 1.0 },
      Known { text: "percent", angle: 0.0 },
    ]

    for i, it in drawn {
      made = it.made_from(units)
      if it.is_defined { define_unit(lead, "u{i}", 2.0, made.text) }
      units.push(if it.is_defined { Known { ..made, text: "u{i}" } } else { made })
    }

    last = units.last() else panic("there are some")
    define_fields(lead, "north", [("x", last.text)])
    for other in units {
      is_alike = other.angle == last.angle
      expected = if is_alike { "accepted" } else { "angle_mixup: {other.text}" }
      expect verdict(post_conversion(lead, 1.0, last.text, other.text)) == expected
      expect verdict(enter_run(lead, "north", "a", "omega=1 deg/s, x=1 {other.text}")) == expected
    }
  })
}

test "a power of angle is never rounded" with scenarios {
  with_server(() => {
    (lead, huge) = (open_tunnel(), "(rad^100000)^100000")
    expect verdict(post_conversion(lead, 1.0, "rad^(1/3)", "rad^0.333333333"))
      == "angle_mixup: rad^0.333333333"
    define_unit(lead, "huge", 1.0, huge)
    expect verdict(post_conversion(lead, 1.0, "huge", "huge*rad")) == "exponent_too_large: huge*rad"
    expect post_formula(lead, "x", "2 [huge]", huge).status() == 201
  })
}

test "a unit has its angle however many definitions lie between" {
  var sample = samples.aerodynamics()
  samples.add_unit(edit sample, "u0", 1.0, "rad")
  for i in 1..5_000 {
    samples.add_unit(edit sample, "u{i}", 1.0, "u{i - 1}*u{i / 2}/rad")
  }

  pair = angle.Pair { found: "u4999", needed: "u2500" }
  expect outcome(() => angle.check(sample, [pair])) == "accepted"
  expect outcome(() => angle.check(sample, [pair, angle.Pair { ..pair, needed: "1" }]))
    == "angle_mixup: u4999"
}
