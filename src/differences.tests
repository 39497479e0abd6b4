// Tests of which formulas are temperature differences.
import server/scenarios { TestClient }
import ./catalog { Catalog }
import ./formula
import ./refusals { outcome }
import ./samples
import ./scenes { enter_run, open_tunnel, post_formula, tunnel_readings, value_in, with_server }

data Tunnel { lead: TestClient, run: Text }

fn with_run(scene: fn(Tunnel)) {
  with_server(() => {
    lead = open_tunnel()
    scene(Tunnel { lead, run: enter_run(lead, "north", "a", tunnel_readings).text_at("id") })
  })
}

// Returns what the run shows for a formula, or else the code that it's refused with.
fn Tunnel.shown(self, expression: Str, unit: Str? = none) -> Text {
  reply = post_formula(@lead, "x", expression, unit)
  if reply.status() == 422 { return reply.text_at("error") }
  value = value_in(@lead.get("/runs/{@run}"), "x")
  expect @lead.delete("/formulas/x").status() == 204
  value
}

test "a product, power or root of differences is a difference" with scenarios {
  with_run(tunnel => {
    expect tunnel.shown("sqrt(rise^2 + drift^2)", "degC") == "temperature_mixup"
    expect tunnel.shown("sqrt(rise^2 + drift^2)") == "0.5 delta_K"
    expect tunnel.shown("sqrt(rise^2 + drift^2)", "delta_degF") == "0.9 delta_degF"
    expect tunnel.shown("sqrt((wall - air)^2)", "degC") == "temperature_mixup"
    expect tunnel.shown("sqrt((wall - air)^2)") == "10 delta_K"
    expect tunnel.shown("rise*speed/speed", "degC") == "temperature_mixup"
    expect tunnel.shown("rise*speed/speed") == "0.3 delta_K"
  })
}

test "a negated temperature plus a temperature is a difference" with scenarios {
  with_run(tunnel => {
    for expression in ["-air + wall", "wall + -air", "-(20 [degC]) + wall"] {
      expect tunnel.shown(expression, "degC") == "temperature_mixup"
      expect tunnel.shown(expression) == "10 delta_K"
    }
  })
}

test "they're differences wherever they stand" with scenarios {
  with_run(tunnel => {
    expect tunnel.shown("air + sqrt(rise^2 + drift^2)") == "293.65 K"
    expect tunnel.shown("air + sqrt(rise^2 + drift^2)", "degC") == "20.5 degC"
    expect tunnel.shown("air + sqrt(rise^2 + drift^2)", "delta_degC") == "temperature_mixup"
    expect tunnel.shown("sqrt((-air + wall)^2)") == "10 delta_K"
    expect tunnel.shown("(sqrt(rise^2) - air) / air") == "temperature_mixup"
  })
}

test "a part is made of differences even if it has a name of its own" with scenarios {
  with_run(tunnel => {
    expect post_formula(tunnel.lead, "variance", "rise^2 + drift^2").status() == 201
    expect post_formula(tunnel.lead, "slope", "sqrt(variance) / chord").status() == 201
    expect post_formula(tunnel.lead, "squares", "air * wall").status() == 201
    for expression in ["sqrt(variance)", "slope * chord"] {
      expect tunnel.shown(expression, "degC") == "temperature_mixup"
      expect tunnel.shown(expression) == "0.5 delta_K"
    }

    expect tunnel.shown("sqrt(squares)") == "ambiguous_temperature"
  })
}

test "whatever else could be either is settled by the lead's unit" with scenarios {
  with_run(tunnel => {
    expect tunnel.shown("air + speed^2/(2*cp)", "degC") == "21.25 degC"
    for expression in [
      "air + speed^2/(2*cp)",
      "sqrt(air*wall)",
      "sqrt(rise*air)",
      "rise*air/wall",
      "abs(-air) + wall",
      "--air + wall",
      "-air + rise + wall",
      "-air + -wall",
      "-air - wall",
    ] {
      expect tunnel.shown(expression) == "ambiguous_temperature"
    }
  })
}

test "a lead who adds two temperatures is told how to write degrees to add" with scenarios {
  with_run(tunnel => {
    refused = post_formula(tunnel.lead, "x", "air + 110.4 [K]")
    expect refused.status() == 422 and refused.text_at("error") == "temperature_mixup"
    expect refused.text_at("message").contains("delta_K")
    expect refused.text_at("message").contains("a + (b - a)/2")
    expect tunnel.shown("air + 110.4 [delta_K]") == "403.55 K"
  })
}

// Differences, and parts that have no temperature in their dimension.
table Piece | text: Str                | length: F64 | degrees: F64 {
  rise      | "rise"                   | 0.0         | 1.0
  step      | "2 [delta_degRe]"        | 0.0         | 1.0
  excess    | "(wall - air)"           | 0.0         | 1.0
  turned    | "(-air + wall)"          | 0.0         | 1.0
  chill     | "(air + -(wall + rise))" | 0.0         | 1.0
  chord     | "chord"                  | 1.0         | 0.0
  ratio     | "(air/wall)"             | 0.0         | 0.0
  depth     | "(air / 3 [K/m])"        | 1.0         | 0.0
}

type Step = times(Piece) | over(Piece) | plus(Piece) | negate | abs | root | power(i8) | name
type Steps = List<Step> where it.size <= 6

// A formula so far, with its exponents of length and temperature. Floats hold those exactly.
data Built { text: Text, length: F64, degrees: F64 }

fn Piece.built(self) -> Built { Built { text: @text, length: @length, degrees: @degrees } }

// Writes `base`, times whatever gives it these exponents.
fn with_exponents(base: Built, length: F64, degrees: F64) -> Text {
  "({base.text})*chord^{length - base.length}*rise^{degrees - base.degrees}"
}

fn Built.then(self, step: Step, edit sample: Catalog) -> Built {
  Built { text, length, degrees } = self
  match step {
    :times(it) => Built {
      text: "{it.text}*({text})",
      length: length + it.length,
      degrees: degrees + it.degrees,
    }
    :over(it) => Built {
      text: "({text})/{it.text}",
      length: length - it.length,
      degrees: degrees - it.degrees,
    }
    :plus(it) => Built { ..self, text: "{text} + {with_exponents(it.built(), length, degrees)}" }
    :negate => Built { ..self, text: "-({text})" }
    :abs => Built { ..self, text: "abs({text})" }
    :root => Built { text: "sqrt({text})", length: length / 2.0, degrees: degrees / 2.0 }
    :power(drawn) => {
      n = F64(drawn % 4)
      Built { text: "({text})^{n}", length: length * n, degrees: degrees * n }
    }
    :name => {
      name = "f{sample.quantities.all().count()}"
      samples.add_formula(edit sample, name, text)
      Built { ..self, text: name }
    }
  }
}

test "a formula whose degrees all come from differences is never accepted as a temperature" (
  first: Piece,
  steps: Steps,
) {
  var sample = samples.aerodynamics(), built = first.built()
  for step in steps { built = built.then(step, edit sample) }
  expression = with_exponents(built, length: 0.0, degrees: 1.0)
  for scale in ["K", "degC", "degF", "degRe"] {
    expect outcome(() => _ = formula.define(sample, "north", "", expression, scale))
      == "temperature_mixup: {scale}"
  }

  expect formula.define(sample, "north", "", expression, none).unit_text == "delta_K"
  expect formula.define(sample, "north", "", "air + {expression}", none).unit_text == "K"
}
