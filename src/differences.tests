// Tests of which formulas are temperature differences.
import server/scenarios { TestClient }
import ./scenes { enter_run, open_tunnel, post_formula, tunnel_readings, value_in, with_server }

data Tunnel { lead: TestClient, run: Text }

fn with_run(scene: fn(Tunnel)) {
  with_server(() => {
    lead = open_tunnel()
    scene(Tunnel { lead, run: enter_run(lead, "north", "a", tunnel_readings).text_at("id") })
  })
}

// Returns what the run shows for a formula, or else the code that it's refused with.
fn Tunnel.shown(self, expression: Str, unit: Str? = none) -> Text {
  reply = post_formula(@lead, "x", expression, unit)
  if reply.status() == 422 { return reply.text_at("error") }
  value = value_in(@lead.get("/runs/{@run}"), "x")
  expect @lead.delete("/formulas/x").status() == 204
  value
}

test "a product, power or root of differences is a difference" with scenarios {
  with_run(tunnel => {
    expect tunnel.shown("sqrt(rise^2 + drift^2)", "degC") == "temperature_mixup"
    expect tunnel.shown("sqrt(rise^2 + drift^2)") == "0.5 delta_K"
    expect tunnel.shown("sqrt(rise^2 + drift^2)", "delta_degF") == "0.9 delta_degF"
    expect tunnel.shown("sqrt((wall - air)^2)", "degC") == "temperature_mixup"
    expect tunnel.shown("sqrt((wall - air)^2)") == "10 delta_K"
    expect tunnel.shown("rise*speed/speed", "degC") == "temperature_mixup"
    expect tunnel.shown("rise*speed/speed") == "0.3 delta_K"
  })
}

test "a negated temperature plus a temperature is a difference" with scenarios {
  with_run(tunnel => {
    for expression in ["-air + wall", "wall + -air", "-(20 [degC]) + wall"] {
      expect tunnel.shown(expression, "degC") == "temperature_mixup"
      expect tunnel.shown(expression) == "10 delta_K"
    }
  })
}

test "they're differences wherever they stand" with scenarios {
  with_run(tunnel => {
    expect tunnel.shown("air + sqrt(rise^2 + drift^2)") == "293.65 K"
    expect tunnel.shown("air + sqrt(rise^2 + drift^2)", "degC") == "20.5 degC"
    expect tunnel.shown("air + sqrt(rise^2 + drift^2)", "delta_degC") == "temperature_mixup"
    expect tunnel.shown("sqrt((-air + wall)^2)") == "10 delta_K"
    expect tunnel.shown("(sqrt(rise^2) - air) / air") == "temperature_mixup"
  })
}

test "a part is made of differences even if it has a name of its own" with scenarios {
  with_run(tunnel => {
    expect post_formula(tunnel.lead, "variance", "rise^2 + drift^2").status() == 201
    expect post_formula(tunnel.lead, "slope", "sqrt(variance) / chord").status() == 201
    expect post_formula(tunnel.lead, "squares", "air * wall").status() == 201
    for expression in ["sqrt(variance)", "slope * chord"] {
      expect tunnel.shown(expression, "degC") == "temperature_mixup"
      expect tunnel.shown(expression) == "0.5 delta_K"
    }

    expect tunnel.shown("sqrt(squares)") == "ambiguous_temperature"
  })
}

test "whatever else could be either is settled by the lead's unit" with scenarios {
  with_run(tunnel => {
    expect tunnel.shown("air + speed^2/(2*cp)", "degC") == "21.25 degC"
    for expression in [
      "air + speed^2/(2*cp)",
      "sqrt(air*wall)",
      "sqrt(rise*air)",
      "rise*air/wall",
      "abs(-air) + wall",
      "--air + wall",
      "-air + rise + wall",
      "-air + -wall",
      "-air - wall",
    ] {
      expect tunnel.shown(expression) == "ambiguous_temperature"
    }
  })
}
