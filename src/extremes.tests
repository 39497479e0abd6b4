// Tests of expressions that have a step which is too large or too small for a float.
import big { Integer }
import server/scenarios
import ./samples
import ./syntax { Source }
import ./scenes {
  define_fields, enter_run, found_in, open_facility, post_formula, post_search, value_in,
  with_server,
}

test "a search or a match by a suggested power law finds its runs" with scenarios {
  with_server(() => {
    (north, south) = (open_facility("north"), open_facility("south"))
    define_fields(north, "north", [("mu", "Pa*s"), ("air", "K"), ("c", "Pa*s/K^0.77")])
    group = north.post("/groups", `{"fields":["mu","air","c"]}`).text_at("groups.0.expression")
    expect group == "air^77*c^100/mu^100"

    gas = "mu=1.8e-5 Pa*s, c=2.29e-7 Pa*s/K^0.77"
    id = enter_run(north, "north", "a", "{gas}, air=290 K").text_at("id")
    for (label, air) in [("twin", "16.85 degC"), ("near", "290.1 K"), ("far", "291 K")] {
      expect enter_run(south, "south", label, "{gas}, air={air}").status() == 201
    }

    results = post_search(north, id, [group])
    expect found_in(results) == "twin at 0, near at 0.026902662"
    expect results.json_at("reference.0").to_float()?.to_fixed(9) == "1.150650848"

    asked = `{"conditions":[{"expression":"#","target":1.15,"within":0.01}]}`.replace("#", group)
    expect found_in(north.post("/match", asked)) == "a at 0.065084803, twin at 0.065084803"
  })
}

test "a search finds a run that has such a step, from one that has none" with scenarios {
  with_server(() => {
    (north, south) = (open_facility("north"), open_facility("south"))
    define_fields(north, "north", [("rho", "kg/m^3"), ("v", "m/s"), ("L", "m"), ("k", "Pa*s^0.73")])
    fluid = "rho=1.2 kg/m^3, k=173 Pa*s^0.73"
    id = enter_run(north, "north", "slow", "{fluid}, v=100 m/s, L=0.3 m").text_at("id")
    expect enter_run(south, "south", "fast", "{fluid}, v=300 m/s, L=0.04437 m").status() == 201
    expect found_in(post_search(north, id, ["k^100/(rho^100*v^127*L^73)"])) == "fast at 0.004768877"
  })
}

test "a sensor that has settled has a value, in formulas, matches and columns" with scenarios {
  with_server(() => {
    lead = open_facility("north")
    define_fields(lead, "north", [("t", "s"), ("tau", "s")])
    for (name, expression) in [
      ("settled", "1 - exp(-t/tau)"),
      ("left", "exp(-t/tau)"),
      ("gone", "1 - left"),
      ("share", "exp(t/tau)/(1 + exp(t/tau))"),
    ] {
      expect post_formula(lead, name, expression).status() == 201
    }

    shown = ["0.05", "30", "60"].map(t => {
      lead.get("/runs/{enter_run(lead, "north", t, "t={t} s, tau=50 ms").text_at("id")}")
    })

    expect value_in(shown[0], "settled") == "0.632120558829 1"
    expect shown[2].json_at("undefined") == `["left"]`
    for name in ["settled", "gone", "share"] { expect value_in(shown[2], name) == "1 1" }

    conditions = `"conditions":[{"expression":"settled","target":1,"within":0.01}]`
    columns = `"show":[{"expression":"gone"},{"expression":"left"}]`
    matched = lead.post("/match", "\{{conditions},{columns}}")
    expect found_in(matched) == "30 at 0, 60 at 0"
    expect matched.json_at("matches.1.shown") == "[1,null]"
  })
}

fn value_of(source: Source) -> F64? { samples.compile(samples.aerodynamics(), source).value(Map()) }

fn expect_value(source: Source, expected: F64, share: F64) {
  expect value_of(source) is some(value) and (value - expected).abs() <= share * expected.abs()
}

type Base = Int where 2 <= it <= 1_000_000
type Exponent = Int where 0 <= it <= 400

data Power { base: Base, exponent: Exponent }

fn Power.written(self) -> Text { "{@base}^{@exponent}" }
fn Power.exact(self) -> Integer { Integer.from_int(@base).pow(@exponent) }

test "an expression has its exact value just if that fits in a float, whatever its steps come to" (
  powers: [Power; 4],
) {
  // About the power of 2 that the result is brought to. A float can't hold the first or the last.
  magnitude = each(-1030, -1020, 0, 1020, 1030)
  [a, b, c, d] = powers
  (top, bottom) = (a.exact().mul(b.exact()).add(c.exact()), d.exact())
  shift = magnitude + bottom.magnitude.bit_length() - top.magnitude.bit_length()
  source = "({a.written()} * {b.written()} + {c.written()}) / {d.written()} * 2^{shift}"
  if magnitude.abs() > 1024 {
    expect value_of(source) is none
    return
  }

  exact = top.shl(max(shift, 0)).divide_to_float(bottom.shl(max(-shift, 0)))
  expect_value(source, exact else panic("it's in range"), share: 1e-14)
}

// Each of these has the same value, or has none, whatever positive number `#` is.
const scaled: List<(Text, F64?)> = [
  ("(3*# + #)/#", 4.0),
  ("(# - 3*#)/(-#)", 2.0),
  ("(# - 0)/(0 + #)", 1.0),
  ("abs(-#) * (3/#)", 3.0),
  ("sqrt(9*#) / sqrt(#)", 3.0),
  ("(8*#)^(1/3) / #^(1/3)", 2.0),
  ("(-2*#^(1/3))^3 / #", -8.0),
  ("(-#)^-1 * #", -1.0),
  ("exp(ln(#)) / #", 1.0),
  ("#/(1 + #) + 1/(# + 1)", 1.0),
  ("(# - #)/# + 0*# + 0/# + 0^#", 0.0),
  ("sin(#/(1 + #)^2 * 1e-9) / (#/(1 + #)^2 * 1e-9)", 1.0),
  ("tan(#/(1 + #)^2 * 1e-9) / (#/(1 + #)^2 * 1e-9)", 1.0),
  ("cos(#/(1 + #)^2 * 1e-9) * exp(#/(1 + #)^2 * 1e-20) * 2^(#/(1 + #)^2 * 1e-20)", 1.0),
  ("0 * (#/0)", none),
  ("0 / (# - #)", none),
  ("0 * sqrt(-#)", none),
  ("0 * ln(-#)", none),
  ("0 * 0^(-#)", none),
  ("0 * (-#)^0.5", none),
  ("0 * (-2)^(#/(1 + #)^2)", none),
  ("0 * sin(1e15 * (# + 1/#))", none),
]

fn expect_same_at(scale: Str, share: F64) {
  for (written, expected) in scaled {
    source = written.replace("#", "({scale})")
    match expected {
      some(value) => expect_value(source, value, share)
      none => expect value_of(source) is none
    }
  }
}

// Some of those square `#`, so this is half of the range that a step may have.
type Tens = Int where -499_999_990 <= it <= 499_999_990

test "a scale that cancels changes nothing, however large or small it is" (tens: Tens) {
  expect_same_at(each("10^{tens}", "exp({tens})"), share: 1e-14 * (1.0 + F64(tens.abs())))
}

test "a scale that cancels changes nothing on either side of the ends of a float's range" {
  expect_same_at("2^{each("", "-")}{each(1015..1080)}", share: 1e-12)
}
