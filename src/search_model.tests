// Compares the server's searches and matches with exact arithmetic, on drawn runs in drawn units.
import json { Json }
import server/scenarios { TestClient }
import ./scenes { define_fields, enter_run, open_facility, post_formula, post_search, with_server }

// Few values make ties, zeros and deviations right at the tolerance likely.
type Signed = Int where -3 <= it <= 4
type Warmth = Int where 0 <= it <= 6

// `chord` is in feet, `gust` in knots, and the rest in steps of 50 K. `units` picks the units
// that they're entered in.
data Drawn {
  facility: Facility,
  chord: Signed?,
  gust: Signed,
  air: Warmth,
  wall: Warmth,
  rise: Signed?,
  units: u8,
}

type Facility = north | south | east

// A value x in SI units is `(x - zero) / size` in this unit.
data Scale { name: Text, size: F64, zero: F64 = 0.0 }

const lengths = [Scale { name: "m", size: 1.0 }, Scale { name: "in", size: 0.0254 }]

const speeds = [
  Scale { name: "kt", size: 1852.0 / 3600.0 },
  Scale { name: "km/h", size: 1.0 / 3.6 },
]

const scales = [
  Scale { name: "K", size: 1.0 },
  Scale { name: "degC", size: 1.0, zero: 273.15 },
  Scale { name: "degF", size: 1.0 / 1.8, zero: 459.67 / 1.8 },
  Scale { name: "degRe", size: 1.25, zero: 273.15 },
]

// Each of these values is a short decimal in each of its units, and is entered as one.
fn Scale.written(self, si: F64) -> Text { "{((si - @zero) / @size).to_fixed(6)} {@name}" }

fn Drawn.readings(self) -> Text {
  pick = Int(@units)
  var readings: List<Text> = [
    "gust={speeds[pick % 2].written(F64(@gust) * 1852.0 / 3600.0)}",
    "air={scales[pick % 4].written(F64(@air) * 50.0)}",
    "wall={scales[pick / 4 % 4].written(F64(@wall) * 50.0)}",
  ]

  if @chord is some(chord) {
    readings.push("chord={lengths[pick / 16 % 2].written(F64(chord) * 0.3048)}")
  }

  if @rise is some(rise) {
    scale = scales[pick / 64]
    difference = Scale { name: "delta_{scale.name}", size: scale.size }
    readings.push("rise={difference.written(F64(rise) * 50.0)}")
  }

  readings.join(", ")
}

table Group  | expression: Str {
  length     | "chord / 1 [ft]"
  strouhal   | "gust * 1 [ft/kt] / chord"
  ratio      | "wall / air"
  heating    | "excess / 50 [delta_degC]"
  efficiency | "(wall - air) / rise"
  recovery   | "(outlet - -223.15 [degC]) / wall"
}

fn open_center() -> List<TestClient> {
  leads = Facility.all.map(it => open_facility(it.name))
  for unit in [
    `{"name":"kt","factor":1852,"base":"m/h"}`,
    `{"name":"degRe","factor":1.25,"base":"degC"}`,
  ] {
    expect leads[1].post("/facilities/south/units", unit).status() == 201
  }

  fields = [
    ("chord", "m"),
    ("gust", "kt"),
    ("air", "degF"),
    ("wall", "degRe"),
    ("rise", "delta_degF"),
  ]
  define_fields(leads[0], "north", fields)
  expect post_formula(leads[0], "excess", "wall - air", "delta_degRe").status() == 201
  expect post_formula(leads[0], "outlet", "air + rise", "degC").status() == 201
  leads
}

data Ratio { top: Int, bottom: Int }

fn ratio(top: Int, bottom: Int) -> Ratio? {
  if bottom == 0 { none } else { Ratio { top, bottom } }
}

fn Ratio.to_float(self) -> F64 { F64(@top) / F64(@bottom) }

fn Drawn.value(self, group: Group) -> Ratio? {
  match group {
    :length => ratio(try @chord, 1)
    :strouhal => ratio(@gust, try @chord)
    :ratio => ratio(@wall, @air)
    :heating => ratio(@wall - @air, 1)
    :efficiency => ratio(@wall - @air, try @rise)
    :recovery => {
      outlet = @air + try @rise
      if outlet < 0 { none } else { ratio(outlet - 1, @wall) }
    }
  }
}

// Returns |value / wanted - 1| in billionths, or the largest Int if only `wanted` is 0.
fn billionths(value: Ratio, wanted: Ratio) -> Int {
  (gap, whole) = (value.top * wanted.bottom - wanted.top * value.bottom, wanted.top * value.bottom)
  if gap == 0 { return 0 }
  if whole == 0 { return Int.max_value() }
  (2 * gap.abs() * 1_000_000_000 + whole.abs()) / (2 * whole.abs())
}

data Match is Json { label: Text, facility: Text, values: List<F64>, deviation: F64 }
data Results is Json { reference: List<F64>, total: Int, not_comparable: Int, matches: List<Match> }

fn expect_values(shown: [F64], run: Drawn, groups: [Group]) {
  expect shown.size == groups.size
  for i, group in groups {
    exact = run.value(group) else panic("it was compared")
    expect (shown[i] - exact.to_float()).abs() <= 1e-11 * exact.to_float().abs()
  }
}

type Runs = List<Drawn> where 2 <= it.size <= 10
type Groups = List<Group> where 1 <= it.size <= 3
type Quarters = Int where 0 <= it <= 12

fn expect_search(
  client: TestClient,
  id: Str,
  reference: Drawn,
  runs: Runs,
  groups: Groups,
  tolerance: Quarters,
) {
  reply = post_search(client, id, groups.map(it => it.expression), F64(tolerance) / 4.0)
  wanted = groups.filter_map(group => reference.value(group))
  if wanted.size < groups.size {
    expect reply.text_at("error") == "no_value"
    return
  }

  var expected = List<(Int, Int)>(), not_comparable = 0
  for age, run in runs {
    if run.facility == reference.facility { continue }
    values = groups.filter_map(group => run.value(group))
    if values.size < groups.size {
      not_comparable += 1
      continue
    }

    deviation = List.filled_by(groups.size, i => billionths(values[i], wanted[i])).max() else 0
    if deviation <= tolerance * 250_000_000 { expected.push((deviation, age)) }
  }

  results = json.decode<Results>(reply.body)
  expect_values(results.reference, reference, groups)
  expect results.total == expected.size and results.not_comparable == not_comparable
  expect results.matches.map(it => (it.deviation, it.label))
    == expected.sorted().map(((deviation, age)) => (F64(deviation) / 1e9, "{age}"))
  for i, (_, age) in expected.sorted() {
    expect results.matches[i].facility == runs[age].facility.name
    expect_values(results.matches[i].values, runs[age], groups)
  }
}

// Returns their ids.
fn enter_runs(leads: [TestClient], runs: Runs) -> List<Text> {
  var entered = List<Text>()
  for age, run in runs {
    entered.push(
      enter_run(leads[Int(run.facility)], run.facility.name, "{age}", run.readings()).text_at("id")
    )
  }

  entered
}

fn expect_searches(runs: Runs, groups: Groups, tolerance: Quarters) {
  with_server(() => {
    leads = open_center()
    entered = enter_runs(leads, runs)
    for i, reference in runs {
      expect_search(leads[2], entered[i], reference, runs, groups, tolerance)
      for group in Group.all {
        expect_search(leads[2], entered[i], reference, runs, [group], tolerance)
      }
    }
  })
}

test "a search by several groups, formulas and temperatures agrees with exact arithmetic" (
  runs: Runs,
  groups: Groups,
  tolerance: Quarters,
) with scenarios {
  expect_searches(runs, groups, tolerance)
}

// A quick run draws only a few searches, so this one has runs that differ in each group alone.
test "each of a search's groups can rule a run out" with scenarios {
  same = Drawn { facility: :south, chord: 2, gust: 3, air: 4, wall: 6, rise: 1, units: 0 }
  runs: Runs = [
    Drawn { ..same, facility: :north },
    Drawn { ..same, units: 0b1001_1011 },
    Drawn { ..same, gust: 1, units: 0b0100_1110 },
    Drawn { ..same, air: 2, wall: 4, units: 0b1101_0101 },
    Drawn { ..same, rise: 2, facility: :east },
    Drawn { ..same, rise: none },
    Drawn { ..same, chord: 3, gust: 4, units: 0b1111_1111 },
    Drawn { ..same, air: 0, rise: -1 },
  ]
  expect_searches(runs, [:strouhal, :ratio, :efficiency], tolerance: 1)
}

// What a match can go by: a group, or else a temperature or a difference on one of `scales`.
type ScaleIndex = Int where 0 <= it <= 3
type Quantity = group(Group) | outlet(ScaleIndex) | excess(ScaleIndex)

// Degrees are in steps of 50 K, as in Drawn.
fn Quantity.value(self, run: Drawn) -> Ratio? {
  match self {
    :group(group) => run.value(group)
    :outlet(_) => if run.air + (try run.rise) < 0 { none } else { ratio(run.air + try run.rise, 1) }
    :excess(_) => ratio(run.wall - run.air, 1)
  }
}

// Returns the expression, and a Scale whose SI unit is one step.
fn Quantity.written(self) -> (Text, Scale) {
  match self {
    :group(group) => (group.expression, Scale { name: "percent", size: 0.01 })
    :outlet(i) =>
      ("outlet", Scale { ..scales[i], size: scales[i].size / 50.0, zero: scales[i].zero / 50.0 })
    :excess(i) =>
      ("wall - air", Scale { name: "delta_{scales[i].name}", size: scales[i].size / 50.0 })
  }
}

// Returns a number of steps in a unit, as a person would type it.
fn Scale.typed(self, steps: F64) -> F64 {
  ((steps - @zero) / @size).to_fixed(6).to_float() else panic("it's a number")
}

// The window's width is in quarters of a step, or else in quarters of the target.
type Width = Int where 1 <= it <= 24
data Wanted { quantity: Quantity, target: Warmth?, width: Width, is_relative: Bool }

data Column is Json { expression: Text, unit: Text }
data Condition is Json { expression: Text, unit: Text, target: F64?, within: F64?, tolerance: F64? }

fn Wanted.to_condition(self) -> Condition {
  ((expression, scale), width) = (@quantity.written(), F64(@width) / 4.0)
  Condition {
    expression,
    unit: scale.name,
    target: @target.map(steps => scale.typed(F64(steps))),
    within: if @is_relative { none } else { Scale { ..scale, zero: 0.0 }.typed(width) },
    tolerance: if @is_relative { width } else { none },
  }
}

fn Wanted.middle(self, reference: Drawn) -> Ratio? {
  if @target is some(steps) { ratio(steps, 1) } else { @quantity.value(reference) }
}

// Returns |value - target| / within in billionths.
fn Wanted.distance(self, run: Drawn, reference: Drawn) -> Int? {
  (value, target) = (try @quantity.value(run), try @middle(reference))
  gap = 4 * (value.top * target.bottom - target.top * value.bottom).abs()
  within = (@width * value.bottom * if @is_relative { target.top } else { target.bottom }).abs()
  (2 * gap * 1_000_000_000 + within) / (2 * within)
}

data Counts is Json { inside: Int, no_value: Int }
data Matched is Json { label: Text, distance: F64, values: List<F64?>, shown: List<F64?> }

data Matches is Json {
  total: Int,
  not_comparable: Int,
  conditions: List<Counts>,
  matches: List<Matched>,
}

fn expect_shown(shown: [F64?], run: Drawn, quantities: [Quantity]) {
  expect shown.size == quantities.size
  for i, quantity in quantities {
    expect shown[i].map(value => value.to_fixed(6)) == quantity.value(run)
      .map(exact => (quantity.written().1.typed(exact.to_float()) + 0.0).to_fixed(6))
  }
}

type Windows = List<Wanted> where 1 <= it.size <= 3
type Extras = List<Quantity> where it.size <= 3

fn expect_match(
  client: TestClient,
  id: Str,
  reference: Drawn,
  runs: Runs,
  wanted: Windows,
  extras: Extras,
) {
  columns = extras.map(it => Column { expression: it.written().0, unit: it.written().1.name })
  body = json.object()
    .put("run", id)
    .put("conditions", wanted.map(it => it.to_condition()))
    .put("show", columns)
  reply = client.post("/match", body.finish())
  for i, it in wanted {
    target = it.middle(reference)
    if target is some(middle) and not (it.is_relative and middle.top == 0) { continue }
    expect reply.text_at("error") == if target is none { "no_value" } else { "zero_target" }
    expect reply.text_at("field") == "conditions[{i}]"
    return
  }

  var expected = List<(Int, Int)>(), not_comparable = 0
  for age, run in runs {
    if run.facility == reference.facility { continue }
    distances = wanted.filter_map(it => it.distance(run, reference))
    if distances.size < wanted.size {
      not_comparable += 1
    } else if distances.max() is some(distance) and distance <= 1_000_000_000 {
      expected.push((distance, age))
    }
  }

  (results, searched) =
    (json.decode<Matches>(reply.body), runs.filter(run => run.facility != reference.facility))
  expect results.total == expected.size and results.not_comparable == not_comparable
  expect results.conditions == wanted.map(it => Counts {
    inside: searched.count(
      run => it.distance(run, reference) is some(far) and far <= 1_000_000_000
    ),
    no_value: searched.count(run => it.quantity.value(run) is none),
  })

  expect results.matches.map(it => (it.distance, it.label))
    == expected.sorted().map(((distance, age)) => (F64(distance) / 1e9, "{age}"))
  for i, (_, age) in expected.sorted() {
    expect_shown(results.matches[i].values, runs[age], wanted.map(it => it.quantity))
    expect_shown(results.matches[i].shown, runs[age], extras)
  }
}

test "a match agrees with exact arithmetic, in any units and with any extra columns" (
  runs: Runs,
  wanted: Windows,
  extras: Extras,
) with scenarios {
  with_server(() => {
    leads = open_center()
    entered = enter_runs(leads, runs)
    for i, reference in runs {
      expect_match(leads[2], entered[i], reference, runs, wanted, extras)
      for it in wanted {
        expect_match(leads[2], entered[i], reference, runs, [it], [])
      }
    }
  })
}
