import ./samples

type Sort = temperature | difference | ratio

// A formula on the one before, which is `#`, and its value `times * # + plus`. An earlier release
// saved some differences in degC. Here air is 100 K, and rise is 1 delta_K.
table Link | from: Sort   | text: Str          | unit: Str | to: Sort     | times: Int | plus: Int {
  gap      | :temperature | "-air + #"         | "degC"    | :difference  | 1          | -100
  drop     | :temperature | "air - #"          | "delta_K" | :difference  | -1         | 100
  chilled  | :temperature | "# - 30 [delta_K]" | "K"       | :temperature | 1          | -30
  alias    | :difference  | "#"                | "degC"    | :difference  | 1          | 0
  raised   | :difference  | "# + rise"         | "degC"    | :difference  | 1          | 1
  turned   | :difference  | "-#"               | "degF"    | :difference  | -1         | 0
  doubled  | :difference  | "2*#"              | "delta_K" | :difference  | 2          | 0
  surface  | :difference  | "air + #"          | "degC"    | :temperature | 1          | 100
  share    | :difference  | "#/rise"           | "1"       | :ratio       | 1          | 0
  restored | :ratio       | "#*rise"           | "degC"    | :difference  | 1          | 0
}

// Saves a formula as earlier releases did: with the steps of the one before just as they were
// saved, and a check for absolute zero if its own unit is a temperature.
fn Link.save(self, edit sample: Catalog, name: Str, before: Str) {
  inner: List<program.Step> = sample.quantity(before).formula?.program.steps else [:field(before)]
  outline = samples.compile(sample, @text.replace("#", "chord")).steps
  var steps = outline.flat_map(step => if step == :field("chord") { inner } else { [step] })
  var saved = sample.define_field("north", "", @unit)
  if saved.unit.measure.kind is :temperature { steps.push(:check_temperature) }

  expression = @text.replace("#", before)
  saved.formula = Formula { expression, program: program.Program { steps } }
  saved.uses.add_formula(syntax.parse(expression))
  sample.add_quantity(name, saved)
}

type Kelvins = Int where 0 <= it <= 300
type Picks = List<u8> where it.size <= 8

test "whatever an earlier release saved, only a temperature has no value below 0 when it's named" (
  wall: Kelvins,
  picks: Picks,
) {
  var sample = samples.aerodynamics()
  entered = samples.run_with(sample, [
    ("air", 100.0, "K"),
    ("rise", 1.0, "delta_K"),
    ("wall", F64(wall), "K"),
  ])
  var last = "wall", sort = Sort.temperature, value = wall, is_too_cold = false
  for i, pick in picks {
    choices = Link.all.filter(it => it.from == sort)
    link = choices[pick % choices.size]
    link.save(edit sample, "f{i}", last)
    (last, sort, value) = ("f{i}", link.to, link.times * value + link.plus)
    if sort is :temperature and value < 0 { is_too_cold = true }

    named = formula.check_in_unit(sample, syntax.parse(last), none).program
    expect named.value(entered.readings) == if is_too_cold { none } else { some(F64(value)) }
  }
}
