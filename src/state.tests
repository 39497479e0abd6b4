// These tests break each rule in `State.rules` on purpose. The routes never do, so nothing else
// would notice if a rule were weakened.
import ./measure
import ./program
import ./unit
import ./uses { Uses }

// Two facilities, where each member is named after their role at the north one.
fn center() -> State {
  var state = State {}
  for name in ["north", "south"] { state.facilities.insert(name, Facility { description: "" }) }
  for role in Role.all { state.roles.insert((role.name, "north"), role) }
  state.catalog.units.insert("dozen", unit_of("north"))
  state.catalog.quantities.insert("mach", field_of("north"))
  state.runs.insert("first", run_of("north"))
  state
}

fn unit_of(facility: Str) -> catalog.DefinedUnit {
  catalog.DefinedUnit {
    facility,
    description: "",
    factor: 1.0,
    offset: 0.0,
    base: "1",
    unit: unit.one,
    uses: Uses {},
  }
}

fn field_of(facility: Str) -> catalog.Quantity {
  catalog.Quantity { facility, description: "", unit_text: "1", unit: unit.one, uses: Uses {} }
}

fn run_of(facility: Str) -> Run {
  Run { facility, label: "a", entered_by: "ann", entered_at: Moment.epoch(), readings: Map() }
}

fn reading_of(of: measure.Measure) -> run.Reading {
  run.Reading { value: 1.0, unit: "1", amount: unit.Amount { measure: of, si: 1.0 } }
}

fn is_allowed(member: Str, change: fn(edit State)) -> Bool {
  is_allowed_in(center(), member, change)
}

// "admin" is an administrator, and has no role at a facility.
fn is_allowed_in(before: State, member: Str, change: fn(edit State)) -> Bool {
  role = if member == "admin" { admin_role } else { 0 }
  var after = copy before, tx = saved_state.fake_tx(member, Moment.epoch(), role)
  change(edit after)
  saved_state.run_rules(before, after, edit tx)
  tx.broken_rule is none
}

test "a lead can't add or remove a facility" {
  expect not is_allowed("lead", state => state.facilities.put("west", Facility { description: "" }))
  expect not is_allowed("lead", state => state.facilities.remove("north"))
}

test "only a facility's lead changes its roles" {
  expect is_allowed("lead", state => state.roles.put(("ann", "north"), :lead))
  expect not is_allowed("lead", state => state.roles.put(("ann", "south"), :lead))
  expect not is_allowed("technician", state => state.roles.put(("technician", "north"), :lead))
  expect not is_allowed("researcher", state => state.roles.remove(("lead", "north")))
}

test "only a facility's lead adds or removes its units, and nobody edits one" {
  expect is_allowed("lead", state => state.catalog.units.put("x", unit_of("north")))
  expect not is_allowed("lead", state => state.catalog.units.put("x", unit_of("south")))
  expect not is_allowed("technician", state => state.catalog.units.remove("dozen"))
  expect not is_allowed(
    "lead",
    state => _ = state.catalog.units.update("dozen", it => it.unit.size = 13.0),
  )
}

test "a facility has at most 500 units, and 500 quantities" {
  count = each(500, 501)
  expect (count == 500) == is_allowed("lead", state => {
    for i in 1..count { state.catalog.units.put("x{i}", unit_of("north")) }
  })

  expect (count == 500) == is_allowed("lead", state => {
    for i in 1..count { state.catalog.quantities.put("x{i}", field_of("north")) }
  })
}

test "only a facility's lead adds or removes its quantities, and nobody edits one" {
  expect is_allowed("lead", state => state.catalog.quantities.put("x", field_of("north")))
  expect not is_allowed("lead", state => state.catalog.quantities.put("x", field_of("south")))
  expect not is_allowed("technician", state => state.catalog.quantities.remove("mach"))
  expect not is_allowed(
    "lead",
    state => _ = state.catalog.quantities.update("mach", it => it.unit.size = 2.0),
  )
}

test "only a facility's technicians and leads add or remove its runs, and nobody edits one" {
  expect is_allowed("technician", state => state.runs.put("x", run_of("north")))
  expect not is_allowed("technician", state => state.runs.put("x", run_of("south")))
  expect not is_allowed("researcher", state => state.runs.remove("first"))
  expect not is_allowed("lead", state => _ = state.runs.update("first", it => it.label = "b"))
}

test "a facility has at most 100,000 runs" {
  count = each(100_000, 100_001)
  expect (count == 100_000) == is_allowed("lead", state => {
    for i in 1..count { state.runs.put("{i}", run_of("north")) }
  })
}

// Each way in which a row can name a unit or a field.
type Mention = unit_in_unit | unit_in_field | unit_in_run | field_in_formula | field_in_run

fn Mention.is_of_unit(self) -> Bool { self is :unit_in_unit | :unit_in_field | :unit_in_run }

fn Mention.add(self, edit state: State, name: Str) {
  used = if @is_of_unit() { Uses { units: [name] } } else { Uses { quantities: [name] } }
  match self {
    :unit_in_unit =>
      state.catalog.units.put("x", catalog.DefinedUnit { ..unit_of("north"), uses: used })
    :unit_in_field | :field_in_formula =>
      state.catalog.quantities.put("x", catalog.Quantity { ..field_of("north"), uses: used })
    :unit_in_run => state.runs.put("x", Run { ..run_of("north"), units: used.units })
    :field_in_run => state.runs.put("x", run_with(name, measure.unitless))
  }
}

fn run_with(field: Str, of: measure.Measure) -> Run {
  Run { ..run_of("north"), readings: Map.of_pairs([(Text(field), reading_of(of))]) }
}

test "a definition that's in use isn't removed" {
  (mention, is_used) = (each(Mention.all), each(true, false))
  var before = center()
  if is_used {
    mention.add(edit before, if mention.is_of_unit() { "dozen" } else { "mach" })
  }

  expect is_used != is_allowed_in(before, "lead", state => {
    if mention.is_of_unit() {
      state.catalog.units.remove("dozen")
    } else {
      state.catalog.quantities.remove("mach")
    }
  })
}

test "a new row names only a unit or a field that exists" {
  (mention, name) = (each(Mention.all), each("dozen", "mach", "nothing"))
  exists = name == if mention.is_of_unit() { "dozen" } else { "mach" }
  expect exists == is_allowed("lead", state => mention.add(edit state, name))
}

test "a new row belongs to a facility that exists" {
  var before = center()
  before.roles.put(("lead", "west"), :lead)
  facility = each("north", "west")
  exists = facility == "north"
  expect exists == is_allowed("admin", state => state.roles.put(("ann", facility), :lead))
  expect exists == is_allowed_in(before, "lead", state => state.runs.put("x", run_of(facility)))
  expect exists
    == is_allowed_in(before, "lead", state => state.catalog.units.put("x", unit_of(facility)))
  expect exists
    == is_allowed_in(before, "lead", state => state.catalog.quantities.put("x", field_of(facility)))
}

test "a new reading measures what its field does, and isn't of a formula" {
  var before = center()
  air = before.catalog.define_field("north", "", "K")
  formula = catalog.Formula { expression: "air", program: program.Program { steps: [] } }
  before.catalog.quantities.put("air", air)
  before.catalog.quantities.put("same_air", catalog.Quantity { ..air, formula })

  (field, of) =
    (each("air", "same_air"), each(measure.temperature, measure.difference, measure.unitless))
  expect (field == "air" and of == measure.temperature)
    == is_allowed_in(before, "technician", state => state.runs.put("x", run_with(field, of)))
}
