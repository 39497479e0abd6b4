// These tests break each rule in `State.rules` on purpose. The routes never do, so nothing else
// would notice if a rule were weakened.
import ./unit
import ./uses { Uses }

// Two facilities, where each member is named after their role at the north one.
fn center() -> State {
  var state = State {}
  for name in ["north", "south"] { state.facilities.insert(name, Facility { description: "" }) }
  for role in Role.all { state.roles.insert((role.name, "north"), role) }
  state.catalog.units.insert("dozen", unit_of("north"))
  state.catalog.quantities.insert("mach", field_of("north"))
  state.runs.insert("first", run_of("north"))
  state
}

fn unit_of(facility: Str) -> catalog.DefinedUnit {
  catalog.DefinedUnit {
    facility,
    description: "",
    factor: 1.0,
    offset: 0.0,
    base: "1",
    unit: unit.one,
    uses: Uses {},
  }
}

fn field_of(facility: Str) -> catalog.Quantity {
  catalog.Quantity { facility, description: "", unit_text: "1", unit: unit.one, uses: Uses {} }
}

fn run_of(facility: Str) -> Run {
  Run { facility, label: "a", entered_by: "ann", entered_at: Moment.epoch(), readings: Map() }
}

fn is_allowed(member: Str, change: fn(edit State)) -> Bool {
  before = center()
  var after = copy before, tx = saved_state.fake_tx(member, Moment.epoch())
  change(edit after)
  saved_state.run_rules(before, after, edit tx)
  tx.broken_rule is none
}

test "a lead can't add or remove a facility" {
  expect not is_allowed("lead", state => state.facilities.put("west", Facility { description: "" }))
  expect not is_allowed("lead", state => state.facilities.remove("north"))
}

test "only a facility's lead changes its roles" {
  expect is_allowed("lead", state => state.roles.put(("ann", "north"), :lead))
  expect not is_allowed("lead", state => state.roles.put(("ann", "south"), :lead))
  expect not is_allowed("technician", state => state.roles.put(("technician", "north"), :lead))
  expect not is_allowed("researcher", state => state.roles.remove(("lead", "north")))
}

test "only a facility's lead adds or removes its units, and nobody edits one" {
  expect is_allowed("lead", state => state.catalog.units.put("x", unit_of("north")))
  expect not is_allowed("lead", state => state.catalog.units.put("x", unit_of("south")))
  expect not is_allowed("technician", state => state.catalog.units.remove("dozen"))
  expect not is_allowed(
    "lead",
    state => _ = state.catalog.units.update("dozen", it => it.unit.size = 13.0),
  )
}

test "a facility has at most 500 units, and 500 quantities" {
  count = each(500, 501)
  expect (count == 500) == is_allowed("lead", state => {
    for i in 1..count { state.catalog.units.put("x{i}", unit_of("north")) }
  })

  expect (count == 500) == is_allowed("lead", state => {
    for i in 1..count { state.catalog.quantities.put("x{i}", field_of("north")) }
  })
}

test "only a facility's lead adds or removes its quantities, and nobody edits one" {
  expect is_allowed("lead", state => state.catalog.quantities.put("x", field_of("north")))
  expect not is_allowed("lead", state => state.catalog.quantities.put("x", field_of("south")))
  expect not is_allowed("technician", state => state.catalog.quantities.remove("mach"))
  expect not is_allowed(
    "lead",
    state => _ = state.catalog.quantities.update("mach", it => it.unit.size = 2.0),
  )
}

test "only a facility's technicians and leads add or remove its runs, and nobody edits one" {
  expect is_allowed("technician", state => state.runs.put("x", run_of("north")))
  expect not is_allowed("technician", state => state.runs.put("x", run_of("south")))
  expect not is_allowed("researcher", state => state.runs.remove("first"))
  expect not is_allowed("lead", state => _ = state.runs.update("first", it => it.label = "b"))
}

test "a facility has at most 100,000 runs" {
  count = each(100_000, 100_001)
  expect (count == 100_000) == is_allowed("lead", state => {
    for i in 1..count { state.runs.put("{i}", run_of("north")) }
  })
}

test "a definition that's in use isn't removed" {
  (is_unit, is_used) = (each(true, false), each(true, false))
  expect is_used != is_allowed("lead", state => {
    named = if is_used { Uses { units: ["dozen"], quantities: ["mach"] } } else { Uses {} }
    state.catalog.quantities.put("x", catalog.Quantity { ..field_of("north"), uses: named })
    if is_unit {
      state.catalog.units.remove("dozen")
    } else {
      state.catalog.quantities.remove("mach")
    }
  })
}
