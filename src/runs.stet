// The routes for entering and reading runs.
import error
import json { Json }
import server/http { Created, Request, Response, SignedIn }
import server/verbs { Verbs }
import ./access
import ./catalog { Catalog }
import ./consistency
import ./paging { Wanted }
import ./refusal
import ./run { Label, Reading, Run }
import ./state { database }
import ./syntax { Source }
import ./uses { Uses }

pub fn add_routes(edit router: http.Router<Text>) {
  router.write("POST /facilities/:facility/runs", enter)
  router.read("GET /facilities/:facility/runs", list)
  router.read("GET /runs/:id", show)
  router.write("DELETE /runs/:id", delete)
}

data ValueJson is Json { value: F64, unit: Source }

// `readings` are as they were entered, and `values` are in each quantity's own unit. One run by
// itself also has the value of each formula that it has the fields for, or else lists it as
// `undefined`.
data RunJson is Json {
  id: Text,
  facility: Text,
  label: Text,
  entered_by: Text,
  entered_at: Moment,
  readings: Map<Text, ValueJson>,
  values: Map<Text, ValueJson>,
  undefined: List<Text>? = none,
}

fn to_json(catalog: Catalog, id: Str, run: Run) -> RunJson {
  var readings = Map<Text, ValueJson>(), values = Map<Text, ValueJson>()
  for name, reading in run.readings {
    field = catalog.quantities.get(name) else panic("a run's fields are defined")
    readings[name] = ValueJson { value: reading.value, unit: reading.unit }
    values[name] = ValueJson {
      value: reading.amount.in_unit(field.unit, field.unit_text),
      unit: field.unit_text,
    }
  }

  Run { facility, label, entered_by, entered_at, .. } = run
  RunJson { id, facility, label, entered_by, entered_at, readings, values }
}

fn to_json_with_formulas(catalog: Catalog, id: Str, run: Run) -> RunJson {
  var shown = to_json(catalog, id, run), undefined = List<Text>()
  for row in catalog.quantities.all_with_key(it => it.is_formula, true) {
    (name, quantity) = (row.key(), row.value())
    program = quantity.formula?.program else panic("the index has only formulas")
    if not program.has_fields_in(run.readings) { continue }
    if program.value(run.readings) is some(si) and quantity.unit.from_si(si) is some(value) {
      shown.values[name] = ValueJson { value, unit: quantity.unit_text }
    } else {
      undefined.push(name)
    }
  }

  RunJson { ..shown, undefined }
}

type Entered = Map<Text, ValueJson> where 1 <= it.size <= 500, "must have 1 to 500 fields"

data NewRun is Json { label: Label, readings: Entered }

fn NewRun.to_run(
  self,
  catalog: Catalog,
  facility: Str,
  entered_by: Str,
  entered_at: Moment,
) -> Run {
  claim if succeeds { result.facility == facility and result.fits(catalog) }
  claim if succeeds { result.keeps_angles(catalog) }
  claim if succeeds { consistency.lists_names_of_run(result) }
  claim if succeeds {
    every name, entered in @readings {
      result.readings.get(name) is some(it)
        and identical(it.value, entered.value)
        and it.unit == entered.unit
    }
  }

  var readings = Map<Text, Reading>(), used = Uses {}
  for name, entered in @readings {
    invariant every unit in used.units { catalog.units.row(unit) is not none }
    invariant every key, it in readings {
      catalog.quantities.row(key) is some(field) and it.fits(field)
    }

    invariant every _, it in readings {
      Source.of(it.unit) is some(unit) and consistency.lists_units(used.units, unit, :unit)
    }

    readings[name] = run.reading(catalog, name, entered.value, entered.unit) catch failure {
      fail refusal.in_field(failure, "readings.{name}")
    }

    used.add_unit(syntax.parse(entered.unit))
  }

  made = Run { facility, label: @label, entered_by, entered_at, readings, units: used.units }
  made.check_angles(catalog)
  made
}

fn enter(caller: SignedIn<Text>, request: Request, facility: Str, new: NewRun) -> Response {
  access.write(caller, request, (state, tx) => {
    access.permit(state, tx, facility, :keep_runs)
    member = tx.members.get(tx.user_id) else panic("accounts are never removed")
    saved = new.to_run(state.catalog, facility, member.name, tx.now)
    id = tx.new_id()
    state.runs.insert(id, saved)
    Created(to_json(state.catalog, id, saved)).respond()
  })
}

data Runs is Json { runs: List<RunJson>, next: Text? }

fn list(caller: SignedIn<Text>, request: Request, facility: Str, wanted: Wanted) -> Runs {
  access.read(caller, request, state => {
    if not state.facilities.has(facility) { fail error.not_found() }
    rows = state.runs.all_with_key(it => it.facility, facility).reversed()
    page = rows.page(wanted.from, wanted.limit, (id, row) => to_json(state.catalog, id, row))
    Runs { runs: page.items, next: page.next }
  })
}

fn show(caller: SignedIn<Text>, request: Request, id: Str) -> RunJson {
  access.read(
    caller,
    request,
    state => to_json_with_formulas(state.catalog, id, error.found(state.runs.get(id))),
  )
}

fn delete(caller: SignedIn<Text>, request: Request, id: Str) -> Response {
  access.write(caller, request, (state, tx) => {
    access.permit(state, tx, error.found(state.runs.get(id)).facility, :keep_runs)
    state.runs.remove(id)
    http.empty(204)
  })
}
