// The routes for defining the fields that runs measure, and formulas over them.
import error
import json { Json }
import server/http { Created, Request, Response, SignedIn }
import server/store
import server/verbs { Verbs }
import ./access
import ./catalog { Quantity }
import ./dimension { DimensionJson }
import ./formula
import ./measure { Kind }
import ./names { Description, Name }
import ./paging { Wanted }
import ./state { database, State }
import ./syntax { Source }
import ./uses

pub fn add_routes(edit router: http.Router<Text>) {
  router.write("POST /facilities/:facility/fields", define_field)
  router.read("GET /fields", list_fields)
  router.write("DELETE /fields/:name", delete_field)
  router.write("POST /facilities/:facility/formulas", define_formula)
  router.read("GET /formulas", list_formulas)
  router.write("DELETE /formulas/:name", delete_formula)
}

data QuantityJson is Json {
  name: Text,
  facility: Text,
  description: Text,
  expression: Text?,
  unit: Text,
  dimension: DimensionJson,
  kind: Kind,
}

fn to_json(name: Str, quantity: Quantity) -> QuantityJson {
  QuantityJson {
    name,
    facility: quantity.facility,
    description: quantity.description,
    expression: quantity.formula?.expression,
    unit: quantity.unit_text,
    dimension: quantity.unit.measure.dimension.to_json(),
    kind: quantity.unit.measure.kind,
  }
}

data NewField is Json { name: Name, description: Description = "", unit: Source }

fn define_field(
  caller: SignedIn<Text>,
  request: Request,
  facility: Str,
  new: NewField,
) -> Response {
  access.write(caller, request, (state, tx) => {
    access.permit(state, tx, facility, :define)
    field = state.catalog.define_field(facility, new.description, new.unit)
    state.catalog.add_quantity(new.name, field)
    Created(to_json(new.name, field)).respond()
  })
}

data NewFormula is Json {
  name: Name,
  description: Description = "",
  expression: Source,
  unit: Source?,
}

fn define_formula(
  caller: SignedIn<Text>,
  request: Request,
  facility: Str,
  new: NewFormula,
) -> Response {
  access.write(caller, request, (state, tx) => {
    access.permit(state, tx, facility, :define)
    defined = formula.define(state.catalog, facility, new.description, new.expression, new.unit)
    state.catalog.add_quantity(new.name, defined)
    Created(to_json(new.name, defined)).respond()
  })
}

fn page_of(state: State, wanted: Wanted, of_formulas: Bool) -> store.Page<QuantityJson> {
  rows = state.catalog.quantities.all_with_key(it => it.is_formula, of_formulas)
  rows.page(wanted.from, wanted.limit, (name, row) => to_json(name, row))
}

data Fields is Json { fields: List<QuantityJson>, next: Text? }

fn list_fields(caller: SignedIn<Text>, request: Request, wanted: Wanted) -> Fields {
  page = access.read(caller, request, state => page_of(state, wanted, of_formulas: false))
  Fields { fields: page.items, next: page.next }
}

data Formulas is Json { formulas: List<QuantityJson>, next: Text? }

fn list_formulas(caller: SignedIn<Text>, request: Request, wanted: Wanted) -> Formulas {
  page = access.read(caller, request, state => page_of(state, wanted, of_formulas: true))
  Formulas { formulas: page.items, next: page.next }
}

fn delete_field(caller: SignedIn<Text>, request: Request, name: Str) -> Response {
  delete(caller, request, name, is_formula: false)
}

fn delete_formula(caller: SignedIn<Text>, request: Request, name: Str) -> Response {
  delete(caller, request, name, is_formula: true)
}

fn delete(caller: SignedIn<Text>, request: Request, name: Str, is_formula: Bool) -> Response {
  access.write(caller, request, (state, tx) => {
    quantity = error.found(state.catalog.quantities.get(name))
    if (quantity.formula is not none) != is_formula { fail error.not_found() }
    access.permit(state, tx, quantity.facility, :define)
    if state.uses_quantity(name) { fail uses.in_use() }
    state.catalog.quantities.remove(name)
    http.empty(204)
  })
}
