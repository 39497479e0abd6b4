// The routes for defining units and converting between them.
import error
import json { Json }
import server/http { Created, Request, Response, SignedIn }
import server/verbs { Verbs }
import ./access
import ./angle
import ./catalog { Catalog, DefinedUnit }
import ./dimension { DimensionJson }
import ./measure { Kind }
import ./names { Description, Name }
import ./paging { Wanted }
import ./standard_units
import ./state { database }
import ./syntax { Source }
import ./uses

pub fn add_routes(edit router: http.Router<Text>) {
  router.write("POST /facilities/:facility/units", define)
  router.read("GET /units", list)
  router.write("DELETE /units/:name", delete)
  router.read("POST /convert", convert)
}

data UnitJson is Json {
  name: Text,
  facility: Text,
  description: Text,
  factor: F64,
  offset: F64,
  base: Text,
  dimension: DimensionJson,
  kind: Kind,
}

fn to_json(name: Str, defined: DefinedUnit) -> UnitJson {
  DefinedUnit { facility, description, factor, offset, base, unit, .. } = defined
  (dimension, kind) = (unit.measure.dimension.to_json(), unit.measure.kind)
  UnitJson { name, facility, description, factor, offset, base, dimension, kind }
}

type Factor = F64 where it > 0.0, "must be more than 0"

data NewUnit is Json {
  name: Name,
  description: Description = "",
  factor: Factor = 1.0,
  offset: F64 = 0.0,
  base: Source,
}

fn define(caller: SignedIn<Text>, request: Request, facility: Str, new: NewUnit) -> Response {
  access.write(caller, request, (state, tx) => {
    access.permit(state, tx, facility, :define)
    NewUnit { name, description, factor, offset, base } = new
    defined = state.catalog.define_unit(facility, description, base, factor, offset)
    state.catalog.add_unit(name, defined)
    Created(to_json(name, defined)).respond()
  })
}

data Units is Json { standard: List<Text>, units: List<UnitJson>, next: Text? }

fn list(caller: SignedIn<Text>, request: Request, wanted: Wanted) -> Units {
  access.read(caller, request, state => {
    page =
      state.catalog.units.all().page(wanted.from, wanted.limit, (name, row) => to_json(name, row))
    Units { standard: standard_units.all.keys(), units: page.items, next: page.next }
  })
}

fn delete(caller: SignedIn<Text>, request: Request, name: Str) -> Response {
  access.write(caller, request, (state, tx) => {
    access.permit(state, tx, error.found(state.catalog.units.get(name)).facility, :define)
    if state.uses_unit(name) { fail uses.in_use() }
    state.catalog.units.remove(name)
    http.empty(204)
  })
}

data Conversion is Json { value: F64, from: Source, to: Source }
data Converted is Json { value: F64, unit: Text }

fn Conversion.unit_pair(self) -> angle.Pair { angle.Pair { found: @to, needed: @from } }

fn Conversion.converted(self, catalog: Catalog) -> Converted {
  claim if succeeds { angle.are_same(catalog, [@unit_pair()], @to, @from) }

  value = catalog.parse_unit(@from).amount(@value).in_unit(catalog.parse_unit(@to), @to)
  angle.check(catalog, [@unit_pair()])
  Converted { value, unit: @to }
}

fn convert(caller: SignedIn<Text>, request: Request, asked: Conversion) -> Converted {
  access.read(caller, request, state => asked.converted(state.catalog))
}
