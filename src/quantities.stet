// The routes for defining the fields that runs measure.
import json { Json }
import server/http { Created, Request, Response, SignedIn }
import server/verbs { Verbs }
import ./access
import ./catalog { Quantity }
import ./dimension { DimensionJson }
import ./measure { Kind }
import ./names { Description, Name }
import ./paging { Wanted }
import ./state { database }
import ./syntax { Source }

pub fn add_routes(edit router: http.Router<Text>) {
  router.write("POST /facilities/:facility/fields", define_field)
  router.read("GET /fields", list_fields)
}

data QuantityJson is Json {
  name: Text,
  facility: Text,
  description: Text,
  unit: Text,
  dimension: DimensionJson,
  kind: Kind,
}

fn to_json(name: Str, quantity: Quantity) -> QuantityJson {
  QuantityJson {
    name,
    facility: quantity.facility,
    description: quantity.description,
    unit: quantity.unit_text,
    dimension: quantity.unit.measure.dimension.to_json(),
    kind: quantity.unit.measure.kind,
  }
}

data NewField is Json { name: Name, description: Description = "", unit: Source }

fn define_field(
  caller: SignedIn<Text>,
  request: Request,
  facility: Str,
  new: NewField,
) -> Response {
  database.write(request, caller, (state, tx) => {
    access.permit(state, tx, facility, :define)
    unit = state.catalog.parse_unit(new.unit)
    field = Quantity { facility, description: new.description, unit_text: new.unit, unit }
    state.catalog.add_quantity(new.name, field)
    Created(to_json(new.name, field)).respond()
  })
}

data Fields is Json { fields: List<QuantityJson>, next: Text? }

fn list_fields(caller: SignedIn<Text>, request: Request, wanted: Wanted) -> Fields {
  access.read(caller, request, state => {
    rows = state.catalog.quantities.all()
    page = rows.page(wanted.from, wanted.limit, (name, row) => to_json(name, row))
    Fields { fields: page.items, next: page.next }
  })
}
