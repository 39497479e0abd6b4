// The route that suggests unitless combinations. It saves nothing, and uses POST only to take a
// body.
import json { Json }
import server/http { Request, SignedIn }
import server/verbs { Verbs }
import ./access
import ./catalog { Catalog }
import ./dimension { Dimension }
import ./fraction
import ./groups { Powers }
import ./names { Name }
import ./refusal

pub fn add_routes(edit router: http.Router<Text>) { router.read("POST /groups", suggest) }

type Chosen = List<Name>
  where 1 <= it.size <= 32 and every i in 0..it.size {
    every j in 0..i { it[i] != it[j] }
  }, "must have 1 to 32 different names"

data GroupsWanted is Json { fields: Chosen }
data GroupJson is Json { expression: Text, exponents: Map<Text, Text> }

// `unused` has the fields whose units nothing else can cancel.
data Suggestions is Json { groups: List<GroupJson>, unused: List<Text> }

// Whether `exponents` has each of a group's powers but the zeros, under the name of its field.
spec fn are_written(
  exponents: Map<Text, Text>,
  fields: [Text],
  group: [fraction.Numerator],
) -> Bool {
  opaque

  fields.size == group.size
    and exponents.size == group.count(power => power != 0)
    and every i, name in fields {
      if group[i] != 0 { exponents.get(name) == "{group[i]}" }
    }
}

fn to_json(fields: Chosen, group: Powers) -> GroupJson {
  require fields.size == group.size
  claim are_written(result.exponents, fields, group)

  var factors = List<(Text, fraction.Fraction)>(), exponents = Map<Text, Text>()
  for at, power in group {
    invariant exponents.size == group[..at].count(it => it != 0)
    invariant every i in 0..at {
      if group[i] != 0 { exponents.get(fields[i]) == "{group[i]}" }
    }

    invariant every i in at..fields.size { not exponents.has(fields[i]) }

    if power == 0 { continue }
    factors.push((fields[at], fraction.whole(power)))
    exponents[fields[at]] = "{power}"
  }

  GroupJson { expression: dimension.product_text(factors), exponents }
}

fn dimensions_of(catalog: Catalog, fields: Chosen) -> List<Dimension> {
  claim if succeeds {
    result.size == fields.size and every i, name in fields {
      catalog.quantities.row(name)?.unit.measure.dimension == result[i]
    }
  }

  fields.map(name => catalog.quantity(name).unit.measure.dimension)
}

spec fn are_listed(shown: [GroupJson], fields: [Text], found: [Powers?]) -> Bool {
  slot = found.last() else return shown.is_empty()
  earlier = found[..found.size - 1]
  group = slot else return are_listed(shown, fields, earlier)
  shown.last() is some(last)
    and are_written(last.exponents, fields, group)
    and are_listed(shown[..shown.size - 1], fields, earlier)
}

fn suggestions(fields: Chosen, dimensions: [Dimension]) -> Suggestions {
  require fields.size == dimensions.size

  // The reply has the exponents of each group that was found, and no others.
  claim if succeeds {
    groups.find(dimensions) is some(found) and are_listed(result.groups, fields, found)
  }

  found = groups.find(dimensions) else fail refusal.new(
    :exponent_too_large,
    "These fields need exponents that are too large to keep exactly.",
  )

  var suggested = List<GroupJson>()
  for slot in found {
    if slot is some(group) { suggested.push(to_json(fields, group)) }
  }

  unused = fields.filter(name => not suggested.any(group => group.exponents.has(name)))
  Suggestions { groups: suggested, unused: unused.map(name => Text(name)) }
}

fn suggest(caller: SignedIn<Text>, request: Request, wanted: GroupsWanted) -> Suggestions {
  dimensions = access.read(caller, request, state => dimensions_of(state.catalog, wanted.fields))
  suggestions(wanted.fields, dimensions)
}
