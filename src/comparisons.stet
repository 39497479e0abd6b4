// The routes for comparing runs. They save nothing, and use POST only to take a body.
import json { Json }
import server/http { Request, SignedIn }
import server/verbs { Verbs }
import ./access
import ./dimension
import ./fraction
import ./groups { Powers }
import ./names { Name }
import ./refusal

pub fn add_routes(edit router: http.Router<Text>) { router.read("POST /groups", suggest) }

type Chosen = List<Name>
  where 1 <= it.size <= 32 and Set.of(it).size == it.size, "must have 1 to 32 different names"

data GroupsWanted is Json { fields: Chosen }
data GroupJson is Json { expression: Text, exponents: Map<Text, Text> }

// `unused` has the fields whose units nothing else can cancel.
data Suggestions is Json { groups: List<GroupJson>, unused: List<Text> }

fn to_json(fields: Chosen, group: Powers) -> GroupJson {
  var factors = List<(Text, fraction.Fraction)>()
  for i, power in group {
    if power != 0 { factors.push((fields[i], fraction.whole(power))) }
  }

  GroupJson {
    expression: dimension.product_text(factors),
    exponents: Map.of(factors, ((name, power)) => (name, "{power}")),
  }
}

fn suggest(caller: SignedIn<Text>, request: Request, wanted: GroupsWanted) -> Suggestions {
  dimensions = access.read(caller, request, state => {
    wanted.fields.map(name => state.catalog.quantity(name).unit.measure.dimension)
  })

  found = groups.find(dimensions) else fail refusal.new(
    :exponent_too_large,
    "These fields need exponents that are too large to keep exactly.",
  )

  suggested = found.map(group => to_json(wanted.fields, group))
  unused = wanted.fields.filter(name => not suggested.any(group => group.exponents.has(name)))
  Suggestions { groups: suggested, unused: unused.map(name => Text(name)) }
}
