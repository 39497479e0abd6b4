// The routes for comparing runs. They save nothing, and use POST only to take a body.
import error
import json { Json }
import server/http { Request, SignedIn }
import server/verbs { Verbs }
import ./access
import ./dimension
import ./fraction
import ./groups { Powers }
import ./names { Name }
import ./paging { PageSize }
import ./program
import ./refusal
import ./run { Run }
import ./search { Target, Tolerance }
import ./syntax { Source }
import ./unit

pub fn add_routes(edit router: http.Router<Text>) {
  router.read("POST /groups", suggest)
  router.read("POST /search", find_similar)
}

type Chosen = List<Name>
  where 1 <= it.size <= 32 and Set.of(it).size == it.size, "must have 1 to 32 different names"

data GroupsWanted is Json { fields: Chosen }
data GroupJson is Json { expression: Text, exponents: Map<Text, Text> }

// `unused` has the fields whose units nothing else can cancel.
data Suggestions is Json { groups: List<GroupJson>, unused: List<Text> }

fn to_json(fields: Chosen, group: Powers) -> GroupJson {
  var factors = List<(Text, fraction.Fraction)>()
  for i, power in group {
    if power != 0 { factors.push((fields[i], fraction.whole(power))) }
  }

  GroupJson {
    expression: dimension.product_text(factors),
    exponents: Map.of(factors, ((name, power)) => (name, "{power}")),
  }
}

fn suggest(caller: SignedIn<Text>, request: Request, wanted: GroupsWanted) -> Suggestions {
  dimensions = access.read(caller, request, state => {
    wanted.fields.map(name => state.catalog.quantity(name).unit.measure.dimension)
  })

  found = groups.find(dimensions) else fail refusal.new(
    :exponent_too_large,
    "These fields need exponents that are too large to keep exactly.",
  )

  suggested = found.filter_map(slot => to_json(wanted.fields, try slot))
  unused = wanted.fields.filter(name => not suggested.any(group => group.exponents.has(name)))
  Suggestions { groups: suggested, unused: unused.map(name => Text(name)) }
}

type Expressions = List<Source> where 1 <= it.size <= 32, "must have 1 to 32 expressions"

data Search is Json {
  run: Text,
  groups: Expressions,
  tolerance: Tolerance = 0.05,
  skip: Size = 0,
  limit: PageSize = 50,
}

// `values` here, and `reference` below, are in the order of the search's groups.
data MatchJson is Json { id: Text, facility: Text, label: Text, values: List<F64>, deviation: F64 }

data Results is Json {
  reference: List<F64>,
  total: Int,
  not_comparable: Int,
  matches: List<MatchJson>,
}

fn values_in(compared: Run, targets: [Target]) -> List<F64> {
  targets.map(target => {
    value = target.program.value(compared.readings) else panic("the run was compared")
    unit.shown(value) else panic("a program's value is finite")
  })
}

fn find_similar(caller: SignedIn<Text>, request: Request, asked: Search) -> Results {
  access.read(caller, request, state => {
    reference = error.found(state.runs.get(asked.run))
    var targets = List<Target>()
    for i, group in asked.groups {
      target = search.target(state.catalog, group, reference) catch failure {
        fail refusal.in_field(failure, "groups[{i}]")
      }

      targets.push(target)
    }

    program.check_length(targets.sum(target => target.program.steps.size))
    found = search.similar(state, reference, targets, asked.tolerance)
    page = found.matches[min(asked.skip, found.matches.size)..].first_items(asked.limit)
    matches = page.map(it => {
      similar = state.runs.get(it.id) else panic("the run was just found")
      MatchJson {
        id: it.id,
        facility: similar.facility,
        label: similar.label,
        values: values_in(similar, targets),
        deviation: it.deviation,
      }
    })

    Results {
      reference: values_in(reference, targets),
      total: found.matches.size,
      not_comparable: found.not_comparable,
      matches,
    }
  })
}
