// The route that searches for runs which are like a given one. It saves nothing.
import error
import json { Json }
import server/http { Request, SignedIn }
import server/verbs { Verbs }
import ./access
import ./paging { PageSize }
import ./program
import ./refusal
import ./run { Run }
import ./search { Target, Tolerance }
import ./syntax { Source }
import ./unit

pub fn add_routes(edit router: http.Router<Text>) { router.read("POST /search", find_similar) }

type Expressions = List<Source> where 1 <= it.size <= 32, "must have 1 to 32 expressions"

data Search is Json {
  run: Text,
  groups: Expressions,
  tolerance: Tolerance = 0.05,
  skip: Size = 0,
  limit: PageSize = 50,
}

// `values` here, and `reference` below, are in the order of the search's groups.
data MatchJson is Json { id: Text, facility: Text, label: Text, values: List<F64>, deviation: F64 }

data Results is Json {
  reference: List<F64>,
  total: Int,
  not_comparable: Int,
  matches: List<MatchJson>,
}

fn values_in(compared: Run, targets: [Target]) -> List<F64> {
  targets.map(target => {
    value = target.program.value(compared.readings) else panic("the run was compared")
    unit.shown(value) else panic("a program's value is finite")
  })
}

fn find_similar(caller: SignedIn<Text>, request: Request, asked: Search) -> Results {
  access.read(caller, request, state => {
    reference = error.found(state.runs.get(asked.run))
    var targets = List<Target>()
    for i, group in asked.groups {
      target = search.target(state.catalog, group, reference) catch failure {
        fail refusal.in_field(failure, "groups[{i}]")
      }

      targets.push(target)
    }

    program.check_length(targets.sum(target => target.program.steps.size))
    found = search.similar(state, reference, targets, asked.tolerance)
    page = found.matches[min(asked.skip, found.matches.size)..].first_items(asked.limit)
    matches = page.map(it => {
      similar = state.runs.get(it.id) else panic("the run was just found")
      MatchJson {
        id: it.id,
        facility: similar.facility,
        label: similar.label,
        values: values_in(similar, targets),
        deviation: it.deviation,
      }
    })

    Results {
      reference: values_in(reference, targets),
      total: found.matches.size,
      not_comparable: found.not_comparable,
      matches,
    }
  })
}
