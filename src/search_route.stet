// The route that searches for runs which are like a given one. It saves nothing.
import error
import json { Json }
import server/http { Request, SignedIn }
import server/verbs { Verbs }
import ./access
import ./floats
import ./paging { PageSize }
import ./program
import ./ranking { Hit }
import ./refusal
import ./run { Run }
import ./search { Target, Tolerance }
import ./state { State }
import ./syntax { Source }

pub fn add_routes(edit router: http.Router<Text>) { router.read("POST /search", find_similar) }

type Expressions = List<Source> where 1 <= it.size <= 32, "must have 1 to 32 expressions"

data SearchRequest is Json {
  run: Text,
  groups: Expressions,
  tolerance: Tolerance = 0.05,
  skip: Size = 0,
  limit: PageSize = 50,
}

// `values` here, and `reference` below, are in the order of the search's groups.
data SimilarRun is Json { id: Text, facility: Text, label: Text, values: List<F64>, deviation: F64 }

data SearchReply is Json {
  reference: List<F64>,
  total: Int,
  not_comparable: Int,
  matches: List<SimilarRun>,
}

fn values_in(compared: Run, targets: [Target]) -> List<F64> {
  targets.map(target => {
    value = target.group.program.value(compared.readings) else panic("the run was compared")
    floats.shown(value) else panic("a program's value is finite")
  })
}

fn similar_run(state: State, hit: Hit, targets: [Target]) -> SimilarRun {
  similar = state.runs.get(hit.id) else panic("the run was just found")
  SimilarRun {
    id: hit.id,
    facility: similar.facility,
    label: similar.label,
    values: values_in(similar, targets),
    deviation: hit.distance,
  }
}

fn SearchRequest.answer(self, state: State) -> SearchReply {
  reference = error.found(state.runs.get(@run))
  targets =
    refusal.check_items("groups", @groups, it => search.target(state.catalog, it, reference))
  program.check_length(targets.sum(it => it.group.step_count))

  found = search.similar(state, reference, targets, @tolerance)
  SearchReply {
    reference: values_in(reference, targets),
    total: found.hits.size,
    not_comparable: found.not_comparable,
    matches: found.page(@skip, @limit).map(it => similar_run(state, it, targets)),
  }
}

fn find_similar(caller: SignedIn<Text>, request: Request, asked: SearchRequest) -> SearchReply {
  access.read(caller, request, state => asked.answer(state))
}
