// The route that matches runs by a window for each quantity. It saves nothing.
import error
import json { Json }
import server/http { Request, SignedIn }
import server/verbs { Verbs }
import ./access
import ./angle
import ./catalog { Catalog }
import ./column
import ./formula { Checked }
import ./matching { Scope, Tallied, Tally }
import ./paging { PageSize }
import ./program
import ./ranking { Hit }
import ./refusal
import ./run { Run }
import ./state { State }
import ./syntax { Source }
import ./window { Positive, Width, Window }

pub fn add_routes(edit router: http.Router<Text>) { router.read("POST /match", find_matches) }

data Condition is Json {
  expression: Source,
  unit: Source?,
  target: F64?,
  within: Positive?,
  tolerance: Positive?,
} where (within is none) != (tolerance is none), "must have exactly one of within and tolerance"

data Extra is Json { expression: Source, unit: Source? }

type Conditions = List<Condition> where 1 <= it.size <= 32, "must have 1 to 32 conditions"
type Extras = List<Extra> where it.size <= 32, "can have at most 32 columns"
type Facilities = List<Text> where it.size >= 1, "must have at least one name"

data MatchRequest is Json {
  conditions: Conditions,
  run: Text?,
  facilities: Facilities?,
  show: Extras = [],
  skip: Size = 0,
  limit: PageSize = 50,
}
  where run is not none or conditions.all(it => it.target is not none),
    "must have a run, or a target in each condition"

data ConditionJson is Json { unit: Text, target: F64, within: F64, inside: Int, no_value: Int }

data ColumnJson { unit: Text, reference: F64? }

ColumnJson is Json { writes_null = true }

// `values` are in the order of the conditions, and `shown` in that of the extra columns.
data MatchedRun is Json {
  id: Text,
  facility: Text,
  label: Text,
  distance: F64,
  values: List<F64?>,
  shown: List<F64?>,
}

data MatchReply is Json {
  total: Int,
  not_comparable: Int,
  conditions: List<ConditionJson>,
  columns: List<ColumnJson>,
  matches: List<MatchedRun>,
}

fn Condition.width(self) -> Width {
  if @within is some(gap) { return :within(gap) }
  :tolerance(@tolerance else panic("it has one of the two"))
}

fn Condition.to_window(self, catalog: Catalog, reference: Run?) -> Window {
  checked = column.check(catalog, @expression, @unit)
  target = match @target {
    some(value) => window.given_target(checked, value)
    none => checked.target_in(reference else panic("a query with no run has every target"))
  }

  made = window.around(checked, target, @width())
  _ = made.shown()  // The reply has to be able to show it.
  made
}

fn MatchRequest.windows(self, catalog: Catalog, reference: Run?) -> List<Window> {
  refusal.check_items("conditions", @conditions, it => it.to_window(catalog, reference))
}

fn MatchRequest.extra_columns(self, catalog: Catalog) -> List<Checked> {
  refusal.check_items("show", @show, it => column.check(catalog, it.expression, it.unit))
}

fn MatchRequest.reference(self, state: State) -> Run? { error.found(state.runs.get(try @run)) }

fn MatchRequest.scope(self, state: State) -> Scope {
  if @facilities is some(names) and not names.all(name => state.facilities.has(name)) {
    fail error.not_found()
  }

  Scope { reference: @run, facilities: @facilities.map(names => Set.of(names)) }
}

fn MatchRequest.unit_pairs(self, catalog: Catalog) -> List<angle.Pair> {
  var pairs = List<angle.Pair>()
  for i, it in @conditions {
    pairs.push(column.unit_pair(catalog, it.expression, it.unit, "conditions[{i}]") else continue)
  }

  for i, it in @show {
    pairs.push(column.unit_pair(catalog, it.expression, it.unit, "show[{i}]") else continue)
  }

  pairs
}

fn condition_json(asked: Window, tally: Tally) -> ConditionJson {
  (target, within) = asked.shown()
  ConditionJson {
    unit: asked.column.unit_text,
    target,
    within,
    inside: tally.inside,
    no_value: tally.no_value,
  }
}

fn column_json(extra: Checked, reference: Run?) -> ColumnJson {
  ColumnJson {
    unit: extra.unit_text,
    reference: if reference is some(run) { extra.shown(run) } else { none },
  }
}

fn matched_run(state: State, hit: Hit, compared: [Checked], extra: [Checked]) -> MatchedRun {
  matched = state.runs.get(hit.id) else panic("the run was just found")
  MatchedRun {
    id: hit.id,
    facility: matched.facility,
    label: matched.label,
    distance: hit.distance,
    values: compared.map(it => it.shown(matched)),
    shown: extra.map(it => it.shown(matched)),
  }
}

fn MatchRequest.answer(self, state: State) -> MatchReply {
  // The reply has the page that was asked for, of all the runs that were found.
  claim if succeeds {
    spec all =
      matching.find(state, @scope(state), @windows(state.catalog, @reference(state))).found.hits
    result.total == all.size
      and result.matches.size == min(max(all.size - @skip, 0), @limit)
      and every i, it in result.matches { it.id == all[@skip + i].id }
  }

  (reference, scope) = (@reference(state), @scope(state))
  windows = @windows(state.catalog, reference)
  (compared, extra) = (windows.map(it => it.column), @extra_columns(state.catalog))
  program.check_length(compared.sum(it => it.step_count) + extra.sum(it => it.step_count))
  angle.check(state.catalog, @unit_pairs(state.catalog))

  Tallied { found, tallies } = matching.find(state, scope, windows)
  MatchReply {
    total: found.hits.size,
    not_comparable: found.not_comparable,
    conditions: List.filled_by(windows.size, i => condition_json(windows[i], tallies[i])),
    columns: extra.map(it => column_json(it, reference)),
    matches: found.page(@skip, @limit).map(it => matched_run(state, it, compared, extra)),
  }
}

pub proof fn columns_change_no_match(asked: MatchRequest, show: Extras, state: State) {
  claim if asked.answer(state) returns a
      and MatchRequest { ..asked, show }.answer(state) returns b {
    a.total == b.total
      and a.matches.size == b.matches.size
      and every i, it in a.matches { it.id == b.matches[i].id }
  }
}

fn find_matches(caller: SignedIn<Text>, request: Request, asked: MatchRequest) -> MatchReply {
  access.read(caller, request, state => asked.answer(state))
}
