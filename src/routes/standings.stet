// Where each client stands with a constraint.
import error
import json { Json }
import server/http { Request, Response, SignedIn }
import server/store
import server/verbs { Verbs }
import ../access { Staff, Steward }
import ../checks { Check }
import ../fields { Name }
import ../probation { Decision, Failure, Note, Stage }
import ../state { ConstraintKey, database, State }
import ../verdict { Applied }
import ./constraints
import ./paging { Listing, Wanted }

pub fn add_routes(edit router: http.Router<Text>) {
  router.read("GET /types/:record_type/constraints/:constraint/clients", list)
  router.read("GET /types/:record_type/constraints/:constraint/clients/:client", show)
  router.write(
    "POST /types/:record_type/constraints/:constraint/clients/:client/step-back",
    step_back,
  )
  router.read("GET /types/:record_type/my-constraints", list_own)
}

data StandingView {
  client: Text,
  stage: Stage,
  clean_run: Int,
  run_needed: Int?,
  checked: Int,
  failures: Int,
  refusals: Int,
  last_failure: Failure?,
  debts: Int?,
}

StandingView is Json { writes_null = true }

fn view_of(state: State, record_type: Str, name: Str, client: Str) -> StandingView {
  policy = error.found(state.constraints.get((record_type, name))).policy
  if not state.clients.has(client) { fail error.not_found() }
  standing = state.standing(record_type, name, client)
  StandingView {
    client,
    stage: standing.stage,
    clean_run: standing.clean_run,
    run_needed: policy.run_needed(standing.stage),
    checked: standing.checked,
    failures: standing.failures,
    refusals: standing.refusals,
    last_failure: standing.last_failure,
    debts: state.owed_count(record_type, name, client),
  }
}

// This has the clients that may write the type, even those that never have, and any that has
// made a checked write or owes a counted debt.
fn list(
  _: Staff,
  request: Request,
  record_type: Name,
  constraint: Name,
  wanted: Wanted,
) -> Listing<StandingView> {
  database.read(request, state => {
    if not state.constraints.has((record_type, constraint)) { fail error.not_found() }
    paging.listing(state.clients.all().page(wanted.from, wanted.limit, (client, _) => {
      is_concerned = state.is_granted(client, record_type)
        or state.standings.has((record_type, constraint, client))
        or (state.owed_count(record_type, constraint, client) is some(debts) and debts > 0)
      if is_concerned { some(view_of(state, record_type, constraint, client)) } else { none }
    }))
  })
}

fn show(
  _: Staff,
  request: Request,
  record_type: Name,
  constraint: Name,
  client: Name,
) -> StandingView {
  database.read(request, state => view_of(state, record_type, constraint, client))
}

data StepBack is Json { to: Stage, note: Note }

fn step_back(
  steward: Steward,
  request: Request,
  record_type: Name,
  constraint: Name,
  client: Name,
  asked: StepBack,
) -> Response {
  database.write(request, steward.caller, (state, tx) => {
    access.permit_steward(tx.role)
    constraints.expect_in_force(state, record_type, constraint)
    if not state.clients.has(client) { fail error.not_found() }

    decision = Decision { by: tx.user_id, note: asked.note }
    if not state.step_back(record_type, constraint, client, asked.to, decision, tx.now) {
      fail error.conflict("A client can only be moved to a milder stage.", code: "not_milder")
    }

    http.json_of(200, view_of(state, record_type, constraint, client))
  })
}

pub data OwnView {
  constraint: Text,
  stage: Stage,
  check: Check,
  debts: Int?,
  clean_run: Int,
  run_needed: Int?,
}

pub OwnView is Json { writes_null = true }

pub fn own_views(state: State, record_type: Str, client: Str, known: [Applied]) -> List<OwnView> {
  claim result.size == known.size
  claim every at, view in result {
    name = known[at].constraint
    view.constraint == name
      and view.stage == known[at].stage
      and identical(view.check, known[at].check)
      and view.debts == state.known_owed_count(record_type, name, client)
      and view.clean_run == (state.standings.row((record_type, name, client))?.clean_run else 0)
      and state.constraints.row((record_type, name)) is some(constraint)
      and view.run_needed == constraint.policy.run_needed(view.stage)
  }

  known.map(applied => {
    Applied { constraint, stage, check } = applied
    policy = state.constraints.read((record_type, constraint), it => it.policy)
      else panic("only a stored constraint applies to a client")
    OwnView {
      constraint,
      stage,
      check,
      debts: state.owed_count(record_type, constraint, client),
      clean_run: state.standings.read((record_type, constraint, client), it => it.clean_run) else 0,
      run_needed: policy.run_needed(stage),
    }
  })
}

fn list_own(
  caller: SignedIn<Text>,
  request: Request,
  record_type: Name,
  wanted: Wanted,
) -> Listing<OwnView> {
  database.read(request, state => own_constraints(state, caller, record_type, wanted))
}

pub fn own_constraints(
  state: State,
  caller: SignedIn<Text>,
  record_type: Str,
  wanted: Wanted,
) -> Listing<OwnView> {
  access.permit_writing(state, caller.id, record_type)
  known = access.known_constraints(state, caller, record_type)
  page_of(record_type, own_views(state, record_type, caller.id, known), wanted)
}

// This pages a table of its own and not the stored one, so that neither a page's end nor its cursor
// can depend on a constraint that's left out.
fn page_of(record_type: Str, take views: List<OwnView>, wanted: Wanted) -> Listing<OwnView> {
  own = table_of(record_type, views)
  rows = own.all().under(record_type)
  paging.listing(rows.page<OwnView>(wanted.from, wanted.limit, (_, view) => view))
}

fn table_of(record_type: Str, take views: List<OwnView>) -> store.Table<ConstraintKey, OwnView> {
  var rows = store.Table<ConstraintKey, OwnView>()
  for view in take views {
    key: ConstraintKey = (record_type, view.constraint)
    rows.put(key, view)
  }

  rows
}
