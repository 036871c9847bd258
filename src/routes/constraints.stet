// Stewards put constraints on record types.
import error
import json { Json }
import server/http { Created, Reply, Request, Response }
import server/verbs { Verbs }
import ../access { Staff, Steward }
import ../checks { Check }
import ../fields { Name }
import ../probation { Note, Policy }
import ../state { Constraint, database, measure_memory, Retirement, State }
import ./paging { Listing, Wanted }

pub fn add_routes(edit router: http.Router<Text>) {
  router.write("POST /types/:record_type/constraints", create)
  router.read("GET /types/:record_type/constraints", list)
  router.read("GET /types/:record_type/constraints/:constraint", show)
  router.write("POST /types/:record_type/constraints/:constraint/retire", retire)
}

// Every write is checked against each of its type's constraints.
const max_constraints = 100

data ConstraintView {
  name: Text,
  check: Check,
  policy: Policy,
  added_by: Text,
  added_at: Moment,
  retired: Retirement?,
  debts: Int?,
  unowned_debts: Int?,
}

ConstraintView is Json { writes_null = true }

fn view_of(state: State, record_type: Str, name: Str) -> ConstraintView {
  Constraint { check, policy, added_by, added_at, retired } =
    error.found(state.constraints.get((record_type, name)))
  ConstraintView {
    name,
    check,
    policy,
    added_by,
    added_at,
    retired,
    debts: state.debt_count(record_type, name),
    unowned_debts: state.unowned_count(record_type, name),
  }
}

data NewConstraint is Json { name: Name, check: Check, policy: Policy = Policy {} }

fn create(steward: Steward, request: Request, record_type: Name, new: NewConstraint) -> Response {
  memory = measure_memory(request, [record_type])
  database.write(request, steward.caller, (state, tx) => {
    if not new.check.suits(error.found(state.record_types.get(record_type)).layout) {
      problem =
        error.bad_request("A check needs fields of the right kind, and bounds that can be met.")
      fail error.with_field(problem, "check")
    }

    if state.constraints.has((record_type, new.name)) {
      fail error.conflict("That name is taken.", code: "taken")
    }

    if state.in_force(record_type).size >= max_constraints {
      fail error.conflict("That's too many constraints.", code: "too_many")
    }

    constraint = Constraint {
      check: new.check,
      policy: new.policy,
      added_by: tx.user_id,
      added_at: tx.now,
    }

    state.add_constraint(record_type, new.name, constraint)
    if memory is some(reading) and not reading.has_room_for(state) {
      fail error.conflict(
        "Its debts might not fit in memory. Raise the memory limit or retire a constraint.",
        code: "no_room",
      )
    }

    Created(view_of(state, record_type, new.name)).respond()
  })
}

fn list(_: Staff, request: Request, record_type: Name, wanted: Wanted) -> Listing<ConstraintView> {
  database.read(request, state => {
    if not state.record_types.has(record_type) { fail error.not_found() }
    rows = state.constraints.all().under(record_type)
    paging.listing(
      rows.page(wanted.from, wanted.limit, ((_, name), _) => view_of(state, record_type, name))
    )
  })
}

fn show(_: Staff, request: Request, record_type: Name, constraint: Name) -> ConstraintView {
  database.read(request, state => view_of(state, record_type, constraint))
}

// Fails unless there's such a constraint, and it hasn't been retired.
pub fn expect_in_force(state: State, record_type: Str, name: Str) {
  if error.found(state.constraints.get((record_type, name))).retired is not none {
    fail error.conflict("That constraint has been retired.", code: "retired")
  }
}

data Retiring is Json { note: Note }

fn retire(
  steward: Steward,
  request: Request,
  record_type: Name,
  constraint: Name,
  asked: Retiring,
) -> Response {
  database.write(request, steward.caller, (state, tx) => {
    expect_in_force(state, record_type, constraint)
    state.retire_constraint(record_type, constraint, Retirement {
      by: tx.user_id,
      at: tx.now,
      note: asked.note,
    })

    http.json_of(200, view_of(state, record_type, constraint))
  })
}
