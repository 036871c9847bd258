// Lists a constraint's debts, and runs the sweeps that find them.
import error
import json { Json }
import server/http { Request, Response, SignedIn }
import server/jobs
import server/rules
import server/saved_state { Tx }
import server/verbs { Verbs }
import ../access { Staff, Steward }
import ../checks
import ../fields { Name, RecordId }
import ../probation { Note }
import ../state {
  Assignment, ConstraintKey, database, Debt, DebtKey, measure_memory_for_assignment, State,
}
import ./constraints
import ./paging { Listing, Wanted }

pub fn add_routes(edit router: http.Router<Text>) {
  router.read("GET /types/:record_type/constraints/:constraint/debts", list)
  router.read("GET /types/:record_type/constraints/:constraint/clients/:client/debts", list_owed)
  router.read("GET /types/:record_type/my-constraints/:constraint/debts", list_own)
  router.write("POST /types/:record_type/constraints/:constraint/debts/:record/assign", assign)
  router.background(start_recounts)
  router.background(
    () => jobs.when_due(database, state => state.sweeps.times(it => it.due), continue_sweep)
  )
}

pub fn start_recounts() {
  if database.state().checks_version == checks.version { return }
  database.change(rules.no_caller(), (state, tx) => state.recount_outdated(tx.now))
}

fn continue_sweep(edit state: State, edit tx: Tx, key: ConstraintKey) {
  (record_type, name) = key
  state.sweep(record_type, name, tx.now)
}

data DebtView { record: Text, found_at: Moment, owed_by: Text?, assigned: Assignment? }
DebtView is Json { writes_null = true }

fn view_of(record: Str, debt: Debt) -> DebtView {
  DebtView { record, found_at: debt.found_at, owed_by: debt.owed_by, assigned: debt.assigned }
}

// Fails unless the constraint is in force, and its debts have been counted.
fn expect_debts_known(state: State, record_type: Str, name: Str) {
  constraints.expect_in_force(state, record_type, name)
  if state.debt_count(record_type, name) is none {
    fail error.conflict("The debts are still being counted.", code: "counting")
  }
}

fn list(
  _: Staff,
  request: Request,
  record_type: Name,
  constraint: Name,
  wanted: Wanted,
) -> Listing<DebtView> {
  database.read(request, state => {
    expect_debts_known(state, record_type, constraint)
    rows = state.debts.all().under((record_type, constraint))
    paging.listing(rows.page(wanted.from, wanted.limit, ((_, _, id), debt) => view_of(id, debt)))
  })
}

fn list_owed(
  _: Staff,
  request: Request,
  record_type: Name,
  constraint: Name,
  client: Name,
  wanted: Wanted,
) -> Listing<DebtView> {
  database.read(request, state => {
    expect_debts_known(state, record_type, constraint)
    if not state.clients.has(client) { fail error.not_found() }
    rows = state.debts.all_with_key(it => it.debtor, (record_type, constraint, client))
    paging.listing(rows.page(wanted.from, wanted.limit, ((_, _, id), debt) => view_of(id, debt)))
  })
}

data Assigning is Json { to: Text, note: Note }

fn assign(
  steward: Steward,
  request: Request,
  record_type: Name,
  constraint: Name,
  record: RecordId,
  asked: Assigning,
) -> Response {
  memory = measure_memory_for_assignment(request)
  database.write(request, steward.caller, (state, tx) => {
    access.permit_steward(tx.role)
    expect_debts_known(state, record_type, constraint)
    key: DebtKey = (record_type, constraint, record)
    if not state.debts.has(key) { fail error.not_found() }
    if not state.is_granted(asked.to, record_type) {
      fail error.conflict("No such client has this register.", code: "not_granted")
    }

    if memory is some(reading) and not reading.has_room_for(state) {
      fail error.conflict(
        "The assignment might not fit in memory. Raise the memory limit or retire a constraint.",
        code: "no_room",
      )
    }

    assignment = Assignment { by: tx.user_id, at: tx.now, note: asked.note }
    http.json_of(200, view_of(record, state.assign_debt(key, asked.to, assignment)))
  })
}

pub data OwnDebt is Json { record: Text, found_at: Moment }

fn list_own(
  caller: SignedIn<Text>,
  request: Request,
  record_type: Name,
  constraint: Name,
  wanted: Wanted,
) -> Listing<OwnDebt> {
  database.read(request, state => own_debts(state, caller.id, record_type, constraint, wanted))
}

pub fn own_debts(
  state: State,
  client: Str,
  record_type: Str,
  name: Str,
  wanted: Wanted,
) -> Listing<OwnDebt> {
  // A client is never shown a debt that it doesn't owe.
  claim if succeeds {
    every item in result.items {
      state.debts.row((record_type, name, item.record)) is some(debt)
        and debt.owed_by == client
        and debt.found_at == item.found_at
    }
  }

  access.permit_knowing(state, client, record_type, name)
  expect_debts_known(state, record_type, name)

  rows = state.debts.all_with_key(it => it.debtor, (record_type, name, client))
  paging.listing(rows.page(wanted.from, wanted.limit, ((_, _, id), debt) => {
    OwnDebt { record: id, found_at: debt.found_at }
  }))
}
