// Lists a constraint's debts, and runs the sweeps that find them.
import error
import json { Json }
import server/http { Request }
import server/jobs
import server/saved_state { Tx }
import server/verbs { Verbs }
import ../access { Staff }
import ../fields { Name }
import ../state { database, State }
import ./constraints
import ./paging { Listing, Wanted }

pub fn add_routes(edit router: http.Router<Text>) {
  router.read("GET /types/:record_type/constraints/:constraint/debts", list)
  router.background(
    () => jobs.when_due(database, state => state.sweeps.times(it => it.due), continue_sweep)
  )
}

fn continue_sweep(edit state: State, edit tx: Tx, key: (Text, Text)) {
  state.sweep(key.0, key.1, tx.now)
}

data DebtView { record: Text, found_at: Moment, owed_by: Text? }
DebtView is Json { writes_null = true }

fn list(
  _: Staff,
  request: Request,
  record_type: Name,
  constraint: Name,
  wanted: Wanted,
) -> Listing<DebtView> {
  database.read(request, state => {
    constraints.expect_in_force(state, record_type, constraint)
    if state.debt_count(record_type, constraint) is none {
      fail error.conflict("The debts are still being counted.", code: "counting")
    }

    rows = state.debts.all().under((record_type, constraint))
    paging.listing(rows.page(wanted.from, wanted.limit, ((_, _, record), debt) => {
      DebtView { record, found_at: debt.found_at, owed_by: debt.owed_by }
    }))
  })
}
