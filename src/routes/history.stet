// Auditors see why each stage changed.
import error
import json { Json }
import server/http { Request }
import server/verbs { Verbs }
import ../access { Staff }
import ../fields { Name }
import ../probation { Reason, Stage }
import ../state { database, HistoryKey, StageChange }
import ./paging { Listing, Wanted }

pub fn add_routes(edit router: http.Router<Text>) {
  router.read("GET /history", list_all)
  router.read("GET /types/:record_type/constraints/:constraint/clients/:client/history", list_one)
}

data ChangeView {
  number: Int,
  at: Moment,
  record_type: Text,
  constraint: Text,
  client: Text,
  from: Stage,
  to: Stage,
  reason: Reason,
}

ChangeView is Json { record_type as "type" }

fn view_of(key: HistoryKey, change: StageChange) -> ChangeView {
  (record_type, constraint, client, _) = key
  ChangeView {
    number: change.number,
    at: change.at,
    record_type,
    constraint,
    client,
    from: change.move.from,
    to: change.move.to,
    reason: change.move.reason,
  }
}

fn list_all(_: Staff, request: Request, wanted: Wanted) -> Listing<ChangeView> {
  database.read(request, state => {
    rows = state.history.all_by(it => it.number)
    paging.listing(rows.page(wanted.from, wanted.limit, (key, change) => view_of(key, change)))
  })
}

fn list_one(
  _: Staff,
  request: Request,
  record_type: Name,
  constraint: Name,
  client: Name,
  wanted: Wanted,
) -> Listing<ChangeView> {
  database.read(request, state => {
    is_known = state.constraints.has((record_type, constraint)) and state.clients.has(client)
    if not is_known { fail error.not_found() }
    rows = state.history.all().under((record_type, constraint, client))
    paging.listing(rows.page(wanted.from, wanted.limit, (key, change) => view_of(key, change)))
  })
}
