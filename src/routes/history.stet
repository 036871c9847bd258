// Auditors see why each stage changed, and a client sees why its own did.
import error
import json { Json }
import server/http { Request, SignedIn }
import server/verbs { Verbs }
import ../access { Staff }
import ../fields { Name }
import ../probation { CleanRun, Reason, Stage, Surge }
import ../state { database, HistoryKey, StageChange, State }
import ./paging { Listing, Wanted }

pub fn add_routes(edit router: http.Router<Text>) {
  router.read("GET /history", list_all)
  router.read("GET /types/:record_type/constraints/:constraint/clients/:client/history", list_one)
  router.read("GET /types/:record_type/my-constraints/:constraint/history", list_own)
}

data ChangeView {
  number: Int,
  at: Moment,
  record_type: Text,
  constraint: Text,
  client: Text,
  from: Stage,
  to: Stage,
  reason: Reason,
}

ChangeView is Json { record_type as "type" }

fn view_of(key: HistoryKey, change: StageChange) -> ChangeView {
  (record_type, constraint, client, _) = key
  ChangeView {
    number: change.number,
    at: change.at,
    record_type,
    constraint,
    client,
    from: change.move.from,
    to: change.move.to,
    reason: change.move.reason,
  }
}

fn list_all(_: Staff, request: Request, wanted: Wanted) -> Listing<ChangeView> {
  database.read(request, state => {
    rows = state.history.all_by(it => it.number)
    paging.listing(rows.page(wanted.from, wanted.limit, (key, change) => view_of(key, change)))
  })
}

fn list_one(
  _: Staff,
  request: Request,
  record_type: Name,
  constraint: Name,
  client: Name,
  wanted: Wanted,
) -> Listing<ChangeView> {
  database.read(request, state => {
    is_known = state.constraints.has((record_type, constraint)) and state.clients.has(client)
    if not is_known { fail error.not_found() }
    rows = state.history.all().under((record_type, constraint, client))
    paging.listing(rows.page(wanted.from, wanted.limit, (key, change) => view_of(key, change)))
  })
}

pub data OwnChange is Json { at: Moment, from: Stage, to: Stage, reason: OwnReason }

// A `Reason` with no place for a steward's note, which is only for staff.
pub type OwnReason = clean_run(CleanRun) | surge(Surge) | steward(Decider)
pub OwnReason is Json { tag = :member("kind") }

pub data Decider { by: Text }

spec fn OwnReason.tells(self, reason: Reason) -> Bool {
  match (self, reason) {
    (:clean_run(shown), :clean_run(run)) => shown == run
    (:surge(shown), :surge(surge)) => shown == surge
    (:steward(shown), :steward(decision)) => shown.by == decision.by
    else => false
  }
}

fn own_view_of(change: StageChange) -> OwnChange {
  reason: OwnReason = match change.move.reason {
    :clean_run(run) => :clean_run(run)
    :surge(surge) => :surge(surge)
    :steward(decision) => :steward(Decider { by: decision.by })
  }

  OwnChange { at: change.at, from: change.move.from, to: change.move.to, reason }
}

fn list_own(
  caller: SignedIn<Text>,
  request: Request,
  record_type: Name,
  constraint: Name,
  wanted: Wanted,
) -> Listing<OwnChange> {
  database.read(request, state => own_history(state, caller.id, record_type, constraint, wanted))
}

pub fn own_history(
  state: State,
  client: Str,
  record_type: Str,
  name: Str,
  wanted: Wanted,
) -> Listing<OwnChange> {
  // A client is only shown its own changes of stage, each as it was saved.
  claim if succeeds {
    every item in result.items {
      any key: HistoryKey {
        (_, _, _, moves) = key
        key == (record_type, name, client, moves)
          and state.history.row(key) is some(change)
          and item.at == change.at
          and item.from == change.move.from
          and item.to == change.move.to
          and item.reason.tells(change.move.reason)
      }
    }
  }

  access.permit_knowing(state, client, record_type, name)
  rows = state.history.all().under((record_type, name, client))
  paging.listing(rows.page(wanted.from, wanted.limit, (_, change) => own_view_of(change)))
}
