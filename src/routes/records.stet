// Clients read and write records, and stewards may read them. A handler only passes its inputs to
// a function of the State, which silence.stet proves things about, so put any new logic there.
import error
import json { Json }
import server/http { Request, Response, SignedIn }
import server/store
import server/verbs { Verbs }
import ../access
import ../fields { Edits, Fields, Name, RecordId }
import ../state { database, Record, RecordKey, State }
import ../verdict { Applied, Verdict }
import ./conditions { Condition }
import ./paging { Listing, Wanted }

pub fn add_routes(edit router: http.Router<Text>) {
  router.read("GET /types/:record_type/records", list)
  router.read("GET /types/:record_type/records/:id", show)
  router.write("PUT /types/:record_type/records/:id", put)
  router.write("PATCH /types/:record_type/records/:id", patch)
  router.write("DELETE /types/:record_type/records/:id", delete)
}

pub data Notice { constraint: Text, message: Text }

fn notices(violated: [Applied]) -> List<Notice> {
  violated.map(it => Notice { constraint: it.constraint, message: it.check.message() })
}

pub data RecordView is Json { id: Text, fields: Fields, debts: List<Notice> }

// `known` is the constraints that the caller may know about.
fn view_of(id: Str, record: Fields, known: [Applied]) -> RecordView {
  RecordView { id, fields: record, debts: notices(verdict.violated(known, record)) }
}

fn list(
  caller: SignedIn<Text>,
  request: Request,
  record_type: Name,
  wanted: Wanted,
) -> Listing<RecordView> {
  database.read(request, state => listing_for(state, caller, record_type, wanted))
}

pub fn listing_for(
  state: State,
  caller: SignedIn<Text>,
  record_type: Str,
  wanted: Wanted,
) -> Listing<RecordView> {
  access.permit_reading(state, caller, record_type)
  page_of(state.records, record_type, access.known_constraints(state, caller, record_type), wanted)
}

fn page_of(
  records: store.Table<RecordKey, Record>,
  record_type: Str,
  known: [Applied],
  wanted: Wanted,
) -> Listing<RecordView> {
  rows = records.all().under(record_type)
  paging.listing(rows.page(wanted.from, wanted.limit, ((_, id), record) => {
    view_of(id, record.fields, known)
  }))
}

fn show(caller: SignedIn<Text>, request: Request, record_type: Name, id: RecordId) -> RecordView {
  database.read(request, state => record_for(state, caller, record_type, id))
}

pub fn record_for(state: State, caller: SignedIn<Text>, record_type: Str, id: Str) -> RecordView {
  access.permit_reading(state, caller, record_type)
  record = error.found(state.records.get((record_type, id)))
  view_of(id, record.fields, access.known_constraints(state, caller, record_type))
}

data Sent is Json { fields: Edits }
data Saved is Json { id: Text, fields: Fields, debts: List<Notice>, warnings: List<Notice> }

data Refused is Json { error: Text, message: Text, refusals: List<Notice>, warnings: List<Notice> }
data Unsure is Json { error: Text, message: Text }

// Whether a write makes the whole record, or keeps the fields that it doesn't name.
pub type Mode = whole | merge

fn put(
  caller: SignedIn<Text>,
  request: Request,
  record_type: Name,
  id: RecordId,
  sent: Sent,
) -> Response {
  write(caller, request, record_type, id, sent.fields, :whole)
}

fn patch(
  caller: SignedIn<Text>,
  request: Request,
  record_type: Name,
  id: RecordId,
  sent: Sent,
) -> Response {
  write(caller, request, record_type, id, sent.fields, :merge)
}

fn write(
  caller: SignedIn<Text>,
  request: Request,
  record_type: Str,
  id: Str,
  edits: Edits,
  mode: Mode,
) -> Response {
  // This also keeps a stored reply from a client that has since lost its access.
  access.permit_writing(database.state(), caller.id, record_type)

  condition = conditions.sent_with(request)
  response = database.write(request, caller, (state, tx) => {
    save(edit state, tx.user_id, record_type, id, edits, mode, condition, tx.now)
  }) catch error.Error { cause: :already_done, .. } {
    return reply_not_kept()
  }

  if response.status != counted_refusal { return response }
  body = response.bytes()?.utf8() else panic("a refusal has a JSON body")
  http.json(422, body)
}

pub fn save(
  edit state: State,
  client: Str,
  record_type: Str,
  id: Str,
  edits: Edits,
  mode: Mode,
  condition: Condition,
  now: Moment,
) -> Response {
  claim if succeeds {
    was = (old state).records.row((record_type, id))
    condition.holds(exists: was is not none)
      and state.is_after_write(old state, client, record_type, id, proposal(was, edits, mode), now)
  } else {
    identical(state, old state)
  }

  access.permit_writing(state, client, record_type)
  layout = error.found(state.record_types.get(record_type)).layout
  if fields.misfit(layout, edits) is some(name) {
    fail error.with_field(
      error.bad_request("The record type has no such field, or it's of another kind."),
      "fields.{name}",
    )
  }

  stored = state.records.get((record_type, id))
  if mode == :merge and stored is none { fail error.not_found() }
  if stored is none and not fields.may_be_new_id(id) {
    fail error.bad_request("A record's id can't have a control character.")
  }

  if not condition.holds(exists: stored is not none) { fail conditions.unmet() }

  proposed = proposal(stored, edits, mode)
  judged = state.write_record(client, record_type, id, proposed, now)
  reply_to_write(judged, id, proposed, is_new: stored is none)
}

fn proposal(stored: Record?, edits: Edits, mode: Mode) -> Fields {
  base: Fields = if mode == :merge and stored is some(record) { record.fields } else { Map() }
  fields.edited(base, edits)
}

fn reply_to_write(judged: Verdict, id: Str, take proposed: Fields, is_new: Bool) -> Response {
  if not judged.is_accepted() { return refusal(judged) }

  saved = Saved {
    id,
    fields: proposed,
    debts: notices(judged.debts),
    warnings: notices(judged.warnings),
  }

  http.json_of(if is_new { 201 } else { 200 }, saved)
}

// The store discards a change that ends in a 4xx, but a refusal has to be counted in the change
// that judged it, and only once for an idempotency key. So it's saved with this status, and sent
// as a 422.
const counted_refusal = 202

fn refusal(judged: Verdict) -> Response {
  refused = Refused {
    error: "refused",
    message: "The write would bring in a violation of an enforced constraint.",
    refusals: notices(judged.refusals),
    warnings: notices(judged.warnings),
  }

  http.json_of(counted_refusal, refused)
}

// When memory is short, the store remembers a key without its reply, and would tell a retry that
// the write is done. But it may have been a refusal. The header says that it may have been saved.
fn reply_not_kept() -> Response {
  unsure = Unsure {
    error: "reply_not_kept",
    message: "This write was either saved or refused. Read the record to find out which.",
  }

  http.json(409, json.encode(unsure)).header("x-key-conflict", "reply_not_kept")
}

fn delete(caller: SignedIn<Text>, request: Request, record_type: Name, id: RecordId) -> Response {
  condition = conditions.sent_with(request)
  database.write(request, caller, (state, tx) => {
    remove(edit state, tx.user_id, record_type, id, condition, tx.now)
  })
}

pub fn remove(
  edit state: State,
  client: Str,
  record_type: Str,
  id: Str,
  condition: Condition,
  now: Moment,
) -> Response {
  claim if succeeds {
    condition.holds(exists: (old state).records.row((record_type, id)) is not none)
  } else {
    identical(state, old state)
  }

  access.permit_writing(state, client, record_type)
  if not state.records.has((record_type, id)) { fail error.not_found() }
  if not condition.holds(exists: true) { fail conditions.unmet() }
  state.remove_record(record_type, id, now)
  http.empty(204)
}
