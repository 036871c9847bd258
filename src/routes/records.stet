// Clients read and write records, and stewards may read them.
import error
import json { Json }
import server/http { Request, Response, SignedIn }
import server/verbs { Verbs }
import ../access
import ../fields { Edits, Fields, Name, RecordId }
import ../state { database, Record }
import ./paging { Listing, Wanted }

pub fn add_routes(edit router: http.Router<Text>) {
  router.read("GET /types/:record_type/records", list)
  router.read("GET /types/:record_type/records/:id", show)
  router.write("PUT /types/:record_type/records/:id", put)
  router.write("PATCH /types/:record_type/records/:id", patch)
  router.write("DELETE /types/:record_type/records/:id", delete)
}

data RecordView is Json { id: Text, fields: Fields }

fn list(
  caller: SignedIn<Text>,
  request: Request,
  record_type: Name,
  wanted: Wanted,
) -> Listing<RecordView> {
  database.read(request, state => {
    access.permit_reading(state, caller, record_type)
    rows = state.records.all().under(record_type)
    paging.listing(rows.page(wanted.from, wanted.limit, ((_, id), record) => {
      RecordView { id, fields: record.fields }
    }))
  })
}

fn show(caller: SignedIn<Text>, request: Request, record_type: Name, id: RecordId) -> RecordView {
  database.read(request, state => {
    access.permit_reading(state, caller, record_type)
    RecordView { id, fields: error.found(state.records.get((record_type, id))).fields }
  })
}

data Sent is Json { fields: Edits }

// Whether a write makes the whole record, or keeps the fields that it doesn't name.
type Mode = whole | merge

fn put(
  caller: SignedIn<Text>,
  request: Request,
  record_type: Name,
  id: RecordId,
  sent: Sent,
) -> Response {
  write(caller, request, record_type, id, sent.fields, :whole)
}

fn patch(
  caller: SignedIn<Text>,
  request: Request,
  record_type: Name,
  id: RecordId,
  sent: Sent,
) -> Response {
  write(caller, request, record_type, id, sent.fields, :merge)
}

fn write(
  caller: SignedIn<Text>,
  request: Request,
  record_type: Str,
  id: Str,
  edits: Edits,
  mode: Mode,
) -> Response {
  // This also keeps a stored reply from a client that has since lost its access.
  access.permit_writing(database.state(), caller.id, record_type)

  database.write(request, caller, (state, tx) => {
    access.permit_writing(state, tx.user_id, record_type)
    layout = error.found(state.record_types.get(record_type)).layout
    if fields.misfit(layout, edits) is some(name) {
      fail error.with_field(
        error.bad_request("The record type has no such field, or it's of another kind."),
        "fields.{name}",
      )
    }

    stored = state.records.get((record_type, id))
    base: Fields = match mode {
      :whole => Map()
      :merge => error.found(stored).fields
    }

    proposed = fields.edited(base, edits)
    state.save_record(record_type, id, Record { fields: proposed }, tx.now)
    http.json_of(if stored is none { 201 } else { 200 }, RecordView { id, fields: proposed })
  })
}

fn delete(caller: SignedIn<Text>, request: Request, record_type: Name, id: RecordId) -> Response {
  database.write(request, caller, (state, tx) => {
    access.permit_writing(state, tx.user_id, record_type)
    if not state.records.has((record_type, id)) { fail error.not_found() }
    state.save_record(record_type, id, none, tx.now)
    http.empty(204)
  })
}
