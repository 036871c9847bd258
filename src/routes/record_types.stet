// Stewards define record types.
import error
import json { Json }
import server/http { Created, Reply, Request, Response }
import server/verbs { Verbs }
import ../access { Staff, Steward }
import ../fields { Kind, Layout, Name }
import ../state { database, RecordType }
import ./paging { Listing, Wanted }

pub fn add_routes(edit router: http.Router<Text>) {
  router.write("POST /types", create)
  router.read("GET /types", list)
  router.read("GET /types/:record_type", show)
  router.write("POST /types/:record_type/fields", add_field)
}

data Definition is Json { name: Name, fields: Layout }

fn create(steward: Steward, request: Request, new: Definition) -> Response {
  database.write(request, steward.caller, (state, _) => {
    if state.record_types.has(new.name) {
      fail error.conflict("That name is taken.", code: "taken")
    }

    state.record_types.insert(new.name, RecordType { layout: new.fields })
    Created(new).respond()
  })
}

fn list(_: Staff, request: Request, wanted: Wanted) -> Listing<Definition> {
  database.read(request, state => {
    paging.listing(state.record_types.all()
      .page(wanted.from, wanted.limit, (name, row) => { Definition { name, fields: row.layout } }))
  })
}

fn show(_: Staff, request: Request, record_type: Name) -> Definition {
  database.read(request, state => {
    Definition {
      name: record_type,
      fields: error.found(state.record_types.get(record_type)).layout,
    }
  })
}

data NewField is Json { name: Name, kind: Kind }

// Fields can only be added. Removing one, or changing its kind, would refuse writes that used to
// pass, with no probation.
fn add_field(steward: Steward, request: Request, record_type: Name, new: NewField) -> Response {
  database.write(request, steward.caller, (state, _) => {
    var kinds: Map<Text, Kind> = error.found(state.record_types.get(record_type)).layout
    if kinds.has(new.name) { fail error.conflict("That name is taken.", code: "taken") }
    kinds[new.name] = new.kind
    layout = Layout.of(kinds) else fail error.conflict("That's too many fields.", code: "too_many")
    state.record_types.put(record_type, RecordType { layout })
    Created(Definition { name: record_type, fields: layout }).respond()
  })
}
