// Stewards enroll clients, give them keys, and say which record types they may use.
import codec
import error
import json { Json }
import server/auth
import server/http { Created, Reply, Request, Response }
import server/verbs { Verbs }
import ../access { Staff, Steward }
import ../fields { Name }
import ../state { Client, database, State }
import ./paging { Listing, Wanted }

pub fn add_routes(edit router: http.Router<Text>) {
  router.write("POST /clients", create)
  router.read("GET /clients", list)
  router.write("PUT /clients/:client/types", set_types)
  router.write("POST /clients/:client/key", replace_key)
  router.write("DELETE /clients/:client/key", revoke_key)
}

data ClientView is Json { name: Text, types: List<Text>, has_key: Bool }

fn view_of(name: Str, client: Client) -> ClientView {
  ClientView { name, types: client.record_types, has_key: client.key_hash is not none }
}

fn known_types(state: State, names: [Name]) -> List<Text> {
  if not names.all(name => state.record_types.has(name)) {
    fail error.with_field(error.bad_request("There's no such record type."), "types")
  }

  var known = List<Text>()
  for name in names { known.push_unique(name) }
  known
}

data NewClient is Json { name: Name, types: List<Name> }

fn create(steward: Steward, request: Request, new: NewClient) -> Response {
  key = auth.new_token()
  response = database.write(request, steward.caller, (state, _) => {
    if state.clients.has(new.name) { fail error.conflict("That name is taken.", code: "taken") }
    client = Client { record_types: known_types(state, new.types), key_hash: codec.hex(key.hash) }
    state.clients.insert(new.name, client)
    Created(view_of(new.name, client)).respond()
  })

  response.with_token("key", key)
}

fn list(_: Staff, request: Request, wanted: Wanted) -> Listing<ClientView> {
  database.read(request, state => {
    paging.listing(
      state.clients.all().page(wanted.from, wanted.limit, (name, row) => view_of(name, row))
    )
  })
}

fn change(
  steward: Steward,
  request: Request,
  name: Str,
  make_edit: fn(State, edit Client) fails error.Error,
) -> Response {
  database.write(request, steward.caller, (state, _) => {
    var client = error.found(state.clients.get(name))
    make_edit(state, edit client)
    state.clients.put(name, client)
    http.json_of(200, view_of(name, client))
  })
}

data Grant is Json { types: List<Name> }

fn set_types(steward: Steward, request: Request, client: Name, grant: Grant) -> Response {
  change(steward, request, client, (state, row) => {
    row.record_types = known_types(state, grant.types)
  })
}

fn replace_key(steward: Steward, request: Request, client: Name) -> Response {
  key = auth.new_token()
  change(steward, request, client, (_, row) => { row.key_hash = codec.hex(key.hash) })
    .with_token("key", key)
}

fn revoke_key(steward: Steward, request: Request, client: Name) -> Response {
  change(steward, request, client, (_, row) => { row.key_hash = none })
}
