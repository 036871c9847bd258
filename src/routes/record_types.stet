// Stewards define record types.
import error
import json { Json }
import server/http { Created, Reply, Request, Response }
import server/verbs { Verbs }
import ../access { Steward }
import ../fields { Layout, Name }
import ../state { database, RecordType }

pub fn add_routes(edit router: http.Router<Text>) { router.write("POST /types", create) }

data Definition is Json { name: Name, fields: Layout }

fn create(steward: Steward, request: Request, new: Definition) -> Response {
  database.write(request, steward.caller, (state, _) => {
    if state.record_types.has(new.name) {
      fail error.conflict("That name is taken.", code: "taken")
    }

    state.record_types.insert(new.name, RecordType { layout: new.fields })
    Created(new).respond()
  })
}
