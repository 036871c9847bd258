// A great many assignments arrive together, each with the longest note and a key that keeps its
// reply. Though many of them see the same free memory, they change none of an agency's replies.
import codec
import json
import tasks
import ./built { call, write_and_retry }

const callers = 1_500  // At 256M, the server closes connections once it has 2,048.
const debts_each = 4
const register = "person"

// Assigns these debts again and again, until there's no room. Their keys fill memory in the end.
fn assign_until_refused(ids: [Text]) {
  loop {
    id = ids[Random.below(ids.size)]
    key = codec.hex(Random.bytes(64))
    path: Url = "/types/{register}/constraints/has-code/debts/{id}/assign"
    reply = built.assign(path, "tax", [("idempotency-key", key)])
    if built.is_no_room(reply) { return }
    if reply.status is not (200 | 503) { panic("an assignment was refused for another reason") }
    if reply.status == 503 { _ = tasks.sleep(50ms) }  // The server sheds what it can't queue.
  }
}

fn main() {
  server = built.start(memory: "256M")
  agency = built.set_up_register(register, `{"code":"text","first":"text","last":"text"}`)
  ids = List.filled_by(callers * debts_each, _ => codec.hex(Random.bytes(64)))
  _ = tasks.map_index(ids.size, max_tasks: 64, at => {
    _ = call(agency, "PUT", "/types/{register}/records/{ids[at]}", `{"fields":{}}`)
  })

  _ = built.require_code(register, "has-code")
  _ = built.debt_counts(register)
  _ = tasks.map_index(callers, max_tasks: callers, at => {
    assign_until_refused(ids[at * debts_each..(at + 1) * debts_each])
  })

  // A long reply's retry is the first thing to change as memory fills.
  long = "x".repeat(1_000)
  fields = json.object().put("code", long).put("first", long).put("last", long)
  replies = write_and_retry(agency, register, "new", fields.finish())
  if replies.any(reply => reply.status != 201) { panic("assignments changed an agency's reply") }

  built.stop(server)
}
