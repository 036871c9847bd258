// A steward assigns more debts than a small server has room for, each with the longest note. An
// agency can still write afterwards.
import json
import tasks
import ./built { call }

const records = 100_000
const constraint: Url = "/types/person/constraints/valid-code"

fn first_refused() -> Int {
  for id in 0..records {
    reply = built.assign("{constraint}/debts/r{id}/assign", "tax")
    if reply.status == 200 { continue }
    if not built.is_no_room(reply) { panic("an assignment was refused for another reason") }
    return id
  }

  panic("no assignment was refused")
}

fn main() {
  server = built.start(memory: "128M")
  police = built.set_up_register("person", `{"code":"text"}`, client: "police")
  _ = built.enroll("tax", "person")
  _ = tasks.map_index(records, max_tasks: 64, id => {
    _ = call(police, "PUT", "/types/person/records/r{id}", `{"fields":{"code":"123"}}`)
  })

  adding =
    json.object().put("name", "valid-code").raw("check", `{"kind":"personal_code","field":"code"}`)
  _ = call(built.steward(), "POST", "/types/person/constraints", adding.finish())
  _ = built.debt_counts("person")

  assigned = first_refused()
  if assigned < 10_000 { panic("an assignment that fits was refused") }
  clients = call(built.steward(), "GET", "{constraint}/clients").at("items")
  if clients.list(f: it => it.at("debts").int()) != [records - assigned, assigned] {
    panic("the wrong debts changed hands")
  }

  _ = call(police, "PUT", "/types/person/records/new", `{"fields":{"code":"37605030299"}}`)
  built.stop(server)
}
