// A steward asks for more constraints than a small server has room for, and every record violates
// each of them. An agency can still write afterwards.
import tasks
import ./built { call }

const records = 100_000
const only_a_name = `{"fields":{"name":"Mari Maasikas"}}`

fn is_added(name: Str) -> Bool {
  reply = built.require_code("person", name)
  if reply.status == 201 { return true }
  if not built.is_no_room(reply) { panic("a constraint was refused for another reason") }
  false
}

fn main() {
  server = built.start(memory: "128M")
  agency = built.set_up_register("person", `{"name":"text","code":"text"}`)
  _ = tasks.map_index(records, max_tasks: 64, id => {
    _ = call(agency, "PUT", "/types/person/records/{id}", only_a_name)
  })

  added = List.filled_by(40, number => is_added("c{number}"))
  if not added[0] { panic("a constraint that fits was refused") }
  if not added.has(false) { panic("no constraint was refused") }
  if built.debt_counts("person") != List.filled(added.count(it => it), records) {
    panic("the wrong constraints or debts are listed")
  }

  _ = call(agency, "PUT", "/types/person/records/new", only_a_name)
  built.stop(server)
}
