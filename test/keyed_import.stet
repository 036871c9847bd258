// An agency imports a register with an idempotency key on each write, and so uses more keys in a
// day than the store's library allows by default.
import tasks
import web
import ./built

const records = 101_000

fn import_record(agency: web.Client, id: Int) -> web.Response {
  agency.request("/types/person/records/{id}", web.Request {
    method: "PUT",
    headers: [("idempotency-key", "import-{id}")],
    body: :json(`{"fields":{"age":30}}`),
  })
}

fn main() {
  server = built.start()
  agency = built.set_up_register("person", `{"age":"integer"}`)
  _ = tasks.map_index(records, max_tasks: 64, id => import_record(agency, id).status)

  // A write that was run again would find its record there, and get 200.
  for id in [0, records - 1] {
    if import_record(agency, id).status != 201 { panic("a key was forgotten") }
  }

  built.stop(server)
}
