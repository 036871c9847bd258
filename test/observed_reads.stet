// A client's replies don't change when a small server gets as many large constraints as it allows.
import json
import tasks
import web
import ./built { call }

fn use_register(agency: web.Client) {
  _ = tasks.map_index(64, id => {
    _ = call(agency, "PUT", "/types/person/records/{id}", `{"fields":{"town":"Tartu"}}`)
    _ = call(agency, "GET", "/types/person/records/{id}")
    _ = call(agency, "GET", "/types/person/records")
    _ = call(agency, "GET", "/types/person/my-constraints")
  })
}

fn main() {
  server = built.start(memory: "128M")
  agency = built.set_up_register("person", `{"town":"text"}`)
  use_register(agency)

  towns = List.filled_by(300, number => number.zero_pad(1_000))
  for number in 0..100 {
    check = json.object().put("kind", "one_of").put("field", "town").put("values", towns)
    constraint = json.object().put("name", "c{number}").object("check", check)
    _ = call(built.steward(), "POST", "/types/person/constraints", constraint.finish())
  }

  use_register(agency)
  built.stop(server)
}
