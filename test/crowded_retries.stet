// Once memory is half full, the store keeps no long reply for a retry. The retry still mustn't be
// told the opposite of what happened.
import json
import web
import ./built { call }

const field_count = 40

// An object with this many of the register's fields, which all have this value.
fn fields_of(count: Int, value: Str) -> Text {
  var object = json.object()
  for field in 0..count { object = object.put("field_{field}", value) }
  object.finish()
}

fn body_of(fields: Str) -> Text { json.object().raw("fields", fields).finish() }

// Sends a write twice under one key, and returns both replies.
fn send_twice(agency: web.Client, id: Str, fields: Str) -> List<web.Response> {
  body = body_of(fields)
  request = web.Request { method: "PUT", headers: [("idempotency-key", id)], body: :json(body) }
  List.filled_by(2, _ => {
    :response(reply) = agency.send("/types/person/records/{id}", request) else panic("no reply")
    reply
  })
}

// Has a constraint enforced that requires each field.
fn require_every_field(agency: web.Client) {
  for field in 0..field_count {
    constraint = json.object()
      .put("name", "has_field_{field}")
      .object("check", json.object().put("kind", "required").put("field", "field_{field}"))
      .raw(
        "policy",
        `{"writes_to_warn":1,"writes_to_enforce":1,"surge_refusals":1000,"surge_window":1000}`,
      )
    _ = call(built.steward(), "POST", "/types/person/constraints", constraint.finish())
  }

  for id in ["a", "b"] {
    _ = call(agency, "PUT", "/types/person/records/{id}", body_of(fields_of(field_count, "x")))
  }
}

// Adds large records until the store stops keeping their replies.
fn fill_half_of_memory(agency: web.Client) {
  large = fields_of(field_count, "x".repeat(1_000))
  for id in 0..2_000 {
    if send_twice(agency, "large-{id}", large)[1].status == 409 { return }
  }

  panic("the store kept every reply")
}

fn main() {
  server = built.start(memory: "64M")
  agency = built.set_up_register("person", fields_of(field_count, "text"))
  require_every_field(agency)
  fill_half_of_memory(agency)

  [first, retry] =
    send_twice(agency, "empty", fields_of(0, "x")) else panic("there are two replies")
  if first.status != 422 { panic("an empty record wasn't refused") }
  if retry.shows_done() {
    panic("the retry of a refused write was told that it's done")
  }

  built.stop(server)
}
