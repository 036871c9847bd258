// Once memory is half full, the store keeps no long reply for a retry. The retry still mustn't be
// told the opposite of what happened.
import json
import web
import ./built { body_of, call, fields_of, write_and_retry }

const field_count = 40

// Has a constraint enforced that requires each field.
fn require_every_field(agency: web.Client) {
  for field in 0..field_count {
    constraint = json.object()
      .put("name", "has_field_{field}")
      .object("check", json.object().put("kind", "required").put("field", "field_{field}"))
      .raw(
        "policy",
        `{"writes_to_warn":1,"writes_to_enforce":1,"surge_refusals":1000,"surge_window":1000}`,
      )
    _ = call(built.steward(), "POST", "/types/person/constraints", constraint.finish())
  }

  for id in ["a", "b"] {
    _ = call(agency, "PUT", "/types/person/records/{id}", body_of(fields_of(field_count, "x")))
  }
}

// Adds large records until the store stops keeping their replies.
fn fill_half_of_memory(agency: web.Client) {
  large = fields_of(field_count, "x".repeat(1_000))
  for id in 0..2_000 {
    if write_and_retry(agency, "person", "large-{id}", large)[1].status == 409 { return }
  }

  panic("the store kept every reply")
}

// Whether a retry gets the first reply, or else says nothing of how the write ended.
fn is_truthful(first: web.Response, retry: web.Response) -> Bool {
  is_same = retry.status == first.status and retry.body == first.body
  is_same or (retry.status == 409 and not retry.shows_done() and not retry.shows_not_done())
}

fn refusals_counted() -> Int {
  path: Url = "/types/person/constraints/has_field_{field_count - 1}/clients/tax"
  call(built.steward(), "GET", path).at("refusals").int()
}

// Retries refusals of every length, and saved writes with short and long replies.
fn retry_each_kind_of_write(agency: web.Client, round: Str) {
  refusals_before = refusals_counted()
  for count in 0..=field_count {
    for size in [1, 1_000] {
      id = "{round}-{count}-{size}"
      replies = write_and_retry(agency, "person", id, fields_of(count, "x".repeat(size)))
      status = if count == field_count { 201 } else { 422 }
      if replies[0].status != status { panic("a write was misjudged") }
      if not is_truthful(replies[0], replies[1]) { panic("a retry was misled") }
    }
  }

  if refusals_counted() != refusals_before + 2 * field_count { panic("a retry was counted") }
}

fn main() {
  server = built.start(memory: "64M")
  agency = built.set_up_register("person", fields_of(field_count, "text"))
  require_every_field(agency)

  retry_each_kind_of_write(agency, "roomy")
  fill_half_of_memory(agency)
  retry_each_kind_of_write(agency, "crowded")
  built.stop(server)
}
