// Sends the built server the largest things that its limits allow, and then kills it.
import exec
import json
import web
import ./built { body_of, call, fields_of }

const field_count = 100

// These 1,000 bytes have to be composed before they're compared.
fn longest_text(number: Int) -> Text { "o\u{303}".repeat(332) + number.zero_pad(4) }

fn write(agency: web.Client, id: Int, value: Int) -> json.Doc {
  body = body_of(fields_of(field_count, longest_text(value)))
  call(agency, "PUT", "/types/wide/records/{id.zero_pad(128)}", body)
}

fn main() {
  var server = built.start()
  (steward, agency) =
    (built.steward(), built.set_up_register("wide", fields_of(field_count, "text")))

  // These are more than one batch of a sweep, and they violate every constraint.
  for id in 0..250 { _ = write(agency, id, 999) }

  allowed = List.filled_by(300, number => longest_text(number))
  for field in 0..field_count {
    check = json.object().put("kind", "one_of").put("field", "field_{field}").put("values", allowed)
    constraint = json.object()
      .put("name", "c{field}")
      .object("check", check)
      .raw("policy", `{"writes_to_warn":1,"writes_to_enforce":1}`)
    _ = call(steward, "POST", "/types/wide/constraints", constraint.finish())
  }

  // Each of these mends 100 debts, and moves the client forward in 100 constraints.
  for id in 0..2 { _ = write(agency, id, 299) }

  assigning = json.object().put("to", "tax").put("note", longest_text(0)).finish()
  for id in 2..250 {
    _ = call(
      steward,
      "POST",
      "/types/wide/constraints/c0/debts/{id.zero_pad(128)}/assign",
      assigning,
    )
  }

  _ = exec.stop(server, :kill, 0s)
  server = built.start()
  _ = call(steward, "GET", "/types/wide/records?limit=200")
  _ = call(steward, "GET", "/types/wide/constraints?limit=200")
  _ = call(steward, "GET", "/types/wide/constraints/c0/debts?limit=200")
  _ = call(steward, "GET", "/types/wide/constraints/c0/clients?limit=200")
  _ = call(steward, "GET", "/types/wide/constraints/c0/clients/tax/debts?limit=200")
  _ = call(agency, "GET", "/types/wide/my-constraints")
  _ = call(agency, "GET", "/types/wide/my-constraints/c0/debts?limit=200")
  _ = call(agency, "GET", "/types/wide/my-constraints/c99/history?limit=200")

  if call(steward, "GET", "/types/wide/constraints/c0").at("debts").int() != 248 {
    panic("the debt count is wrong")
  }

  if call(steward, "GET", "/history?limit=200").at("items").item(199).at("to").text() != "enforce" {
    panic("a stage change is lost")
  }

  built.stop(server)
}
