// The exact answers at the edges of the rules. Each step starts with the data that the last left.
import json
import server/scenarios { Reply, TestClient }
import ./scenes {
  auditor, code_check, constrain, enroll, holder_of_key, put_person, put_with_key, put_with_lines,
  set_up_register, standing_of, steward, valid_code, with_server,
}

with scenarios

test "refusals, conditions, ids, pages, retries and retirement are exact at their edges" {
  with_server(() => {
    (tax, tax_key) = set_up_five_enforced()
    refuse_by_all_five(tax)
    repeat_condition_headers(tax, tax_key)
    write_odd_ids_and_a_future_birthday(tax)
    page_through_51_records(tax)
    retry_after_losing_the_register()
    retire_valid_code()
  })
}

// Each constraint's name, check and message.
const constraints: List<(Str, Str, Str)> = [
  ("dated", `{"kind":"date","field":"born"}`, "born must be a date, as YYYY-MM-DD"),
  (
    "known",
    `{"kind":"one_of","field":"name","values":["Mari","Jaan"]}`,
    "name must be one of the allowed values",
  ),
  ("named", `{"kind":"required","field":"name"}`, "name is required"),
  (
    "ordered",
    `{"kind":"date_order","earlier":"born","later":"died"}`,
    "born must be a date no later than died",
  ),
  ("valid-code", code_check, "code must be an Estonian personal code"),
]

const mari = `{"name":"Mari","code":"37605030299","born":"1976-05-03","died":"2020-01-01"}`
const only_a_name = `{"name":"Mari"}`

// Returns tax and its key.
fn set_up_five_enforced() -> (TestClient, Text) {
  _ = set_up_register()
  issued = steward().post("/clients/tax/key", "")
  tax = holder_of_key("tax", issued)
  for (name, check, _) in constraints {
    expect constrain(name, check, `{"writes_to_warn":1,"writes_to_enforce":1}`).status() == 201
  }

  for id in ["a", "b"] { expect put_person(tax, id, mari).status() == 201 }
  for (name, _, _) in constraints {
    expect standing_of(name, "tax").text_at("stage") == "enforce"
  }

  (tax, issued.text_at("key"))
}

fn refuse_by_all_five(tax: TestClient) {
  bad = `{"name":" ","code":"123","born":"soon","died":"2020-01-01"}`
  notices = constraints.map(((name, _, message)) => {
    json.object().put("constraint", name).put("message", message).finish()
  })

  refused = put_with_key(tax, "c", bad)
  expect refused.status() == 422 and refused.header_text.contains("x-partly-done")
  expect refused.json_at("warnings") == "[]"
  expect refused.json_at("refusals") == "[{notices.join(",")}]"

  retried = put_with_key(tax, "c", bad)
  expect retried.status() == 422 and retried.body == refused.body
  expect not retried.header_text.contains("x-partly-done")

  standing = standing_of("valid-code", "tax")
  expect standing.int_at("checked") == 3 and standing.int_at("refusals") == 1
}

fn repeat_condition_headers(tax: TestClient, tax_key: Str) {
  for lines in ["If-Match: *\r\nIf-Match: *", "If-None-Match: \"x\"\r\nIf-None-Match: *"] {
    expect put_with_lines(tax_key, "a", `{"name":"Jaan"}`, lines) == 412
  }

  expect tax.get("/types/person/records/a").json_at("fields") == mari
}

fn write_odd_ids_and_a_future_birthday(tax: TestClient) {
  longest = "\u{f5}".repeat(64).percent_encode()
  expect put_person(tax, longest, only_a_name).status() == 201
  expect put_person(tax, "{longest}x", only_a_name).status() == 404
  for id in ["a%2Fb", ".", ".."] { expect put_person(tax, id, only_a_name).status() == 400 }

  born_in_2100 = `{"name":"Mari","code":"70001010008"}`
  expect put_person(tax, "f", born_in_2100).status() == 201
}

fn page_through_51_records(tax: TestClient) {
  for number in 0..=46 {
    expect put_person(tax, "r{number}", only_a_name).status() == 201
  }

  path = "/types/person/records"
  (first, whole) = (tax.get(path), tax.get("{path}?limit=200"))
  expect first.int_at("items.size") == 50 and first.json_at("next") != "null"
  expect whole.int_at("items.size") == 51 and whole.json_at("next") == "null"
  for limit in ["0", "201", "x"] { expect tax.get("{path}?limit={limit}").status() == 400 }
}

fn retry_after_losing_the_register() {
  police = enroll("police")
  deleting = police.with_header("idempotency-key", "deleting")
  expect put_with_key(police, "p", `{}`).status() == 201
  expect deleting.delete("/types/person/records/p").status() == 204

  expect steward().put("/clients/police/types", `{"types":[]}`).status() == 200
  expect put_with_key(police, "p", `{}`).status() == 403
  expect deleting.delete("/types/person/records/p").status() == 204
}

fn ask_about_nobody() -> List<Reply> {
  path = "{valid_code}/clients/nobody"
  [
    auditor().get("{path}/debts"),
    steward().post("{path}/step-back", `{"to":"observe","note":"not ready"}`),
  ]
}

fn retire_valid_code() {
  for reply in ask_about_nobody() { expect reply.status() == 404 }
  for (note_bytes, status) in [(1_001, 400), (1_000, 200)] {
    asked = json.object().put("note", "n".repeat(note_bytes)).finish()
    expect steward().post("{valid_code}/retire", asked).status() == status
  }

  for reply in ask_about_nobody() {
    expect reply.status() == 409 and reply.text_at("error") == "retired"
  }

  standing = standing_of("valid-code", "tax")
  expect standing.text_at("stage") == "enforce" and standing.json_at("debts") == "null"
  expect auditor().get("{valid_code}/clients/tax/history").int_at("items.size") == 2
}
