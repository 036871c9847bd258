// Helpers for the tests that run the real server on a simulated network, disk and clock.
import json
import server/scenarios { Reply, TestClient, as_user }
import ./main

pub fn with_server(scene: fn()) { with_machine([], autostart: true, scene) }

pub fn with_machine(files: [(Str, [u8])], autostart: Bool, scene: fn()) {
  settings: List<Str> = [
    "STEWARD_TOKENS=kadri:[REDACTED]",
    "AUDITOR_TOKENS=mart:[REDACTED]",
  ]
  scenarios.run(main.main, autostart, settings, files, scene)
}

pub fn steward() -> TestClient {
  as_user("kadri").with_header("authorization", "Bearer [REDACTED]")
}

pub fn auditor() -> TestClient {
  as_user("mart").with_header("authorization", "Bearer [REDACTED]")
}

pub const person_type = `{"name":"person","fields":{"name":"text","code":"text","age":"integer",`
  + `"county":"text","born":"text","died":"text"}}`

pub fn holder_of_key(name: Str, issued: Reply) -> TestClient {
  as_user(name).with_login(issued, token_at: "key")
}

// Enrolls a client that may use the person register.
pub fn enroll(name: Str) -> TestClient {
  body = json.object().put("name", name).put("types", ["person"]).finish()
  holder_of_key(name, steward().post("/clients", body))
}

// Defines the person register, and returns its first client, whose name is tax.
pub fn set_up_register() -> TestClient {
  expect steward().post("/types", person_type).status() == 201
  enroll("tax")
}

pub fn put_person(client: TestClient, id: Str, fields: Str) -> Reply {
  client.put("/types/person/records/{id}", "\{\"fields\":{fields}\}")
}

// The record's id is also the write's idempotency key.
pub fn put_with_key(client: TestClient, id: Str, fields: Str) -> Reply {
  put_person(client.with_header("idempotency-key", id), id, fields)
}

// Sends a PUT with header lines that a TestClient can't send, and returns its status.
pub fn put_with_lines(client_key: Str, id: Str, fields: Str, lines: [u8]) -> Int? {
  body = "\{\"fields\":{fields}\}"
  request = concat([
    "PUT /types/person/records/{id} HTTP/1.1\r\nhost: localhost\r\n",
    "authorization: Bearer {client_key}\r\n",
    lines,
    "\r\ncontent-type: application/json\r\ncontent-length: {body.size}\r\n\r\n{body}",
  ])
  reply = scenarios.write_bytes("raw", request, 2s).bytes()
  (try reply.words().get(1)).to_int()
}

pub fn patch_person(client: TestClient, id: Str, fields: Str) -> Reply {
  client.patch("/types/person/records/{id}", "\{\"fields\":{fields}\}")
}

pub const adult = `{"kind":"range","field":"age","min":18}`

const quick_policy =
  `{"writes_to_warn":2,"writes_to_enforce":3,"surge_refusals":2,"surge_window":4}`

pub fn constrain(name: Str, check: Str, policy: Str = quick_policy) -> Reply {
  body = json.object().put("name", name).raw("check", check).raw("policy", policy).finish()
  steward().post("/types/person/constraints", body)
}

pub const code_check = `{"kind":"personal_code","field":"code"}`
pub const good_code = `{"code":"37605030299"}`
pub const bad_code = `{"code":"123"}`
pub const valid_code = "/types/person/constraints/valid-code"

// Defines the person register with the constraint "valid-code", and returns its client tax.
pub fn set_up_valid_code(policy: Str) -> TestClient {
  tax = set_up_register()
  expect constrain("valid-code", code_check, policy).status() == 201
  tax
}

pub fn step_tax_back(constraint: Str, to: Str, note: Str = "not ready") {
  path = "/types/person/constraints/{constraint}/clients/tax/step-back"
  asked = json.object().put("to", to).put("note", note).finish()
  expect steward().post(path, asked).status() == 200
}

// These fields of each item in a list, as in ["a tax", "b null"]. Anything but a text is in JSON.
pub fn columns(reply: Reply, names: [Str]) -> List<Text> {
  json.parse(reply.body).at("items").list(f: item => {
    names.map(name => item.at(name).as_text() else item.at(name).json()).join(" ")
  })
}

// A constraint's debt count, as JSON.
pub fn debts_of(constraint: Str) -> Text {
  auditor().get("/types/person/constraints/{constraint}").json_at("debts")
}

pub fn standing_of(constraint: Str, client: Str) -> Reply {
  auditor().get("/types/person/constraints/{constraint}/clients/{client}")
}

// Writes this many records that satisfy `adult`, and leaves none behind.
pub fn write_adults(client: TestClient, count: Int) {
  for number in 0..count {
    expect put_person(client, "spare-{number}", `{"age":20}`).status() == 201
    _ = client.delete("/types/person/records/spare-{number}")
  }
}
