// Helpers for the tests that run the real server on a simulated network, disk and clock.
import json
import server/scenarios { Reply, TestClient, as_user }
import ./main

pub fn with_server(scene: fn()) { with_machine([], autostart: true, scene) }

pub fn with_machine(files: [(Str, [u8])], autostart: Bool, scene: fn()) {
  settings: List<Str> = [
    "STEWARD_TOKENS=kadri:[REDACTED]",
    "AUDITOR_TOKENS=mart:[REDACTED]",
  ]
  scenarios.run(main.main, autostart, settings, files, scene)
}

pub fn steward() -> TestClient {
  as_user("kadri").with_header("authorization", "Bearer [REDACTED]")
}

pub fn auditor() -> TestClient {
  as_user("mart").with_header("authorization", "Bearer [REDACTED]")
}

pub const person_type = `{"name":"person","fields":{"name":"text","code":"text","age":"integer"}}`

pub fn holder_of_key(name: Str, issued: Reply) -> TestClient {
  as_user(name).with_login(issued, token_at: "key")
}

// Enrolls a client that may use the person register.
pub fn enroll(name: Str) -> TestClient {
  body = json.object().put("name", name).put("types", ["person"]).finish()
  holder_of_key(name, steward().post("/clients", body))
}

// Defines the person register, and returns its first client, whose name is tax.
pub fn set_up_register() -> TestClient {
  expect steward().post("/types", person_type).status() == 201
  enroll("tax")
}

// The same, but with a county in place of an age.
pub fn set_up_county_register() -> TestClient {
  person = `{"name":"person","fields":{"name":"text","code":"text","county":"text"}}`
  expect steward().post("/types", person).status() == 201
  enroll("tax")
}

pub fn put_person(client: TestClient, id: Str, fields: Str) -> Reply {
  client.put("/types/person/records/{id}", "\{\"fields\":{fields}\}")
}

pub fn patch_person(client: TestClient, id: Str, fields: Str) -> Reply {
  client.patch("/types/person/records/{id}", "\{\"fields\":{fields}\}")
}

pub const adult = `{"kind":"range","field":"age","min":18}`

const quick_policy =
  `{"writes_to_warn":2,"writes_to_enforce":3,"surge_refusals":2,"surge_window":4}`

pub fn constrain(name: Str, check: Str, policy: Str = quick_policy) -> Reply {
  body = json.object().put("name", name).raw("check", check).raw("policy", policy).finish()
  steward().post("/types/person/constraints", body)
}

// A constraint's debt count, as JSON.
pub fn debts_of(constraint: Str) -> Text {
  auditor().get("/types/person/constraints/{constraint}").json_at("debts")
}

pub fn standing_of(constraint: Str, client: Str) -> Reply {
  auditor().get("/types/person/constraints/{constraint}/clients/{client}")
}

// Writes this many records that satisfy `adult`, and leaves none behind.
pub fn write_adults(client: TestClient, count: Int) {
  for number in 0..count {
    expect put_person(client, "spare-{number}", `{"age":20}`).status() == 201
    _ = client.delete("/types/person/records/spare-{number}")
  }
}
