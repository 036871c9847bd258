import server/scenarios
import ../scenes { auditor, enroll, holder_of_key, person_type, steward, with_server }

with scenarios

test "a client is enrolled once, for record types that exist, and its key is only shown then" {
  with_server(() => {
    tax = `{"name":"tax","types":["person","person"]}`
    expect steward().post("/clients", tax).status() == 400
    _ = steward().post("/types", person_type)
    expect auditor().post("/clients", tax).status() == 403
    expect steward().post("/clients", tax).text_at("key").size == 32
    expect steward().post("/clients", tax).status() == 409
    expect auditor().get("/clients").json_at("items.0")
      == `{"name":"tax","types":["person"],"has_key":true}`
    expect steward().put("/clients/tax/types", `{"types":[]}`).int_at("types.size") == 0
  })
}

// A key that works gets 403 from a route for staff, and one that doesn't gets 401.
test "a key stops working when it's replaced or revoked" {
  with_server(() => {
    _ = steward().post("/types", person_type)
    first = enroll("tax")
    expect first.get("/clients").status() == 403

    second = holder_of_key("tax", steward().post("/clients/tax/key", ""))
    expect first.get("/clients").status() == 401 and second.get("/clients").status() == 403

    expect steward().delete("/clients/tax/key").json_at("has_key") == "false"
    expect second.get("/clients").status() == 401
  })
}
