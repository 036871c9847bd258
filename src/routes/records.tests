import server/scenarios { kill, start }
import ../scenes { auditor, patch_person, put_person, set_up_register, steward, with_server }

with scenarios

test "a record is made, merged, replaced and deleted" {
  with_server(() => {
    tax = set_up_register()
    expect patch_person(tax, "1", `{"age":3}`).status() == 404
    expect put_person(tax, "1", `{"name":"Jüri","age":40}`).status() == 201
    expect patch_person(tax, "1", `{"name":null,"code":"7"}`).json_at("fields")
      == `{"age":40,"code":"7"}`
    expect put_person(tax, "1", `{"name":"Mari"}`).status() == 200

    kill()
    start([])
    expect tax.get("/types/person/records/1").json_at("fields") == `{"name":"Mari"}`
    expect tax.get("/types/person/records").text_at("items.0.id") == "1"
    expect tax.delete("/types/person/records/1").status() == 204
    expect tax.delete("/types/person/records/1").status() == 404
    expect tax.get("/types/person/records/1").status() == 404
  })
}

test "a field that the type doesn't have, or of the wrong kind or size, is refused" {
  with_server(() => {
    tax = set_up_register()
    too_long = json.object().put("name", "a".repeat(1_001)).finish()
    for sent in [
      `{"height":3}`,
      `{"age":"3"}`,
      `{"age":3.5}`,
      `{"name":true}`,
      `{"name":[]}`,
      too_long[..],
    ] {
      expect put_person(tax, "1", sent).status() == 400
    }

    expect put_person(tax, "1", `{"height":null}`).text_at("field") == "fields.height"
    expect tax.get("/types/person/records").int_at("items.size") == 0
  })
}

test "only the clients that a steward names write records, and auditors don't read them" {
  with_server(() => {
    tax = set_up_register()
    retrying = tax.with_header("idempotency-key", "k")
    expect put_person(retrying, "1", `{"age":3}`).status() == 201
    _ = steward().put("/clients/tax/types", `{"types":[]}`)

    expect put_person(retrying, "1", `{"age":3}`).status() == 403
    for caller in [tax, steward(), auditor()] {
      expect put_person(caller, "1", `{"age":3}`).status() == 403
      expect caller.delete("/types/person/records/1").status() == 403
    }

    for path in ["/types/person/records", "/types/person/records/1"] {
      expect tax.get(path).status() == 403 and auditor().get(path).status() == 403
      expect steward().get(path).status() == 200
    }
  })
}
