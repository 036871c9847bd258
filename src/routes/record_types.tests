import server/scenarios { anonymous, kill, start }
import ../scenes { auditor, person_type, steward, with_server }

with scenarios

test "a record type outlasts a crash, and its name can't be used again" {
  with_server(() => {
    expect steward().post("/types", person_type).status() == 201
    kill()
    start([])
    expect steward().post("/types", person_type).status() == 409
  })
}

test "only a steward defines a record type" {
  with_server(() => {
    expect anonymous().post("/types", person_type).status() == 401
    expect auditor().post("/types", person_type).status() == 403
  })
}

test "a malformed record type is refused" {
  with_server(() => {
    for body in [
      `{"name":"Per son","fields":{"age":"integer"}}`,
      `{"name":"person","fields":{}}`,
      `{"name":"person","fields":{"":"text"}}`,
      `{"name":"person","fields":{"age":"float"}}`,
    ] {
      expect steward().post("/types", body).status() == 400
    }
  })
}

test "record types are listed a page at a time" {
  with_server(() => {
    _ = steward().post("/types", person_type)
    _ = steward().post("/types", `{"name":"address","fields":{"street":"text"}}`)
    first = auditor().get("/types?limit=1")
    expect first.text_at("items.0.name") == "address" and first.int_at("items.size") == 1
    expect auditor().get("/types?from={first.text_at("next")}").body
      == `{"items":[` + person_type + `],"next":null}`
    expect auditor().get("/types/vehicle").status() == 404
  })
}

test "a field can be added, up to 100, but never changed" {
  with_server(() => {
    _ = steward().post("/types", person_type)
    expect steward().post("/types/person/fields", `{"name":"age","kind":"text"}`).status() == 409
    for number in 7..=101 {
      added =
        steward().post("/types/person/fields", "\{\"name\":\"f{number}\",\"kind\":\"boolean\"\}")
      expect added.status() == if number <= 100 { 201 } else { 409 }
    }

    person = auditor().get("/types/person")
    expect person.text_at("fields.age") == "integer" and person.text_at("fields.f100") == "boolean"
  })
}
