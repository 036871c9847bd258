import server/scenarios { anonymous, kill, start }
import ../scenes { auditor, person_type, steward, with_server }

with scenarios

test "a record type outlasts a crash, and its name can't be used again" {
  with_server(() => {
    expect steward().post("/types", person_type).status() == 201
    kill()
    start([])
    expect steward().post("/types", person_type).status() == 409
  })
}

test "only a steward defines a record type" {
  with_server(() => {
    expect anonymous().post("/types", person_type).status() == 401
    expect auditor().post("/types", person_type).status() == 403
  })
}

test "a malformed record type is refused" {
  with_server(() => {
    for body in [
      `{"name":"Per son","fields":{"age":"integer"}}`,
      `{"name":"person","fields":{}}`,
      `{"name":"person","fields":{"":"text"}}`,
      `{"name":"person","fields":{"age":"float"}}`,
    ] {
      expect steward().post("/types", body).status() == 400
    }
  })
}
