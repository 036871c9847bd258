import runtime
import server/scenarios
import ../scenes {
  adult, auditor, constrain, debts_of, put_person, set_up_register, standing_of, steward,
  with_server, write_adults,
}

with scenarios

test "a steward adds a constraint, which auditors see and clients don't" {
  with_server(() => {
    tax = set_up_register()
    body = `{"name":"named","check":{"kind":"required","field":"name"}}`
    expect auditor().post("/types/person/constraints", body).status() == 403
    expect steward().post("/types/vehicle/constraints", body).status() == 404
    expect steward().post("/types/person/constraints", body).status() == 201
    expect steward().post("/types/person/constraints", body).status() == 409

    named = auditor().get("/types/person/constraints/named")
    expect named.text_at("added_by") == "steward:kadri"
    expect named.json_at("policy")
      == `{"writes_to_warn":100,"writes_to_enforce":1000,"surge_refusals":10,"surge_window":50}`
    expect auditor().get("/types/person/constraints").json_at("items.0") == named.body
    expect tax.get("/types/person/constraints").status() == 403
    expect tax.get("/types/person/constraints/named").status() == 403
  })
}

test "a check that doesn't suit the type, or a policy that makes no sense, is refused" {
  with_server(() => {
    _ = set_up_register()
    expect constrain("a", `{"kind":"date","field":"age"}`).text_at("field") == "check"
    expect constrain("a", `{"kind":"magic","field":"age"}`).status() == 400
    expect constrain("a", adult, `{"writes_to_warn":0}`).status() == 400
    expect constrain("a", adult, `{"surge_refusals":3,"surge_window":2}`).status() == 400
  })
}

test "a one_of has 1 to 300 values" {
  with_server(() => {
    _ = set_up_register()
    for (count, status) in [(0, 400), (1, 201), (300, 201), (301, 400)] {
      values = List.filled_by(count, number => "{number}")
      check = json.object().put("kind", "one_of").put("field", "name").put("values", values)
      expect constrain("c{count}", check.finish()).status() == status
    }
  })
}

test "a length that no text may have is refused" {
  with_server(() => {
    _ = set_up_register()
    expect constrain("a", `{"kind":"length","field":"name","min":1001}`).status() == 400
    expect constrain("a", `{"kind":"length","field":"name","min":1000,"max":2000}`).status() == 201
  })
}

test "a record type has at most 100 constraints in force" {
  with_server(() => {
    _ = set_up_register()
    for number in 1..=100 { expect constrain("c{number}", adult).status() == 201 }
    expect constrain("more", adult).text_at("error") == "too_many"
    _ = steward().post("/types/person/constraints/c1/retire", `{"note":"a mistake"}`)
    expect constrain("more", adult).status() == 201
  })
}

test "a constraint that there's no room for changes nothing, and may be asked for again" {
  with_server(() => {
    _ = put_person(set_up_register(), "a", `{"age":5}`)
    runtime.simulate_memory_shortage(true)
    refused = constrain("adult", adult)
    expect refused.status() == 409 and refused.text_at("error") == "no_room"
    expect refused.text_at("message").contains("Raise the memory limit or retire a constraint")
    expect auditor().get("/types/person/constraints").json_at("items") == "[]"

    runtime.simulate_memory_shortage(false)
    expect constrain("adult", `{"kind":"range","field":"age","min":1}`).int_at("debts") == 0
  })
}

test "a lack of room comes after every other refusal, and doesn't change a retry's reply" {
  with_server(() => {
    tax = set_up_register()
    body = `{"name":"named","check":{"kind":"required","field":"name"}}`
    keyed = steward().with_header("idempotency-key", "k")
    expect keyed.post("/types/person/constraints", body).status() == 201
    for number in 2..=100 { _ = constrain("c{number}", adult) }

    runtime.simulate_memory_shortage(true)
    expect tax.post("/types/person/constraints", body).status() == 403
    expect steward().post("/types/vehicle/constraints", body).status() == 404
    expect constrain("more", `{"kind":"date","field":"age"}`).status() == 400
    expect constrain("named", adult).text_at("error") == "taken"
    expect constrain("more", adult).text_at("error") == "too_many"
    expect keyed.post("/types/person/constraints", body).status() == 201
  })
}

test "a retired constraint refuses nothing and has no debts, but its record is kept" {
  with_server(() => {
    tax = set_up_register()
    _ = constrain("adult", adult)
    _ = put_person(tax, "a", `{"age":5}`)
    write_adults(tax, 5)

    (path, note) = ("/types/person/constraints/adult", `{"note":"children too"}`)
    expect auditor().post("{path}/retire", note).status() == 403
    expect steward().post("{path}/retire", note).text_at("retired.note") == "children too"
    expect steward().post("{path}/retire", note).status() == 409
    expect constrain("adult", adult).status() == 409

    expect put_person(tax, "b", `{"age":5}`).json_at("debts") == "[]"
    expect debts_of("adult") == "null" and auditor().get("{path}/debts").status() == 409
    expect standing_of("adult", "tax").int_at("checked") == 6
    expect auditor().get("/history").int_at("items.size") == 2
  })
}
