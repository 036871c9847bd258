// Tests of the whole server: races, faults, leaks and generated requests.
import json
import tasks
import server/access_test { Customer }
import server/request_search
import server/scenarios { Reply, TestClient }
import ./scenes {
  adult, auditor, constrain, debts_of, enroll, holder_of_key, patch_person, put_person,
  put_with_key, set_up_register, standing_of, steward, with_server, write_adults,
}

with scenarios

test "writes that arrive together are each counted once, and each stage is entered once" {
  with_server(() => {
    tax = set_up_register()
    _ = constrain("adult", adult)
    _ = simulate(only: [], () => tasks.map_index(6, at => put_person(tax, "{at}", `{"age":30}`)))
    expect standing_of("adult", "tax").int_at("checked") == 6
    expect auditor().get("/history").int_at("items.size") == 2
  })
}

test "clean writes of one record that arrive together add one to the run" {
  with_server(() => {
    tax = set_up_register()
    _ = constrain("adult", adult)
    _ = simulate(
      only: [],
      () => tasks.map_index(4, at => put_person(tax, "a", "\{\"age\":{20 + at}\}")),
    )
    standing = standing_of("adult", "tax")
    expect standing.text_at("stage") == "observe"
    expect standing.int_at("checked") == 4 and standing.int_at("clean_run") == 1
  })
}

test "resends of one record that arrive together are all refused" {
  with_server(() => {
    tax = set_up_register()
    _ = constrain("adult", adult)
    write_adults(tax, 5)
    replies = simulate(only: [], () => tasks.map_index(4, _ => put_person(tax, "a", `{"age":5}`)))
    expect replies.all(reply => reply.status() == 422)
    expect standing_of("adult", "tax").int_at("refusals") == 4
  })
}

test "if a debt is mended while a stale copy of its record is being saved, it doesn't come back" {
  with_server(() => {
    (tax, police) = (set_up_register(), enroll("police"))
    _ = put_person(tax, "old", `{"age":5}`)
    _ = constrain("adult", adult)
    write_adults(tax, 5)

    _ = simulate(only: [], () => tasks.map_index(2, at => {
      if at == 0 {
        put_person(tax, "old", `{"age":5,"name":"Mari"}`)
      } else {
        patch_person(police, "old", `{"age":50}`)
      }
    }))

    expect tax.get("/types/person/records/old").int_at("fields.age") == 50
      and debts_of("adult") == "0"
  })
}

test "whatever fails as two writes and an assignment race, just one client owes the debt" {
  set_time_limit(5m)
  with_server(() => {
    (tax, police, _) = (set_up_register(), enroll("police"), enroll("court"))
    _ = put_person(tax, "a", `{"age":5}`)
    _ = constrain("adult", adult)
    path = "/types/person/constraints/adult"
    _ = simulate(() => tasks.map_index(3, at => match at {
      0 => patch_person(tax, "a", `{"age":6}`)
      1 => patch_person(police, "a", `{"age":7}`)
      else => steward().post("{path}/debts/a/assign", `{"to":"court","note":"theirs"}`)
    }))

    (debts, record) = (auditor().get("{path}/debts"), tax.get("/types/person/records/a"))
    writer = if record.int_at("fields.age") == 7 { "police" } else { "tax" }
    debtor = if debts.json_at("items.0.assigned") == "null" { writer } else { "court" }
    expect debts.text_at("items.0.owed_by") == debtor
    for client in ["court", "police", "tax"] {
      expect standing_of("adult", client).int_at("debts") == if client == debtor { 1 } else { 0 }
    }
  })
}

test "whatever fails, a retried surge is counted once, and its move and its debt are kept" {
  set_time_limit(5m)
  with_server(() => {
    tax = set_up_register()
    _ = constrain("adult", adult)
    write_adults(tax, 5)

    // Two are refused, which is a surge, so the other gets in with a warning.
    first = simulate(() => tasks.map_index(3, at => put_with_key(tax, "{at}", `{"age":5}`)))
    retried = tasks.map_index(3, at => put_with_key(tax, "{at}", `{"age":5}`).status())
    expect retried.sorted() == [201, 422, 422]
    for at, reply in first {
      if reply.end is :status(201 | 422) { expect reply.status() == retried[at] }
    }

    expect standing_of("adult", "tax").int_at("failures") == 3 and debts_of("adult") == "1"
    expect auditor().get("/history").int_at("items.size") == 3
  })
}

// A customer here is a register and the agency that writes to it.
fn set_up_customer(name: Str) -> Customer {
  post = json.object()
    .put("name", name)
    .raw("fields", `{"name":"text","age":"integer","alive":"boolean"}`)
  _ = steward().post("/types", post.finish())
  enrolling = json.object().put("name", name).put("types", [name]).finish()
  agency = holder_of_key(name, steward().post("/clients", enrolling))

  path = "/types/{name}"
  policy = `{"writes_to_warn":1,"writes_to_enforce":1,"surge_refusals":2,"surge_window":2}`
  _ = steward()
    .post("{path}/constraints", `{"name":"adult","check":` + adult + `,"policy":` + policy + "\}")
  for age in [5, 20, 30] {
    sent = json.object().object("fields", json.object().put("name", name).put("age", age))
    _ = agency.put("{path}/records/{name}-{age}", sent.finish())
  }

  _ = agency.patch("{path}/records/{name}-5", `{"fields":{"age":6}}`)
  assigning = json.object().put("to", name).put("note", "please mend").finish()
  _ = steward().post("{path}/constraints/adult/debts/{name}-5/assign", assigning)
  easing = `{"to":"warn","note":"not ready"}`
  _ = steward().post("{path}/constraints/adult/clients/{name}/step-back", easing)
  for age in [22, 23] {
    _ = agency.patch("{path}/records/{name}-20", "\{\"fields\":\{\"age\":{age},\"alive\":true\}\}")
  }

  Customer {
    people: [agency],
    staff: [steward(), auditor()],
    staff_only: [
      "/* except /healthz /types/:record_type/records/* /types/:record_type/my-constraints/*",
    ],
  }
}

test "a client reaches only its own registers, and none of the staff's routes" {
  set_time_limit(5m)
  access_test.run(with_server, set_up_customer)
}

test "no sequence of requests breaks a rule or causes a panic" (seed: request_search.Seed) {
  set_time_limit(5m)
  request_search.run(with_server, seed, set_up_customer)
}
