import server/scenarios { TestClient, kill, start }
import ../scenes {
  adult, auditor, bad_code, constrain, debts_of, enroll, good_code, patch_person, put_person,
  set_up_register, set_up_valid_code, standing_of, steward, with_server, write_adults,
}

with scenarios

const warning = `[{"constraint":"adult","message":"age must be at least 18"}]`

test "a constraint observes, warns and refuses, for one client at a time" {
  with_server(() => {
    (tax, police) = (set_up_register(), enroll("police"))
    _ = constrain("adult", adult)
    expect put_person(tax, "a", `{"age":5}`).body
      == `{"id":"a","fields":{"age":5},"debts":[],"warnings":[]}`
    expect tax.get("/types/person/my-constraints").json_at("items") == "[]"

    write_adults(tax, 2)
    warned = put_person(tax, "b", `{"age":5}`)
    expect warned.status() == 201 and warned.json_at("warnings") == warning
    expect tax.get("/types/person/my-constraints").json_at("items")
      == `[{"constraint":"adult","stage":"warn","check":`
        + adult
        + `,"debts":2,"clean_run":0,"run_needed":3}]`

    write_adults(tax, 3)
    refused = put_person(tax, "c", `{"age":5}`)
    expect refused.status() == 422 and refused.text_at("refusals.0.constraint") == "adult"
    expect tax.get("/types/person/records/c").status() == 404
    expect put_person(police, "c", `{"age":5}`).status() == 201

    standing = standing_of("adult", "tax")
    expect standing.int_at("checked") == 8 and standing.int_at("failures") == 3
    expect standing.int_at("refusals") == 1 and standing.text_at("last_failure.record") == "c"
    listed = auditor().get("/types/person/constraints/adult/clients")
    expect listed.text_at("items.0.stage") == "observe"
      and listed.json_at("items.1") == standing.body
  })
}

test "under enforcement, an old record can be edited and mended, but gets no worse" {
  with_server(() => {
    (tax, police) = (set_up_register(), enroll("police"))
    _ = put_person(tax, "old", `{"age":5}`)
    _ = constrain("adult", adult)
    write_adults(tax, 5)

    renamed = patch_person(tax, "old", `{"name":"Mari"}`)
    expect renamed.status() == 200 and renamed.text_at("debts.0.constraint") == "adult"
    expect put_person(tax, "old", `{"age":5,"name":"Maria"}`).status() == 200
    expect patch_person(tax, "old", `{"age":6}`).status() == 422

    expect steward().get("/types/person/records/old").text_at("debts.0.constraint") == "adult"
    expect police.get("/types/person/records/old").json_at("debts") == "[]"

    expect patch_person(tax, "old", `{"age":50}`).json_at("debts") == "[]"
      and debts_of("adult") == "0"
    expect patch_person(tax, "old", `{"age":5}`).status() == 422
  })
}

test "a surge of refusals moves the client back, and a retry with its key is counted once" {
  with_server(() => {
    tax = set_up_register()
    _ = constrain("adult", adult)
    write_adults(tax, 5)
    for _ in 0..3 {
      expect put_person(tax.with_header("idempotency-key", "k"), "a", `{"age":5}`).status() == 422
    }

    expect standing_of("adult", "tax").int_at("refusals") == 1

    expect put_person(tax, "b", `{"age":5}`).status() == 422
    expect put_person(tax, "a", `{"age":5}`).json_at("warnings") == warning
  })
}

test "a steward may move a client back, with a reason, and never forward" {
  with_server(() => {
    tax = set_up_register()
    _ = constrain("adult", adult)
    path = "/types/person/constraints/adult/clients/tax"
    expect steward().post("{path}/step-back", `{"to":"warn","note":"trusted"}`).status() == 409

    write_adults(tax, 6)
    easing = `{"to":"observe","note":"migration"}`
    for caller in [tax, auditor()] {
      expect caller.post("{path}/step-back", easing).status() == 403
    }

    expect steward().post("{path}/step-back", `{"to":"observe","note":" "}`).status() == 400
    expect steward().post("{path}/step-back", easing).int_at("clean_run") == 0
    expect steward().post("{path}/step-back", easing).status() == 409

    expect put_person(tax, "a", `{"age":5}`).json_at("warnings") == "[]"
    expect auditor().get("{path}/history").json_at("items.2.reason")
      == `{"kind":"steward","by":"steward:kadri","note":"migration"}`
  })
}

test "a client's own constraints come a page at a time, and leave out those that observe it" {
  with_server(() => {
    tax = set_up_register()
    for name in ["b", "d"] { _ = constrain(name, adult) }
    write_adults(tax, 2)
    path = "/types/person/my-constraints?limit=1"
    first = tax.get(path)
    expect first.text_at("items.0.constraint") == "b"

    for name in ["a", "c", "e"] { _ = constrain(name, adult) }
    kill()
    start([])
    expect tax.get(path).body == first.body
    second = tax.get("{path}&from={first.text_at("next")}")
    expect second.text_at("items.0.constraint") == "d" and second.json_at("next") == "null"
  })
}

const code_policy = `{"writes_to_warn":2,"writes_to_enforce":2,"surge_refusals":3,"surge_window":5}`

fn put_each(client: TestClient, ids: Str, fields: Str, status: Int) {
  for id in ids.words() { expect put_person(client, id, fields).status() == status }
}

fn progress(constraint: Str, client: Str) -> Text {
  standing = standing_of(constraint, client)
  counters = ["clean_run", "checked", "failures"].map(name => "{name}={standing.int_at(name)}")
  "{standing.text_at("stage")} {counters.join(" ")}"
}

test "records without a code don't move a client forward, and don't break its run" {
  with_server(() => {
    tax = set_up_valid_code(code_policy)
    put_each(tax, "1 2 3 4", `{"name":"Mari"}`, 201)
    expect progress("valid-code", "tax") == "observe clean_run=0 checked=0 failures=0"

    put_each(tax, "a b c", good_code, 201)
    expect progress("valid-code", "tax") == "warn clean_run=1 checked=3 failures=0"
    expect patch_person(tax, "a", `{"code":null}`).status() == 200
    expect progress("valid-code", "tax") == "warn clean_run=1 checked=3 failures=0"
    put_each(tax, "d", good_code, 201)
    expect progress("valid-code", "tax") == "enforce clean_run=0 checked=4 failures=0"
  })
}

test "removing a bad value pays its debt, and isn't counted" {
  with_server(() => {
    tax = set_up_valid_code(code_policy)
    put_each(tax, "a", bad_code, 201)
    expect debts_of("valid-code") == "1"
    expect patch_person(tax, "a", `{"code":null}`).status() == 200 and debts_of("valid-code") == "0"
    expect progress("valid-code", "tax") == "observe clean_run=0 checked=1 failures=1"
  })
}

test "a missing field counts against `required`, and a `date_order` waits for both dates" {
  with_server(() => {
    tax = set_up_valid_code(code_policy)
    _ = constrain("has-code", `{"kind":"required","field":"code"}`)
    _ = constrain("dates", `{"kind":"date_order","earlier":"born","later":"died"}`)
    put_each(tax, "e", `{"born":"1950-01-01"}`, 201)
    expect progress("has-code", "tax") == "observe clean_run=0 checked=1 failures=1"
    expect progress("dates", "tax") == "observe clean_run=0 checked=0 failures=0"

    expect patch_person(tax, "e", `{"died":"2020-01-01"}`).status() == 200
    expect progress("dates", "tax") == "observe clean_run=1 checked=1 failures=0"
  })
}

test "a surge takes different records, however often each is resent, even across a restart" {
  with_server(() => {
    tax = set_up_valid_code(code_policy)
    put_each(tax, "a b c d", good_code, 201)
    put_each(tax, "x ".repeat(11), bad_code, 422)
    put_each(tax, "x", `{"code":"456"}`, 422)
    expect progress("valid-code", "tax") == "enforce clean_run=0 checked=16 failures=12"
    expect standing_of("valid-code", "tax").int_at("refusals") == 12

    put_each(tax, "y ".repeat(6), bad_code, 422)
    kill()
    start([])
    put_each(tax, "x", bad_code, 422)
    expect progress("valid-code", "tax") == "enforce clean_run=0 checked=23 failures=19"
    expect standing_of("valid-code", "tax").text_at("last_failure.record") == "x"

    put_each(tax, "z", bad_code, 422)
    expect standing_of("valid-code", "tax").text_at("stage") == "warn"
    expect auditor().get("/history").json_at("items.2.reason")
      == `{"kind":"surge","refusals":3,"within_writes":5}`
    warned = put_person(tax, "z", bad_code)
    expect warned.status() == 201 and warned.text_at("warnings.0.constraint") == "valid-code"
  })
}

test "a record counts toward a surge again once its first refusal has left the window" {
  with_server(() => {
    _ = set_up_valid_code(code_policy)
    police = enroll("police")
    put_each(police, "1 2 3 4", good_code, 201)
    put_each(police, "p", bad_code, 422)
    put_each(police, "5 6 7 8 9", good_code, 201)
    put_each(police, "p q", bad_code, 422)
    expect standing_of("valid-code", "police").text_at("stage") == "enforce"
    put_each(police, "r", bad_code, 422)
    expect standing_of("valid-code", "police").text_at("stage") == "warn"
  })
}

test "a probe that creates and deletes one record adds one to the run, even across a restart" {
  with_server(() => {
    tax = set_up_valid_code(`{"writes_to_warn":3}`)
    for round in 1..=10 {
      put_each(tax, "probe", good_code, 201)
      expect tax.delete("/types/person/records/probe").status() == 204
      if round == 5 {
        kill()
        start([])
      }
    }

    expect progress("valid-code", "tax") == "observe clean_run=1 checked=10 failures=0"

    put_each(tax, "c probe", good_code, 201)
    expect progress("valid-code", "tax") == "warn clean_run=0 checked=12 failures=0"
    expect auditor().get("/history").int_at("items.0.reason.clean_writes") == 3

    expect patch_person(tax, "probe", `{"code":"49001010093"}`).status() == 200
    expect progress("valid-code", "tax") == "warn clean_run=1 checked=13 failures=0"
  })
}
