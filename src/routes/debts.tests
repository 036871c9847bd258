import json
import runtime
import tasks
import server/scenarios { Reply, TestClient, becomes_true, kill, move_clock, start, wait }
import ../scenes {
  adult, auditor, bad_code, code_check, columns, constrain, debts_of, enroll, good_code,
  patch_person, put_person, set_up_register, steward, valid_code, with_server,
}

with scenarios

test "old violations are listed as debts, which follow each edit and deletion" {
  with_server(() => {
    tax = set_up_register()
    for id in ["a", "b", "c"] { _ = put_person(tax, id, `{"age":5}`) }
    _ = put_person(tax, "d", `{"age":50}`)
    expect constrain("adult", adult).int_at("debts") == 3
    first = auditor().get("/types/person/constraints/adult/debts").json_at("items.0")

    wait(1h)
    _ = patch_person(tax, "a", `{"age":6}`)
    _ = patch_person(tax, "b", `{"age":18}`)
    _ = tax.delete("/types/person/records/c")
    _ = patch_person(tax, "d", `{"age":1}`)

    listed = auditor().get("/types/person/constraints/adult/debts")
    expect listed.json_at("items.0") == first and listed.text_at("items.1.record") == "d"
    expect listed.int_at("items.size") == 2 and debts_of("adult") == "2"
    expect tax.get("/types/person/constraints/adult/debts").status() == 403
    expect auditor().get("/types/person/constraints/other/debts").status() == 404
  })
}

test "a large register has no count until it's exact, whatever fails or is written meanwhile" {
  set_time_limit(5m)
  with_server(() => {
    tax = set_up_register()
    for number in 0..210 { _ = put_person(tax, number.zero_pad(3), `{"age":5}`) }

    // One record is mended on each side of the first batch's end.
    replies = simulate(() => tasks.map_index(3, at => match at {
      0 => constrain("adult", adult)
      1 => patch_person(tax, "000", `{"age":20}`)
      else => patch_person(tax, "209", `{"age":20}`)
    }))

    if replies[0].end is :status(201) { expect replies[0].json_at("debts") == "null" }
    _ = constrain("adult", adult)
    expect becomes_true(5m, () => debts_of("adult") != "null")
    mended =
      ["000", "209"].count(id => tax.get("/types/person/records/{id}").int_at("fields.age") == 20)
    expect debts_of("adult") == "{210 - mended}"
  })
}

test "sweeps of several batches all finish, even if the server is killed as they start" {
  set_time_limit(5m)
  is_killed = each(false, true)
  with_server(() => {
    tax = set_up_register()
    for number in 0..601 { _ = put_person(tax, number.zero_pad(3), `{"age":5}`) }
    for name in ["adult", "grown"] { expect constrain(name, adult).json_at("debts") == "null" }
    if is_killed {
      kill()
      start([])
    }

    expect becomes_true(5s, () => debts_of("adult") == "601" and debts_of("grown") == "601")
  })
}

data Agencies { tax: TestClient, police: TestClient, court: TestClient }

// Adds "valid-code" to a register that three agencies have written to. Court has since lost it.
fn set_up_debts() -> Agencies {
  (tax, police, court) = (set_up_register(), enroll("police"), enroll("court"))
  for id in ["a", "b"] { _ = put_person(tax, id, bad_code) }
  _ = put_person(tax, "c", good_code)
  _ = patch_person(police, "a", `{"name":"Mari"}`)
  _ = put_person(police, "b", `{"name":"Jaan","code":"123"}`)
  _ = patch_person(police, "c", `{"code":"456"}`)
  _ = put_person(court, "d", `{"code":"789"}`)
  expect steward().put("/clients/court/types", `{"types":[]}`).status() == 200

  policy = `{"writes_to_warn":1,"writes_to_enforce":2}`
  expect constrain("valid-code", code_check, policy).status() == 201
  Agencies { tax, police, court }
}

fn debtors(constraint: Str) -> List<Text> {
  columns(auditor().get("/types/person/constraints/{constraint}/debts"), ["record", "owed_by"])
}

test "a debt is owed by whoever last saved a change to what the check reads" {
  with_server(() => {
    Agencies { tax, police, .. } = set_up_debts()
    expect debtors("valid-code") == ["a tax", "b tax", "c police", "d court"]
    dates = columns(auditor().get("{valid_code}/debts"), ["found_at"])

    wait(1h)
    expect patch_person(police, "b", `{"code":"999"}`).status() == 200
    for id in ["e", "f", "g"] { _ = put_person(tax, id, good_code) }
    expect patch_person(tax, "c", `{"code":"000"}`).status() == 422
    expect steward().delete("/clients/court/key").status() == 200
    expect debtors("valid-code") == ["a tax", "b police", "c police", "d court"]
    expect columns(auditor().get("{valid_code}/debts"), ["found_at"]) == dates
  })
}

test "either of a check's fields decides who owes, and so does a removal or a creation" {
  with_server(() => {
    Agencies { tax, police, .. } = set_up_debts()
    _ = put_person(tax, "e", good_code)
    _ = put_person(tax, "h", `{"born":"2000-01-01","died":"2020-01-01"}`)
    _ = put_person(police, "i", `{"born":"2000-01-01","died":"2020-01-01"}`)
    _ = patch_person(police, "h", `{"died":"1990-01-01"}`)
    _ = patch_person(tax, "i", `{"born":"2030-01-01"}`)
    _ = patch_person(police, "e", `{"code":null}`)
    kill()
    start([])

    _ = constrain("dates", `{"kind":"date_order","earlier":"born","later":"died"}`)
    _ = constrain("has-code", `{"kind":"required","field":"code"}`)
    expect debtors("dates") == ["h police", "i tax"]
    expect debtors("has-code") == ["e police", "h tax", "i police"]
  })
}

test "a record that's created again starts afresh, and its creator owes a field that's added later" {
  with_server(() => {
    (tax, police) = (set_up_register(), enroll("police"))
    _ = put_person(police, "a", good_code)
    _ = patch_person(police, "a", `{"code":null}`)
    _ = police.delete("/types/person/records/a")
    _ = put_person(tax, "a", `{}`)
    _ = steward().post("/types/person/fields", `{"name":"town","kind":"text"}`)
    expect patch_person(police, "a", `{"name":"Mari","code":null,"town":null}`).status() == 200

    _ = constrain("has-code", `{"kind":"required","field":"code"}`)
    _ = constrain("has-town", `{"kind":"required","field":"town"}`)
    expect debtors("has-code") == ["a tax"] and debtors("has-town") == ["a tax"]
  })
}

test "staff see each client's debts, and a client that has left is listed for as long as it owes" {
  with_server(() => {
    police = set_up_debts().police
    expect debts_of("valid-code") == "4" and auditor().get(valid_code).int_at("unowned_debts") == 0
    clients = "{valid_code}/clients"
    expect columns(auditor().get(clients), ["client", "debts"]) == ["court 1", "police 1", "tax 2"]

    _ = patch_person(police, "d", `{"code":"999"}`)
    expect columns(auditor().get(clients), ["client", "debts"]) == ["police 2", "tax 2"]
    first = auditor().get("{clients}/police/debts?limit=1")
    expect first.json_at("items.0") == auditor().get("{valid_code}/debts").json_at("items.2")
    second = auditor().get("{clients}/police/debts?limit=1&from={first.text_at("next")}")
    expect columns(second, ["record"]) == ["d"] and second.json_at("next") == "null"

    expect police.get("{clients}/police/debts").status() == 403
    expect auditor().get("{clients}/nobody/debts").status() == 404
    expect auditor().get("/types/person/constraints/nothing/clients/tax/debts").status() == 404
  })
}

const own_list = "/types/person/my-constraints/valid-code/debts"

test "an agency gets its own debts a page at a time, once the constraint warns it" {
  with_server(() => {
    Agencies { tax, police, court } = set_up_debts()
    unknown = tax.get("/types/person/my-constraints/nothing/debts")
    expect tax.get(own_list).status() == 404 and tax.get(own_list).body == unknown.body

    _ = put_person(tax, "e", good_code)
    shown: List<Str> = ["constraint", "stage", "debts", "clean_run", "run_needed"]
    expect columns(tax.get("/types/person/my-constraints"), shown) == ["valid-code warn 2 0 2"]
    first = tax.get("{own_list}?limit=1")
    found_at = auditor().get("{valid_code}/debts").text_at("items.0.found_at")
    expect first.json_at("items.0")
      == json.object().put("record", "a").put("found_at", found_at).finish()
    second = tax.get("{own_list}?limit=1&from={first.text_at("next")}")
    expect columns(second, ["record"]) == ["b"] and second.json_at("next") == "null"
    for caller in [court, steward(), auditor()] { expect caller.get(own_list).status() == 403 }

    _ = patch_person(police, "b", `{"code":"999"}`)
    expect columns(auditor().get("{valid_code}/clients/police/debts"), ["record"]) == ["b", "c"]
    for id in ["f", "g"] { _ = put_person(tax, id, good_code) }
    expect patch_person(tax, "c", `{"code":"000"}`).status() == 422
    expect columns(tax.get(own_list), ["record"]) == ["a"]
    expect columns(tax.get("/types/person/my-constraints"), shown)
      == ["valid-code enforce 1 0 null"]
  })
}

test "while debts are being counted nobody has a count, and an observed client isn't told why" {
  with_server(() => {
    (tax, police, court) = (set_up_register(), enroll("police"), enroll("court"))
    for number in 0..1_001 { _ = put_person(court, "{number}", bad_code) }
    _ = steward().put("/clients/court/types", `{"types":[]}`)
    added = constrain("valid-code", code_check, `{"writes_to_warn":1}`)
    expect added.json_at("debts") == "null" and added.json_at("unowned_debts") == "null"

    move_clock(-1h)  // This holds up the sweep, whose next batch is no longer due.
    _ = put_person(tax, "e", good_code)
    clients = "{valid_code}/clients"
    expect tax.get(own_list).text_at("error") == "counting" and police.get(own_list).status() == 404
    expect tax.get("/types/person/my-constraints").json_at("items.0.debts") == "null"
    expect tax.get("/types/person/my-constraints/valid-code/history").int_at("items.size") == 1
    expect hand_over("e", "nobody").text_at("error") == "counting"
    expect auditor().get("{clients}/court/debts").text_at("error") == "counting"
    expect columns(auditor().get(clients), ["client", "debts"]) == ["police null", "tax null"]

    wait(2h)
    expect tax.get(own_list).json_at("items") == "[]"
    expect columns(auditor().get(clients), ["client", "debts"])
      == ["court 1001", "police 0", "tax 0"]
  })
}

const note = "Took over the court's files"

fn hand_over(record: Str, to: Str, caller: TestClient = steward()) -> Reply {
  body = json.object().put("to", to).put("note", note).finish()
  caller.post("{valid_code}/debts/{record}/assign", body)
}

test "only a steward assigns a debt, with a note, and only to a client that has the register" {
  with_server(() => {
    tax = set_up_debts().tax
    strangers: List<Text> = ["court", "nobody", "", "x".repeat(100_000)]
    for to in strangers {
      refused = hand_over("d", to)
      expect refused.status() == 409 and refused.text_at("error") == "not_granted"
    }

    _ = put_person(tax, "e", good_code)
    expect hand_over("e", "court").status() == 404
    for caller in [auditor(), tax] { expect hand_over("d", "tax", caller).status() == 403 }
    expect steward().post("{valid_code}/debts/d/assign", `{"to":"tax","note":" "}`).status() == 400
    expect debtors("valid-code") == ["a tax", "b tax", "c police", "d court"]

    _ = steward().post("{valid_code}/retire", `{"note":"a mistake"}`)
    expect hand_over("e", "court").text_at("error") == "retired"
    expect tax.get(own_list).body == tax.get("/types/person/my-constraints/nothing/debts").body
  })
}

test "an assignment lasts until the value changes, and changes nothing else" {
  with_server(() => {
    Agencies { tax, police, .. } = set_up_debts()
    _ = patch_person(police, "b", `{"code":"999"}`)
    for id in ["e", "f", "g"] { _ = put_person(tax, id, good_code) }
    _ = patch_person(tax, "c", `{"code":"000"}`)
    found_at = auditor().get("{valid_code}/debts").text_at("items.3.found_at")

    wait(1h)
    assigned = hand_over("d", "tax")
    expect assigned.status() == 200 and assigned.text_at("owed_by") == "tax"
    expect assigned.text_at("found_at") == found_at and assigned.is_time_near("assigned.at", 0s)
    expect assigned.text_at("assigned.by") == "steward:kadri"
    expect assigned.text_at("assigned.note") == note
    kill()
    start([])

    standings = auditor().get("{valid_code}/clients")
    expect columns(standings, ["client", "stage", "checked", "debts"])
      == ["police observe 1 2", "tax enforce 4 2"]
    expect auditor().get("/history").int_at("items.size") == 2
    expect patch_person(tax, "d", `{"name":"Mari"}`).status() == 200
    expect auditor().get("{valid_code}/debts").json_at("items.3") == assigned.body
    expect columns(tax.get(own_list), ["record"]) == ["a", "d"]
      and not tax.get(own_list).contains(note)

    _ = patch_person(police, "d", `{"code":"111"}`)
    _ = patch_person(tax, "a", good_code)
    expect columns(auditor().get("{valid_code}/debts"), ["record", "owed_by", "assigned"])
      == ["b police null", "c police null", "d police null"]
    expect tax.get(own_list).json_at("items") == "[]" and debts_of("valid-code") == "3"
    expect police.get(own_list).status() == 404
  })
}

test "an assignment that there's no room for changes nothing, and may be asked for again" {
  with_server(() => {
    _ = set_up_debts()
    _ = hand_over("a", "police")
    listed = auditor().get("{valid_code}/debts").body
    keyed = steward().with_header("idempotency-key", "k")

    runtime.simulate_memory_shortage(true)
    for refused in [hand_over("a", "tax"), hand_over("d", "tax", keyed)] {
      expect refused.status() == 409 and refused.text_at("error") == "no_room"
    }

    expect auditor().get("{valid_code}/debts").body == listed

    runtime.simulate_memory_shortage(false)
    expect hand_over("d", "tax", keyed).text_at("owed_by") == "tax"
  })
}

test "a lack of room is an assignment's last refusal, and doesn't change a retry's reply" {
  with_server(() => {
    _ = set_up_debts()
    keyed = steward().with_header("idempotency-key", "k")
    first = hand_over("d", "tax", keyed)
    _ = constrain("old", `{"kind":"required","field":"born"}`)
    _ = steward().post("/types/person/constraints/old/retire", `{"note":"a mistake"}`)

    runtime.simulate_memory_shortage(true)
    expect hand_over("a", "tax", auditor()).status() == 403
    expect steward().post("{valid_code}/debts/a/assign", `{"to":"tax","note":" "}`).status() == 400
    retired =
      steward().post("/types/person/constraints/old/debts/a/assign", `{"to":"tax","note":"yours"}`)
    expect retired.text_at("error") == "retired"
    expect hand_over("e", "tax").status() == 404
    expect hand_over("a", "court").text_at("error") == "not_granted"
    expect first.status() == 200 and hand_over("d", "tax", keyed).body == first.body
  })
}
