import tasks
import server/scenarios { Reply, TestClient, anonymous, kill, start }
import ../scenes {
  auditor, bad_code, constrain, debts_of, enroll, patch_person, put_person, put_with_lines,
  set_up_register, set_up_valid_code, standing_of, steward, with_server,
}

with scenarios

test "a record is made, merged, replaced and deleted" {
  with_server(() => {
    tax = set_up_register()
    expect patch_person(tax, "1", `{"age":3}`).status() == 404
    expect put_person(tax, "1", `{"name":"Jüri","age":40}`).status() == 201
    expect patch_person(tax, "1", `{"name":null,"code":"7"}`).json_at("fields")
      == `{"age":40,"code":"7"}`
    expect put_person(tax, "1", `{"name":"Mari"}`).status() == 200

    kill()
    start([])
    expect tax.get("/types/person/records/1").json_at("fields") == `{"name":"Mari"}`
    expect tax.get("/types/person/records").text_at("items.0.id") == "1"
    expect tax.delete("/types/person/records/1").status() == 204
    expect tax.delete("/types/person/records/1").status() == 404
    expect tax.get("/types/person/records/1").status() == 404
  })
}

test "a field that the type doesn't have, or of the wrong kind or size, is refused" {
  with_server(() => {
    tax = set_up_register()
    too_long = json.object().put("name", "a".repeat(1_001)).finish()
    for sent in [
      `{"height":3}`,
      `{"age":"3"}`,
      `{"age":3.5}`,
      `{"name":true}`,
      `{"name":[]}`,
      too_long[..],
    ] {
      expect put_person(tax, "1", sent).status() == 400
    }

    expect put_person(tax, "1", `{"height":null}`).text_at("field") == "fields.height"
    expect tax.get("/types/person/records").int_at("items.size") == 0
  })
}

test "only the clients that a steward names write records, and auditors don't read them" {
  with_server(() => {
    tax = set_up_register()
    retrying = tax.with_header("idempotency-key", "k")
    expect put_person(retrying, "1", `{"age":3}`).status() == 201
    _ = steward().put("/clients/tax/types", `{"types":[]}`)

    expect put_person(retrying, "1", `{"age":3}`).status() == 403
    for caller in [tax, steward(), auditor()] {
      expect put_person(caller, "1", `{"age":3}`).status() == 403
      expect caller.delete("/types/person/records/1").status() == 403
    }

    for path in ["/types/person/records", "/types/person/records/1"] {
      expect tax.get(path).status() == 403 and auditor().get(path).status() == 403
      expect steward().get(path).status() == 200
    }
  })
}

test "a write whose condition fails gets 412, and saves and counts nothing" {
  with_server(() => {
    (tax, police) = (set_up_valid_code(`{"writes_to_warn":3}`), enroll("police"))
    creating = tax.with_header("if-none-match", "*").with_header("idempotency-key", "k")
    for _ in 0..2 {
      expect put_person(creating, "a", `{"name":"Mari"}`).status() == 201
    }

    if_tagged = police.with_header("if-match", `"x"`)
    if_there = police.with_header("if-match", "*")
    for refused in [
      put_person(police.with_header("if-none-match", "*"), "a", bad_code),
      patch_person(if_tagged, "a", bad_code),
      if_tagged.delete("/types/person/records/a"),
      put_person(if_there, "b", bad_code),
    ] {
      expect refused.status() == 412 and refused.text_at("error") == "precondition_failed"
    }

    expect tax.get("/types/person/records/a").json_at("fields") == `{"name":"Mari"}`
    expect tax.get("/types/person/records/b").status() == 404
    expect standing_of("valid-code", "police").int_at("checked") == 0

    expect patch_person(if_there, "b", `{"name":"Jaan"}`).status() == 404
    expect patch_person(if_there, "a", `{"name":"Jaan"}`).status() == 200
  })
}

test "of twenty callers that create a record only if it's new, just one does" {
  set_time_limit(5m)
  with_server(() => {
    tax = set_up_valid_code(`{"writes_to_warn":3}`)
    creating = tax.with_header("if-none-match", "*")
    statuses = simulate(only: [], () => tasks.map_index(20, at => {
      put_person(creating, "race", json.object().put("name", "caller {at}").finish()).status()
    }))

    expect statuses.count(it => it == 412) == 19
    expect statuses.find(201) is some(winner)
      and tax.get("/types/person/records/race").text_at("fields.name") == "caller {winner}"
  })
}

test "a write's other faults come before its condition, and a 412 doesn't use up its key" {
  with_server(() => {
    tax = set_up_register().with_header("idempotency-key", "k")
    for (caller, status) in [(tax, 400), (anonymous(), 401), (steward(), 403)] {
      expect put_person(caller.with_header("if-match", "*"), "a", `{"age":"3"}`).status() == status
    }

    expect put_person(tax.with_header("if-match", "*"), "a", `{}`).status() == 412
    expect put_person(tax, "a", `{}`).status() == 201

    deleting = tax.with_header("idempotency-key", "d").with_header("if-match", "*")
    for _ in 0..2 {
      expect deleting.delete("/types/person/records/a").status() == 204
    }
  })
}

test "any If-Match but * fails, and any If-None-Match but * is ignored, as dates are" {
  with_server(() => {
    _ = set_up_register()
    key = steward().post("/clients/tax/key", "").text_at("key")
    expect put_with_lines(key, "a", `{}`, "If-Unmodified-Since: Sun, 24 Feb 1918 00:00:00 GMT")
      == 201

    others: List<List<u8>> = [[], [0xff], copy `"x", *`.bytes, `"x", `.repeat(1_000).into_bytes()]
    for other in others {
      expect put_with_lines(key, "a", `{}`, concat(["If-Match: ", other])) == 412
      expect put_with_lines(key, "a", `{}`, concat(["If-None-Match: ", other])) == 200
    }

    expect put_with_lines(key, "a", `{}`, "If-Match: \t* ") == 200
    expect put_with_lines(key, "a", `{}`, "If-None-Match: \t* ") == 412
    expect put_with_lines(key, "a", `{}`, "If-None-Match: *\r\nIf-None-Match: *") == 412
    expect put_with_lines(key, "a", `{}`, "If-None-Match: *\r\nConnection: if-none-match") == 412
  })
}

fn county_is(county: Str) -> Text {
  json.object().put("kind", "one_of").put("field", "county").put("values", [county]).finish()
}

fn mari_of(county: Str) -> Text {
  json.object().put("name", "Mari").put("county", county).finish()
}

// Returns tax, on which "named", "known-county" and "short-county" are enforced.
fn set_up_text_checks() -> TestClient {
  tax = set_up_register()
  policy = `{"writes_to_warn":1,"writes_to_enforce":1}`
  _ = constrain("named", `{"kind":"required","field":"name"}`, policy)
  _ = constrain("known-county", county_is("V\u{f5}ru"), policy)
  _ = constrain("short-county", `{"kind":"length","field":"county","max":4}`, policy)
  for id in ["1", "2"] { _ = put_person(tax, id, mari_of("V\u{f5}ru")) }
  expect auditor().get("/history").int_at("items.size") == 6
  tax
}

fn expect_refused_only_by(constraint: Str, reply: Reply) {
  expect reply.status() == 422 and reply.int_at("refusals.size") == 1
  expect reply.text_at("refusals.0.constraint") == constraint
}

test "a name with a combining tilde is judged in its composed form, and kept as it was sent" {
  with_server(() => {
    tax = set_up_text_checks()
    saved = put_person(tax, "v", mari_of("Vo\u{303}ru"))
    expect saved.status() == 201 and saved.json_at("debts") == "[]"
    expect tax.get("/types/person/records/v").text_at("fields.county") == "Vo\u{303}ru"
    for county in ["Voru", "v\u{f5}ru"] {
      expect_refused_only_by("known-county", put_person(tax, "v", mari_of(county)))
    }

    added = constrain("decomposed", county_is("Vo\u{303}ru"))
    expect added.int_at("debts") == 0 and added.json_at("check") == county_is("Vo\u{303}ru")

    // Sending the other form is a change, and so a checked write.
    kill()
    start([])
    expect put_person(tax, "v", mari_of("V\u{f5}ru")).text_at("fields.county") == "V\u{f5}ru"
    expect standing_of("decomposed", "tax").int_at("checked") == 1 and debts_of("decomposed") == "0"
  })
}

test "a name that can't be seen is refused, as a space is" {
  with_server(() => {
    tax = set_up_text_checks()
    for blank in [`{"name":"\u200b"}`, `{"name":" \u2060 "}`, `{"name":"\ufeff"}`] {
      expect_refused_only_by("named", put_person(tax, "z", blank))
    }

    expect put_person(tax, "z", `{"name":"\ufeffMari"}`).status() == 201
  })
}

test "an id with a control character beyond ASCII gets 400, and saves and counts nothing" {
  with_server(() => {
    tax = set_up_text_checks()
    for id in ["%C2%80", "%C2%85", "a%C2%9Fb"] {
      expect put_person(tax, id, `{"name":"Mari"}`).status() == 400
    }

    expect tax.get("/types/person/records").int_at("items.size") == 2
    expect standing_of("named", "tax").int_at("checked") == 2
    for id in ["%C2%A0", "V%C3%B5ru"] {
      expect put_person(tax, id, `{"name":"Mari"}`).status() == 201
    }

    // The 400 comes before conditions and constraints, and is only for creating a record.
    expect put_person(tax.with_header("if-match", "*"), "%C2%85", `{}`).status() == 400
    expect patch_person(tax, "%C2%85", `{}`).status() == 404
    expect tax.delete("/types/person/records/%C2%85").status() == 404
  })
}

// The last few characters can't be seen, or have the same last byte as U+0085.
test "a new id is refused for every control character, wherever it is, and for no other" {
  set_time_limit(5m)
  codes = List.filled_by(0x21, code => code)
    + List.filled_by(0x81, code => 0x7f + code)
    + [0x105, 0x2005, 0x200b, 0x2028, 0x202e, 0xfeff, 0x1f605]
  (before, after) = each(("", "z"), ("a", ""), ("\u{f5}", "z"))
  with_server(() => {
    tax = set_up_register()
    for code in codes {
      character = Char.of(u32(code)) else panic("these are all characters")
      is_control = code < 0x20 or 0x7f <= code <= 0x9f
      reply = put_person(tax, "{before}{character}{after}".percent_encode(), `{}`)
      expect reply.status() == if is_control { 400 } else { 201 }
    }
  })
}
