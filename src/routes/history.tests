import server/scenarios { Reply, TestClient, kill, move_clock, start }
import ../scenes {
  adult, auditor, bad_code, columns, constrain, enroll, good_code, put_person, set_up_register,
  set_up_valid_code, step_tax_back, steward, valid_code, with_server, write_adults,
}

with scenarios

fn history_at(path: Str) -> List<Text> {
  columns(auditor().get(path), ["client", "from", "to", "reason"])
}

test "each change of stage is listed in order, with its evidence" {
  with_server(() => {
    (tax, police) = (set_up_register(), enroll("police"))
    _ = constrain("adult", adult)
    write_adults(tax, 5)
    write_adults(police, 2)
    for id in ["a", "b"] { _ = put_person(tax, id, `{"age":5}`) }

    kill()
    start([])
    all = history_at("/history")
    expect all == [
      `tax observe warn {"kind":"clean_run","clean_writes":2,"needed":2}`,
      `tax warn enforce {"kind":"clean_run","clean_writes":3,"needed":3}`,
      `police observe warn {"kind":"clean_run","clean_writes":2,"needed":2}`,
      `tax enforce warn {"kind":"surge","refusals":2,"within_writes":4}`,
    ]
    expect history_at("/types/person/constraints/adult/clients/tax/history")
      == [all[0], all[1], all[3]]

    last = auditor().get("/history?from={auditor().get("/history?limit=3").text_at("next")}")
    expect last.int_at("items.0.number") == 4 and last.is_time_near("items.0.at", 0s)
    expect last.text_at("items.0.type") == "person"
      and last.text_at("items.0.constraint") == "adult"
    expect tax.get("/history").status() == 403
    expect auditor().get("/types/person/constraints/adult/clients/nobody/history").status() == 404
  })
}

const own_list = "/types/person/my-constraints/valid-code/history"
const code_policy = `{"writes_to_warn":1,"writes_to_enforce":2,"surge_refusals":2,"surge_window":5}`

fn expect_no_such_constraint(client: TestClient) {
  (reply, unknown) = (client.get(own_list), client.get(own_list.replace("valid-code", "nothing")))
  expect reply.status() == 404 and unknown.status() == 404 and reply.body == unknown.body
}

const move_fields: List<Str> = ["from", "to", "reason"]
const to_warn = `observe warn {"kind":"clean_run","clean_writes":1,"needed":1}`
const to_enforce = `warn enforce {"kind":"clean_run","clean_writes":2,"needed":2}`

test "an agency sees its own changes of stage, from the first until the constraint is retired" {
  with_server(() => {
    (tax, police) = (set_up_valid_code(code_policy), enroll("police"))
    expect_no_such_constraint(tax)
    _ = put_person(tax, "a", good_code)
    first = json.object()
      .put("at", auditor().get("/history").text_at("items.0.at"))
      .put("from", "observe")
      .put("to", "warn")
      .raw("reason", `{"kind":"clean_run","clean_writes":1,"needed":1}`)
    expect tax.get(own_list).json_at("items") == "[{first.finish()}]"

    _ = put_person(police, "p", good_code)
    for id in ["b", "c"] { _ = put_person(tax, id, good_code) }
    expect columns(tax.get(own_list), move_fields) == [to_warn, to_enforce]
    expect columns(police.get(own_list), move_fields) == [to_warn]

    for id in ["d", "e"] { expect put_person(tax, id, bad_code).status() == 422 }
    page = tax.get("{own_list}?limit=2")
    expect columns(page, move_fields) == [to_warn, to_enforce]
    last = tax.get("{own_list}?limit=2&from={page.text_at("next")}")
    expect columns(last, move_fields)
      == [`enforce warn {"kind":"surge","refusals":2,"within_writes":5}`]
    expect last.json_at("next") == "null"
    expect columns(police.get("{own_list}?from={page.text_at("next")}"), move_fields) == [to_warn]

    whole = tax.get(own_list).body
    kill()
    start([])
    expect tax.get(own_list).body == whole

    _ = steward().put("/clients/police/types", `{"types":[]}`)
    for caller in [police, auditor(), steward()] { expect caller.get(own_list).status() == 403 }
    _ = steward().put("/clients/police/types", `{"types":["person"]}`)
    expect columns(police.get(own_list), move_fields) == [to_warn]

    expect steward().post("{valid_code}/retire", `{"note":"a mistake"}`).status() == 200
    expect_no_such_constraint(tax)
    expect history_at("/history").size == 4
  })
}

test "an agency isn't shown a steward's note, or any history while it's back at observe" {
  with_server(() => {
    tax = set_up_valid_code(code_policy)
    for id in ["a", "b", "c"] { _ = put_person(tax, id, good_code) }
    step_tax_back("valid-code", "warn", note: "police complained")
    by_kadri = `{"kind":"steward","by":"steward:kadri"}`
    expect columns(tax.get(own_list), move_fields)
      == [to_warn, to_enforce, "enforce warn {by_kadri}"]
    expect auditor().get("/history").text_at("items.2.reason.note") == "police complained"

    step_tax_back("valid-code", "observe", note: "police complained")
    expect_no_such_constraint(tax)

    _ = put_person(tax, "d", good_code)
    expect columns(tax.get(own_list), move_fields)[3..] == ["warn observe {by_kadri}", to_warn]
    expect not tax.get(own_list).contains("complained")
  })
}

test "a long history is in the order in which it happened, even if the clock goes back" {
  with_server(() => {
    tax = set_up_valid_code(code_policy)
    for id in 0..130 {
      if id > 0 { step_tax_back("valid-code", "observe") }
      if id % 50 == 1 { move_clock(-1h) }
      _ = put_person(tax, "{id}", good_code)
    }

    var times = List<Text>(), audited = List<Text>(), own_cursor = "", cursor = ""
    for _ in 0..2 {
      own = json.parse(tax.get("{own_list}?limit=200&from={own_cursor}").body)
      all = json.parse(auditor().get("/history?limit=200&from={cursor}").body)
      times += own.at("items").list(f: it => "{it.at("at").text()} {it.at("to").text()}")
      audited += all.at("items").list(f: it => "{it.at("at").text()} {it.at("to").text()}")
      own_cursor = own.at("next").opt_text() else ""
      cursor = all.at("next").opt_text() else ""
    }

    expect times.size == 259 and times == audited and not times.is_sorted()
  })
}
