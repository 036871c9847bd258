import server/scenarios { kill, start }
import ../scenes {
  adult, auditor, constrain, enroll, put_person, set_up_register, with_server, write_adults,
}

with scenarios

fn summary(change: json.Node) -> Text {
  "{change.at("client").text()} {change.at("from").text()}>{change.at("to").text()} {change.at("reason").json()}"
}

fn history_at(path: Str) -> List<Text> {
  json.parse(auditor().get(path).body).at("items").list(f: change => summary(change))
}

test "each change of stage is listed in order, with its evidence" {
  with_server(() => {
    (tax, police) = (set_up_register(), enroll("police"))
    _ = constrain("adult", adult)
    write_adults(tax, 5)
    write_adults(police, 2)
    for id in ["a", "b"] { _ = put_person(tax, id, `{"age":5}`) }

    kill()
    start([])
    all = history_at("/history")
    expect all == [
      `tax observe>warn {"kind":"clean_run","clean_writes":2,"needed":2}`,
      `tax warn>enforce {"kind":"clean_run","clean_writes":3,"needed":3}`,
      `police observe>warn {"kind":"clean_run","clean_writes":2,"needed":2}`,
      `tax enforce>warn {"kind":"surge","refusals":2,"within_writes":4}`,
    ]
    expect history_at("/types/person/constraints/adult/clients/tax/history")
      == [all[0], all[1], all[3]]

    last = auditor().get("/history?from={auditor().get("/history?limit=3").text_at("next")}")
    expect last.int_at("items.0.number") == 4 and last.is_time_near("items.0.at", 0s)
    expect last.text_at("items.0.type") == "person"
      and last.text_at("items.0.constraint") == "adult"
    expect tax.get("/history").status() == 403
    expect auditor().get("/types/person/constraints/adult/clients/nobody/history").status() == 404
  })
}
