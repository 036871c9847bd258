// One agency owes three debts, which come after another's 100,000. Those neither shorten its pages
// nor slow them.
import json
import tasks
import web
import ./built { call }

const others = 100_000
const constraint: Url = "/types/person/constraints/valid-code"

fn put_bad_code(agency: web.Client, id: Str) {
  _ = call(agency, "PUT", "/types/person/records/{id}", `{"fields":{"code":"123"}}`)
}

// The quickest of many tries, since other scripts are running too.
fn time_to_get(caller: web.Client, path: Url) -> Duration {
  var quickest = 1h
  for _ in 0..200 {
    began = Clock.monotonic()
    _ = call(caller, "GET", path)
    quickest = min(quickest, Clock.monotonic() - began)
  }

  quickest
}

fn expect_three_at_once(caller: web.Client, path: Url) {
  records = call(caller, "GET", path).at("items").list(f: debt => debt.at("record").text())
  if records.join(" ") != "z1 z2 z3" { panic("the first page is wrong") }
  if time_to_get(caller, path) > time_to_get(built.steward(), "{constraint}/debts?limit=3") * 10 {
    panic("another client's debts slowed the page")
  }
}

fn main() {
  server = built.start()
  (steward, tax) = (built.steward(), built.set_up_register("person", `{"code":"text"}`))
  police = built.enroll("police", "person")
  _ = tasks.map_index(others, max_tasks: 64, id => put_bad_code(police, "r{id}"))
  for id in 1..=3 { put_bad_code(tax, "z{id}") }

  added = call(
    steward,
    "POST",
    "/types/person/constraints",
    json.object()
      .put("name", "valid-code")
      .raw("check", `{"kind":"personal_code","field":"code"}`)
      .raw("policy", `{"writes_to_warn":1}`)
      .finish(),
  )
  if ["debts", "unowned_debts"].any(count => added.at(count).json() != "null") {
    panic("there was a count too soon")
  }

  _ = built.debt_counts("person")
  owed =
    call(steward, "GET", "{constraint}/clients").at("items").list(f: it => it.at("debts").int())
  if owed != [others, 3] { panic("a client's count is wrong") }
  expect_three_at_once(steward, "{constraint}/clients/tax/debts")

  _ = call(tax, "PUT", "/types/person/records/good", `{"fields":{"code":"37605030299"}}`)
  expect_three_at_once(tax, "/types/person/my-constraints/valid-code/debts")
  built.stop(server)
}
