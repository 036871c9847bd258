// Starts the server on test/older_data, which the build at e8335fc saved.
//
// In `person`, tax created `x` with only the name U+FEFF, `y` with a decomposed county, and U+0085
// with no fields, whose debt was assigned to police. "named", "known-county" and "short-county"
// each had 1 debt. In `car`, tax wrote `probe` three times, and "plated" has warned it since the
// first.
import runtime
import server/scenarios { TestClient, becomes_true, start }
import ./scenes {
  auditor, debts_of, holder_of_key, patch_person, put_person, standing_of, steward, with_machine,
}

with scenarios

const first_file: [u8] = embed "../test/older_data/state.0"
const second_file: [u8] = embed "../test/older_data/state.1"

// The scene has to start the server.
fn with_older_data(scene: fn()) {
  with_machine(
    [("data/state.0", first_file), ("data/state.1", second_file)],
    autostart: false,
    scene,
  )
}

fn tax_with_new_key() -> TestClient { holder_of_key("tax", steward().post("/clients/tax/key", "")) }

fn first_count(constraint: Str) -> Text {
  var count = "null"
  expect becomes_true(5m, () => {
    count = debts_of(constraint)
    count != "null"
  })

  count
}

const odd_record = "/types/person/records/%C2%85"
const named_debts = "/types/person/constraints/named/debts"

fn expect_recounted() {
  expect first_count("named") == "2"
  expect first_count("known-county") == "0" and first_count("short-county") == "0"

  debts = auditor().get(named_debts)
  expect debts.text_at("items.0.record") == "x" and debts.text_at("items.0.owed_by") == "tax"
  expect debts.text_at("items.1.owed_by") == "police"
  expect debts.text_at("items.1.found_at") == "2027-01-08T04:55:12.208Z"
  expect debts.json_at("items.1.assigned")
    == `{"by":"steward:kadri","at":"2027-01-08T04:55:12.209Z","note":"Theirs to mend"}`
}

test "older debts follow today's checks, and one that remains is as it was" {
  with_older_data(() => {
    start([])
    expect_recounted()
    expect tax_with_new_key().delete(odd_record).status() == 204 and debts_of("named") == "1"
  })
}

test "whatever fails during the first start, no outdated count is shown" {
  set_time_limit(5m)
  with_older_data(() => {
    reply = simulate(() => {
      start([])
      auditor().get("/types/person/constraints/named")
    })

    if reply.end is :status(200) { expect reply.json_at("debts") is "null" | "2" }
    expect_recounted()
  })
}

test "older data opens with no memory to spare, and is counted once there is some" {
  with_older_data(() => {
    runtime.simulate_memory_shortage(true)
    start([])
    expect steward().get(odd_record).status() == 200
    expect debts_of("named") == "null" and auditor().get(named_debts).status() == 409

    runtime.simulate_memory_shortage(false)
    expect_recounted()
  })
}

test "older stages, counters and history are as they were, and a run has no last write" {
  with_older_data(() => {
    start([])
    expect standing_of("named", "tax").int_at("failures") == 1
    expect standing_of("known-county", "tax").text_at("last_failure.record") == "y"
    expect auditor().get("/history").int_at("items.size") == 1

    (tax, path) = (tax_with_new_key(), "/types/car/constraints/plated/clients/tax")
    expect auditor().get(path).text_at("stage") == "warn"
    expect auditor().get(path).int_at("clean_run") == 2
    for sent in [`{"fields":{"plate":"a"}}`, `{"fields":{"plate":"b"}}`] {
      expect tax.put("/types/car/records/probe", sent).status() == 200
      expect auditor().get(path).int_at("clean_run") == 3
    }
  })
}

test "an older record with a control character in its id works until it's deleted" {
  with_older_data(() => {
    start([])
    tax = tax_with_new_key()
    _ = first_count("named")
    assigned = steward().post("{named_debts}/%C2%85/assign", `{"to":"tax","note":"Yours again"}`)
    expect assigned.status() == 200
    expect put_person(tax, "%C2%85", `{"name":"Mari"}`).status() == 200
    expect patch_person(tax, "%C2%85", `{"name":"Jaan"}`).status() == 200
    expect tax.get(odd_record).text_at("fields.name") == "Jaan"
    expect tax.delete(odd_record).status() == 204
    expect put_person(tax, "%C2%85", `{"name":"Mari"}`).status() == 400
  })
}
