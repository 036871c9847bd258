import tasks
import server/scenarios { becomes_true, kill, start, wait }
import ../scenes {
  adult, auditor, constrain, debts_of, patch_person, put_person, set_up_register, with_server,
}

with scenarios

test "old violations are listed as debts, which follow each edit and deletion" {
  with_server(() => {
    tax = set_up_register()
    for id in ["a", "b", "c"] { _ = put_person(tax, id, `{"age":5}`) }
    _ = put_person(tax, "d", `{"age":50}`)
    expect constrain("adult", adult).int_at("debts") == 3
    first = auditor().get("/types/person/constraints/adult/debts").json_at("items.0")

    wait(1h)
    _ = patch_person(tax, "a", `{"age":6}`)
    _ = patch_person(tax, "b", `{"age":18}`)
    _ = tax.delete("/types/person/records/c")
    _ = patch_person(tax, "d", `{"age":1}`)

    listed = auditor().get("/types/person/constraints/adult/debts")
    expect listed.json_at("items.0") == first and listed.text_at("items.1.record") == "d"
    expect listed.int_at("items.size") == 2 and debts_of("adult") == "2"
    expect tax.get("/types/person/constraints/adult/debts").status() == 403
    expect auditor().get("/types/person/constraints/other/debts").status() == 404
  })
}

test "a large register has no count until it's exact, whatever fails or is written meanwhile" {
  set_time_limit(5m)
  with_server(() => {
    tax = set_up_register()
    for number in 0..210 { _ = put_person(tax, number.zero_pad(3), `{"age":5}`) }

    // One record is mended on each side of the first batch's end.
    replies = simulate(() => tasks.map_index(3, at => match at {
      0 => constrain("adult", adult)
      1 => patch_person(tax, "000", `{"age":20}`)
      else => patch_person(tax, "209", `{"age":20}`)
    }))

    if replies[0].end is :status(201) { expect replies[0].json_at("debts") == "null" }
    _ = constrain("adult", adult)
    expect becomes_true(5m, () => debts_of("adult") != "null")
    mended =
      ["000", "209"].count(id => tax.get("/types/person/records/{id}").int_at("fields.age") == 20)
    expect debts_of("adult") == "{210 - mended}"
  })
}

test "sweeps of several batches all finish, even if the server is killed as they start" {
  set_time_limit(5m)
  is_killed = each(false, true)
  with_server(() => {
    tax = set_up_register()
    for number in 0..601 { _ = put_person(tax, number.zero_pad(3), `{"age":5}`) }
    for name in ["adult", "grown"] { expect constrain(name, adult).json_at("debts") == "null" }
    if is_killed {
      kill()
      start([])
    }

    expect becomes_true(5s, () => debts_of("adult") == "601" and debts_of("grown") == "601")
  })
}
