// These break each rule in invariants.stet on purpose. The routes never do, so nothing else would
// notice if one were weakened.
import ./checks { Bounds }
import ./probation { CleanRun }

fn now() -> Moment { Moment.epoch() }

fn aged(age: Int) -> Fields { Map.of_pairs([("age", :integer(age))]) }

fn adult() -> Constraint {
  Constraint {
    check: :range(Bounds { field: "age", min: 18 }),
    policy: Policy { writes_to_warn: 2, writes_to_enforce: 1 },
    added_by: "steward:kadri",
    added_at: now(),
  }
}

// The record "old" violates "adult", which is enforced on tax. Police has made one clean write.
fn sample() -> State {
  var state = State {}
  for name in ["tax", "police"] {
    state.clients.put(name, Client { record_types: ["person"], key_hash: none })
  }

  state.save_record("person", "old", Record { fields: aged(5) }, now())
  state.add_constraint("person", "adult", adult())
  for age in 20..23 {
    _ = state.write_record("tax", "person", "new", aged(age), now())
  }

  _ = state.write_record("police", "person", "new", aged(30), now())
  state
}

// Returns the name of the first rule that this edit of the sample breaks, or "".
fn broken(user_id: Str, make_edit: fn(edit State), role: Int = 0) -> Text {
  before = sample()
  var after = copy before, tx = saved_state.fake_tx(user_id, now(), role: role)
  make_edit(edit after)
  saved_state.run_rules(before, after, edit tx)
  if tx.broken_rule is some(failure) { "{failure.text()}" } else { "" }
}

test "only a steward defines things" {
  expect broken("steward:kadri", state => state.clients.remove("tax"), access.steward_role) == ""
  expect broken("tax", state => state.clients.remove("police")).contains("only a steward")
  expect broken(
    "auditor:mart",
    state => state.add_constraint("person", "more", adult()),
    access.auditor_role,
  ).contains("only a steward")
}

test "only a register's clients write to it" {
  expect broken("police", state => state.remove_record("person", "old", now())) == ""
  expect broken("customs", state => state.remove_record("person", "old", now()))
    .contains("register's clients")
}

test "a constraint can be retired, but never edited" {
  edited = Constraint { ..adult(), policy: Policy {} }
  expect broken(
    "steward:kadri",
    state => state.constraints.put(("person", "adult"), edited),
    access.steward_role,
  ).contains("never edited")
}

test "no new violation gets in under enforcement" {
  id = each("old", "new", "other")
  child = Record { fields: aged(6) }
  expect broken("police", state => state.save_record("person", id, child, now())) == ""
  expect broken("tax", state => state.save_record("person", id, child, now()))
    .contains("no new violation")
}

// Gives police this standing, with an entry in the history if its stage is new.
fn State.force(edit self, standing: Standing) {
  reason = probation.Reason.clean_run(CleanRun { clean_writes: 2, needed: 2 })
  move = if standing.stage == :observe {
    none
  } else {
    some(Move { from: :observe, to: standing.stage, reason })
  }

  @save_standing("person", "adult", "police", standing, move, now())
}

test "a client advances only after its run of clean writes" {
  earned = Standing { stage: :warn, moves: 1, checked: 2 }
  expect broken("police", state => state.force(earned)) == ""
  expect broken("tax", state => state.force(earned)).contains("advances only")
  for unearned in [
    Standing { ..earned, checked: 1 },
    Standing { ..earned, failures: 1 },
    Standing { ..earned, stage: :enforce },
    Standing { ..earned, clean_run: 2 },
    Standing { checked: 2, clean_run: 3 },
  ] {
    expect broken("police", state => state.force(unearned)).contains("advances only")
  }
}

test "every change of stage is in the history, which is never rewritten" {
  earned = Standing { stage: :warn, moves: 1, checked: 2 }
  expect broken("police", state => state.standings.put(("person", "adult", "police"), earned))
    .contains("in the history")
  expect broken("tax", state => state.history.remove(("person", "adult", "tax", 1)))
    .contains("never rewritten")
}

type Slot = Int where 0 <= it <= 7
type SweepStep = save(Slot, Bool) | remove(Slot) | sweep

// The register starts with six violations, and its sweep takes two records at a time.
test "a sweep ends with the exact count, whatever is written meanwhile" (steps: List<SweepStep>) {
  var state = State {}, children = Set.of([0, 1, 2, 3, 4, 5])
  for slot in children {
    state.save_record("person", "{slot}", Record { fields: aged(5) }, now())
  }

  state.save_record("pet", "0", Record { fields: aged(5) }, now())
  state.constraints.put(("person", "adult"), adult())
  state.sweeps.put(("person", "adult"), Sweep { next_id: "", due: now() })

  for step in steps + List.filled(4, SweepStep.sweep) {
    match step {
      :save(slot, is_child) => {
        state.save_record(
          "person",
          "{slot}",
          Record { fields: aged(if is_child { 5 } else { 50 }) },
          now(),
        )
        if is_child { children.add(slot) } else { children.retain(other => other != slot) }
      }
      :remove(slot) => {
        state.remove_record("person", "{slot}", now())
        children.retain(other => other != slot)
      }
      :sweep => if state.sweeps.size() > 0 { state.sweep("person", "adult", now(), batch: 2) }
    }

    if state.debt_count("person", "adult") is some(count) { expect count == children.size }
  }

  expect state.debt_count("person", "adult") == children.size
}

test "a retired constraint's debts are cleared, and no other's" {
  var state = sample()
  state.save_record("person", "older", Record { fields: aged(5) }, now())
  state.add_constraint("person", "more", adult())
  state.retire_constraint("person", "adult", Retirement { by: "kadri", at: now(), note: "wrong" })
  for _ in 0..2 { state.sweep("person", "adult", now(), batch: 1) }
  expect state.sweeps.size() == 0 and state.debts.size() == 2
  expect state.debt_count("person", "more") == 2
}
