// Helpers for rules.tests and the tests in state/. They use State's private parts, so they have to
// be in its module, and those files see them without an import.
import ./samples { adult, aged, has_name, now, retirement }

// Generated steps use these few record ids, so that they often meet.
type Slot = Int where 0 <= it <= 7

// The record "old" violates "adult", which is enforced on tax. Police has made one clean write.
fn sample() -> State {
  var state = State {}
  for name in ["tax", "police"] {
    state.clients.put(name, Client { record_types: ["person"], key_hash: none })
  }

  state.save_aged("old", 5)
  state.add_constraint("person", "adult", adult())
  for age in 20..23 {
    state.write_as_tax(age)
    state.remove_record("person", "{age}", now())
  }

  _ = state.write_record("police", "person", "new", aged(30), now())
  state
}

// An earlier version has also counted "named" and "retired", whose check has changed since.
fn sample_with_outdated() -> State {
  var state = sample()
  state.add_constraint("person", "named", has_name())
  state.constraints.put(("person", "retired"), Constraint { ..has_name(), retired: retirement() })
  state
}

// Each age goes to a record of its own.
fn State.write_as_tax(edit self, age: Int) {
  _ = @write_record("tax", "person", "{age}", aged(age), now())
}

// Saves a record without judging or counting the write.
fn State.save_aged(edit self, id: Str, age: Int) {
  @save_record("person", id, Record { fields: aged(age) }, now())
}

// Unlike `add_constraint`, this sweeps no batch, so that a test can choose their size.
fn State.put_mid_sweep(edit self, name: Str, constraint: Constraint, next_id: Str = "") {
  @constraints.put(("person", name), constraint)
  @sweeps.put(("person", name), Sweep { next_id, due: now() })
}
