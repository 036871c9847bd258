// Has debts counted again where an earlier version's check judged differently.
part of state

// Whether a constraint in force has its debts from a version whose check judged differently.
fn State.is_outdated(self, key: ConstraintKey) -> Bool {
  @constraints.read(key, it => it.retired is none and it.check.last_changed_in() > @checks_version)
    == true
}

// Starts a sweep for each outdated constraint. One that was under way has to start again, since the
// records behind it were judged in the old way.
pub fn State.recount_outdated(edit self, now: Moment) {
  claim if (old self).has_exact_debts() { @has_exact_debts() }
  claim every key: ConstraintKey { not @is_outdated(key) }

  keys = @constraints.all().keys()
  for done, key in keys {
    invariant every at in 0..done {
      if @is_outdated(keys[at]) { @sweeps.row(keys[at])?.next_id == "" }
    }

    invariant every other: ConstraintKey {
      @sweeps.row(other) == (old @sweeps).row(other)
        or (@is_outdated(other) and @sweeps.row(other) == Sweep { next_id: "", due: now })
    }

    if @is_outdated(key) { @sweeps.put(key, Sweep { next_id: "", due: now }) }
  }

  @checks_version = checks.version
}
