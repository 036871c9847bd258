// A register's constraints, which are only added and retired through here.
part of state

// A check and its policy are never edited, since the evidence about a constraint would then be
// about something else.
pub data Constraint {
  check: Check,
  policy: Policy,
  added_by: Text,
  added_at: Moment,
  retired: Retirement? = none,
}

pub data Retirement is Json { by: Text, at: Moment, note: Note }

// The constraint with this name, unless it's retired.
pub spec fn State.live(self, record_type: Str, name: Str) -> Constraint? {
  constraint = try @constraints.row((record_type, name))
  if constraint.retired is none { constraint } else { none }
}

// The constraints that a record of this type is checked against, in the order of their names.
pub fn State.in_force(self, record_type: Str) -> Map<Text, Constraint> {
  claim every name: Text { result.get(name) == @live(record_type, name) }
  claim result.keys().strictly_sorted((a, b) => a < b)

  var found = Map<Text, Constraint>()
  keys = @constraints.keys_in(:under(record_type))
  for done, key in keys {
    invariant every name: Text {
      not found.has(name) or found.get(name) == @live(record_type, name)
    }

    invariant every at in 0..done {
      (_, name) = keys[at]
      found.get(name) == @live(record_type, name)
    }

    invariant found.keys().strictly_sorted((a, b) => a < b)
    invariant done == keys.size or every name in found.keys() {
      (_, next_name) = keys[done]
      name < next_name
    }

    if @constraints.get(key) is some(constraint) and constraint.retired is none {
      (_, name) = key
      found[name] = constraint
    }
  }

  found
}

// The first batch is swept at once, so a small register's count is there from the start.
pub fn State.add_constraint(edit self, record_type: Str, name: Str, constraint: Constraint) {
  claim if (old self).has_exact_debts() { @has_exact_debts() }

  @constraints.insert((record_type, name), constraint)
  @sweeps.put((record_type, name), Sweep { next_id: "", due: constraint.added_at })
  prove if (old self).has_exact_debts() { @has_exact_debts() }
  @sweep(record_type, name, constraint.added_at)
}

pub fn State.retire_constraint(edit self, record_type: Str, name: Str, retirement: Retirement) {
  _ = @constraints.update((record_type, name), constraint => { constraint.retired = retirement })
  @sweeps.put((record_type, name), Sweep { next_id: "", due: retirement.at })
}
