// How much memory a client's request takes. `sample` is in src/state.tests.
import tasks
import ../samples { adult, aged, now, retirement }

// A new kind of check won't compile until it's listed here.
fn largest_of_its_kind(check: Check) -> Check {
  match check {
    :one_of(on) => {
      values = List.filled_by(300, number => number.zero_pad(1_000))
      choices = json.object().put("kind", "one_of").put("field", on.field).put("values", values)
      json.decode<Check>(choices.finish())
    }
    // These hold only names and numbers.
    :required(_) | :length(_) | :range(_) | :date(_) | :date_order(_) | :personal_code(_) => check
  }
}

fn sample_with_99_more(check: Check, are_retired: Bool) -> State {
  var state = sample()
  for number in 0..99 {
    state.add_constraint("person", "c{number}", Constraint { ..adult(), check })
    if are_retired { state.retire_constraint("person", "c{number}", retirement()) }
  }

  state
}

// Makes a change as tax and checks the rules on it, and fails if that takes over 2 MB.
fn in_little_memory(before: State, make_edit: concurrent fn(edit State)) -> State {
  tasks.isolated(limits: tasks.Limits { memory: 2 << 20 }, () => {
    var after = copy before, tx = saved_state.fake_tx("tax", now())
    make_edit(edit after)
    saved_state.run_rules(before, after, edit tx)
    after
  })
}

// The proofs of silence say nothing of a call that runs out of memory, so this has to.
test "a client's request takes little memory, whatever the constraints hold" (check: Check) {
  var state = sample_with_99_more(largest_of_its_kind(check), are_retired: each(false, true))

  // Unless these fail the check, they take tax through every stage.
  for age in 40..44 {
    state = in_little_memory(state, after => {
      _ = after.applied_to("tax", "person")  // Every read does this.
      _ = after.write_record("tax", "person", "{age}", aged(age), now())
      after.remove_record("person", "{age}", now())
    })
  }
}
