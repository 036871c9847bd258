// Finding and clearing debts in batches. `Slot`, `sample`, `save_aged` and `put_mid_sweep` are in
// src/state.tests.
import ../samples { adult, aged, now, retirement }

type SweepStep = save(Slot, Bool) | remove(Slot) | sweep

// The register starts with six violations, and its sweep takes two records at a time.
test "a sweep ends with the exact count, whatever is written meanwhile" (steps: List<SweepStep>) {
  var state = State {}, children = Set.of([0, 1, 2, 3, 4, 5])
  for slot in children { state.save_aged("{slot}", 5) }

  state.save_record("pet", "0", Record { fields: aged(5) }, now())
  state.put_mid_sweep("adult", adult())

  for step in steps + List.filled(4, SweepStep.sweep) {
    match step {
      :save(slot, is_child) => {
        state.save_aged("{slot}", if is_child { 5 } else { 50 })
        if is_child { children.add(slot) } else { children.retain(other => other != slot) }
      }
      :remove(slot) => {
        state.remove_record("person", "{slot}", now())
        children.retain(other => other != slot)
      }
      :sweep => if state.sweeps.size() > 0 { state.sweep("person", "adult", now(), batch: 2) }
    }

    if state.debt_count("person", "adult") is some(count) { expect count == children.size }
  }

  expect state.debt_count("person", "adult") == children.size
}

test "a sweep takes a whole batch at a time" {
  (records, batch) = (each(1..8), each(1..4))
  var state = State {}
  for id in 0..records { state.save_aged("{id}", 5) }
  state.put_mid_sweep("adult", adult())

  for _ in 0..records.ceil_div(batch) {
    expect state.debt_count("person", "adult") is none
    state.sweep("person", "adult", now(), batch)
  }

  expect state.debt_count("person", "adult") == records
}

test "a retired constraint's debts are cleared, and no other's" {
  var state = sample()
  state.save_aged("older", 5)
  state.add_constraint("person", "more", adult())
  state.retire_constraint("person", "adult", retirement())
  for _ in 0..2 { state.sweep("person", "adult", now(), batch: 1) }
  expect state.sweeps.size() == 0 and state.debts.size() == 2
  expect state.debt_count("person", "more") == 2
}
