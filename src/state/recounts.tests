// Counting an earlier version's debts again. `Slot`, `sample_with_outdated` and `put_mid_sweep` are
// in src/state.tests.
import ../fields { FieldText }
import ../samples { has_name, now }

type Called = visible | invisible | missing
type RecountStep = save(Slot, Called) | remove(Slot) | sweep

fn named(called: Called) -> Record {
  name: FieldText = if called == :visible { "Mari" } else { "\u{feff}" }
  Record { fields: if called == :missing { Map() } else { Map.of_pairs([("name", :text(name))]) } }
}

// An earlier version left any debts at all, and may have been partway through counting them.
test "a recount ends with the exact debts, and keeps those that remain as they were" (
  older: [(Called, Bool); 8],
  reached: Slot?,
  steps: List<RecountStep>,
) {
  var state = State {}, names = Map<Int, Called>(), kept = Set<Int>()
  state.constraints.put(("person", "named"), has_name())
  if reached is some(slot) { state.put_mid_sweep("named", has_name(), next_id: "{slot}") }

  assigned = Assignment { by: "kadri", at: now(), note: "yours" }
  listed = Debt { found_at: now() - 1h, owed_by: "police", assigned }
  for slot, (called, is_listed) in older {
    state.records.put(("person", "{slot}"), named(called))
    names[slot] = called
    if is_listed { state.debts.put(("person", "named", "{slot}"), listed) }
    if is_listed and called != :visible { kept.add(slot) }
  }

  expect state.debt_count("person", "named") is none
  state.recount_outdated(now())
  for step in steps + List.filled(4, RecountStep.sweep) {
    match step {
      :save(slot, called) => {
        state.save_record("person", "{slot}", named(called), now())
        if names.get(slot) != called { kept.retain(other => other != slot) }
        names[slot] = called
      }
      :remove(slot) => {
        state.remove_record("person", "{slot}", now())
        kept.retain(other => other != slot)
        names.swap_remove(slot)
      }
      :sweep => if state.sweeps.size() > 0 { state.sweep("person", "named", now(), batch: 2) }
    }

    if state.debt_count("person", "named") is some(count) {
      expect count == names.count((_, called) => called != :visible)
    }
  }

  expect state.debt_count("person", "named") is not none
  for slot in kept {
    expect state.debts.get(("person", "named", "{slot}")) == listed
  }
}

test "only a constraint in force whose check has changed is counted again, and only once" {
  var state = sample_with_outdated()
  state.recount_outdated(now())
  expect state.sweeps.all().keys().map(((_, name)) => name) == ["named"]
  state.sweep("person", "named", now())
  state.recount_outdated(now())
  expect state.sweeps.size() == 0
}
