// Who owes each debt. `Slot`, `save_aged` and `put_mid_sweep` are in src/state.tests.
import ../checks { Bounds, OneField }
import ../fields { FieldText }
import ../samples { adult, aged, now }

type Agency = police | tax
type DebtStep = write(Agency, Slot, Slot) | assign(Agency, Slot) | remove(Slot) | sweep

fn coded(code: FieldText) -> Fields { Map.of_pairs([("code", :text(code))]) }

fn State.debtors(self, name: Str) -> Text {
  @debts.all().under(("person", name)).values().map(debt => debt.owed_by else "nobody").join(" ")
}

// `save_record` by itself leaves no authors, as an earlier version did.
test "a debt is unowned for as long as its deciding write is older than authors are" {
  var state = State { checks_version: checks.version }
  valid_code = Constraint { ..adult(), check: :personal_code(OneField { field: "code" }) }
  state.add_constraint("person", "valid-code", valid_code)
  for id in ["x", "y", "z"] {
    state.save_record("person", id, Record { fields: coded("123") }, now())
  }

  expect state.debt_count("person", "valid-code") == 3
  expect state.unowned_count("person", "valid-code") == 3

  var named = coded("123")
  named["name"] = :text("Mari")
  _ = state.write_record("police", "person", "x", named, now())
  _ = state.write_record("police", "person", "y", coded("456"), now())
  _ = state.assign_debt(("person", "valid-code", "z"), "tax", Assignment {
    by: "kadri",
    at: now(),
    note: "theirs",
  })

  expect state.debtors("valid-code") == "nobody police tax"
  expect state.unowned_count("person", "valid-code") == 1

  long = Constraint { ..adult(), check: :length(Bounds { field: "code", min: 11 }) }
  state.add_constraint("person", "valid", long)
  expect state.debtors("valid") == "nobody police nobody"
  expect state.unowned_count("person", "valid") == 2
}

// The register starts with six unowned debts. A write of the same age moves nothing.
test "each debt is counted once, for its debtor or as unowned, even if it moves during a sweep" (
  steps: List<DebtStep>,
) {
  var state = State {}, expected = Map<Int, (Int, Agency?)>()
  for slot in 0..6 {
    state.save_aged("{slot}", 0)
    expected[slot] = (0, none)
  }

  state.add_constraint("person", "adults", adult())
  state.put_mid_sweep("adult", adult())
  for step in steps + List.filled(4, DebtStep.sweep) + steps.reversed() {
    match step {
      :write(agency, slot, thirds) => {
        age = 3 * thirds
        if state.write_record(agency.name, "person", "{slot}", aged(age), now()).is_accepted()
            and expected.get(slot).map(it => it.0) != age {
          expected[slot] = (age, agency)
        }
      }
      :assign(agency, slot) => {
        key: DebtKey = ("person", "adult", "{slot}")
        if state.sweeps.size() > 0 or not state.debts.has(key) { continue }
        _ = state.assign_debt(key, agency.name, Assignment {
          by: "kadri",
          at: now(),
          note: "yours",
        })

        expected[slot].1 = agency
      }
      :remove(slot) => {
        state.remove_record("person", "{slot}", now())
        expected.swap_remove(slot)
      }
      :sweep => if state.sweeps.size() > 0 { state.sweep("person", "adult", now(), batch: 2) }
    }

    if state.sweeps.size() > 0 { continue }
    debtors = expected.values().filter(it => it.0 < 18).map(it => it.1)
    expect state.unowned_count("person", "adult") == debtors.count(it => it is none)
    for agency in Agency.all {
      expect state.owed_count("person", "adult", agency.name) == debtors.count(it => it == agency)
    }
  }
}
