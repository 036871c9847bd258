import ../samples { adult, aged, now, retirement }

// The large register takes two batches to count, and the small one is counted at once.
fn registers_of_adults() -> State {
  var state = State {}
  for (record_type, records) in [("large", 300), ("small", 10)] {
    for id in 0..records {
      state.save_record(record_type, "{id}", Record { fields: aged(30) }, now())
    }
  }

  state
}

fn bytes_allowed_for(seen: State, state: State, record_type: Str) -> Int {
  var id_bytes = Map<Text, Int>()
  id_bytes[record_type] = seen.id_bytes(record_type)
  MemoryReading { seen: Frozen.of(copy seen), id_bytes, in_use: 0, limit: 0 }.unmeasured_debt_bytes(
    state
  )
}

// How many debts a reading of `seen` leaves room for in `state`, if it measured none of their ids.
fn debts_allowed_for(seen: State, state: State) -> Int {
  largest_debt = 3 * ("large".size + "a".size) + 2 * 128 + debt_overhead
  bytes_allowed_for(seen, state, "another") / largest_debt
}

test "a new constraint needs room for every record of its register, even if none violates it" {
  (record_type, records) = each(("large", 300), ("small", 10), ("empty", 0))
  var state = registers_of_adults()
  state.add_constraint(record_type, "a", adult())
  expect debts_allowed_for(registers_of_adults(), state) == records
}

test "so does one that's being counted in any register, until a reading has seen it end" {
  var counting = registers_of_adults()
  counting.add_constraint("large", "a", adult())

  var state = copy counting
  state.add_constraint("small", "b", adult())
  expect debts_allowed_for(counting, state) == 310

  state.sweep("large", "a", now())
  expect debts_allowed_for(counting, state) == 310 and debts_allowed_for(state, state) == 0
}

test "a retired constraint needs none" {
  var counting = registers_of_adults()
  counting.add_constraint("large", "a", adult())

  var state = copy counting
  state.retire_constraint("large", "a", retirement())
  expect debts_allowed_for(counting, state) == 0
}

test "a debt needs room for its id and its debtor's name twice, even if they follow the reading" {
  var state = registers_of_adults()
  state.add_constraint("small", "a", adult())
  all_but_id = 3 * ("small".size + "a".size) + debt_overhead
  ten_debts = 10 * (all_but_id + 2 * 1)
  expect bytes_allowed_for(registers_of_adults(), state, "small") == ten_debts

  state.save_record("small", "x".repeat(128), Record { fields: aged(30) }, now())
  state.clients.put("c".repeat(64), Client { record_types: [], key_hash: none })
  expect bytes_allowed_for(registers_of_adults(), state, "small")
    == ten_debts + (all_but_id + 2 * 128) + 11 * 2 * 64
}

test "an assignment leaves room for every count that's under way, by the ids that were measured" {
  var state = registers_of_adults()
  state.add_constraint("small", "counted", adult())
  for name in ["a", "b"] { state.add_constraint("large", name, adult()) }

  var reading = MemoryReading {
    seen: Frozen.of(copy state),
    id_bytes: Map(),
    in_use: 0,
    limit: 64 << 20,
  }

  expect reading.unmeasured_counts(state).map(((record_type, name)) => "{record_type} {name}")
    == ["large a", "large b"]

  all_but_ids = 2 * 300 * (3 * ("large".size + "a".size) + debt_overhead)
  reading.in_use = (32 << 20) - margin - all_but_ids - 2 * 2 * state.id_bytes("large") - 1
  expect not reading.has_room_for(state)
  reading.id_bytes["large"] = state.id_bytes("large")
  expect reading.has_room_for(state)
  reading.in_use += 1
  expect not reading.has_room_for(state)
}
