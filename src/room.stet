// Whether memory has room for the debts that are yet to be counted.
part of state

// What a debt takes beyond its key's texts. The store's guide gives about 30 bytes, and up to 45
// were measured.
const debt_overhead = 64

// This is for the constraint itself, and for what the store holds while it counts.
const margin = 2 << 20

// A change can't read the memory, so that's done beforehand. `in_use` includes all of `seen`.
pub type MemoryReading { seen: Frozen<State>, in_use: Int, limit: Int }

// Returns none if memory has no limit.
pub fn measure_memory() -> MemoryReading? {
  seen = database.state()  // This has to come first, or it could have debts that weren't measured.
  MemoryReading {
    seen,
    in_use: try runtime.read(:memory_long_lived),
    limit: try runtime.read(:memory_limit),
  }
}

// Whether memory stays under half full, however the counts in `state` turn out. From there on the
// store keeps no long reply for a retry, which is the first thing that a client could notice.
pub fn MemoryReading.has_room_for(self, state: State) -> Bool {
  @in_use + @unmeasured_debt_bytes(state) + margin < @limit / 2
}

// A count that has ended since the reading is included, as its debts may not have been measured.
fn MemoryReading.unmeasured_debt_bytes(self, state: State) -> Int {
  var bytes = 0
  for row in state.constraints.all() {
    (record_type, name) = row.key()
    if row.value().retired is none and @seen.debt_count(record_type, name) is none {
      largest_debt = record_type.size + name.size + fields.max_id_bytes + debt_overhead
      bytes += state.records.count_under(record_type) * largest_debt
    }
  }

  bytes
}
