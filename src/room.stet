// Whether memory has room for the debts that are yet to be counted.
part of state

// What a debt's row and its index entry take beyond their texts. The store's guide gives about 60
// bytes, and up to 70 were measured.
const debt_overhead = 128

// This is for the constraint itself, and for what the store holds while it counts.
const margin = 2 << 20

// A change can't read the memory, so that's done beforehand. `in_use` includes all of `seen`.
// `id_bytes` is the total size of the ids that `record_type` has there.
pub type MemoryReading {
  seen: Frozen<State>,
  record_type: Text,
  id_bytes: Int,
  in_use: Int,
  limit: Int,
}

// Takes a reading for a new constraint on this record type. Returns none if memory has no limit.
pub fn measure_memory(request: Request, record_type: Str) -> MemoryReading? {
  seen = database.state()  // This has to come first, or it could have debts that weren't measured.
  id_bytes = request.compute(() => seen.id_bytes(record_type))
  MemoryReading {
    seen,
    record_type,
    id_bytes,
    in_use: try runtime.read(:memory_long_lived),
    limit: try runtime.read(:memory_limit),
  }
}

fn State.id_bytes(self, record_type: Str) -> Int {
  var bytes = 0
  for row in @records.all().under(record_type) { bytes += row.key().1.size }
  bytes
}

// Whether memory stays under half full, however the counts in `state` turn out. From there on the
// store keeps no long reply for a retry, which is the first thing that a client could notice.
pub fn MemoryReading.has_room_for(self, state: State) -> Bool {
  @in_use + @unmeasured_debt_bytes(state) + margin < @limit / 2
}

// A count that has ended since the reading is included, as its debts may not have been measured.
fn MemoryReading.unmeasured_debt_bytes(self, state: State) -> Int {
  longest_client = state.clients.all().map(row => row.key().size).max() else 0
  var bytes = 0
  for row in state.constraints.all() {
    (record_type, name) = row.key()
    if row.value().retired is none and @seen.debt_count(record_type, name) is none {
      // An index entry repeats its debt's key, after the type, the constraint and the client.
      records = state.records.count_under(record_type)
      all_but_id = 3 * (record_type.size + name.size) + 2 * longest_client + debt_overhead
      bytes += records * all_but_id + 2 * @id_bytes_for(record_type, records)
    }
  }

  bytes
}

// The size of a register's ids, now that it has this many. Any that weren't measured are taken to
// be the longest.
fn MemoryReading.id_bytes_for(self, record_type: Str, records: Int) -> Int {
  if record_type != @record_type { return records * fields.max_id_bytes }
  added = max(records - @seen.records.count_under(record_type), 0)
  @id_bytes + added * fields.max_id_bytes
}
