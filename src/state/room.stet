// Whether memory has room for a steward's change, and for the debts that are yet to be counted.
part of state

// What a debt's row and its index entry take beyond their texts. The store's guide gives about 60
// bytes, and up to 70 were measured.
const debt_overhead = 128

// This is for the change itself, and for what the store holds while it counts.
const margin = 2 << 20

// A change can't read the memory, so that's done beforehand. `in_use` includes all of `seen`.
// `id_bytes` has the total size of the ids there, for each register that was measured.
pub type MemoryReading { seen: Frozen<State>, id_bytes: Map<Text, Int>, in_use: Int, limit: Int }

// Takes a reading, and measures the ids of these registers. Returns none if memory has no limit.
pub fn measure_memory(request: Request, record_types: [Text]) -> MemoryReading? {
  seen = database.state()  // This has to come first, or it could have debts that weren't measured.
  var id_bytes = Map<Text, Int>()
  for record_type in record_types {
    id_bytes[record_type] = request.compute(() => seen.id_bytes(record_type))
  }

  MemoryReading {
    seen,
    id_bytes,
    in_use: try runtime.read(:memory_long_lived),
    limit: try runtime.read(:memory_limit),
  }
}

// Measuring a register takes far longer than an assignment. So those that are being counted are
// only measured if there would be no room otherwise.
pub fn measure_memory_for_assignment(request: Request) -> MemoryReading? {
  rough = try measure_with_requests(request, [])
  if rough.has_room_for(rough.seen) { return rough }
  registers = Set.of(rough.unmeasured_counts(rough.seen).map(((record_type, _)) => record_type))
  measure_with_requests(request, registers.keys())
}

// Thousands of assignments may overlap, which is more than the margin covers. So this adds the
// memory that requests are holding, which has their notes. A simulation doesn't report that.
fn measure_with_requests(request: Request, record_types: [Text]) -> MemoryReading? {
  reading = try measure_memory(request, record_types)
  MemoryReading { ..reading, in_use: runtime.read(:memory) else reading.in_use }
}

fn State.id_bytes(self, record_type: Str) -> Int {
  var bytes = 0
  for row in @records.all().under(record_type) {
    (_, id) = row.key()
    bytes += id.size
  }

  bytes
}

// Whether memory stays under half full, however the counts in `state` turn out. From there on the
// store keeps no long reply for a retry, which is the first thing that a client could notice.
pub fn MemoryReading.has_room_for(self, state: State) -> Bool {
  @in_use + @unmeasured_debt_bytes(state) + margin < @limit / 2
}

// The constraints in force that had no count at the reading. One whose count has ended since is
// included, as its debts may not have been measured.
fn MemoryReading.unmeasured_counts(self, state: State) -> List<ConstraintKey> {
  var keys = @seen.sweeps.all().keys()

  // A constraint is never removed, so this spares most assignments a walk through them all.
  if state.constraints.size() > @seen.constraints.size() {
    keys += state.constraints.all().keys().filter(key => not @seen.constraints.has(key))
  }

  keys.filter(key => state.constraints.read(key, it => it.retired is none) == true)
}

fn MemoryReading.unmeasured_debt_bytes(self, state: State) -> Int {
  counts = @unmeasured_counts(state)
  if counts.is_empty() { return 0 }

  longest_client = state.clients.all().map(row => row.key().size).max() else 0
  counts.sum(((record_type, name)) => {
    // An index entry repeats its debt's key, after the type, the constraint and the client.
    records = state.records.count_under(record_type)
    all_but_id = 3 * (record_type.size + name.size) + 2 * longest_client + debt_overhead
    records * all_but_id + 2 * @id_bytes_for(record_type, records)
  })
}

// The size of a register's ids, now that it has this many. Any that weren't measured are taken to
// be the longest.
fn MemoryReading.id_bytes_for(self, record_type: Str, records: Int) -> Int {
  measured = @id_bytes.get(record_type) else return records * fields.max_id_bytes
  added = max(records - @seen.records.count_under(record_type), 0)
  measured + added * fields.max_id_bytes
}
