// Keeps one debt for each stored violation. Records and constraints are only saved through here.
part of state

// `owed_by` is none if the write that decides it came before authors were kept.
pub data Debt { found_at: Moment, owed_by: Text? = none, assigned: Assignment? = none }

pub data Assignment is Json { by: Text, at: Moment, note: Note }

// A record type, a constraint and a record id.
pub type DebtKey = (Text, Text, Text)

// By record type, constraint and client. Unowned debts are left out, so that older data takes no
// more memory than it did.
pub data DebtIndexes { debtor: store.Index<(Text, Text, Text)> }

pub DebtIndexes is store.Indexes<DebtKey, Debt> {
  fn add_keys(edit self, key: DebtKey, debt: Debt) {
    claim every entry: (Text, Text, Text) {
      @debtor.has(entry)
        == ((old @debtor).has(entry)
          or (entry.0 == key.0 and entry.1 == key.1 and debt.owed_by == entry.2))
    }

    if debt.owed_by is some(client) { @debtor.add((key.0, key.1, client)) }
  }
}

// A register can be too large to go through in one change, which every writer would wait for. So a
// new constraint's debts are found a batch at a time, and this row says where to go on from. A
// retired constraint's debts are cleared in the same way.
pub data Sweep { next_id: Text, due: Moment }

pub data SweepIndexes { due: store.Due }

pub SweepIndexes is store.Indexes<(Text, Text), Sweep> {
  fn add_keys(edit self, _key: (Text, Text), sweep: Sweep) {
    claim @due.index.has(sweep.due)

    @due.add(sweep.due)
  }
}

type Batch = Size where it >= 1
const sweep_batch = 200

// Whether a constraint that's in force is violated by the record that's stored under this id.
// Composing a text takes memory, so a proof can't take it for granted that a check returns.
spec fn State.is_violation(self, record_type: Str, name: Str, id: Str) -> Bool {
  @live(record_type, name) is some(constraint)
    and @records.row((record_type, id)) is some(record)
    and constraint.check.is_violated_by(record.fields) returns _
    and constraint.check.is_violated_by(record.fields)
}

// Whether a constraint in force has its debts from a version whose check judged differently.
fn State.is_outdated(self, key: (Text, Text)) -> Bool {
  @constraints.read(key, it => it.retired is none and it.check.last_changed_in() > @checks_version)
    == true
}

// A record has a debt exactly when it's a violation, unless it has yet to be swept by today's
// check. A retired constraint's debts are never shown, so they don't matter.
spec fn State.has_exact_debts(self) -> Bool {
  every record_type: Text, name: Text, id: Text {
    is_retired =
      @constraints.row((record_type, name)) is some(constraint) and constraint.retired is not none
    is_ahead = @sweeps.row((record_type, name)) is some(sweep) and id >= sweep.next_id
    is_pending = (is_ahead or @is_outdated((record_type, name)))
      and @constraints.row((record_type, name)) is not none
      and @records.row((record_type, id)) is not none
    if @debts.row((record_type, name, id)) is none {
      is_pending or not @is_violation(record_type, name, id)
    } else {
      is_pending or is_retired or @is_violation(record_type, name, id)
    }
  }
}

pub proof fn a_new_state_has_exact_debts() { claim State {}.has_exact_debts() }

// Returns none until the constraint's sweep has reached the last record, and if it's outdated or
// retired.
pub fn State.debt_count(self, record_type: Str, name: Str) -> Int? {
  claim (result is not none)
    == (@live(record_type, name) is not none
      and @sweeps.row((record_type, name)) is none
      and not @is_outdated((record_type, name)))
  claim if result is some(count) { count == @debts.count_in(:under((record_type, name))) }
  claim if result is not none and @has_exact_debts() {
    every id: Text {
      (@debts.row((record_type, name, id)) is not none) == @is_violation(record_type, name, id)
    }
  }

  constraint = try @constraints.get((record_type, name))
  if constraint.retired is not none or @sweeps.has((record_type, name)) { return none }
  if @is_outdated((record_type, name)) { return none }
  @debts.count_under((record_type, name))
}

// How many debts a client owes, once they're counted. The store counts no further than `1 << 50`.
pub spec fn State.counted_for(self, record_type: Str, name: Str, client: Str) -> Int? {
  if @live(record_type, name) is none
      or @sweeps.row((record_type, name)) is not none
      or @is_outdated((record_type, name)) {
    return none
  }

  min(@debts.rows_with(it => it.debtor, (record_type, name, client)).size(), 1 << 50)
}

// Returns none whenever `debt_count` does.
pub fn State.owed_count(self, record_type: Str, name: Str, client: Str) -> Int? {
  claim result == @counted_for(record_type, name, client)

  _ = try @debt_count(record_type, name)
  @debts.count_by(it => it.debtor, (record_type, name, client))
}

// Returns none whenever `debt_count` does.
pub fn State.unowned_count(self, record_type: Str, name: Str) -> Int? {
  total = try @debt_count(record_type, name)
  total - @debts.all_by(it => it.debtor).under((record_type, name)).count()
}

// The first batch is swept at once, so a small register's count is there from the start.
pub fn State.add_constraint(edit self, record_type: Str, name: Str, constraint: Constraint) {
  claim if (old self).has_exact_debts() { @has_exact_debts() }

  @constraints.insert((record_type, name), constraint)
  @sweeps.put((record_type, name), Sweep { next_id: "", due: constraint.added_at })
  prove if (old self).has_exact_debts() { @has_exact_debts() }
  @sweep(record_type, name, constraint.added_at)
}

pub fn State.retire_constraint(edit self, record_type: Str, name: Str, retirement: Retirement) {
  _ = @constraints.update((record_type, name), constraint => { constraint.retired = retirement })
  @sweeps.put((record_type, name), Sweep { next_id: "", due: retirement.at })
}

// Starts a sweep for each outdated constraint. One that was under way has to start again, since the
// records behind it were judged in the old way.
pub fn State.recount_outdated(edit self, now: Moment) {
  claim if (old self).has_exact_debts() { @has_exact_debts() }
  claim every key: (Text, Text) { not @is_outdated(key) }

  keys = @constraints.all().keys()
  for done, key in keys {
    invariant every at in 0..done {
      if @is_outdated(keys[at]) { @sweeps.row(keys[at])?.next_id == "" }
    }

    invariant every other: (Text, Text) {
      @sweeps.row(other) == (old @sweeps).row(other)
        or (@is_outdated(other) and @sweeps.row(other) == Sweep { next_id: "", due: now })
    }

    if @is_outdated(key) { @sweeps.put(key, Sweep { next_id: "", due: now }) }
  }

  @checks_version = checks.version
}

spec fn State.records_from(self, record_type: Str, first_id: Str) -> Int {
  @records.entries().count(((key, _)) => key.0 == record_type and key.1 >= first_id)
}

spec fn State.debts_under(self, record_type: Str, name: Str) -> Int {
  @debts.count_in(:under((record_type, name)))
}

// At most how many more batches a sweep takes, if no records are added.
spec fn State.batches_left(self, record_type: Str, name: Str) -> Int {
  claim result >= 0 and (result == 0) == (@sweeps.row((record_type, name)) is none)

  sweep = @sweeps.row((record_type, name)) else return 0
  1
    + if @live(record_type, name) is none {
      @debts_under(record_type, name)
    } else {
      @records_from(record_type, sweep.next_id)
    }
}

// Takes a sweep one batch further.
pub fn State.sweep(
  edit self,
  record_type: Str,
  name: Str,
  now: Moment,
  batch: Batch = sweep_batch,
) {
  claim if (old self).has_exact_debts() { @has_exact_debts() }
  claim identical(self, State { ..old self, debts: @debts, sweeps: @sweeps })
  claim @has_moved_no_debt(old self)

  // A sweep can't go round for ever.
  claim @batches_left(record_type, name) < (old self).batches_left(record_type, name)
  claim terminates

  sweep = @sweeps.get((record_type, name)) else panic("only a sweep that's under way is continued")
  constraint = @constraints.get((record_type, name)) else panic("a constraint is never removed")
  rest = if constraint.retired is none {
    @find_debts(record_type, name, constraint.check, sweep.next_id, now, batch)
  } else {
    @clear_debts(record_type, name, batch)
  }

  match rest {
    some(next_id) => @sweeps.put((record_type, name), Sweep { next_id, due: sweep.due + 1ms })
    none => @sweeps.remove((record_type, name))
  }
}

// Settles the debts of one batch of records, and returns the id after those, if there is one.
fn State.find_debts(
  edit self,
  record_type: Str,
  name: Str,
  check: Check,
  first_id: Str,
  now: Moment,
  batch: Batch,
) -> Text? {
  proved require @live(record_type, name)?.check == check
  claim identical(self, State { ..old self, debts: @debts })
  claim @has_only_settled(old self) and @has_moved_no_debt(old self)
  claim every id: Text {
    if id >= first_id
        and not (result is some(next_id) and id >= next_id)
        and @records.row((record_type, id)) is not none {
      @is_settled(record_type, name, id)
    }
  }

  claim if result is some(next_id) {
    next_id > first_id
      and @records_from(record_type, next_id) < @records_from(record_type, first_id)
  }

  end = @key_after_batch(record_type, first_id, batch)
  keys = @records.all().under(record_type).from((record_type, first_id)).before(end).keys()
  prove every id: Text {
    if id >= first_id
        and not (end is some(next) and id >= next.1)
        and @records.row((record_type, id)) is not none {
      any key in keys { key.1 == id }
    }
  }

  for done, key in keys {
    invariant identical(self, State { ..old self, debts: @debts }) and @has_only_settled(old self)
    invariant every at in 0..done { @is_settled(record_type, name, keys[at].1) }
    invariant @has_moved_no_debt(old self)

    @settle_debt(record_type, name, check, key.1, now, is_rewritten: false)
  }

  (_, next_id) = try end
  next_id
}

fn State.key_after_batch(self, record_type: Str, first_id: Str, batch: Batch) -> (Text, Text)? {
  claim if result is some(key) {
    key.0 == record_type
      and key.1 > first_id
      and @records_from(record_type, key.1) < @records_from(record_type, first_id)
  }

  ahead = @records.all().under(record_type).from((record_type, first_id)).limit(batch + 1).keys()
  next = try ahead.get(batch)
  prove ahead[0] < next
  prove ahead[0].0 == record_type and next.0 == record_type and first_id <= ahead[0].1 < next.1
  proof passing_a_record_leaves_fewer(self, record_type, first_id, ahead[0].1, next.1)
  next
}

proof fn passing_a_record_leaves_fewer(
  state: State,
  record_type: Str,
  first_id: Str,
  id: Str,
  next_id: Str,
) {
  require first_id <= id < next_id, state.records.row((record_type, id)) is not none
  claim state.records_from(record_type, next_id) < state.records_from(record_type, first_id)
}

spec fn State.is_settled(self, record_type: Str, name: Str, id: Str) -> Bool {
  (@debts.row((record_type, name, id)) is not none) == @is_violation(record_type, name, id)
}

// Each debt is either as it was `before`, or right.
spec fn State.has_only_settled(self, before: State) -> Bool {
  every record_type: Text, name: Text, id: Text {
    key = (record_type, name, id)
    @debts.row(key) == before.debts.row(key) or @is_settled(record_type, name, id)
  }
}

// A debt that's new or rewritten since `before` is its author's, and any other is as it was.
spec fn State.has_right_debtor(
  self,
  before: State,
  key: DebtKey,
  check: Check,
  is_rewritten: Bool,
) -> Bool {
  debt = @debts.row(key) else return true
  is_authors = debt.assigned is none and debt.owed_by == @authors_of(key.0, key.2).last_for(check)
  listed = before.debts.row(key) else return is_authors
  if is_rewritten { is_authors and debt.found_at == listed.found_at } else { debt == listed }
}

spec fn State.has_moved_no_debt(self, before: State) -> Bool {
  every key: DebtKey {
    if @live(key.0, key.1) is some(constraint) {
      @has_right_debtor(before, key, constraint.check, false)
    }
  }
}

// Removes one batch of debts, and returns the record id of the next, if there is one.
fn State.clear_debts(edit self, record_type: Str, name: Str, batch: Batch) -> Text? {
  proved require @live(record_type, name) is none
  claim identical(self, State { ..old self, debts: @debts }) and @has_only_settled(old self)
  claim @has_moved_no_debt(old self)
  claim result is none
    or @debts_under(record_type, name) < (old self).debts_under(record_type, name)

  ahead = @debts.all().under((record_type, name)).limit(batch + 1).keys()
  for done, key in ahead.first_items(batch) {
    invariant if done == 0 {
      identical(@debts, old @debts)
    } else {
      @debts_under(record_type, name) < (old self).debts_under(record_type, name)
    }

    @debts.remove((record_type, name, key.2))
  }

  (_, _, next_id) = try ahead.get(batch)
  next_id
}

pub fn State.assign_debt(edit self, key: DebtKey, to: Str, assignment: Assignment) -> Debt {
  listed = @debts.get(key) else panic("only a listed debt is assigned")
  debt = Debt { ..listed, owed_by: to, assigned: assignment }
  @debts.put(key, debt)
  debt
}

pub fn State.remove_record(edit self, record_type: Str, id: Str, now: Moment) {
  @authorship.remove((record_type, id))
  @save_record(record_type, id, none, now)
}

// Saves a record, or removes it if it's none. Its authors have to be saved first.
fn State.save_record(edit self, record_type: Str, id: Str, record: Record?, now: Moment) {
  claim if (old self).has_exact_debts() { @has_exact_debts() }
  claim identical(self, State { ..old self, records: @records, debts: @debts })
  claim identical(@records.row((record_type, id)), record)
    and @records.differs_only_at(old @records, (record_type, id))

  claim every key: DebtKey {
    if key.0 == record_type and key.2 == id and @live(key.0, key.1) is some(constraint) {
      @has_right_debtor(
        old self,
        key,
        constraint.check,
        record is some(saved)
          and is_deciding_write(constraint.check, (old @records).row((record_type, id)), saved),
      )
    } else {
      @debts.row(key) == (old @debts).row(key)
    }
  }

  was = @records.get((record_type, id))
  match record {
    some(saved) => @records.put((record_type, id), saved)
    none => @records.remove((record_type, id))
  }

  spec unsettled = self
  in_force = @in_force(record_type)
  for name, constraint in in_force {
    invariant every other, _ in in_force { _rest.has(other) or @is_settled(record_type, other, id) }
    invariant every key: DebtKey {
      if key.0 == record_type
          and key.2 == id
          and not _rest.has(key.1)
          and in_force.get(key.1) is some(done) {
        @has_right_debtor(
          unsettled,
          key,
          done.check,
          record is some(saved) and is_deciding_write(done.check, was, saved),
        )
      } else {
        @debts.row(key) == unsettled.debts.row(key)
      }
    }

    is_rewritten = match (was, record) {
      (some(stored), some(saved)) => constraint.check.is_affected(stored.fields, saved.fields)
      else => true
    }

    @settle_debt(record_type, name, constraint.check, id, now, is_rewritten)
  }
}

// Adds or removes one debt, to agree with the stored record. A debt that remains keeps its date,
// and only changes hands if a field that its check reads has just been rewritten.
fn State.settle_debt(
  edit self,
  record_type: Str,
  name: Str,
  check: Check,
  id: Str,
  now: Moment,
  is_rewritten: Bool,
) {
  is_owed = @records.get((record_type, id)) is some(record) and check.is_violated_by(record.fields)
  listed = @debts.get((record_type, name, id))
  if is_owed and (listed is none or is_rewritten) {
    @debts.put((record_type, name, id), Debt {
      found_at: listed?.found_at else now,
      owed_by: @authors_of(record_type, id).last_for(check),
      assigned: none,
    })
  }

  if listed is not none and not is_owed { @debts.remove((record_type, name, id)) }
}
