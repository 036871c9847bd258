// A sweep goes through a register in batches, to find a constraint's debts or to clear them.
part of state

// A register can be too large to go through in one change, which every writer would wait for. So a
// new constraint's debts are found a batch at a time, and this row says where to go on from. A
// retired constraint's debts are cleared in the same way.
pub data Sweep { next_id: Text, due: Moment }

pub data SweepIndexes { due: store.Due }

pub SweepIndexes is store.Indexes<ConstraintKey, Sweep> {
  fn add_keys(edit self, _key: ConstraintKey, sweep: Sweep) {
    claim @due.index.has(sweep.due)

    @due.add(sweep.due)
  }
}

type Batch = Size where it >= 1
const sweep_batch = 200

// Takes a sweep one batch further.
pub fn State.sweep(
  edit self,
  record_type: Str,
  name: Str,
  now: Moment,
  batch: Batch = sweep_batch,
) {
  claim if (old self).has_exact_debts() { @has_exact_debts() }
  claim identical(self, State { ..old self, debts: @debts, sweeps: @sweeps })
  claim @has_moved_no_debt(old self)

  // A sweep can't go round for ever.
  claim @batches_left(record_type, name) < (old self).batches_left(record_type, name)
  claim terminates

  sweep = @sweeps.get((record_type, name)) else panic("only a sweep that's under way is continued")
  constraint = @constraints.get((record_type, name)) else panic("a constraint is never removed")
  rest = if constraint.retired is none {
    @find_debts(record_type, name, constraint.check, sweep.next_id, now, batch)
  } else {
    @clear_debts(record_type, name, batch)
  }

  match rest {
    some(next_id) => @sweeps.put((record_type, name), Sweep { next_id, due: sweep.due + 1ms })
    none => @sweeps.remove((record_type, name))
  }
}

// Settles the debts of one batch of records, and returns the id after those, if there is one.
fn State.find_debts(
  edit self,
  record_type: Str,
  name: Str,
  check: Check,
  first_id: Str,
  now: Moment,
  batch: Batch,
) -> Text? {
  proved require @live(record_type, name)?.check == check
  claim identical(self, State { ..old self, debts: @debts })
  claim @has_only_settled(old self) and @has_moved_no_debt(old self)
  claim every id: Text {
    if id >= first_id
        and not (result is some(next_id) and id >= next_id)
        and @records.row((record_type, id)) is not none {
      @is_settled(record_type, name, id)
    }
  }

  claim if result is some(next_id) {
    next_id > first_id
      and @records_from(record_type, next_id) < @records_from(record_type, first_id)
  }

  end = @key_after_batch(record_type, first_id, batch)
  keys = @records.all().under(record_type).from((record_type, first_id)).before(end).keys()
  prove every id: Text {
    if id >= first_id
        and not (end is some((_, next_id)) and id >= next_id)
        and @records.row((record_type, id)) is not none {
      any (_, listed_id) in keys { listed_id == id }
    }
  }

  for done, (_, id) in keys {
    invariant identical(self, State { ..old self, debts: @debts }) and @has_only_settled(old self)
    invariant every at in 0..done {
      (_, swept_id) = keys[at]
      @is_settled(record_type, name, swept_id)
    }

    invariant @has_moved_no_debt(old self)

    @settle_debt(record_type, name, check, id, now, is_rewritten: false)
  }

  (_, next_id) = try end
  next_id
}

fn State.key_after_batch(self, record_type: Str, first_id: Str, batch: Batch) -> RecordKey? {
  claim if result is some((next_type, next_id)) {
    next_type == record_type
      and next_id > first_id
      and @records_from(record_type, next_id) < @records_from(record_type, first_id)
  }

  ahead = @records.all().under(record_type).from((record_type, first_id)).limit(batch + 1).keys()
  next = try ahead.get(batch)
  prove ahead[0] < next
  spec (passed_type, passed_id) = ahead[0]
  spec (next_type, next_id) = next
  prove passed_type == record_type and next_type == record_type and first_id <= passed_id < next_id
  proof passing_a_record_leaves_fewer(self, record_type, first_id, passed_id, next_id)
  next
}

// Removes one batch of debts, and returns the record id of the next, if there is one.
fn State.clear_debts(edit self, record_type: Str, name: Str, batch: Batch) -> Text? {
  proved require @live(record_type, name) is none
  claim identical(self, State { ..old self, debts: @debts }) and @has_only_settled(old self)
  claim @has_moved_no_debt(old self)
  claim result is none
    or @debts_under(record_type, name) < (old self).debts_under(record_type, name)

  ahead = @debts.all().under((record_type, name)).limit(batch + 1).keys()
  for done, (_, _, id) in ahead.first_items(batch) {
    invariant if done == 0 {
      identical(@debts, old @debts)
    } else {
      @debts_under(record_type, name) < (old self).debts_under(record_type, name)
    }

    @debts.remove((record_type, name, id))
  }

  (_, _, next_id) = try ahead.get(batch)
  next_id
}

// At most how many more batches a sweep takes, if no records are added.
spec fn State.batches_left(self, record_type: Str, name: Str) -> Int {
  claim result >= 0 and (result == 0) == (@sweeps.row((record_type, name)) is none)

  sweep = @sweeps.row((record_type, name)) else return 0
  1
    + if @live(record_type, name) is none {
      @debts_under(record_type, name)
    } else {
      @records_from(record_type, sweep.next_id)
    }
}

spec fn State.records_from(self, record_type: Str, first_id: Str) -> Int {
  @records.entries().count(((key, _)) => {
    (stored_type, id) = key
    stored_type == record_type and id >= first_id
  })
}

spec fn State.debts_under(self, record_type: Str, name: Str) -> Int {
  @debts.count_in(:under((record_type, name)))
}

proof fn passing_a_record_leaves_fewer(
  state: State,
  record_type: Str,
  first_id: Str,
  id: Str,
  next_id: Str,
) {
  require first_id <= id < next_id, state.records.row((record_type, id)) is not none
  claim state.records_from(record_type, next_id) < state.records_from(record_type, first_id)
}

// Each debt is either as it was `before`, or right.
spec fn State.has_only_settled(self, before: State) -> Bool {
  every record_type: Text, name: Text, id: Text {
    key = (record_type, name, id)
    @debts.row(key) == before.debts.row(key) or @is_settled(record_type, name, id)
  }
}

spec fn State.has_moved_no_debt(self, before: State) -> Bool {
  every key: DebtKey {
    (record_type, name, _) = key
    if @live(record_type, name) is some(constraint) {
      @has_right_debtor(before, key, constraint.check, is_rewritten: false)
    }
  }
}
