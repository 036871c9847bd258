// There's one debt for each stored violation. This counts, settles and assigns them.
part of state

// `owed_by` is none if the write that decides it came before authors were kept.
pub data Debt { found_at: Moment, owed_by: Text? = none, assigned: Assignment? = none }

pub data Assignment is Json { by: Text, at: Moment, note: Note }

// Unowned debts are left out, so that older data takes no more memory than it did.
pub data DebtIndexes { debtor: store.Index<DebtorKey> }

pub DebtIndexes is store.Indexes<DebtKey, Debt> {
  fn add_keys(edit self, key: DebtKey, debt: Debt) {
    claim every entry: DebtorKey {
      ((record_type, name, _), (_, _, client)) = (key, entry)
      @debtor.has(entry)
        == ((old @debtor).has(entry)
          or (entry == (record_type, name, client) and debt.owed_by == client))
    }

    (record_type, name, _) = key
    if debt.owed_by is some(client) { @debtor.add((record_type, name, client)) }
  }
}

// Returns none until the constraint's sweep has reached the last record, and if it's outdated or
// retired.
pub fn State.debt_count(self, record_type: Str, name: Str) -> Int? {
  claim (result is not none)
    == (@live(record_type, name) is not none
      and @sweeps.row((record_type, name)) is none
      and not @is_outdated((record_type, name)))
  claim if result is some(count) { count == @debts.count_in(:under((record_type, name))) }
  claim if result is not none and @has_exact_debts() {
    every id: Text {
      (@debts.row((record_type, name, id)) is not none) == @is_violation(record_type, name, id)
    }
  }

  constraint = try @constraints.get((record_type, name))
  if constraint.retired is not none or @sweeps.has((record_type, name)) { return none }
  if @is_outdated((record_type, name)) { return none }
  @debts.count_under((record_type, name))
}

// How many debts a client owes, once they're counted. The store counts no further than `1 << 50`.
pub spec fn State.known_owed_count(self, record_type: Str, name: Str, client: Str) -> Int? {
  if @live(record_type, name) is none
      or @sweeps.row((record_type, name)) is not none
      or @is_outdated((record_type, name)) {
    return none
  }

  min(@debts.rows_with(it => it.debtor, (record_type, name, client)).size(), 1 << 50)
}

// Returns none whenever `debt_count` does.
pub fn State.owed_count(self, record_type: Str, name: Str, client: Str) -> Int? {
  claim result == @known_owed_count(record_type, name, client)

  _ = try @debt_count(record_type, name)
  @debts.count_by(it => it.debtor, (record_type, name, client))
}

// Returns none whenever `debt_count` does.
pub fn State.unowned_count(self, record_type: Str, name: Str) -> Int? {
  total = try @debt_count(record_type, name)
  total - @debts.all_by(it => it.debtor).under((record_type, name)).count()
}

spec fn State.is_settled(self, record_type: Str, name: Str, id: Str) -> Bool {
  (@debts.row((record_type, name, id)) is not none) == @is_violation(record_type, name, id)
}

// A debt that's new or rewritten since `before` is its author's, and any other is as it was.
spec fn State.has_right_debtor(
  self,
  before: State,
  key: DebtKey,
  check: Check,
  is_rewritten: Bool,
) -> Bool {
  (record_type, _, id) = key
  debt = @debts.row(key) else return true
  is_authors =
    debt.assigned is none and debt.owed_by == @authors_of(record_type, id).last_for(check)
  listed = before.debts.row(key) else return is_authors
  if is_rewritten { is_authors and debt.found_at == listed.found_at } else { debt == listed }
}

pub fn State.assign_debt(edit self, key: DebtKey, to: Str, assignment: Assignment) -> Debt {
  listed = @debts.get(key) else panic("only a listed debt is assigned")
  debt = Debt { ..listed, owed_by: to, assigned: assignment }
  @debts.put(key, debt)
  debt
}

// Adds or removes one debt, to agree with the stored record. A debt that remains keeps its date,
// and only changes hands if a field that its check reads has just been rewritten.
fn State.settle_debt(
  edit self,
  record_type: Str,
  name: Str,
  check: Check,
  id: Str,
  now: Moment,
  is_rewritten: Bool,
) {
  is_owed = @records.get((record_type, id)) is some(record) and check.is_violated_by(record.fields)
  listed = @debts.get((record_type, name, id))
  if is_owed and (listed is none or is_rewritten) {
    @debts.put((record_type, name, id), Debt {
      found_at: listed?.found_at else now,
      owed_by: @authors_of(record_type, id).last_for(check),
      assigned: none,
    })
  }

  if listed is not none and not is_owed { @debts.remove((record_type, name, id)) }
}
