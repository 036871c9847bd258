// The rules on who owes a debt. One keeps each record's authors true, and the other says how a debt
// gets its debtor and changes hands.
part of state

// This covers every check there could be, since a constraint may be added after the write.
spec fn State.has_true_authors(self, before: State, user: Str) -> Bool {
  opaque

  every key: RecordKey, check: Check { @has_true_author(before, key, check, user) }
}

// A record's author for a check becomes `user` if this change created the record or changed what
// the check reads. Otherwise it stays as it was, even if it's unknown.
fn State.has_true_author(self, before: State, key: RecordKey, check: Check, user: Str) -> Bool {
  (record_type, id) = key
  record = @records.get(key) else return true
  author = @authors_of(record_type, id).last_for(check)
  if is_deciding_write(check, before.records.get(key), record) {
    author == user
  } else {
    author == before.authors_of(record_type, id).last_for(check)
  }
}

pub proof fn an_older_record_has_no_author(state: State, record_type: Str, id: Str, check: Check) {
  require state.authorship.row((record_type, id)) is none
  claim state.authors_of(record_type, id).last_for(check) is none
}

fn is_deciding_write(check: Check, was: Record?, now: Record) -> Bool {
  stored = was else return true
  check.is_affected(stored.fields, now.fields)
}

spec fn State.has_true_debtors(self, before: State, user: Str, is_steward: Bool) -> Bool {
  opaque

  every key: DebtKey { @has_true_debtor(before, key, user, is_steward) }
}

// A deciding write takes the debt, and ends any assignment. Without one, a debt that's found goes
// to the record's author, and one that's listed stays as it is unless a steward assigns it.
fn State.has_true_debtor(self, before: State, key: DebtKey, user: Str, is_steward: Bool) -> Bool {
  (record_type, name, id) = key
  debt = @debts.get(key) else return true
  record = @records.get((record_type, id)) else return true
  constraint = @constraints.get((record_type, name)) else return true
  if constraint.retired is not none { return true }

  was = before.debts.get(key)
  if was is some(listed) and listed.found_at != debt.found_at { return false }
  if is_deciding_write(constraint.check, before.records.get((record_type, id)), record) {
    return debt.assigned is none and debt.owed_by == user
  }

  if was is none {
    author = before.authors_of(record_type, id).last_for(constraint.check)
    return debt.assigned is none and debt.owed_by == author
  }

  was == debt
    or (is_steward
      and debt.assigned?.by == user
      and debt.owed_by is some(client)
      and before.is_granted(client, record_type))
}

// A client's count and list come from these rows, so no debt is in two of them or in the wrong one.
pub proof fn a_debt_counts_for_just_its_debtor(
  state: State,
  record_type: Str,
  name: Str,
  client: Str,
  key: DebtKey,
) {
  require state.debts.rows_with(it => it.debtor, (record_type, name, client)).has(key)
  claim {
    (_, _, id) = key
    key == (record_type, name, id) and state.debts.row(key)?.owed_by == client
  }
}
