// The rules that every change has to follow, whichever route or job makes it. A change that breaks
// a `guard_rule` or a `keeps_rule` isn't saved. Each `proved require` is proved of every route and
// job. The rules don't call the code that makes the changes, so that one slip can't be in both.
part of state

pub State is saved_state.Stored {
  // A key may be revoked while a request that used it is waiting for its turn.
  fn check_caller(self, user: saved_state.AppUser, _now: Moment) {
    hash = user.key_hash else return
    if @clients.get(user.id)?.key_hash != some(hash) { fail error.new(401, code: "key_revoked") }
  }

  fn rules(before: State, after: State, edit tx: Tx) {
    // A new table won't compile until it's listed here.
    State {
      record_types: _,
      clients: _,
      records: _,
      authorship: _,
      constraints: _,
      debts: _,
      checks_version: _,
      sweeps: _,
      standings: _,
      history: _,
    } = after

    is_steward = tx.role == access.steward_role
    after.guard_access(before, is_steward, edit tx)
    after.guard_constraints(before, edit tx)
    after.guard_moving_forward(before, edit tx)

    // Testing these four would slow each write by a tenth. So they're proved, and only tested in a
    // change that skips its proof, as those in rules.tests do.
    if tx.skips_proof {
      after.guard_counting(before, edit tx)
      after.guard_moving_back(before, is_steward, edit tx)
    } else {
      proved require after.has_tallied(before, tx.user_id)
      proved require after.has_no_miscounted_save(before, tx.user_id)
      proved require after.has_saved_every_clean_write(before)
      proved require after.has_eased_fairly(before, tx.user_id, is_steward)
    }

    after.guard_history(before, edit tx)
    after.guard_sweeps(before, edit tx)

    // These are about every row, so they're only proved. Testing them would read the whole store.
    if not tx.skips_proof {
      proved require if before.has_exact_debts() { after.has_exact_debts() }
      proved require if before.has_earned_stages() { after.has_earned_stages() }
      proved require if before.has_unbroken_history() { after.has_unbroken_history() }
      proved require after.has_true_authors(before, tx.user_id)
      proved require after.has_true_debtors(before, tx.user_id, is_steward)
    }
  }
}

pub proof fn a_new_state_has_exact_debts() { claim State {}.has_exact_debts() }

pub proof fn a_new_state_accounts_for_its_stages() {
  claim State {}.has_earned_stages() and State {}.has_unbroken_history()
}

// Returns none once the constraint is retired, and then no rule lets its standings change.
fn State.policy_for(self, key: StandingKey) -> Policy? {
  (record_type, name, _) = key
  try @constraints.read((record_type, name), it => if it.retired is none {
    some(it.policy)
  } else {
    none
  })
}

fn is_standing_of(client: Str, key: StandingKey) -> Bool {
  (_, _, holder) = key
  holder == client
}
