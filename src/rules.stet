// The rules that every change has to follow, whichever route or job makes it. A change that breaks
// a `guard_rule` or a `keeps_rule` isn't saved. Each `proved require` is proved of every route and
// job. The rules don't call the code that makes the changes, so that one slip can't be in both.
part of state

pub State is saved_state.Stored {
  // A key may be revoked while a request that used it is waiting for its turn.
  fn check_caller(self, user: saved_state.AppUser, _now: Moment) {
    hash = user.key_hash else return
    if @clients.get(user.id)?.key_hash != some(hash) { fail error.new(401, code: "key_revoked") }
  }

  fn rules(before: State, after: State, edit tx: Tx) {
    // A new table won't compile until it's listed here.
    State {
      record_types,
      clients,
      records,
      authorship: _,
      constraints,
      debts: _,
      checks_version,
      sweeps,
      standings,
      history,
    } = after

    defines_nothing = record_types.all_changes(before.record_types, (_, _, _) => false)
      and clients.all_changes(before.clients, (_, _, _) => false)
      and constraints.all_changes(before.constraints, (_, _, _) => false)
    is_steward = tx.role == access.steward_role
    tx.guard_rule("only a steward defines things", is_steward or defines_nothing)

    only_granted = records.all_changes(before.records, ((record_type, _), _, _) => {
      before.is_granted(tx.user_id, record_type)
    })

    kept_only_granted = tx.keeps_rule("only a register's clients write to it", only_granted)
    proved require kept_only_granted

    only_retired =
      constraints.all_changes(before.constraints, (_, was, now) => is_added_or_retired(was, now))
    kept_only_retired = tx.keeps_rule("a constraint can be retired, but never edited", only_retired)
    proved require kept_only_retired

    no_worse = records.all_changes(before.records, ((record_type, _), was, now) => {
      before.is_no_worse(tx.user_id, record_type, was, now)
    })

    kept_no_worse = tx.keeps_rule("no new violation gets in under enforcement", no_worse)
    proved require kept_no_worse

    earned = standings.all_changes(before.standings, (key, was, now) => {
      before.policy_for(key) is some(policy)
        and now is some(standing)
        and is_earned_step(policy, was else Standing {}, standing, key.2 == tx.user_id)
    })

    kept_earned = tx.keeps_rule("a client advances only after its run of clean writes", earned)
    proved require kept_earned

    // Testing these four would slow each write by a tenth. So they're proved, and only tested in a
    // change that skips its proof, as those in state.tests do.
    if tx.skips_proof {
      after.guard_counting(before, is_steward, edit tx)
    } else {
      proved require after.has_tallied(before, tx.user_id)
      proved require after.has_counted_every_save(before, tx.user_id)
      proved require after.has_saved_every_clean_write(before)
      proved require after.has_eased_fairly(before, tx.user_id, is_steward)
    }

    explained = standings.all_changes(before.standings, (key, was, now) => {
      after.explains(before, key, was else Standing {}, now else Standing {}, tx.user_id, tx.now)
    })

    kept_explained =
      tx.keeps_rule("every change of stage is in the history, with its true reason", explained)
    proved require kept_explained

    happened = history.all_changes(
      before.history,
      (entry, was, _) => was is not none or after.has_moved(before, entry),
    )
    kept_happened = tx.keeps_rule("the history has only moves that happened", happened)
    proved require kept_happened

    is_fixed = history.all_old_rows(before.history, _ => false)
    kept_is_fixed = tx.keeps_rule("the history is never rewritten", is_fixed)
    proved require kept_is_fixed

    onward = sweeps.all_changes(before.sweeps, (key, was, now) => {
      after.is_onward(before, key, was, now else return true, tx.now)
    })

    kept_onward = tx.keeps_rule("a sweep is never set back or put off", onward)
    proved require kept_onward

    is_once = checks_version == before.checks_version or checks_version == checks.version
    kept_is_once = tx.keeps_rule("debts are only counted again once for each version", is_once)
    proved require kept_is_once

    // These are about every row, so they're only proved. Testing them would read the whole store.
    if not tx.skips_proof {
      proved require if before.has_exact_debts() { after.has_exact_debts() }
      proved require if before.has_earned_stages() { after.has_earned_stages() }
      proved require if before.has_unbroken_history() { after.has_unbroken_history() }
      proved require after.has_true_authors(before, tx.user_id)
      proved require after.has_true_debtors(before, tx.user_id, is_steward)
    }
  }
}

pub proof fn a_new_state_has_exact_debts() { claim State {}.has_exact_debts() }

pub proof fn a_new_state_accounts_for_its_stages() {
  claim State {}.has_earned_stages() and State {}.has_unbroken_history()
}

// Returns none once the constraint is retired, and then no rule lets its standings change.
fn State.policy_for(self, key: StandingKey) -> Policy? {
  try @constraints.read((key.0, key.1), it => if it.retired is none {
    some(it.policy)
  } else {
    none
  })
}
