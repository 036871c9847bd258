// The rules on how writes are counted, and on the moves back that follow. Each is stated twice: as
// a spec function that's proved of every route, and as a guard that a test can break on purpose.
part of state

spec fn State.has_tallied(self, before: State, user: Str) -> Bool {
  every key: StandingKey {
    (was, now) = (before.standings.row(key), @standings.row(key))
    now == was
      or (before.live(key.0, key.1) is some(constraint)
        and now is some(standing)
        and is_tallied(constraint.policy, was else Standing {}, standing, key.2 == user))
  }
}

// The record with this key, if it has been created or changed since `before`.
spec fn State.saved_since(self, before: State, key: (Text, Text)) -> Record? {
  if identical(@records.row(key), before.records.row(key)) { none } else { @records.row(key) }
}

// A change counts one write, so it may save only one record. A second would share the first's
// count.
spec fn State.has_counted_every_save(self, before: State, client: Str) -> Bool {
  every key: (Text, Text), other: (Text, Text) {
    if @saved_since(before, key) is some(saved) {
      (every name: Text {
        if before.live(key.0, name) is some(constraint) {
          (was, now) = (before.standing(key.0, name, client), @standing(key.0, name, client))
          has_counted_save(constraint.check, was, now, key.1, before.records.row(key), saved)
        }
      }) and (other == key or @saved_since(before, other) is none)
    }
  }
}

// With the rule above, this means that a clean write tested its constraint and passed.
spec fn State.has_saved_every_clean_write(self, before: State) -> Bool {
  every key: StandingKey {
    clean_writes(@standings.row(key)) == clean_writes(before.standings.row(key))
      or any saved: (Text, Text) { saved.0 == key.0 and @saved_since(before, saved) is not none }
  }
}

spec fn State.has_eased_fairly(self, before: State, user: Str, is_steward: Bool) -> Bool {
  every key: StandingKey {
    (was, now) = (before.standings.row(key), @standings.row(key))
    now == was
      or (before.live(key.0, key.1) is some(constraint)
        and now is some(standing)
        and is_fair_move_back(
          constraint.policy,
          was else Standing {},
          standing,
          key.2 == user,
          is_steward,
        ))
  }
}

fn State.guard_counting(self, before: State, is_steward: Bool, edit tx: Tx) {
  tallied = @standings.all_changes(before.standings, (key, was, now) => {
    before.policy_for(key) is some(policy)
      and now is some(standing)
      and is_tallied(policy, was else Standing {}, standing, key.2 == tx.user_id)
  })

  tx.guard_rule("a standing's counters take one write at a time", tallied)

  counted = @records.all_changes(before.records, (key, was, now) => {
    saved = now else return true
    is_alone = @records.all_changes(before.records, (other, _, row) => other == key or row is none)
    is_alone and before.in_force(key.0).all((name, constraint) => {
      earlier = before.standing(key.0, name, tx.user_id)
      later = @standing(key.0, name, tx.user_id)
      has_counted_save(constraint.check, earlier, later, key.1, was, saved)
    })
  })

  tx.guard_rule("every saved write is counted for what it shows", counted)

  backed = @standings.all_changes(before.standings, (key, was, now) => {
    clean_writes(now) == clean_writes(was)
      or not @records.all_changes(
        before.records,
        (saved, _, row) => saved.0 != key.0 or row is none,
      )
  })

  tx.guard_rule("only a saved write counts as clean", backed)

  eased_fairly = @standings.all_changes(before.standings, (key, was, now) => {
    before.policy_for(key) is some(policy)
      and now is some(standing)
      and is_fair_move_back(policy, was else Standing {}, standing, key.2 == tx.user_id, is_steward)
  })

  tx.guard_rule("only a surge or a steward moves a client back", eased_fairly)
}
