// A client's counters and its window follow its writes, one at a time.
part of state

// Each rule is stated twice: here as a guard that a test can break on purpose, and below as a spec
// function that's proved of every route.
fn State.guard_counting(self, before: State, edit tx: Tx) {
  tallied = @standings.all_changes(before.standings, (key, was, now) => {
    before.policy_for(key) is some(policy)
      and now is some(standing)
      and is_tallied(policy, was else Standing {}, standing, is_standing_of(tx.user_id, key))
  })

  tx.guard_rule("a standing's counters take one write at a time", tallied)

  counted = @records.all_changes(before.records, (key, was, now) => {
    (record_type, id) = key
    saved = now else return true
    is_alone = @records.all_changes(before.records, (other, _, row) => other == key or row is none)
    is_alone and before.in_force(record_type).all((name, constraint) => {
      earlier = before.standing(record_type, name, tx.user_id)
      later = @standing(record_type, name, tx.user_id)
      counters_match_record(constraint.check, earlier, later, id, was, saved)
    })
  })

  tx.guard_rule("every saved write is counted for what it shows", counted)

  backed = @standings.all_changes(before.standings, ((record_type, _, _), was, now) => {
    clean_writes(now) == clean_writes(was)
      or not @records.all_changes(
        before.records,
        ((saved_type, _), _, row) => saved_type != record_type or row is none,
      )
  })

  tx.guard_rule("only a saved write counts as clean", backed)
}

spec fn State.has_tallied(self, before: State, user: Str) -> Bool {
  every key: StandingKey {
    (record_type, name, _) = key
    (was, now) = (before.standings.row(key), @standings.row(key))
    now == was
      or (before.live(record_type, name) is some(constraint)
        and now is some(standing)
        and is_tallied(
          constraint.policy,
          was else Standing {},
          standing,
          is_standing_of(user, key),
        ))
  }
}

// The counters take one of the client's own writes at a time. A failure under enforcement is a
// refusal, which is kept until it leaves the window or the stage changes. A repeat leaves the
// window as it was.
fn is_tallied(policy: Policy, was: Standing, now: Standing, is_own_write: Bool) -> Bool {
  (writes, failures) = (now.checked - was.checked, now.failures - was.failures)
  refusals = if was.stage == :enforce { failures } else { 0 }
  0 <= failures <= writes <= (if is_own_write { 1 } else { 0 })
    and now.refusals - was.refusals == refusals
    and now.repeats - was.repeats == (if is_repeat(was, now) { 1 } else { 0 })
    and if now.stage != was.stage {
      now.recent_refusals.is_empty()
    } else if refusals == 1 and not is_repeat(was, now) {
      now.last_failure is some(failure)
        and now.recent_refusals
          == refusals_in_window(policy, was)
            + [Refusal { place: now.checked - now.repeats, record: failure.record }]
    } else if writes == 1 and failures == 0 {
      now.recent_refusals == refusals_in_window(policy, was)
    } else {
      now.recent_refusals == was.recent_refusals
    }
}

// The earlier refusals that are still in the surge window once another write takes a place there.
fn refusals_in_window(policy: Policy, was: Standing) -> List<Refusal> {
  was.recent_refusals.filter(it => it.place > was.checked - was.repeats + 1 - policy.surge_window)
}

// Whether the client has been refused for a record that its window already held.
fn is_repeat(was: Standing, now: Standing) -> Bool {
  now.refusals > was.refusals
    and now.last_failure is some(failure)
    and was.recent_refusals.any(it => it.record == failure.record)
}

// A change counts one write, so it may save only one record. A second would share the first's
// count.
spec fn State.has_no_miscounted_save(self, before: State, client: Str) -> Bool {
  every key: RecordKey, other: RecordKey {
    (record_type, id) = key
    if @saved_since(before, key) is some(saved) {
      (every name: Text {
        if before.live(record_type, name) is some(constraint) {
          (was, now) =
            (before.standing(record_type, name, client), @standing(record_type, name, client))
          counters_match_record(constraint.check, was, now, id, before.records.row(key), saved)
        }
      }) and (other == key or @saved_since(before, other) is none)
    }
  }
}

// The record with this key, if it has been created or changed since `before`.
spec fn State.saved_since(self, before: State, key: RecordKey) -> Record? {
  if identical(@records.row(key), before.records.row(key)) { none } else { @records.row(key) }
}

// Whether a standing has counted a saved record just if that tests its check, and as a failure just
// if it violates it. A clean one becomes the run's last record, and can't complete a run whose last
// record it was already.
fn counters_match_record(
  check: Check,
  was: Standing,
  now: Standing,
  id: Str,
  stored: Record?,
  saved: Record,
) -> Bool {
  is_tested = check.has_input(saved.fields)
    and not (stored is some(earlier) and not check.is_affected(earlier.fields, saved.fields))
  has_failed = is_tested and check.is_violated_by(saved.fields)
  is_in_run = if now.stage == was.stage { now.last_in_run == id } else { was.last_in_run != id }
  (now.checked > was.checked) == is_tested
    and (now.failures > was.failures) == has_failed
    and (not is_tested or has_failed or is_in_run)
}

// With the rule above, this means that a clean write tested its constraint and passed.
spec fn State.has_saved_every_clean_write(self, before: State) -> Bool {
  every key: StandingKey {
    (record_type, _, _) = key
    clean_writes(@standings.row(key)) == clean_writes(before.standings.row(key))
      or any id: Text { @saved_since(before, (record_type, id)) is not none }
  }
}

fn clean_writes(standing: Standing?) -> Int {
  if standing is some(it) { it.checked - it.failures } else { 0 }
}
