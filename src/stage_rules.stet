// What the rules on the data ask of a change to a standing. None of this calls the code in
// probation.stet that makes those changes, so that one slip can't be in both.
part of state

// A record type, a constraint and a client.
type StandingKey = (Text, Text, Text)

// Returns none once the constraint is retired, and then no rule lets its standings change.
fn State.policy_for(self, key: StandingKey) -> Policy? {
  try @constraints.read((key.0, key.1), it => if it.retired is none {
    some(it.policy)
  } else {
    none
  })
}

// A run grows by one of the client's own writes at a time, each of another record than the last,
// and starts again in each stage. A stage only tightens by one, with the write that completes a
// run.
fn is_earned_step(policy: Policy, was: Standing, now: Standing, is_own_write: Bool) -> Bool {
  is_clean = is_own_write and now.checked == was.checked + 1 and now.failures == was.failures
  if is_clean and now.stage == was.stage {
    return now.clean_run == was.clean_run + if now.last_in_run == was.last_in_run { 0 } else { 1 }
  }

  run = if is_clean { was.clean_run + 1 } else { 0 }
  now.clean_run == 0 and now.last_in_run is none and match (was.stage, now.stage) {
    (:observe, :warn) => run >= policy.writes_to_warn
    (:warn, :enforce) => run >= policy.writes_to_enforce
    (:observe, :enforce) => false
    else => true
  }
}

// The earlier refusals that are still in the surge window once another write takes a place there.
fn refusals_in_window(policy: Policy, was: Standing) -> List<Refusal> {
  was.recent_refusals.filter(it => it.place > was.checked - was.repeats + 1 - policy.surge_window)
}

// Whether the client has been refused for a record that its window already held.
fn is_repeat(was: Standing, now: Standing) -> Bool {
  now.refusals > was.refusals
    and now.last_failure is some(failure)
    and was.recent_refusals.any(it => it.record == failure.record)
}

// The counters take one of the client's own writes at a time. A failure under enforcement is a
// refusal, which is kept until it leaves the window or the stage changes. A repeat leaves the
// window as it was.
fn is_tallied(policy: Policy, was: Standing, now: Standing, is_own_write: Bool) -> Bool {
  (writes, failures) = (now.checked - was.checked, now.failures - was.failures)
  refusals = if was.stage == :enforce { failures } else { 0 }
  0 <= failures <= writes <= (if is_own_write { 1 } else { 0 })
    and now.refusals - was.refusals == refusals
    and now.repeats - was.repeats == (if is_repeat(was, now) { 1 } else { 0 })
    and if now.stage != was.stage {
      now.recent_refusals.is_empty()
    } else if refusals == 1 and not is_repeat(was, now) {
      now.last_failure is some(failure)
        and now.recent_refusals
          == refusals_in_window(policy, was)
            + [Refusal { place: now.checked - now.repeats, record: failure.record }]
    } else if writes == 1 and failures == 0 {
      now.recent_refusals == refusals_in_window(policy, was)
    } else {
      now.recent_refusals == was.recent_refusals
    }
}

// Whether a standing has counted a saved record just if that tests its check, and as a failure just
// if it violates it. A clean one becomes the run's last record, and can't complete a run whose last
// record it was already.
fn has_counted_save(
  check: Check,
  was: Standing,
  now: Standing,
  id: Str,
  stored: Record?,
  saved: Record,
) -> Bool {
  is_tested = check.has_input(saved.fields)
    and not (stored is some(earlier) and not check.is_affected(earlier.fields, saved.fields))
  has_failed = is_tested and check.is_violated_by(saved.fields)
  is_in_run = if now.stage == was.stage { now.last_in_run == id } else { was.last_in_run != id }
  (now.checked > was.checked) == is_tested
    and (now.failures > was.failures) == has_failed
    and (not is_tested or has_failed or is_in_run)
}

fn clean_writes(standing: Standing?) -> Int {
  if standing is some(it) { it.checked - it.failures } else { 0 }
}

// A steward moves a client back without a write. Otherwise it takes the client's own refused write,
// which has to complete a surge.
fn is_fair_move_back(
  policy: Policy,
  was: Standing,
  now: Standing,
  is_own_write: Bool,
  is_steward: Bool,
) -> Bool {
  if now.stage.strictness >= was.stage.strictness { return true }
  if now.checked == was.checked { return is_steward }

  is_own_write
    and (was.stage, now.stage) is (:enforce, :warn)
    and now.refusals == was.refusals + 1
    and not is_repeat(was, now)
    and refusals_in_window(policy, was).size + 1 >= policy.surge_refusals
}

// Whether this is why a client's stage changed, in a change that `user` made.
fn is_true_reason(reason: Reason, policy: Policy, was: Standing, now: Standing, user: Str) -> Bool {
  is_forward = now.stage.strictness > was.stage.strictness
  needed = if was.stage == :observe { policy.writes_to_warn } else { policy.writes_to_enforce }
  match reason {
    :clean_run(run) => is_forward and run.clean_writes == was.clean_run + 1 and run.needed == needed
    :surge(surge) => not is_forward
      and now.checked != was.checked
      and surge.refusals == refusals_in_window(policy, was).size + 1
      and surge.within_writes == policy.surge_window
    :steward(decision) => not is_forward and now.checked == was.checked and decision.by == user
  }
}

// If a standing's stage has changed since `before`, the history has a new entry that says how, when
// and why.
fn State.explains(
  self,
  before: State,
  key: StandingKey,
  was: Standing,
  now: Standing,
  user: Str,
  at: Moment,
) -> Bool {
  if was.stage == now.stage { return now.moves == was.moves }
  entry: HistoryKey = (key.0, key.1, key.2, now.moves)
  change = @history.get(entry) else return false
  policy = before.policy_for(key) else return false

  not before.history.has(entry)
    and now.moves == was.moves + 1
    and change.move.from == was.stage
    and change.move.to == now.stage
    and change.at == at
    and is_true_reason(change.move.reason, policy, was, now, user)
}

// Whether this entry is the one for a change of stage since `before`.
fn State.has_moved(self, before: State, entry: HistoryKey) -> Bool {
  (record_type, name, client, moves) = entry
  now = @standing(record_type, name, client)
  now.moves == moves and now.stage != before.standing(record_type, name, client).stage
}

// No client is at a stage that its clean writes, over all time, haven't paid for.
spec fn State.has_earned_stages(self) -> Bool {
  every key: StandingKey {
    if @standings.row(key) is some(standing) {
      @constraints.row((key.0, key.1)) is some(constraint) and standing.is_earned(constraint.policy)
    }
  }
}

// Where an auditor would take a client to be after reading this many of its entries.
spec fn State.stage_by_history(self, key: StandingKey, moves: Size) -> Stage {
  @history.row((key.0, key.1, key.2, moves))?.move.to else :observe
}

// A client's entries have no gaps, and lead from observe to the stage that it's at.
spec fn State.has_unbroken_history(self) -> Bool {
  every key: StandingKey, number: Size {
    standing = @standings.row(key) else Standing {}
    standing.stage == @stage_by_history(key, standing.moves)
      and match @history.row((key.0, key.1, key.2, number)) {
        some(change) =>
          1 <= number <= standing.moves and change.move.from == @stage_by_history(key, number - 1)
        none => not (1 <= number <= standing.moves)
      }
  }
}

pub proof fn a_new_state_accounts_for_its_stages() {
  claim State {}.has_earned_stages() and State {}.has_unbroken_history()
}
