// A client only reaches a stricter stage by a run of its own clean writes.
part of state

fn State.guard_moving_forward(self, before: State, edit tx: Tx) {
  earned = @standings.all_changes(before.standings, (key, was, now) => {
    before.policy_for(key) is some(policy)
      and now is some(standing)
      and is_earned_step(policy, was else Standing {}, standing, is_standing_of(tx.user_id, key))
  })

  kept_earned = tx.keeps_rule("a client advances only after its run of clean writes", earned)
  proved require kept_earned
}

// A run grows by one of the client's own writes at a time, each of another record than the last,
// and starts again in each stage. A stage only tightens by one, with the write that completes a
// run.
fn is_earned_step(policy: Policy, was: Standing, now: Standing, is_own_write: Bool) -> Bool {
  is_clean = is_own_write and now.checked == was.checked + 1 and now.failures == was.failures
  if is_clean and now.stage == was.stage {
    return now.clean_run == was.clean_run + if now.last_in_run == was.last_in_run { 0 } else { 1 }
  }

  run = if is_clean { was.clean_run + 1 } else { 0 }
  now.clean_run == 0 and now.last_in_run is none and match (was.stage, now.stage) {
    (:observe, :warn) => run >= policy.writes_to_warn
    (:warn, :enforce) => run >= policy.writes_to_enforce
    (:observe, :enforce) => false
    else => true
  }
}

// No client is at a stage that its clean writes, over all time, haven't paid for.
spec fn State.has_earned_stages(self) -> Bool {
  every key: StandingKey {
    (record_type, name, _) = key
    if @standings.row(key) is some(standing) {
      @constraints.row((record_type, name)) is some(constraint)
        and standing.is_earned(constraint.policy)
    }
  }
}
