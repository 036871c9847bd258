// A client only returns to a milder stage after a surge, or because a steward says so.
part of state

// This guard is for tests to break on purpose. The spec function below is proved of every route.
fn State.guard_moving_back(self, before: State, is_steward: Bool, edit tx: Tx) {
  eased_fairly = @standings.all_changes(before.standings, (key, was, now) => {
    before.policy_for(key) is some(policy)
      and now is some(standing)
      and is_fair_move_back(
        policy,
        was else Standing {},
        standing,
        is_standing_of(tx.user_id, key),
        is_steward,
      )
  })

  tx.guard_rule("only a surge or a steward moves a client back", eased_fairly)
}

spec fn State.has_eased_fairly(self, before: State, user: Str, is_steward: Bool) -> Bool {
  every key: StandingKey {
    (record_type, name, _) = key
    (was, now) = (before.standings.row(key), @standings.row(key))
    now == was
      or (before.live(record_type, name) is some(constraint)
        and now is some(standing)
        and is_fair_move_back(
          constraint.policy,
          was else Standing {},
          standing,
          is_standing_of(user, key),
          is_steward,
        ))
  }
}

// A steward moves a client back without a write. Otherwise it takes the client's own refused write,
// which has to complete a surge.
fn is_fair_move_back(
  policy: Policy,
  was: Standing,
  now: Standing,
  is_own_write: Bool,
  is_steward: Bool,
) -> Bool {
  if now.stage.strictness >= was.stage.strictness { return true }
  if now.checked == was.checked { return is_steward }

  is_own_write
    and (was.stage, now.stage) is (:enforce, :warn)
    and now.refusals == was.refusals + 1
    and not is_repeat(was, now)
    and refusals_in_window(policy, was).size + 1 >= policy.surge_refusals
}
