// The history has every change of stage with its true reason, and nothing else.
part of state

fn State.guard_history(self, before: State, edit tx: Tx) {
  explained = @standings.all_changes(before.standings, (key, was, now) => {
    @explains(before, key, was else Standing {}, now else Standing {}, tx.user_id, tx.now)
  })

  kept_explained =
    tx.keeps_rule("every change of stage is in the history, with its true reason", explained)
  proved require kept_explained

  happened = @history.all_changes(
    before.history,
    (entry, was, _) => was is not none or @has_moved(before, entry),
  )
  kept_happened = tx.keeps_rule("the history has only moves that happened", happened)
  proved require kept_happened

  is_fixed = @history.all_old_rows(before.history, _ => false)
  kept_is_fixed = tx.keeps_rule("the history is never rewritten", is_fixed)
  proved require kept_is_fixed
}

// If a standing's stage has changed since `before`, the history has a new entry that says how, when
// and why.
fn State.explains(
  self,
  before: State,
  key: StandingKey,
  was: Standing,
  now: Standing,
  user: Str,
  at: Moment,
) -> Bool {
  if was.stage == now.stage { return now.moves == was.moves }
  (record_type, name, client) = key
  entry: HistoryKey = (record_type, name, client, now.moves)
  change = @history.get(entry) else return false
  policy = before.policy_for(key) else return false

  not before.history.has(entry)
    and now.moves == was.moves + 1
    and change.move.from == was.stage
    and change.move.to == now.stage
    and change.at == at
    and is_true_reason(change.move.reason, policy, was, now, user)
}

// Whether this is why a client's stage changed, in a change that `user` made.
fn is_true_reason(reason: Reason, policy: Policy, was: Standing, now: Standing, user: Str) -> Bool {
  is_forward = now.stage.strictness > was.stage.strictness
  needed = if was.stage == :observe { policy.writes_to_warn } else { policy.writes_to_enforce }
  match reason {
    :clean_run(run) => is_forward and run.clean_writes == was.clean_run + 1 and run.needed == needed
    :surge(surge) => not is_forward
      and now.checked != was.checked
      and surge.refusals == refusals_in_window(policy, was).size + 1
      and surge.within_writes == policy.surge_window
    :steward(decision) => not is_forward and now.checked == was.checked and decision.by == user
  }
}

// Whether this entry is the one for a change of stage since `before`.
fn State.has_moved(self, before: State, entry: HistoryKey) -> Bool {
  (record_type, name, client, moves) = entry
  now = @standing(record_type, name, client)
  now.moves == moves and now.stage != before.standing(record_type, name, client).stage
}

// Where an auditor would take a client to be after reading this many of its entries.
spec fn State.stage_by_history(self, key: StandingKey, moves: Size) -> Stage {
  (record_type, name, client) = key
  @history.row((record_type, name, client, moves))?.move.to else :observe
}

// A client's entries have no gaps, and lead from observe to the stage that it's at.
spec fn State.has_unbroken_history(self) -> Bool {
  every key: StandingKey, number: Size {
    (record_type, name, client) = key
    standing = @standings.row(key) else Standing {}
    standing.stage == @stage_by_history(key, standing.moves)
      and match @history.row((record_type, name, client, number)) {
        some(change) =>
          1 <= number <= standing.moves and change.move.from == @stage_by_history(key, number - 1)
        none => not (1 <= number <= standing.moves)
      }
  }
}
