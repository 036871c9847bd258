// A standing keeps only a run and a few refusals. This proves that it decides as if it had kept
// every write, and that a move's reason has the true numbers. Nothing here runs.
//
// Throughout, `failed` says whether each checked write in the client's stage failed, oldest first.
part of probation

spec fn clean_writes_at_end(failed: [Bool]) -> Int {
  has_failed = failed.last() else return 0
  if has_failed { 0 } else { clean_writes_at_end(failed[..failed.size - 1]) + 1 }
}

spec fn failures_in_last(failed: [Bool], writes: Int) -> Int {
  has_failed = failed.last() else return 0
  if writes <= 0 { return 0 }
  failures_in_last(failed[..failed.size - 1], writes - 1) + if has_failed { 1 } else { 0 }
}

spec fn Standing.refusals_in_last(self, writes: Int) -> Int {
  @recent_refusals.count(number => number > @checked - writes)
}

spec fn Standing.sums_up(self, policy: Policy, failed: [Bool]) -> Bool {
  @clean_run == clean_writes_at_end(failed)
    and @recent_refusals.size < policy.surge_refusals
    and if @stage == :enforce {
      every writes in 0..=policy.surge_window {
        @refusals_in_last(writes) == failures_in_last(failed, writes)
      }
    } else {
      @recent_refusals.is_empty()
    }
}

// Whether these writes call for just this move, or for none.
spec fn calls_for(policy: Policy, stage: Stage, failed: [Bool], move: Move?) -> Bool {
  needed = if stage == :observe { policy.writes_to_warn } else { policy.writes_to_enforce }
  clean_writes = clean_writes_at_end(failed)
  refusals = failures_in_last(failed, policy.surge_window)
  is_due = if stage == :enforce {
    refusals >= policy.surge_refusals
  } else {
    clean_writes >= needed
  }

  made = move else return not is_due
  is_due and made.from == stage and match (made.from, made.to, made.reason) {
    (:observe, :warn, :clean_run(run)) | (:warn, :enforce, :clean_run(run)) =>
      run.clean_writes == clean_writes and run.needed == needed
    (:enforce, :warn, :surge(surge)) =>
      surge.refusals == refusals and surge.within_writes == policy.surge_window
    else => false
  }
}

pub proof fn a_new_standing_sums_up_no_writes(policy: Policy) {
  claim Standing {}.sums_up(policy, [])
}

pub fn counting_follows_the_writes(
  edit standing: Standing,
  policy: Policy,
  earlier: [Bool],
  outcome: Outcome,
) -> ProofOnly<Bool> {
  claim result

  spec was = standing
  move = standing.count(policy, outcome)
  spec failed = earlier + [outcome is :failed(_)]

  // Each window is the one that was a write shorter, plus this write.
  prove every writes in 1..=policy.surge_window {
    if was.stage == :enforce and move is none {
      standing.refusals_in_last(writes)
        == was.refusals_in_last(writes - 1) + if outcome is :clean { 0 } else { 1 }
    }
  }

  prove if was.stage == :enforce and was.refusals_in_last(0) == 0 {
    standing.refusals_in_last(0) == 0
  }

  proof_only(
    if was.sums_up(policy, earlier) {
      calls_for(policy, was.stage, failed, move)
        and standing.sums_up(policy, if move is none { failed } else { [] })
    }
  )
}

pub fn stepping_back_forgets_the_writes(
  edit standing: Standing,
  policy: Policy,
  to: Stage,
  decision: Decision,
) -> ProofOnly<Bool> {
  claim result

  move = standing.step_back(to, decision)
  proof_only(if move is none { standing == old standing } else { standing.sums_up(policy, []) })
}
