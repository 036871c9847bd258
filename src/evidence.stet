// A standing keeps only a run and a few refusals. This proves that it decides as if it had kept
// every write, and that a move's reason has the true numbers. Nothing here runs.
//
// Throughout, `seen` has each checked write in the client's stage, oldest first.
part of probation

// A write has its record, unless an earlier version didn't save that.
type Seen = clean(Text?) | failed(Text?) | repeat

spec fn clean_record_at_end(seen: [Seen]) -> Text? {
  if seen.last() is some(:clean(record)) { record } else { none }
}

// This leaves out each write that follows one of the same record.
spec fn clean_writes_at_end(seen: [Seen]) -> Int {
  some(:clean(record)) = seen.last() else return 0
  earlier = seen[..seen.size - 1]
  is_same = record is not none and record == clean_record_at_end(earlier)
  clean_writes_at_end(earlier) + if is_same { 0 } else { 1 }
}

// Here and below, a repeat isn't one of the last `writes`.
spec fn failures_in_last(seen: [Seen], writes: Int) -> Int {
  last = seen.last() else return 0
  if writes <= 0 { return 0 }
  if last is :repeat { return failures_in_last(seen[..seen.size - 1], writes) }
  failures_in_last(seen[..seen.size - 1], writes - 1) + if last is :clean(_) { 0 } else { 1 }
}

spec fn failed_in_last(seen: [Seen], record: Str, writes: Int) -> Bool {
  last = seen.last() else return false
  if writes <= 0 { return false }
  if last is :repeat { return failed_in_last(seen[..seen.size - 1], record, writes) }
  (last is :failed(some(id)) and id == record)
    or failed_in_last(seen[..seen.size - 1], record, writes - 1)
}

spec fn Standing.refusals_in_last(self, writes: Int) -> Int {
  @recent_refusals.count(it => it.place > @checked - @repeats - writes)
}

spec fn Standing.refused_in_last(self, record: Str, writes: Int) -> Bool {
  any it in @recent_refusals {
    it.record == record and it.place > @checked - @repeats - writes
  }
}

spec fn Standing.sums_up(self, policy: Policy, seen: [Seen]) -> Bool {
  if @clean_run != clean_writes_at_end(seen) { return false }
  if @last_in_run != clean_record_at_end(seen) { return false }
  if policy.run_needed(@stage) is some(needed) {
    return @clean_run < needed and @recent_refusals.is_empty()
  }

  @recent_refusals.size < policy.surge_refusals
    and (every it in @recent_refusals {
      it.record is none or it.place > @checked - @repeats - policy.surge_window
    })
    and (every writes in 0..=policy.surge_window {
      @refusals_in_last(writes) == failures_in_last(seen, writes)
    })
    and every record: Text, writes: Int {
      if 0 <= writes <= policy.surge_window {
        @refused_in_last(record, writes) == failed_in_last(seen, record, writes)
      }
    }
}

// Whether these writes call for just this move, or for none.
spec fn calls_for(policy: Policy, stage: Stage, seen: [Seen], move: Move?) -> Bool {
  needed = if stage == :observe { policy.writes_to_warn } else { policy.writes_to_enforce }
  clean_writes = clean_writes_at_end(seen)
  refusals = failures_in_last(seen, policy.surge_window)
  is_due = if stage == :enforce {
    refusals >= policy.surge_refusals
  } else {
    clean_writes >= needed
  }

  made = move else return not is_due
  is_due and made.from == stage and match (made.from, made.to, made.reason) {
    (:observe, :warn, :clean_run(run)) | (:warn, :enforce, :clean_run(run)) =>
      run.clean_writes == clean_writes and run.needed == needed
    (:enforce, :warn, :surge(surge)) =>
      surge.refusals == refusals and surge.within_writes == policy.surge_window
    else => false
  }
}

pub proof fn a_new_standing_sums_up_no_writes(policy: Policy) {
  claim Standing {}.sums_up(policy, [])
}

pub fn counting_follows_the_writes(
  edit standing: Standing,
  policy: Policy,
  earlier: [Seen],
  outcome: Outcome,
) -> ProofOnly<Bool> {
  claim result

  spec was = standing
  move = standing.count(policy, outcome)
  spec is_repeat = was.stage == :enforce
    and outcome is :failed(again)
    and failed_in_last(earlier, again.record, policy.surge_window)
  spec latest = match outcome {
    :clean(id) => Seen.clean(id)
    :failed(failure) => Seen.failed(failure.record)
  }

  spec seen = earlier + [if is_repeat { Seen.repeat } else { latest }]
  spec took_a_place = was.stage == :enforce and move is none and standing.repeats == was.repeats

  // Each window is the one that was a write shorter, plus this write.
  prove every writes in 1..=policy.surge_window {
    if took_a_place {
      standing.refusals_in_last(writes)
        == was.refusals_in_last(writes - 1) + if outcome is :clean(_) { 0 } else { 1 }
    }
  }

  prove every record: Text, writes: Int {
    if took_a_place and 1 <= writes <= policy.surge_window {
      standing.refused_in_last(record, writes)
        == (was.refused_in_last(record, writes - 1)
          or (latest is :failed(some(id)) and id == record))
    }
  }

  prove if was.sums_up(policy, earlier) { is_repeat == (standing.repeats != was.repeats) }

  prove if was.stage == :enforce and was.refusals_in_last(0) == 0 {
    standing.refusals_in_last(0) == 0
  }

  proof_only(
    if was.sums_up(policy, earlier) {
      calls_for(policy, was.stage, seen, move)
        and standing.sums_up(policy, if move is none { seen } else { [] })
    }
  )
}

pub fn stepping_back_forgets_the_writes(
  edit standing: Standing,
  policy: Policy,
  to: Stage,
  decision: Decision,
) -> ProofOnly<Bool> {
  claim result

  move = standing.step_back(to, decision)
  proof_only(if move is none { standing == old standing } else { standing.sums_up(policy, []) })
}

// This is true of any run whose length is `start`.
spec fn Standing.has_only_gained(self, start: Int, record: Str) -> Bool {
  @clean_run <= start or (@clean_run == start + 1 and @last_in_run == record)
}

// So long as a client only writes this record, its run is at most one longer than it was.
pub fn one_record_adds_at_most_one(
  edit standing: Standing,
  policy: Policy,
  start: Size,
  outcome: Outcome,
) -> ProofOnly<Bool> {
  claim result

  spec record = match outcome {
    :clean(id) => id
    :failed(failure) => failure.record
  }

  _ = standing.count(policy, outcome)
  proof_only(
    if (old standing).has_only_gained(start, record) { standing.has_only_gained(start, record) }
  )
}

// This is true of the empty window that each stage starts with.
spec fn Standing.has_only_refused(self, records: [Text?]) -> Bool {
  @recent_refusals.all_distinct(it => it.record)
    and every it in @recent_refusals { records.has(it.record) }
}

// So long as a client only fails for these few records, no write takes it out of enforcement.
pub fn few_records_make_no_surge(
  edit standing: Standing,
  policy: Policy,
  records: [Text?],
  outcome: Outcome,
) -> ProofOnly<Bool> {
  claim result

  spec was = standing
  spec are_few = was.stage == :enforce
    and was.has_only_refused(records)
    and records.size < policy.surge_refusals
    and if outcome is :failed(failure) { records.has(some(failure.record)) }

  // A refusal that isn't a repeat is of yet another of the records.
  if outcome is :failed(failed) {
    spec refusal = Refusal { place: 0, record: failed.record }
    prove if are_few and not was.holds_refusal_of(failed.record) {
      was.recent_refusals.size < records.size
    } by {
      pigeonhole(was.recent_refusals + [refusal], it => it.record, records)
    }
  }

  _ = standing.count(policy, outcome)
  proof_only(
    if are_few {
      standing.stage == :enforce and standing.has_only_refused(records)
    }
  )
}
