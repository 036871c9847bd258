// A client's write is judged, counted for each constraint, and then saved unless it's refused.
part of state

// Saves the record unless it's refused, and counts the write either way. A move that the write
// causes applies from the next one.
pub fn State.write_record(
  edit self,
  client: Str,
  record_type: Str,
  id: Str,
  proposed: Fields,
  now: Moment,
) -> Verdict {
  // A write is refused exactly when it violates an enforced constraint whose fields it sets.
  claim result.is_accepted() == every name: Text {
    not (old self).blocks(client, record_type, name, id, proposed)
  }

  // The verdict depends on nothing else, which silence.stet relies on.
  claim identical(result, verdict.judge((old self).applied_to(client, record_type), Write {
    id,
    at: now,
    stored: (old @records).row((record_type, id))?.fields,
    proposed,
  }))

  claim if (old self).has_exact_debts() { @has_exact_debts() }
  claim if result.is_accepted() {
    identical(@records.row((record_type, id)), some(Record { fields: proposed }))
      and @records.differs_only_at(old @records, (record_type, id))
  } else {
    identical(@records, old @records)
  }

  // Each constraint in force counts the write for what it shows, even if it's refused.
  claim @has_outcome_for_each_constraint(
    old self,
    client,
    record_type,
    id,
    proposed,
    now,
    result.is_accepted(),
  )
  claim @is_after_write(old self, client, record_type, id, proposed, now)

  // These are what the rules on the data need.
  claim identical(@constraints, old @constraints)
  claim @has_only_fair_steps(old self, client, now)
  claim @has_no_miscounted_save(old self, client)
  claim @has_true_authors(old self, client)
  claim @has_true_debtors(old self, client, is_steward: false)
  claim if (old self).has_earned_stages() { @has_earned_stages() }
  claim if (old self).has_unbroken_history() { @has_unbroken_history() }
  claim if result.is_accepted() {
    (stored, saved) = ((old @records).row((record_type, id)), Record { fields: proposed })
    (old self).is_no_worse(client, record_type, stored, saved)
  }

  claim every key: StandingKey {
    (counted_type, _, _) = key
    if clean_writes(@standings.row(key)) != clean_writes((old @standings).row(key)) {
      counted_type == record_type
        and result.is_accepted()
        and @records.row((record_type, id)) != (old @records).row((record_type, id))
    }
  }

  write = Write { id, at: now, stored: @records.get((record_type, id))?.fields, proposed }
  judged = verdict.judge(@applied_to(client, record_type), write)
  @count_write(client, record_type, write, judged.is_accepted())
  prove if (old self).has_exact_debts() { @has_exact_debts() }
  if judged.is_accepted() {
    @save_write(client, record_type, write)
    prove every name: Text {
      not (old self).blocks(client, record_type, name, id, proposed)
    }

    prove (old self).is_no_worse(
      client,
      record_type,
      (old @records).row((record_type, id)),
      Record { fields: proposed },
    )
    prove @has_outcome_for_each_constraint(
      old self,
      client,
      record_type,
      id,
      proposed,
      now,
      is_accepted: true,
    )
  }

  judged
}

// Whether the client's standing with each constraint has taken this write as failed, as clean or
// not at all, by what it shows.
spec fn State.has_outcome_for_each_constraint(
  self,
  before: State,
  client: Str,
  record_type: Str,
  id: Str,
  proposed: Fields,
  now: Moment,
  is_accepted: Bool,
) -> Bool {
  opaque

  every name: Text {
    if before.live(record_type, name) is some(constraint) {
      (was, standing) =
        (before.standing(record_type, name, client), @standing(record_type, name, client))
      if before.is_unrelated(constraint.check, record_type, id, proposed)
          or not constraint.check.has_input(proposed) {
        standing == was
      } else if constraint.check.is_violated_by(proposed) {
        standing.is_after_outcome(was, constraint.policy, :failed(Failure { record: id, at: now }))
      } else if is_accepted {
        standing.is_after_outcome(was, constraint.policy, :clean(id))
      } else {
        standing == was
      }
    }
  }
}

// Whether the standings are those that this write leaves, in the terms that silence.stet needs.
pub spec fn State.is_after_write(
  self,
  before: State,
  client: Str,
  record_type: Str,
  id: Str,
  proposed: Fields,
  now: Moment,
) -> Bool {
  opaque

  is_accepted = every name: Text { not before.blocks(client, record_type, name, id, proposed) }
  identical(@constraints, before.constraints)
    and @has_outcome_for_each_constraint(
      before, client, record_type, id, proposed, now, is_accepted,
    )
    and @has_only_fair_steps(before, client, now)
}

spec fn State.blocks(
  self,
  client: Str,
  record_type: Str,
  name: Str,
  id: Str,
  proposed: Fields,
) -> Bool {
  constraint = @live(record_type, name) else return false
  @standings.row((record_type, name, client))?.stage == :enforce
    and constraint.check.is_violated_by(proposed)
    and not @is_unrelated(constraint.check, record_type, id, proposed)
}

// Whether a write edits a stored record, and leaves alone the fields that this check reads.
spec fn State.is_unrelated(
  self,
  check: Check,
  record_type: Str,
  id: Str,
  proposed: Fields,
) -> Bool {
  @records.row((record_type, id)) is some(stored) and not check.is_affected(stored.fields, proposed)
}

// Counts a write as clean or failed for each constraint that it's evidence about. Any move that
// this causes, forward or back, goes in the history with the write's time.
fn State.count_write(edit self, client: Str, record_type: Str, write: Write, is_accepted: Bool) {
  claim identical(self, State { ..old self, standings: @standings, history: @history })
  claim @has_only_fair_steps(old self, client, write.at)

  // Without this, a proof would allow that an outcome below is none for lack of memory.
  claim every name: Text {
    if (old self).live(record_type, name) is some(constraint) {
      verdict.outcome(constraint.check, write, is_accepted) returns _
    }
  }

  claim every key: StandingKey {
    (_, name, _) = key
    if key == (record_type, name, client)
        and (old self).live(record_type, name) is some(constraint)
        and verdict.outcome(constraint.check, write, is_accepted) is some(outcome) {
      @standings.row(key) is some(standing)
        and standing.is_after_outcome(
          (old @standings).row(key) else Standing {},
          constraint.policy,
          outcome,
        )
    } else {
      @standings.row(key) == (old @standings).row(key)
    }
  }

  in_force = @in_force(record_type)
  for name, constraint in in_force {
    invariant identical(self, State { ..old self, standings: @standings, history: @history })
    invariant @has_only_fair_steps(old self, client, write.at)
    invariant every other, done in in_force {
      _rest.has(other) or verdict.outcome(done.check, write, is_accepted) returns _
    }

    invariant every key: StandingKey {
      (_, other, _) = key
      if key == (record_type, other, client)
          and not _rest.has(other)
          and in_force.get(other) is some(done)
          and verdict.outcome(done.check, write, is_accepted) is some(shown) {
        @standings.row(key) is some(now)
          and now.is_after_outcome((old @standings).row(key) else Standing {}, done.policy, shown)
      } else {
        @standings.row(key) == (old @standings).row(key)
      }
    }

    outcome = verdict.outcome(constraint.check, write, is_accepted) else continue
    var standing = @standing(record_type, name, client)
    move = standing.count(constraint.policy, outcome)
    @save_standing(record_type, name, client, standing, move, write.at)
  }
}

// Since `before`, only this client's standings have changed, each by one earned and explained step.
spec fn State.has_only_fair_steps(self, before: State, client: Str, at: Moment) -> Bool {
  (every entry: HistoryKey {
    @history.row(entry) == before.history.row(entry)
      or (before.history.row(entry) is none and @has_moved(before, entry))
  })
    and every key: StandingKey {
      (record_type, name, _) = key
      was = before.standings.row(key) else Standing {}
      @standings.row(key) == before.standings.row(key)
        or (is_standing_of(client, key)
          and before.live(record_type, name) is some(constraint)
          and @standings.row(key) is some(now)
          and is_earned_step(constraint.policy, was, now, is_own_write: true)
          and is_tallied(constraint.policy, was, now, is_own_write: true)
          and is_fair_move_back(constraint.policy, was, now, is_own_write: true, is_steward: false)
          and @explains(before, key, was, now, client, at))
    }
}
