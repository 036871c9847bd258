// A constraint is never edited, and lets no new violation in once it's enforced.
part of state

fn State.guard_constraints(self, before: State, edit tx: Tx) {
  only_retired =
    @constraints.all_changes(before.constraints, (_, was, now) => is_added_or_retired(was, now))
  kept_only_retired = tx.keeps_rule("a constraint can be retired, but never edited", only_retired)
  proved require kept_only_retired

  no_worse = @records.all_changes(before.records, ((record_type, _), was, now) => {
    before.is_no_worse(tx.user_id, record_type, was, now)
  })

  kept_no_worse = tx.keeps_rule("no new violation gets in under enforcement", no_worse)
  proved require kept_no_worse
}

fn is_added_or_retired(was: Constraint?, now: Constraint?) -> Bool {
  earlier = was else return true
  earlier.retired is none
    and now is some(later)
    and later == Constraint { ..earlier, retired: later.retired }
}

// A violation of an enforced constraint may only be saved if the record already had that same one.
fn State.is_no_worse(self, client: Str, record_type: Str, was: Record?, now: Record?) -> Bool {
  saved = now else return true
  @in_force(record_type).all((name, constraint) => {
    check = constraint.check
    @stage(record_type, name, client) != :enforce
      or not check.is_violated_by(saved.fields)
      or (was is some(stored)
        and check.is_violated_by(stored.fields)
        and not check.is_affected(stored.fields, saved.fields))
  })
}
