// The counting of debts always moves forward.
part of state

fn State.guard_sweeps(self, before: State, edit tx: Tx) {
  onward = @sweeps.all_changes(before.sweeps, (key, was, now) => {
    @is_onward(before, key, was, now else return true, tx.now)
  })

  kept_onward = tx.keeps_rule("a sweep is never set back or put off", onward)
  proved require kept_onward

  is_once = @checks_version == before.checks_version or @checks_version == checks.version
  kept_is_once = tx.keeps_rule("debts are only counted again once for each version", is_once)
  proved require kept_is_once
}

// A sweep starts as soon as its constraint is added, retired or found to be outdated. From then on
// each batch is due right after the last, and a count only goes forward through the records.
fn State.is_onward(
  self,
  before: State,
  key: ConstraintKey,
  was: Sweep?,
  now: Sweep,
  at: Moment,
) -> Bool {
  is_retired = @constraints.read(key, it => it.retired is not none) else return false
  is_recount = before.is_outdated(key) and not @is_outdated(key)
  if is_recount or before.constraints.read(key, it => it.retired is not none) != is_retired {
    return now.due <= at + 1ms
  }

  was is some(last) and now.due == last.due + 1ms and (is_retired or now.next_id > last.next_id)
}
