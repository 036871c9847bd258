// These break each rule on purpose. The routes never do, so nothing else would notice if one were
// weakened. The sample states, and the honest ways to edit them, are in state.tests.
import ./probation { CleanRun, Surge }
import ./samples { adult, aged, now, retirement }

// Returns the name of the first rule that this edit of the sample breaks, or "".
fn broken(user_id: Str, make_edit: fn(edit State), role: Int = 0) -> Text {
  broken_in(sample(), user_id, make_edit, role)
}

fn broken_in(before: State, user_id: Str, make_edit: fn(edit State), role: Int = 0) -> Text {
  var after = copy before, tx = saved_state.fake_tx(user_id, now(), role: role)
  make_edit(edit after)
  saved_state.run_rules(before, after, edit tx)
  if tx.broken_rule is some(failure) { "{failure.text()}" } else { "" }
}

// The sample after tax has written these ages too.
fn sample_after(ages: [Int]) -> State {
  var state = sample()
  for age in ages { state.write_as_tax(age) }
  state
}

// Gives police this standing, with an entry in the history if its stage is new.
fn State.force(edit self, standing: Standing) {
  reason = probation.Reason.clean_run(CleanRun { clean_writes: 2, needed: 2 })
  move = if standing.stage == :observe {
    none
  } else {
    some(Move { from: :observe, to: standing.stage, reason })
  }

  @save_standing("person", "adult", "police", standing, move, now())
}

fn State.forge_standing(edit self, client: Str, forge: fn(edit Standing)) {
  expect @standings.update(("person", "adult", client), forge)
}

// Edits the client's latest entry in the history.
fn State.forge_entry(edit self, client: Str, forge: fn(edit StageChange)) {
  expect @history.update(
    ("person", "adult", client, @standing("person", "adult", client).moves),
    forge,
  )
}

fn State.ease_tax(edit self, by: Str) {
  expect @step_back("person", "adult", "tax", :warn, Decision { by, note: "not ready" }, now())
}

type Cause = clean_run | surge | steward

// Makes a real move, and then forges its entry in the history.
fn broken_by_forging(cause: Cause, forge: fn(edit StageChange)) -> Text {
  (user, role) = match cause {
    :clean_run => ("police", 0)
    :surge => ("tax", 0)
    :steward => ("kadri", access.steward_role)
  }

  broken_in(sample_after([5]), user, state => {
    match cause {
      :clean_run => {
        _ = state.write_record("police", "person", "other", aged(40), now())
      }
      :surge => state.write_as_tax(6)
      :steward => state.ease_tax("kadri")
    }

    state.forge_entry(if cause == :clean_run { "police" } else { "tax" }, forge)
  }, role)
}

// Has tax save the record "old" in a sample where it's only observed, and adds these to its
// counters.
fn broken_by_counting(fields: Fields, checked: Size, failures: Size) -> Text {
  var before = sample()
  expect before.step_back(
    "person",
    "adult",
    "tax",
    :observe,
    Decision { by: "kadri", note: "no" },
    now(),
  )
  broken_in(before, "tax", state => {
    state.save_record("person", "old", Record { fields }, now())
    state.forge_standing("tax", standing => {
      standing.checked += checked
      standing.failures += failures
      standing.clean_run += checked - failures
      if checked > failures { standing.last_in_run = "old" }
    })
  })
}

// The rules in rules/access.stet

test "only a steward defines things" {
  expect broken("steward:kadri", state => state.clients.remove("tax"), access.steward_role) == ""
  expect broken("tax", state => state.clients.remove("police")).contains("only a steward")
  expect broken(
    "auditor:mart",
    state => state.add_constraint("person", "more", adult()),
    access.auditor_role,
  ).contains("only a steward")
}

test "only a register's clients write to it" {
  expect broken("police", state => state.remove_record("person", "old", now())) == ""
  expect broken("customs", state => state.remove_record("person", "old", now()))
    .contains("register's clients")
}

// The rules in rules/constraints.stet

test "a constraint can be retired, but never edited" {
  edited = Constraint { ..adult(), policy: Policy {} }
  expect broken(
    "steward:kadri",
    state => state.constraints.put(("person", "adult"), edited),
    access.steward_role,
  ).contains("never edited")
}

test "no new violation gets in under enforcement" {
  id = each("old", "new", "other")
  child = Record { fields: aged(6) }
  expect broken("police", state => {
    _ = state.write_record("police", "person", id, child.fields, now())
  }) == ""

  expect broken("tax", state => state.save_record("person", id, child, now()))
    .contains("no new violation")
}

// The rules in rules/moving_forward.stet

test "a client advances only after its run of clean writes" {
  earned = Standing { stage: :warn, moves: 1, checked: 2 }
  expect broken("police", state => {
    state.save_aged("other", 40)
    state.force(earned)
  }) == ""

  expect broken("tax", state => state.force(earned)).contains("advances only")
  for unearned in [
    Standing { ..earned, checked: 1 },
    Standing { ..earned, failures: 1 },
    Standing { ..earned, stage: :enforce },
    Standing { ..earned, clean_run: 2 },
    Standing { ..earned, last_in_run: "other" },
    Standing { checked: 2, clean_run: 3 },
    Standing { checked: 2, clean_run: 2, last_in_run: "new" },
  ] {
    expect broken("police", state => state.force(unearned)).contains("advances only")
  }
}

test "a retired constraint's standings don't change" {
  var before = sample()
  before.retire_constraint("person", "adult", retirement())
  expect broken_in(before, "kadri", state => state.ease_tax("kadri"), access.steward_role) != ""
}

// The rules in rules/counting.stet

test "a refusal is counted once, and only for the client's own write" {
  expect broken("police", state => state.write_as_tax(5)).contains("one write at a time")
  (checked, failures, refusals) = each((1, 0, 0), (0, 1, 0), (0, 0, 1), (1, 1, 1))
  expect broken("tax", state => {
    state.write_as_tax(5)
    state.forge_standing("tax", standing => {
      standing.checked += checked
      standing.failures += failures
      standing.refusals += refusals
    })
  }).contains("one write at a time")
}

test "the surge window keeps each recent refusal, and no others" {
  // Tax's fourth checked write was refused, and has left the window when its seventh is.
  (fourth, seventh) = (Refusal { place: 4, record: "5" }, Refusal { place: 7, record: "6" })
  kept: List<Refusal> = each(
    [seventh],
    [],
    [fourth, seventh],
    [seventh, seventh],
    [Refusal { ..seventh, place: 6 }],
    [Refusal { ..seventh, record: "5" }],
    [Refusal { ..seventh, record: none }],
  )
  rule = broken_in(sample_after([5, 40, 41]), "tax", state => {
    state.write_as_tax(6)
    state.forge_standing("tax", standing => { standing.recent_refusals = kept })
  })

  expect if kept == [seventh] { rule == "" } else { rule.contains("one write at a time") }
}

test "a repeat takes no place in the window" {
  (repeats, is_kept) = (each(1, 0), each(false, true))
  rule = broken_in(sample_after([5]), "tax", state => {
    state.write_as_tax(5)
    state.forge_standing("tax", standing => {
      standing.repeats = repeats
      if is_kept {
        standing.recent_refusals.push(Refusal { place: 5, record: "5" })
      }
    })
  })

  expect if repeats == 1 and not is_kept {
    rule == ""
  } else {
    rule.contains("one write at a time")
  }
}

test "a saved write is counted as clean, as failed or not at all, by what it shows" {
  var renamed = aged(5)
  renamed["name"] = :text("Mari")
  (fields, right) = each((aged(40), (1, 0)), (aged(6), (1, 1)), (renamed, (0, 0)))
  for count in [(1, 0), (1, 1), (0, 0)] {
    rule = broken_by_counting(fields, count.0, count.1)
    expect if count == right { rule == "" } else { rule.contains("counted for what it shows") }
  }
}

test "the record that a run last counted can't lengthen or complete it" {
  same = Standing { checked: 2, clean_run: 1, last_in_run: "new" }
  standing = each(
    same,
    Standing { checked: 2, clean_run: 2, last_in_run: "other" },
    Standing { stage: :warn, moves: 1, checked: 2 },
  )
  rule = broken("police", state => {
    state.save_aged("new", 40)
    state.force(standing)
  })

  expect if standing == same { rule == "" } else { rule.contains("counted for what it shows") }
}

test "two saved writes can't share one count" {
  expect broken("tax", state => {
    state.write_as_tax(40)
    state.save_aged("other", 40)
  }).contains("counted for what it shows")
}

test "only a saved write counts as clean" {
  earned = Standing { stage: :warn, moves: 1, checked: 2 }
  expect broken("police", state => state.force(earned)).contains("only a saved write")
  expect broken("police", state => {
    state.remove_record("person", "old", now())
    state.force(earned)
  }).contains("only a saved write")
}

// The rules in rules/moving_back.stet

test "only a steward moves a client back without a write" {
  expect broken("kadri", state => state.ease_tax("kadri"), access.steward_role) == ""
  (user, role) = each(("tax", 0), ("", 0), ("mart", access.auditor_role))
  expect broken(user, state => state.ease_tax(user), role).contains("only a surge or a steward")
}

test "a write only moves its client back if it completes a surge within the window" {
  expect broken_in(sample_after([5, 40]), "tax", state => state.write_as_tax(6)) == ""

  // These are a first refusal, one after the first has left the window, a clean write and a repeat.
  for (before, age) in [
    (sample(), 5),
    (sample_after([5, 40, 41]), 6),
    (sample_after([5]), 40),
    (sample_after([5]), 5),
  ] {
    expect broken_in(before, "tax", state => {
      state.write_as_tax(age)
      state.ease_tax("tax")
    }).contains("only a surge or a steward")
  }

  expect broken_in(sample_after([5]), "tax", state => {
    state.write_as_tax(6)
    state.forge_standing("tax", standing => { standing.stage = :observe })
  }).contains("only a surge or a steward")
}

// The rules in rules/history.stet

test "every change of stage is in the history, which is never rewritten" {
  earned = Standing { stage: :warn, moves: 1, checked: 2 }
  expect broken("police", state => {
    state.save_aged("other", 40)
    state.standings.put(("person", "adult", "police"), earned)
  }).contains("in the history")

  expect broken("tax", state => state.history.remove(("person", "adult", "tax", 1)))
    .contains("never rewritten")
}

test "an entry in the history has the move's true reason, numbers and time" {
  // The first three are the true ones, in the order of their causes.
  reasons: List<Reason> = [
    :clean_run(CleanRun { clean_writes: 2, needed: 2 }),
    :surge(Surge { refusals: 2, within_writes: 3 }),
    :steward(Decision { by: "kadri", note: "not ready" }),
    :clean_run(CleanRun { clean_writes: 3, needed: 2 }),
    :clean_run(CleanRun { clean_writes: 2, needed: 1 }),
    :clean_run(CleanRun { clean_writes: 1, needed: 1 }),
    :surge(Surge { refusals: 1, within_writes: 3 }),
    :surge(Surge { refusals: 2, within_writes: 2 }),
    :steward(Decision { by: "tax", note: "not ready" }),
    :steward(Decision { by: "police", note: "not ready" }),
  ]

  cause = each(Cause.all)
  for at, reason in reasons {
    rule = broken_by_forging(cause, change => { change.move.reason = reason })
    expect if at == Int(cause) { rule == "" } else { rule.contains("true reason") }
  }

  expect broken_by_forging(cause, change => { change.at = now() + 1s }).contains("true reason")
}

test "the history has only moves that happened" {
  move = Move { from: :enforce, to: :warn, reason: :surge(Surge { refusals: 2, within_writes: 3 }) }
  has_real_move = each(false, true)
  expect broken_in(sample_after([5]), "tax", state => {
    if has_real_move { state.write_as_tax(6) }
    state.history.insert(("person", "adult", "tax", 4), StageChange { number: 9, at: now(), move })
  }).contains("moves that happened")
}

// The rules in rules/sweeps.stet

test "a sweep is never set back or put off" {
  key: ConstraintKey = ("person", "adult")
  var before = sample()
  before.put_mid_sweep("adult", adult(), next_id: "m")
  expect broken_in(before, "", state => state.sweep("person", "adult", now(), batch: 1)) == ""

  (next_id, delay) = each(("", 1ms), ("m", 1ms), ("old", 1h))
  sweep = Sweep { next_id, due: now() + delay }
  expect broken_in(before, "", state => state.sweeps.put(key, sweep)).contains("never set back")
  expect broken("", state => state.sweeps.put(key, sweep)).contains("never set back")

  late = Retirement { by: "kadri", at: now() + 1h, note: "wrong" }
  expect broken(
    "kadri",
    state => state.retire_constraint("person", "adult", late),
    access.steward_role,
  ).contains("put off")
}

test "a recount only restarts an outdated constraint's sweep, and only once for each version" {
  var state = sample_with_outdated()
  expect broken_in(state, "", after => after.recount_outdated(now())) == ""
  expect broken_in(state, "", after => {
    after.recount_outdated(now())
    after.put_mid_sweep("adult", adult())
  }).contains("never set back")

  state.recount_outdated(now())
  state.sweep("person", "named", now())
  expect broken_in(state, "", after => { after.checks_version = 0 }).contains("once for each")
}

// The rules in rules/debtors.stet

test "the rule on authors takes only the client whose write decides" {
  before = sample()
  (age, right) = each((40, "tax"), (30, "police"))
  author: Text? = each(some("tax"), some("police"), none)
  var after = copy before
  after.save_aged("new", age)
  after.authorship.put(("person", "new"), Authors { creator: author })
  expect after.has_true_author(before, ("person", "new"), adult().check, "tax") == (author == right)
}

test "the rule on debtors takes only a deciding write or a steward's assignment" {
  before = sample()
  key: DebtKey = ("person", "adult", "old")
  assigned = Assignment { by: "police", at: now(), note: "theirs" }
  debts = [
    Debt { found_at: now() },
    Debt { found_at: now(), owed_by: "police" },
    Debt { found_at: now(), owed_by: "tax", assigned },
    Debt { found_at: now(), owed_by: "tax" },
    Debt { found_at: now(), owed_by: "customs", assigned },
    Debt { found_at: now(), owed_by: "tax", assigned: Assignment { ..assigned, by: "mart" } },
    Debt { found_at: now() + 1s, owed_by: "police" },
  ]

  (is_rewritten, is_steward) = (each(false, true), each(false, true))
  for at, debt in debts {
    var after = copy before
    if is_rewritten { after.save_aged("old", 6) }
    after.debts.put(key, debt)
    expect after.has_true_debtor(before, key, "police", is_steward)
      == if is_rewritten { at == 1 } else { at == 0 or (at == 2 and is_steward) }
  }
}
