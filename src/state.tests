// These break each rule in rules.stet on purpose. The routes never do, so nothing else would
// notice if one were weakened.
import tasks
import ./checks { Bounds, OneField }
import ./fields { FieldText }
import ./probation { CleanRun, Surge }
import ./samples { adult, aged, has_name, now, retirement }

// The record "old" violates "adult", which is enforced on tax. Police has made one clean write.
fn sample() -> State {
  var state = State {}
  for name in ["tax", "police"] {
    state.clients.put(name, Client { record_types: ["person"], key_hash: none })
  }

  state.save_aged("old", 5)
  state.add_constraint("person", "adult", adult())
  for age in 20..23 {
    state.write_as_tax(age)
    state.remove_record("person", "{age}", now())
  }

  _ = state.write_record("police", "person", "new", aged(30), now())
  state
}

// Returns the name of the first rule that this edit of the sample breaks, or "".
fn broken(user_id: Str, make_edit: fn(edit State), role: Int = 0) -> Text {
  broken_in(sample(), user_id, make_edit, role)
}

fn broken_in(before: State, user_id: Str, make_edit: fn(edit State), role: Int = 0) -> Text {
  var after = copy before, tx = saved_state.fake_tx(user_id, now(), role: role)
  make_edit(edit after)
  saved_state.run_rules(before, after, edit tx)
  if tx.broken_rule is some(failure) { "{failure.text()}" } else { "" }
}

test "only a steward defines things" {
  expect broken("steward:kadri", state => state.clients.remove("tax"), access.steward_role) == ""
  expect broken("tax", state => state.clients.remove("police")).contains("only a steward")
  expect broken(
    "auditor:mart",
    state => state.add_constraint("person", "more", adult()),
    access.auditor_role,
  ).contains("only a steward")
}

test "only a register's clients write to it" {
  expect broken("police", state => state.remove_record("person", "old", now())) == ""
  expect broken("customs", state => state.remove_record("person", "old", now()))
    .contains("register's clients")
}

test "a constraint can be retired, but never edited" {
  edited = Constraint { ..adult(), policy: Policy {} }
  expect broken(
    "steward:kadri",
    state => state.constraints.put(("person", "adult"), edited),
    access.steward_role,
  ).contains("never edited")
}

test "no new violation gets in under enforcement" {
  id = each("old", "new", "other")
  child = Record { fields: aged(6) }
  expect broken("police", state => {
    _ = state.write_record("police", "person", id, child.fields, now())
  }) == ""

  expect broken("tax", state => state.save_record("person", id, child, now()))
    .contains("no new violation")
}

// Saves a record without judging or counting the write.
fn State.save_aged(edit self, id: Str, age: Int) {
  @save_record("person", id, Record { fields: aged(age) }, now())
}

// Unlike `add_constraint`, this sweeps no batch, so that a test can choose their size.
fn State.put_mid_sweep(edit self, name: Str, constraint: Constraint, next_id: Str = "") {
  @constraints.put(("person", name), constraint)
  @sweeps.put(("person", name), Sweep { next_id, due: now() })
}

// Gives police this standing, with an entry in the history if its stage is new.
fn State.force(edit self, standing: Standing) {
  reason = probation.Reason.clean_run(CleanRun { clean_writes: 2, needed: 2 })
  move = if standing.stage == :observe {
    none
  } else {
    some(Move { from: :observe, to: standing.stage, reason })
  }

  @save_standing("person", "adult", "police", standing, move, now())
}

test "a client advances only after its run of clean writes" {
  earned = Standing { stage: :warn, moves: 1, checked: 2 }
  expect broken("police", state => {
    state.save_aged("other", 40)
    state.force(earned)
  }) == ""

  expect broken("tax", state => state.force(earned)).contains("advances only")
  for unearned in [
    Standing { ..earned, checked: 1 },
    Standing { ..earned, failures: 1 },
    Standing { ..earned, stage: :enforce },
    Standing { ..earned, clean_run: 2 },
    Standing { ..earned, last_in_run: "other" },
    Standing { checked: 2, clean_run: 3 },
    Standing { checked: 2, clean_run: 2, last_in_run: "new" },
  ] {
    expect broken("police", state => state.force(unearned)).contains("advances only")
  }
}

test "the record that a run last counted can't lengthen or complete it" {
  same = Standing { checked: 2, clean_run: 1, last_in_run: "new" }
  standing = each(
    same,
    Standing { checked: 2, clean_run: 2, last_in_run: "other" },
    Standing { stage: :warn, moves: 1, checked: 2 },
  )
  rule = broken("police", state => {
    state.save_aged("new", 40)
    state.force(standing)
  })

  expect if standing == same { rule == "" } else { rule.contains("counted for what it shows") }
}

test "every change of stage is in the history, which is never rewritten" {
  earned = Standing { stage: :warn, moves: 1, checked: 2 }
  expect broken("police", state => {
    state.save_aged("other", 40)
    state.standings.put(("person", "adult", "police"), earned)
  }).contains("in the history")

  expect broken("tax", state => state.history.remove(("person", "adult", "tax", 1)))
    .contains("never rewritten")
}

// Each age goes to a record of its own.
fn State.write_as_tax(edit self, age: Int) {
  _ = @write_record("tax", "person", "{age}", aged(age), now())
}

// The sample after tax has written these ages too.
fn sample_after(ages: [Int]) -> State {
  var state = sample()
  for age in ages { state.write_as_tax(age) }
  state
}

fn State.forge_standing(edit self, client: Str, forge: fn(edit Standing)) {
  expect @standings.update(("person", "adult", client), forge)
}

// Edits the client's latest entry in the history.
fn State.forge_entry(edit self, client: Str, forge: fn(edit StageChange)) {
  expect @history.update(
    ("person", "adult", client, @standing("person", "adult", client).moves),
    forge,
  )
}

fn State.ease_tax(edit self, by: Str) {
  expect @step_back("person", "adult", "tax", :warn, Decision { by, note: "not ready" }, now())
}

test "only a steward moves a client back without a write" {
  expect broken("kadri", state => state.ease_tax("kadri"), access.steward_role) == ""
  (user, role) = each(("tax", 0), ("", 0), ("mart", access.auditor_role))
  expect broken(user, state => state.ease_tax(user), role).contains("only a surge or a steward")
}

test "a write only moves its client back if it completes a surge within the window" {
  expect broken_in(sample_after([5, 40]), "tax", state => state.write_as_tax(6)) == ""

  // These are a first refusal, one after the first has left the window, a clean write and a repeat.
  for (before, age) in [
    (sample(), 5),
    (sample_after([5, 40, 41]), 6),
    (sample_after([5]), 40),
    (sample_after([5]), 5),
  ] {
    expect broken_in(before, "tax", state => {
      state.write_as_tax(age)
      state.ease_tax("tax")
    }).contains("only a surge or a steward")
  }

  expect broken_in(sample_after([5]), "tax", state => {
    state.write_as_tax(6)
    state.forge_standing("tax", standing => { standing.stage = :observe })
  }).contains("only a surge or a steward")
}

type Cause = clean_run | surge | steward

// Makes a real move, and then forges its entry in the history.
fn broken_by_forging(cause: Cause, forge: fn(edit StageChange)) -> Text {
  (user, role) = match cause {
    :clean_run => ("police", 0)
    :surge => ("tax", 0)
    :steward => ("kadri", access.steward_role)
  }

  broken_in(sample_after([5]), user, state => {
    match cause {
      :clean_run => {
        _ = state.write_record("police", "person", "other", aged(40), now())
      }
      :surge => state.write_as_tax(6)
      :steward => state.ease_tax("kadri")
    }

    state.forge_entry(if cause == :clean_run { "police" } else { "tax" }, forge)
  }, role)
}

test "an entry in the history has the move's true reason, numbers and time" {
  // The first three are the true ones, in the order of their causes.
  reasons: List<Reason> = [
    :clean_run(CleanRun { clean_writes: 2, needed: 2 }),
    :surge(Surge { refusals: 2, within_writes: 3 }),
    :steward(Decision { by: "kadri", note: "not ready" }),
    :clean_run(CleanRun { clean_writes: 3, needed: 2 }),
    :clean_run(CleanRun { clean_writes: 2, needed: 1 }),
    :clean_run(CleanRun { clean_writes: 1, needed: 1 }),
    :surge(Surge { refusals: 1, within_writes: 3 }),
    :surge(Surge { refusals: 2, within_writes: 2 }),
    :steward(Decision { by: "tax", note: "not ready" }),
    :steward(Decision { by: "police", note: "not ready" }),
  ]

  cause = each(Cause.all)
  for at, reason in reasons {
    rule = broken_by_forging(cause, change => { change.move.reason = reason })
    expect if at == Int(cause) { rule == "" } else { rule.contains("true reason") }
  }

  expect broken_by_forging(cause, change => { change.at = now() + 1s }).contains("true reason")
}

test "the history has only moves that happened" {
  move = Move { from: :enforce, to: :warn, reason: :surge(Surge { refusals: 2, within_writes: 3 }) }
  has_real_move = each(false, true)
  expect broken_in(sample_after([5]), "tax", state => {
    if has_real_move { state.write_as_tax(6) }
    state.history.insert(("person", "adult", "tax", 4), StageChange { number: 9, at: now(), move })
  }).contains("moves that happened")
}

test "only a saved write counts as clean" {
  earned = Standing { stage: :warn, moves: 1, checked: 2 }
  expect broken("police", state => state.force(earned)).contains("only a saved write")
  expect broken("police", state => {
    state.remove_record("person", "old", now())
    state.force(earned)
  }).contains("only a saved write")
}

// Has tax save the record "old" in a sample where it's only observed, and adds these to its
// counters.
fn broken_by_counting(fields: Fields, checked: Size, failures: Size) -> Text {
  var before = sample()
  expect before.step_back(
    "person",
    "adult",
    "tax",
    :observe,
    Decision { by: "kadri", note: "no" },
    now(),
  )
  broken_in(before, "tax", state => {
    state.save_record("person", "old", Record { fields }, now())
    state.forge_standing("tax", standing => {
      standing.checked += checked
      standing.failures += failures
      standing.clean_run += checked - failures
      if checked > failures { standing.last_in_run = "old" }
    })
  })
}

test "a saved write is counted as clean, as failed or not at all, by what it shows" {
  var renamed = aged(5)
  renamed["name"] = :text("Mari")
  (fields, right) = each((aged(40), (1, 0)), (aged(6), (1, 1)), (renamed, (0, 0)))
  for count in [(1, 0), (1, 1), (0, 0)] {
    rule = broken_by_counting(fields, count.0, count.1)
    expect if count == right { rule == "" } else { rule.contains("counted for what it shows") }
  }
}

test "two saved writes can't share one count" {
  expect broken("tax", state => {
    state.write_as_tax(40)
    state.save_aged("other", 40)
  }).contains("counted for what it shows")
}

test "the surge window keeps each recent refusal, and no others" {
  // Tax's fourth checked write was refused, and has left the window when its seventh is.
  (fourth, seventh) = (Refusal { place: 4, record: "5" }, Refusal { place: 7, record: "6" })
  kept: List<Refusal> = each(
    [seventh],
    [],
    [fourth, seventh],
    [seventh, seventh],
    [Refusal { ..seventh, place: 6 }],
    [Refusal { ..seventh, record: "5" }],
    [Refusal { ..seventh, record: none }],
  )
  rule = broken_in(sample_after([5, 40, 41]), "tax", state => {
    state.write_as_tax(6)
    state.forge_standing("tax", standing => { standing.recent_refusals = kept })
  })

  expect if kept == [seventh] { rule == "" } else { rule.contains("one write at a time") }
}

test "a repeat takes no place in the window" {
  (repeats, is_kept) = (each(1, 0), each(false, true))
  rule = broken_in(sample_after([5]), "tax", state => {
    state.write_as_tax(5)
    state.forge_standing("tax", standing => {
      standing.repeats = repeats
      if is_kept {
        standing.recent_refusals.push(Refusal { place: 5, record: "5" })
      }
    })
  })

  expect if repeats == 1 and not is_kept {
    rule == ""
  } else {
    rule.contains("one write at a time")
  }
}

test "a refusal is counted once, and only for the client's own write" {
  expect broken("police", state => state.write_as_tax(5)).contains("one write at a time")
  (checked, failures, refusals) = each((1, 0, 0), (0, 1, 0), (0, 0, 1), (1, 1, 1))
  expect broken("tax", state => {
    state.write_as_tax(5)
    state.forge_standing("tax", standing => {
      standing.checked += checked
      standing.failures += failures
      standing.refusals += refusals
    })
  }).contains("one write at a time")
}

test "a retired constraint's standings don't change" {
  var before = sample()
  before.retire_constraint("person", "adult", retirement())
  expect broken_in(before, "kadri", state => state.ease_tax("kadri"), access.steward_role) != ""
}

test "a record's authors follow its saved writes, and are deleted with it" {
  var state = sample()
  expect not state.write_record("tax", "person", "new", aged(5), now()).is_accepted()
  expect state.authors_of("person", "new").last_for(adult().check) == "police"
  expect state.authors_of("person", "old").last_for(adult().check) is none
  state.remove_record("person", "new", now())
  expect state.authorship.size() == 0
}

test "the rule on authors takes only the client whose write decides" {
  before = sample()
  (age, right) = each((40, "tax"), (30, "police"))
  author: Text? = each(some("tax"), some("police"), none)
  var after = copy before
  after.save_aged("new", age)
  after.authorship.put(("person", "new"), Authors { creator: author })
  expect after.has_true_author(before, ("person", "new"), adult().check, "tax") == (author == right)
}

test "the rule on debtors takes only a deciding write or a steward's assignment" {
  before = sample()
  key: DebtKey = ("person", "adult", "old")
  assigned = Assignment { by: "police", at: now(), note: "theirs" }
  debts = [
    Debt { found_at: now() },
    Debt { found_at: now(), owed_by: "police" },
    Debt { found_at: now(), owed_by: "tax", assigned },
    Debt { found_at: now(), owed_by: "tax" },
    Debt { found_at: now(), owed_by: "customs", assigned },
    Debt { found_at: now(), owed_by: "tax", assigned: Assignment { ..assigned, by: "mart" } },
    Debt { found_at: now() + 1s, owed_by: "police" },
  ]

  (is_rewritten, is_steward) = (each(false, true), each(false, true))
  for at, debt in debts {
    var after = copy before
    if is_rewritten { after.save_aged("old", 6) }
    after.debts.put(key, debt)
    expect after.has_true_debtor(before, key, "police", is_steward)
      == if is_rewritten { at == 1 } else { at == 0 or (at == 2 and is_steward) }
  }
}

fn coded(code: FieldText) -> Fields { Map.of_pairs([("code", :text(code))]) }

fn State.debtors(self, name: Str) -> Text {
  @debts.all().under(("person", name)).values().map(debt => debt.owed_by else "nobody").join(" ")
}

// `save_record` by itself leaves no authors, as an earlier version did.
test "a debt is unowned for as long as its deciding write is older than authors are" {
  var state = State { checks_version: checks.version }
  valid_code = Constraint { ..adult(), check: :personal_code(OneField { field: "code" }) }
  state.add_constraint("person", "valid-code", valid_code)
  for id in ["x", "y", "z"] {
    state.save_record("person", id, Record { fields: coded("123") }, now())
  }

  expect state.debt_count("person", "valid-code") == 3
  expect state.unowned_count("person", "valid-code") == 3

  var named = coded("123")
  named["name"] = :text("Mari")
  _ = state.write_record("police", "person", "x", named, now())
  _ = state.write_record("police", "person", "y", coded("456"), now())
  _ = state.assign_debt(("person", "valid-code", "z"), "tax", Assignment {
    by: "kadri",
    at: now(),
    note: "theirs",
  })

  expect state.debtors("valid-code") == "nobody police tax"
  expect state.unowned_count("person", "valid-code") == 1

  long = Constraint { ..adult(), check: :length(Bounds { field: "code", min: 11 }) }
  state.add_constraint("person", "valid", long)
  expect state.debtors("valid") == "nobody police nobody"
  expect state.unowned_count("person", "valid") == 2
}

type Slot = Int where 0 <= it <= 7
type SweepStep = save(Slot, Bool) | remove(Slot) | sweep

// The register starts with six violations, and its sweep takes two records at a time.
test "a sweep ends with the exact count, whatever is written meanwhile" (steps: List<SweepStep>) {
  var state = State {}, children = Set.of([0, 1, 2, 3, 4, 5])
  for slot in children { state.save_aged("{slot}", 5) }

  state.save_record("pet", "0", Record { fields: aged(5) }, now())
  state.put_mid_sweep("adult", adult())

  for step in steps + List.filled(4, SweepStep.sweep) {
    match step {
      :save(slot, is_child) => {
        state.save_aged("{slot}", if is_child { 5 } else { 50 })
        if is_child { children.add(slot) } else { children.retain(other => other != slot) }
      }
      :remove(slot) => {
        state.remove_record("person", "{slot}", now())
        children.retain(other => other != slot)
      }
      :sweep => if state.sweeps.size() > 0 { state.sweep("person", "adult", now(), batch: 2) }
    }

    if state.debt_count("person", "adult") is some(count) { expect count == children.size }
  }

  expect state.debt_count("person", "adult") == children.size
}

type Called = visible | invisible | missing
type RecountStep = save(Slot, Called) | remove(Slot) | sweep

fn named(called: Called) -> Record {
  name: FieldText = if called == :visible { "Mari" } else { "\u{feff}" }
  Record { fields: if called == :missing { Map() } else { Map.of_pairs([("name", :text(name))]) } }
}

// An earlier version left any debts at all, and may have been partway through counting them.
test "a recount ends with the exact debts, and keeps those that remain as they were" (
  older: [(Called, Bool); 8],
  reached: Slot?,
  steps: List<RecountStep>,
) {
  var state = State {}, names = Map<Int, Called>(), kept = Set<Int>()
  state.constraints.put(("person", "named"), has_name())
  if reached is some(slot) { state.put_mid_sweep("named", has_name(), next_id: "{slot}") }

  assigned = Assignment { by: "kadri", at: now(), note: "yours" }
  listed = Debt { found_at: now() - 1h, owed_by: "police", assigned }
  for slot, (called, is_listed) in older {
    state.records.put(("person", "{slot}"), named(called))
    names[slot] = called
    if is_listed { state.debts.put(("person", "named", "{slot}"), listed) }
    if is_listed and called != :visible { kept.add(slot) }
  }

  expect state.debt_count("person", "named") is none
  state.recount_outdated(now())
  for step in steps + List.filled(4, RecountStep.sweep) {
    match step {
      :save(slot, called) => {
        state.save_record("person", "{slot}", named(called), now())
        if names.get(slot) != called { kept.retain(other => other != slot) }
        names[slot] = called
      }
      :remove(slot) => {
        state.remove_record("person", "{slot}", now())
        kept.retain(other => other != slot)
        names.swap_remove(slot)
      }
      :sweep => if state.sweeps.size() > 0 { state.sweep("person", "named", now(), batch: 2) }
    }

    if state.debt_count("person", "named") is some(count) {
      expect count == names.count((_, called) => called != :visible)
    }
  }

  expect state.debt_count("person", "named") is not none
  for slot in kept {
    expect state.debts.get(("person", "named", "{slot}")) == listed
  }
}

test "only a constraint in force whose check has changed is counted again, and only once" {
  var state = sample()
  state.add_constraint("person", "named", has_name())
  state.constraints.put(("person", "retired"), Constraint { ..has_name(), retired: retirement() })
  expect broken_in(state, "", after => after.recount_outdated(now())) == ""
  expect broken_in(state, "", after => {
    after.recount_outdated(now())
    after.sweeps.put(("person", "adult"), Sweep { next_id: "", due: now() })
  }).contains("never set back")

  state.recount_outdated(now())
  expect state.sweeps.all().keys().map(key => key.1) == ["named"]
  state.sweep("person", "named", now())
  state.recount_outdated(now())
  expect state.sweeps.size() == 0
  expect broken_in(state, "", after => { after.checks_version = 0 }).contains("once for each")
}

type Agency = police | tax
type DebtStep = write(Agency, Slot, Slot) | assign(Agency, Slot) | remove(Slot) | sweep

// The register starts with six unowned debts. A write of the same age moves nothing.
test "each debt is counted once, for its debtor or as unowned, even if it moves during a sweep" (
  steps: List<DebtStep>,
) {
  var state = State {}, expected = Map<Int, (Int, Agency?)>()
  for slot in 0..6 {
    state.save_aged("{slot}", 0)
    expected[slot] = (0, none)
  }

  state.add_constraint("person", "adults", adult())
  state.put_mid_sweep("adult", adult())
  for step in steps + List.filled(4, DebtStep.sweep) + steps.reversed() {
    match step {
      :write(agency, slot, thirds) => {
        age = 3 * thirds
        if state.write_record(agency.name, "person", "{slot}", aged(age), now()).is_accepted()
            and expected.get(slot).map(it => it.0) != age {
          expected[slot] = (age, agency)
        }
      }
      :assign(agency, slot) => {
        key: DebtKey = ("person", "adult", "{slot}")
        if state.sweeps.size() > 0 or not state.debts.has(key) { continue }
        _ = state.assign_debt(key, agency.name, Assignment {
          by: "kadri",
          at: now(),
          note: "yours",
        })

        expected[slot].1 = agency
      }
      :remove(slot) => {
        state.remove_record("person", "{slot}", now())
        expected.swap_remove(slot)
      }
      :sweep => if state.sweeps.size() > 0 { state.sweep("person", "adult", now(), batch: 2) }
    }

    if state.sweeps.size() > 0 { continue }
    debtors = expected.values().filter(it => it.0 < 18).map(it => it.1)
    expect state.unowned_count("person", "adult") == debtors.count(it => it is none)
    for agency in Agency.all {
      expect state.owed_count("person", "adult", agency.name) == debtors.count(it => it == agency)
    }
  }
}

test "a retired constraint's debts are cleared, and no other's" {
  var state = sample()
  state.save_aged("older", 5)
  state.add_constraint("person", "more", adult())
  state.retire_constraint("person", "adult", retirement())
  for _ in 0..2 { state.sweep("person", "adult", now(), batch: 1) }
  expect state.sweeps.size() == 0 and state.debts.size() == 2
  expect state.debt_count("person", "more") == 2
}

test "a sweep is never set back or put off" {
  key: (Text, Text) = ("person", "adult")
  var before = sample()
  before.put_mid_sweep("adult", adult(), next_id: "m")
  expect broken_in(before, "", state => state.sweep("person", "adult", now(), batch: 1)) == ""

  (next_id, delay) = each(("", 1ms), ("m", 1ms), ("old", 1h))
  sweep = Sweep { next_id, due: now() + delay }
  expect broken_in(before, "", state => state.sweeps.put(key, sweep)).contains("never set back")
  expect broken("", state => state.sweeps.put(key, sweep)).contains("never set back")

  late = Retirement { by: "kadri", at: now() + 1h, note: "wrong" }
  expect broken(
    "kadri",
    state => state.retire_constraint("person", "adult", late),
    access.steward_role,
  ).contains("put off")
}

test "a sweep takes a whole batch at a time" {
  (records, batch) = (each(1..8), each(1..4))
  var state = State {}
  for id in 0..records { state.save_aged("{id}", 5) }
  state.put_mid_sweep("adult", adult())

  for _ in 0..records.ceil_div(batch) {
    expect state.debt_count("person", "adult") is none
    state.sweep("person", "adult", now(), batch)
  }

  expect state.debt_count("person", "adult") == records
}

// A new kind of check won't compile until it's listed here.
fn largest_of_its_kind(check: Check) -> Check {
  match check {
    :one_of(on) => {
      values = List.filled_by(300, number => number.zero_pad(1_000))
      choices = json.object().put("kind", "one_of").put("field", on.field).put("values", values)
      json.decode<Check>(choices.finish())
    }
    // These hold only names and numbers.
    :required(_) | :length(_) | :range(_) | :date(_) | :date_order(_) | :personal_code(_) => check
  }
}

fn sample_with_99_more(check: Check, are_retired: Bool) -> State {
  var state = sample()
  for number in 0..99 {
    state.add_constraint("person", "c{number}", Constraint { ..adult(), check })
    if are_retired { state.retire_constraint("person", "c{number}", retirement()) }
  }

  state
}

// Makes a change as tax and checks the rules on it, and fails if that takes over 2 MB.
fn in_little_memory(before: State, make_edit: concurrent fn(edit State)) -> State {
  tasks.isolated(limits: tasks.Limits { memory: 2 << 20 }, () => {
    var after = copy before, tx = saved_state.fake_tx("tax", now())
    make_edit(edit after)
    saved_state.run_rules(before, after, edit tx)
    after
  })
}

// The proofs of silence say nothing of a call that runs out of memory, so this has to.
test "a client's request takes little memory, whatever the constraints hold" (check: Check) {
  var state = sample_with_99_more(largest_of_its_kind(check), are_retired: each(false, true))

  // Unless these fail the check, they take tax through every stage.
  for age in 40..44 {
    state = in_little_memory(state, after => {
      _ = after.applied_to("tax", "person")  // Every read does this.
      _ = after.write_record("tax", "person", "{age}", aged(age), now())
      after.remove_record("person", "{age}", now())
    })
  }
}
