// Proves that a constraint that's only observing a client changes none of its replies. Nothing
// calls this code. Each route that a client may use has a proof here, so add one with any new
// route.
import server/http { SignedIn }
import ./access
import ./fields { Edits, Fields }
import ./probation { Standing }
import ./routes/conditions { Condition }
import ./routes/debts
import ./routes/history
import ./routes/paging { Wanted }
import ./routes/records
import ./routes/standings
import ./state { RecordKey, State }
import ./verdict { Applied }

// The constraint with this name, if it warns or refuses this client.
spec fn shown(state: State, client: Str, record_type: Str, name: Str) -> Applied? {
  constraint = try state.live(record_type, name)
  stage = try state.standings.row((record_type, name, client))?.stage
  if stage is :warn | :enforce {
    Applied { constraint: name, stage, check: constraint.check }
  } else {
    none
  }
}

// Two such states may differ in any number of constraints that are observing this client, whatever
// those do to others, and in all of their counters, debts, sweeps and history.
spec fn look_alike(one: State, other: State, client: Str, record_type: Str) -> Bool {
  identical(one.record_types, other.record_types)
    and identical(one.clients, other.clients)
    and identical(one.records, other.records)
    and every name: Text {
      shown(one, client, record_type, name) == shown(other, client, record_type, name)
    }
}

spec fn lists_the_shown(known: [Applied], state: State, client: Str, record_type: Str) -> Bool {
  known.strictly_sorted((a, b) => a.constraint < b.constraint)
    and (every it in known { shown(state, client, record_type, it.constraint) == it })
    and every name: Text {
      if shown(state, client, record_type, name) is some(it) { known.has(it) }
    }
}

fn disclosed_to(state: State, client: Str, record_type: Str) -> List<Applied> {
  claim lists_the_shown(result, state, client, record_type)

  applied = state.applied_to(client, record_type)
  prove applied.strictly_sorted((a, b) => a.constraint < b.constraint)
  verdict.disclosed(applied)
}

proof fn same_lists(
  first: [Applied],
  second: [Applied],
  one: State,
  other: State,
  client: Str,
  record_type: Str,
) {
  require lists_the_shown(first, one, client, record_type)
  require lists_the_shown(second, other, client, record_type)
  require look_alike(one, other, client, record_type)
  claim identical(first, second)

  same_members_sorted(first, second, (a, b) => a.constraint < b.constraint)
}

fn discloses_the_same(one: State, other: State, client: Str, record_type: Str) {
  claim if look_alike(one, other, client, record_type) {
    identical(
      verdict.disclosed(one.applied_to(client, record_type)),
      verdict.disclosed(other.applied_to(client, record_type)),
    )
  }

  (first, second) =
    (disclosed_to(one, client, record_type), disclosed_to(other, client, record_type))
  prove if look_alike(one, other, client, record_type) { identical(first, second) } by {
    same_lists(first, second, one, other, client, record_type)
  }
}

// A failure can give a constraint away too, so it's compared like any other answer.
type Answer<T, E> = reply(T) | failure(E)

fn answer<T, E>(respond: fn() -> T fails E) -> Answer<T, E> {
  :reply(respond() catch e { return :failure(e) })
}

pub fn observing_changes_no_read(
  one: State,
  other: State,
  caller: SignedIn<Text>,
  record_type: Str,
  id: Str,
) -> ProofOnly<Bool> fails nothing {
  claim result

  discloses_the_same(one, other, caller.id, record_type)
  first = answer(() => records.record_for(one, caller, record_type, id))
  second = answer(() => records.record_for(other, caller, record_type, id))
  proof_only(
    if caller.role != access.steward_role and look_alike(one, other, caller.id, record_type) {
      identical(first, second)
    }
  )
}

pub fn observing_changes_no_list(
  one: State,
  other: State,
  caller: SignedIn<Text>,
  record_type: Str,
  wanted: Wanted,
) -> ProofOnly<Bool> fails nothing {
  claim result

  discloses_the_same(one, other, caller.id, record_type)
  first = answer(() => records.listing_for(one, caller, record_type, wanted))
  second = answer(() => records.listing_for(other, caller, record_type, wanted))
  proof_only(
    if caller.role != access.steward_role and look_alike(one, other, caller.id, record_type) {
      identical(first, second)
    }
  )
}

// A client is also told its progress and its count of debts, for the constraints that it's shown.
spec fn has_same_progress(one: State, other: State, client: Str, record_type: Str) -> Bool {
  every name: Text {
    if shown(one, client, record_type, name) is not none {
      stand_alike(one, other, client, record_type, name)
        and one.known_owed_count(record_type, name, client)
          == other.known_owed_count(record_type, name, client)
    }
  }
}

fn views_for(state: State, client: Str, record_type: Str) -> List<standings.OwnView> {
  known = verdict.disclosed(state.applied_to(client, record_type))
  standings.own_views(state, record_type, client, known)
}

fn views_the_same(one: State, other: State, client: Str, record_type: Str) {
  claim if look_alike(one, other, client, record_type)
      and has_same_progress(one, other, client, record_type) {
    identical(views_for(one, client, record_type), views_for(other, client, record_type))
  }

  discloses_the_same(one, other, client, record_type)
  _ = disclosed_to(one, client, record_type)
}

pub fn observing_changes_no_own_constraints(
  one: State,
  other: State,
  caller: SignedIn<Text>,
  record_type: Str,
  wanted: Wanted,
) -> ProofOnly<Bool> fails nothing {
  claim result

  views_the_same(one, other, caller.id, record_type)
  first = answer(() => standings.own_constraints(one, caller, record_type, wanted))
  second = answer(() => standings.own_constraints(other, caller, record_type, wanted))
  proof_only(
    if caller.role != access.steward_role
        and look_alike(one, other, caller.id, record_type)
        and has_same_progress(one, other, caller.id, record_type) {
      identical(first, second)
    }
  )
}

// So a constraint that's only observing gets the same error as one that doesn't exist. Two pages
// can't be compared, since a proof doesn't know which rows the store puts on each.
pub fn observing_changes_no_refusal_of_own_debts(
  one: State,
  other: State,
  client: Str,
  record_type: Str,
  name: Str,
  wanted: Wanted,
) -> ProofOnly<Bool> fails nothing {
  claim result

  discloses_the_same(one, other, client, record_type)
  _ = disclosed_to(one, client, record_type)
  first = answer(() => debts.own_debts(one, client, record_type, name, wanted))
  second = answer(() => debts.own_debts(other, client, record_type, name, wanted))
  proof_only(
    if look_alike(one, other, client, record_type)
        and has_same_progress(one, other, client, record_type) {
      identical(first, second)
        or (shown(one, client, record_type, name) is not none
          and first is :reply(_)
          and second is :reply(_))
    }
  )
}

// The same goes for its history, even if it was stepped back to observe and so has one.
pub fn observing_changes_no_refusal_of_own_history(
  one: State,
  other: State,
  client: Str,
  record_type: Str,
  name: Str,
  wanted: Wanted,
) -> ProofOnly<Bool> fails nothing {
  claim result

  discloses_the_same(one, other, client, record_type)
  _ = disclosed_to(one, client, record_type)
  _ = disclosed_to(other, client, record_type)
  first = answer(() => history.own_history(one, client, record_type, name, wanted))
  second = answer(() => history.own_history(other, client, record_type, name, wanted))
  prove if not one.is_granted(client, record_type) { first is :failure(_) }
  prove if shown(one, client, record_type, name) is none { first is :failure(_) }
  prove if one.is_granted(client, record_type)
      and shown(one, client, record_type, name) is not none {
    first is :reply(_)
  }

  prove if look_alike(one, other, client, record_type) and first is :failure(_) {
    identical(first, second)
  }

  proof_only(
    if look_alike(one, other, client, record_type) {
      if shown(one, client, record_type, name) is none or not one.is_granted(client, record_type) {
        first is :failure(_) and identical(first, second)
      } else {
        first is :reply(_) and second is :reply(_)
      }
    }
  )
}

spec fn have_same_records(one: State, other: State) -> Bool {
  every key: RecordKey { identical(one.records.row(key), other.records.row(key)) }
}

// Whether both have this constraint in force, and the client has the same standing with it.
spec fn stand_alike(one: State, other: State, client: Str, record_type: Str, name: Str) -> Bool {
  key = (record_type, name, client)
  one.live(record_type, name) is some(constraint)
    and other.live(record_type, name) == constraint
    and (one.standings.row(key) else Standing {}) == (other.standings.row(key) else Standing {})
}

// A write also leaves the same records. Otherwise a later reply could differ.
pub fn observing_changes_no_write(
  edit one: State,
  edit other: State,
  client: Str,
  record_type: Str,
  id: Str,
  edits: Edits,
  mode: records.Mode,
  condition: Condition,
  now: Moment,
) -> ProofOnly<Bool> fails nothing {
  claim result

  spec were_alike = look_alike(one, other, client, record_type)
  discloses_the_same(one, other, client, record_type)
  first = answer(() => records.save(edit one, client, record_type, id, edits, mode, condition, now))
  second =
    answer(() => records.save(edit other, client, record_type, id, edits, mode, condition, now))
  prove if were_alike { identical(first, second) }
  prove if were_alike { have_same_records(one, other) }
  proof_only(if were_alike { identical(first, second) and have_same_records(one, other) })
}

proof fn still_stand_alike(
  before: (State, State),
  after: (State, State),
  client: Str,
  record_type: Str,
  id: Str,
  now: Moment,
  name: Str,
) {
  claim every proposed: Fields {
    if look_alike(before.0, before.1, client, record_type)
        and stand_alike(before.0, before.1, client, record_type, name)
        and after.0.is_after_write(before.0, client, record_type, id, proposed, now)
        and after.1.is_after_write(before.1, client, record_type, id, proposed, now) {
      stand_alike(after.0, after.1, client, record_type, name)
    }
  }
}

// And it leaves the same standing with any constraint `shared` that both states have.
pub fn observing_changes_no_standing(
  edit one: State,
  edit other: State,
  client: Str,
  record_type: Str,
  id: Str,
  edits: Edits,
  mode: records.Mode,
  condition: Condition,
  now: Moment,
  shared: Str,
) -> ProofOnly<Bool> fails nothing {
  claim result

  spec were_alike = look_alike(one, other, client, record_type)
    and stand_alike(one, other, client, record_type, shared)
  first = answer(() => records.save(edit one, client, record_type, id, edits, mode, condition, now))
  second =
    answer(() => records.save(edit other, client, record_type, id, edits, mode, condition, now))
  prove if were_alike { (first is :reply(_)) == (second is :reply(_)) }
  proof still_stand_alike((old one, old other), (one, other), client, record_type, id, now, shared)
  proof_only(if were_alike { stand_alike(one, other, client, record_type, shared) })
}

pub fn observing_changes_no_deletion(
  edit one: State,
  edit other: State,
  client: Str,
  record_type: Str,
  id: Str,
  condition: Condition,
  now: Moment,
) -> ProofOnly<Bool> fails nothing {
  claim result

  spec were_alike = look_alike(one, other, client, record_type)
  first = answer(() => records.remove(edit one, client, record_type, id, condition, now))
  second = answer(() => records.remove(edit other, client, record_type, id, condition, now))
  proof_only(if were_alike { identical(first, second) and have_same_records(one, other) })
}
