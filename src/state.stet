// The stored data, and the rules that every change to it has to follow.
part debts, writes

import error
import json { Json }
import server/saved_state { Tx }
import server/store { InMemory }
import ./access
import ./checks { Check }
import ./fields { Fields, Layout }
import ./probation { Decision, Failure, Move, Note, Policy, Stage, Standing }
import ./verdict { Applied, Verdict, Write }

pub data RecordType { layout: Layout }

// An agency, which may read and write the records of these types. It has no key once that's
// revoked.
pub data Client { record_types: List<Text>, key_hash: Text? }

pub data ClientIndexes { key_hash: store.Index<Text> }

pub ClientIndexes is store.Indexes<Text, Client> {
  fn add_keys(edit self, _name: Text, client: Client) {
    if client.key_hash is some(hash) { @key_hash.add_unique(hash) }
  }
}

pub data Record { fields: Fields }

// A check and its policy are never edited, since the evidence about a constraint would then be
// about something else.
pub data Constraint {
  check: Check,
  policy: Policy,
  added_by: Text,
  added_at: Moment,
  retired: Retirement? = none,
}

pub data Retirement is Json { by: Text, at: Moment, note: Note }

pub type State {
  pub record_types: store.Table<Text, RecordType> = store.Table(),
  pub clients: store.Table<Text, Client, InMemory, ClientIndexes> = store.Table(),
  pub readonly records: store.Table<(Text, Text), Record> = store.Table(),  // by record type and id
  // by type and name
  pub readonly constraints: store.Table<(Text, Text), Constraint> = store.Table(),

  // By record type, constraint and record id.
  pub readonly debts: store.Table<(Text, Text, Text), Debt> = store.Table(),
  pub readonly sweeps: store.Table<(Text, Text), Sweep, InMemory, SweepIndexes> = store.Table(),

  // By record type, constraint and client.
  pub readonly standings: store.Table<(Text, Text, Text), Standing> = store.Table(),

  // By the standing's key, and which of its moves this was.
  pub readonly history: store.Table<(
    Text,
    Text,
    Text,
    Int,
  ), StageChange, InMemory, HistoryIndexes> = store.Table(),
}

pub State is store.Tables

pub const database = saved_state.Database<State>.new()

pub fn State.is_granted(self, client: Str, record_type: Str) -> Bool {
  @clients.get(client) is some(row) and row.record_types.has(record_type)
}

// The constraints that a record of this type is checked against, in the order of their names.
pub fn State.in_force(self, record_type: Str) -> List<(Text, Constraint)> {
  var found = List<(Text, Constraint)>()
  for ((_, name), constraint) in @constraints.all().under(record_type).to_list() {
    if constraint.retired is none { found.push((name, constraint)) }
  }

  found
}

pub State is saved_state.Stored {
  // A key may be revoked while a request that used it is waiting for its turn.
  fn check_caller(self, user: saved_state.AppUser, _now: Moment) {
    hash = user.key_hash else return
    if @clients.get(user.id)?.key_hash != some(hash) { fail error.new(401, code: "key_revoked") }
  }

  fn rules(before: State, after: State, edit tx: Tx) {
    // A new table won't compile until it's listed here.
    State {
      record_types,
      clients,
      records,
      constraints,
      debts: _,
      sweeps: _,
      standings: _,
      history,
    } = after

    defines_nothing = record_types.all_changes(before.record_types, (_, _, _) => false)
      and clients.all_changes(before.clients, (_, _, _) => false)
      and constraints.all_changes(before.constraints, (_, _, _) => false)
    tx.guard_rule(
      "only a steward defines things",
      tx.role == access.steward_role or defines_nothing,
    )

    only_granted = records.all_changes(
      before.records,
      ((record_type, _), _, _) => before.is_granted(tx.user_id, record_type),
    )
    tx.guard_rule("only a register's clients write to it", only_granted)

    tx.guard_rule(
      "the history is never rewritten",
      history.all_old_rows(before.history, _ => false),
    )
  }
}
