// The stored data. invariants.stet has the rules that every change to it has to follow.
part counting_rules, debtor_rules, debts, invariants, room, stage_rules, writes

import error
import json { Json }
import runtime
import server/http { Request }
import server/saved_state { Tx }
import server/store { InMemory }
import ./access
import ./authors { Authors }
import ./checks { Check }
import ./fields { Fields, Layout }
import ./probation { Decision, Failure, Move, Note, Policy, Reason, Refusal, Stage, Standing }
import ./verdict { Applied, Verdict, Write }

pub data RecordType { layout: Layout }

// An agency, which may read and write the records of these types. It has no key once that's
// revoked.
pub data Client { record_types: List<Text>, key_hash: Text? }

pub data ClientIndexes { key_hash: store.Index<Text> }

pub ClientIndexes is store.Indexes<Text, Client> {
  fn add_keys(edit self, _name: Text, client: Client) {
    if client.key_hash is some(hash) { @key_hash.add_unique(hash) }
  }
}

pub data Record { fields: Fields }

// A check and its policy are never edited, since the evidence about a constraint would then be
// about something else.
pub data Constraint {
  check: Check,
  policy: Policy,
  added_by: Text,
  added_at: Moment,
  retired: Retirement? = none,
}

pub data Retirement is Json { by: Text, at: Moment, note: Note }

// A record type, a constraint, a client, and which of that client's moves this was.
pub type HistoryKey = (Text, Text, Text, Int)

pub type State {
  pub record_types: store.Table<Text, RecordType> = store.Table(),
  pub clients: store.Table<Text, Client, InMemory, ClientIndexes> = store.Table(),

  // By record type and id. Authors have their own table, so that older records take no more memory.
  pub readonly records: store.Table<(Text, Text), Record> = store.Table(),
  pub readonly authorship: store.Table<(Text, Text), Authors> = store.Table(),

  // By record type and constraint.
  pub readonly constraints: store.Table<(Text, Text), Constraint> = store.Table(),
  pub readonly sweeps: store.Table<(Text, Text), Sweep, InMemory, SweepIndexes> = store.Table(),

  pub readonly debts: store.Table<DebtKey, Debt, InMemory, DebtIndexes> = store.Table(),

  // The `checks.version` by which the debts were counted, or are being.
  pub readonly checks_version: Int = 0,

  // By record type, constraint and client.
  pub readonly standings: store.Table<(Text, Text, Text), Standing> = store.Table(),

  pub readonly history: store.Table<HistoryKey, StageChange, InMemory, HistoryIndexes> =
    store.Table(),
}

pub State is store.Tables

pub const database = saved_state.Database<State>.new()

pub fn State.is_granted(self, client: Str, record_type: Str) -> Bool {
  // The routes and the rule about them both call this, so only this claim would notice a mistake.
  claim result
    == (@clients.row(client) is some(listed)
      and any name in listed.record_types { name == record_type })

  @clients.get(client) is some(row) and row.record_types.has(record_type)
}

// The constraint with this name, unless it's retired.
pub spec fn State.live(self, record_type: Str, name: Str) -> Constraint? {
  constraint = try @constraints.row((record_type, name))
  if constraint.retired is none { constraint } else { none }
}

// The constraints that a record of this type is checked against, in the order of their names.
pub fn State.in_force(self, record_type: Str) -> Map<Text, Constraint> {
  claim every name: Text { result.get(name) == @live(record_type, name) }
  claim result.keys().strictly_sorted((a, b) => a < b)

  var found = Map<Text, Constraint>()
  keys = @constraints.keys_in(:under(record_type))
  for done, key in keys {
    invariant every name: Text {
      not found.has(name) or found.get(name) == @live(record_type, name)
    }

    invariant every at in 0..done { found.get(keys[at].1) == @live(record_type, keys[at].1) }
    invariant found.keys().strictly_sorted((a, b) => a < b)
    invariant done == keys.size or every name in found.keys() { name < keys[done].1 }

    if @constraints.get(key) is some(constraint) and constraint.retired is none {
      found[key.1] = constraint
    }
  }

  found
}
