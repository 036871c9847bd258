// The stored data. The parts in state/ read and change it, and rules.stet has the rules that every
// change has to follow.
part state/constraints, state/debts, state/history, state/records, state/recounts, state/room
part state/standings, state/sweeps, state/writes
part rules, rules/access, rules/constraints, rules/counting, rules/debtors, rules/debts
part rules/history, rules/moving_back, rules/moving_forward, rules/sweeps

import error
import json { Json }
import runtime
import server/http { Request }
import server/saved_state { Tx }
import server/store { InMemory }
import ./access
import ./authors { Authors }
import ./checks { Check }
import ./fields { Fields, Layout }
import ./probation { Decision, Failure, Move, Note, Policy, Reason, Refusal, Stage, Standing }
import ./verdict { Applied, Verdict, Write }

pub data RecordType { layout: Layout }

// An agency, which may read and write the records of these types. It has no key once that's
// revoked.
pub data Client { record_types: List<Text>, key_hash: Text? }

pub data ClientIndexes { key_hash: store.Index<Text> }

pub ClientIndexes is store.Indexes<Text, Client> {
  fn add_keys(edit self, _name: Text, client: Client) {
    if client.key_hash is some(hash) { @key_hash.add_unique(hash) }
  }
}

// Keys are tuples, so that the store can walk the rows under their first parts. The compiler can't
// tell two of the same shape apart, so name a key's type, and take it apart by a pattern.
pub type RecordKey = (Text, Text)              // a record type and a record's id
pub type ConstraintKey = (Text, Text)          // a record type and a constraint's name
pub type DebtKey = (Text, Text, Text)          // a constraint's key, and a record's id
pub type DebtorKey = (Text, Text, Text)        // a constraint's key, and the client that owes
pub type StandingKey = (Text, Text, Text)      // a constraint's key, and a client
pub type HistoryKey = (Text, Text, Text, Int)  // a standing's key, and which of its moves this was

pub type State {
  pub record_types: store.Table<Text, RecordType> = store.Table(),
  pub clients: store.Table<Text, Client, InMemory, ClientIndexes> = store.Table(),

  // Authors have their own table, so that older records take no more memory.
  pub readonly records: store.Table<RecordKey, Record> = store.Table(),
  pub readonly authorship: store.Table<RecordKey, Authors> = store.Table(),

  pub readonly constraints: store.Table<ConstraintKey, Constraint> = store.Table(),
  pub readonly sweeps: store.Table<ConstraintKey, Sweep, InMemory, SweepIndexes> = store.Table(),

  pub readonly debts: store.Table<DebtKey, Debt, InMemory, DebtIndexes> = store.Table(),

  // The `checks.version` by which the debts were counted, or are being.
  pub readonly checks_version: Int = 0,

  pub readonly standings: store.Table<StandingKey, Standing> = store.Table(),

  pub readonly history: store.Table<HistoryKey, StageChange, InMemory, HistoryIndexes> =
    store.Table(),
}

pub State is store.Tables

pub const database = saved_state.Database<State>.new()

pub fn State.is_granted(self, client: Str, record_type: Str) -> Bool {
  // The routes and the rule about them both call this, so only this claim would notice a mistake.
  claim result
    == (@clients.row(client) is some(listed)
      and any name in listed.record_types { name == record_type })

  @clients.get(client) is some(row) and row.record_types.has(record_type)
}
