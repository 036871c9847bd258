// The stored data. rules.stet has the rules that every change to it has to follow.
part state/constraints, state/debts, state/history, state/records, state/recounts, state/room
part state/standings, state/sweeps, state/writes
part rules, rules/access, rules/constraints, rules/counting, rules/debtors, rules/debts
part rules/history, rules/moving_back, rules/moving_forward, rules/sweeps

import error
import json { Json }
import runtime
import server/http { Request }
import server/saved_state { Tx }
import server/store { InMemory }
import ./access
import ./authors { Authors }
import ./checks { Check }
import ./fields { Fields, Layout }
import ./probation { Decision, Failure, Move, Note, Policy, Reason, Refusal, Stage, Standing }
import ./verdict { Applied, Verdict, Write }

pub data RecordType { layout: Layout }

// An agency, which may read and write the records of these types. It has no key once that's
// revoked.
pub data Client { record_types: List<Text>, key_hash: Text? }

pub data ClientIndexes { key_hash: store.Index<Text> }

pub ClientIndexes is store.Indexes<Text, Client> {
  fn add_keys(edit self, _name: Text, client: Client) {
    if client.key_hash is some(hash) { @key_hash.add_unique(hash) }
  }
}

// A record type, a constraint and a client.
type StandingKey = (Text, Text, Text)

// A record type, a constraint, a client, and which of that client's moves this was.
pub type HistoryKey = (Text, Text, Text, Int)

pub type State {
  pub record_types: store.Table<Text, RecordType> = store.Table(),
  pub clients: store.Table<Text, Client, InMemory, ClientIndexes> = store.Table(),

  // By record type and id. Authors have their own table, so that older records take no more memory.
  pub readonly records: store.Table<(Text, Text), Record> = store.Table(),
  pub readonly authorship: store.Table<(Text, Text), Authors> = store.Table(),

  // By record type and constraint.
  pub readonly constraints: store.Table<(Text, Text), Constraint> = store.Table(),
  pub readonly sweeps: store.Table<(Text, Text), Sweep, InMemory, SweepIndexes> = store.Table(),

  pub readonly debts: store.Table<DebtKey, Debt, InMemory, DebtIndexes> = store.Table(),

  // The `checks.version` by which the debts were counted, or are being.
  pub readonly checks_version: Int = 0,

  // By record type, constraint and client.
  pub readonly standings: store.Table<(Text, Text, Text), Standing> = store.Table(),

  pub readonly history: store.Table<HistoryKey, StageChange, InMemory, HistoryIndexes> =
    store.Table(),
}

pub State is store.Tables

pub const database = saved_state.Database<State>.new()

pub fn State.is_granted(self, client: Str, record_type: Str) -> Bool {
  // The routes and the rule about them both call this, so only this claim would notice a mistake.
  claim result
    == (@clients.row(client) is some(listed)
      and any name in listed.record_types { name == record_type })

  @clients.get(client) is some(row) and row.record_types.has(record_type)
}
