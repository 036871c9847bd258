// The stored data, and the rules that every change to it has to follow.
import server/saved_state { Tx }
import server/store
import ./access
import ./fields { Layout }

pub data RecordType { layout: Layout }

pub type State { pub record_types: store.Table<Text, RecordType> = store.Table() }
pub State is store.Tables

pub const database = saved_state.Database<State>.new()

pub State is saved_state.Stored {
  fn rules(before: State, after: State, edit tx: Tx) {
    // A new table won't compile until it's listed here.
    State { record_types } = after

    defines_nothing = record_types.all_changes(before.record_types, (_, _, _) => false)
    tx.guard_rule(
      "only a steward defines things",
      tx.role == access.steward_role or defines_nothing,
    )
  }
}
