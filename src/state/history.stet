// The history has a row for each change of a client's stage.
part of state

// `number` counts the changes of every constraint and client, from 1.
pub data StageChange { number: Int, at: Moment, move: Move }

pub data HistoryIndexes { number: store.Index<Int> }

pub HistoryIndexes is store.Indexes<HistoryKey, StageChange> {
  fn add_keys(edit self, _key: HistoryKey, change: StageChange) {
    @number.add_unique(change.number)
  }
}

fn State.add_to_history(edit self, key: HistoryKey, move: Move, now: Moment) {
  @history.insert(key, StageChange { number: @history.size() + 1, at: now, move })
}
