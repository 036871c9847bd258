// A client's write, and what it does to that client's standing.
part of state

// `number` counts the changes of every constraint and client, from 1.
pub data StageChange { number: Int, at: Moment, move: Move }

pub data HistoryIndexes { number: store.Index<Int> }

pub HistoryIndexes is store.Indexes<(Text, Text, Text, Int), StageChange> {
  fn add_keys(edit self, _key: (Text, Text, Text, Int), change: StageChange) {
    @number.add_unique(change.number)
  }
}

// Every client starts out observed, whether it or the constraint came first.
pub fn State.standing(self, record_type: Str, name: Str, client: Str) -> Standing {
  @standings.get((record_type, name, client)) else Standing {}
}

pub fn State.applied_to(self, client: Str, record_type: Str) -> List<Applied> {
  @in_force(record_type).map(((name, constraint)) => Applied {
    constraint: name,
    stage: @standing(record_type, name, client).stage,
    check: constraint.check,
  })
}

// Saves the record unless it's refused, and counts the write either way. A move that the write
// causes applies from the next one.
pub fn State.write_record(
  edit self,
  client: Str,
  record_type: Str,
  id: Str,
  proposed: Fields,
  now: Moment,
) -> Verdict {
  write = Write { stored: @records.get((record_type, id))?.fields, proposed }
  judged = verdict.judge(@applied_to(client, record_type), write)

  failure = Failure { record: id, at: now }
  for (name, constraint) in @in_force(record_type) {
    outcome = verdict.outcome(constraint.check, write, judged.is_accepted(), failure) else continue
    var standing = @standing(record_type, name, client)
    move = standing.count(constraint.policy, outcome)
    @save_standing(record_type, name, client, standing, move, now)
  }

  if judged.is_accepted() {
    @save_record(record_type, id, Record { fields: proposed }, now)
  }

  judged
}

// Returns false unless `to` is milder than the client's stage.
pub fn State.step_back(
  edit self,
  record_type: Str,
  name: Str,
  client: Str,
  to: Stage,
  decision: Decision,
  now: Moment,
) -> Bool {
  var standing = @standing(record_type, name, client)
  move = standing.step_back(to, decision) else return false
  @save_standing(record_type, name, client, standing, move, now)
  true
}

fn State.save_standing(
  edit self,
  record_type: Str,
  name: Str,
  client: Str,
  standing: Standing,
  move: Move?,
  now: Moment,
) {
  @standings.put((record_type, name, client), standing)
  if move is some(made) {
    change = StageChange { number: @history.size() + 1, at: now, move: made }
    @history.insert((record_type, name, client, standing.moves), change)
  }
}
