// A client's write, and what it does to that client's standing.
part of state

// Every client starts out observed, whether it or the constraint came first.
pub fn State.standing(self, record_type: Str, name: Str, client: Str) -> Standing {
  @standings.get((record_type, name, client)) else Standing {}
}

pub fn State.applied_to(self, client: Str, record_type: Str) -> List<Applied> {
  @in_force(record_type).map(((name, constraint)) => Applied {
    constraint: name,
    stage: @standing(record_type, name, client).stage,
    check: constraint.check,
  })
}

// Saves the record unless it's refused, and counts the write either way. A move that the write
// causes applies from the next one.
pub fn State.write_record(
  edit self,
  client: Str,
  record_type: Str,
  id: Str,
  proposed: Fields,
  now: Moment,
) -> Verdict {
  write = Write { stored: @records.get((record_type, id))?.fields, proposed }
  judged = verdict.judge(@applied_to(client, record_type), write)

  failure = Failure { record: id, at: now }
  for (name, constraint) in @in_force(record_type) {
    outcome = verdict.outcome(constraint.check, write, judged.is_accepted(), failure) else continue
    var standing = @standing(record_type, name, client)
    _ = standing.count(constraint.policy, outcome)
    @standings.put((record_type, name, client), standing)
  }

  if judged.is_accepted() {
    @save_record(record_type, id, Record { fields: proposed }, now)
  }

  judged
}
