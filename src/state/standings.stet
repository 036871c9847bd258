// Where each client stands with each constraint. Standings are only saved through here.
part of state

// Every client starts out observed, whether it or the constraint came first.
pub fn State.standing(self, record_type: Str, name: Str, client: Str) -> Standing {
  @standings.get((record_type, name, client)) else Standing {}
}

// Every request asks this of each constraint, so it doesn't copy the standing's refusals.
fn State.stage(self, record_type: Str, name: Str, client: Str) -> Stage {
  @standings.read((record_type, name, client), it => it.stage) else :observe
}

pub fn State.applied_to(self, client: Str, record_type: Str) -> List<Applied> {
  @in_force(record_type).map((name, constraint) => Applied {
    constraint: name,
    stage: @stage(record_type, name, client),
    check: constraint.check,
  })
}

// Returns false unless `to` is milder than the client's stage.
pub fn State.step_back(
  edit self,
  record_type: Str,
  name: Str,
  client: Str,
  to: Stage,
  decision: Decision,
  now: Moment,
) -> Bool {
  var standing = @standing(record_type, name, client)
  move = standing.step_back(to, decision) else return false
  @save_standing(record_type, name, client, standing, move, now)
  true
}

fn State.save_standing(
  edit self,
  record_type: Str,
  name: Str,
  client: Str,
  standing: Standing,
  move: Move?,
  now: Moment,
) {
  @standings.put((record_type, name, client), standing)
  if move is some(made) {
    @add_to_history((record_type, name, client, standing.moves), made, now)
  }
}
