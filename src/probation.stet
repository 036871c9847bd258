// How one client moves through one constraint's stages.
part evidence

import json { Json }
import server/store

pub table Stage | strictness: Int {
  observe       | 0
  warn          | 1
  enforce       | 2
}

pub Stage is Json

pub type WriteCount = Int where it >= 1
pub type Window = Int where 1 <= it <= 1_000

// A client moves forward after a run of clean writes, and back if `surge_refusals` different
// records were refused in its window, which is its last `surge_window` checked writes. Another
// refusal of a record that's in the window is a repeat, and takes no place there.
pub data Policy {
  writes_to_warn: WriteCount = 100,
  writes_to_enforce: WriteCount = 1_000,
  surge_refusals: Window = 10,
  surge_window: Window = 50,
} where surge_refusals <= surge_window, "surge_refusals can't be more than surge_window"

pub Policy is Json

// The run of clean writes that takes a client out of this stage, unless it's the last.
pub fn Policy.run_needed(self, stage: Stage) -> Int? {
  match stage {
    :observe => @writes_to_warn
    :warn => @writes_to_enforce
    :enforce => none
  }
}

pub data Failure is Json { record: Text, at: Moment }

// What one checked write showed.
pub type Outcome = clean(record: Text) | failed(Failure)

pub type Reason = clean_run(CleanRun) | surge(Surge) | steward(Decision)
pub Reason is Json { tag = :member("kind") }

pub data CleanRun { clean_writes: Int, needed: Int }
pub data Surge { refusals: Int, within_writes: Int }

// A steward's reason, for the auditors.
pub type Note = Text where not it.is_blank() and it.size <= 1_000, "must be 1 to 1,000 bytes"
pub data Decision { by: Text, note: Note }

pub data Move { from: Stage, to: Stage, reason: Reason }

// `place` numbers the client's checked writes, other than repeats. `record` is none if this comes
// from a StandingV1, and then nothing is a repeat of it.
pub data Refusal { place: Int, record: Text? }

pub data Standing {
  stage: Stage = :observe,
  moves: Size = 0,
  checked: Size = 0,
  failures: Size = 0,  // including the refusals
  refusals: Size = 0,  // including the repeats
  repeats: Size = 0,
  last_failure: Failure? = none,

  // These start again in each stage. A refusal is kept until it leaves the window.
  clean_run: Size = 0,
  last_in_run: Text? = none,  // its last record, unless it's empty or an earlier version saved it
  recent_refusals: List<Refusal> = [],
}

pub Standing is store.Row {
  version = 2
  fn upgrade(take old: StandingV1) -> Standing {
    Standing {
      stage: old.stage,
      moves: old.moves,
      checked: old.checked,
      failures: old.failures,
      refusals: old.refusals,
      repeats: 0,
      last_failure: old.last_failure,
      clean_run: old.clean_run,
      last_in_run: none,
      recent_refusals: old.recent_refusals.map(place => Refusal { place, record: none }),
    }
  }
}

// This kept a refusal as the value that it gave `checked`.
data StandingV1 {
  stage: Stage = :observe,
  moves: Size = 0,
  checked: Size = 0,
  failures: Size = 0,
  refusals: Size = 0,
  last_failure: Failure? = none,
  clean_run: Size = 0,
  recent_refusals: List<Int> = [],
}

pub StandingV1 is store.Row

// Whether a client has made enough clean writes, in all, for its stage and for the run that it's
// on.
pub spec fn Standing.is_earned(self, policy: Policy) -> Bool {
  spent = match @stage {
    :observe => 0
    :warn => policy.writes_to_warn
    :enforce => policy.writes_to_warn + policy.writes_to_enforce
  }

  @checked - @failures >= spent + @clean_run
}

spec fn Standing.holds_refusal_of(self, record: Str) -> Bool {
  @recent_refusals.any(it => it.record == record)
}

// The stage that one more checked write leads to.
spec fn Standing.stage_after(self, policy: Policy, outcome: Outcome) -> Stage {
  opaque

  run = @clean_run + 1
  place = @checked - @repeats + 1
  is_surge = 1 + @recent_refusals.count(it => it.place > place - policy.surge_window)
    >= policy.surge_refusals
  match (@stage, outcome) {
    (_, :clean(record)) if @last_in_run == record => @stage
    (:observe, :clean(_)) if run >= policy.writes_to_warn => :warn
    (:warn, :clean(_)) if run >= policy.writes_to_enforce => :enforce
    (:enforce, :failed(failure)) if is_surge and not @holds_refusal_of(failure.record) => :warn
    else => @stage
  }
}

// Whether this is `was` with one more checked write.
pub spec fn Standing.is_after_outcome(
  self,
  was: Standing,
  policy: Policy,
  outcome: Outcome,
) -> Bool {
  @stage == was.stage_after(policy, outcome) and @checked == was.checked + 1 and match outcome {
    :clean(record) => @failures == was.failures
      and @refusals == was.refusals
      and @last_failure == was.last_failure
      and if @stage == was.stage {
        @last_in_run == record
          and @clean_run == was.clean_run + if was.last_in_run == record { 0 } else { 1 }
      } else {
        @clean_run == 0 and @last_in_run is none
      }
    :failed(failure) => @failures == was.failures + 1
      and @refusals == was.refusals + (if was.stage == :enforce { 1 } else { 0 })
      and @last_failure == failure
      and @clean_run == 0
      and @last_in_run is none
  }
}

// Counts one checked write, and returns the move that it caused, if any.
pub fn Standing.count(edit self, policy: Policy, outcome: Outcome) -> Move? {
  claim @is_after_outcome(old self, policy, outcome)
  claim if (old self).is_earned(policy) { @is_earned(policy) }

  // Every change of stage is reported, and nothing else is.
  claim match result {
    some(move) => move.from == old @stage
      and move.to == @stage
      and move.from != move.to
      and @moves == old @moves + 1
    none => @stage == old @stage and @moves == old @moves
  }

  @checked += 1
  match outcome {
    :clean(record) => @count_clean(policy, record)
    :failed(failure) => @count_failure(policy, failure)
  }
}

fn Standing.count_clean(edit self, policy: Policy, record: Str) -> Move? {
  @slide_window(policy)
  if @last_in_run == record { return none }

  @clean_run += 1
  @last_in_run = record
  needed = try policy.run_needed(@stage)
  if @clean_run < needed { return none }

  next: Stage = if @stage == :observe { :warn } else { :enforce }
  @move_to(next, :clean_run(CleanRun { clean_writes: @clean_run, needed }))
}

fn Standing.count_failure(edit self, policy: Policy, failure: Failure) -> Move? {
  @failures += 1
  @last_failure = failure
  @restart_run()
  if @stage != :enforce { return none }

  @refusals += 1
  if @recent_refusals.any(it => it.record == failure.record) {
    @repeats += 1
    return none
  }

  @slide_window(policy)
  @recent_refusals.push(Refusal { place: @checked - @repeats, record: failure.record })
  if @recent_refusals.size < policy.surge_refusals { return none }

  surge = Surge { refusals: @recent_refusals.size, within_writes: policy.surge_window }
  @move_to(:warn, :surge(surge))
}

fn Standing.restart_run(edit self) {
  @clean_run = 0
  @last_in_run = none
}

// Gives the write that has just been counted its place in the window.
fn Standing.slide_window(edit self, policy: Policy) {
  expired = @checked - @repeats - policy.surge_window
  @recent_refusals.retain(it => it.place > expired)
}

// A steward may ease a constraint for a client, but only evidence tightens one. Returns none unless
// `to` is a milder stage.
pub fn Standing.step_back(edit self, to: Stage, decision: Decision) -> Move? {
  claim (result is not none)
    == ((old @stage, to) is (:enforce, :warn) | (:enforce | :warn, :observe))
  claim result is none or @stage == to

  if to.strictness >= @stage.strictness { return none }
  @move_to(to, :steward(decision))
}

fn Standing.move_to(edit self, to: Stage, take reason: Reason) -> Move {
  move = Move { from: @stage, to, reason }
  @stage = to
  @moves += 1
  @restart_run()
  @recent_refusals.clear()
  move
}
