// What a write's client is told, and what the write says about that client.
import ./checks { Check }
import ./fields { Fields }
import ./probation { Failure, Outcome, Stage }

// A constraint as it applies to one client.
pub data Applied { constraint: Text, stage: Stage, check: Check }

// `stored` is the record before the write, unless it's new. `proposed` is what the write would
// leave.
pub data Write { id: Text, at: Moment, stored: Fields?, proposed: Fields }

// `refusals` and `warnings` are the violations that the write brings in. `debts` also has those
// that it leaves alone.
pub data Verdict { refusals: List<Applied>, warnings: List<Applied>, debts: List<Applied> }

pub fn Verdict.is_accepted(self) -> Bool { @refusals.is_empty() }

// Whether this write is evidence about the check. An unrelated edit isn't, and nor is a resent
// value, or a record that lacks a field for it to check.
pub fn Write.tests(self, check: Check) -> Bool {
  if not check.has_input(@proposed) { return false }
  stored = @stored else return true
  check.is_affected(stored, @proposed)
}

// The constraints that a client may know about.
pub fn disclosed(applied: [Applied]) -> List<Applied> { applied.filter(it => it.stage != :observe) }

pub fn violated(applied: [Applied], record: Fields) -> List<Applied> {
  applied.filter(it => it.check.is_violated_by(record))
}

pub fn judge(applied: [Applied], write: Write) -> Verdict {
  claim result.is_accepted() == every it in applied {
    not (it.stage == :enforce and write.tests(it.check) and it.check.is_violated_by(write.proposed))
  }

  // The client is told of just the constraints that refuse or warn, and of just the true debts.
  claim every it: Applied {
    is_broken = applied.has(it) and it.check.is_violated_by(write.proposed)
    is_new = is_broken and write.tests(it.check)
    result.refusals.has(it) == (is_new and it.stage == :enforce)
      and result.warnings.has(it) == (is_new and it.stage == :warn)
      and result.debts.has(it) == (is_broken and it.stage is :warn | :enforce)
  }

  debts = violated(disclosed(applied), write.proposed)
  Verdict {
    refusals: debts.filter(it => it.stage == :enforce and write.tests(it.check)),
    warnings: debts.filter(it => it.stage == :warn and write.tests(it.check)),
    debts,
  }
}

// Two lists that differ only in their observing constraints give the same verdict.
pub proof fn observing_changes_no_verdict(
  some_list: [Applied],
  other_list: [Applied],
  write: Write,
) {
  require some_list.filter(it => it.stage is :warn | :enforce)
    == other_list.filter(it => it.stage is :warn | :enforce)

  claim judge(some_list, write) == judge(other_list, write)
}

// Returns none if the write doesn't count for this check. One that another constraint refused can
// fail but can't be clean, or a client could earn a stage by retrying it.
pub fn outcome(check: Check, write: Write, is_accepted: Bool) -> Outcome? {
  if not write.tests(check) { return none }
  if check.is_violated_by(write.proposed) {
    return :failed(Failure { record: write.id, at: write.at })
  }

  if is_accepted { :clean(write.id) } else { none }
}
