// A constraint's debts are exactly the stored records that violate it.
part of state

// A record has a debt exactly when it's a violation, unless it has yet to be swept by today's
// check. A retired constraint's debts are never shown, so they don't matter.
spec fn State.has_exact_debts(self) -> Bool {
  every record_type: Text, name: Text, id: Text {
    is_retired =
      @constraints.row((record_type, name)) is some(constraint) and constraint.retired is not none
    is_ahead = @sweeps.row((record_type, name)) is some(sweep) and id >= sweep.next_id
    is_pending = (is_ahead or @is_outdated((record_type, name)))
      and @constraints.row((record_type, name)) is not none
      and @records.row((record_type, id)) is not none
    if @debts.row((record_type, name, id)) is none {
      is_pending or not @is_violation(record_type, name, id)
    } else {
      is_pending or is_retired or @is_violation(record_type, name, id)
    }
  }
}

// Whether a constraint that's in force is violated by the record that's stored under this id.
// Composing a text takes memory, so a proof can't take it for granted that a check returns.
spec fn State.is_violation(self, record_type: Str, name: Str, id: Str) -> Bool {
  @live(record_type, name) is some(constraint)
    and @records.row((record_type, id)) is some(record)
    and constraint.check.is_violated_by(record.fields) returns _
    and constraint.check.is_violated_by(record.fields)
}
