// Only stewards define things, and only the clients that they name write to a register.
part of state

fn State.guard_access(self, before: State, is_steward: Bool, edit tx: Tx) {
  defines_nothing = @record_types.all_changes(before.record_types, (_, _, _) => false)
    and @clients.all_changes(before.clients, (_, _, _) => false)
    and @constraints.all_changes(before.constraints, (_, _, _) => false)
  tx.guard_rule("only a steward defines things", is_steward or defines_nothing)

  only_granted = @records.all_changes(before.records, ((record_type, _), _, _) => {
    before.is_granted(tx.user_id, record_type)
  })

  kept_only_granted = tx.keeps_rule("only a register's clients write to it", only_granted)
  proved require kept_only_granted
}
