// Records are only saved and removed through here, so that their authors and debts keep up.
part of state

pub data Record { fields: Fields }

fn State.authors_of(self, record_type: Str, id: Str) -> Authors {
  @authorship.get((record_type, id)) else Authors {}
}

// Saves a write that has been accepted, with its client as the author of what it changed.
fn State.save_write(edit self, client: Str, record_type: Str, write: Write) {
  @authorship.put((record_type, write.id), match write.stored {
    some(stored) => @authors_of(record_type, write.id).after_edit(client, stored, write.proposed)
    none => Authors { creator: client }
  })

  @save_record(record_type, write.id, Record { fields: write.proposed }, write.at)
}

pub fn State.remove_record(edit self, record_type: Str, id: Str, now: Moment) {
  @authorship.remove((record_type, id))
  @save_record(record_type, id, none, now)
}

// Saves a record, or removes it if it's none. Its authors have to be saved first.
fn State.save_record(edit self, record_type: Str, id: Str, record: Record?, now: Moment) {
  claim if (old self).has_exact_debts() { @has_exact_debts() }
  claim identical(self, State { ..old self, records: @records, debts: @debts })
  claim identical(@records.row((record_type, id)), record)
    and @records.differs_only_at(old @records, (record_type, id))

  claim every key: DebtKey {
    (_, name, _) = key
    if key == (record_type, name, id) and @live(record_type, name) is some(constraint) {
      @has_right_debtor(
        old self,
        key,
        constraint.check,
        record is some(saved)
          and is_deciding_write(constraint.check, (old @records).row((record_type, id)), saved),
      )
    } else {
      @debts.row(key) == (old @debts).row(key)
    }
  }

  was = @records.get((record_type, id))
  match record {
    some(saved) => @records.put((record_type, id), saved)
    none => @records.remove((record_type, id))
  }

  spec unsettled = self
  in_force = @in_force(record_type)
  for name, constraint in in_force {
    invariant every other, _ in in_force { _rest.has(other) or @is_settled(record_type, other, id) }
    invariant every key: DebtKey {
      (_, other, _) = key
      if key == (record_type, other, id)
          and not _rest.has(other)
          and in_force.get(other) is some(done) {
        @has_right_debtor(
          unsettled,
          key,
          done.check,
          record is some(saved) and is_deciding_write(done.check, was, saved),
        )
      } else {
        @debts.row(key) == unsettled.debts.row(key)
      }
    }

    is_rewritten = match (was, record) {
      (some(stored), some(saved)) => constraint.check.is_affected(stored.fields, saved.fields)
      else => true
    }

    @settle_debt(record_type, name, constraint.check, id, now, is_rewritten)
  }
}
