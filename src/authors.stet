// Who wrote what in a record. It's kept for every field, since a constraint may be added later.
import ./checks { Check }
import ./fields { Fields }

// `creator` is none if the record was created before authors were kept. `edits` has the last known
// change to each field, even a removal. They're in the order of saving, since a check may read two.
pub data Authors { creator: Text? = none, edits: List<FieldEdit> = [] }

pub data FieldEdit { field: Text, client: Text }

// The client that last created the record or changed a field that this check reads, if it's known.
pub fn Authors.last_for(self, check: Check) -> Text? {
  if @edits.last_where(it => check.reads(it.field)) is some(last) { last.client } else { @creator }
}

// The authors of a record once this client has changed its fields from `before` to `after`.
pub fn Authors.after_edit(self, client: Str, before: Fields, after: Fields) -> Authors {
  claim every check: Check {
    result.last_for(check)
      == if check.is_affected(before, after) { some(client) } else { @last_for(check) }
  }

  kept = @edits.filter(it => before.get(it.field) == after.get(it.field))
  made = fields.changed(before, after).map(field => FieldEdit { field, client })
  Authors { ..self, edits: kept + made }
}
