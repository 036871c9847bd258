import ./checks { OneField, TwoFields }

type Field = born | died | name
type Who = court | police | tax

// Each field has one of two values, or none.
data Version { by: Who, born: Bool?, died: Bool?, name: Bool? }

fn Version.fields(self) -> Fields {
  var record: Fields = Map()
  for at, value in [@born, @died, @name] {
    if value is some(set) { record[Field.all[at].name] = :boolean(set) }
  }

  record
}

test "the last author is the one that a record's whole past shows" (
  first: Version,
  later: List<Version>,
) {
  creator: Text? = if each(true, false) { "{first.by}" } else { none }
  check: Check = each(
    :required(OneField { field: "born" }),
    :date_order(TwoFields { earlier: "born", later: "died" }),
  )

  var authors = Authors { creator }, stored = first.fields(), expected = creator
  for version in later {
    authors = authors.after_edit(version.by.name, stored, version.fields())
    if check.is_affected(stored, version.fields()) { expected = "{version.by}" }
    stored = version.fields()

    expect authors.last_for(check) == expected
    expect authors.edits.size <= Field.all.size
  }
}
