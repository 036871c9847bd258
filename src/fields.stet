// Names, and the fields that records are made of.
import json { Json }
import unicode

const name_bytes = ascii_set("abcdefghijklmnopqrstuvwxyz0123456789_-")

// The name of a record type, a field, a constraint or a client.
pub type Name = Text
  where 1 <= it.size <= 64 and it.bytes.all(byte => name_bytes.has(byte)),
    "must be 1 to 64 of a-z, 0-9, _ and -"

pub type Kind = text | integer | boolean
pub Kind is Json

// The fields that a record may have.
pub type Layout = Map<Text, Kind>
  where 1 <= it.size <= 100 and it.all((name, _) => Name.of(name) is not none),
    "must have 1 to 100 fields, with names of a-z, 0-9, _ and -"

pub const max_id_bytes = 128
pub type RecordId = Text where 1 <= it.size <= max_id_bytes

// This isn't part of RecordId, since an earlier version saved ids that would fail it.
pub fn may_be_new_id(id: Str) -> Bool { not id.chars.any(it => unicode.category(it) == :control) }

pub const max_text_bytes = 1_000
pub type FieldText = Text where it.size <= max_text_bytes, "must be at most 1,000 bytes"

pub type Value = text(FieldText) | integer(Int) | boolean(Bool)
pub Value is Json { tag = :untagged }

pub table Value.kind(self) -> Kind {
  :text(_)    => :text
  :integer(_) => :integer
  :boolean(_) => :boolean
}

// A record's contents.
pub type Fields = Map<Text, Value>

// What a write does to each field that it names. None removes the field.
pub type Edits = Map<Text, Value?>

// Returns the first edit of a field that the layout doesn't have, or has with another kind.
pub fn misfit(layout: Layout, edits: Edits) -> Text? {
  for name, value in edits {
    kind = layout.get(name) else return name
    if value is some(sent) and sent.kind() != kind { return name }
  }

  none
}

pub fn edited(take fields: Fields, edits: Edits) -> Fields {
  // A field that isn't named stays as it was, so an old violation in it can't block the write.
  claim every name: Text {
    result.get(name) == if edits.get(name) is some(sent) { sent } else { (old fields).get(name) }
  }

  for name, value in edits {
    match value {
      some(sent) => fields[name] = sent
      none => fields.retain((other, _) => other != name)
    }
  }

  fields
}

// The names of the fields that have been set, altered or removed.
pub fn changed(before: Fields, after: Fields) -> List<Text> {
  claim every name: Text { result.has(name) == (before.get(name) != after.get(name)) }

  after.keys().filter(name => before.get(name) != after.get(name))
    + before.keys().filter(name => not after.has(name))
}
