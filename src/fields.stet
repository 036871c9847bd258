// Names, and the fields that records are made of.
import json { Json }

const name_bytes = ascii_set("abcdefghijklmnopqrstuvwxyz0123456789_-")

// The name of a record type, a field, a constraint or a client.
pub type Name = Text
  where 1 <= it.size <= 64 and it.bytes.all(byte => name_bytes.has(byte)),
    "must be 1 to 64 of a-z, 0-9, _ and -"

pub type Kind = text | integer | boolean
pub Kind is Json

// The fields that a record may have.
pub type Layout = Map<Text, Kind>
  where 1 <= it.size <= 100 and it.all((name, _) => Name.of(name) is not none),
    "must have 1 to 100 fields, with names of a-z, 0-9, _ and -"
