// What a constraint can ask of a record.
import json { Json }
import time { Date }
import unicode
import ./fields { Fields, FieldText, Kind, Layout, Name, Value }

// Only `required` minds a missing field.
pub type Check =
  | required(OneField)
  | length(Bounds)
  | range(Bounds)
  | one_of(Choices)
  | date(OneField)
  | date_order(TwoFields)
  | personal_code(OneField)

pub Check is Json { tag = :member("kind") }

pub data OneField { field: Name }
pub data TwoFields { earlier: Name, later: Name }

// Both ends are included.
pub data Bounds { field: Name, min: Int? = none, max: Int? = none }

pub type Allowed = List<FieldText> where 1 <= it.size <= 300

// Each request copies its register's checks several times, so the copies share this list.
pub data Choices { field: Name, values: Frozen<Listed> }

// Only `sent` is saved or shown. `composed` has the NFC of each value that wasn't sent in that
// form, since composing a long list for every record would take a request past its time.
pub type Listed { sent: Allowed, composed: List<Text> }

pub Listed is StandIn {
  rejection = "must have 1 to 300 values"

  fn stand_in(self) -> List<FieldText> { copy @sent }

  fn from_stand_in(take values: List<FieldText>) -> Listed? {
    sent = try Allowed.of(values)
    composed = sent.filter_map(value => {
      nfc = unicode.nfc(value)
      if nfc == value { none } else { some(nfc) }
    })

    Listed { sent, composed }
  }
}

fn Listed.has(self, nfc: Str) -> Bool { @sent.any(value => value == nfc) or @composed.has(nfc) }

pub fn Check.is_violated_by(self, record: Fields) -> Bool {
  match self {
    :required(on) => match record.get(on.field) {
      none => true
      some(:text(text)) => text.is_blank()
      some(:integer(_)) | some(:boolean(_)) => false
    }
    :length(on) => composed_at(record, on.field) is some(text) and not on.has(text.char_count())
    :range(on) => record.get(on.field) is some(:integer(number)) and not on.has(number)
    :one_of(on) => composed_at(record, on.field) is some(text) and not on.values.value.has(text)
    :date(on) => text_at(record, on.field) is some(text) and Date.parse(text) is none
    :date_order(on) => text_at(record, on.earlier) is some(earlier)
      and text_at(record, on.later) is some(later)
      and not are_dates_in_order(earlier, later)
    :personal_code(on) => text_at(record, on.field) is some(text) and not is_personal_code(text)
  }
}

// Raise this whenever a check comes to judge some value differently, and note that below. Its
// stored debts are then counted again.
pub const version = 1

pub table Check.last_changed_in(self) -> Int {
  :required(_) or :length(_) or :one_of(_) => 1
  else                                     => 0
}

spec fn Check.field_names(self) -> [Text] {
  match self {
    :required(on) | :date(on) | :personal_code(on) => [on.field]
    :length(on) | :range(on) => [on.field]
    :one_of(on) => [on.field]
    :date_order(on) => [on.earlier, on.later]
  }
}

pub fn Check.reads(self, field: Str) -> Bool {
  claim result == any name in @field_names() { name == field }

  match self {
    :required(on) | :date(on) | :personal_code(on) => field == on.field
    :length(on) | :range(on) => field == on.field
    :one_of(on) => field == on.field
    :date_order(on) => field == on.earlier or field == on.later
  }
}

// Whether a record gives this check something to judge. For `required`, a missing field does.
pub fn Check.has_input(self, record: Fields) -> Bool {
  claim result == (self is :required(_) or every name in @field_names() { record.has(name) })

  // So leaving such a record unchecked can't let a violation in.
  claim result or not @is_violated_by(record)

  match self {
    :required(_) => true
    :date(on) | :personal_code(on) => record.has(on.field)
    :length(on) | :range(on) => record.has(on.field)
    :one_of(on) => record.has(on.field)
    :date_order(on) => record.has(on.earlier) and record.has(on.later)
  }
}

// Whether two versions of a record differ in a field that this check reads.
pub fn Check.is_affected(self, before: Fields, after: Fields) -> Bool {
  claim result == any name in @field_names() { before.get(name) != after.get(name) }

  // An edit that doesn't affect a check can neither bring in a violation nor mend one.
  claim result or @is_violated_by(before) == @is_violated_by(after)

  match self {
    :required(on) | :date(on) | :personal_code(on) => before.get(on.field) != after.get(on.field)
    :length(on) | :range(on) => before.get(on.field) != after.get(on.field)
    :one_of(on) => before.get(on.field) != after.get(on.field)
    :date_order(on) =>
      before.get(on.earlier) != after.get(on.earlier) or before.get(on.later) != after.get(on.later)
  }
}

// Whether this check makes sense for records with this layout.
pub fn Check.suits(self, layout: Layout) -> Bool {
  match self {
    :required(on) => layout.has(on.field)
    :length(on) => layout.get(on.field) == :text
      and on.is_sensible()
      and (on.max else 0) >= 0
      and (on.min else 0) <= fields.max_text_bytes
    :range(on) => layout.get(on.field) == :integer and on.is_sensible()
    :one_of(on) => layout.get(on.field) == :text
    :date(on) | :personal_code(on) => layout.get(on.field) == :text
    :date_order(on) =>
      layout.get(on.earlier) == :text and layout.get(on.later) == :text and on.earlier != on.later
  }
}

// What a client is told when a record violates this check.
pub fn Check.message(self) -> Text {
  match self {
    :required(on) => "{on.field} is required"
    :length(on) => "the length of {on.field} must be {on.wording()}"
    :range(on) => "{on.field} must be {on.wording()}"
    :one_of(on) => "{on.field} must be one of the allowed values"
    :date(on) => "{on.field} must be a date, as YYYY-MM-DD"
    :date_order(on) => "{on.earlier} must be a date no later than {on.later}"
    :personal_code(on) => "{on.field} must be an Estonian personal code"
  }
}

fn text_at(record: Fields, field: Str) -> Str? {
  from record

  if record.get(field) is some(:text(text)) { text } else { none }
}

fn composed_at(record: Fields, field: Str) -> Text? { unicode.nfc(try text_at(record, field)) }

fn Bounds.has(self, number: Int) -> Bool {
  not (@min is some(low) and number < low) and not (@max is some(high) and number > high)
}

fn Bounds.is_sensible(self) -> Bool {
  match (@min, @max) {
    (some(low), some(high)) => low <= high
    (none, none) => false
    else => true
  }
}

fn Bounds.wording(self) -> Text {
  var limits = List<Text>()
  if @min is some(low) { limits.push("at least {low}") }
  if @max is some(high) { limits.push("at most {high}") }
  limits.join(" and ")
}

fn are_dates_in_order(earlier: Str, later: Str) -> Bool {
  Date.parse(earlier) is some(first) and Date.parse(later) is some(second) and first <= second
}

// An Estonian personal code (isikukood) is GYYMMDDSSSC: a digit for the sex and the century, the
// date of birth, a serial number and a check digit.
fn is_personal_code(text: Str) -> Bool {
  if text.size != 11 or not text.bytes.all(byte => byte.is_digit()) { return false }
  digits = text.bytes.map(byte => Int(byte) - Int('0'))
  if not (1 <= digits[0] <= 8) { return false }

  year = 1800 + (digits[0] - 1) / 2 * 100 + digits[1] * 10 + digits[2]
  born = Date.of(year, digits[3] * 10 + digits[4], digits[5] * 10 + digits[6])
  born is not none and digits[10] == check_digit(digits[..10])
}

// The weights run from 1 to 9 and wrap round. If they give 10, they start again from 3.
fn check_digit(digits: [Int]) -> Int {
  for first_weight in [1, 3] {
    var sum = 0
    for at, digit in digits { sum += digit * ((first_weight - 1 + at) % 9 + 1) }
    if sum % 11 < 10 { return sum % 11 }
  }

  0
}
