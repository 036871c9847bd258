fn passes(check: Str, record: Str) -> Bool {
  not json.decode<Check>(check).is_violated_by(json.decode<Fields>(record))
}

test "required wants a value that isn't blank" {
  check = `{"kind":"required","field":"a"}`
  expect passes(check, each(`{"a":"x"}`, `{"a":0}`, `{"a":false}`))
  expect not passes(check, each(`{"b":"x"}`, `{"a":""}`, `{"a":" \t\u00a0"}`))
  expect not passes(check, `{"a":"\u200b \u200c\u0085\u200d\u3000\u2060\ufeff"}`)
  expect passes(check, each(`{"a":"\u200e"}`, `{"a":"\u2061"}`, `{"a":"\u00ad"}`))
}

test "length counts characters, and includes both ends" {
  check = `{"kind":"length","field":"a","min":2,"max":3}`
  expect passes(check, each(`{}`, `{"a":"ab"}`, `{"a":"õäö"}`))
  expect not passes(check, each(`{"a":"õ"}`, `{"a":"abcd"}`))
}

test "range includes both ends, and may have only one" {
  check = `{"kind":"range","field":"a","min":0,"max":120}`
  expect passes(check, each(`{}`, `{"a":0}`, `{"a":120}`))
  expect not passes(check, each(`{"a":-1}`, `{"a":121}`))
  expect passes(`{"kind":"range","field":"a","min":0}`, `{"a":9223372036854775807}`)
  expect passes(`{"kind":"range","field":"a","max":0}`, `{"a":-9223372036854775808}`)
}

test "one_of minds capitals" {
  check = `{"kind":"one_of","field":"a","values":["EE","FI"]}`
  expect passes(check, each(`{}`, `{"a":"FI"}`))
  expect not passes(check, each(`{"a":"ee"}`, `{"a":""}`))
}

// Each letter is one character in NFC, and is given with three ways to write it.
table Letter      | composed: Str | decomposed: Str            | other: Str {
  o               | "o"           | "o"                        | "o"
  k               | "K"           | "K"                        | "\u{212a}"
  o_tilde         | "\u{f5}"      | "o\u{303}"                 | "o\u{303}"
  capital_o_tilde | "\u{d5}"      | "O\u{303}"                 | "O\u{303}"
  two_marks       | "\u{1ed9}"    | "o\u{323}\u{302}"          | "\u{f4}\u{323}"
  hangul          | "\u{d55c}"    | "\u{1112}\u{1161}\u{11ab}" | "\u{d558}\u{11ab}"
  wide_o          | "\u{ff4f}"    | "\u{ff4f}"                 | "\u{ff4f}"
}

type Form = Int where 0 <= it <= 2
type Word = List<Letter> where it.size <= 100

fn spelled(word: Word, form: Form) -> Text {
  word.map(letter => "{[letter.composed, letter.decomposed, letter.other][form]}").join("")
}

fn holding(text: Str) -> Text { json.object().put("a", text).finish() }

test "length counts letters, however they're written" (word: Word, form: Form) {
  check = json.object()
    .put("kind", "length")
    .put("field", "a")
    .put("min", word.size)
    .put("max", word.size)
  expect passes(check.finish(), holding(spelled(word, form)))
}

test "one_of compares letters, however either side writes them" (
  listed: [(Word, Form); 3],
  other: Word,
  form: Form,
) {
  values = listed.map(it => spelled(it.0, it.1))
  check = json.object().put("kind", "one_of").put("field", "a").put("values", values).finish()
  for (word, _) in listed { expect passes(check, holding(spelled(word, form))) }
  expect passes(check, holding(spelled(other, form))) == listed.any(it => it.0 == other)
}

test "a text's composed form may be longer than a field can hold" {
  longest = "\u{344}".repeat(500)  // Each of these becomes two characters.
  listing = json.object().put("kind", "one_of").put("field", "a").put("values", [longest]).finish()
  expect passes(listing, holding(longest)) and not passes(listing, holding(longest[2..]))
  expect passes(`{"kind":"length","field":"a","min":1000}`, holding(longest))
}

test "a date is a day that exists" {
  check = `{"kind":"date","field":"a"}`
  expect passes(check, each(`{}`, `{"a":"2024-02-29"}`, `{"a":"9999-12-31"}`))
  expect not passes(check, each(`{"a":"2023-02-29"}`, `{"a":"24.02.1918"}`, `{"a":""}`))
}

test "date_order allows a tie, and wants dates if it has both fields" {
  check = `{"kind":"date_order","earlier":"a","later":"b"}`
  expect passes(check, `{"a":"1999-12-31","b":"2000-01-01"}`)
  expect passes(check, each(`{"a":"2000-01-01","b":"2000-01-01"}`, `{"a":"x"}`, `{"b":"x"}`))
  expect not passes(check, each(`{"a":"2000-01-02","b":"2000-01-01"}`, `{"a":"1","b":"2"}`))
}

test "a personal code has a real birthday and the right check digit" {
  // The second needs the second set of weights, and with the third both sets give 10.
  expect is_personal_code(each("37605030299", "49001010093", "49001010580"))
  expect not is_personal_code(each("37605030298", "3760503029", "376050302990", "3760503029x", ""))

  // These all have the right check digit. 2000 was a leap year, and 1900 wasn't.
  expect is_personal_code("50002290002")
  expect not is_personal_code(each("30002290000", "37613030293", "97605030294", "07605030296"))
}

fn suits_person(check: Str) -> Bool {
  json.decode<Check>(check)
    .suits(json.decode<Layout>(`{"born":"text","died":"text","age":"integer"}`))
}

test "a check has to name fields of the right kind, and bounds that can be met" {
  expect suits_person(
    each(
      `{"kind":"required","field":"age"}`,
      `{"kind":"range","field":"age","min":1,"max":1}`,
      `{"kind":"date_order","earlier":"born","later":"died"}`,
    )
  )
  expect not suits_person(
    each(
      `{"kind":"required","field":"height"}`,
      `{"kind":"range","field":"born","min":1}`,
      `{"kind":"range","field":"age","min":2,"max":1}`,
      `{"kind":"range","field":"age"}`,
      `{"kind":"length","field":"age","max":1}`,
      `{"kind":"length","field":"born","max":-1}`,
      `{"kind":"one_of","field":"age","values":["1"]}`,
      `{"kind":"date","field":"age"}`,
      `{"kind":"date_order","earlier":"born","later":"born"}`,
    )
  )
}

// Whether a check of one field passes any of these values in it.
fn passes_any(check: Check, field: Str, values: [Value]) -> Bool {
  values.any(value => not check.is_violated_by(Map.of_pairs([("{field}", value)])))
}

test "bounds are accepted exactly when a value that can be stored meets them" (on: Bounds) {
  has_a_bound = on.min is not none or on.max is not none
  edges = [on.min else 0, on.max else 0, 0]

  numbers = edges.map(number => Value.integer(number))
  expect Check.range(on).suits(Map.of_pairs([("{on.field}", :integer)]))
    == (has_a_bound and passes_any(:range(on), on.field, numbers))

  // It's left to FieldText to say which of these can be stored.
  sizes = edges.filter(size => 0 <= size <= 100_000)
  texts = sizes.filter_map(size => some(Value.text(try FieldText.of("x".repeat(size)))))
  expect Check.length(on).suits(Map.of_pairs([("{on.field}", :text)]))
    == (has_a_bound and passes_any(:length(on), on.field, texts))
}

test "a message names the field and its limits" {
  expect Check.length(Bounds { field: "name", min: 1, max: 9 }).message()
    == "the length of name must be at least 1 and at most 9"
  expect Check.range(Bounds { field: "age", max: 120 }).message() == "age must be at most 120"
}
