import json

fn adult() -> Check {
  json.decode<Check>(`{"kind":"range","field":"age","min":18}`)
}

fn write_of(stored: Str, proposed: Str) -> Write {
  Write {
    id: "1",
    at: Moment.epoch(),
    stored: json.decode<Fields?>(stored),
    proposed: json.decode<Fields>(proposed),
  }
}

// Returns how many refusals, warnings and debts the write gets.
fn counts(stage: Stage, stored: Str, proposed: Str) -> (Int, Int, Int) {
  verdict =
    judge([Applied { constraint: "adult", stage, check: adult() }], write_of(stored, proposed))
  (verdict.refusals.size, verdict.warnings.size, verdict.debts.size)
}

test "a new violation is ignored, then warned of, then refused, even in place of an old one" {
  stored = each("null", `{}`, `{"age":30}`, `{"age":4}`)
  expect counts(:observe, stored, `{"age":5}`) == (0, 0, 0)
  expect counts(:warn, stored, `{"age":5}`) == (0, 1, 1)
  expect counts(:enforce, stored, `{"age":5}`) == (1, 0, 1)
}

test "an old violation may remain, or be mended" {
  stage: Stage = each(:warn, :enforce)
  expect counts(stage, `{"age":5}`, `{"name":"Mari","age":5}`) == (0, 0, 1)
  expect counts(stage, `{"age":5}`, each(`{"age":18}`, `{}`)) == (0, 0, 0)
}

test "only a write that tests a check counts, and it's only clean if it was accepted" {
  failure = Failure { record: "1", at: Moment.epoch() }
  expect outcome(adult(), write_of("null", `{"age":20}`), is_accepted: true) == :clean("1")
  expect outcome(adult(), write_of("null", `{"age":20}`), is_accepted: false) is none
  expect outcome(adult(), write_of("null", `{"age":2}`), is_accepted: each(true, false))
    == :failed(failure)
  expect outcome(adult(), write_of(`{"age":20}`, `{"age":20,"name":"Mari"}`), is_accepted: true)
    is none
  expect outcome(adult(), write_of(`{"age":2}`, `{"age":2}`), is_accepted: true) is none
}
