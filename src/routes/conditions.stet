// What a write's If-Match and If-None-Match ask of its record.
import error
import server/http { Request }

pub data Condition { allows_existing: Bool, allows_missing: Bool }

// Records have no tags, so only `*` matches one. `Request.check_preconditions` would refuse more
// than this, such as a write whose If-None-Match has a long list of tags.
pub fn sent_with(request: Request) -> Condition {
  only_if_new = request.headers_to_forward(["if-none-match"]).any(((_, value)) => value == "*")
  match request.header_bytes("if-match") {
    none => Condition { allows_existing: not only_if_new, allows_missing: true }
    some(tags) => Condition {
      allows_existing: tags == "*".bytes and not only_if_new,
      allows_missing: false,
    }
  }
}

pub fn Condition.holds(self, exists: Bool) -> Bool {
  if exists { @allows_existing } else { @allows_missing }
}

pub fn unmet() -> error.Error {
  error.new(412, "The record doesn't meet the write's condition.", code: "precondition_failed")
}
