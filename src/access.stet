// Who is calling, and what they may do.
import codec
import error
import server/auth
import server/config
import server/http
import server/verbs
import ./state { database, State }
import ./verdict { Applied }

const client_role = 0
pub const auditor_role = 1
pub const steward_role = 2

// An auditor or a steward.
pub type Staff = http.Staff<Text>
pub type Steward = verbs.HasRole<Text, steward_role>

pub type StaffTokens { stewards: config.Tokens, auditors: config.Tokens }

pub fn staff_tokens() -> StaffTokens {
  StaffTokens {
    stewards: config.tokens_from_env("STEWARD_TOKENS"),
    auditors: config.tokens_from_env("AUDITOR_TOKENS"),
  }
}

// Staff ids have a prefix, so that they can't be confused with each other's or with a client's
// name.
pub fn sign_in(tokens: StaffTokens, request: http.SignInRequest) -> auth.SignIn<Text> {
  if auth.verify_token(request.bearer(), tokens.auditors) is some(proof) {
    return auth.by_proof_lookup(proof, auditor => :found("auditor:{auditor.id}", auditor_role))
  }

  if auth.verify_token(request.bearer(), tokens.stewards) is some(proof) {
    return auth.by_proof_lookup(proof, steward => :found("steward:{steward.id}", steward_role))
  }

  auth.by_hash(request.bearer(), hash => {
    (name, _) =
      database.state().clients.find(it => it.key_hash, codec.hex(hash)) else return :unknown
    :found(name, client_role)
  })
}

// A route that takes a `Steward` has tested this already, but a proof about its change can't see
// that.
pub fn permit_steward(role: Int) {
  if role != steward_role { fail error.forbidden(code: "not_allowed") }
}

pub fn permit_writing(state: State, client: Str, record_type: Str) {
  if not state.is_granted(client, record_type) { fail error.forbidden(code: "not_allowed") }
}

// Records hold personal data, which an auditor doesn't need.
pub fn permit_reading(state: State, caller: http.SignedIn<Text>, record_type: Str) {
  if caller.role != steward_role { permit_writing(state, caller.id, record_type) }
  if not state.record_types.has(record_type) { fail error.not_found() }
}

// To a client, a constraint that's retired or only observing it doesn't exist. That goes for one
// that it has been stepped back from, too.
pub fn permit_knowing(state: State, client: Str, record_type: Str, name: Str) {
  permit_writing(state, client, record_type)
  known = verdict.disclosed(state.applied_to(client, record_type))
  if not known.any(it => it.constraint == name) { fail error.not_found() }
}

// The constraints whose debts a caller is shown.
pub fn known_constraints(
  state: State,
  caller: http.SignedIn<Text>,
  record_type: Str,
) -> List<Applied> {
  applied = state.applied_to(caller.id, record_type)
  if caller.role == steward_role { applied } else { verdict.disclosed(applied) }
}
