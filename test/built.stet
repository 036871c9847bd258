// Helpers for the scripts that run the built server.
import exec
import json
import settings
import tasks
import web

const steward_token: Literal = "a-steward-token-for-this-script"

// Starts the server with this memory limit, and waits until it says that it's ready.
pub fn start(memory: Setting = "2G") -> exec.Child {
  program = settings.program("PROGRAM") else panic("PROGRAM isn't set")
  options = exec.Start {
    output: :pipe,
    error: :inherit,
    overrides: exec.any_environment(),
    settings: [
      exec.EnvVar { name: "STEWARD_TOKENS", value: "kadri:{steward_token}" },
      exec.EnvVar { name: "AUDITOR_TOKENS", value: "mart:an-auditor-token-for-this-script" },
      exec.EnvVar { name: "STET_MEMORY", value: memory },
    ],
  }

  :started(server) = exec.start(program, options) else panic("the server didn't start")
  if Exec.stream(server, :output)?.next() is none { panic("the server didn't start") }
  server
}

pub fn stop(server: exec.Child) {
  if exec.stop(server, :term, 10s) is not :exited(0) { panic("the server didn't stop cleanly") }
}

pub fn steward() -> web.Client {
  url = settings.url("URL") else panic("URL isn't set")
  web.Client { site: web.site(url), auth: web.bearer_from_secret(steward_token, url) }
}

// Fails unless the reply is a 2xx.
pub fn call(api: web.Client, method: Str, path: Url, body: Str = "") -> json.Doc {
  request = if method == "GET" { web.Request {} } else { web.Request { method, body: :json(body) } }
  json.parse(api.request(path, request).body)
}

// Defines a record type, and returns a client that may write it.
pub fn set_up_register(name: Str, fields: Str, client: Str = "tax") -> web.Client {
  _ = call(
    steward(),
    "POST",
    "/types",
    json.object().put("name", name).raw("fields", fields).finish(),
  )
  enroll(client, name)
}

pub fn enroll(client: Str, register: Str) -> web.Client {
  enrolling = json.object().put("name", client).put("types", [register]).finish()
  key = call(steward(), "POST", "/clients", enrolling).at("key").text()
  url = settings.url("URL") else panic("URL isn't set")
  web.Client { site: web.site(url), auth: web.bearer_from_secret(key, url) }
}

// An object with the fields field_0, field_1 and so on, which all have this value.
pub fn fields_of(count: Int, value: Str) -> Text {
  var object = json.object()
  for field in 0..count { object = object.put("field_{field}", value) }
  object.finish()
}

pub fn body_of(fields: Str) -> Text { json.object().raw("fields", fields).finish() }

// Sends a PUT twice, with its id as its idempotency key, and returns both replies.
pub fn write_and_retry(
  agency: web.Client,
  register: Str,
  id: Str,
  fields: Str,
) -> List<web.Response> {
  body = body_of(fields)
  request = web.Request { method: "PUT", headers: [("idempotency-key", id)], body: :json(body) }
  List.filled_by(2, _ => {
    :response(reply) = agency.send("/types/{register}/records/{id}", request) else panic("no reply")
    reply
  })
}

// Asks for a constraint that requires the field `code`, and returns the reply, whatever its status.
pub fn require_code(register: Str, name: Str) -> web.Response {
  body = json.object().put("name", name).raw("check", `{"kind":"required","field":"code"}`).finish()
  request = web.Request { method: "POST", body: :json(body) }
  :response(reply) = steward().send("/types/{register}/constraints", request) else panic("no reply")
  reply
}

// Asks for an assignment with the longest note, and returns the reply, whatever its status.
pub fn assign(path: Url, to: Str, headers: [(Str, Str)] = []) -> web.Response {
  body = json.object().put("to", to).put("note", "n".repeat(1_000)).finish()
  request = web.Request { method: "POST", headers, body: :json(body) }
  :response(reply) = steward().send(path, request) else panic("no reply")
  reply
}

pub fn is_no_room(reply: web.Response) -> Bool {
  reply.status == 409 and json.parse(reply.body).at("error").text() == "no_room"
}

// Waits until each of a register's constraints has a count of debts, and returns those counts.
pub fn debt_counts(register: Str) -> List<Int> {
  for _ in 0..6_000 {
    listed = call(steward(), "GET", "/types/{register}/constraints?limit=200")
    counts = listed.at("items").list(f: constraint => constraint.at("debts").opt_int())
    if not counts.has(none) { return counts.filter_map(count => count) }
    _ = tasks.sleep(20ms)
  }

  panic("the debts were never counted")
}
