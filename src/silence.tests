// Plays each scene with and without a constraint that's only observing tax, and compares all that
// tax is sent.
import server/scenarios { Reply, TestClient, wait }
import ./scenes {
  adult, code_check, constrain, enroll, patch_person, put_person, put_with_key, set_up_register,
  standing_of, step_tax_back, with_server, write_adults,
}

with scenarios

type Slot = Int where 0 <= it <= 2

table Sent   | json: Str {
  bad_code   | `{"code":"1"}`
  good_code  | `{"code":"37605030299"}`
  no_code    | `{"code":null,"name":"Mari"}`
  adult      | `{"age":30}`
  child      | `{"age":5,"code":"2"}`
  wrong_kind | `{"code":3}`
}

type Call =
  | put(Slot, Sent)
  | keyed_put(Slot, Sent)
  | patch(Slot, Sent)
  | delete(Slot)
  | get(Slot)
  | list
  | own_constraints
  | own_debts
  | observed_debts
  | own_history
  | observed_history
  | snoop

fn send(client: TestClient, call: Call) -> Reply {
  match call {
    :put(slot, sent) => put_person(client, "{slot}", sent.json)
    :keyed_put(slot, sent) => put_with_key(client, "{slot}", sent.json)
    :patch(slot, sent) => patch_person(client, "{slot}", sent.json)
    :delete(slot) => client.delete("/types/person/records/{slot}")
    :get(slot) => client.get("/types/person/records/{slot}")
    :list => client.get("/types/person/records?limit=2")
    :own_constraints => client.get("/types/person/my-constraints?limit=1")
    :own_debts => client.get("/types/person/my-constraints/adult/debts?limit=1")
    :observed_debts => client.get("/types/person/my-constraints/code/debts")
    :own_history => client.get("/types/person/my-constraints/adult/history?limit=1")
    :observed_history => client.get("/types/person/my-constraints/code/history")
    :snoop => client.get("/types/person/constraints/code")
  }
}

// Requests take a few random milliseconds, even in two runs of the same scene. So a debt's
// `found_at` is compared to the second, as the `date` header is.
fn with_whole_seconds(body: Str) -> Text {
  parts = body.split_text(`Z"`).list()
  parts[..parts.size - 1].map(part => part.cut_last('.').0 + `Z"`).join("") + parts[parts.size - 1]
}

fn whole(reply: Reply) -> Text {
  "{reply.status()}\n{reply.header_text}\n{with_whole_seconds(reply.body)}"
}

// The run with the constraint has more requests, which take time. So both runs take each turn at
// the same second, or their `date` headers would drift apart.
fn wait_for_turn(began: Moment, turn: Int) { wait(began + 10s + 1s * turn - Clock.now()) }

// Returns tax, on which "adult" is enforced, and which owes it two debts. Record 0 has a bad code.
fn set_up() -> TestClient {
  tax = set_up_register()
  for id in ["x", "y"] { _ = put_person(tax, id, `{"age":5}`) }
  _ = constrain("adult", adult)
  write_adults(tax, 5)
  _ = put_person(tax, "0", `{"code":"old"}`)
  tax
}

fn transcript(calls: [Call], is_observed: Bool) -> List<Text> {
  var replies = List<Text>()
  with_server(() => {
    began = Clock.now()
    tax = set_up()
    if is_observed {
      expect constrain("code", code_check, `{"writes_to_warn":1000000}`).int_at("debts") == 1
    }

    for at, call in calls {
      wait_for_turn(began, at)
      replies.push(whole(send(tax, call)))
    }
  })

  replies
}

test "a client gets the same replies with an observing constraint as without" (calls: List<Call>) {
  set_time_limit(5m)
  expect transcript(calls, is_observed: true) == transcript(calls, is_observed: false)
}

type Turn = tax(Call) | police_is_refused(Slot) | police_mends(Slot)

fn stage_of(client: Str) -> Text { standing_of("code", client).text_at("stage") }

// Here "code" has been enforced on both clients. It still is on police, but tax is stepped back to
// observe, and again whenever it earns a warning.
fn stepped_back_transcript(turns: [Turn], is_observed: Bool) -> List<Text> {
  var replies = List<Text>()
  with_server(() => {
    began = Clock.now()
    (tax, police) = (set_up(), enroll("police"))
    policy = `{"writes_to_warn":2,"writes_to_enforce":1,"surge_refusals":1000,"surge_window":1000}`
    if is_observed { _ = constrain("code", code_check, policy) }
    for number in 0..3 {
      for client in [tax, police] {
        expect put_person(client, "spare-{number}", `{"age":20,"code":"37605030299"}`).status()
          == 201
        _ = client.delete("/types/person/records/spare-{number}")
      }
    }

    if is_observed {
      expect stage_of("tax") == "enforce"
      step_tax_back("code", "observe")
    }

    for at, turn in turns {
      wait_for_turn(began, at)
      match turn {
        :tax(call) => {
          replies.push(whole(send(tax, call)))
          if is_observed and stage_of("tax") == "warn" { step_tax_back("code", "observe") }
        }
        // Without the constraint this would be saved, so there it isn't sent.
        :police_is_refused(slot) => if is_observed {
          expect put_person(police, "{slot}", `{"code":"mistyped"}`).status() == 422
        }
        :police_mends(slot) => {
          expect send(police, :put(slot, :good_code)).status() is 200 | 201
        }
      }
    }
  })

  replies
}

test "so does one that was stepped back to observe, while another is refused" (turns: List<Turn>) {
  set_time_limit(5m)

  // These come first, so that every run has each kind of reply, and a write that earns a stage.
  calls: List<Call> = [
    :get(0),
    :list,
    :own_constraints,
    :own_debts,
    :observed_debts,
    :own_history,
    :observed_history,
    :snoop,
    :patch(0, :adult),
    :patch(0, :bad_code),
    :keyed_put(1, :child),
    :keyed_put(1, :child),
    :put(1, :wrong_kind),
    :patch(1, :adult),
    :put(1, :good_code),
    :put(2, :good_code),
    :list,
    :delete(2),
  ]

  all = [Turn.police_is_refused(1)] + calls.map(call => Turn.tax(call)) + turns
  expect stepped_back_transcript(all, is_observed: true)
    == stepped_back_transcript(all, is_observed: false)
}
