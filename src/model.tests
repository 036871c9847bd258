// Compares the server with a plain model, which shares no code with it. The model keeps each
// checked write, and works everything else out from those and the records.
import json
import server/scenarios { Reply, TestClient }
import ./scenes {
  adult, auditor, constrain, debts_of, enroll, patch_person, put_person, set_up_register,
  standing_of, steward, with_server,
}

type Who = tax | police
type Id = a | b | c
type Rule = adult | named

table Age | json: Str {
  unknown | "null"
  five    | "5"
  six     | "6"
  thirty  | "30"
  forty   | "40"
}

table Called | json: Str {
  unknown    | "null"
  mari       | `"Mari"`
  jaan       | `"Jaan"`
}

data Person { age: Age, called: Called }

type Step =
  | put(Who, Id, Person)
  | set_age(Who, Id, Age)
  | rename(Who, Id, Called)
  | behave(Who)  // two clean writes, so that runs reach enforcement
  | delete(Id)
  | add(Rule)
  | step_back(Who, Rule)

fn breaks(rule: Rule, person: Person) -> Bool {
  match rule {
    :adult => person.age is :five | :six
    :named => person.called is :unknown
  }
}

fn touches(rule: Rule, was: Person?, person: Person) -> Bool {
  match rule {
    :adult => was?.age != some(person.age)
    :named => was?.called != some(person.called)
  }
}

// `level` is 0 to observe, 1 to warn and 2 to enforce. `failed` has this stage's checked writes.
data Track { level: Int = 0, failed: List<Bool> = [], checked: Int = 0 }

const policy = `{"writes_to_warn":2,"writes_to_enforce":3,"surge_refusals":2,"surge_window":3}`

data Model {
  people: Map<Id, Person> = Map(),
  rules: Set<Rule> = Set(),
  tracks: Map<(Who, Rule), Track> = Map(),
  moves: Int = 0,
}

fn Model.track(self, who: Who, rule: Rule) -> Track { @tracks.get((who, rule)) else Track {} }

fn Model.note(edit self, who: Who, rule: Rule, has_failed: Bool) {
  var track = @track(who, rule)
  track.failed.push(has_failed)
  track.checked += 1
  level = match track.level {
    0 => if track.failed.last_items(2) == [false, false] { 1 } else { 0 }
    1 => if track.failed.last_items(3) == [false, false, false] { 2 } else { 1 }
    else => if track.failed.last_items(3).count(it => it) >= 2 { 1 } else { 2 }
  }

  if level != track.level {
    track = Track { level, checked: track.checked }
    @moves += 1
  }

  @tracks[(who, rule)] = track
}

fn listed(reply: Reply, list: Str) -> List<Text> {
  json.parse(reply.body).at(list).list(f: notice => notice.at("constraint").text())
}

fn names(rules: [Rule]) -> List<Text> { rules.map(rule => "{rule.name}") }

// Makes a write in the model, and expects the server's reply to agree.
fn Model.write(edit self, who: Who, id: Id, person: Person, reply: Reply) {
  was: Person? = @people.get(id)
  touched = Rule.all.filter(rule => @rules.has(rule) and touches(rule, was, person))
  brought = touched.filter(rule => breaks(rule, person))
  refusing = brought.filter(rule => @track(who, rule).level == 2)
  expect listed(reply, "warnings") == names(brought.filter(rule => @track(who, rule).level == 1))

  if refusing.is_empty() {
    expect reply.status() == if was is none { 201 } else { 200 }
    expect listed(reply, "debts")
      == names(Rule.all.filter(rule => @track(who, rule).level > 0 and breaks(rule, person)))
    @people[id] = person
  } else {
    expect reply.status() == 422 and listed(reply, "refusals") == names(refusing)
  }

  for rule in if refusing.is_empty() { touched } else { brought } {
    @note(who, rule, breaks(rule, person))
  }
}

fn Model.run(edit self, clients: [TestClient], step: Step) {
  match step {
    :put(who, id, person) => {
      sent = json.object().raw("age", person.age.json).raw("name", person.called.json).finish()
      @write(who, id, person, put_person(clients[Int(who)], id.name, sent))
    }
    :set_age(who, id, age) => {
      person = Person { age, called: @people.get(id)?.called else return }
      @write(
        who,
        id,
        person,
        patch_person(clients[Int(who)], id.name, json.object().raw("age", age.json).finish()),
      )
    }
    :rename(who, id, called) => {
      person = Person { age: @people.get(id)?.age else return, called }
      @write(
        who,
        id,
        person,
        patch_person(clients[Int(who)], id.name, json.object().raw("name", called.json).finish()),
      )
    }
    :behave(who) => {
      @run(clients, :put(who, :c, Person { age: :thirty, called: :mari }))
      @run(clients, :put(who, :c, Person { age: :forty, called: :jaan }))
    }
    :delete(id) => {
      expect clients[0].delete("/types/person/records/{id.name}").status()
        == if @people.has(id) { 204 } else { 404 }
      _ = @people.swap_remove(id)
    }
    :add(rule) => {
      check = if rule == :adult { adult } else { `{"kind":"required","field":"name"}` }
      expect constrain(rule.name, check, policy).status()
        == if @rules.has(rule) { 409 } else { 201 }
      @rules.add(rule)
    }
    :step_back(who, rule) => {
      track = @track(who, rule)
      if track.level < 2 { return }
      path = "/types/person/constraints/{rule.name}/clients/{who.name}/step-back"
      expect steward().post(path, `{"to":"warn","note":"why not"}`).status() == 200
      @tracks[(who, rule)] = Track { level: 1, checked: track.checked }
      @moves += 1
    }
  }
}

fn Model.compare(self) {
  for rule in @rules {
    expect debts_of(rule.name) == "{@people.count((_, person) => breaks(rule, person))}"
    for who in Who.all {
      (standing, track) = (standing_of(rule.name, who.name), @track(who, rule))
      expect standing.text_at("stage") == ["observe", "warn", "enforce"][track.level]
      expect standing.int_at("checked") == track.checked
    }
  }

  expect auditor().get("/history?limit=200").int_at("items.size") == @moves
}

// The middle steps make sure that the last ones meet an enforced constraint.
test "the server agrees with a plain model" (first: List<Step>, last: List<Step>) with scenarios {
  set_time_limit(5m)
  with_server(() => {
    clients = [set_up_register(), enroll("police")]
    middle: List<Step> = [:add(:adult), :behave(:tax), :behave(:tax), :behave(:tax)]
    var model = Model {}
    for step in first + middle + last {
      model.run(clients, step)
      model.compare()
    }
  })
}
