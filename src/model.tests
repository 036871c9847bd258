// Compares the server with a plain model, which shares no code with it. The model keeps each
// checked write, and works everything else out from those and the records.
import json
import server/scenarios { Reply, TestClient, kill, power_loss, start }
import ./scenes { auditor, holder_of_key, steward, with_server }

type Who = police | tax
type Id = a | b | c

// The registers share their names for records and constraints, so that a mix-up would show. The
// columns are the policy of each constraint in that register.
table Register  | to_warn: Int | to_enforce: Int | surge: Int | window: Int {
  person        | 2            | 3               | 2          | 3
  person_abroad | 1            | 2               | 3          | 5
}

fn Register.path(self) -> Text { "/types/{@name}" }

fn Register.policy(self) -> Text {
  json.object()
    .put("writes_to_warn", @to_warn)
    .put("writes_to_enforce", @to_enforce)
    .put("surge_refusals", @surge)
    .put("surge_window", @window)
    .finish()
}

const layout = `{"age":"integer","name":"text","code":"text","born":"text","died":"text"}`

// These are in the order of their names, as the server lists them.
table Rule   | check: Str {
  adult      | `{"kind":"range","field":"age","min":18}`
  born_first | `{"kind":"date_order","earlier":"born","later":"died"}`
  coded      | `{"kind":"personal_code","field":"code"}`
  dated      | `{"kind":"date","field":"born"}`
  listed     | `{"kind":"one_of","field":"name","values":["Mari","Jaan","Johannes"]}`
  named      | `{"kind":"required","field":"name"}`
  short      | `{"kind":"length","field":"name","max":4}`
}

table Age | json: Str {
  unknown | "null"
  five    | "5"
  six     | "6"
  thirty  | "30"
  forty   | "40"
}

table Called | json: Str {
  unknown    | "null"
  mari       | `"Mari"`
  jaan       | `"Jaan"`
  johannes   | `"Johannes"`
  juri       | `"Jüri"`
}

table Code | json: Str {
  unknown  | "null"
  hers     | `"49001010093"`
  his      | `"37605030299"`
  mistyped | `"37605030298"`
}

table Day | json: Str {
  unknown | "null"
  early   | `"1918-02-24"`
  late    | `"1991-08-20"`
  unreal  | `"1991-02-30"`
}

data Person {
  age: Age = :thirty,
  called: Called = :mari,
  code: Code = :hers,
  born: Day = :early,
  died: Day = :late,
}

fn Person.fields(self) -> List<(Str, Str)> {
  [
    ("age", @age.json),
    ("name", @called.json),
    ("code", @code.json),
    ("born", @born.json),
    ("died", @died.json),
  ]
}

type Edit = age(Age) | called(Called) | code(Code) | born(Day) | died(Day)

// Returns the name of the field that was set.
fn Person.apply(edit self, change: Edit) -> Text {
  match change {
    :age(age) => {
      @age = age
      "age"
    }
    :called(called) => {
      @called = called
      "name"
    }
    :code(code) => {
      @code = code
      "code"
    }
    :born(day) => {
      @born = day
      "born"
    }
    :died(day) => {
      @died = day
      "died"
    }
  }
}

fn body_of(fields: [(Str, Str)]) -> Text {
  var object = json.object()
  for (name, value) in fields { object = object.raw(name, value) }
  json.object().object("fields", object).finish()
}

// What an If-Match or an If-None-Match holds. An empty header isn't sent.
table Tags    | header: Str {
  unsent      | ""
  star        | "*"
  quoted_star | `"*"`
  several     | `W/"x", "y"`
}

data Condition { if_match: Tags, if_none_match: Tags }

type Verb = put(Person) | patch(Edit) | delete

type Action =
  | put(Who, Id, Person)
  | patch(Who, Id, Edit)
  | behave(Who)         // two clean records, so that runs reach enforcement
  | misbehave(Who, Id)  // a write that breaks most rules, so that refusals surge
  | delete(Who, Id)
  | conditional(Who, Id, Verb, Condition)
  | add(Rule)
  | retire(Rule)
  | step_back(Who, Rule, Level)
  | assign(Who, Rule, Id)
  | restart(Stop)

type Stop = kill | power_loss

type Step = (Register, Action)

fn breaks(rule: Rule, person: Person) -> Bool {
  match rule {
    :adult => person.age is :five | :six
    :born_first => match (person.born, person.died) {
      (:unknown, _) | (_, :unknown) => false
      (:unreal, _) | (_, :unreal) | (:late, :early) => true
      else => false
    }
    :coded => person.code is :mistyped
    :dated => person.born is :unreal
    :listed => person.called is :juri
    :named => person.called is :unknown
    :short => person.called is :johannes
  }
}

fn touches(rule: Rule, stored: Person?, person: Person) -> Bool {
  was = stored else return true
  match rule {
    :adult => was.age != person.age
    :born_first => (was.born, was.died) != (person.born, person.died)
    :coded => was.code != person.code
    :dated => was.born != person.born
    :listed | :named | :short => was.called != person.called
  }
}

fn has_values(rule: Rule, person: Person) -> Bool {
  match rule {
    :adult => person.age != :unknown
    :born_first => person.born != :unknown and person.died != :unknown
    :coded => person.code != :unknown
    :dated => person.born != :unknown
    :listed | :short => person.called != :unknown
    :named => true
  }
}

type Level = observe | warn | enforce

// `passed` has this stage's checked writes, each as the record that was clean, or none if it
// failed. `places` has those that weren't repeats, each as the record that failed, or none if it
// was clean.
data Track {
  level: Level = :observe,
  passed: List<Id?> = [],
  places: List<Id?> = [],
  checked: Int = 0,
  failures: List<(Id, Level)> = [],
}

fn Track.clean_run(self) -> Int {
  var run = copy @passed.last_items(@passed.reversed().find(none) else @passed.size)
  run.dedup()
  run.size
}

// Something that happened to a record, and decided who owes its debts for these constraints.
data Event {
  register: Register,
  id: Id,
  rules: List<Rule>,
  debtor: Who,
  is_assignment: Bool = false,
}

data Model {
  people: Map<(Register, Id), Person> = Map(),
  rules: Set<(Register, Rule)> = Set(),
  tracks: Map<(Register, Who, Rule), Track> = Map(),
  retired: Set<(Register, Rule)> = Set(),
  history: List<Text> = [],
  events: List<Event> = [],
}

fn Model.in_force(self, register: Register) -> List<Rule> {
  Rule.all.filter(rule => @rules.has((register, rule)) and not @retired.has((register, rule)))
}

fn Model.track(self, register: Register, who: Who, rule: Rule) -> Track {
  @tracks.get((register, who, rule)) else Track {}
}

fn Model.move(edit self, register: Register, who: Who, rule: Rule, level: Level, reason: Str) {
  track = @track(register, who, rule)
  @history.push("{register.name} {rule.name} {who.name} {track.level.name} {level.name} {reason}")
  @tracks[(register, who, rule)] = Track { ..track, level, passed: [], places: [] }
}

fn Model.note(edit self, register: Register, who: Who, rule: Rule, id: Id, has_failed: Bool) {
  var track = @track(register, who, rule)
  is_repeat = has_failed
    and track.level == :enforce
    and track.places.last_items(register.window).has(some(id))
  if not is_repeat {
    track.places.push(if has_failed { some(id) } else { none })
  }

  track.passed.push(if has_failed { none } else { some(id) })
  track.checked += 1
  if has_failed { track.failures.push((id, track.level)) }
  @tracks[(register, who, rule)] = track

  if track.level == :enforce {
    refused = Set.of(track.places.last_items(register.window).filter_map(it => it)).size
    reason = json.object()
      .put("kind", "surge")
      .put("refusals", refused)
      .put("within_writes", register.window)
    if refused >= register.surge { @move(register, who, rule, :warn, reason.finish()) }
  } else {
    (needed, next) = if track.level == :observe {
      (register.to_warn, Level.warn)
    } else {
      (register.to_enforce, Level.enforce)
    }

    reason = json.object()
      .put("kind", "clean_run")
      .put("clean_writes", track.clean_run())
      .put("needed", needed)
    if track.clean_run() >= needed { @move(register, who, rule, next, reason.finish()) }
  }
}

fn items(reply: Reply, list: Str, describe: fn(json.Node) -> Text fails json.Error) -> List<Text> {
  json.parse(reply.json_at(list)).root().list(f: item => describe(item))
}

fn listed(reply: Reply, list: Str) -> List<Text> {
  items(reply, list, notice => notice.at("constraint").text())
}

fn names(rules: [Rule]) -> List<Text> { rules.map(rule => "{rule.name}") }

// The constraints that a client is told of.
fn Model.known(self, register: Register, who: Who) -> List<Rule> {
  @in_force(register).filter(rule => @track(register, who, rule).level != :observe)
}

// Makes a write in the model, and expects the server's reply to agree.
fn Model.write(edit self, register: Register, who: Who, id: Id, person: Person, reply: Reply) {
  was: Person? = @people.get((register, id))
  touched =
    @in_force(register).filter(rule => touches(rule, was, person) and has_values(rule, person))
  brought = touched.filter(rule => breaks(rule, person))
  refusing = brought.filter(rule => @track(register, who, rule).level == :enforce)
  warning = brought.filter(rule => @track(register, who, rule).level == :warn)
  expect listed(reply, "warnings") == names(warning)

  if refusing.is_empty() {
    expect reply.status() == if was is none { 201 } else { 200 }
    expect listed(reply, "debts") == names(@known(register, who).filter(it => breaks(it, person)))
    @people[(register, id)] = person
    rules = Rule.all.filter(rule => touches(rule, was, person))
    @events.push(Event { register, id, rules, debtor: who })
  } else {
    expect reply.status() == 422 and listed(reply, "refusals") == names(refusing)
  }

  for rule in if refusing.is_empty() { touched } else { brought } {
    @note(register, who, rule, id, breaks(rule, person))
  }
}

// The status that a steward gets for acting on a constraint.
fn Model.status_for(self, register: Register, rule: Rule, is_sensible: Bool) -> Int {
  if not @rules.has((register, rule)) { return 404 }
  if is_sensible and not @retired.has((register, rule)) { 200 } else { 409 }
}

// Whether a write gets 412. Only a PUT gets that far without a record.
fn is_stopped(verb: Verb, condition: Condition, exists: Bool) -> Bool {
  (exists or verb is :put(_))
    and ((condition.if_none_match == :star and exists)
      or (condition.if_match == :star and not exists)
      or condition.if_match is :quoted_star | :several)
}

fn send(client: TestClient, path: Str, verb: Verb) -> Reply {
  match verb {
    :put(person) => client.put(path, body_of(person.fields()))
    :patch(change) => {
      var person = Person {}
      field = person.apply(change)
      client.patch(path, body_of(person.fields().filter(it => it.0 == field)))
    }
    :delete => client.delete(path)
  }
}

fn Model.run(edit self, clients: [TestClient], register: Register, action: Action) {
  (records, constraints) = ("{register.path()}/records", "{register.path()}/constraints")
  match action {
    :put(who, id, person) => {
      reply = send(clients[Int(who)], "{records}/{id.name}", :put(person))
      @write(register, who, id, person, reply)
    }
    :patch(who, id, change) => {
      var person = copy @people.get((register, id)) else Person {}
      _ = person.apply(change)
      reply = send(clients[Int(who)], "{records}/{id.name}", :patch(change))
      if @people.has((register, id)) {
        @write(register, who, id, person, reply)
      } else {
        expect reply.status() == 404
      }
    }
    :behave(who) => {
      other = Person { age: :forty, called: :jaan, code: :his, born: :late }
      for (id, person) in [(Id.b, other), (Id.c, Person {})] {
        @run(clients, register, :delete(who, id))
        @run(clients, register, :put(who, id, person))
      }
    }
    :misbehave(who, id) => {
      person = Person { age: :five, called: :juri, code: :mistyped, born: :unreal }
      @run(clients, register, :put(who, id, person))
    }
    :delete(who, id) => {
      expect clients[Int(who)].delete("{records}/{id.name}").status()
        == if @people.has((register, id)) { 204 } else { 404 }
      _ = @people.swap_remove((register, id))
    }
    :conditional(who, id, verb, condition) => {
      senders = clients.map(
        it => it
          .with_header("if-match", condition.if_match.header)
          .with_header("if-none-match", condition.if_none_match.header)
      )
      if is_stopped(verb, condition, exists: @people.has((register, id))) {
        expect send(senders[Int(who)], "{records}/{id.name}", verb).status() == 412
        return
      }

      @run(senders, register, match verb {
        :put(person) => :put(who, id, person)
        :patch(change) => :patch(who, id, change)
        :delete => :delete(who, id)
      })
    }
    :add(rule) => {
      new = json.object()
        .put("name", rule.name)
        .raw("check", rule.check)
        .raw("policy", register.policy())
      expect steward().post(constraints, new.finish()).status()
        == if @rules.has((register, rule)) { 409 } else { 201 }
      @rules.add((register, rule))
    }
    :retire(rule) => {
      status = steward().post("{constraints}/{rule.name}/retire", `{"note":"why not"}`).status()
      expect status == @status_for(register, rule, true)
      if status == 200 { @retired.add((register, rule)) }
    }
    :step_back(who, rule, level) => {
      path = "{constraints}/{rule.name}/clients/{who.name}/step-back"
      asked = json.object().put("to", level.name).put("note", "why not")
      status = steward().post(path, asked.finish()).status()
      is_milder = Int(level) < Int(@track(register, who, rule).level)
      expect status == @status_for(register, rule, is_milder)

      reason = `{"kind":"steward","by":"steward:kadri","note":"why not"}`
      if status == 200 { @move(register, who, rule, level, reason) }
    }
    :assign(who, rule, id) => {
      asked = json.object().put("to", who.name).put("note", "why not").finish()
      status = steward().post("{constraints}/{rule.name}/debts/{id.name}/assign", asked).status()
      is_owed = @debts(register, rule).any(it => it.id == id)
      if_owed = @status_for(register, rule, true)
      expect status == if if_owed == 200 and not is_owed { 404 } else { if_owed }
      if status == 200 {
        @events.push(Event { register, id, rules: [rule], debtor: who, is_assignment: true })
      }
    }
    :restart(stop) => {
      if stop == :kill { kill() } else { power_loss() }
      start([])
    }
  }
}

fn Model.stored(self, register: Register) -> List<(Id, Person)> {
  Id.all.filter_map(id => some((id, try @people.get((register, id)))))
}

// The deciding event for each record that violates a constraint.
fn Model.debts(self, register: Register, rule: Rule) -> List<Event> {
  @stored(register).filter(it => breaks(rule, it.1)).map(((id, _)) => {
    @events.last_where(it => it.register == register and it.id == id and it.rules.has(rule))
      else panic("creating a record touches every constraint")
  })
}

fn debts_in(reply: Reply) -> List<Text> {
  items(reply, "items", debt => {
    is_assigned = debt.at("assigned").json() != "null"
    "{debt.at("record").text()} {debt.at("owed_by").text()} {is_assigned}"
  })
}

fn described(debts: [Event]) -> List<Text> {
  debts.map(it => "{it.id.name} {it.debtor.name} {it.is_assignment}")
}

fn Model.compare_debts(self, register: Register, rule: Rule) {
  path = "{register.path()}/constraints/{rule.name}"
  (count, debts) = (auditor().get(path).json_at("debts"), auditor().get("{path}/debts"))
  if @retired.has((register, rule)) {
    expect count == "null" and debts.status() == 409
  } else {
    owed = @debts(register, rule)
    expect count == "{owed.size}"
    expect debts_in(debts) == described(owed)
  }
}

fn Model.compare_debtors(self, register: Register, rule: Rule) {
  path = "{register.path()}/constraints/{rule.name}"
  is_retired = @retired.has((register, rule))
  expect auditor().get(path).json_at("unowned_debts") == if is_retired { "null" } else { "0" }
  for who in Who.all {
    count = auditor().get("{path}/clients/{who.name}").json_at("debts")
    debts = auditor().get("{path}/clients/{who.name}/debts")
    if is_retired {
      expect count == "null" and debts.status() == 409
    } else {
      owed = @debts(register, rule).filter(it => it.debtor == who)
      expect count == "{owed.size}" and debts_in(debts) == described(owed)
    }
  }
}

fn Model.compare_standings(self, register: Register, rule: Rule) {
  standings = auditor().get("{register.path()}/constraints/{rule.name}/clients")
  for at, who in Who.all {
    (standing, track) = (json.parse(standings.json_at("items.{at}")), @track(register, who, rule))
    expect standing.at("stage").text() == track.level.name
    expect standing.at("clean_run").int() == track.clean_run()
    expect standing.at("checked").int() == track.checked
    expect standing.at("failures").int() == track.failures.size
    expect standing.at("refusals").int() == track.failures.count(it => it.1 == :enforce)
    expect standing.at("last_failure").at("record").as_text()
      == track.failures.last().map(it => "{it.0.name}")
  }
}

fn Model.compare_reads(self, register: Register, who: Who, client: TestClient) {
  known = @known(register, who)
  own = client.get("{register.path()}/my-constraints")
  expect items(own, "items", it => "{it.at("constraint").text()} {it.at("stage").text()}")
    == known.map(rule => "{rule.name} {@track(register, who, rule).level.name}")

  records = client.get("{register.path()}/records")
  expect records.int_at("items.size") == @stored(register).size
  for at, (id, person) in @stored(register) {
    expect records.text_at("items.{at}.id") == id.name
    expect listed(records, "items.{at}.debts") == names(known.filter(it => breaks(it, person)))

    fields = json.decode<Map<Text, json.RawJson>>(records.json_at("items.{at}.fields"))
    expect fields.map((name, value) => "{name}={value.text()}").sorted()
      == person.fields().filter(it => it.1 != "null").map(it => "{it.0}={it.1}").sorted()
  }
}

fn Model.compare_own_debts(self, register: Register, who: Who, client: TestClient) {
  path = "{register.path()}/my-constraints"
  own = client.get(path)
  for rule in Rule.all.filter(it => @rules.has((register, it))) {
    debts = client.get("{path}/{rule.name}/debts")
    at = @known(register, who).find(rule) else {
      expect debts.status() == 404
      continue
    }

    owed = @debts(register, rule).filter(it => it.debtor == who).map(it => "{it.id.name}")
    expect items(debts, "items", debt => debt.at("record").text()) == owed
    expect own.int_at("items.{at}.debts") == owed.size

    track = @track(register, who, rule)
    expect own.int_at("items.{at}.clean_run") == track.clean_run()
    expect own.json_at("items.{at}.run_needed")
      == if track.level == :warn { "{register.to_enforce}" } else { "null" }
  }
}

// A client's history is its part of the auditors', without the stewards' notes.
fn Model.compare_own_history(self, register: Register, who: Who, client: TestClient) {
  for rule in Rule.all.filter(it => @rules.has((register, it))) {
    reply = client.get("{register.path()}/my-constraints/{rule.name}/history?limit=200")
    if not @known(register, who).has(rule) {
      expect reply.status() == 404
      continue
    }

    own = @history.filter_map(
      it => it.strip_prefix("{register.name} {rule.name} {who.name} ")
        .map(change => change.replace(`,"note":"why not"`, ""))
    )
    expect own == items(reply, "items", change => {
      "{change.at("from").text()} {change.at("to").text()} {change.at("reason").json()}"
    })
  }
}

fn Model.compare(self, clients: [TestClient], register: Register) {
  for rule in Rule.all.filter(it => @rules.has((register, it))) {
    @compare_debts(register, rule)
    @compare_debtors(register, rule)
    @compare_standings(register, rule)
  }

  for at, who in Who.all {
    @compare_reads(register, who, clients[at])
    @compare_own_debts(register, who, clients[at])
    @compare_own_history(register, who, clients[at])
  }
}

fn whole_history() -> List<Text> {
  var changes = List<Text>(), cursor = ""
  loop {
    page = auditor().get("/history?limit=10&from={cursor}")
    changes += items(page, "items", change => {
      words = ["type", "constraint", "client", "from", "to"].map(name => change.at(name).text())
      "{words.join(" ")} {change.at("reason").json()}"
    })

    if page.json_at("next") == "null" { return changes }
    cursor = page.text_at("next")
  }
}

fn enroll(who: Who) -> TestClient {
  new = json.object().put("name", who.name).put("types", Register.all.map(it => "{it.name}"))
  holder_of_key(who.name, steward().post("/clients", new.finish()))
}

fn play(steps: [Step]) {
  with_server(() => {
    for register in Register.all {
      new = json.object().put("name", register.name).raw("fields", layout)
      expect steward().post("/types", new.finish()).status() == 201
    }

    clients = Who.all.map(who => enroll(who))
    var model = Model {}
    for (register, action) in steps {
      model.run(clients, register, action)
      model.compare(clients, register)
    }

    for register in Register.all { model.compare(clients, register) }
    expect whole_history() == model.history
  })
}

fn steps_in(register: Register, actions: [Action]) -> List<Step> {
  actions.map(action => (register, action))
}

// Adds these constraints, and has them enforced on tax.
fn enforcing(register: Register, rules: [Rule]) -> List<Step> {
  steps_in(register, rules.map(rule => Action.add(rule)) + List.filled(3, Action.behave(:tax)))
}

// The middle steps make sure that the last ones meet enforced constraints.
test "the server agrees with a plain model" (first: List<Step>, last: List<Step>) with scenarios {
  set_time_limit(5m)
  play(
    first + enforcing(:person, Rule.all) + enforcing(:person_abroad, [:adult, :born_first]) + last
  )
}

test "they agree when either field of a check of two fields is edited" with scenarios {
  reversed = Person { born: :late, died: :early }
  change: Edit = each(:born(:early), :born(:unreal), :died(:unknown), :died(:unreal), :age(:forty))
  play(
    steps_in(:person, [:put(:police, :a, reversed)])
      + enforcing(:person, [:born_first])
      + steps_in(:person, [:patch(:tax, :a, change)])
  )
}

test "they agree when any field is left out or removed, at every stage" with scenarios {
  set_time_limit(5m)
  removal: Edit =
    each(:age(:unknown), :called(:unknown), :code(:unknown), :born(:unknown), :died(:unknown))
  var lacking = Person {}
  _ = lacking.apply(removal)

  round: List<Action> = [
    :put(:tax, :a, lacking),
    :put(:tax, :a, Person {}),
    :patch(:tax, :a, removal),
    :delete(:tax, :a),
  ]
  rounds = List.filled(4, round).flat_map(actions => actions)
  play(steps_in(:person_abroad, Rule.all.map(rule => Action.add(rule)) + rounds))
}

test "they agree through a surge, a step back and a retirement, with a restart after each step"
    with scenarios {
  set_time_limit(5m)
  actions: List<Action> = [
    :misbehave(:tax, :a),
    :behave(:tax),
    :misbehave(:tax, :a),
    :misbehave(:tax, :b),
    :misbehave(:tax, :c),
    :misbehave(:tax, :a),
    :behave(:tax),
    :behave(:tax),
    :misbehave(:tax, :c),
    :step_back(:tax, :adult, :observe),
    :misbehave(:tax, :c),
    :misbehave(:tax, :c),
    :retire(:born_first),
    :step_back(:tax, :born_first, :observe),
    :behave(:tax),
    :misbehave(:tax, :c),
  ]

  (register, stop) = (each(Register.all), each(Stop.all))
  interrupted = actions.flat_map(action => [action, :restart(stop)])
  play(enforcing(register, [:adult, :born_first]) + steps_in(register, interrupted))
}

test "they agree when one constraint refuses a write that another passes" with scenarios {
  actions: List<Action> = [:add(:named), :put(:tax, :a, Person { age: :five })]
  play(enforcing(:person, [:adult]) + steps_in(:person, actions))
}

test "they agree on whatever follows an assignment" with scenarios {
  set_time_limit(5m)
  bad = Person { age: :five, born: :unreal }
  who = each(Who.all)
  next: Action = each(
    :put(who, :a, bad),
    :patch(who, :a, :age(:six)),
    :patch(who, :a, :died(:early)),
    :patch(who, :a, :died(:unknown)),
    :delete(who, :a),
    :assign(who, :born_first, :a),
    :retire(:born_first),
    :restart(:power_loss),
  )

  actions: List<Action> = [
    :put(:police, :a, bad),
    :add(:born_first),
    :add(:dated),
    :assign(:tax, :born_first, :a),
    :misbehave(:tax, :a),
    next,
    :put(:police, :a, bad),
    :assign(:police, :born_first, :a),
  ]

  play(enforcing(:person, [:coded]) + steps_in(:person, actions))
}

test "they agree on every condition of every write, whether or not its record exists"
    with scenarios {
  set_time_limit(5m)
  condition = Condition { if_match: each(Tags.all), if_none_match: each(Tags.all) }
  verbs: List<Verb> = [
    :put(Person { age: :forty }),
    :put(Person { age: :six }),
    :patch(:age(:forty)),
    :patch(:age(:six)),
    :delete,
  ]

  var actions = List<Action>()
  for verb in verbs {
    write = Action.conditional(:tax, :a, verb, condition)
    actions += [:delete(:police, :a), write, :put(:police, :a, Person { age: :five }), write]
  }

  play(enforcing(:person, [:adult]) + steps_in(:person, actions))
}

test "they agree on runs and surges, in whatever order records are written again" (
  writes: List<(Who, Id, Age, Bool)>,
) with scenarios {
  set_time_limit(5m)
  var actions = List<Action>()
  for (who, id, age, is_deleted) in writes {
    actions += [:put(who, id, Person { age }), :patch(who, id, :age(:forty))]
    if is_deleted { actions.push(:delete(who, id)) }
  }

  play(enforcing(:person, [:adult]) + steps_in(:person, actions))
}
