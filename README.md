# Validation rules on probation

An HTTP service for registers that many agencies write to. A steward adds a constraint, and for each client it first only **observes**, then **warns**, and finally is **enforced**. A client moves forward after a run of clean writes, and back when its refusals surge. Violations that are already stored are listed as debts, each with the client that owes it, and auditors see why each stage changed, as each client does for its own.

## Running it

    stet build
    STEWARD_TOKENS=kadri:a-long-steward-token AUDITOR_TOKENS=mart:a-long-auditor-token tmp/main

Both settings are comma-separated `name:token` pairs. `HOST` (127.0.0.1), `PORT` (8080), `DATA` (data) and the memory limit `STET_MEMORY` are optional, and `HOSTS` lists the names that it answers to. In another shell:

    api() { curl -s -H "Authorization: Bearer $1" -X "$2" "127.0.0.1:8080$3" ${4:+--json "$4"}; echo; }
    steward=a-long-steward-token

    api $steward POST /types '{"name":"person","fields":{"name":"text","code":"text"}}'
    tax=$(api $steward POST /clients '{"name":"tax","types":["person"]}' | sed 's/.*"key":"\([^"]*\)".*/\1/')
    api $steward POST /types/person/constraints '{"name":"valid-code",
      "check":{"kind":"personal_code","field":"code"},"policy":{"writes_to_warn":1,"writes_to_enforce":1}}'

    api $tax PUT /types/person/records/a '{"fields":{"code":"123"}}'          # saved, silently
    api $tax PUT /types/person/records/b '{"fields":{"code":"37605030299"}}'  # clean, so on to warn
    api $tax PUT /types/person/records/c '{"fields":{"code":"456"}}'          # saved, with a warning
    api $tax PUT /types/person/records/d '{"fields":{"code":"49001010093"}}'  # clean, so on to enforce
    api $tax PUT /types/person/records/e '{"fields":{"code":"789"}}'          # refused, with 422
    api $tax PATCH /types/person/records/a '{"fields":{"name":"Mari"}}'       # saved, and still in debt

    api $tax GET /types/person/my-constraints/valid-code/debts
    api $tax GET /types/person/my-constraints/valid-code/history
    api a-long-auditor-token GET /types/person/constraints/valid-code/debts
    api a-long-auditor-token GET /history

## Routes

`T` is `/types/:type`, and `C` is `T/constraints/:constraint`. Staff are stewards and auditors.

| Who | Route | What it does |
|-|-|-|
| Steward | `POST /types`, `POST T/fields` | Defines a type, or adds a field `{name, kind}`. A kind is `text`, `integer` or `boolean` |
| Steward | `POST /clients`, `PUT /clients/:client/types` | Enrolls a client and shows its key once, or sets its `{types}` |
| Steward | `POST`, `DELETE /clients/:client/key` | Replaces or revokes a key |
| Steward | `POST T/constraints`, `POST C/retire` | Adds a constraint, or retires one with a `{note}` |
| Steward | `POST C/clients/:client/step-back` | Moves a client to a milder stage, with `{to, note}` |
| Steward | `POST C/debts/:record/assign` | Hands a debt to a client that has the register, with `{to, note}` |
| Staff | `GET /types`, `T`, `/clients`, `T/constraints`, `C` | Definitions. A constraint has its counts of `debts` and `unowned_debts` |
| Staff | `GET C/debts`, `C/clients/:client/debts` | The records that violate it, or one client's, as `{record, found_at, owed_by, assigned}` |
| Staff | `GET C/clients`, `C/clients/:client` | Each client's stage, progress, failures and count of `debts` |
| Staff | `GET /history`, `C/clients/:client/history` | Each change of stage, and why |
| Client | `PUT`, `PATCH`, `DELETE T/records/:id` | Replaces, merges or deletes a record. A null removes a field |
| Client, steward | `GET T/records`, `T/records/:id` | Records, with their debts |
| Client | `GET T/my-constraints` | The constraints that warn or refuse it, with its own `debts`, `clean_run` and `run_needed` |
| Client | `GET T/my-constraints/:constraint/debts` | What it owes one of those, as `{record, found_at}`. Any other constraint gets 404 |
| Client | `GET T/my-constraints/:constraint/history` | Its changes of stage for one of those, oldest first, as `{at, from, to, reason}`. A steward's reason has no `note`. Any other constraint gets 404, even one that has moved it before |

A list is `{items, next}`, and takes `?from=NEXT&limit=50`. A write may carry an `idempotency-key`. `GET /healthz` is open to anyone.

A `PUT`, `PATCH` or `DELETE` of a record gets 412 `precondition_failed` if it has `If-None-Match: *` and the record exists, if it has `If-Match: *` and the record doesn't, or if it has any other `If-Match`, since records have no tags. Any other `If-None-Match` is ignored. A 400, 401, 403 or 404 comes first, and constraints come after. A 412 saves and counts nothing, and a saved write's retry with its key still gets the first reply.

| A check's `kind` | Its other fields | What it asks |
|-|-|-|
| `required` | `field` | It's there, and isn't blank. The other checks pass if a field is missing |
| `length`, `range` | `field`, `min` and/or `max` | A text's characters, or an integer, are within the bounds |
| `one_of` | `field`, `values` | The text is one of those |
| `date` | `field` | It's a real date, as YYYY-MM-DD |
| `date_order` | `earlier`, `later` | Both are dates, in order or equal |
| `personal_code` | `field` | It's an Estonian personal code, with a real birthday and the right check digit |

A text is blank if it has nothing but white space, U+200B to U+200D, U+2060 and U+FEFF, as for a steward's note. `length` and `one_of` judge text in its composed form (Unicode NFC), and that includes the listed values. Capitals matter. Records and checks are stored and returned as they were sent, so sending a value in its other form is a change.

A write is *checked* for a constraint if it creates the record or changes a field that the check reads, and leaves the record with every such field. `required` also checks one that leaves its field missing, which is its failure. Any other write changes no counter, run or surge window, though removing a bad value pays its debt.

A constraint's `policy` has `writes_to_warn` (100) and `writes_to_enforce` (1,000), which are clean writes in a row. A client goes back from enforce to warn when that constraint has refused `surge_refusals` (10) different records in its window, which is its last `surge_window` (50) checked writes. Another refusal of a record id that's in the window is a *repeat*. It gets 422 and is counted, but takes no place in the window and pushes nothing out.

A clean write leaves the run as it is if the last write that the run counted had the same record id, even if the record was deleted in between. It still adds to `checked`, and takes its place in the window. A run that has just started again, or that an earlier version saved, has no last write. Only that one id is remembered, so a probe that changes its id still counts, even if it goes back and forth between two.

## Who owes a debt

A debt is owed by the client whose saved write last created the record, or set, altered or removed a field that the check reads. That holds at every stage, even if the write came before the constraint or the field, and even if the client has since lost the register or its key. A debt that changes hands keeps its `found_at`.

A steward may assign a debt, which then has `assigned`, as `{by, at, note}`. That covers one constraint, and lasts until the debt is paid or assigned again, or a saved write changes a field that the check reads. The refusals, in order, are those of `GET C/debts`, 404 if the record has no such debt, 409 `not_granted`, and 409 `no_room`.

Data from a version that kept no authors opens as it is. Where the deciding write is that old, the debt is *unowned*, and its `owed_by` is null.

## Data from an earlier version

It opens with its stages, counters and history as they are. An earlier version refuses it from then on, so take a backup first.

Earlier versions judged `required`, `length` and `one_of` differently. So the first start counts the debts of those constraints again, and meanwhile each has a null count, as a new one does. A debt that's found is owed by the usual rule, and one that remains keeps its `found_at` and any assignment. If memory is full, the server still starts, and those kinds have no count until there's room.

Nothing checks that the debts that it finds will fit. If many records have an invisible value in a required field, raise `STET_MEMORY` first.

## Room for debts

Debts are kept in memory. A new constraint gets 409 `no_room`, and nothing changes, if its debts might take memory to half full, which is where a client's replies first change. Its other refusals come first. To make room, raise `STET_MEMORY` or retire a constraint.

The estimate assumes the worst: that every stored record of the register violates it and is owed by the client with the longest name, and likewise for each constraint that's still being counted. A debt is allowed 128 bytes, plus twice its record's id and that client's name, plus three times the names of the type and the constraint, and 2 MB is kept spare. The register's real ids are added up, which takes about 0.1 s for a million, and those of other registers are taken to be the longest.

A debt really takes about 50 bytes with a short id, 310 with the longest, and 470 if its names are the longest too. So a constraint that's refused may fit once the others have been counted.

The rule only covers what's stored when the constraint is added, under the limit at that time. Clients have no quota, and records written later bring debts with them, which can still fill memory.

An assignment keeps its note, and gets `no_room` in the same way, with the same allowance for each constraint that's being counted. It also counts the memory that requests are holding, so one that's refused during a count or a rush may fit afterwards. At 128M with 100,000 debts, about 20,000 assignments with the longest note fit.

With room to spare, the check costs an assignment less than its speed varies from run to run. Registers that are being counted are first taken to have the longest ids. Only if that leaves no room does each assignment add up their real ones, until the count ends.

## Other limits

- A clock that's set back holds up a count that's under way for as long, even across a restart.
- A deleted record's fields linger. They can stay in the data folder for a day, and in the replies that are kept for a day for retries.
- A retired `one_of` keeps the room that its values take. A value that wasn't sent in NFC is held in both forms.
- After a kill, a journal that has lost its end still opens, perhaps with no warning. The lost changes are undone, even the revoking of a key. This matters to whoever copies the data folder.

## What's proved, and what isn't

These limits apply to all of the proofs:
- They take the store's library at its word, and say nothing of a call that panics or runs out of memory or time.
- Rules about what's stored are proved of every route and job (src/rules.stet). Rules about replies stop at the function that each handler calls. Passing it the right caller and inputs, and sending its answer with the right status and headers, are only tested. So are replies to retries.
- What each kind of check accepts is only tested.
- They take what an earlier version saved as it is. So a run from then may include records without the checked field, or one record many times, and resends of one record from then may count toward a surge. Opening the last version's files is tested, and older ones were tried by hand.

**Observing is silent** (src/silence.stet), so long as memory is under half full.
- Proved: constraints that are only observing a client don't change the reply or the error that it gets when it reads, lists, writes or deletes records. That holds if it was stepped back to observe, and whatever stage other clients are at. Its write also leaves the same records, and the same stage and counters for its other constraints.
- Proved: nor do they change `my-constraints`, or whether and how its own list of debts is refused, provided that its counts of debts are the same. That they change neither those counts nor that list's pages is only tested.
- Proved: its history is refused exactly when it lacks the register or the constraint neither warns nor refuses it, and observing constraints don't change that error. That they don't change its pages is only tested.
- An observing constraint does take time, about 2.5 µs a write, and room. That counting its debts, or assigning them, leaves clients their room is only tested. So is that a request takes little memory, however large the constraints are.
- The debts of records that are written later can still change every client's replies. Once memory is half full, the retry of a write with a long reply gets 409 `reply_not_kept`. Once it's full, writes that add data get 507, until a constraint is retired or the server has more.

**Conditions.**
- Proved: a write or a deletion whose condition fails is refused, and changes nothing.
- Reading the condition from the headers, the order of the refusals, and that a write whose condition holds goes ahead, are only tested.

**Enforcement.**
- Proved: a constraint refuses a write exactly when it's enforced on that client, the result violates it, and the write creates the record or changes a field that it reads. No route lets a client bring in a new violation of a constraint that's enforced on it.
- Proved: judging a write finds exactly the constraints that refuse it, those that warn of it, and the record's debts that its client may know of. Putting them in the reply is only tested.
- Proved: merging leaves alone the fields that aren't named. That a `PATCH` merges into the stored record is only tested.

**Counting, and moving forward.**
- Proved: a checked write counts once as failed if it violates the constraint, and once as clean if it passes and is saved. Nothing else counts as clean, not even a record without the field, and no route saves a checked write without counting it.
- Proved: a client's run is the number of its clean writes in a row at that stage, leaving out each that follows one of the same record. So one record alone adds at most one. Its stage tightens by one step, exactly when that run reaches the policy's number.
- That the store keeps a refusal's count, and that a retry with the same key isn't counted again, are only tested.

**Moving back** (src/evidence.stet).
- Proved: a client only moves back when a steward says so, or from enforce to warn when its own refusal completes a surge.
- Proved: there's a surge exactly when the client's window has `surge_refusals` refusals, leaving out repeats. A refusal is a repeat exactly when the window already has a refusal of that record. So fewer records than that never make a surge, however often they're resent.
- Proved: a write is only counted as a refusal if it was really refused. That covers `PUT` and `PATCH`, which are all that count refusals today, but wouldn't cover a new route that counted them in its own way.

**The history.**
- Proved: there's one entry for each change of stage and no other, and none is edited or removed. An entry has the right stages, time and reason, with the true run, the true number of refused records, or the steward who made the change. A client's entries lead from observe to its stage without a gap.
- Proved: each item in a client's own history is one of its own entries for that constraint, with that entry's time, stages and reason. That the list is in order, has each entry once and leaves out a steward's note is only tested.
- What staff are shown, including the steward's note and the numbering across clients, is only tested.

**Debts.**
- Proved: whenever a constraint has a count, its debts are exactly the stored records that violate it, and the count is their number. In an earlier version's data, that holds whichever stored records it listed for `required`, `length` and `one_of`, and takes its other debts to be right. That staff's lists, and a record that's read, show the right debts is only tested.
- Proved: a constraint in force has a count as soon as its counting ends. Counting goes in batches, and each one ends it or leaves fewer records to go, with the next due a millisecond later. Nothing sets it back while the constraint is in force, except that it starts again, once, if an earlier version's check judged differently. So it ends if its batches are run, unless records are added ahead of it faster than it goes.
- That such a recount starts, that the batches are run, even after a crash, and that each takes a full batch of records, are only tested. They wait while memory is full.

**Who owes** (src/rules/debtors.stet).
- Proved: a debt goes to the client whose saved write last created the record or changed what the check reads, even if the constraint was added later. It's unowned if that write was saved by a version that kept no authors.
- Proved: otherwise a debt only changes hands when a steward assigns it, in their own name, to a client that has the register. A saved write that changes what the check reads ends the assignment. A debt that changes hands keeps its `found_at`.
- Proved: a client's own list and its count have only debts that it owes. That they miss none, and that the clients' counts and `unowned_debts` add up, are only tested.
- That an assignment goes to the client that was named, that a client is shown no other agency's name and no note, and that others' debts don't slow its pages, are only tested.

**Access.**
- Proved: only a register's clients change its records, and a constraint can be retired but never edited.
- That only stewards define things is checked on every change. Sign-in, and who may read what, are tested.

Behavior under crashes, disk faults, races and retries is tested. The whole server is also compared with a plain model, which has two registers, every kind of check, conditions, retirement, steps back, assignments and restarts.

The data is kept in memory and journaled to disk. These were measured on four cores, which also ran the 64 callers. Speeds vary by a fifth from run to run.

| | Before debts had debtors | Now |
|-|-|-|
| Memory for 1.3 million records of one short field | 295 MB | 330 MB |
| With a debt on each, counted in 7 s | 320 MB | 385 MB |
| Clean new records a second, under one constraint | 20,000 | 18,500 |
| New records with a debt | 19,000 | 16,000 |
| Writes that replace another client's bad value | 19,000 | 14,000 |
| The same in 100 fields under 100 constraints, with everything at its longest | 470 | 220 |

A record's authors take its id and its creator's name, and then a field's name and a client's for each field that has changed since. A window's refused ids are saved again with each checked write, so at the very worst, with 100 constraints that each hold 999 of the longest ids, that client's write takes 0.1 s and 13 MB.
