# Validation rules on probation

This is an HTTP service for registers that many agencies write to, such as a register of people. A new validation rule could lock out an agency whose software isn't ready for it. So the service tries each rule silently at first, and tightens it for one agency at a time, once that agency's own writes show that it's ready. Old records that break the rule can still be edited and mended.

- A register is called a **type** in the API. It has named fields, and holds **records**.
- An agency is called a **client**. It has a key, and may use the registers that it has been given.
- A **steward** defines registers, enrolls clients and adds rules. An **auditor** can see how each rule is doing, but never a record's fields. Together they are the **staff**.
- A rule is called a **constraint**, and its **check** says what it asks of a record.
- Each client is at one of three **stages** for each constraint. At **observe** it's told nothing, at **warn** a bad value is saved with a warning, and at **enforce** a bad value is refused.
- A stored record that violates a constraint is listed as a **debt**, which the client that wrote the bad value owes.

## Trying it

Build the server, and start it with one steward and one auditor:

    stet build
    STEWARD_TOKENS=kadri:a-long-steward-token AUDITOR_TOKENS=mart:a-long-auditor-token tmp/main

In another shell, define a register, enroll the tax agency, and add a constraint on personal codes. Here one good write earns each stage, where a real constraint would ask for hundreds.

    api() { curl -s -H "Authorization: Bearer $1" -X "$2" "127.0.0.1:8080$3" ${4:+--json} ${4:+"$4"}; echo; }
    steward=a-long-steward-token
    auditor=a-long-auditor-token

    api $steward POST /types '{"name":"person","fields":{"name":"text","code":"text"}}'
    tax=$(api $steward POST /clients '{"name":"tax","types":["person"]}' | sed 's/.*"key":"\([^"]*\)".*/\1/')
    api $steward POST /types/person/constraints '{"name":"valid-code",
      "check":{"kind":"personal_code","field":"code"},"policy":{"writes_to_warn":1,"writes_to_enforce":1}}'

Now write as the agency, and watch the constraint tighten:

    api $tax PUT /types/person/records/a '{"fields":{"code":"123"}}'          # bad, and saved silently
    api $tax PUT /types/person/records/b '{"fields":{"code":"37605030299"}}'  # good, so on to warn
    api $tax PUT /types/person/records/c '{"fields":{"code":"456"}}'          # saved, with a warning
    api $tax PUT /types/person/records/d '{"fields":{"code":"49001010093"}}'  # good, so on to enforce
    api $tax PUT /types/person/records/e '{"fields":{"code":"789"}}'          # refused, with 422
    api $tax PATCH /types/person/records/a '{"fields":{"name":"Mari"}}'       # saved, and still a debt

The agency and the auditor can both see that `a` and `c` are debts, and why the stage changed twice:

    api $tax GET /types/person/my-constraints/valid-code/debts
    api $tax GET /types/person/my-constraints/valid-code/history
    api $auditor GET /types/person/constraints/valid-code/debts
    api $auditor GET /history

## How a client moves between stages

A write is **checked** for a constraint if it creates the record or changes a field that the check reads, and leaves the record with every such field. `required` also checks one that leaves its field missing, which is its failure. Any other write, such as an unrelated edit or a resent value, isn't counted at all, though removing a bad value pays its debt.

A checked write is **clean** if it passes and is saved, and a client's **run** is its number of clean writes in a row. A long enough run moves the client forward by one stage.

A clean write doesn't lengthen the run if the last write in the run had the same record id, even if the record was deleted in between. It still counts as a checked write. Only that one id is remembered, so a monitoring probe that goes back and forth between two ids does earn a run.

A client's **window** is its latest checked writes. If the constraint has refused too many different records there, that's a **surge**, and the client goes back from enforce to warn. Another refusal of a record whose refusal is still in the window is a **repeat**. It gets 422 and is counted, but takes no place in the window and pushes nothing out. A steward may also move a client back.

A constraint's `policy` sets the numbers:

| Field | Default | Meaning |
|-|-|-|
| `writes_to_warn` | 100 | The run that leads from observe to warn |
| `writes_to_enforce` | 1,000 | The run that leads from warn to enforce |
| `surge_refusals` | 10 | How many refused records make a surge, up to the window's size |
| `surge_window` | 50 | How many checked writes the window holds, up to 1,000 |

## Checks

| `kind` | Its other fields | What it asks |
|-|-|-|
| `required` | `field` | The field is there, and isn't blank. The other checks pass if a field is missing |
| `length`, `range` | `field`, `min` and/or `max` | A text's number of characters, or an integer, is within the bounds |
| `one_of` | `field`, `values` | The text is one of those |
| `date` | `field` | It's a real date, as YYYY-MM-DD |
| `date_order` | `earlier`, `later` | Both are dates, in order or equal |
| `personal_code` | `field` | It's an Estonian personal code, with a real birthday and the right check digit |

A text is blank if it has nothing but white space, U+200B to U+200D, U+2060 and U+FEFF. `length` and `one_of` judge text in its composed form (Unicode NFC), and that includes the listed values. Capitals matter. Records and checks are stored and returned as they were sent, so sending a value in its other form is a change.

## Who owes a debt

A debt is owed by the client whose saved write last created the record, or set, altered or removed a field that the check reads. That holds at every stage, even if the write came before the constraint or the field, and even if the client has since lost the register or its key. If that write was saved by a version that kept no authors, the debt is **unowned**, and its `owed_by` is null.

A steward may assign a debt to a client, and it then has `assigned`, as `{by, at, note}`. That covers one constraint, and lasts until the debt is paid or assigned again, or a saved write changes a field that the check reads. A debt that changes hands, in either way, keeps its `found_at`.

## Routes

`T` stands for `/types/:type`, and `C` for `T/constraints/:constraint`. Every caller sends its token or key as `Authorization: Bearer`, except that `GET /healthz` is open to anyone.

| Who | Route | What it does |
|-|-|-|
| Steward | `POST /types`, `POST T/fields` | Defines a type, or adds a field `{name, kind}`. A kind is `text`, `integer` or `boolean` |
| Steward | `POST /clients`, `PUT /clients/:client/types` | Enrolls a client and shows its key once, or sets its `{types}` |
| Steward | `POST`, `DELETE /clients/:client/key` | Replaces or revokes a key |
| Steward | `POST T/constraints`, `POST C/retire` | Adds a constraint, or retires one with a `{note}` |
| Steward | `POST C/clients/:client/step-back` | Moves a client to a milder stage, with `{to, note}` |
| Steward | `POST C/debts/:record/assign` | Hands a debt to a client that has the register, with `{to, note}` |
| Staff | `GET /types`, `T`, `/clients`, `T/constraints`, `C` | Definitions. A constraint has its counts of `debts` and `unowned_debts` |
| Staff | `GET C/debts`, `C/clients/:client/debts` | The records that violate it, or one client's, as `{record, found_at, owed_by, assigned}` |
| Staff | `GET C/clients`, `C/clients/:client` | Each client's stage, progress, failures and count of `debts` |
| Staff | `GET /history`, `C/clients/:client/history` | Each change of stage, and why |
| Client | `PUT`, `PATCH`, `DELETE T/records/:id` | Replaces, merges or deletes a record. A null removes a field |
| Client, steward | `GET T/records`, `T/records/:id` | Records, with their debts |
| Client | `GET T/my-constraints` | The constraints that warn or refuse it, with its own `debts`, `clean_run` and `run_needed` |
| Client | `GET T/my-constraints/:constraint/debts` | What it owes one of those, as `{record, found_at}`. Any other constraint gets 404 |
| Client | `GET T/my-constraints/:constraint/history` | Its changes of stage for one of those, oldest first, as `{at, from, to, reason}`. A steward's reason has no `note`. Any other constraint gets 404, even one that has moved it before |

A list is sent as `{items, next}`. To get its next page, pass `?from=NEXT`. A page has 50 items, unless you pass a `limit` of 1 to 200.

A write may carry an `idempotency-key` header. For a day, a retry with the same key gets the first reply, even a 422, and isn't counted again. Without the key, each refused retry is counted as a refusal.

The last write to a record wins, unless it has a **condition**. A `PUT`, `PATCH` or `DELETE` gets 412 `precondition_failed` if it has `If-None-Match: *` and the record exists, if it has `If-Match: *` and the record doesn't, or if it has any other `If-Match`, since records have no tags. Any other `If-None-Match` is ignored, and so is `If-Unmodified-Since`. A 400, 401, 403 or 404 comes first, and constraints come after. A 412 saves and counts nothing, and a saved write's retry with its key still gets the first reply.

NOTES.md has the finer rules, such as the order of other refusals.

### Limits

- A name is 1 to 64 of a-z, 0-9, _ and -.
- A type has at most 100 fields and 100 constraints in force.
- A record's id takes at most 128 bytes. It can't have a slash or a control character, or be `.` or `..`.
- A text value or a steward's note takes at most 1,000 bytes, and a note can't be blank.
- A `one_of` has at most 300 values, and a `length` can't ask for more than a text may take.
- Clients have no quota, of records or of idempotency keys.

## Operating it

The server reads these environment variables:

| Variable | Meaning |
|-|-|
| `STEWARD_TOKENS`, `AUDITOR_TOKENS` | The staff, as comma-separated `name:token` pairs. The other variables are optional |
| `HOST`, `PORT` | Where it listens, which is 127.0.0.1 and 8080 by default |
| `HOSTS` | The names that it answers to |
| `DATA` | Its data folder, which is `data` by default |
| `STET_MEMORY` | Its memory limit, such as `2G` |

The data is kept in memory, and each change is written to a journal on disk.

- After a kill, a journal that has lost its end still opens, perhaps with no warning. The lost changes are undone, even the revoking of a key. This matters to whoever copies the data folder.
- A deleted record's fields can stay in the data folder for a day, and in the replies that are kept for a day for retries.
- A large register's debts are counted in the background. A clock that's set back holds up that count for as long, even across a restart.

### Memory

Keep memory under half full, which is where a client's replies first change.

- Once it's half full, a reply of over 2,000 bytes isn't kept. The retry of such a `PUT` or `PATCH` gets 409 `reply_not_kept`, and the client has to read the record to see whether it was saved.
- Once it's 70% full, a client that has 1,000 idempotency keys gets 507 for a write with a new one.
- Once it's full, or the disk is, writes that add data get 507.

So a new constraint gets 409 `no_room`, and nothing changes, if its debts might take memory to half full. To make room, raise `STET_MEMORY` or retire a constraint. A retired constraint's debts are cleared in the background, but a `one_of` keeps the room that its values take. A value that wasn't sent in NFC is held in both forms.

The estimate assumes the worst: that every stored record of the register violates the constraint and is owed by the client with the longest name, and likewise for each constraint that's still being counted. A debt is allowed 128 bytes, plus twice its record's id and that client's name, plus three times the names of the type and the constraint, and 2 MB is kept spare. The ids in other registers are taken to be the longest. Real debts take less, so a constraint that's refused may fit once the others have been counted.

An assignment keeps its note, and gets `no_room` in the same way, with the same allowance for each constraint that's being counted. It also counts the memory that requests are holding, so one that's refused during a count or a rush may fit afterwards.

These checks only cover what's stored at the time, under the limit at that time. Records that are written later bring debts with them, even for a constraint that only observes, and those can still fill memory for every client.

### Data from an earlier version

Such data opens with its stages, counters and history as they are. An earlier version may refuse it from then on, so take a backup first.

Some earlier versions judged `required`, `length` and `one_of` differently. The first start on their data counts the debts of those constraints again, and meanwhile each has a null count. A debt that's found is owed by the usual rule, and one that remains keeps its `found_at` and any assignment. If memory is full, the server still starts, and those kinds have no count until there's room.

This recount doesn't check that the debts that it finds will fit. If many records have an invisible value in a required field, raise `STET_MEMORY` first.

### Size and speed

These were measured on 2027-01-08, on four cores that also ran the 64 callers. Each speed is the middle of four runs, which differed by as much as two fifths.

| What was measured | Result |
|-|-|
| Memory for 1.3 million records of one short field | 330 MB |
| The same with a debt on each | 400 MB |
| Time to count those debts | 7 s |
| Clean new records, under one constraint | 17,000 a second |
| New records with a debt | 14,000 a second |
| Writes that replace another client's bad value | 11,000 a second |
| The same in 100 fields under 100 constraints, with the longest names, ids and values | 150 a second |

Each record also keeps its creator's name, and the last writer of each field that has changed since. A window's refused ids are saved again with each checked write. So at the very worst, with 100 constraints that each hold 999 of the longest ids, one write saves 13 MB.

## What's proved, and what's only tested

`stet prove --thorough` proves the claims in the code for every input, and `stet test --thorough --scripts` runs the tests.

**Observing is silent.** It's proved that a constraint that only observes a client doesn't change its replies when it reads, lists, writes or deletes records, or the records and other stages that its writes leave. Nor does it change how a request for its history is refused. The same is proved of `my-constraints`, and of how a request for its debts is refused, provided that its counts of debts are the same. That those counts, and the pages of its debts and history, stay the same is only tested. All of this needs memory to be under half full, and the `no_room` checks are only tested.

**Enforcement lets no new violation in.** It's proved that a constraint refuses a write exactly when it's enforced on that client, the result violates it, and the write creates the record or changes a field that it reads. The right refusals, warnings and debts are proved to be found, and a merge to leave alone the fields that it doesn't name. Putting those findings in the reply, and that a `PATCH` merges into the stored record, are only tested.

**Stages follow the evidence.** It's proved that each checked write is counted for what it shows, and that a client moves forward one stage exactly when its run reaches the policy's number. One record alone adds at most one to a run. It's also proved that a client only moves back when a steward says so or its own refusal completes a surge, that every surge moves it back, and that too few records never make one. That only real refusals are counted is proved of `PUT` and `PATCH`, which are all that count them today. That the store keeps a refusal's count, and doesn't count a keyed retry again, is only tested.

**The history is true.** It's proved that there's one entry for each change of stage and no other, with the right stages, time and reason, and that none is edited or removed. A client is proved to be shown only its own entries. That its list is complete, in order and without the stewards' notes is only tested, and so is what staff are shown.

**Debts are exact.** It's proved that whenever a constraint has a count, its debts are exactly the stored records that violate it, and the count is their number. Each batch of counting is proved to end the count or leave fewer records to go, and only a recount after an upgrade starts it again. That recounts start, that the batches are run even after a crash, and that staff's lists and a record that's read show the right debts, are only tested.

**The right client owes.** It's proved that a debt goes to the client whose write decides it, and otherwise only changes hands when a steward assigns it to a client that has the register. A client's own list and count are proved to have only its debts. That they miss none, that the counts add up, that an assignment goes to the client that was named, and that a client sees no other client's name and no note, are only tested.

**Access and conditions.** It's proved that only a register's clients change its records, that a constraint is never edited except to retire it, and that a write whose condition fails changes nothing. That only stewards define things is checked on every change. Sign-in, who may read what, reading a condition from the headers, the order of refusals, and that a write whose condition holds goes ahead, are only tested.

Every proof has these limits:
- What each kind of check accepts is only tested.
- Rules about what's stored are proved of every route and job. Rules about replies stop at the function that each handler calls, so reading the request, sending the answer and replying to retries are only tested.
- The proofs trust the store's library, and say nothing of a call that panics or runs out of memory or time.
- They take what an earlier version saved as it is, apart from the debts that are counted again. So a run or a window from then may include writes that wouldn't count today. Opening one earlier version's files is tested.

The tests also cover crashes, disk faults, races, scarce memory and the largest inputs, and compare the whole server with a plain model.
