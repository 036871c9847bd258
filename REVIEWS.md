# Reviews

## 2027-01-08, at 93953e5

One small bug was found. `T` is `/types/person`, and the good code is `37605030299`.

### Bug

**A record id may have a control character that isn't ASCII.**
- Input: a client sends `PUT T/records/%C2%85` with `{"fields":{}}`. That id is U+0085, "next line". `%C2%80` and `%C2%9B` do the same.
- Right answer: a refusal that saves nothing, as `%0A`, `%1B` and `%7F` get (400). NOTES.md says that an id can't have a control character.
- What it did: 201, and the record was saved under that id.

### For the owner to decide

README.md or NOTES.md already gives each of these rules, and earlier tickets chose 1, 4 and 5. Each was tried, and could hurt a user. The worst is first.

1. **Observing constraints can still lock every agency out,** though SPEC.md says that they never change a reply. At 128M, a steward added 40 constraints that require `code` to an empty register, and `tax` created records with only a name. By 25,000 records, another agency's retry of a 3 KB write in another register got 409 `reply_not_kept`. From about 36,000, both agencies' new records got 507. Without the constraints, all 45,000 records and every retry got 201. `/healthz` gave 200 during such a lockout, and retiring a constraint ended it.
2. **One agency's idempotency keys can take everyone's room.** At 128M, `tax` put one record of 1,000 bytes again and again, each time with a new key. After about 50,000 it got 507. Another agency's 3 KB retry got `reply_not_kept`, and a steward's first constraint got `no_room` in that register of one record. Keys are kept for a day.
3. **A conditional write overwrites without a word.** A `PUT` with `If-None-Match: *` replaced another agency's record, and got 200. A `PATCH` with a made-up `If-Match` was saved too.
4. **Under `date_order`, one agency's bad date refuses another's good one.** With both at enforce, `tax` created a record with only `"born":"soon"`, and got 201 with no debt. `police` patched it with `"died":"2020-01-01"`, and got 422.
5. **Evidence that an earlier version saved still moves a client.** Both of these used the default policy, and data from the build at aa275f0.
   - An agency had created 1,099 records with no code. After the upgrade, one good code took it to enforce, with `clean_writes` 1,000 in the history, and its first bad code got 422.
   - An agency had been refused nine times for one record. After the upgrade, its tenth try was a surge, and its eleventh was saved.
6. **An agency can't learn why a steward stepped it back,** which the last ticket asked for. Back at observe, its history got 404. Once it was warned again, it saw who had moved it, but not the note. These are the two open questions in NOTES.md.

### What else was tried, and held

All of it was on the built server.
- **Input:** some 30 odd ids, written, assigned and paged; integers at both ends and with a point; repeated JSON names; broken UTF-8; odd dates and blanks; and bad policies and checks.
- **Strangers:** five kinds of caller on seven routes, one idempotency key shared by two clients and by a client with a steward's name, and each list's cursor on the other lists. A cursor that isn't the list's own gives its first page, and nothing of another client's.
- **Races and crashes:** 36,000 mixed writes, deletions, assignments, steps back and new constraints from 32 callers, with three kills. Every debt list matched the records, the counts added up, and each agency's history matched the auditors' 7,719 entries. Each saved or refused write was then sent again with its key, got its first reply, and counted nothing.
- **Room, at 128M:** assignments until `no_room`, with and without keys and across restarts, and the largest `one_of` constraints from up to 400 callers at once. An agency's long write and its retry got 201 each time. With memory full, mending, deleting, revoking a key and retiring all worked. Counts that were stuck under a lowered limit ended once others were retired.
- **Size:** the largest records and constraints, 400 writers of those records with and without 100 observing constraints, and 20 constraints on 1.3 million records. A small register's count didn't wait for large ones.
- **Files:** the server refused to start on a journal cut in half, or on data that another was using. Data from the build at aa275f0 opened with its history, and with its debts unowned.

A full disk and a clock that's set back weren't tried.

## 2027-01-08, second review, at c95685a

This looked where the review above didn't, and found one more small bug. The code is the same, so that review's findings still stand.

### Bug

**`required` takes a value that's only a zero-width space or a byte order mark.**
- Input: with `{"kind":"required","field":"name"}` enforced on it, `tax` sends `PUT T/records/z` with `{"fields":{"name":"\u200b"}}`. `" \u2060 "` does the same, and so does `"\ufeff"`, which an empty first cell of a CSV file can give.
- Right answer: 422, as `" "` and `"\u00a0"` get. README.md says that the value "isn't blank". It doesn't define that, but the service refuses all three texts as a steward's note, as it does a space.
- What it did: 201. Each nameless record was saved with no warning and no debt, and counted as a clean write.

### For the owner to decide

Each was tried, and could hurt a user. README.md or NOTES.md already gives the rules behind 1 to 5. The worst is first, and policies are the default.

1. **One test record can earn enforcement.** `tax` created and deleted the same record with the same good code 1,100 times, as a monitoring probe would. That took it to enforce, and its first real record, with a bad code, got 422 with no warning before it. A surge needs different records, but a run doesn't.
2. **Steady refusals may never ease a constraint.** An agency that writes only nine records had all 900 of its writes refused, and stayed at enforce. So did one that had every sixth write refused, for 1,000 different records. An earlier ticket chose the first.
3. **A new agency can spoil a good record.** With every other agency at enforce, a newly enrolled one replaced `police`'s good code with `123`, and got 200 with no warning.
4. **Erasing a value pays its debt.** At enforce, `police` patched that code to null, and the count went to 0. Only a separate `required` would notice. An earlier ticket chose this.
5. **Auditors see personal codes that are used as ids,** even from a write that was refused, in `last_failure`.
6. **A clock that's set back stops a count for as long.** It went back two hours during a count of 601 records. After 119 minutes and a restart, `debts` was still null and the list got 409 `counting`. It had ended two minutes later. A constraint that was added after the jump was counted within a second. A test relies on this, but neither README.md nor NOTES.md tells of it.
7. **A deleted record isn't erased at once.** Its fields were still in the data folder after a restart. Another agency's retry of an earlier `PATCH` also got all of them, from the reply that's kept for a day. README.md and NOTES.md say nothing on erasing.
8. **Text is compared by code point.** `Võru`, written with a combining tilde, fails a `one_of` that lists `Võru`, and a `length` of at most 4.
9. **Retiring a constraint never frees its `one_of` values.** At 128M, about 180 of the largest were added and retired in an empty register. After a restart, even a small constraint got `no_room`, with the advice to raise the limit or retire one.
10. **After a kill, a journal that has lost its end still opens.** Cut by two writes, it lost a saved record, and a revoked key worked again. The log told of a cut inside a line, but not of one between lines. After a clean stop, both cuts were refused. This is the store's way, and matters to whoever copies the data folder.

### What else was tried, and held

The full disk, like the clock above, was simulated in a scene that isn't committed. The rest was on the built server.
- **Rules:** 30,000 random writes and deletions by two agencies under four constraints matched a separate model in Python, in statuses, warnings, counters, debtors and 8,697 changes of stage. A twin server with four more constraints, all observing, gave the same replies and headers. 32,000 personal codes matched a separate check.
- **Input:** misspelt and null members, bodies of the wrong shape, half a surrogate pair, and the largest policies.
- **Repeats and races:** 64 callers at once with one idempotency key counted one refusal, or issued one key. A write whose key or register was taken away in the middle of its body saved nothing.
- **Memory, at 128M:** a server that was filled with debts, keys or the largest records started again, after a kill and after a clean stop. Adding and retiring a constraint on 40,000 bad records 25 times, often in mid-count, never ran out of room. Lists of the largest constraints and records, and 100 full windows of the longest ids, worked too, though many of 32 readers at once got 503 for those records.
- **A full disk:** reads went on. Writes got 507 and counted nothing, as did a deletion and revoking a key. A count that was under way ended exactly once there was room.
- **Files:** the server refused a journal with a flipped bit, an emptied or missing one, and a link to data in use. With its journal or folder swapped for a copy while it ran, writes got 503. Copying over the journal in place wasn't noticed until the next start, which was refused.
