# Reviews

## 2027-01-08, at 93953e5

One small bug was found. `T` is `/types/person`, and the good code is `37605030299`.

### Bug

**A record id may have a control character that isn't ASCII.**
- Input: a client sends `PUT T/records/%C2%85` with `{"fields":{}}`. That id is U+0085, "next line". `%C2%80` and `%C2%9B` do the same.
- Right answer: a refusal that saves nothing, as `%0A`, `%1B` and `%7F` get (400). NOTES.md says that an id can't have a control character.
- What it did: 201, and the record was saved under that id.

### For the owner to decide

README.md or NOTES.md already gives each of these rules, and earlier tickets chose 1, 4 and 5. Each was tried, and could hurt a user. The worst is first.

1. **Observing constraints can still lock every agency out,** though SPEC.md says that they never change a reply. At 128M, a steward added 40 constraints that require `code` to an empty register, and `tax` created records with only a name. By 25,000 records, another agency's retry of a 3 KB write in another register got 409 `reply_not_kept`. From about 36,000, both agencies' new records got 507. Without the constraints, all 45,000 records and every retry got 201. `/healthz` gave 200 during such a lockout, and retiring a constraint ended it.
2. **One agency's idempotency keys can take everyone's room.** At 128M, `tax` put one record of 1,000 bytes again and again, each time with a new key. After about 50,000 it got 507. Another agency's 3 KB retry got `reply_not_kept`, and a steward's first constraint got `no_room` in that register of one record. Keys are kept for a day.
3. **A conditional write overwrites without a word.** A `PUT` with `If-None-Match: *` replaced another agency's record, and got 200. A `PATCH` with a made-up `If-Match` was saved too.
4. **Under `date_order`, one agency's bad date refuses another's good one.** With both at enforce, `tax` created a record with only `"born":"soon"`, and got 201 with no debt. `police` patched it with `"died":"2020-01-01"`, and got 422.
5. **Evidence that an earlier version saved still moves a client.** Both of these used the default policy, and data from the build at aa275f0.
   - An agency had created 1,099 records with no code. After the upgrade, one good code took it to enforce, with `clean_writes` 1,000 in the history, and its first bad code got 422.
   - An agency had been refused nine times for one record. After the upgrade, its tenth try was a surge, and its eleventh was saved.
6. **An agency can't learn why a steward stepped it back,** which the last ticket asked for. Back at observe, its history got 404. Once it was warned again, it saw who had moved it, but not the note. These are the two open questions in NOTES.md.

### What else was tried, and held

All of it was on the built server.
- **Input:** some 30 odd ids, written, assigned and paged; integers at both ends and with a point; repeated JSON names; broken UTF-8; odd dates and blanks; and bad policies and checks.
- **Strangers:** five kinds of caller on seven routes, one idempotency key shared by two clients and by a client with a steward's name, and each list's cursor on the other lists. A cursor that isn't the list's own gives its first page, and nothing of another client's.
- **Races and crashes:** 36,000 mixed writes, deletions, assignments, steps back and new constraints from 32 callers, with three kills. Every debt list matched the records, the counts added up, and each agency's history matched the auditors' 7,719 entries. Each saved or refused write was then sent again with its key, got its first reply, and counted nothing.
- **Room, at 128M:** assignments until `no_room`, with and without keys and across restarts, and the largest `one_of` constraints from up to 400 callers at once. An agency's long write and its retry got 201 each time. With memory full, mending, deleting, revoking a key and retiring all worked. Counts that were stuck under a lowered limit ended once others were retired.
- **Size:** the largest records and constraints, 400 writers of those records with and without 100 observing constraints, and 20 constraints on 1.3 million records. A small register's count didn't wait for large ones.
- **Files:** the server refused to start on a journal cut in half, or on data that another was using. Data from the build at aa275f0 opened with its history, and with its debts unowned.

A full disk and a clock that's set back weren't tried.
