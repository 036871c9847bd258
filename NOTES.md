# Notes

## Open questions
- Should counting an earlier version's debts again wait for room? It doesn't, since the counts have to be exact, and rule 11 is only for new constraints. So the debts that it finds can fill memory, as those of later records can. At 64M, with 30,000 invisible names under 40 `required` constraints, writes got 507 until the limit was raised.

## What must always hold
1. A constraint that's only observing me never changes a reply that I get.
2. I never move to a stricter stage without the required number of clean, checked writes, and then only by one stage.
3. Once a constraint is enforced on me, no write of mine brings in a new violation of it.
4. An old violation never blocks an edit that leaves its fields alone.
5. A constraint's debt count is exactly the number of stored records that violate it, even in data from an earlier version.
6. Every change of stage is in the history with its true reason, nothing else is, and the history is never rewritten.
7. Only stewards define things, and only the clients that they name write to a register.
8. A checked write of mine counts as failed if it violates the constraint, and as clean exactly when it passes and is saved.
9. I only move to a milder stage after a real surge of my own refusals, or because a steward says so.
10. The counting of a new constraint's debts always moves forward.
11. Counting a new constraint's debts never takes the room that agencies need for their writes.
12. Unless the check is `required`, I only move forward on writes that gave it values to check.
13. However often I resend them, fewer than `surge_refusals` records never move me back.
14. I owe a debt only if my own saved write was the last to create the record or change what the check reads, or a steward has since assigned it to me.
15. Each debt is owed by exactly one client or is unowned, so the clients' counts and `unowned_debts` add up to the constraint's `debts`.
16. I'm never told who else owes or wrote anything, or shown a steward's note.
17. My history has only my own changes of stage, in the order in which they happened.
18. Assigning debts never takes the room that agencies need for their writes.
19. A write whose condition fails changes nothing.
20. However often I write it, one record alone adds at most one to my run.

## Other rules
- Under enforcement, a bad value may not replace another. A write that changes any field that a constraint reads has to satisfy it.
- Unrelated edits and resent values aren't checked writes.
- A real surge moves a client back, whatever its motive. The move is in the history, and what the client then writes is listed as debt.
- Stewards only move clients back, and a client then earns its way forward again. They are trusted with keys, and a change of key isn't in the history.
- A client that a steward has stepped back to observe gets 404 for its history, by rule 1. Once it's warned again, it sees every change.
- A client that a steward has moved back sees the reason as `{kind, by}`, without the note, by rule 16.
- A personal code may have a birthday in the future.
- A constraint that refuses someone else is still silent to a client that it observes, which reads the record as if the refused write had never been sent.
- A 422 has the header `x-partly-done`, because the refusal was counted. Its retry counts nothing, and hasn't. The record itself is unchanged.
- Each client starts every constraint at observe, even if the client is new and the constraint is old.
- A failed write starts the client's run again, and so does any change of stage.
- A write that's refused counts as a failure for each constraint that it fails, and as clean for none. Deletions and malformed requests aren't counted.
- A write is judged at the stages that its client had before it, so the refusal that completes a surge is still a refusal.
- A refusal is a repeat if the window held its record before that write, even in the oldest place. Any change of stage empties the window.
- Refusals that an earlier version saved have no record ids. Each counts as a different record until it leaves the window, and nothing is a repeat of it.
- For a day, a retry with the same `idempotency-key` gets the first reply, even a refusal, and isn't counted again. A `PUT` or a `PATCH` gets 403 instead if the client has since lost the register. Without the key, each refused retry is counted as a refusal.
- Once memory is half full, a reply of over 2,000 bytes isn't kept. The retry of such a `PUT` or `PATCH` gets 409 `reply_not_kept`, and the client has to read the record to see whether it was saved.
- A client is shown only the debts of constraints that warn or refuse it. Auditors see record ids, but never a record's fields.
- While a new constraint's debts are being counted in a register of over 200 records, its `debts` is null and its list gets 409. Both stay that way once it's retired.
- Until a recount reaches a record, its older debt is taken to remain. So a bad value that's written there meanwhile keeps that `found_at`.
- "Last" goes by the order in which writes were saved, and not by the clock.
- A debt may be assigned to the client that already owes it, which replaces its `assigned`. An assignment that has ended isn't kept anywhere.
- A client's list of debts gives staff 409 for a retired or uncounted constraint before it gives 404 for an unknown client. An assignment with a malformed body gets 400 before any of those.
- A retired constraint keeps its name, its clients' last stages and its history. Who retired it and why is shown on the constraint, and isn't a change of stage.
- A field that the type doesn't have, or a value of the wrong kind, gets 400 with no probation. So fields can be added, but never changed or removed.
- Without a condition, the last write to a record wins. `If-Unmodified-Since` is ignored. `If-None-Match: *` holds even beside another line of that header, and two lines of `If-Match` always get 412. A 412 doesn't use up its idempotency key.
- A type has at most 100 fields and 100 constraints in force. A text value or a note takes at most 1,000 bytes, a record id 128, and a `one_of` has at most 300 values. An id can't have a slash or a control character, or be `.` or `..`. A record that an earlier version saved with any of U+0080 to U+009F in its id works like any other until it's deleted, and creating one gets 400 before any 412. A `length` can't ask for more than a text may take. Names are 1 to 64 of a-z, 0-9, _ and -.
- Clients have no quota, of records or of idempotency keys. Keys are kept in memory for a day, and once it's 70% full, a client with 1,000 of them gets 507 for a write with a new one.
- Once memory is half full, every new constraint gets `no_room`, even in an empty register. So does every assignment, even one that would replace a longer note. A retired constraint's room comes back as its debts are cleared, in the background.
- When memory or the disk is full, writes get 507.
