# Notes

## What must always hold
"I" is a client. README.md explains the other terms.

1. A constraint that's only observing me never changes a reply that I get, even if it refuses others.
2. I never move to a stricter stage without the required run of clean, checked writes, and then only by one stage. Unless the check is `required`, each of those writes gave it values to check. However often I write it, one record alone adds at most one to my run.
3. I only move to a milder stage after a real surge of my own refusals, or because a steward says so. However often I resend them, fewer than `surge_refusals` records never make a surge.
4. A checked write of mine counts as failed if it violates the constraint, and as clean exactly when it passes and is saved.
5. Once a constraint is enforced on me, no write of mine brings in a new violation of it. An old violation never blocks an edit that leaves its fields alone.
6. Every change of stage is in the history with its true reason, nothing else is, and the history is never rewritten. My own history has only my changes, in the order in which they happened.
7. A constraint's debt count is exactly the number of stored records that violate it, even in data from an earlier version.
8. The counting of a new constraint's debts always moves forward.
9. I owe a debt only if my own saved write was the last to create the record or change what the check reads, or a steward has since assigned it to me.
10. Each debt is owed by exactly one client or is unowned, so the clients' counts and `unowned_debts` add up to the constraint's `debts`.
11. Neither counting a new constraint's debts nor assigning debts ever takes the room that clients need for their writes.
12. Only stewards define things, and only the clients that they name write to a register.
13. I'm never told who else owes or wrote anything, or shown a steward's note.
14. A write whose condition fails changes nothing.

## Other rules

### Writes
- Under enforcement, a bad value may not replace another. A write that changes any field that a constraint reads has to satisfy it.
- A personal code may have a birthday in the future.
- A field that the type doesn't have, or a value of the wrong kind, gets 400 with no probation. So fields can be added, but never changed or removed.
- `If-None-Match: *` holds even beside another line of that header, and two lines of `If-Match` always get 412.
- A client is shown only the debts of constraints that warn or refuse it. Auditors see record ids.

### Retries
- If the client has since lost the register, the retry of a `PUT` or a `PATCH` gets 403, but that of a `DELETE` still gets the first reply.
- A 422 has the header `x-partly-done`, because the refusal was counted. Its retry counts nothing, and doesn't have the header.
- A 412 doesn't use up its idempotency key.

### Stages
- Each client starts every constraint at observe, even if the client is new and the constraint is old.
- A failed write starts the client's run again. Any change of stage does too, and empties the window. A run that has just started again has no last write, so any record adds to it.
- A write that's refused counts as a failure for each constraint that it fails, and as clean for none. Deletions and malformed requests aren't counted.
- A write is judged at the stages that its client had before it, so the refusal that completes a surge is still a refusal.
- A refusal is a repeat if the window held its record before that write, even in the oldest place.
- Stewards only move clients back, and a client then earns its way forward again. Once one that was stepped back to observe is warned again, its history shows every change.
- A change of a client's key isn't in the history.
- A retired constraint keeps its name, its clients' last stages and its history. Who retired it and why is shown on the constraint, and isn't a change of stage.

### Debts
- While a new constraint's debts are being counted in a register of over 200 records, its `debts` is null and its list gets 409. Both stay that way once it's retired. Counting waits while memory is full, and only ends if it outpaces the records that are added ahead of it.
- Which write was the last goes by the order in which they were saved, and not by the clock.
- A debt may be assigned to the client that already owes it, which replaces its `assigned`. An assignment that has ended isn't kept anywhere.
- Once memory is half full, every new constraint gets `no_room`, even in an empty register. So does every assignment, even one that would replace a longer note.

### The order of refusals
- A client's list of debts gives staff 409 for a retired or uncounted constraint before it gives 404 for an unknown client. A step back does the same for a retired one.
- An assignment's refusals are 400 for a malformed body, those of the constraint's list of debts, 404 if the record has no such debt, 409 `not_granted`, and then 409 `no_room`.
- A new constraint gets `no_room` only after its other refusals.

### Data from an earlier version
- A run that an earlier version saved without its last record's id has no last write.
- Refusals that an earlier version saved may have no record ids. Each of those counts as a different record until it leaves the window, and nothing is a repeat of it.
- Until a recount reaches a record, its older debt is taken to remain. So a bad value that's written there meanwhile keeps that `found_at`.
- A record that an earlier version saved with any of U+0080 to U+009F in its id works like any other until it's deleted. Creating one gets 400 before any 412.
