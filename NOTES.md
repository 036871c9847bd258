# Notes

## Open questions
- **May a bad value be replaced by a less bad one?** Not under enforcement. A write that changes any field that a constraint reads has to satisfy it, so a record improves by one whole debt at a time.
- **May a client get round enforcement by being refused on purpose?** Yes, since the spec moves a client back when refusals surge, and nothing tells a deliberate surge from an honest one. The move is in the history, and what the client then writes is listed as debt.
- **Which writes are "checked"?** For each constraint, those that create a record or change a field that it reads. Unrelated edits and resent values say nothing about a client, so they don't count.

## What must always hold
1. A constraint that's only observing me never changes a reply that I get.
2. I never move to a stricter stage without the required number of clean, checked writes, and then only by one stage.
3. Once a constraint is enforced on me, no write of mine brings in a new violation of it.
4. An old violation never blocks an edit that leaves its fields alone.
5. A constraint's debt count is exactly the number of stored records that violate it.
6. Every change of stage is in the history with its reason, and the history is never rewritten.
7. Only stewards define things, and only the clients that they name write to a register.

## Other rules
- A 422 has the header `x-partly-done`, because the refusal was counted. The record itself is unchanged.
