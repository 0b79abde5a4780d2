# Notes

## Rules that must always hold
Comments in the code cite these by number.

1. A recall's allocations add up to exactly its quantity, or the recall is refused.
2. No loan is recalled beyond its open quantity, however many recalls name it.
3. Every allocation except the last is a multiple of the lot size, in a full recall too.
4. A split never takes from a newer loan while an older one has a whole lot left to give.
5. A return's settlements add up to exactly the recalled shares that came back, and never go to a newer recall while an older one in that security is outstanding.
6. A withdrawal's releases add up to exactly its quantity, and never touch a later recall.
7. A loan is open for exactly its own quantity, less what has been returned on it.
8. Every share of a recall is settled, withdrawn or still awaited, and only one of those.
9. What a loan owes is exactly what's unpaid on its allocations, none of which is ever below 0. What all the loans in a security owe is exactly what its recalls are waiting for.
10. Repeating a call under the same id never records or recalls anything more. It's `:duplicate_id` exactly when what was sent is already recorded, and `:id_clash` exactly when something else has its id. A full recall counts as recorded if the recall under its id has its security and lot size, and left nothing in that security unrecalled when it was committed.
11. Just after a full recall is committed, every loan in its security owes all that it has open.
12. Reopening the folder gives back everything that was acknowledged, once each, and nothing that was refused or cancelled.
13. A journal that passes a check against a mark has every entry that it had when the mark was taken, and could be reopened with that mark at that moment.
14. A journal that has failed a check with `Damage` splits, commits and records nothing while that check would still fail. A check that fails with `io.Error` stops nothing.
15. A folder that has gone is never taken for an empty journal.

## Other rules
These are the ones that neither SPEC.md nor README.md gives.

**Splits**
- Loans that were opened on the same date are recalled in the order they were recorded.
- A loan that has less than a lot to give is passed over, unless it can finish the recall.
- No older loan moves to the end to take the odd lot. With lots of 100, an older loan of 150 and a newer one of 100, a recall of 250 is `:cannot_split(200)`.
- A split that's committed late still goes in if the recall would be split the same way now. If a recall that gave a quantity can no longer be met, the commit is `:cannot_split`, but a full recall's is `:stale`.
- A full recall of more shares than an Int holds is `:cannot_split`, with the largest recall that could be met.

**Returns and withdrawals**
- A recall's age is its place in the journal. One that's withdrawn in part keeps that place.
- Neither a return nor a withdrawal has to be in whole lots.
- No recall is split again after a withdrawal, so an older loan may then have whole lots free while a newer one still owes.

**Ids**
- Loans, recalls, returns and withdrawals each have their own ids. An id stays taken after its loan closes or its recall is settled or withdrawn, and a cancelled or refused one stays free.

**Damage**
- A file that doesn't follow the entries before it is `:unreadable`. The number is that file's, though an earlier one may be the stranger.
- Sound entries that aren't the marked ones are `:unreadable` too. A replay stops there, before it visits the mark's last entry.
- A stored entry that repeats an id is `:against_rules`, whether or not its other fields are the same.
- A link to nothing in an entry's place is `:missing`.
- Any file whose name is in the entries' range is taken for one, whatever it holds. So a stray 000000000009.json makes opening report the first absent entry before it.

**Marks**
- A mark has to be given exactly as it was printed, with no spaces or line break around it.
- The mark of an empty journal fits every journal.
- If several checks have failed and still would, a call fails as the one that failed first would.
- A failed check is forgotten once it passes, whether the caller or a later call repeats it. Damage after that needs a new check to stop the journal.

**Later versions**
- Replay works out each split, settlement and release again, and refuses an entry that differs. So a change to those rules has to keep the old ones for old entries.
- Callers keep marks, so the same entries have to keep the same mark, in either file format. It's worked out from each entry's JSON as this package would write it.
