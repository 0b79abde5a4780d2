# Notes

## Rules that must always hold
Comments in the code cite these by number.

1. A recall's allocations add up to exactly its quantity, or the recall is refused.
2. No loan is recalled beyond its open quantity, however many recalls name it.
3. Every allocation except the last is a multiple of the lot size, in a full recall too.
4. A split never takes from a newer loan while an older one has a whole lot left to give.
5. A return's settlements add up to exactly the recalled shares that came back, and never go to a newer recall while an older one in that security is outstanding.
6. A withdrawal's releases add up to exactly its quantity, and never touch a later recall.
7. A loan is open for exactly its own quantity, less what has been returned on it.
8. Every share of a recall is settled, withdrawn or still awaited, and only one of those.
9. What a loan owes is exactly what's unpaid on its allocations, none of which is ever below 0. What all the loans in a security owe is exactly what its recalls are waiting for.
10. Repeating a call under the same id never records or recalls anything more. It's `:duplicate_id` exactly when what was sent is already recorded, and `:id_clash` exactly when something else has its id. A full recall counts as recorded if the recall under its id has its security and lot size, and left nothing in that security unrecalled when it was committed.
11. Just after a full recall is committed, every loan in its security owes all that it has open.
12. Reopening the folder gives back everything that was acknowledged, once each, and nothing that was refused or cancelled.
13. A journal that passes a check against a mark has every entry that it had when the mark was taken, and could be reopened with that mark at that moment.
14. A journal that has failed a check with `Damage` splits, commits and records nothing while that check would still fail. A check that fails with `io.Error` stops nothing.
15. A folder that has gone is never taken for an empty journal.

## Other rules
- The oldest loan gives all the whole lots it can, then the next oldest, and so on. A recall isn't spread pro rata.
- Each security has one queue of recalls. So shares from a borrower who was named only in a newer recall settle the older one. That borrower owes less, and the late borrower still owes in full.
- No older loan moves to the end to take the odd lot. With lots of 100, an older loan of 150 and a newer one of 100, a recall of 250 is refused, and the refusal says that 200 is the most.
- A full recall gets no exception for odd lots. With those same loans, it's `:cannot_split(200)`.
- Shares that nobody recalled settle nothing. They reduce their loan, and the recall waits for the borrowers who were asked.
- Loans that were opened on the same date are recalled in the order they were recorded.
- A loan that has less than a lot to give is passed over, unless it can finish the recall.
- A recall's age is its place in the journal.
- Each recall gives its own lot size, and the journal doesn't compare it with earlier ones.
- A return pays off the recalled part of its loan before the rest, and needn't be in whole lots.
- A return pays its own loan's allocations, the oldest recall's first, whichever recalls it settles. So a settled recall may have unpaid allocations, and a waiting one may have none.
- A withdrawal takes any number of shares, in whole lots or not, off what its recall still waits for. The recall keeps its place in the queue until that's 0.
- A withdrawal releases unpaid shares from its recall's last allocation back to the first, and then from the earlier recalls in that security, newest first, whether they're waiting or not.
- Released shares are like any that were never recalled. No recall is split again, so an older loan may then have whole lots free while a newer one still owes.
- Loans, recalls, returns and withdrawals each have their own ids, which are compared exactly, and stay taken after a loan closes or a recall is settled or withdrawn. A cancelled or refused id stays free.
- Securities are compared exactly, as ids are, so `acme` and `ACME` are two securities.
- A split that's committed late still goes in if the recall would be split the same way now. For a full recall, that means that a full recall would now have the same allocations. Otherwise it's `:stale`, even if none could now be made.
- A full recall of more shares than an Int holds is refused with `:cannot_split`, and the largest recall that could be met.
- An entry is never removed or amended. A withdrawal is a new entry, which leaves its recall's quantity and allocations as they were committed, and can't be undone.
- A file that doesn't follow the entries before it is `Damage` with the fault `:unreadable`. The number is that file's, though an earlier one may be the stranger.
- Sound entries that aren't the marked ones are `Damage` with the fault `:unreadable` too. A replay stops there, before it visits the mark's last entry.
- If one marked entry is damaged and a later one is absent, the earlier fault is reported.
- If several checks have failed and still would, a call fails as the one that failed first would.
- A failed check is forgotten once it passes, whether the caller or a later call repeats it. Damage after that needs a new check to stop the journal.
- A mark has to be given exactly as it was printed, with no spaces or line break around it.
- The mark of an empty journal fits every journal.
- A stored entry that repeats an id is `Damage` with the fault `:against_rules`, whether or not its other fields are the same.
- A link to nothing in an entry's place is `Damage` with the fault `:missing`.
- Any file whose name is in the entries' range is taken for one, whatever it holds. So a stray 000000000009.json makes opening report the first absent entry before it.
- Replay works out each split, settlement and release again, and refuses an entry that differs. So a change to those rules has to keep the old ones for old entries.
- Callers keep marks, so the same entries have to keep the same mark. It's worked out from each entry's JSON as this package would write it.
