# Reviews

## 2027-01-07, at fd857de
**No bug found.**

### What was tried
All of it went through the built package, from a caller that isn't committed.
- **The rules.** 225,000 random calls by three writers agreed with a separately written model, in every answer and refusal, and after reopening. They included full recalls, late commits, reused ids, tied dates, the years 0 and 9999, quantities up to the largest Int, and ids that are empty or have quotes, NULs or line breaks.
- **Races and crashes.** Five processes raced loans, full recalls and returns, and were killed 185 times. Nothing that was acknowledged was lost or recorded twice. A full recall whose write failed went in once when it was repeated.
- **The folder.** Files that were cut short, empty, doubled, copied, lost or linked; a folder that was replaced, removed or reached by a link; a journal inside another; stray files with odd names; and a 30 MB id.
- **Upgrading.** The version before full recalls shared a folder with this one, and each passed the other's marks.
- **Size.** With 60,000 open loans in one security, a full recall took 0.1 s. Reopening slows with the square of that number: with a recall and a return for each loan, it took 4 s for 20,000 loans and 50 s for 60,000.
- **README.md.** Its four examples ran as it says, in a new project.

### Known gaps, for the owner to decide
README.md or NOTES.md allows for each of these, but each could hurt a desk. Unless it says otherwise, each starts with the loans L1 (300 shares) and the newer L2 (600), and lots of 100.
1. **One odd-lot return blocks a full recall.** Return 1 share on L1. A full recall is then `:cannot_split(800)`, though 899 are out, so the desk can't recall everything before a vote in one call. A lot size of 1 gets them all. This is the open question in NOTES.md.
2. **Lost files let the same shares be recalled twice.** Commit the full recall F1, delete its file, and reopen without a mark. F1 goes in again, for 900. A mark notices the loss, but a journal that has failed `check_mark` still records it.
3. **An open writer can write into a long gap.** With A open, B commits F1 and 17 more entries, and all but the last of those 18 files are lost. A's full recall F2 goes in for the same 900, and takes F1's number.
4. **An open writer keeps adding to a journal that can't be reopened.** Empty the first file. `check_mark` passes and a full recall is acknowledged, but the next open fails at entry 1. A stray file named 202701071200.json has the same effect, and the failure doesn't name that file.
5. **A folder that has gone can look like nothing to recall.** A opens a new journal, B records a loan, and the folder is removed. A's full recall is `:cannot_split(0)`, and not an error. This needs A to have read no entry yet.
6. **Two desks that send the same recall under one id get the shares once.** Each sends R for 300. The second is told `:duplicate_id`, and takes the first's recall for its own.
7. **A settled recall may not have been paid by its own borrower.** Commit R1 (L1 300) and R2 (L2 300), and return 300 on L2. R1 is settled while L1 still owes 300. Withdrawing R2 then releases L1 from R1, so a desk that cancels only R2's notices cancels the wrong one.

## 2027-01-07, at 67bcc50
**No bug found.** The code is the same as in the review above, so this one looked elsewhere.

### What was tried
All of it went through callers that aren't committed.
- **Failing system calls.** In 13,062 runs, each file call of opening and of recording each kind of entry failed in turn with one of six errors, or the process was killed there. A repeated call then left the entry recorded exactly once, apart from gap 8.
- **Poorer disks.** Four processes raced 600 loans on a disk with no locks, no hard links or no exclusive rename, and with none of the three. Nothing was lost, and none of 18,000 replays that ran meanwhile failed. These disks were imitated by failing their system calls.
- **Tasks and deadlines.** Four journals in one process raced 1,200 recalls under deadlines that began below 1 ms. After 3,700 failed tries, each was recorded once.
- **Years of history.** Calls stayed under 0.5 ms on average up to 667,000 entries in one security and 567,000 in 2,000, on a disk in memory. Each journal reopened in under 7 s and about 300 MB. With 5,000 loans open in one security throughout, 328,000 entries took 12 s.
- **Every earlier format.** The first version (87b5cf2) began a journal, and 68e3627 and 14b3edf carried it on to 8,815 entries. This version gave the same balances as each, and then added to it.
- **Text.** Every Unicode character, look-alike ids and a whole entry file used as an id all read back, in each kind of entry.
- **Misuse.** Nineteen ways to drop, change or reuse a split, or to forge a book or a mark, didn't compile.
- **Strange files.** A pipe, a folder or a link out of the journal in an entry's place fails the open with `io.Error`. A link in a temporary file's place doesn't let a save reach outside.
- **Shipping.** `stet release` passes, and so does `stet prove deps` in a project that adds the package.

Writers with separate accounts, a real network disk and a real power cut weren't tried.

### More gaps, for the owner to decide
These carry on from the list above, with the same loans and lots. README.md and NOTES.md don't mention 8 or 9, which come from how Stet saves a file, and lose nothing.

8. **On a disk with no locks, one crash stops every writer.** Kill a writer while it saves F1. Each later try at recording is then `:busy`, even after reopening, until someone removes the hidden file that ends in `.saving~`. Standard error says so once, but README.md says that `:busy` means another writer got there first, and to call again. A disk with locks recovers by itself.
9. **One stalled writer holds up all the others.** While one waits in the middle of a save, another's commit is `:busy` at once, even in another security. README.md's advice to call again gives no pause or limit.
10. **A misspelled security escapes a full recall.** Book L3 (100) under `acme`. A full recall of `ACME` goes in for 900, and L3 owes nothing. A full recall of `ACNE` is `:cannot_split(0)`, just as if everything were already recalled. NOTES.md says that ids are compared exactly, but not that securities are.
11. **A return that's booked by mistake can't be put right.** Commit R1 (L1 300), and record a return of 300 on L1 that never came. R1 is settled and L1 is closed for good, and there's no entry that reverses it.
12. **A recall can wait for shares that the lender already has.** Commit R1 (L1 300), and return all 600 on L2. R1 still waits for 300, and L1 still owes them, until the desk withdraws R1.
13. **A mistyped lot size is accepted.** After a recall of 250 in lots of 1, one of 333 in lots of 7 goes in as L1 49 and L2 284.

Gap 1 is also wider than it says. A withdrawal causes it too: commit F1 and withdraw 650, and F2 is `:cannot_split(600)` with 650 unrecalled. And README.md's second way round it, to recall `most` and try again, took 100 recalls for 100 loans of 150 shares.
