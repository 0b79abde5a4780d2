# Reviews

## 2027-01-07, at fd857de
**No bug found.**

### What was tried
All of it went through the built package, from a caller that isn't committed.
- **The rules.** 225,000 random calls by three writers agreed with a separately written model, in every answer and refusal, and after reopening. They included full recalls, late commits, reused ids, tied dates, the years 0 and 9999, quantities up to the largest Int, and ids that are empty or have quotes, NULs or line breaks.
- **Races and crashes.** Five processes raced loans, full recalls and returns, and were killed 185 times. Nothing that was acknowledged was lost or recorded twice. A full recall whose write failed went in once when it was repeated.
- **The folder.** Files that were cut short, empty, doubled, copied, lost or linked; a folder that was replaced, removed or reached by a link; a journal inside another; stray files with odd names; and a 30 MB id.
- **Upgrading.** The version before full recalls shared a folder with this one, and each passed the other's marks.
- **Size.** With 60,000 open loans in one security, a full recall took 0.1 s. Reopening slows with the square of that number: with a recall and a return for each loan, it took 4 s for 20,000 loans and 50 s for 60,000.
- **README.md.** Its four examples ran as it says, in a new project.

### Known gaps, for the owner to decide
README.md or NOTES.md allows for each of these, but each could hurt a desk. Unless it says otherwise, each starts with the loans L1 (300 shares) and the newer L2 (600), and lots of 100.
1. **One odd-lot return blocks a full recall.** Return 1 share on L1. A full recall is then `:cannot_split(800)`, though 899 are out, so the desk can't recall everything before a vote in one call. A lot size of 1 gets them all. This is the open question in NOTES.md.
2. **Lost files let the same shares be recalled twice.** Commit the full recall F1, delete its file, and reopen without a mark. F1 goes in again, for 900. A mark notices the loss, but a journal that has failed `check_mark` still records it.
3. **An open writer can write into a long gap.** With A open, B commits F1 and 17 more entries, and all but the last of those 18 files are lost. A's full recall F2 goes in for the same 900, and takes F1's number.
4. **An open writer keeps adding to a journal that can't be reopened.** Empty the first file. `check_mark` passes and a full recall is acknowledged, but the next open fails at entry 1. A stray file named 202701071200.json has the same effect, and the failure doesn't name that file.
5. **A folder that has gone can look like nothing to recall.** A opens a new journal, B records a loan, and the folder is removed. A's full recall is `:cannot_split(0)`, and not an error. This needs A to have read no entry yet.
6. **Two desks that send the same recall under one id get the shares once.** Each sends R for 300. The second is told `:duplicate_id`, and takes the first's recall for its own.
7. **A settled recall may not have been paid by its own borrower.** Commit R1 (L1 300) and R2 (L2 300), and return 300 on L2. R1 is settled while L1 still owes 300. Withdrawing R2 then releases L1 from R1, so a desk that cancels only R2's notices cancels the wrong one.
