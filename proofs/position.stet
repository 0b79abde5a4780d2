part of position

// A new recall adds as much to what's awaited behind each waiting one as to what's unpaid there.
proof fn covers_recall(
  before: [Outstanding],
  was: Debts,
  debts: Debts,
  waiting: Outstanding,
  allocations: [Allocation],
) {
  require is_covered(before, was), not was.has(waiting.recall)
  require debts.follows_recall(was, waiting.recall, allocations)
  require all_owed(debts.all) == all_owed(was.all) + waiting.quantity

  claim is_covered(before + [waiting], debts)
}

// A return settles nothing behind a recall that's still waiting, and can only lower what's unpaid.
proof fn covers_return(
  before: [Outstanding],
  after: [Outstanding],
  was: Debts,
  debts: Debts,
  loan: Str,
) {
  require is_covered(before, was), spares_newer(before, after), debts.follows_return(was, loan)

  claim is_covered(after, debts)

  prove every end in 0..=was.all.size { all_owed(debts.all[end..]) <= all_owed(was.all[end..]) }
  prove every at in 0..after.size {
    after[at + 1..] == before[before.size - after.size + at + 1..]
  }
}

// Behind an older recall, a withdrawal lowers what's awaited and what's unpaid alike, unless it
// reaches further back. Then all that's left unpaid there is on recalls after the withdrawn one.
proof fn covers_withdrawal(
  before: [Outstanding],
  after: [Outstanding],
  was: Debts,
  debts: Debts,
  at: Int,
  quantity: Int,
) {
  require is_covered(before, was),
    is_withdrawn(before, after, at, quantity),
    0 <= quantity <= before[at].quantity
  require debts.follows_withdrawal(was, before[at].recall)
  require all_owed(debts.all) == all_owed(was.all) - quantity
  require after.sum(it => it.quantity) == before.sum(it => it.quantity) - quantity

  claim is_covered(after, debts)

  last = was.end_of(before[at].recall)

  prove every end in 0..=was.all.size { all_owed(debts.all[end..]) <= all_owed(was.all[end..]) }
  prove every end in 0..=last {
    all_owed(debts.all[end..]) == all_owed(was.all[end..]) - quantity
      or all_owed(debts.all[end..]) == all_owed(was.all[last..])
  } by {
    if debts.all[..end] != was.all[..end] {
      prove all_owed(debts.all[end..last]) == 0
      prove debts.all[last..] == was.all[last..]
    }
  }

  prove every older in 0..at {
    after[older + 1..].sum(it => it.quantity)
        == before[older + 1..].sum(it => it.quantity) - quantity
      and before[at + 1..].sum(it => it.quantity) <= after[older + 1..].sum(it => it.quantity)
  } by {
    prove after[..older + 1] == before[..older + 1]
  }

  prove every newer in at..after.size {
    after[newer + 1..] == before[before.size - after.size + newer + 1..]
  }
}

// Each release names exactly one of the loans, so their total falls by the releases' total.
proof fn totals_of_released(before: [Balance], after: [Balance], releases: [Release]) {
  require has_distinct_ids(before), are_released(before, after, releases)
  require every part in releases { part.quantity >= 1 }
  require every id: Text { released_to(id, releases) <= recalled_on(id, before) }

  claim after.sum(loan => loan.recalled)
    == before.sum(loan => loan.recalled) - releases.sum(part => part.quantity)
  claim every id: Text {
    open_on(id, after) == open_on(id, before)
      and recalled_on(id, after) == recalled_on(id, before) - released_to(id, releases)
  } by {
    balance_by_id(after, id)
  }

  prove every part in releases { before.any(loan => loan.loan == part.loan) } by {
    prove released_to(part.loan, releases) >= 1
  }

  sum_by_rows_or_columns(
    before,
    releases,
    (loan, part) => if part.loan == loan.loan { part.quantity } else { 0 },
    loan => released_to(loan.loan, releases),
    part => part.quantity,
  )
}
