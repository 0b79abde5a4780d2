test "a refusal says why" {
  expect "{Refusal.duplicate_id("L1")}" == "L1 is already in the journal"
  expect "{Refusal.id_clash("L1")}" == "the id L1 belongs to something else in the journal"
  expect "{Refusal.unknown_loan("L2")}" == "there's no loan L2 in the journal"
  expect "{Refusal.cannot_split(200)}" == "the open loans can meet a recall of at most 200 shares"
  expect "{Refusal.exceeds_loan(50)}" == "the loan has only 50 shares open"
  expect "{Refusal.unknown_recall("R9")}" == "there's no recall R9 in the journal"
  expect "{Refusal.exceeds_recall(50)}" == "the recall is waiting for only 50 shares"
}
