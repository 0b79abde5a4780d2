// Decides which recalls get the shares that come back, and keeps the queue of those still waiting.

import ./entries { Quantity, Settlement }

// The shares that a recall is still waiting for.
pub data Outstanding { recall: Text, quantity: Quantity }

// The shares that one recall is waiting for, which is 0 if it isn't among `recalls`.
pub spec fn due_to(recall: Str, recalls: [Outstanding]) -> Int {
  recalls.sum(waiting => if waiting.recall == recall { waiting.quantity } else { 0 })
}

pub spec fn has_distinct_recalls(recalls: [Outstanding]) -> Bool {
  every a in 0..recalls.size {
    every b in 0..a { recalls[a].recall != recalls[b].recall }
  }
}

// All that `settlements` give to one recall.
pub spec fn given_to(recall: Str, settlements: [Settlement]) -> Int {
  settlements.sum(part => if part.recall == recall { part.quantity } else { 0 })
}

// Whether `settlements` go to the first of `recalls` in order, give none more than it's waiting
// for, and move on from one only when it's settled in full.
pub spec fn is_oldest_first(settlements: [Settlement], recalls: [Outstanding]) -> Bool {
  settlements.size <= recalls.size and every at, part in settlements {
    part.recall == recalls[at].recall
      and part.quantity <= recalls[at].quantity
      and (part.quantity == recalls[at].quantity or at == settlements.size - 1)
  }
}

// `recalls` has the oldest first.
pub fn settle(recalls: [Outstanding], quantity: Int) -> List<Settlement> {
  proved require 0 <= quantity <= recalls.sum(recall => recall.quantity)

  claim result.sum(part => part.quantity) == quantity
  claim is_oldest_first(result, recalls)

  var settlements = List<Settlement>(), left = quantity
  for at, recall in recalls {
    invariant settlements.size == at and left >= 0

    if left == 0 { break }
    settlements.push(Settlement { recall: recall.recall, quantity: min(left, recall.quantity) })
    if left <= recall.quantity { break }
    left -= recall.quantity
  }

  settlements
}

// Takes `settlements` off the front of `recalls`, and drops the recalls that they finish.
pub fn deduct(edit recalls: List<Outstanding>, settlements: [Settlement]) {
  proved require is_oldest_first(settlements, recalls)

  claim recalls.sum(recall => recall.quantity)
    == (old recalls).sum(recall => recall.quantity) - settlements.sum(part => part.quantity)
  claim spares_newer(old recalls, recalls)
  claim every id: Text {
    due_to(id, recalls) == due_to(id, old recalls) - given_to(id, settlements)
  }

  last = settlements.last() else return
  recalls.remove_range(0, settlements.size - 1)
  left = recalls[0].quantity - last.quantity
  if left > 0 { recalls[0].quantity = left } else { _ = recalls.remove(0) }
}

// Takes `quantity` shares off what one recall is waiting for, and drops it if that's all of them.
pub fn withdraw(edit recalls: List<Outstanding>, at: Int, quantity: Quantity) {
  proved require 0 <= at < recalls.size and quantity <= recalls[at].quantity

  claim is_withdrawn(old recalls, recalls, at, quantity)
  claim recalls.sum(recall => recall.quantity)
    == (old recalls).sum(recall => recall.quantity) - quantity
  claim every id: Text {
    due_to(id, recalls)
      == due_to(id, old recalls) - if id == (old recalls)[at].recall { quantity } else { 0 }
  }

  left = recalls[at].quantity - quantity
  if left > 0 { recalls[at].quantity = left } else { _ = recalls.remove(at) }
}

// Whether the recall at `at` waits for `quantity` fewer shares in the same place, or has left the
// queue for want of any, and the others are just as they were.
pub spec fn is_withdrawn(
  before: [Outstanding],
  after: [Outstanding],
  at: Int,
  quantity: Int,
) -> Bool {
  0 <= at < before.size
    and if quantity == before[at].quantity {
      after == before.without(at)
    } else {
      after.size == before.size and every other, waiting in after {
        waiting.recall == before[other].recall
          and waiting.quantity == before[other].quantity - if other == at { quantity } else { 0 }
      }
    }
}

// Whether every recall that's newer than the oldest one still outstanding is just as it was.
pub spec fn spares_newer(before: [Outstanding], after: [Outstanding]) -> Bool {
  gone = before.size - after.size
  gone >= 0 and every at, recall in after {
    recall.recall == before[gone + at].recall
      and (at == 0 or recall.quantity == before[gone + at].quantity)
  }
}
