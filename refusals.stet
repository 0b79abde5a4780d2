// The ways in which a call can be refused, and what each says of an id that was sent before.

// Why the rules don't allow something. A refusal changes nothing.
pub type Refusal =
  | duplicate_id(Text)  // This very loan, recall, return or withdrawal is already recorded.
  | id_clash(Text)      // Another one has its id.
  | unknown_loan(Text)
  | unknown_recall(Text)
  | cannot_split(most: Int)  // A recall for `most` shares, or for fewer, could be met.
  | exceeds_loan(open: Int)
  | exceeds_recall(outstanding: Int)
  | stale  // The allocations, settlements or releases aren't what the balances now call for.

Refusal is Shown {
  fn text(self) -> Text {
    match self {
      :duplicate_id(id) => "{id} is already in the journal"
      :id_clash(id) => "the id {id} belongs to something else in the journal"
      :unknown_loan(id) => "there's no loan {id} in the journal"
      :unknown_recall(id) => "there's no recall {id} in the journal"
      :cannot_split(most) => "the open loans can meet a recall of at most {most} shares"
      :exceeds_loan(open) => "the loan has only {open} shares open"
      :exceeds_recall(outstanding) => "the recall is waiting for only {outstanding} shares"
      :stale => "the shares aren't divided as the balances now call for"
    }
  }
}

// Refuses what was `sent`, since the book has `recorded` under its id.
pub fn id_taken<T: Equal>(id: Str, sent: T, recorded: T) -> Refusal {
  if sent == recorded { :duplicate_id(id) } else { :id_clash(id) }
}

// Whether a refusal tells the caller the truth about the id of what it `sent`. `recorded` is what
// the book has under that id.
pub spec fn is_true_of_id<T: Exact>(why: Refusal, id: Str, sent: T, recorded: T?) -> Bool {
  match why {
    :duplicate_id(named) => named == id and identical(recorded, sent)
    :id_clash(named) => named == id and recorded is some(other) and not identical(other, sent)
    else => recorded is none
  }
}
