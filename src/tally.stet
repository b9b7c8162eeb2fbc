// Counts what a site's pages say for and against a rule, and says whether that's enough.
import ./rules { RequiredPairs }

pub data Standing { pairs: Int, exceptions: Int }

// What a rule needs.
pub data Threshold { required: RequiredPairs, pairs_per_exception: RequiredPairs = 1 }

pub fn Threshold.is_met_by(self, standing: Standing) -> Bool {
  standing.pairs >= @required and standing.exceptions <= standing.pairs / @pairs_per_exception
}

// The pages on which one parameter differs. A document may have pairs on several of them, and gives
// one pair until the last is counted out. A tally can also be an *adjustment* to another, and only
// then may its counts be negative.
pub type Tally { pages_by_document: Map<Text, Int> = Map(), exceptions: Int = 0 }

pub fn Tally.new() -> Tally { Tally {} }

// Counts a page in if `times` is 1, or out if it's -1. An exception gives no pair, so its document
// doesn't matter.
pub fn Tally.count_page(edit self, document: Str, is_exception: Bool, times: Int) {
  if is_exception {
    @exceptions += times
  } else {
    _ = add_count(edit @pages_by_document, document, times)
  }
}

pub fn Tally.adjust(edit self, adjustment: Tally) {
  @exceptions += adjustment.exceptions
  for document, times in adjustment.pages_by_document {
    _ = add_count(edit @pages_by_document, document, times)
  }
}

pub fn Tally.standing(self) -> Standing {
  Standing { pairs: @pages_by_document.size, exceptions: @exceptions }
}

// Returns the standing that `adjust` would lead to. It looks only at the adjustment's documents,
// since the tally may have far more.
pub fn Tally.standing_after(self, adjustment: Tally) -> Standing {
  var pairs = @pages_by_document.size
  for document, times in adjustment.pages_by_document {
    before = @pages_by_document.get(document) else 0
    if before == 0 { pairs += 1 } else if before + times == 0 { pairs -= 1 }
  }

  Standing { pairs, exceptions: @exceptions + adjustment.exceptions }
}

// Returns the new count, and leaves the key out if that's zero.
pub fn add_count(edit counts: Map<Text, Int>, key: Str, times: Int) -> Int {
  edit count = counts.get_or_insert(key, 0)
  count += times
  if count != 0 { return count }
  counts.swap_remove(key)
  0
}
