// Decides which step goes first when several can fire.
import ./floor { TokenId }
import ./net { StepId }
import ./token { Content }
import ./units { Time }

// A step that can fire, and the tokens that it would take. `oldest_leaf` is when the oldest of them
// was plucked, or none if it takes only machines.
pub data Bid { step: StepId, taken: List<TokenId>, priority: Int, oldest_leaf: Time? }

pub fn oldest_leaf(contents: [Content]) -> Time? {
  claim every content in contents {
    if content is :batch(leaf) { result is some(oldest) and oldest <= leaf.plucked }
  }

  claim if result is some(oldest) {
    any content in contents { content is :batch(leaf) and leaf.plucked == oldest }
  }

  contents.filter_map(content => content.leaf()?.plucked).min()
}

fn Bid.beats(self, other: Bid) -> Bool {
  if @priority != other.priority { return @priority > other.priority }
  if @oldest_leaf == other.oldest_leaf { return @step < other.step }

  mine = @oldest_leaf else return false
  theirs = other.oldest_leaf else return true
  mine < theirs
}

// Returns the bids with the winner first.
pub fn ranked(take bids: List<Bid>) -> List<Bid> {
  claim is_permutation(result, old bids)

  // No step goes before one of higher priority, or before one of equal priority with older leaf.
  claim every at, earlier in result {
    every later in result[at + 1..] {
      earlier.priority >= later.priority
        and if earlier.priority == later.priority and later.oldest_leaf is some(theirs) {
          earlier.oldest_leaf is some(mine) and mine <= theirs
        }
    }
  }

  bids.sort_with((one, other) => one.beats(other))
  bids
}
