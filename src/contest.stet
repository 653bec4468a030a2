// Decides which step goes first when several can fire.
import ./floor { Floor, TokenId, plucked }
import ./net { Net, Step, StepId }
import ./pick { Pick, tokens_in }
import ./token { Content }
import ./units { Time }

// Whether `taken` has leaf that's at least as old as any in `other`.
pub spec fn is_as_old(floor: Floor, taken: [TokenId], other: [TokenId]) -> Bool {
  every theirs in other {
    earliest_plucking(floor, taken) <= plucked(floor.tokens.get(Int(theirs)))
  }
}

pub spec fn earliest_plucking(floor: Floor, ids: [TokenId]) -> Time {
  claim every id in ids { result <= plucked(floor.tokens.get(Int(id))) }
  claim result <= Int.max_value()
  claim result == Int.max_value() or any id in ids { result == plucked(floor.tokens.get(Int(id))) }

  last = ids.last() else return Int.max_value()
  min(earliest_plucking(floor, ids[..ids.size - 1]), plucked(floor.tokens.get(Int(last))))
}

// The brief's rule: this step can fire with these picks, and no step could fire, with any choice
// of tokens, that has a higher priority, or the same priority and older leaf.
pub spec fn is_best(floor: Floor, net: Net, step_id: StepId, picks: [Pick], now: Time) -> Bool {
  taken = tokens_in(picks)
  step = net.steps.get(Int(step_id)) else return false
  floor.are_right_picks(picks, step, now) and every rival in net.steps {
    every other: List<TokenId> {
      if floor.is_way(other, rival, now) {
        step.priority > rival.priority
          or step.priority == rival.priority and is_as_old(floor, taken, other)
      }
    }
  }
}

// Where a step stands among the others. `oldest_leaf` is when the oldest batch that it wants was
// plucked, or none if it takes only machines. If the step can fire at all, it takes leaf that old.
pub data Rank { step: StepId, priority: Int, oldest_leaf: Time? }

// Whether the rank has its step's priority, and the oldest leaf that the step wants.
pub spec fn Rank.is_honest(self, floor: Floor, net: Net, now: Time) -> Bool {
  step = net.steps.get(Int(@step)) else return false
  oldest = @oldest_leaf else Int.max_value()
  @priority == step.priority
    and (every id: TokenId {
      if floor.is_wanted(id, step, now) { oldest <= plucked(floor.tokens.get(Int(id))) }
    })
    and (@oldest_leaf is none or any id: TokenId {
      floor.is_wanted(id, step, now) and oldest == plucked(floor.tokens.get(Int(id)))
    })
}

// A step that can fire, and the tokens that it would take.
pub data Bid { rank: Rank, picks: List<Pick> }

// Whether the bid is true of its step, and has the oldest leaf that the step could take.
pub spec fn Bid.is_honest(self, floor: Floor, net: Net, now: Time) -> Bool {
  step = net.steps.get(Int(@rank.step)) else return false
  floor.are_right_picks(@picks, step, now)
    and (any way: List<TokenId> { floor.is_way(way, step, now) })
    and @rank.priority == step.priority
    and (@rank.oldest_leaf else Int.max_value()) == earliest_plucking(floor, tokens_in(@picks))
    and every other: List<TokenId> {
      if floor.is_way(other, step, now) { is_as_old(floor, tokens_in(@picks), other) }
    }
}

pub fn oldest_leaf(contents: [Content]) -> Time? {
  claim every content in contents {
    if content is :batch(leaf) { result is some(oldest) and oldest <= leaf.plucked }
  }

  claim if result is some(oldest) {
    any content in contents { content is :batch(leaf) and leaf.plucked == oldest }
  }

  contents.filter_map(content => content.leaf()?.plucked).min()
}

fn Rank.beats(self, other: Rank) -> Bool {
  if @priority != other.priority { return @priority > other.priority }
  if @oldest_leaf == other.oldest_leaf { return @step < other.step }

  mine = @oldest_leaf else return false
  theirs = other.oldest_leaf else return true
  mine < theirs
}

// No step goes before one of higher priority, or before one of equal priority with older leaf.
pub spec fn are_in_order(ranks: [Rank]) -> Bool {
  every at, earlier in ranks {
    every later in ranks[at + 1..] {
      earlier.priority >= later.priority
        and if earlier.priority == later.priority and later.oldest_leaf is some(theirs) {
          earlier.oldest_leaf is some(mine) and mine <= theirs
        }
    }
  }
}

// Returns the ranks with the best first.
pub fn ranked(take ranks: List<Rank>) -> List<Rank> {
  claim is_permutation(result, old ranks) and are_in_order(result)

  ranks.sort_with((one, other) => one.beats(other))
  ranks
}
