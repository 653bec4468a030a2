// Gives each of a step's takes a different token. Handing out the first that fits isn't enough,
// since a take of any leaf may use up the only batch that a later take of fine leaf can accept.
//
// Throughout, `candidates` has a list for each take of the tokens that it accepts, best first.
part proofs/matching

// Whether `way` gives each take a different one of its candidates.
pub spec fn is_way<T: Key + Copy + Owned>(way: [T], candidates: [List<T>]) -> Bool {
  way.size == candidates.size
    and way.all_distinct(token => token)
    and every index, token in way { candidates[index].has(token) }
}

// Whether no way that begins with `chosen` goes on with `token`.
spec fn is_dead_end<T: Key + Copy + Owned>(chosen: [T], token: T, candidates: [List<T>]) -> Bool {
  every way: List<T> {
    not (is_way(way, candidates) and (chosen + [token]).is_prefix_of(way))
  }
}

// The options that come before `token`.
pub spec fn better_than<T: Key + Copy + Owned>(token: T, options: [T]) -> [T] {
  options[..options.find_where(option => option == token) else options.size]
}

// Gives each take in turn its best candidate that leaves enough for the later ones. Returns none if
// they can't all be filled.
pub fn assign<T: Key + Copy + Owned>(candidates: [List<T>]) -> List<T>? {
  claim if result is some(way) { is_way(way, candidates) }
  claim if result is none {
    every way: List<T> { not is_way(way, candidates) }
  }

  // A take only passes over a better token if another take has it.
  claim if result is some(way) {
    every index, token in way {
      every better in better_than(token, candidates[index]) { way.has(better) }
    }
  }

  // Most steps lack a token outright, and this saves setting up a search for them.
  if candidates.any(options => options.is_empty()) { return none }

  var chosen = List<T>()
  if not can_fill(candidates, chosen) { return none }

  for index, options in candidates {
    // Each take so far has a token of its own.
    invariant is_way(chosen, candidates[..index])
    invariant every at, token in chosen {
      every better in better_than(token, candidates[at]) {
        is_dead_end(chosen[..at], better, candidates)
      }
    }

    best = options.first_where(token => {
      not chosen.has(token) and can_fill(candidates[index + 1..], copy chosen + [token])
    }) else panic("the earlier choices left enough for this take")

    prove every better in better_than(best, options) {
      is_dead_end(chosen, better, candidates)
    } by {
      no_room_is_a_dead_end(chosen, better, candidates)
    }

    chosen.push(best)
  }

  prove every at, token in chosen {
    every better in better_than(token, candidates[at]) { chosen.has(better) }
  } by {
    dead_end_is_in_use(chosen, at, better, candidates)
  }

  chosen
}

// Returns the positions of the takes that go without when as many as possible are filled, with the
// earlier ones served first.
pub fn unfilled<T: Key + Copy + Owned>(candidates: [List<T>]) -> List<Size> {
  var holders = Map<T, Size>(), missing = List<Size>()
  for index in 0..candidates.size {
    var tried = Set<T>()
    if not seat(index, candidates, edit holders, edit tried) { missing.push(index) }
  }

  missing
}

spec fn has_no_room<T: Key + Copy + Owned>(candidates: [List<T>], reserved: [T]) -> Bool {
  every way: List<T> {
    if is_way(way, candidates) {
      any token in way { reserved.has(token) }
    }
  }
}

fn can_fill<T: Key + Copy + Owned>(candidates: [List<T>], reserved: [T]) -> Bool {
  claim if not result { has_no_room(candidates, reserved) }

  free = candidates.map(options => options.filter(token => not reserved.has(token)))
  var holders = Map<T, Size>()
  for index in 0..free.size {
    // Each earlier take holds exactly one token.
    invariant every holder: Size {
      held_by(holder, holders) == if holder < index { 1 } else { 0 }
    }

    var tried = Set<T>()
    if not seat(index, free, edit holders, edit tried) {
      prove every way: List<T> { not is_way(way, free) } by {
        too_few_tokens(way, index, free, holders, tried)
      }

      prove every way: List<T> {
        if is_way(way, candidates) and not (any token in way { reserved.has(token) }) {
          is_way(way, free)
        }
      }

      return false
    }
  }

  true
}

spec fn held_by<T: Key + Copy + Owned>(holder: Int, holders: Map<T, Size>) -> Int {
  holders.entry_list().count(entry => entry.value == holder)
}

spec fn has_tried_all<T: Key + Copy + Owned>(
  index: Int,
  candidates: [List<T>],
  tried: Set<T>,
) -> Bool {
  0 <= index < candidates.size and every token in candidates[index] { tried.has(token) }
}

// Finds a token for one take, moving other takes to their alternatives if need be. This is the
// augmenting path of bipartite matching. `holders` says which take has each token.
fn seat<T: Key + Copy + Owned>(
  index: Size,
  candidates: [List<T>],
  edit holders: Map<T, Size>,
  edit tried: Set<T>,
) -> Bool {
  proved require every token in tried { holders.has(token) }

  // If it succeeds, this take has one more token, and the others have as many as they had.
  claim if result {
    every holder: Size {
      held_by(holder, holders) == held_by(holder, old holders) + if holder == index { 1 } else { 0 }
    }
  }

  claim every token in old tried {
    tried.has(token) and holders.get(token) == (old holders).get(token)
  }

  // If not, it has tried all its candidates, and all those of the takes that hold them.
  claim if not result {
    identical(holders, old holders)
      and has_tried_all(index, candidates, tried)
      and every token in tried {
        holders.get(token) is some(holder)
          and ((old tried).has(token) or has_tried_all(holder, candidates, tried))
      }
  }

  if candidates[index].first_where(token => not holders.has(token)) is some(free) {
    holders[free] = index
    return true
  }

  for token in candidates[index] {
    invariant identical(holders, old holders)
    invariant every each in old tried { tried.has(each) }
    invariant every each in tried {
      holders.get(each) is some(holder)
        and ((old tried).has(each) or has_tried_all(holder, candidates, tried))
    }

    if tried.add(token) and seat(holders[token], candidates, edit holders, edit tried) {
      holders[token] = index
      return true
    }
  }

  false
}
