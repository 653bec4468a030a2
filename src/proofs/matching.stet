// Why the search for tokens misses nothing.
part of matching

// The takes that hold the tried tokens accept no others, and nor does the one at `index`, which
// holds none. That's one take more than there are tokens.
proof fn too_few_tokens<T: Key + Copy + Owned>(
  way: [T],
  index: Int,
  candidates: [List<T>],
  holders: Map<T, Size>,
  tried: Set<T>,
) {
  require every holder: Size {
    held_by(holder, holders) == if holder < index { 1 } else { 0 }
  }

  require has_tried_all(index, candidates, tried)
  require every token in tried {
    holders.get(token) is some(holder) and has_tried_all(holder, candidates, tried)
  }

  claim not is_way(way, candidates)

  if is_way(way, candidates) {
    prove every token in tried {
      held_by(holders[token], holders) == 1 and holders[token] != index
    }

    prove every one in tried {
      every other in tried { one == other or holders[one] != holders[other] }
    }

    pigeonhole(tried.keys(), token => way[holders[token]], tried.keys())
    prove tried.keys().has(way[index])
  }
}

proof fn no_room_is_a_dead_end<T: Key + Copy + Owned>(
  chosen: [T],
  token: T,
  candidates: [List<T>],
) {
  require chosen.size < candidates.size
  require chosen.has(token) or has_no_room(candidates[chosen.size + 1..], chosen + [token])
  claim is_dead_end(chosen, token, candidates)

  next = chosen.size + 1
  prove every way: List<T> {
    if is_way(way, candidates) { not (chosen + [token]).is_prefix_of(way) }
  } by {
    prove is_way(way[next..], candidates[next..])
  }
}

// If no take had the token, the one at `at` could have it without troubling the rest.
proof fn dead_end_is_in_use<T: Key + Copy + Owned>(
  way: [T],
  at: Int,
  token: T,
  candidates: [List<T>],
) {
  require is_way(way, candidates), 0 <= at < way.size <= Size.max_items(), candidates[at].has(token)
  require is_dead_end(way[..at], token, candidates)
  claim way.has(token)

  if not way.has(token) { prove is_way(way.with_item_at(at, token), candidates) }
}
