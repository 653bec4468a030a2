// Why the search for tokens misses nothing.
part of matching

proof fn holders_differ<T: Key + Copy + Owned>(holders: Map<T, Size>) {
  require every holder: Size { held_by(holder, holders) <= 1 }
  claim every one: T {
    every other: T {
      if holders.has(one) and holders.get(one) == holders.get(other) { one == other }
    }
  }

  prove every token in holders.keys() { held_by(holders[token], holders) == 1 }
  prove every one in holders.keys() {
    every other in holders.keys() { one == other or holders[one] != holders[other] }
  }
}

// The unsettled takes of the stuck groups accept only the tokens that they hold between them. So
// any way that begins with `chosen` gives each of those tokens to one of them.
proof fn stuck_takes_keep_their_tokens<T: Key + Copy + Owned>(
  token: T,
  way: [T],
  chosen: [T],
  candidates: Candidates<T>,
  holders: Map<T, Size>,
  tried: Set<Size>,
) {
  require are_settled(chosen, holders), is_way(way, candidates), chosen.is_prefix_of(way)
  require every group in tried { is_stuck(group, chosen.size, candidates, holders, tried) }
  require holders.get(token) is some(holder)
    and holder >= chosen.size
    and cannot_move(holder, chosen.size, candidates, tried)
  claim any other in holders.keys() { way.get(holders[other]) == token }

  stuck = holders.keys().filter(each => {
    holders[each] >= chosen.size and cannot_move(holders[each], chosen.size, candidates, tried)
  })

  holders_differ(holders)
  prove every each in stuck { stuck.has(way[holders[each]]) } by {
    prove candidates.of_take(holders[each]).has(way[holders[each]])
    prove not chosen.has(way[holders[each]])
    prove holders.get(way[holders[each]]) is some(next)
      and next >= chosen.size
      and cannot_move(next, chosen.size, candidates, tried)
  }

  pigeonhole(stuck, each => way[holders[each]], stuck)
  prove stuck.has(token)
}

// The take at `index` is in a stuck group too, and holds nothing. That's one take more than there
// are tokens.
proof fn too_few_tokens<T: Key + Copy + Owned>(
  way: [T],
  index: Int,
  candidates: Candidates<T>,
  holders: Map<T, Size>,
  tried: Set<Size>,
) {
  require every holder: Size {
    held_by(holder, holders) <= if holder < index { 1 } else { 0 }
  }

  require index >= 0, cannot_move(index, 0, candidates, tried)
  require every group in tried { is_stuck(group, 0, candidates, holders, tried) }
  claim not is_way(way, candidates)

  if is_way(way, candidates) {
    stuck_takes_keep_their_tokens(way[index], way, [], candidates, holders, tried)
    prove every other in holders.keys() {
      held_by(holders[other], holders) >= 1 and holders[other] != index
    }
  }
}

proof fn stuck_token_is_spoken_for<T: Key + Copy + Owned>(
  token: T,
  chosen: [T],
  candidates: Candidates<T>,
  holders: Map<T, Size>,
  tried: Set<Size>,
) {
  require are_settled(chosen, holders)
  require every group in tried { is_stuck(group, chosen.size, candidates, holders, tried) }
  require holders.get(token) is some(holder) and cannot_move(holder, chosen.size, candidates, tried)
  claim is_spoken_for(token, chosen, candidates)

  prove every way: List<T> {
    if is_way(way, candidates) and chosen.is_prefix_of(way) and not chosen.has(token) {
      way.has(token)
    }
  } by {
    stuck_takes_keep_their_tokens(token, way, chosen, candidates, holders, tried)
  }
}
