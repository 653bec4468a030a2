// Gives each of a step's takes a different token. Handing out the first that fits isn't enough,
// since a take of any leaf may use up the only batch that a later take of fine leaf can accept.
part proofs/matching

// The tokens that each take accepts, best first. Takes that ask for the same thing are a group, and
// share a list, so that 200 trays aren't looked through 200 times. A group is known by its position
// in `lists`.
pub data Candidates<T> { lists: List<List<T>>, group_of_take: List<Size> }

// Returns the candidates of just the takes at these positions, in that order. Groups that happen to
// have the same list become one, since the search is much quicker with a few large groups.
pub fn Candidates.only<T: Key + Copy + Owned>(self, order: [Size]) -> Candidates<T> {
  (lists, merged_group) = sort_into_groups(@lists)
  Candidates { lists, group_of_take: order.map(at => merged_group[@group_of_take[at]]) }
}

// Returns the different items, and each item's position among them.
pub fn sort_into_groups<T: Equal + Copy + Owned>(items: [T]) -> (List<T>, List<Size>) {
  claim result.1.size == items.size
    and every at, group in result.1 { group < result.0.size and result.0[group] == items[at] }

  claim every group in 0..result.0.size { result.1.has(group) }

  var different = List<T>(), group_of_item = List<Size>()
  for item in items {
    group = different.find(item) else different.size
    if group == different.size { different.push(item) }
    group_of_item.push(group)
  }

  (different, group_of_item)
}

pub spec fn Candidates.of_group<T: Key + Copy + Owned>(self, group: Int) -> [T] {
  if @lists.get(group) is some(options) { options } else { [] }
}

pub spec fn Candidates.of_take<T: Key + Copy + Owned>(self, index: Int) -> [T] {
  group = @group_of_take.get(index) else return []
  @of_group(group)
}

// Whether `way` gives each of the first takes a different one of its candidates.
spec fn is_start<T: Key + Copy + Owned>(way: [T], candidates: Candidates<T>) -> Bool {
  way.all_distinct(token => token)
    and every index, token in way { candidates.of_take(index).has(token) }
}

// Whether `way` gives each take a different one of its candidates.
pub spec fn is_way<T: Key + Copy + Owned>(way: [T], candidates: Candidates<T>) -> Bool {
  way.size == candidates.group_of_take.size and is_start(way, candidates)
}

// Whether every way that begins with `chosen` uses `token`.
spec fn is_spoken_for<T: Key + Copy + Owned>(
  token: T,
  chosen: [T],
  candidates: Candidates<T>,
) -> Bool {
  every way: List<T> {
    if is_way(way, candidates) and chosen.is_prefix_of(way) { way.has(token) }
  }
}

// The options that come before `token`.
pub spec fn better_than<T: Key + Copy + Owned>(token: T, options: [T]) -> [T] {
  options[..options.find_where(option => option == token) else options.size]
}

// Gives each take in turn its best candidate that leaves enough for the later ones. Returns none if
// they can't all be filled.
pub fn assign<T: Key + Copy + Owned>(candidates: Candidates<T>) -> List<T>? {
  claim if result is some(way) { is_way(way, candidates) }
  claim if result is none {
    every way: List<T> { not is_way(way, candidates) }
  }

  // A take only passes over a better token if another take has it.
  claim if result is some(way) {
    every index, token in way {
      every better in better_than(token, candidates.of_take(index)) { way.has(better) }
    }
  }

  // Most steps lack a token outright, and this saves setting up a search for them.
  if candidates.group_of_take.any(group => candidates.lists[group].is_empty()) { return none }

  var holders = Map<T, Size>()
  if not fill(candidates, edit holders).takes.is_empty() { return none }

  // Every take has a token now, and each in turn trades it for its best. What one take passes over,
  // a later one of its group can't have either.
  var chosen = List<T>(), passed: List<Size> = List.filled(candidates.lists.size, 0)
  for index, group in candidates.group_of_take {
    invariant chosen.size == index and is_start(chosen, candidates) and are_settled(chosen, holders)
    invariant passed.size == candidates.lists.size and every each, count in passed {
      count <= candidates.lists[each].size and every token in candidates.lists[each][..count] {
        is_spoken_for(token, chosen, candidates)
      }
    }

    invariant every at, token in chosen {
      every better in better_than(token, candidates.of_take(at)) {
        is_spoken_for(better, chosen, candidates)
      }
    }

    options = candidates.lists[group][passed[group]..]
    at = trade_up(chosen, options, candidates, edit holders)
    chosen.push(options[at])
    passed[group] += at + 1
  }

  chosen
}

// How many tokens a take holds. `holders` says which take has each token.
spec fn held_by<T: Key + Copy + Owned>(holder: Int, holders: Map<T, Size>) -> Int {
  holders.entry_list().count(entry => entry.value == holder)
}

// Whether no take holds two tokens, and the first ones hold just those in `chosen`.
spec fn are_settled<T: Key + Copy + Owned>(chosen: [T], holders: Map<T, Size>) -> Bool {
  (every holder: Size { held_by(holder, holders) <= 1 }) and every token: T {
    chosen.has(token) == (holders.get(token) is some(holder) and holder < chosen.size)
  }
}

// Swaps the next take's token for the first of `options` that the later takes can spare, and
// returns its position. The earlier takes keep what they've chosen.
fn trade_up<T: Key + Copy + Owned>(
  chosen: [T],
  options: [T],
  candidates: Candidates<T>,
  edit holders: Map<T, Size>,
) -> Size {
  proved require are_settled(chosen, holders)
  claim result < options.size and not chosen.has(options[result])
  claim are_settled(chosen + [options[result]], holders)
  claim every better in options[..result] { is_spoken_for(better, chosen, candidates) }

  index = chosen.size
  own = options.first_where(token => holders.get(token) == index) else panic("the take has a token")
  proof holders_differ(holders)
  _ = holders.swap_remove(own)
  prove are_settled(chosen, holders) and held_by(index, holders) == 0

  var tried = Set<Size>()
  spec released = holders
  for at, token in options {
    invariant identical(holders, released)
    invariant every group in tried { is_stuck(group, index, candidates, holders, tried) }

    if holders.get(token) is some(holder)
        and not seat(holder, index, candidates, edit holders, edit tried) {
      proof stuck_token_is_spoken_for(token, chosen, candidates, holders, tried)
      continue
    }

    holders[token] = index
    proof holders_differ(holders)
    return at
  }

  panic("the take's own token is still free")
}

// The positions of the takes that get a token, and of those that don't.
pub data Served { filled: List<Size> = [], missing: List<Size> = [] }

// Serves the takes at these positions in that order, and fills as many as possible.
pub fn serve<T: Key + Copy + Owned>(candidates: Candidates<T>, order: [Size]) -> Served {
  unfilled_turns = Set.of(unfilled(candidates.only(order)).takes)
  var served = Served {}
  for turn, at in order {
    if unfilled_turns.has(turn) { served.missing.push(at) } else { served.filled.push(at) }
  }

  served
}

// The positions of the takes that go without, and the groups that have too few tokens between them.
pub data Unfilled { takes: List<Size> = [], short_groups: Set<Size> = Set() }

// Fills as many takes as possible, with the earlier ones served first, and returns what's left.
pub fn unfilled<T: Key + Copy + Owned>(candidates: Candidates<T>) -> Unfilled {
  var holders = Map<T, Size>()
  fill(candidates, edit holders)
}

fn fill<T: Key + Copy + Owned>(candidates: Candidates<T>, edit holders: Map<T, Size>) -> Unfilled {
  proved require holders.is_empty()
  claim every holder: Size { held_by(holder, holders) <= 1 }
  claim result.takes.is_empty() or every way: List<T> { not is_way(way, candidates) }

  // No token comes free again, so each group looks through its list for free ones just once.
  var left = Unfilled {}, passed: List<Size> = List.filled(candidates.lists.size, 0)
  for index, group in candidates.group_of_take {
    // Each earlier take holds one token at most, and the others hold none.
    invariant every holder: Size {
      held_by(holder, holders) <= if holder < index { 1 } else { 0 }
    }

    invariant if left.takes.is_empty() {
      left.short_groups.is_empty()
    } else {
      every way: List<T> { not is_way(way, candidates) }
    }

    options = candidates.lists[group][passed[group]..]
    at = options.find_where(token => not holders.has(token)) else options.size
    passed[group] += at
    if options.get(at) is some(free) {
      holders[free] = index
      continue
    }

    // A search that has failed would fail again.
    var tried = left.short_groups
    if not seat(index, 0, candidates, edit holders, edit tried) {
      prove every way: List<T> {
        if left.takes.is_empty() { not is_way(way, candidates) }
      } by {
        too_few_tokens(way, index, candidates, holders, tried)
      }

      left.takes.push(index)
      left.short_groups = tried
    }
  }

  left
}

// Whether a take is among the first `settled`, or in a group that has been tried.
spec fn cannot_move<T: Key + Copy + Owned>(
  index: Int,
  settled: Int,
  candidates: Candidates<T>,
  tried: Set<Size>,
) -> Bool {
  index < settled or candidates.group_of_take.get(index) is some(group) and tried.has(group)
}

// Whether all of a group's candidates are held by takes that can't move.
spec fn is_stuck<T: Key + Copy + Owned>(
  group: Int,
  settled: Int,
  candidates: Candidates<T>,
  holders: Map<T, Size>,
  tried: Set<Size>,
) -> Bool {
  every token in candidates.of_group(group) {
    holders.get(token) is some(holder) and cannot_move(holder, settled, candidates, tried)
  }
}

// Finds a token for one take, moving other takes to their alternatives if need be, but none of the
// first `settled`. This is the augmenting path of bipartite matching, which tries each group once.
fn seat<T: Key + Copy + Owned>(
  index: Size,
  settled: Size,
  candidates: Candidates<T>,
  edit holders: Map<T, Size>,
  edit tried: Set<Size>,
) -> Bool {
  // If it succeeds, this take has one more token, and the others have as many as they had.
  claim if result {
    not cannot_move(index, settled, candidates, old tried) and every holder: Size {
      held_by(holder, holders) == held_by(holder, old holders) + if holder == index { 1 } else { 0 }
    }
  }

  // This take keeps what it had, and so do those that can't move. A settled one gains nothing.
  claim every group in old tried { tried.has(group) }
  claim every token: T {
    if (old holders).get(token) is some(holder)
        and (holder == index or cannot_move(holder, settled, candidates, old tried)) {
      holders.get(token) == holder
    }
  }

  claim every token: T {
    if holders.get(token) is some(holder) and holder < settled {
      (old holders).get(token) == holder
    }
  }

  // If it fails, every group that it has tried is stuck.
  claim if not result {
    identical(holders, old holders)
      and cannot_move(index, settled, candidates, tried)
      and every group in tried {
        (old tried).has(group) or is_stuck(group, settled, candidates, holders, tried)
      }
  }

  group = candidates.group_of_take[index]
  if index < settled or not tried.add(group) { return false }

  options = candidates.lists[group]
  if options.first_where(token => not holders.has(token)) is some(free) {
    holders[free] = index
    return true
  }

  for at, token in options {
    invariant identical(holders, old holders)
    invariant tried.has(group) and every each in old tried { tried.has(each) }
    invariant every each in options[..at] { cannot_move(holders[each], settled, candidates, tried) }
    invariant every each in tried {
      each == group or (old tried).has(each) or is_stuck(each, settled, candidates, holders, tried)
    }

    if seat(holders[token], settled, candidates, edit holders, edit tried) {
      holders[token] = index
      return true
    }
  }

  false
}
