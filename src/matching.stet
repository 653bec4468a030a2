// Gives each of a step's takes a different token. Handing out the first that fits isn't enough,
// since a take of any leaf may use up the only batch that a later take of fine leaf can accept.
//
// Throughout, `candidates` has a list for each take of the tokens that it accepts, best first.

// Gives each take in turn its best candidate that leaves enough for the later ones. Returns none if
// they can't all be filled.
pub fn assign<T: Key + Copy + Owned>(candidates: [List<T>]) -> List<T>? {
  var chosen = List<T>()
  if not can_fill(candidates, chosen) { return none }

  for index, options in candidates {
    best = options.first_where(token => {
      not chosen.has(token) and can_fill(candidates[index + 1..], copy chosen + [token])
    }) else panic("the earlier choices left enough for this take")

    chosen.push(best)
  }

  chosen
}

// Returns the positions of the takes that go without when as many as possible are filled, with the
// earlier ones served first.
pub fn unfilled<T: Key + Copy + Owned>(candidates: [List<T>]) -> List<Size> {
  var holders = Map<T, Size>(), missing = List<Size>()
  for index in 0..candidates.size {
    var tried = Set<T>()
    if not seat(index, candidates, edit holders, edit tried) { missing.push(index) }
  }

  missing
}

fn can_fill<T: Key + Copy + Owned>(candidates: [List<T>], reserved: [T]) -> Bool {
  free = candidates.map(options => options.filter(token => not reserved.has(token)))
  var holders = Map<T, Size>()
  for index in 0..free.size {
    var tried = Set<T>()
    if not seat(index, free, edit holders, edit tried) { return false }
  }

  true
}

// Finds a token for one take, moving other takes to their alternatives if need be. This is the
// augmenting path of bipartite matching. `holders` says which take has each token.
fn seat<T: Key + Copy + Owned>(
  index: Size,
  candidates: [List<T>],
  edit holders: Map<T, Size>,
  edit tried: Set<T>,
) -> Bool {
  if candidates[index].first_where(token => not holders.has(token)) is some(free) {
    holders[free] = index
    return true
  }

  for token in candidates[index] {
    if tried.add(token) and seat(holders[token], candidates, edit holders, edit tried) {
      holders[token] = index
      return true
    }
  }

  false
}
