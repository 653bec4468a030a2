test "an earlier take leaves the token that a later one can't do without" {
  expect assign<Int>([[1, 2], [1]]) == [2, 1]
  expect assign<Int>([[1, 2, 3], [1, 3]]) == [1, 3]
  expect assign<Int>([[1, 2, 3], [1, 2], [1]]) == [3, 2, 1]
}

test "when there aren't enough, it's the later takes that go without" {
  expect assign<Int>([[1], [1], [2]]) is none
  expect unfilled<Int>([[1], [1], [2], []]) == [1, 3]
  expect unfilled<Int>([[1, 2], [1]]).is_empty()
}

test "forty takes that are one token short are refused without trying every order" {
  tokens = List.filled_by(40, i => Int(i))
  expect assign(List.filled(41, tokens)) is none
  expect assign(List.filled(40, tokens)) == tokens
}

// Tries every way in order of preference, and returns the first that works.
fn first_by_search(candidates: [List<Int>], chosen: List<Int>) -> List<Int>? {
  options = candidates.get(chosen.size) else return chosen
  for token in options {
    if not chosen.has(token) and first_by_search(candidates, chosen + [token]) is some(found) {
      return found
    }
  }

  none
}

test "agrees with a full search, for every way that four takes can accept four tokens" {
  tokens = [0, 1, 2, 3]
  for bits in 0..1 << 16 {
    candidates = tokens.map(row => tokens.filter(token => (bits >> (row * 4 + token)) & 1 == 1))
    expected = first_by_search(candidates, [])
    expect assign(candidates) == expected
    expect unfilled(candidates).is_empty() == (expected is not none)
  }
}
