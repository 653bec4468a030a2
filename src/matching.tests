// Takes that have the same list are a group.
fn grouped(by_take: [List<Int>]) -> Candidates<Int> {
  (lists, group_of_take) = sort_into_groups(by_take)
  Candidates { lists, group_of_take }
}

fn assigned(by_take: [List<Int>]) -> List<Int>? { assign(grouped(by_take)) }

fn missing(by_take: [List<Int>]) -> List<Size> { unfilled(grouped(by_take)).takes }

test "an earlier take leaves the token that a later one can't do without" {
  expect assigned([[1, 2], [1]]) == [2, 1]
  expect assigned([[1, 2, 3], [1, 3]]) == [1, 3]
  expect assigned([[1, 2, 3], [1, 2], [1]]) == [3, 2, 1]
}

test "when there aren't enough, it's the later takes that go without" {
  expect assigned([[1], [1], [2]]) is none
  expect missing([[1], [1], [2], []]) == [1, 3]
  expect missing([[1, 2], [1]]).is_empty()
}

test "takes can be served in another order, or left out, and keep their positions" {
  candidates = grouped([[1], [1], [1, 2], [2]])
  expect serve(candidates, [3, 2, 1, 0]) == Served { filled: [3, 2], missing: [1, 0] }
  expect serve(candidates, [2, 1]) == Served { filled: [2, 1] }
}

test "chosen takes whose lists are the same share a group" {
  apart = Candidates<Int> { lists: [[1, 2], [3], [1, 2]], group_of_take: [0, 1, 2] }
  expect apart.only([2, 0, 1]) == Candidates<Int> { lists: [[1, 2], [3]], group_of_take: [0, 0, 1] }
}

test "forty takes that are one token short are refused without trying every order" {
  tokens = List.filled_by(40, i => Int(i))
  expect assigned(List.filled(41, tokens)) is none
  expect assigned(List.filled(40, tokens)) == tokens
}

// Tries every way in order of preference, and returns the first that works.
fn first_by_search(candidates: [List<Int>], chosen: List<Int>) -> List<Int>? {
  options = candidates.get(chosen.size) else return chosen
  for token in options {
    if not chosen.has(token) and first_by_search(candidates, chosen + [token]) is some(found) {
      return found
    }
  }

  none
}

test "agrees with a full search, for every way that four takes can accept four tokens" {
  tokens = [0, 1, 2, 3]
  for bits in 0..1 << 16 {
    candidates = tokens.map(row => tokens.filter(token => (bits >> (row * 4 + token)) & 1 == 1))
    expected = first_by_search(candidates, [])
    expect assigned(candidates) == expected
    expect missing(candidates).is_empty() == (expected is not none)
  }
}

// Each of four groups has its own order for some of ten sacks.
type Group = Int where 0 <= it <= 3
type Sack = Int where 0 <= it <= 9
type Takes = List<Group> where it.size <= 7

test "agrees with a full search, for takes in a few groups" (
  group_of_take: Takes,
  lists: [[Sack; 7]; 4],
) {
  by_take = group_of_take.map(group => Set.of(lists[group].map(sack => Int(sack))).keys())
  expect assigned(by_take) == first_by_search(by_take, [])

  // A take goes without if it can't be filled together with the earlier ones that can.
  var filled = List<List<Int>>(), left = List<Size>()
  for at, options in by_take {
    if first_by_search(filled + [options], []) is none {
      left.push(at)
    } else {
      filled.push(options)
    }
  }

  expect missing(by_take) == left
}
