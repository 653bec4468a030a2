import ./token { Leaf }

// Returns the order of steps that have these priorities and oldest leaf.
fn order(entries: List<(Int, Time?)>) -> List<Int> {
  net = Net { steps: entries.map(((priority, _)) => Step { name: "", delay: 0, priority }) }
  ranks = List.filled_by(entries.size, at => Rank {
    step: StepId.at(net.steps, at),
    priority: entries[at].0,
    oldest_leaf: entries[at].1,
  })

  ranked(ranks.reversed()).map(rank => Int(rank.step))
}

test "priority decides first, then the oldest leaf, then the order in the net" {
  expect order([(0, -500), (1, 300), (-1, -900)]) == [1, 0, 2]
  expect order([(0, 20), (0, -10), (0, 5)]) == [1, 2, 0]
  expect order([(0, 5), (0, 5), (0, 5)]) == [0, 1, 2]
  expect order([(Int.min_value(), 0), (Int.max_value(), 0)]) == [1, 0]
}

test "a step that takes no leaf waits for those of its own priority that do" {
  expect order([(0, none), (0, 900), (1, none), (0, none)]) == [2, 1, 0, 3]
}

test "a step's leaf is as old as the oldest batch that it takes" {
  batches = [7, -3].map(plucked => Content.batch(Leaf { grams: 1, grade: "fine", plucked }))
  expect oldest_leaf(batches + [Content.machine("R")]) == -3
  expect oldest_leaf([Content.machine("R")]) is none
}
