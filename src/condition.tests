test "each comparison, just under its limit, on it and just over it" {
  expected: List<(Comparison, List<Bool>)> = [
    (:at_least, [false, true, true]),
    (:above, [false, false, true]),
    (:at_most, [true, true, false]),
    (:below, [true, false, false]),
  ]
  for (comparison, answers) in expected {
    for index, value in [59, 60, 61] {
      leaf = Leaf { grams: value, grade: "fine", plucked: -20 }
      expect Condition.weight(comparison, 60).holds(leaf, 0) == answers[index]
      expect Condition.age(comparison, 60).holds(leaf, value - 20) == answers[index]
    }
  }
}

test "a grade matches if it's listed" {
  condition = Condition.grade(["fine", "mixed"])
  expect condition.holds(Leaf { grams: 1, grade: "mixed", plucked: 0 }, 0)
  expect not condition.holds(Leaf { grams: 1, grade: "coarse", plucked: 0 }, 0)
  expect condition.text() == "grade is fine or mixed"
}
