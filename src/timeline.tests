type Nearby = Int where -20 <= it <= 20

test "each minute has the sum of the changes up to it" (changes: List<(Nearby, Nearby)>) {
  var timeline = Timeline.new()
  for (start, amount) in changes { timeline.add_from(start, amount) }
  for time in -21..=21 {
    expect timeline.at(time) == changes.filter(change => change.0 <= time).sum(change => change.1)
    expect timeline.next_change(time)
      == changes.map(change => Int(change.0)).filter(start => start > time).min()
  }
}

test "a change may be any time away" {
  start = each(Int.min_value() + 1, -14_400_001, 14_400_001, Int.max_value())
  var timeline = Timeline.new()
  timeline.add_from(start, 7)
  expect timeline.at(start - 1) == 0 and timeline.at(start) == 7
}
