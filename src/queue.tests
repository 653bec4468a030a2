import ./floor { Floor }
import ./parser
import ./token { Leaf }

// Offers a take batches that were plucked at these times, and returns its queue.
fn queue_for(conditions: Str, batches: [(Str, Time)]) -> (Queue, Floor) {
  net = parser.parse("""
    grades coarse, fine
    place shed holds batches
    step roll lasts 1h
    take leaf from shed where {conditions}
    """)
  wanted = net.steps[0].takes[0]
  var queue = Queue.new(wanted), floor = Floor.new()
  for (grade, plucked) in batches {
    id = floor.add(:batch(Leaf { grams: 1, grade, plucked }), wanted.place, 0)
    queue.offer(id, floor.tokens[id])
  }

  (queue, floor)
}

fn Queue.rows(self, count: Size, now: Time) -> List<Int> { @first(count, now).map(id => Int(id)) }

test "matching leaf comes out oldest first, and ties in the order that they came" {
  (full, floor) =
    queue_for("grade is fine", [("fine", -5), ("coarse", -9), ("fine", -7), ("fine", -5)])
  expect full.rows(9, 0) == [2, 0, 3] and full.rows(2, 0) == [2, 0]
  expect full.next_ripening(0) is none

  var queue = copy full
  queue.remove(TokenId.at(floor.tokens, 0), floor.tokens[0])
  expect queue.rows(9, 0) == [2, 3]
}

test "leaf matches only while its age is in range" {
  conditions = each("age >= 10m and age <= 20m", "age > 5m and age > 9m and age < 21m and age < 1h")
  (queue, _) = queue_for(conditions, [("fine", 0), ("fine", -4)])
  expect [5, 6, 10, 16, 17, 20, 21].map(now => queue.rows(9, now))
    == [[], [1], [1, 0], [1, 0], [0], [0], []]
  expect queue.next_ripening(5) == 6 and queue.next_ripening(6) == 10
  expect queue.next_ripening(10) is none
}

test "a spell has its first minute but not the one that ends it" {
  (queue, _) = queue_for("age >= 10m and age <= 20m", [("fine", 0)])
  expect [10, 11].map(until => queue.during(0, until).size) == [0, 1]
  expect [20, 21].map(from => queue.during(from, none).size) == [1, 0]
  expect [9, 20, 21].map(now => queue.ripenings(9, now).map(((_, time)) => time))
    == [[10], [20], []]
}
