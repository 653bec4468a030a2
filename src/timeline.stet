// A number for every minute. Changing it from some minute on, or reading it at any minute, takes a
// step for each binary digit of the time, however many changes there have been.
import sorted { SortedMap }
import ./units { Time }

pub type Timeline { level: Level, changes: SortedMap<Time, ()> }
  claim @changes.is_valid()
  claim every earlier: Time {
    every later: Time {
      if earlier <= later and @level.number(earlier) != @level.number(later) {
        any change in @changes.entries() { earlier < change.key <= later }
      }
    }
  }

pub spec fn Timeline.number(self, time: Time) -> Int { @level.number(time) }

pub fn Timeline.new() -> Timeline {
  claim every time: Time { result.number(time) == 0 }

  Timeline { level: Level {}, changes: SortedMap.new() }
}

pub fn Timeline.at(self, time: Time) -> Int {
  claim result == @number(time)

  @level.at(time)
}

// Adds `amount` to the minute `start`, and to every later one.
pub fn Timeline.add_from(edit self, start: Time, amount: Int) {
  claim every time: Time {
    @number(time) == (old self).number(time) + if time >= start { amount } else { 0 }
  }

  @level.add_from(start, amount)
  _ = @changes.put(start, ())
}

// Returns the first minute after `now` at which the number may be different.
pub fn Timeline.next_change(self, now: Time) -> Time? {
  claim if result is some(next) { next > now }
  claim every time: Time {
    if units.is_between(now, time, result) { @number(time) == @number(now) }
  }

  var later = @changes.iter().greater_than(now)
  (try later.next()).key
}

// This is a Fenwick tree. A slot's number is its own amount, plus that of the pair of slots that
// it's in, which is one slot of the next level.
type Level { own: Map<Int, Int> = Map(), from_zero: Int = 0, pairs: Box<Level>? = none }

spec fn Level.number(self, slot: Int) -> Int {
  shared = if @pairs is some(pairs) { pairs.value.number(slot.floor_div(2)) } else { 0 }
  (@own.get(slot) else 0) + shared + if slot >= 0 { @from_zero } else { 0 }
}

fn Level.at(self, slot: Int) -> Int {
  claim result == @number(slot)

  shared = if @pairs is some(pairs) { pairs.value.at(slot.floor_div(2)) } else { 0 }
  (@own.get(slot) else 0) + shared + if slot >= 0 { @from_zero } else { 0 }
}

fn Level.add_from(edit self, start: Int, amount: Int) {
  claim every slot: Int {
    @number(slot) == (old self).number(slot) + if slot >= start { amount } else { 0 }
  }

  if start == 0 {
    @from_zero += amount
    return
  }

  // Halving moves an odd start one slot toward zero, and this makes up for it.
  if start % 2 == 1 { @own.get_or_insert(start - 1, 0) -= amount }
  if start % 2 == -1 { @own.get_or_insert(start, 0) += amount }

  var pairs = @pairs.take() else Box.of(Level {})
  pairs.value.add_from(start / 2, amount)
  @pairs = pairs
}
