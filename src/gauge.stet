// Says when a load is ready, without looking through its batches. Each batch is counted ahead of
// time, for just the minutes at which it will match, so a load that's short doesn't slow a run.
import ./condition { AgeRange }
import ./floor { Token }
import ./net { Take }
import ./timeline { Timeline }
import ./units { Time }

// `grams` is what the matching batches weigh, and `overdue` is how many have waited long enough.
pub type Gauge { pub readonly wanted: Take, ages: AgeRange, grams: Timeline, overdue: Timeline }

pub fn Gauge.new(wanted: Take) -> Gauge {
  ages = condition.age_range(wanted.conditions)
  Gauge { wanted, ages, grams: Timeline.new(), overdue: Timeline.new() }
}

// Counts a token in if `sign` is 1, or out again if it's -1.
pub fn Gauge.count(edit self, token: Token, sign: Int) {
  limits = @wanted.load else return
  :batch(leaf) = token.content else return

  var start = token.arrives
  if @ages.youngest is some(age) { start = max(start, leaf.plucked + age) }
  if token.place != @wanted.place or not @wanted.matches(token.content, start) { return }

  too_old = @ages.oldest.map(age => leaf.plucked + age + 1)
  add_between(edit @grams, start, too_old, sign * leaf.grams)
  if limits.patience is some(patience) {
    add_between(edit @overdue, max(start, token.waiting_since() + patience), too_old, sign)
  }
}

fn add_between(edit timeline: Timeline, start: Time, until: Time?, amount: Int) {
  timeline.add_from(start, amount)
  if until is some(end) { timeline.add_from(max(start, end), -amount) }
}

// An ordinary take has no load to wait for, so its gauge is always ready.
pub fn Gauge.is_ready(self, time: Time) -> Bool {
  limits = @wanted.load else return true
  @grams.at(time) >= limits.least or @overdue.at(time) > 0
}

// Returns the first minute after `now` at which `is_ready` may be different.
pub fn Gauge.next_change(self, now: Time) -> Time? {
  units.sooner(@grams.next_change(now), @overdue.next_change(now))
}
