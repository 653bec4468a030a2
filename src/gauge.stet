// Says when a load is ready, without looking through its batches. Each batch is counted ahead of
// time, for just the minutes at which it will match, so a load that's short doesn't slow a run.
import ./filter { Filter }
import ./floor { Token }
import ./net { Take }
import ./timeline { Timeline }
import ./units { Time }

// `worth` is what the matching batches weigh, except that one whose wait is over counts as a whole
// load.
pub type Gauge { worth: Timeline }

pub spec fn Gauge.reading(self, time: Time) -> Int { @worth.number(time) }

pub fn Gauge.new() -> Gauge {
  claim every time: Time { result.reading(time) == 0 }

  Gauge { worth: Timeline.new() }
}

pub type Sign = Int where it == 1 or it == -1

// Counts a token in toward the filter's load if `sign` is 1, or out again if it's -1.
pub fn Gauge.count(edit self, filter: Filter, token: Token, sign: Sign) {
  claim every time: Time {
    @reading(time) == (old self).reading(time) + sign * token.worth(filter.wanted, time)
  }

  limits = filter.wanted.load else return
  :batch(leaf) = token.content else return
  start = filter.first_match(token, token.arrives) else return

  stale = filter.ages.stale_time(leaf.plucked)
  add_between(edit @worth, start, stale, sign * leaf.grams)
  if limits.patience is some(patience) {
    overdue = max(start, token.waiting_since() + patience)
    add_between(edit @worth, overdue, stale, sign * (limits.least - leaf.grams))
  }
}

fn add_between(edit timeline: Timeline, start: Time, until: Time?, amount: Int) {
  claim every time: Time {
    timeline.number(time)
      == (old timeline).number(time) + if units.is_between(start, time, until) { amount } else { 0 }
  }

  timeline.add_from(start, amount)
  if until is some(end) { timeline.add_from(max(start, end), -amount) }
}

// An ordinary take has no load to wait for, so its gauge is always ready.
pub fn Gauge.is_load_ready(self, wanted: Take, time: Time) -> Bool {
  claim result == wanted.is_load_ready_with(@reading(time))

  limits = wanted.load else return true
  @worth.at(time) >= limits.least
}

// Returns the first minute after `now` at which `is_load_ready` may be different.
pub fn Gauge.next_change(self, now: Time) -> Time? {
  claim if result is some(next) { next > now }
  claim every time: Time {
    if units.is_between(now, time, result) { @reading(time) == @reading(now) }
  }

  @worth.next_change(now)
}
