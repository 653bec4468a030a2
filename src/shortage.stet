// Remembers why a step couldn't fire, so that a large one isn't matched afresh at every firing of
// the others, or for every sack that comes while it fills.
part of queues

// The takes of these kinds need `needed` tokens between them. From `from` and before `until`, they
// can use none but `tokens`.
data Shortage { kinds: List<Size>, needed: Size, from: Time, until: Time?, tokens: Set<TokenId> }

spec fn Shortage.is_true_of(self, queues: [Queue], kinds: [Size]) -> Bool {
  @needed == kinds.count(kind => @kinds.has(kind)) and every kind in @kinds {
    kind < queues.size and queues[kind].gives_only(@tokens, @from, @until)
  }
}

spec fn Row.has_true_shortage(self) -> Bool {
  if @shortage is some(shortage) { shortage.is_true_of(@queues, @kinds) } else { true }
}

// Returns true if the step is known to be short of tokens at `time`.
fn Queues.is_short(self, step: StepId, time: Time) -> Bool {
  claim Int(step) < @steps.size
  claim every taken: List<TokenId> {
    if result { not @is_way(taken, @steps[Int(step)], time) }
  } by {
    @shortage_leaves_no_way(taken, Int(step), time)
  }

  shortage = @by_step[Int(step)].shortage else return false
  shortage.tokens.size < shortage.needed
    and shortage.from <= time
    and not (shortage.until is some(until) and until <= time)
}

// Remembers which of a step's takes have too few tokens between them. That changes no answer.
pub fn Queues.note_shortage(edit self, step: StepId, now: Time) {
  claim @steps == old @steps and identical(@present, old @present)

  // A load's gauge already says quickly that it's short.
  if not @by_step[Int(step)].are_loads_ready(now) { return }

  kinds = matching.unfilled(@candidates(step, now)).kinds.keys()
  edit row = @by_step[Int(step)]
  row.shortage = row.shortage_of(kinds, now)
}

// Counts what these kinds of take can use, for as long as it stays too little for them.
fn Row.shortage_of(self, take kinds: List<Size>, now: Time) -> Shortage {
  claim result.is_true_of(@queues, @kinds)

  needed = @kinds.count(kind => kinds.has(kind))
  until = @time_with_enough(kinds, needed, now)
  var tokens = Set<TokenId>()
  for at, kind in kinds {
    invariant every done in kinds[..at] {
      done < @queues.size and @queues[done].gives_only(tokens, now, until)
    }

    tokens.extend(@queues[kind].during(now, until))
  }

  Shortage { kinds, needed, from: now, until, tokens }
}

// Returns when `needed` of the waiting tokens will have become old enough for one of these kinds.
fn Row.time_with_enough(self, kinds: [Size], needed: Size, now: Time) -> Time? {
  var soonest = Map<TokenId, Time>()
  for kind in kinds {
    for (id, time) in @queues[kind].ripenings(needed, now) {
      soonest[id] = min(time, soonest.get(id) else time)
    }
  }

  try soonest.values().sorted().get(needed - 1)
}
