// Remembers why a step couldn't fire, so that a large one isn't matched afresh at every firing of
// the others, or for every sack that comes while it fills.
part of queues

// The takes of these groups need `needed` tokens between them. From `from` and before `until`, they
// can use none but `tokens`.
data Shortage {
  short_groups: List<Size>,
  needed: Size,
  from: Time,
  until: Time?,
  tokens: Set<TokenId>,
}

spec fn Shortage.is_true_of(self, queues: [Queue], group_of_take: [Size]) -> Bool {
  @needed == group_of_take.count(group => @short_groups.has(group))
    and every group in @short_groups {
      group < queues.size and queues[group].gives_only(@tokens, @from, @until)
    }
}

spec fn StepQueues.has_true_shortage(self) -> Bool {
  if @shortage is some(shortage) { shortage.is_true_of(@by_group, @group_of_take) } else { true }
}

// Returns true if the step is known to be short of tokens at `time`.
fn Queues.is_short(self, step: StepId, time: Time) -> Bool {
  claim Int(step) < @steps.size
  claim every taken: List<TokenId> {
    if result { not @is_way(taken, @steps[Int(step)], time) }
  } by {
    @shortage_leaves_no_way(taken, Int(step), time)
  }

  shortage = @by_step[Int(step)].shortage else return false
  shortage.tokens.size < shortage.needed
    and shortage.from <= time
    and not (shortage.until is some(until) and until <= time)
}

// Remembers which of a step's takes have too few tokens between them. That changes no answer.
pub fn Queues.note_shortage(edit self, step: StepId, now: Time) {
  claim @steps == old @steps and identical(@present, old @present)

  // A load's gauge already says quickly that it's short.
  if not @by_step[Int(step)].are_loads_ready(now) { return }

  short_groups = matching.unfilled(@candidates(step, now)).short_groups.keys()
  edit step_queues = @by_step[Int(step)]
  step_queues.shortage = step_queues.shortage_of(short_groups, now)
}

// Counts what these groups can use, for as long as it stays too little for them.
fn StepQueues.shortage_of(self, take short_groups: List<Size>, now: Time) -> Shortage {
  claim result.is_true_of(@by_group, @group_of_take)

  needed = @group_of_take.count(group => short_groups.has(group))
  until = @time_with_enough(short_groups, needed, now)
  var tokens = Set<TokenId>()
  for at, group in short_groups {
    invariant every done in short_groups[..at] {
      done < @by_group.size and @by_group[done].gives_only(tokens, now, until)
    }

    tokens.extend(@by_group[group].during(now, until))
  }

  Shortage { short_groups, needed, from: now, until, tokens }
}

// Returns when `needed` of the waiting tokens will have become old enough for one of these groups.
fn StepQueues.time_with_enough(self, short_groups: [Size], needed: Size, now: Time) -> Time? {
  var soonest = Map<TokenId, Time>()
  for group in short_groups {
    for (id, time) in @by_group[group].ripenings(needed, now) {
      soonest[id] = min(time, soonest.get(id) else time)
    }
  }

  try soonest.values().sorted().get(needed - 1)
}
