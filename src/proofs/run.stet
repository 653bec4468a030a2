// Why a run can go by its queues, and not look at the whole floor.
part of run

// Until the next token arrives, the queues have just those that are waiting.
proof fn Run.queues_see_the_floor(self, time: Time) {
  require @now <= time, every due in @on_the_way.items() { due.0 > time }
  claim every id: TokenId { @queues.present.get(id) == @floor.waiting(id, time) }
  claim every step in @net.steps {
    every taken: List<TokenId> {
      @queues.is_way(taken, step, time) == @floor.is_way(taken, step, time)
    }
  }

  claim @queues.is_still(time) == @floor.is_still(@net, time)

  prove every wanted: Take {
    queue.worth_of(@queues.present, wanted, time) == worth_in(@floor.tokens, wanted, time)
  } by {
    worth_is_the_same(@queues.present, @floor, @floor.tokens.size, wanted, time)
  }
}

// `present` has the waiting tokens among the floor's first `count`.
proof fn worth_is_the_same(
  present: SpecMap<TokenId, Token>,
  floor: Floor,
  count: Int,
  wanted: Take,
  time: Time,
) {
  require 0 <= count <= floor.tokens.size
  require every id: TokenId {
    present.get(id) == if Int(id) < count { floor.waiting(id, time) } else { none }
  }

  decreases count
  claim queue.worth_of(present, wanted, time) == worth_in(floor.tokens[..count], wanted, time)

  if count > 0 {
    last = TokenId.at(floor.tokens, count - 1)
    worth_is_the_same(present.without(last), floor, count - 1, wanted, time)
  }
}

// Batches that are all the matching ones among the floor's first `count` have all their worth.
proof fn worth_is_loaded(floor: Floor, batches: [TokenId], count: Int, wanted: Take, time: Time) {
  require 0 <= count <= floor.tokens.size
  require every id: TokenId {
    if Int(id) < count and floor.can_give(id, wanted, time) {
      batches.has(id) and not floor.tokens[Int(id)].has_waited(wanted, time)
    }
  }

  decreases count
  claim worth_in(floor.tokens[..count], wanted, time) <= batches.sum(id => floor.grams_of(id))

  if count > 0 {
    last = TokenId.at(floor.tokens, count - 1)
    if batches.find_where(id => id == last) is some(at) {
      worth_is_loaded(floor, batches.without(at), count - 1, wanted, time)
    } else {
      worth_is_loaded(floor, batches, count - 1, wanted, time)
    }
  }
}

// A load that isn't full has every matching batch, and so has whatever made it ready.
proof fn Run.loads_the_oldest(self, load: Load, oldest: [TokenId], count: Int, wanted: Take) {
  require @queues.are_first(oldest, count, wanted, @now), @floor.can_load(wanted, @now)
  require load.batches.is_prefix_of(oldest), @floor.accounts_for(load)
  require wanted.load is some(limits)
    and load.grams <= limits.most
    and (load.grams == limits.most
      or load.batches == oldest and load.stays == 0 and oldest.size < count)
  claim @floor.is_right_load(load, wanted, @now)

  prove every id: TokenId { @queues.present.get(id) == @floor.waiting(id, @now) }
  prove @floor.is_oldest_first(load, wanted, @now)

  if wanted.load?.most != load.grams and not any id in load.batches {
    @floor.tokens.get(Int(id)) is some(token) and token.has_waited(wanted, @now)
  } {
    worth_is_loaded(@floor, load.batches, @floor.tokens.size, wanted, @now)
  }
}

// A load has its place to itself, and leaf at least as old as the batch that was chosen for it.
proof fn Run.picks_are_right(self, picks: [Pick], chosen: [TokenId], step: Step) {
  require net.are_loads_apart(step.takes), @floor.is_way(chosen, step, @now)
  require picks.size == chosen.size and every at, pick in picks {
    @floor.is_right_pick(pick, step.takes[at], @now) and if pick is :whole(id) { id == chosen[at] }
  }

  claim @floor.are_right_picks(picks, step, @now)
  claim every id in tokens_in(picks) { @floor.is_wanted(id, step, @now) }
  claim contest.is_as_old(@floor, tokens_in(picks), chosen)

  prove every at, id in chosen {
    contest.earliest_plucking(@floor, tokens_in(picks)) <= plucked(@floor.tokens.get(Int(id)))
  } by {
    prove picks[at].tokens().size > 0
    prove tokens_in(picks).has(picks[at].tokens()[0])
    prove plucked(@floor.tokens.get(Int(picks[at].tokens()[0])))
      <= plucked(@floor.tokens.get(Int(id)))
  }
}

// A firing doesn't change what was left at an earlier minute.
proof fn Run.past_is_kept(self, later: Floor) {
  require later.follows(@floor, @now), @floor.tokens.size <= later.tokens.size
  claim every minute in 0..@now { not later.stood_still(@net, minute) }

  prove every minute in 0..@now {
    every wanted: Take {
      later.worth_left(wanted, minute) == @floor.worth_left(wanted, minute)
    }
  } by {
    @worth_left_is_kept(later, wanted, minute)
  }
}

proof fn Run.worth_left_is_kept(self, later: Floor, wanted: Take, minute: Time) {
  require later.follows(@floor, @now), @floor.tokens.size <= later.tokens.size, minute < @now
  claim later.worth_left(wanted, minute) == @floor.worth_left(wanted, minute)

  size = @floor.tokens.size
  prove every at in 0..size {
    later.worth_if_left(later.tokens[at], wanted, minute)
      == @floor.worth_if_left(@floor.tokens[at], wanted, minute)
  }
}

// Any other step that could fire is ranked later, and takes no older leaf than its rank says.
proof fn Run.first_ready_is_best(self, ranks: [Rank], at: Int, bid: Bid) {
  require contest.are_in_order(ranks), every rank in ranks { rank.is_honest(@floor, @net, @now) }
  require every step in 0..@net.steps.size {
    if @step_can_fire(step) {
      any rank in ranks { Int(rank.step) == step }
    }
  }

  require ranks.get(at) == bid.rank, bid.is_honest(@floor, @net, @now)
  require every earlier in ranks[..at] { not @step_can_fire(Int(earlier.step)) }
  claim contest.is_best(@floor, @net, bid.rank.step, bid.picks, @now)
}
