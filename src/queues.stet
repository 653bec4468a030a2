// The queues of every step. Together they say which tokens a step would take.
part shortage, proofs/queues

import ./floor { Token, TokenId, plucked }
import ./matching { Candidates }
import ./net { Step, StepId }
import ./queue { Queue, worth_of }
import ./units { Time }

// `present` has every token that has been offered and not removed.
pub type Queues {
  by_step: List<StepQueues>,
  pub readonly steps: ProofOnly<List<Step>>,
  pub readonly present: ProofOnly<SpecMap<TokenId, Token>> = proof_only(SpecMap<TokenId, Token>()),
}
  claim @by_step.size == @steps.size
  claim every at, step_queues in @by_step {
    @steps.get(at) is some(step) and serves(step_queues, step, @present)
  }

// One step's queues. Takes that ask for the same thing are a group, and share a queue.
data StepQueues { by_group: List<Queue>, group_of_take: List<Size>, shortage: Shortage? = none }

spec fn serves(step_queues: StepQueues, step: Step, present: SpecMap<TokenId, Token>) -> Bool {
  step_queues.group_of_take.size == step.takes.size
    and (every at, group in step_queues.group_of_take {
      group < step_queues.by_group.size
        and step_queues.by_group[group].wanted() == step.takes[at].without_name()
    })
    and (every group, queue in step_queues.by_group {
      step_queues.group_of_take.has(group) and identical(queue.present, present)
    })
    and step_queues.has_true_shortage()
}

fn StepQueues.new(step: Step) -> StepQueues {
  claim serves(result, step, SpecMap<TokenId, Token>())

  (different, group_of_take) =
    matching.sort_into_groups(step.takes.map(wanted => wanted.without_name()))
  StepQueues { by_group: different.map(wanted => Queue.new(wanted)), group_of_take }
}

fn StepQueues.queue_for(self, at: Size) -> read Queue { @by_group[@group_of_take[at]] }

fn StepQueues.are_loads_ready(self, time: Time) -> Bool {
  @by_group.all(queue => queue.is_load_ready(time))
}

// Whether `taken` has a different token for each of the step's takes, which is present and suits
// it, and the step's loads are ready.
pub spec fn Queues.is_way(self, taken: [TokenId], step: Step, time: Time) -> Bool {
  @can_load(step, time)
    and taken.size == step.takes.size
    and taken.all_distinct(id => id)
    and every at, id in taken {
      @present.get(id) is some(token) and token.suits(step.takes[at], time)
    }
}

spec fn Queues.can_load(self, step: Step, time: Time) -> Bool {
  every wanted in step.takes { wanted.is_load_ready_with(worth_of(@present, wanted, time)) }
}

pub spec fn Queues.is_wanted(self, id: TokenId, step: Step, time: Time) -> Bool {
  @present.get(id) is some(token) and any wanted in step.takes { token.suits(wanted, time) }
}

pub spec fn Queues.is_still(self, time: Time) -> Bool {
  every step in @steps {
    every taken: List<TokenId> { not @is_way(taken, step, time) }
  }
}

pub fn Queues.new(steps: [Step]) -> Queues {
  claim result.steps == steps and result.present.is_empty()

  Queues { by_step: steps.map(step => StepQueues.new(step)), steps: proof_only(steps) }
}

pub fn Queues.offer(edit self, id: TokenId, token: Token) {
  proved require (@present.get(id) else token) == token
  claim @steps == old @steps and identical(@present, (old @present).with_entry(id, token))

  for edit step_queues in @by_step { step_queues.offer(id, token) }
  @present = proof_only(@present.with_entry(id, token))
}

fn StepQueues.offer(edit self, id: TokenId, token: Token) {
  proved require every queue in @by_group { (queue.present.get(id) else token) == token }
  claim @group_of_take == old @group_of_take
    and @by_group.size == (old @by_group).size
    and every at, queue in old @by_group {
      @by_group[at].wanted() == queue.wanted()
        and identical(@by_group[at].present, queue.present.with_entry(id, token))
    }

  claim if (old self).has_true_shortage() { @has_true_shortage() }

  for edit queue in @by_group { queue.offer(id, token) }

  edit shortage = @shortage else return
  if shortage.short_groups.any(
    group => @by_group[group].can_use(token, shortage.from, shortage.until)
  ) {
    _ = shortage.tokens.add(id)
    if shortage.tokens.size >= shortage.needed { @shortage = none }
  }
}

pub fn Queues.remove(edit self, id: TokenId, token: Token) {
  proved require @present.get(id) == Token { ..token, taken_by: none }
  claim @steps == old @steps and identical(@present, (old @present).without(id))

  for edit step_queues in @by_step { step_queues.remove(id, token) }
  @present = proof_only(@present.without(id))
}

fn StepQueues.remove(edit self, id: TokenId, token: Token) {
  proved require every queue in @by_group {
    queue.present.get(id) == Token { ..token, taken_by: none }
  }

  claim @group_of_take == old @group_of_take
    and @by_group.size == (old @by_group).size
    and every at, queue in old @by_group {
      @by_group[at].wanted() == queue.wanted()
        and identical(@by_group[at].present, queue.present.without(id))
    }

  claim if (old self).has_true_shortage() { @has_true_shortage() }

  for edit queue in @by_group { queue.remove(id, token) }
  if edit @shortage is some(shortage) { _ = shortage.tokens.swap_remove(id) }
}

// Returns the best tokens for each of a step's takes. As many as the step has takes are enough,
// since the other takes can't use up all of those.
pub fn Queues.candidates(self, step: StepId, time: Time) -> Candidates<TokenId> {
  claim @steps.get(Int(step)) is some(declared) and @are_candidates(result, declared, time)

  step_queues = @by_step[Int(step)]
  Candidates {
    lists: step_queues.by_group.map(queue => queue.first(step_queues.group_of_take.size, time)),
    group_of_take: step_queues.group_of_take,
  }
}

// Returns the best token for each group of a step's takes, or none if some group has none or the
// step is known to be short. Two groups may have the same one.
pub fn Queues.heads(self, step: StepId, time: Time) -> List<TokenId>? {
  claim Int(step) < @steps.size
  claim if result is some(heads) {
    @has_oldest(heads, @steps[Int(step)], time)
      and every id in heads { @is_wanted(id, @steps[Int(step)], time) }
  }

  claim if result is none {
    every taken: List<TokenId> { not @is_way(taken, @steps[Int(step)], time) }
  }

  if @is_short(step, time) { return none }

  queues = @by_step[Int(step)].by_group
  var heads = List<TokenId>()
  for at, queue in queues {
    invariant heads.size == at
    invariant every done, head in heads { @is_head(head, queues[done].wanted(), time) }

    heads.push(try queue.first(1, time).first())
  }

  heads
}

spec fn Queues.is_head(self, head: TokenId, wanted: net.Take, time: Time) -> Bool {
  @present.get(head) is some(oldest) and oldest.suits(wanted, time) and every id: TokenId {
    if @present.get(id) is some(token) and token.suits(wanted, time) {
      plucked(oldest) <= plucked(token)
    }
  }
}

// Returns false if the take at `at` is of a load that isn't ready.
pub fn Queues.is_load_ready(self, step: StepId, at: Size, time: Time) -> Bool {
  @by_step[Int(step)].queue_for(at).is_load_ready(time)
}

// Returns the best `count` tokens for the take at `at`, or all of them if there are fewer.
pub fn Queues.first(self, step: StepId, at: Size, count: Size, time: Time) -> List<TokenId> {
  claim @steps.get(Int(step)) is some(declared)
    and declared.takes.get(at) is some(wanted)
    and @are_first(result, count, wanted, time)

  @by_step[Int(step)].queue_for(at).first(count, time)
}

// Returns the first token that each of a step's takes would get at `time`, or none if the step
// couldn't fire. Only a load gets more.
pub fn Queues.choose(self, step: StepId, time: Time) -> List<TokenId>? {
  claim Int(step) < @steps.size
  claim if result is some(chosen) { @is_way(chosen, @steps[Int(step)], time) }
  claim if result is some(chosen) { @has_oldest(chosen, @steps[Int(step)], time) }

  // If there's any way to fill the step, it finds one.
  claim every other: List<TokenId> {
    if @is_way(other, @steps[Int(step)], time) { result is not none }
  }

  if @is_short(step, time) or not @by_step[Int(step)].are_loads_ready(time) { return none }

  candidates = @candidates(step, time)
  found = matching.assign(candidates)
  prove every other: List<TokenId> {
    if @is_way(other, @steps[Int(step)], time) { found is not none }
  } by {
    @candidates_are_enough(other, 0, candidates, @steps[Int(step)], time)
  }

  chosen = try found
  proof @gets_the_oldest(chosen, candidates, @steps[Int(step)], time)
  chosen
}

// Whether `chosen` has leaf that's at least as old as any that the step wants.
pub spec fn Queues.has_oldest(self, chosen: [TokenId], step: Step, time: Time) -> Bool {
  every id: TokenId {
    if @is_wanted(id, step, time) {
      any mine in chosen { plucked(@present.get(mine)) <= plucked(@present.get(id)) }
    }
  }
}

// Returns the first time after `now` at which a waiting batch becomes old enough for some step, or
// a load may become ready.
pub fn Queues.next_ripening(self, now: Time) -> Time? {
  claim if result is some(ripe) { ripe > now }
  claim every time: Time {
    if @is_still(now) and units.is_between(now, time, result) { @is_still(time) }
  }

  var first: Time? = none
  for at, step_queues in @by_step {
    for index, queue in step_queues.by_group {
      invariant every done in @by_step[..at] {
        every each in done.by_group { each.gains_nothing(now, first) }
      }

      invariant every each in step_queues.by_group[..index] { each.gains_nothing(now, first) }

      if queue.next_ripening(now) is some(ripe) { first = min(first else ripe, ripe) }
    }
  }

  first
}
