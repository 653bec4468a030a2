// Runs an intake through a net. The clock jumps from each minute at which something happens to the
// next.
import ./contest { Bid }
import ./floor { BrokenTotal, Floor, TokenId }
import ./intake { Delivery }
import ./matching
import ./net { Net, PlaceId, StepId }
import ./queue { Queue }
import ./units { Time }

pub type Ending =
  | finished  // Nothing more can ever happen.
  | cut_off   // There was more to come after the time that was asked for.
  | too_many_firings
  | broken(BrokenTotal)

pub type Run {
  pub readonly net: Net,
  pub readonly floor: Floor,
  pub readonly now: Time = 0,
  queues: SideTable<StepId, List<Queue>>,  // A step has one for each of its takes.
  on_the_way: Heap<(Time, TokenId)> = Heap(),
  // When the last firing ends. One that puts nothing has no token to wait for.
  busy_until: Time = 0,
}

// Returns a run at midnight, with nothing fired yet. The floor's first tokens are the deliveries,
// in the same order.
pub fn Run.new(take net: Net, deliveries: [Delivery]) -> Run {
  var floor = Floor.new()
  for delivery in deliveries {
    _ = floor.add(:batch(delivery.leaf), delivery.place, delivery.arrives)
  }

  for id: PlaceId, place in net.places {
    for number in 1..=Int(place.machine_count) {
      _ = floor.add(:machine("{place.name}#{number}"), id, 0)
    }
  }

  var queues = SideTable<StepId, List<Queue>>.filled(net.steps, [])
  for id: StepId, step in net.steps { queues[id] = step.takes.map(wanted => Queue.new(wanted)) }

  var run = Run { net, floor, queues }
  for at in 0..run.floor.tokens.size { run.send(TokenId.at(run.floor.tokens, at)) }
  run.advance_to(0)
  run
}

fn Run.send(edit self, id: TokenId) {
  @on_the_way.push((@floor.tokens[id].arrives, id), (a, b) => a < b)
}

// Sets the clock, and lets the steps see every token that has arrived by then.
fn Run.advance_to(edit self, time: Time) {
  require time >= @now

  @now = time
  while @on_the_way.peek() is some((arrives, _)) and arrives <= time {
    (_, id) = @on_the_way.pop((a, b) => a < b) else panic("there is a first token")
    for step: StepId, _ in @net.steps {
      for edit queue in @queues[step] { queue.offer(id, @floor.tokens[id]) }
    }
  }
}

// Returns the best tokens for each of a step's takes. As many as the step has takes are enough,
// since the other takes can't use up all of those.
pub fn Run.candidates(self, step: StepId, time: Time) -> List<List<TokenId>> {
  queues = @queues[step]
  queues.map(queue => queue.first(queues.size, time))
}

// Returns the steps that can fire now, with the one that goes next first.
pub fn Run.bids(self) -> List<Bid> {
  var bids = List<Bid>()
  for id: StepId, step in @net.steps {
    taken = matching.assign(@candidates(id, @now)) else continue
    oldest_leaf = contest.oldest_leaf(@floor.contents_of(taken))
    bids.push(Bid { step: id, taken, priority: step.priority, oldest_leaf })
  }

  contest.ranked(bids)
}

fn Run.fire(edit self, bid: Bid) {
  first_made = @floor.tokens.size
  @floor.fire(@net, bid.step, bid.taken, @now)
  @busy_until = max(@busy_until, @now + @net.steps[bid.step].delay)

  for step: StepId, _ in @net.steps {
    for edit queue in @queues[step] {
      for id in bid.taken { queue.remove(id, @floor.tokens[id]) }
    }
  }

  for at in first_made..@floor.tokens.size { @send(TokenId.at(@floor.tokens, at)) }
  @advance_to(@now)  // What a step with no delay makes is there for the very next choice.
}

// Returns the next time at which a token arrives, the last firing ends, or a step can fire. Leaf
// that becomes old enough for a step doesn't count if the step still lacks something else.
fn Run.next_event(self) -> Time? {
  due = @next_due()
  var time = @now
  while @next_ripening(time) is some(ripe) {
    if due is some(sooner) and sooner <= ripe { break }
    if @can_fire_at(ripe) { return ripe }
    time = ripe
  }

  due
}

fn Run.next_due(self) -> Time? {
  if @on_the_way.peek() is some((arrives, _)) { return arrives }
  if @busy_until > @now { @busy_until } else { none }
}

// Returns the first time after `time` at which a waiting batch becomes old enough for some step.
fn Run.next_ripening(self, time: Time) -> Time? {
  var times = List<Time>()
  for step: StepId, _ in @net.steps {
    times.append(@queues[step].filter_map(queue => queue.next_ripening(time)))
  }

  times.min()
}

// Returns whether the tokens that are waiting now would let some step fire at `time`.
fn Run.can_fire_at(self, time: Time) -> Bool {
  for step: StepId, _ in @net.steps {
    if matching.assign(@candidates(step, time)) is not none { return true }
  }

  false
}

// Fires steps until nothing more can happen, or through the minute `until`.
pub fn Run.proceed(edit self, until: Time?, max_firings: Int) -> Ending {
  loop {
    if @bids().first() is some(winner) {
      if @floor.firings.size >= max_firings { return :too_many_firings }
      @fire(winner) catch BrokenTotal(broken) { return :broken(broken) }
      continue
    }

    next = @next_event() else return :finished
    if until is some(last) and next > last {
      @advance_to(last)
      return :cut_off
    }

    @advance_to(next)
  }
}

// Runs up to the minute `time`, and pauses once its tokens have arrived but before anything fires.
pub fn Run.pause_at(edit self, time: Time, max_firings: Int) -> Ending {
  if time == @now { return :cut_off }

  ending = @proceed(time - 1, max_firings)
  if ending is :finished | :cut_off { @advance_to(time) }
  ending
}

// Returns the tokens that are in a place now, in the order of its queues. This looks at every token
// of the run, so it's only for reports.
pub fn Run.waiting_in(self, place: PlaceId) -> List<TokenId> {
  var ids = List<TokenId>()
  for id: TokenId, token in @floor.tokens {
    if token.place == place and token.is_waiting(@now) { ids.push(id) }
  }

  ids.sorted_by(id => queue.position(id, @floor.tokens[id]))
}
