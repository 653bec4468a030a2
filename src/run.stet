// Runs an intake through a net. The clock jumps from each minute at which something happens to the
// next.
part proofs/run

import ./contest { Bid, Rank }
import ./floor { BrokenTotal, Floor, Token, TokenId, plucked, worth_in }
import ./intake { Delivery }
import ./net { Net, Place, PlaceId, Step, StepId, Take }
import ./pick { Load, Pick, ids_of, tokens_in }
import ./queue
import ./queues { Queues }
import ./units { Grams, Time }

pub type Ending =
  | finished  // Nothing more can ever happen.
  | cut_off   // There was more to come after the time that was asked for.
  | too_many_firings
  | broken(BrokenTotal)

pub type Run {
  pub readonly net: Net,
  pub readonly floor: Floor,
  pub readonly now: Time = 0,
  pub readonly queues: Queues,
  on_the_way: Heap<(Time, TokenId)>,
  // When the last firing ends. One that puts nothing has no token to wait for.
  busy_until: Time = 0,
}
  // No step has ever stood still while its loads were ready and its other tokens were there.
  claim every minute in 0..@now { not @floor.stood_still(@net, minute) }
  claim @net.keeps_loads_apart()
  // The queues have just the tokens that are waiting, and `on_the_way` has those that are still
  // due.
  claim @queues.steps == @net.steps
  claim are_tracked(@floor, @floor.tokens.size, @queues, @on_the_way, @now)
  claim every due in @on_the_way.items() { due.0 > @now }
  // A token is only taken once it has arrived, by a firing that has started.
  claim every token in @floor.tokens {
    token.taken_by is none or @floor.taken_at(token) is some(time) and token.arrives <= time <= @now
  }
  claim every firing in @floor.firings { firing.start <= @now and firing.end <= @busy_until }
  claim @busy_until <= @now or any firing in @floor.firings { firing.end == @busy_until }

// Whether each of the floor's first `count` tokens is taken, queued or on its way.
spec fn are_tracked(
  floor: Floor,
  count: Int,
  queues: Queues,
  on_the_way: Heap<(Time, TokenId)>,
  now: Time,
) -> Bool {
  is_heap(on_the_way.items(), (a, b) => a < b)
    and (every due in on_the_way.items() {
      floor.tokens.get(Int(due.1)) is some(token)
        and token.arrives == due.0
        and token.taken_by is none
    })
    and (every id: TokenId {
      if queues.present.has(id) { queues.present.get(id) == floor.waiting(id, now) }
    })
    and every id: TokenId {
      if Int(id) < count and floor.tokens.get(Int(id)) is some(token) and token.taken_by is none {
        queues.present.has(id) or any due in on_the_way.items() { due.1 == id }
      }
    }
}

// Returns a run at midnight, with nothing fired yet. The floor's first tokens are the deliveries,
// in the same order.
pub fn Run.new(take net: Net, deliveries: [Delivery]) -> Run {
  proved require net.keeps_loads_apart()
  claim result.net == old net and result.now == 0 and result.floor.firings.is_empty()
  claim every at, delivery in deliveries {
    result.floor.tokens.get(at)
      == Token { content: :batch(delivery.leaf), place: delivery.place, arrives: delivery.arrives }
  }

  // The only other tokens are the machines that the net declares, and they're all idle.
  claim deliveries.size <= result.floor.tokens.size
  claim are_machines_of(result.floor.tokens[deliveries.size..], result.net.places)

  var floor = Floor.new()
  for delivery in deliveries {
    _ = floor.add(:batch(delivery.leaf), delivery.place, delivery.arrives)
  }

  for id: PlaceId, place in net.places {
    invariant are_machines_of(floor.tokens[deliveries.size..], net.places[..Int(id)])

    for added in 0..Int(place.machine_count) {
      _ = floor.add(:machine("{place.name}#{added + 1}"), id, 0)
    }
  }

  var queues = Queues.new(net.steps), on_the_way = Heap<(Time, TokenId)>()
  send(floor, 0, edit queues, edit on_the_way, 0)
  Run { net, floor, queues, on_the_way }
}

spec fn are_machines_of(tokens: [Token], places: [Place]) -> Bool {
  (every token in tokens {
    token.content is :machine(_) and token.arrives == 0 and token.taken_by is none
  }) and every at: Int { count_in(at, tokens) == declared_machines(at, places) }
}

spec fn count_in(place: Int, tokens: [Token]) -> Int {
  tokens.count(token => Int(token.place) == place)
}

spec fn declared_machines(place: Int, places: [Place]) -> Int {
  places.get(place)?.machine_count else 0
}

// Sends off the tokens from `first_new` on, and lets the steps see every one that has arrived.
fn send(
  floor: Floor,
  first_new: Size,
  edit queues: Queues,
  edit on_the_way: Heap<(Time, TokenId)>,
  now: Time,
) {
  proved require are_tracked(floor, first_new, queues, on_the_way, now)
  proved require every at in first_new..floor.tokens.size { floor.tokens[at].taken_by is none }
  claim are_tracked(floor, floor.tokens.size, queues, on_the_way, now)
  claim queues.steps == old queues.steps and every due in on_the_way.items() { due.0 > now }

  for at in first_new..floor.tokens.size {
    invariant are_tracked(floor, at, queues, on_the_way, now)

    on_the_way.push((floor.tokens[at].arrives, TokenId.at(floor.tokens, at)), (a, b) => a < b)
  }

  while on_the_way.peek() is some((arrives, _)) and arrives <= now {
    invariant are_tracked(floor, floor.tokens.size, queues, on_the_way, now)

    (_, id) = on_the_way.pop((a, b) => a < b) else panic("there is a first token")
    queues.offer(id, floor.tokens[id])
  }
}

fn Run.advance_to(edit self, time: Time) {
  require time >= @now
  proved require every minute in @now..time { @floor.is_still(@net, minute) }
  claim @net == old @net and @floor == old @floor and @now == time

  @now = time
  send(@floor, @floor.tokens.size, edit @queues, edit @on_the_way, @now)
}

// Returns none if the step lacks a token outright, or is known to be short.
fn Run.rank_of(self, step: StepId) -> Rank? {
  claim if result is some(rank) { rank.step == step and rank.is_honest(@floor, @net, @now) }
  claim if result is none { not @step_can_fire(Int(step)) }

  proof @queues_see_the_floor(@now)
  heads = try @queues.heads(step, @now)
  oldest_leaf = contest.oldest_leaf(@floor.contents_of(heads))
  Rank { step, priority: @net.steps[step].priority, oldest_leaf }
}

// Returns the steps that may be able to fire now, best first.
fn Run.ranks(self) -> List<Rank> {
  claim every rank in result { rank.is_honest(@floor, @net, @now) }
  claim contest.are_in_order(result)
  claim every at in 0..@net.steps.size {
    if @step_can_fire(at) {
      any rank in result { Int(rank.step) == at }
    }
  }

  var ranks = List<Rank>()
  for step: StepId, _ in @net.steps {
    invariant every rank in ranks { rank.is_honest(@floor, @net, @now) }

    if @rank_of(step) is some(rank) { ranks.push(rank) }
  }

  contest.ranked(ranks)
}

// Returns none if the step can't fire now.
fn Run.bid_of(self, rank: Rank) -> Bid? {
  proved require rank.is_honest(@floor, @net, @now)
  claim if result is some(bid) { bid.rank == rank and bid.is_honest(@floor, @net, @now) }
  claim (result is not none) == @step_can_fire(Int(rank.step))

  proof @queues_see_the_floor(@now)
  chosen = try @queues.choose(rank.step, @now)
  var picks = List<Pick>()
  for at, wanted in @net.steps[rank.step].takes {
    invariant picks.size == at and every done, pick in picks {
      @floor.is_right_pick(pick, @net.steps[rank.step].takes[done], @now)
        and if pick is :whole(id) { id == chosen[done] }
    }

    picks.push(match wanted.load {
      some(limits) => :load(@load_for(rank.step, at, limits.most))
      none => :whole(chosen[at])
    })
  }

  proof @picks_are_right(picks, chosen, @net.steps[rank.step])
  Bid { rank, picks }
}

// Returns the load for a step's take at `at`. It looks little further down the queue than it loads.
fn Run.load_for(self, step: StepId, at: Size, most: Grams) -> Load {
  proved require Int(step) < @net.steps.size and at < @net.steps[step].takes.size
  spec wanted = @net.steps[step].takes[at]
  proved require wanted.load?.most == most and @floor.can_load(wanted, @now)
  claim @floor.is_right_load(result, wanted, @now)

  var count: Size = 1
  loop {
    oldest = @queues.first(step, at, count, @now)
    load = @floor.pack(oldest, most)
    if load.grams == most or oldest.size < count {
      proof @loads_the_oldest(load, oldest, count, wanted)
      return load
    }

    count *= 2
  }
}

// Returns the steps that can fire now, with the one that goes next first.
pub fn Run.bids(self) -> List<Bid> {
  // A step is listed exactly when there's some way for it to fire.
  claim every bid in result { bid.is_honest(@floor, @net, @now) }
  claim every at in 0..@net.steps.size {
    if @step_can_fire(at) {
      any bid in result { Int(bid.rank.step) == at }
    }
  }

  claim result.is_empty() == @floor.is_still(@net, @now)
  claim if result.first() is some(winner) {
    contest.is_best(@floor, @net, winner.rank.step, winner.picks, @now)
  }

  ranks = @ranks()
  var bids = List<Bid>()
  for at, rank in ranks {
    invariant every done in ranks[..at] {
      if @step_can_fire(Int(done.step)) {
        any bid in bids { bid.rank == done }
      }
    }

    bid = @bid_of(rank) else continue
    prove if bids.is_empty() { contest.is_best(@floor, @net, rank.step, bid.picks, @now) } by {
      @first_ready_is_best(ranks, at, bid)
    }

    bids.push(bid)
  }

  bids
}

// Returns the step that goes next. It doesn't choose tokens for the steps that lose, and it notes
// why those that would have won can't fire.
fn Run.winner(edit self) -> Bid? {
  claim @net == old @net and @floor == old @floor and @now == old @now
  claim (result is none) == @floor.is_still(@net, @now)
  claim if result is some(bid) {
    contest.is_best(@floor, @net, bid.rank.step, bid.picks, @now)
  }

  ranks = @ranks()
  for at, rank in ranks {
    if @bid_of(rank) is some(bid) {
      proof @first_ready_is_best(ranks, at, bid)
      return bid
    }

    @queues.note_shortage(rank.step, @now)
  }

  none
}

// Whether the step at this position could fire now.
spec fn Run.step_can_fire(self, at: Int) -> Bool {
  @net.steps.get(at) is some(step) and any taken: List<TokenId> { @floor.is_way(taken, step, @now) }
}

fn Run.fire(edit self, bid: Bid) {
  proved require contest.is_best(@floor, @net, bid.rank.step, bid.picks, @now)
  claim before Floor.fire(floor, net, step, picks, now) {
    contest.is_best(floor, net, step, picks, now)
  }

  claim Floor.fire.calls.size <= 1
  claim fails == (Floor.fire failed _)
  claim @net == old @net and @now == old @now
  claim @floor.has_the_totals_of(old @floor, @net)
  claim if fails { @floor == old @floor }
  claim if succeeds {
    @floor.firings.size == old @floor.firings.size + 1
      and any firing in @floor.firings { firing.end >= @now }
  }

  spec before = self
  first_made = @floor.tokens.size
  @floor.fire(@net, bid.rank.step, bid.picks, @now)
  proof before.past_is_kept(@floor)
  @busy_until = max(@busy_until, @now + @net.steps[bid.rank.step].delay)

  taken = ids_of(bid.picks)
  for done, id in taken {
    invariant every each: TokenId {
      @queues.present.get(each)
        == if taken[..done].has(each) { none } else { (old @queues).present.get(each) }
    }

    @queues.remove(id, @floor.tokens[id])
  }

  // What a step with no delay makes is there for the very next choice.
  send(@floor, first_made, edit @queues, edit @on_the_way, @now)
}

// Returns the next time at which a token arrives, the last firing ends, or a step can fire. Leaf
// that becomes old enough for a step doesn't count if the step still lacks something else.
fn Run.next_event(self) -> Time? {
  proved require @floor.is_still(@net, @now)
  claim every time: Time {
    if units.is_between(@now, time, result) { @floor.is_still(@net, time) }
  }

  claim (result is none) == @floor.is_over(@net, @now)
  claim if result is some(next) {
    next > @now and (@floor.has_event_at(next) or not @floor.is_still(@net, next))
  }

  due = @next_due()
  prove every each: Time {
    if units.is_between(@now, each, due) { @queues.is_still(each) == @floor.is_still(@net, each) }
  } by {
    @queues_see_the_floor(each)
  }

  var time = @now
  while @queues.next_ripening(time) is some(ripe) {
    invariant units.is_between(@now, time, due)
    invariant every each: Time {
      if @now <= each <= time { @queues.is_still(each) }
    }

    if due is some(sooner) and sooner <= ripe { break }
    if @any_step_can_fire_at(ripe) { return ripe }
    time = ripe
  }

  due
}

// Returns when the next token arrives, or if there's none, when the last firing ends.
fn Run.next_due(self) -> Time? {
  claim every due in @on_the_way.items() { result is some(next) and next <= due.0 }
  claim if result is some(next) { next > @now and @floor.has_event_at(next) }
  claim if result is none {
    @busy_until <= @now and every token in @floor.tokens { token.arrives <= @now }
  }

  if @on_the_way.peek() is some((arrives, _)) { return arrives }
  if @busy_until > @now { @busy_until } else { none }
}

// Returns whether the tokens that are waiting now would let some step fire at `time`.
fn Run.any_step_can_fire_at(self, time: Time) -> Bool {
  claim result == not @queues.is_still(time)

  for step: StepId, _ in @net.steps {
    if @queues.choose(step, time) is not none { return true }
  }

  false
}

// Fires steps until nothing more can happen, or through the minute `until`.
pub fn Run.proceed(edit self, until: Time?, max_firings: Int) -> Ending {
  // It says that it's finished exactly when nothing more can happen.
  claim (result is :finished) == @floor.is_over(@net, @now)

  // The clock then stops at the last arrival, or the end of the last firing.
  claim if result is :finished { @now == old @now or @floor.has_event_at(@now) }

  // It's only cut off at `until`, once everything has fired that can then, and never goes past it.
  claim if result is :cut_off { until == @now and @floor.is_still(@net, @now) }
  claim if until is some(last) { @now <= max(last, old @now) }

  // It only stops at the limit if another step is ready, and never goes over it.
  claim if result is :too_many_firings {
    @floor.firings.size >= max_firings and not @floor.is_still(@net, @now)
  }

  claim @floor.firings.size <= max(max_firings, old @floor.firings.size)

  // A firing that would change a conserved total stops the run, and nothing else is reported as
  // one.
  claim (result is :broken(_)) == (Floor.fire failed _)
  claim @net == old @net and @floor.has_the_totals_of(old @floor, @net)

  loop {
    invariant @now == old @now or @floor.has_event_at(@now) or not @floor.is_over(@net, @now)

    if @winner() is some(winner) {
      if @floor.firings.size >= max_firings { return :too_many_firings }
      @fire(winner) catch BrokenTotal(broken) { return :broken(broken) }
      continue
    }

    next = @next_event() else return :finished
    if until is some(last) and next > last {
      @advance_to(last)
      return :cut_off
    }

    @advance_to(next)
  }
}

// Runs up to the minute `time`, and pauses once its tokens have arrived but before anything fires.
pub fn Run.pause_at(edit self, time: Time, max_firings: Int) -> Ending {
  require time >= @now
  claim if result is :finished | :cut_off { @now == time }

  // Nothing has fired in that minute, or later.
  claim @floor == old @floor or every firing in @floor.firings { firing.start < time }

  // It keeps the limit and the conserved totals, and only stops early for one of them.
  claim @floor.firings.size <= max(max_firings, old @floor.firings.size)
  claim @net == old @net and @floor.has_the_totals_of(old @floor, @net)
  claim (result is :broken(_)) == (Floor.fire failed _)
  claim if result is :too_many_firings {
    @floor.firings.size >= max_firings and not @floor.is_still(@net, @now)
  }

  if time == @now { return :cut_off }

  ending = @proceed(time - 1, max_firings)
  if ending is :finished | :cut_off { @advance_to(time) }
  ending
}

// Returns the tokens that are in a place now, in the order of its queues. This looks at every token
// of the run, so it's only for reports.
pub fn Run.waiting_in(self, place: PlaceId) -> List<TokenId> {
  var ids = List<TokenId>()
  for id: TokenId, token in @floor.tokens {
    if token.place == place and token.is_waiting(@now) { ids.push(id) }
  }

  ids.sorted_by(id => queue.position(id, @floor.tokens[id]))
}
