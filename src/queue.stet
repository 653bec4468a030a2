// The waiting tokens that a take could use, oldest first. With these set apart, finding a step's
// tokens doesn't get slower as leaf that it doesn't want piles up.
part proofs/queue

import sorted { SortedMap }
import ./filter { Filter }
import ./floor { Token, TokenId }
import ./gauge { Gauge }
import ./net { Take }
import ./token { Leaf }
import ./units { Time }

// Where a token stands in a queue. `turn` is the id that it had when it reached its place. Machines
// all count as newer than any leaf, and the one that has been idle longest comes first.
pub data Position { plucked: Time, waiting_since: Time, turn: u32, id: u32 }

Position is Ordered

// Age changes as a token waits, so `waiting` has tokens of every age, and `filter` picks a range.
// `present` has every token that has been offered and not removed, whether or not it's wanted.
pub type Queue {
  filter: Filter,
  waiting: SortedMap<Position, TokenId>,
  gauge: Gauge,
  pub readonly present: ProofOnly<SpecMap<TokenId, Token>> = proof_only(SpecMap<TokenId, Token>()),
}
  claim @waiting.is_valid()
  // It has all the tokens that the take wants at some age, and no others.
  claim every id: TokenId {
    if @present.get(id) is some(token) and suits_but_for_age(token, @wanted()) {
      @waiting.has(position(id, token))
    }
  }
  claim every entry in @waiting.entries() {
    @present.get(entry.value) is some(token)
      and suits_but_for_age(token, @wanted())
      and entry.key == position(entry.value, token)
  }
  claim every time: Time { @gauge.reading(time) == worth_of(@present, @wanted(), time) }

pub spec fn Queue.wanted(self) -> Take { @filter.wanted }

pub spec fn worth_of(tokens: SpecMap<TokenId, Token>, wanted: Take, time: Time) -> Int {
  tokens.entry_list().sum(entry => entry.value.worth(wanted, time))
}

pub spec fn Queue.can_load(self, time: Time) -> Bool {
  @wanted().is_load_ready_with(worth_of(@present, @wanted(), time))
}

spec fn suits_but_for_age(token: Token, wanted: Take) -> Bool {
  token.place == wanted.place and every condition in wanted.conditions {
    token.content is :batch(leaf) and (condition is :age(_, _) or condition.is_met_by(leaf, 0))
  }
}

pub spec fn Queue.can_give(self, id: TokenId, time: Time) -> Bool {
  @present.get(id) is some(token) and token.suits(@wanted(), time)
}

pub spec fn Queue.plucked(self, id: TokenId) -> Time { floor.plucked(@present.get(id)) }

pub fn Queue.new(wanted: Take) -> Queue {
  claim result.wanted() == wanted and result.present.is_empty()

  Queue { filter: Filter.new(wanted), waiting: SortedMap.new(), gauge: Gauge.new() }
}

pub fn position(id: TokenId, token: Token) -> Position {
  plucked = token.content.leaf()?.plucked else Int.max_value()
  turn = token.cut_from?.token else id
  Position { plucked, waiting_since: token.waiting_since(), turn: u32(Int(turn)), id: u32(Int(id)) }
}

// Returns the first position at which leaf isn't too old at `time`, if it can be too old.
fn Queue.old_edge(self, time: Time) -> Position? {
  plucked = time - (try @filter.ages.oldest)
  Position { plucked, waiting_since: Int.min_value(), turn: 0, id: 0 }
}

// Returns the last position at which leaf isn't too young at `time`, if it can be too young.
fn Queue.young_edge(self, time: Time) -> Position? {
  plucked = time - (try @filter.ages.youngest)
  Position { plucked, waiting_since: Int.max_value(), turn: u32.max_value(), id: u32.max_value() }
}

// Returns the tokens whose age is right at some minute from `from` through `through`, or at any
// later minute if that's none.
fn Queue.stretch(self, from: Time, through: Time?) -> sorted.Iter<Position, TokenId> {
  var entries = @waiting.iter()
  if @old_edge(from) is some(edge) { entries = entries.at_least(edge) }
  if through is some(last) and @young_edge(last) is some(edge) { entries = entries.at_most(edge) }
  entries
}

// Adds a token that has just arrived, if it's one that this take wants at some age.
pub fn Queue.offer(edit self, id: TokenId, token: Token) {
  proved require (@present.get(id) else token) == token
  claim @wanted() == (old self).wanted()
    and identical(@present, (old @present).with_entry(id, token))

  @present = proof_only(@present.with_entry(id, token))
  if token.place != @filter.wanted.place { return }

  is_suitable = @filter.wanted.conditions.all(condition => {
    token.content is :batch(leaf)
      and (condition is :age(_, _) or condition.holds(leaf, token.arrives))
  })

  if is_suitable and @waiting.put(position(id, token), id) is none {
    @gauge.count(@filter, token, 1)
  }
}

pub fn Queue.remove(edit self, id: TokenId, token: Token) {
  proved require @present.get(id) == Token { ..token, taken_by: none }
  claim @wanted() == (old self).wanted() and identical(@present, (old @present).without(id))

  @present = proof_only(@present.without(id))
  if token.place == @filter.wanted.place and @waiting.remove(position(id, token)) is not none {
    @gauge.count(@filter, token, -1)
  }
}

// Returns false if this take is of a load, and the tokens wouldn't make it ready at `time`.
pub fn Queue.is_load_ready(self, time: Time) -> Bool {
  claim result == @can_load(time)

  @gauge.is_load_ready(@filter.wanted, time)
}

// Returns the first `count` tokens that match now, or all of them if there are fewer.
pub fn Queue.first(self, count: Size, now: Time) -> List<TokenId> {
  claim every id in result { @can_give(id, now) }
  claim every at, id in result {
    every earlier in 0..at {
      result[earlier] != id and @plucked(result[earlier]) <= @plucked(id)
    }
  }

  // A token that matches is only left out for `count` others that are at least as old.
  claim every id: TokenId {
    if @can_give(id, now) and not result.has(id) {
      result.size == count and every given in result { @plucked(given) <= @plucked(id) }
    }
  }

  var entries = @stretch(from: now, through: now), ids = List<TokenId>()
  spec matches = entries.entries()
  proof entries.is_ascending_when_valid()
  proof @range_has_the_matches(matches, now)
  while ids.size < count and entries.next() is some(entry) {
    invariant entries.is_valid() and ids.size <= count and ids.size <= matches.size
    invariant identical(entries.remaining(), matches[ids.size..])

    // The ids so far are the first matches, in order.
    invariant every at, id in ids { id == matches[at].value }

    ids.push(entry.value)
  }

  proof @prefix_is_oldest(ids, matches)
  ids
}

// Returns whether a token would match at some minute from `from` and before `until`.
pub fn Queue.can_use(self, token: Token, from: Time, until: Time?) -> Bool {
  claim every time: Time {
    if units.is_between(from, time, until) and token.suits(@wanted(), time) { result }
  }

  start = @filter.first_match(token, from) else return false
  not (until is some(end) and end <= start)
}

// Whether no token but these matches from `from` and before `until`.
pub spec fn Queue.gives_only(self, tokens: Set<TokenId>, from: Time, until: Time?) -> Bool {
  every time: Time {
    every id: TokenId {
      if units.is_between(from, time, until) and @can_give(id, time) { tokens.has(id) }
    }
  }
}

// Returns the tokens that match at some minute from `from` and before `until`.
pub fn Queue.during(self, from: Time, until: Time?) -> List<TokenId> {
  claim every time: Time {
    every id: TokenId {
      if units.is_between(from, time, until) and @can_give(id, time) { result.has(id) }
    }
  }

  last_minute = until.map(end => end - 1)
  entries = @stretch(from, through: last_minute)
  prove every time: Time {
    every id: TokenId {
      if units.is_between(from, time, until) and @can_give(id, time) {
        any entry in entries.entries() { entry.value == id }
      }
    }
  } by {
    @gives_by_age(id, time)
  }

  entries.map((_, id) => id)
}

// Returns the first `count` tokens that aren't too old now, and when each is old enough.
pub fn Queue.ripenings(self, count: Size, now: Time) -> List<(TokenId, Time)> {
  var entries = @stretch(from: now, through: none), found = List<(TokenId, Time)>()
  while found.size < count and entries.next() is some(entry) {
    found.push((entry.value, @filter.ages.ripe_time(entry.key.plucked, now)))
  }

  found
}

// Whether no token begins to match, and no load becomes ready, after `now` and before `until`, or
// ever if that's none.
pub spec fn Queue.gains_nothing(self, now: Time, until: Time?) -> Bool {
  every time: Time {
    if units.is_between(now, time, until) {
      (if @can_load(time) { @can_load(now) }) and every id: TokenId {
        if @can_give(id, time) { @can_give(id, now) }
      }
    }
  }
}

// Returns the next time after `now` at which a waiting batch becomes old enough for this take, or
// its load may become ready.
pub fn Queue.next_ripening(self, now: Time) -> Time? {
  claim if result is some(ripe) { ripe > now }
  claim @gains_nothing(now, result)

  change = @gauge.next_change(now)
  edge = @young_edge(now) else return change
  var too_young = @waiting.iter().greater_than(edge)
  next = too_young.next() else return change
  ripe = @filter.ages.ripe_time(next.key.plucked, now)
  min(ripe, change else ripe)
}
