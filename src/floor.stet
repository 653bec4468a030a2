// The factory floor: every token that there has ever been, and every firing. Nothing is removed, so
// this is the run's history too. Only `Floor.fire` can take a token.
part floor_terms

import ./net { Net, PlaceId, Step, StepId, Take, Total, puts_no_machine_twice }
import ./production { Source }
import ./token { Content }
import ./units { Time }

pub type TokenId = index of Floor.tokens
pub type FiringId = index of Floor.firings

// A firing makes its tokens as it starts, and they're on their way to `place` until `arrives`.
pub data Token {
  content: Content,
  place: PlaceId,
  arrives: Time,
  sources: List<Source> = [],
  taken_by: FiringId? = none,
}

// `taken` has a token for each of the step's takes, in the same order.
pub data Firing { step: StepId, start: Time, end: Time, taken: List<TokenId>, made: List<TokenId> }

pub type Floor { pub readonly tokens: List<Token> = [], pub readonly firings: List<Firing> = [] }
  // No token is taken twice: each names the one firing that took it, and is in its list only once.
  claim every at, firing in @firings {
    every i, id in firing.taken {
      Int(id) < @tokens.size
        and @tokens[id].taken_by is some(taker)
        and Int(taker) == at
        and not firing.taken[..i].has(id)
    }
  }
  claim @tokens.size <= 1 << 32  // Every token has an id.

pub fn Floor.new() -> Floor { Floor {} }

// Brings in a token from outside: a batch of the intake, or a machine at the start of the run.
pub fn Floor.add(edit self, take content: Content, place: PlaceId, now: Time) -> TokenId {
  @tokens.push(Token { content, place, arrives: now })
  TokenId.at(@tokens, @tokens.size - 1)
}

pub fn Token.is_waiting(self, now: Time) -> Bool { @taken_by is none and @arrives <= now }

pub fn Token.can_fill(self, wanted: Take, now: Time) -> Bool {
  claim result == (@taken_by is none and @arrives <= now and @suits(wanted, now))

  @is_waiting(now) and @place == wanted.place and wanted.matches(@content, now)
}

// Returns whether `taken` has a different token for each take, and each can fill it.
pub fn Floor.can_take(self, takes: [Take], taken: [TokenId], now: Time) -> Bool {
  taken.size == takes.size and every i, id in taken {
    @tokens[id].can_fill(takes[i], now) and not taken[..i].has(id)
  }
}

// Returns the value of a total. It includes tokens that are on their way, so that a roller still
// counts while it's rolling.
pub fn Floor.amount(self, total: Total) -> Int {
  claim result == amount_in(@tokens, total)

  @tokens.sum(token => token.amount(total))
}

pub fn Token.amount(self, total: Total) -> Int {
  if @taken_by is none { total.amount_of(@content, @place) } else { 0 }
}

// A firing that has to be refused, because it would take `removed` out of a conserved total and put
// a different amount back.
pub data BrokenTotal { total: Total, step: StepId, taken: List<TokenId>, removed: Int, added: Int }

pub fn Floor.contents_of(self, ids: [TokenId]) -> List<Content> {
  ids.map(id => copy @tokens[id].content)
}

// Returns the tokens that a step would make from `taken`.
fn Floor.outputs(self, step: Step, taken: [TokenId], now: Time) -> List<Token> {
  claim are_made_by(result, step, @contents_of(taken), now)
  claim weight_in(result) <= taken.sum(id => @tokens[id].content.grams())
  claim if production.puts_all_leaf(step.puts, @contents_of(taken)) {
    weight_in(result) == taken.sum(id => @tokens[id].content.grams())
  }

  claim if puts_no_machine_twice(step.puts) {
    every name: Text {
      copies_in(result, name) <= taken.count(id => @tokens[id].content.is_machine(name))
    }
  }

  production.produce(step.puts, @contents_of(taken)).map(product => Token {
    content: product.content,
    place: product.place,
    arrives: now + step.delay,
    sources: product.sources,
  })
}

// Returns the first conserved total that would change if `outputs` took the place of `taken`.
fn Floor.first_broken_total(
  self,
  net: Net,
  step: StepId,
  taken: [TokenId],
  outputs: [Token],
) -> BrokenTotal? {
  claim @is_true_refusal(result, net, taken, outputs)

  for total in net.totals {
    if not total.is_conserved { continue }
    removed = taken.sum(id => @tokens[id].amount(total))
    added = outputs.sum(token => token.amount(total))
    if added != removed { return BrokenTotal { total, step, taken, removed, added } }
  }

  none
}

// Returns what `fire` would fail with, or none if it would succeed.
pub fn Floor.refusal(self, net: Net, step: StepId, taken: [TokenId], now: Time) -> BrokenTotal? {
  claim @is_true_refusal(result, net, taken, @outputs(net.steps[step], taken, now))

  @first_broken_total(net, step, taken, @outputs(net.steps[step], taken, now))
}

// Takes all of `taken` together and makes the step's tokens, or else fails with BrokenTotal.
pub fn Floor.fire(edit self, net: Net, step_id: StepId, taken: [TokenId], now: Time) {
  require @can_take(net.steps[step_id].takes, taken, now)

  // All the tokens are taken, and no others, or else nothing changes.
  claim if succeeds {
    every id in taken {
      @tokens[id].taken_by is some(taker)
        and Int(taker) == (old @firings).size
        and (old self).waiting(id, now) == Token { ..@tokens[id], taken_by: none }
    }
  }

  claim if fails { identical(self, old self) }
  claim every id: TokenId {
    if Int(id) < (old @tokens).size and not taken.has(id) { @tokens[id] == (old self).tokens[id] }
  }

  claim @follows(old self, now)

  // No conserved total changes.
  claim @has_the_totals_of(old self, net)

  // A firing is only refused if it would put back more or less of a conserved total than it takes.
  claim if fails {
    any total in net.totals {
      total.is_conserved
        and taken.sum(id => (old self).tokens[id].amount(total))
          != amount_in((old self).outputs(net.steps[step_id], taken, now), total)
    }
  }

  // A warning is always borne out, and no firing is refused without one.
  claim fails == ((old self).refusal(net, step_id, taken, now) is not none)
  claim if fails BrokenTotal(broken) { (old self).refusal(net, step_id, taken, now) == broken }

  // Whatever the net declares, the factory never holds more weight than it did.
  claim weight_in(@tokens) <= weight_in(old @tokens)

  // A step that puts all its leaf somewhere doesn't lose a gram of it.
  spec inputs = (old self).contents_of(taken)
  claim if production.puts_all_leaf(net.steps[step_id].puts, inputs) {
    weight_in(@tokens) == weight_in(old @tokens)
  }

  // What the step puts reaches the floor, in the place that it names and after its delay.
  claim (old @tokens).size <= @tokens.size
  claim if succeeds {
    are_made_by(@tokens[(old @tokens).size..], net.steps[step_id], inputs, now)
  }

  // A machine comes back at most once, and only if it was taken, so there are never more of it.
  claim if net.never_copies_a_machine() {
    every name: Text { copies_in(@tokens, name) <= copies_in(old @tokens, name) }
  }

  // The history gains this firing, with all that it took and made.
  claim if succeeds {
    @firings.last() is some(firing)
      and @firings == old @firings + [firing]
      and firing.step == step_id
      and firing.taken == taken
      and firing.start == now
      and firing.end == now + net.steps[step_id].delay
      and firing.made.map(id => Int(id)) == range_list((old @tokens).size, @tokens.size)
  }

  step = net.steps[step_id]
  outputs = @outputs(step, taken, now)
  if @first_broken_total(net, step_id, taken, outputs) is some(broken) {
    // This is the total that justifies the refusal.
    prove net.totals.has(broken.total) and @would_break(broken.total, taken, outputs)
    prove broken.removed == taken.sum(id => @tokens[id].amount(broken.total))
    fail broken
  }

  @firings.push(Firing { step: step_id, start: now, end: now + step.delay, taken, made: [] })
  firing = FiringId.at(@firings, @firings.size - 1)
  spec before = @tokens
  for done, id in taken {
    invariant every later in taken[done..] { @tokens[later] == before[Int(later)] }
    invariant every total in net.totals {
      amount_in(@tokens, total)
        == amount_in(before, total) - taken[..done].sum(each => before[Int(each)].amount(total))
    }

    invariant weight_in(@tokens)
      == weight_in(before) - taken[..done].sum(each => before[Int(each)].content.grams())

    invariant every name: Text {
      copies_in(@tokens, name)
        == copies_in(before, name)
          - taken[..done].count(each => before[Int(each)].content.is_machine(name))
    }

    @tokens[id].taken_by = firing
  }

  first_made = @tokens.size
  @tokens.append(outputs)
  @firings[firing].made =
    List.filled_by(@tokens.size - first_made, i => TokenId.at(@tokens, first_made + i))
}
