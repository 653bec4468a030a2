// The factory floor: every token that there has ever been, and every firing. Nothing is removed, so
// this is the run's history too. Only `Floor.fire` can take a token.
part floor_loads, floor_terms, load_terms, proofs/floor

import ./net { LoadLimits, Net, PlaceId, Step, StepId, Take, Total, puts_no_machine_twice }
import ./pick { Load, Pick, ids_of, tokens_in }
import ./production { Source }
import ./token { Content, Leaf }
import ./units { Graduation, Grams, Time }

pub type TokenId = index of Floor.tokens
pub type FiringId = index of Floor.firings

// When a batch came to a place, and the token that it came as.
pub data Arrival { time: Time, token: TokenId }

// A firing makes its tokens as it starts, and they're on their way to `place` until `arrives`.
// A load takes the whole token of a batch that it cuts. What stays is a new token that's there at
// once, and keeps the batch's wait and its turn by `cut_from`.
pub data Token {
  content: Content,
  place: PlaceId,
  arrives: Time,
  sources: List<Source> = [],
  taken_by: FiringId? = none,
  cut_from: Arrival? = none,
}

// `picks` has one for each of the step's takes, in the same order. `made` has what the step put,
// and then what stays of the batches that it cut.
pub data Firing { step: StepId, start: Time, end: Time, picks: List<Pick>, made: List<TokenId> }

pub type Floor { pub readonly tokens: List<Token> = [], pub readonly firings: List<Firing> = [] }
  // No token is taken twice: each names the one firing that took it, and is in its list only once.
  claim every at, firing in @firings {
    every i, id in tokens_in(firing.picks) {
      Int(id) < @tokens.size
        and @tokens[id].taken_by is some(taker)
        and Int(taker) == at
        and not tokens_in(firing.picks)[..i].has(id)
    }
  }
  claim @tokens.size <= 1 << 32  // Every token has an id.

pub fn Floor.new() -> Floor { Floor {} }

// Brings in a token from outside: a batch of the intake, or a machine at the start of the run.
pub fn Floor.add(edit self, take content: Content, place: PlaceId, arrives: Time) -> TokenId {
  @tokens.push(Token { content, place, arrives })
  TokenId.at(@tokens, @tokens.size - 1)
}

pub fn Token.is_waiting(self, now: Time) -> Bool { @taken_by is none and @arrives <= now }

pub fn Token.waiting_since(self) -> Time { @cut_from?.time else @arrives }

// Returns whether the batch has waited long enough to go in a light load.
fn Token.is_overdue(self, limits: LoadLimits, now: Time) -> Bool {
  limits.patience is some(patience) and now - @waiting_since() >= patience
}

pub fn Token.can_fill(self, wanted: Take, now: Time) -> Bool {
  claim result == (@taken_by is none and @arrives <= now and @suits(wanted, now))

  @is_waiting(now) and @place == wanted.place and wanted.matches(@content, now)
}

// Returns whether `picks` can fill the takes, with no token in them twice.
pub fn Floor.can_take(self, takes: [Take], picks: [Pick], now: Time) -> Bool {
  claim if result {
    tokens_in(picks).all_distinct(id => id)
      and @accounts_for_all(picks)
      and every id in tokens_in(picks) { @waiting(id, now) is not none }
  }

  picks.size == takes.size
    and (every at, pick in picks { @can_fill(pick, takes[at], now) })
    and are_distinct(ids_of(picks))
}

fn Floor.can_fill(self, pick: Pick, wanted: Take, now: Time) -> Bool {
  match pick {
    :whole(id) => wanted.load is none and @tokens[id].can_fill(wanted, now)
    :load(load) => wanted.load is some(limits)
      and load.batches.all(id => @tokens[id].can_fill(wanted, now))
      and @is_sound(load, limits, now)
  }
}

fn are_distinct(ids: [TokenId]) -> Bool {
  claim result == ids.all_distinct(id => id)

  // Most firings take a few tokens, and a set only pays for itself on a large one.
  if ids.size <= 32 {
    return every at, id in ids { not ids[..at].has(id) }
  }

  var seen = Set<TokenId>()
  for at, id in ids {
    invariant every each: TokenId { seen.has(each) == ids[..at].has(each) }

    if not seen.add(id) { return false }
  }

  true
}

// Returns the value of a total. It includes tokens that are on their way, so that a roller still
// counts while it's rolling.
pub fn Floor.amount(self, total: Total) -> Int {
  claim result == amount_in(@tokens, total)

  @tokens.sum(token => token.amount(total))
}

pub fn Token.amount(self, total: Total) -> Int {
  if @taken_by is none { total.amount_of(@content, @place) } else { 0 }
}

// A firing that has to be refused, because it would take `removed` out of a conserved total and put
// a different amount back.
pub data BrokenTotal { total: Total, step: StepId, picks: List<Pick>, removed: Int, added: Int }

pub fn Floor.contents_of(self, ids: [TokenId]) -> List<Content> {
  ids.map(id => copy @tokens[id].content)
}

// Returns what a step's puts share out.
pub fn Floor.inputs(self, picks: [Pick]) -> List<Content> {
  claim @are_inputs(result, picks)

  picks.map(pick => match pick {
    :whole(id) => copy @tokens[id].content
    :load(load) => Content.batch(@leaf_of(load))
  })
}

// Returns the tokens that a step would make from `picks`, and then what would stay of them.
fn Floor.outputs(
  self,
  step: Step,
  picks: [Pick],
  graduation: Graduation?,
  now: Time,
) -> List<Token> {
  spec taken = tokens_in(picks)
  claim @are_outputs(result, step, picks, @inputs(picks), graduation, now)
  claim every token in result { token.taken_by is none and token.arrives >= now }
  claim if @accounts_for_all(picks) { weight_in(result) <= taken.sum(id => @grams_of(id)) }
  claim if @accounts_for_all(picks) and production.puts_all_leaf(step.puts, @inputs(picks)) {
    weight_in(result) == taken.sum(id => @grams_of(id))
  }

  claim if puts_no_machine_twice(step.puts) {
    every name: Text {
      copies_in(result, name) <= taken.count(id => @is_machine(id, name))
    }
  }

  inputs = @inputs(picks)
  proof @inputs_add_up(inputs, picks)
  products(step, inputs, graduation, now) + @remainders(picks, now)
}

fn products(step: Step, inputs: [Content], graduation: Graduation?, now: Time) -> List<Token> {
  claim are_made_by(result, step, inputs, graduation, now)
  claim weight_in(result) <= inputs.sum(input => input.grams())
  claim if production.puts_all_leaf(step.puts, inputs) {
    weight_in(result) == inputs.sum(input => input.grams())
  }

  claim if puts_no_machine_twice(step.puts) {
    every name: Text {
      copies_in(result, name) <= inputs.count(input => input.is_machine(name))
    }
  }

  production.produce(step.puts, inputs, graduation).map(product => Token {
    content: product.content,
    place: product.place,
    arrives: now + step.delay,
    sources: product.sources,
  })
}

// Returns the first conserved total that would change if `outputs` took the place of `picks`.
fn Floor.first_broken_total(
  self,
  net: Net,
  step: StepId,
  picks: [Pick],
  outputs: [Token],
) -> BrokenTotal? {
  claim @is_true_refusal(result, net, tokens_in(picks), outputs)

  taken = ids_of(picks)
  for total in net.totals {
    if not total.is_conserved { continue }
    removed = taken.sum(id => @tokens[id].amount(total))
    added = outputs.sum(token => token.amount(total))
    if added != removed { return BrokenTotal { total, step, picks, removed, added } }
  }

  none
}

// Returns what `fire` would fail with, or none if it would succeed.
pub fn Floor.refusal(self, net: Net, step: StepId, picks: [Pick], now: Time) -> BrokenTotal? {
  claim @is_true_refusal(
    result,
    net,
    tokens_in(picks),
    @outputs(net.steps[step], picks, net.graduation, now),
  )

  @first_broken_total(net, step, picks, @outputs(net.steps[step], picks, net.graduation, now))
}

// Takes all of `picks` together and makes the step's tokens, or else fails with BrokenTotal.
pub fn Floor.fire(edit self, net: Net, step_id: StepId, picks: [Pick], now: Time) {
  require @can_take(net.steps[step_id].takes, picks, now)

  // All the tokens are taken, and no others, or else nothing changes.
  spec taken = tokens_in(picks)
  claim if succeeds {
    every id in taken {
      @tokens[id].taken_by is some(taker)
        and Int(taker) == (old @firings).size
        and (old self).waiting(id, now) == Token { ..@tokens[id], taken_by: none }
    }
  }

  claim if fails { identical(self, old self) }
  claim every id: TokenId {
    if Int(id) < (old @tokens).size and not taken.has(id) { @tokens[id] == (old self).tokens[id] }
  }

  claim @follows(old self, now)

  // No conserved total changes.
  claim @has_the_totals_of(old self, net)

  // A firing is only refused if it would put back more or less of a conserved total than it takes.
  claim if fails {
    any total in net.totals {
      total.is_conserved
        and taken.sum(id => (old self).tokens[id].amount(total))
          != amount_in((old self).outputs(net.steps[step_id], picks, net.graduation, now), total)
    }
  }

  // A warning is always borne out, and no firing is refused without one.
  claim fails == ((old self).refusal(net, step_id, picks, now) is not none)
  claim if fails BrokenTotal(broken) { (old self).refusal(net, step_id, picks, now) == broken }

  // Whatever the net declares, the factory never holds more weight than it did.
  claim weight_in(@tokens) <= weight_in(old @tokens)

  // A step that puts all its leaf somewhere doesn't lose a gram of it.
  spec inputs = (old self).inputs(picks)
  claim if production.puts_all_leaf(net.steps[step_id].puts, inputs) {
    weight_in(@tokens) == weight_in(old @tokens)
  }

  // What the step puts reaches the floor, in the place that it names and after its delay. So does
  // what stays of each batch that's cut, and nothing else.
  claim (old @tokens).size <= @tokens.size
  claim if succeeds {
    (old self).are_outputs(
      @tokens[(old @tokens).size..],
      net.steps[step_id],
      picks,
      inputs,
      net.graduation,
      now,
    )
  }

  // A machine comes back at most once, and only if it was taken, so there are never more of it.
  claim if net.never_copies_a_machine() {
    every name: Text { copies_in(@tokens, name) <= copies_in(old @tokens, name) }
  }

  // The history gains this firing, with all that it took and made.
  claim if succeeds {
    @firings.last() is some(firing)
      and @firings == old @firings + [firing]
      and firing.step == step_id
      and firing.picks == picks
      and firing.start == now
      and firing.end == now + net.steps[step_id].delay
      and firing.made.map(id => Int(id)) == range_list((old @tokens).size, @tokens.size)
  }

  step = net.steps[step_id]
  outputs = @outputs(step, picks, net.graduation, now)
  if @first_broken_total(net, step_id, picks, outputs) is some(broken) {
    // This is the total that justifies the refusal.
    prove net.totals.has(broken.total) and @would_break(broken.total, taken, outputs)
    prove broken.removed == taken.sum(id => @tokens[id].amount(broken.total))
    fail broken
  }

  @firings.push(Firing { step: step_id, start: now, end: now + step.delay, picks, made: [] })
  firing = FiringId.at(@firings, @firings.size - 1)
  spec before = @tokens
  for done, id in ids_of(picks) {
    invariant every later in taken[done..] { @tokens[later] == before[Int(later)] }
    invariant every total in net.totals {
      amount_in(@tokens, total)
        == amount_in(before, total) - taken[..done].sum(each => before[Int(each)].amount(total))
    }

    invariant weight_in(@tokens)
      == weight_in(before) - taken[..done].sum(each => before[Int(each)].content.grams())

    invariant every name: Text {
      copies_in(@tokens, name)
        == copies_in(before, name)
          - taken[..done].count(each => before[Int(each)].content.is_machine(name))
    }

    @tokens[id].taken_by = firing
  }

  first_made = @tokens.size
  @tokens.append(outputs)
  @firings[firing].made =
    List.filled_by(@tokens.size - first_made, i => TokenId.at(@tokens, first_made + i))
}
