// The factory floor: every token that there has ever been, and every firing. Nothing is removed, so
// this is the run's history too. Only `Floor.fire` can take a token.
import ./net { Net, PlaceId, StepId, Take }
import ./production
import ./token { Content }
import ./units { Time }

pub type TokenId = index of Floor.tokens
pub type FiringId = index of Floor.firings

// A firing makes its tokens as it starts, and they're on their way to `place` until `arrives`.
// `sources` are the positions, among the tokens that it took, of those that went into this one.
pub data Token {
  content: Content,
  place: PlaceId,
  arrives: Time,
  sources: List<Size> = [],
  taken_by: FiringId? = none,
}

// `taken` has a token for each of the step's takes, in the same order.
pub data Firing { step: StepId, start: Time, end: Time, taken: List<TokenId>, made: List<TokenId> }

pub type Floor { pub readonly tokens: List<Token> = [], pub readonly firings: List<Firing> = [] }
  // No token is taken twice: each names the one firing that took it, and is in its list only once.
  claim every at, firing in @firings {
    every i, id in firing.taken {
      Int(id) < @tokens.size
        and @tokens[id].taken_by is some(taker)
        and Int(taker) == at
        and not firing.taken[..i].has(id)
    }
  }

pub fn Floor.new() -> Floor { Floor {} }

// Brings in a token from outside: a batch of the intake, or a machine at the start of the run.
pub fn Floor.add(edit self, take content: Content, place: PlaceId, now: Time) -> TokenId {
  @tokens.push(Token { content, place, arrives: now })
  TokenId.at(@tokens, @tokens.size - 1)
}

pub fn Token.is_waiting(self, now: Time) -> Bool { @taken_by is none and @arrives <= now }

pub fn Token.can_fill(self, wanted: Take, now: Time) -> Bool {
  @is_waiting(now) and @place == wanted.place and wanted.matches(@content, now)
}

// Returns whether `taken` has a different token for each take, and each can fill it.
pub fn Floor.can_take(self, takes: [Take], taken: [TokenId], now: Time) -> Bool {
  taken.size == takes.size and every i, id in taken {
    @tokens[id].can_fill(takes[i], now) and not taken[..i].has(id)
  }
}

// Takes all of `taken` together, and makes the step's tokens.
pub fn Floor.fire(edit self, net: Net, step_id: StepId, taken: [TokenId], now: Time) {
  require @can_take(net.steps[step_id].takes, taken, now)

  // All the tokens are taken, and no others.
  claim every id in taken { @tokens[id].taken_by is not none }
  claim every id: TokenId {
    if Int(id) < (old @tokens).size and not taken.has(id) { @tokens[id] == (old self).tokens[id] }
  }

  step = net.steps[step_id]
  end = now + step.delay
  products = production.produce(step.puts, taken.map(id => copy @tokens[id].content))

  @firings.push(Firing { step: step_id, start: now, end, taken, made: [] })
  firing = FiringId.at(@firings, @firings.size - 1)
  for id in taken { @tokens[id].taken_by = firing }
  for product in products {
    @tokens.push(Token {
      content: product.content,
      place: product.place,
      arrives: end,
      sources: product.sources,
    })

    @firings[firing].made.push(TokenId.at(@tokens, @tokens.size - 1))
  }
}
