// The terms in which the claims on a floor and on a run are written.
part of floor

// When a token's leaf was plucked. Anything else counts as newer than all leaf.
pub spec fn plucked(token: Token?) -> Time {
  if token is some(found) and found.content is :batch(leaf) {
    leaf.plucked
  } else {
    Int.max_value()
  }
}

// Whether the token belongs in the take's place, and has the weight, grade and age that it asks
// for.
pub spec fn Token.suits(self, wanted: Take, time: Time) -> Bool {
  @place == wanted.place and every condition in wanted.conditions {
    @content is :batch(leaf) and condition.is_met_by(leaf, time)
  }
}

// The token with this id, if it has arrived by `time` and hasn't been taken.
pub spec fn Floor.waiting(self, id: TokenId, time: Time) -> Token? {
  token = try @tokens.get(Int(id))
  if token.taken_by is none and token.arrives <= time { token } else { none }
}

// Whether the token is waiting, and suits one of the step's takes.
pub spec fn Floor.is_wanted(self, id: TokenId, step: Step, time: Time) -> Bool {
  @waiting(id, time) is some(token) and any wanted in step.takes { token.suits(wanted, time) }
}

// Whether the step could fire at `time`: its loads are ready, and these tokens can begin them and
// fill its other takes.
pub spec fn Floor.is_way(self, taken: [TokenId], step: Step, time: Time) -> Bool {
  (every wanted in step.takes { @can_load(wanted, time) })
    and taken.size == step.takes.size
    and taken.all_distinct(id => id)
    and every at, id in taken {
      @waiting(id, time) is some(token) and token.suits(step.takes[at], time)
    }
}

// Whether no step could fire at `time`, whichever tokens it chose.
pub spec fn Floor.is_still(self, net: Net, time: Time) -> Bool {
  every step in net.steps {
    every taken: List<TokenId> { not @is_way(taken, step, time) }
  }
}

// Whether a step's loads were ready and its tokens all there when `minute` ended, and it hadn't
// taken them.
pub spec fn Floor.stood_still(self, net: Net, minute: Time) -> Bool {
  any step in net.steps {
    (every wanted in step.takes { wanted.is_load_ready_with(@worth_left(wanted, minute)) })
      and any left: List<TokenId> {
        left.size == step.takes.size
          and left.all_distinct(id => id)
          and every at, id in left { @was_left(id, step.takes[at], minute) }
      }
  }
}

pub spec fn Floor.was_left(self, id: TokenId, wanted: Take, minute: Time) -> Bool {
  token = @tokens.get(Int(id)) else return false
  token.suits(wanted, minute) and units.is_between(token.arrives, minute, @taken_at(token))
}

// Whether every token has arrived, every firing has ended, and no step can ever fire again.
pub spec fn Floor.is_over(self, net: Net, now: Time) -> Bool {
  (every token in @tokens { token.arrives <= now })
    and (every firing in @firings { firing.end <= now })
    and every time: Time {
      if time >= now { @is_still(net, time) }
    }
}

pub spec fn Floor.has_event_at(self, time: Time) -> Bool {
  (any token in @tokens { token.arrives == time }) or any firing in @firings { firing.end == time }
}

// Whether this is the floor `earlier`, but for tokens that were taken at `now` or made since.
pub spec fn Floor.follows(self, earlier: Floor, now: Time) -> Bool {
  earlier.firings.is_prefix_of(@firings) and every at, token in @tokens {
    if earlier.tokens.get(at) is some(was) {
      token == was
        or was == Token { ..token, taken_by: none }
          and was.arrives <= now
          and @taken_at(token) == now
    } else {
      token.taken_by is none and token.arrives >= now
    }
  }
}

pub spec fn Floor.taken_at(self, token: Token) -> Time? {
  (try @firings.get(Int(try token.taken_by))).start
}

spec fn amount_in(tokens: [Token], total: Total) -> Int { tokens.sum(token => token.amount(total)) }

spec fn Floor.amount_of(self, ids: [TokenId], total: Total) -> Int {
  ids.sum(id => @tokens.get(Int(id))?.amount(total) else 0)
}

// Whether the total is conserved, and would change if `made` took the place of `taken`.
spec fn Floor.would_break(self, total: Total, taken: [TokenId], made: [Token]) -> Bool {
  total.is_conserved and @amount_of(taken, total) != amount_in(made, total)
}

// Whether `refusal` names the first such total in the net, with what would be taken out of it and
// put back, or else is none because there's no such total.
spec fn Floor.is_true_refusal(
  self,
  refusal: BrokenTotal?,
  net: Net,
  taken: [TokenId],
  made: [Token],
) -> Bool {
  broken = refusal else return every total in net.totals { not @would_break(total, taken, made) }
  net.totals.first_where(total => @would_break(total, taken, made)) == broken.total
    and broken.removed == @amount_of(taken, broken.total)
    and broken.added == amount_in(made, broken.total)
}

// Whether every conserved total is what it was on the floor `earlier`.
pub spec fn Floor.has_the_totals_of(self, earlier: Floor, net: Net) -> Bool {
  every total in net.totals {
    if total.is_conserved {
      amount_in(@tokens, total) == amount_in(earlier.tokens, total)
    }
  }
}

spec fn weight_in(tokens: [Token]) -> Int {
  tokens.sum(token => if token.taken_by is none { token.content.grams() } else { 0 })
}

// How many of the tokens are this machine, whether it's idle or on its way back.
spec fn copies_in(tokens: [Token], name: Str) -> Int {
  tokens.count(token => token.taken_by is none and token.content.is_machine(name))
}

// Whether `made` has just the tokens that the step's puts describe, due when its delay is over.
spec fn are_made_by(
  made: [Token],
  step: Step,
  inputs: [Content],
  graduation: Graduation?,
  now: Time,
) -> Bool {
  fruitful = production.fruitful_puts(step.puts, inputs, graduation)
  made.size == fruitful.size and every i, token in made {
    production.is_as_put(token.content, token.place, fruitful[i], step.puts, inputs, graduation)
      and token.arrives == now + step.delay
      and token.cut_from is none
      and token.taken_by is none
      and production.are_true_sources(token.sources, fruitful[i], step.puts, inputs, graduation)
      and production.takes_after_its_sources(
        token.content,
        token.sources,
        fruitful[i],
        step.puts,
        inputs,
      )
  }
}
