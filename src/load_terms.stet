// What a load means. The claims on a floor and on a run are written in these terms too.
part of floor

// Whether the batch has waited as long as the load's `or less after`, since it came to the place.
pub spec fn Token.has_waited(self, wanted: Take, time: Time) -> Bool {
  came = if @cut_from is some(arrival) { arrival.time } else { @arrives }
  wanted.load is some(limits) and limits.patience is some(patience) and came + patience <= time
}

spec fn Token.is_loadable(self, wanted: Take, time: Time) -> Bool {
  @content is :batch(_) and @arrives <= time and @suits(wanted, time)
}

// What a token counts for toward a load's first weight. One whose wait is over is enough by itself.
pub spec fn Token.worth(self, wanted: Take, time: Time) -> Int {
  claim result >= 0

  limits = wanted.load else return 0
  if not @is_loadable(wanted, time) { return 0 }
  if @has_waited(wanted, time) { limits.least } else { @content.grams() }
}

pub spec fn worth_in(tokens: [Token], wanted: Take, time: Time) -> Int {
  tokens.sum(token => if token.taken_by is none { token.worth(wanted, time) } else { 0 })
}

// Whether the take's load is ready, if it has one.
pub spec fn Floor.can_load(self, wanted: Take, time: Time) -> Bool {
  wanted.is_load_ready_with(worth_in(@tokens, wanted, time))
}

// A load is ready exactly when its matching batches weigh its first weight, or any has waited.
pub proof fn Floor.is_ready_by_weight_or_wait(self, wanted: Take, limits: LoadLimits, time: Time) {
  require wanted.load == limits

  spec matching =
    @tokens.filter(token => token.taken_by is none and token.is_loadable(wanted, time))
  claim @can_load(wanted, time)
    == (matching.sum(token => token.content.grams()) >= limits.least
      or any token in matching { token.has_waited(wanted, time) })

  prove worth_in(@tokens, wanted, time) == matching.sum(token => token.worth(wanted, time))
}

// What the tokens that were left when `minute` ended were worth then.
pub spec fn Floor.worth_left(self, wanted: Take, minute: Time) -> Int {
  @tokens.sum(token => @worth_if_left(token, wanted, minute))
}

pub spec fn Floor.worth_if_left(self, token: Token, wanted: Take, minute: Time) -> Int {
  if units.is_between(token.arrives, minute, @taken_at(token)) {
    token.worth(wanted, minute)
  } else {
    0
  }
}

pub spec fn Floor.can_give(self, id: TokenId, wanted: Take, time: Time) -> Bool {
  @waiting(id, time) is some(token) and token.suits(wanted, time)
}

pub spec fn Floor.grams_of(self, id: TokenId) -> Int {
  @tokens.get(Int(id))?.content.grams() else 0
}

// Whether each gram of the load's batches is either in it, or stays of the last.
pub spec fn Floor.accounts_for(self, load: Load) -> Bool {
  load.grams + load.stays == load.batches.sum(id => @grams_of(id))
    and (load.stays == 0 or load.batches.last() is some(last) and load.stays < @grams_of(last))
}

// Whether the load has a batch, isn't over its second weight, and is only under its first once the
// wait is over. Nor does it cut a batch that would fit.
pub spec fn Floor.is_within_limits(self, load: Load, wanted: Take, time: Time) -> Bool {
  limits = wanted.load else return false
  load.batches.size > 0
    and load.grams <= limits.most
    and (load.stays == 0 or load.grams == limits.most)
    and (load.grams >= limits.least or any id in load.batches {
      @tokens.get(Int(id)) is some(token) and token.has_waited(wanted, time)
    })
}

// Whether the load has different batches, oldest first, and leaves no matching leaf behind while it
// has room, and none that's older than leaf that it took.
pub spec fn Floor.is_oldest_first(self, load: Load, wanted: Take, time: Time) -> Bool {
  (every at, id in load.batches {
    every earlier in 0..at {
      load.batches[earlier] != id
        and plucked(@tokens.get(Int(load.batches[earlier]))) <= plucked(@tokens.get(Int(id)))
    }
  })
    and every left: TokenId {
      if @can_give(left, wanted, time) and not load.batches.has(left) {
        wanted.load is some(limits) and load.grams == limits.most and every id in load.batches {
          plucked(@tokens.get(Int(id))) <= plucked(@tokens.get(Int(left)))
        }
      }
    }
}

pub spec fn Floor.is_right_load(self, load: Load, wanted: Take, time: Time) -> Bool {
  (every id in load.batches { @can_give(id, wanted, time) })
    and @is_within_limits(load, wanted, time)
    and @is_oldest_first(load, wanted, time)
    and @accounts_for(load)
}

pub spec fn Floor.is_right_pick(self, pick: Pick, wanted: Take, time: Time) -> Bool {
  match pick {
    :whole(id) => wanted.load is none and @can_give(id, wanted, time)
    :load(load) => @is_right_load(load, wanted, time)
  }
}

// Whether the step may fire at `time` with these picks, no two of which have the same token.
pub spec fn Floor.are_right_picks(self, picks: [Pick], step: Step, time: Time) -> Bool {
  picks.size == step.takes.size and every at, pick in picks {
    @is_right_pick(pick, step.takes[at], time) and every earlier in 0..at {
      every id in pick.tokens() { not picks[earlier].tokens().has(id) }
    }
  }
}

spec fn is_cut(pick: Pick) -> Bool { pick is :load(load) and load.stays > 0 }

// Whether `token` is what stays of a load's last batch. It's there at once, and has the batch's
// place, grade, age, wait and turn.
spec fn Floor.is_rest_of(self, token: Token, pick: Pick, now: Time) -> Bool {
  pick is :load(load)
    and load.batches.last() is some(id)
    and @tokens.get(Int(id)) is some(batch)
    and batch.content is :batch(leaf)
    and token.content == :batch(Leaf { ..leaf, grams: load.stays })
    and token.place == batch.place
    and token.arrives == now
    and token.taken_by is none
    and token.cut_from is some(arrival)
    and arrival.time == (batch.cut_from?.time else batch.arrives)
    and arrival.token == (batch.cut_from?.token else id)
}

// Whether `left` has just what stays of each batch that's cut.
spec fn Floor.are_left_by(self, left: [Token], picks: [Pick], now: Time) -> Bool {
  cut = picks.filter(is_cut)
  left.size == cut.size and every i, token in left { @is_rest_of(token, cut[i], now) }
}

// Whether `made` has just what the step puts, and then what stays of the batches that it cuts.
spec fn Floor.are_outputs(
  self,
  made: [Token],
  step: Step,
  picks: [Pick],
  inputs: [Content],
  graduation: Graduation?,
  now: Time,
) -> Bool {
  opaque
  put_count = made.size - picks.filter(is_cut).size
  put_count >= 0
    and are_made_by(made[..put_count], step, inputs, graduation, now)
    and @are_left_by(made[put_count..], picks, now)
}

// Whether a `put` sees a pick as `input`. A load is one batch, as old as its oldest leaf.
spec fn Floor.is_input(self, input: Content, pick: Pick) -> Bool {
  match pick {
    :whole(id) => @tokens.get(Int(id)) is some(token) and token.content == input
    :load(load) => input is :batch(leaf) and @is_leaf_of(leaf, load)
  }
}

pub spec fn Floor.is_leaf_of(self, leaf: Leaf, load: Load) -> Bool {
  leaf.grams == load.grams
    and (every id in load.batches { leaf.plucked <= plucked(@tokens.get(Int(id))) })
    and any id in load.batches { leaf.plucked == plucked(@tokens.get(Int(id))) }
}

pub spec fn Floor.are_inputs(self, inputs: [Content], picks: [Pick]) -> Bool {
  inputs.size == picks.size and every at, pick in picks { @is_input(inputs[at], pick) }
}

spec fn Floor.accounts_for_all(self, picks: [Pick]) -> Bool {
  every pick in picks {
    if pick is :load(load) { @accounts_for(load) }
  }
}

spec fn staying(picks: [Pick]) -> Int {
  picks.sum(pick => if pick is :load(load) { load.stays } else { 0 })
}

spec fn Floor.is_machine(self, id: TokenId, name: Str) -> Bool {
  @tokens.get(Int(id)) is some(token) and token.content.is_machine(name)
}
