// How batches go into a load, and what's left of one that's cut.
part of floor

// Loads the batches in turn, until the load weighs `most` or none is left.
pub fn Floor.pack(self, batches: [TokenId], most: Grams) -> Load {
  claim result.batches.is_prefix_of(batches) and result.grams <= most and @accounts_for(result)
  claim result.grams == most or result.batches == batches and result.stays == 0

  var load = Load {}
  for id in batches {
    // Only the batch that fills the load is cut.
    invariant load.grams == most or load.stays == 0

    if load.grams == most { break }

    whole = @tokens[id].content.grams()
    fits = min(whole, most - load.grams)
    load.batches.push(id)
    load.grams += fits
    load.stays = whole - fits
  }

  load
}

// Returns whether the load is within its limits, and accounts for every gram of its batches.
fn Floor.is_sound(self, load: Load, limits: LoadLimits, now: Time) -> Bool {
  claim if result { @accounts_for(load) }

  last = load.batches.last() else return false
  0 < load.grams <= limits.most
    and (load.grams >= limits.least or load.batches.any(id => @tokens[id].is_overdue(limits, now)))
    and load.grams + load.stays == load.batches.sum(id => Int(@tokens[id].content.grams()))
    and load.stays < @tokens[last].content.grams()
}

// Returns the load as the one batch that a `put` sees. It has no grade, so a put has to give it
// one.
pub fn Floor.leaf_of(self, load: Load) -> Leaf {
  claim @is_leaf_of(result, load)

  plucked = load.batches.filter_map(id => @tokens[id].content.leaf()?.plucked).min()
  Leaf { grams: load.grams, grade: "", plucked: plucked else panic("a load has leaf in it") }
}

fn Floor.remainders(self, picks: [Pick], now: Time) -> List<Token> {
  claim @are_left_by(result, picks, now) and weight_in(result) == staying(picks)

  picks.filter_map(pick => @remainder(pick, now))
}

// Returns the token for what stays of a load's last batch, if that's cut.
fn Floor.remainder(self, pick: Pick, now: Time) -> Token? {
  claim (result is not none) == is_cut(pick)
  claim if result is some(token) { @is_rest_of(token, pick, now) }

  :load(load) = pick else return none
  if load.stays == 0 { return none }

  id = load.batches[load.batches.size - 1]
  batch = @tokens[id]
  leaf = batch.content.leaf() else panic("only leaf is loaded")
  Token {
    content: :batch(Leaf { ..leaf, grams: load.stays }),
    place: batch.place,
    arrives: now,
    cut_from: batch.cut_from else Arrival { time: batch.arrives, token: id },
  }
}
