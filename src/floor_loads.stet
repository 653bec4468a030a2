// How batches go into a load, and what's left of one that's cut.
part of floor

// Loads the batches in turn, until the load weighs `most` or none is left.
pub fn Floor.pack(self, batches: [TokenId], most: Grams) -> Load {
  var load = Load {}
  for id in batches {
    if load.grams == most { break }

    whole = @tokens[id].content.grams()
    fits = min(whole, most - load.grams)
    load.batches.push(id)
    load.grams += fits
    load.stays = whole - fits
  }

  load
}

// Returns whether the load is within its limits, and accounts for every gram of its batches.
fn Floor.is_sound(self, load: Load, limits: LoadLimits, now: Time) -> Bool {
  last = load.batches.last() else return false
  0 < load.grams <= limits.most
    and (load.grams >= limits.least or load.batches.any(id => @tokens[id].is_overdue(limits, now)))
    and load.grams + load.stays == load.batches.sum(id => Int(@tokens[id].content.grams()))
    and load.stays < @tokens[last].content.grams()
}

// Returns the load as the one batch that a `put` sees. It has no grade, so a put has to give it
// one.
pub fn Floor.leaf_of(self, load: Load) -> Leaf {
  plucked = load.batches.filter_map(id => @tokens[id].content.leaf()?.plucked).min()
  Leaf { grams: load.grams, grade: "", plucked: plucked else panic("a load has leaf in it") }
}

// Returns the token for what stays of a load's last batch, if that's cut.
fn Floor.remainder(self, pick: Pick, now: Time) -> Token? {
  :load(load) = pick else return none
  if load.stays == 0 { return none }

  id = load.batches[load.batches.size - 1]
  batch = @tokens[id]
  leaf = batch.content.leaf() else panic("only leaf is loaded")
  Token {
    content: :batch(Leaf { ..leaf, grams: load.stays }),
    place: batch.place,
    arrives: now,
    cut_from: batch.cut_from else Arrival { time: batch.arrives, token: id },
  }
}
