// Works out the tokens that a step produces from the ones that it took.
part production_terms, rounding_rules, proofs/production

import ./net { PlaceId, Portion, Put, Share, puts_no_machine_twice }
import ./token { Content, Leaf }
import ./units { Graduation, Grams, Percent, hundred_percent }

// A token that went into a product: its position among those that were taken, and what it gave.
pub data Source { position: Size, grams: Grams }

pub data Product { content: Content, place: PlaceId, sources: List<Source> }

// Returns how much of a product came from the token that was taken at `position`.
pub fn grams_from(position: Size, sources: [Source]) -> Int {
  claim result == credited_to(position, sources)

  sources.sum(source => if source.position == position { Int(source.grams) } else { 0 })
}

// How one batch's percentages are rounded to the scales. `has_rest` says whether a put of its rest
// is there to take whatever they leave.
data Rounding { graduation: Graduation, has_rest: Bool }

fn rounding_of(source: Int, puts: [Put], graduation: Graduation?) -> Rounding? {
  claim result == rounding_for(source, puts, graduation)

  Rounding { graduation: try graduation, has_rest: puts.any(put => put.has_rest_of(source)) }
}

// Returns the multiple of `graduation` that's nearest to the exact share. Half-way goes up.
fn nearest(whole: Grams, percent: Percent, graduation: Graduation) -> Int {
  claim result == reading(whole, percent, graduation)

  unit = graduation * hundred_percent
  (whole * percent + unit / 2) / unit * graduation
}

// A batch that's being shared out. `shares` are those that have been cut from it.
type Pile {
  whole: Grams,
  left: Grams,
  rounding: Rounding? = none,
  percent_given: Percent = 0,
  shares: ProofOnly<List<Share>> = proof_only([]),
}
  claim @whole - @left == given(@whole, @shares, @rounding)
    and @percent_given == percent_in(@shares)
  // Nothing is left after the rest, or after 100% if there's no rest to come.
  claim if @shares.has(:rest) { @left == 0 }
  claim if @percent_given == hundred_percent and not expects_rest(@rounding) { @left == 0 }

// Takes a share off the pile, and returns its weight.
fn Pile.cut(edit self, share: Share) -> Grams {
  claim @whole == old @whole and @rounding == old @rounding and @shares == old @shares + [share]
  claim result + @left == old @left
  claim if share is :up_to(limit) { result == min(limit, old @left) }
  claim if share is :percent(percent) {
    @percent_given == old @percent_given + percent
      and if @rounding is none { @whole - @left == @whole * @percent_given / hundred_percent }
  }

  grams: Grams = match share {
    :rest => @left
    :up_to(limit) => min(limit, @left)
    :percent(percent) => {
      @percent_given += percent
      match @rounding {
        // The running total is rounded down, so shares that come to 100% leave nothing behind.
        none => @whole * @percent_given / hundred_percent - (@whole - @left)
        // Shares that are rounded by themselves may not add up, and mustn't lose leaf or make any.
        some(rounding) if @percent_given == hundred_percent and not rounding.has_rest => @left
        some(rounding) => min(nearest(@whole, percent, rounding.graduation), @left)
      }
    }
  }

  @left -= grams
  @shares = proof_only(@shares + [share])
  grams
}

spec fn are_cut_from(piles: [Pile], before: [Pile], portions: [Portion]) -> Bool {
  piles.size == before.size and every source, pile in piles {
    pile.whole == before[source].whole
      and pile.rounding == before[source].rounding
      and pile.shares == before[source].shares + shares_of(source, portions)
  }
}

spec fn are_credited(sources: [Source], piles: [Pile], before: [Pile]) -> Bool {
  piles.size == before.size and every position, pile in piles {
    credited_to(position, sources) == before[position].left - pile.left
  }
}

// Returns the portions' weight together, and the sources that gave any of it.
fn gather(edit piles: List<Pile>, portions: [Portion]) -> (Grams, List<Source>) {
  claim result.0 + piles.sum(pile => pile.left) == (old piles).sum(pile => pile.left)
  claim are_cut_from(piles, old piles, portions)
  claim every source in result.1 { source.grams > 0 }
  claim are_credited(result.1, piles, old piles)

  var total: Grams = 0, sources = List<Source>()
  for at, portion in portions {
    invariant are_cut_from(piles, old piles, portions[..at])

    grams = piles[portion.source].cut(portion.share)
    total += grams
    if grams > 0 { sources.push(Source { position: portion.source, grams }) }
  }

  (total, sources)
}

// A blend is as old as the oldest leaf in it, so that blending can't make stale leaf fresh.
fn blend(inputs: [Content], sources: [Source], grams: Grams, grade: Text?) -> Leaf {
  claim result.grams == grams and is_blend_of(result, sources, grade, inputs)

  leaves =
    sources.map(source => inputs[source.position].leaf() else panic("a portion is of a batch"))
  oldest = leaves.min_by(leaf => leaf.plucked) else panic("leaf that has weight has a source")
  Leaf { grams, grade: grade else oldest.grade, plucked: oldest.plucked }
}

// A share that comes to less than a gram produces no token.
pub fn produce(puts: [Put], inputs: [Content], graduation: Graduation?) -> List<Product> {
  // No leaf is made out of nothing.
  claim result.sum(product => product.content.grams()) <= inputs.sum(input => input.grams())

  // No gram is lost, however the batches are split, blended and rounded.
  claim if puts_all_leaf(puts, inputs) {
    result.sum(product => product.content.grams()) == inputs.sum(input => input.grams())
  }

  // The products weigh just what the step's shares come to.
  claim result.sum(product => product.content.grams())
    == weight_put(puts.size, puts, inputs, graduation)

  // Each put makes the one token that it describes, and nothing else is made.
  claim result.size == fruitful_puts(puts, inputs, graduation).size
  claim every i, at in fruitful_puts(puts, inputs, graduation) {
    is_as_put(result[i].content, result[i].place, at, puts, inputs, graduation)
  }

  // Each token records just the batches that went into it, and gets its age and grade from them.
  // So stale leaf never comes out fresh.
  claim every i, at in fruitful_puts(puts, inputs, graduation) {
    are_true_sources(result[i].sources, at, puts, inputs, graduation)
      and takes_after_its_sources(result[i].content, result[i].sources, at, puts, inputs)
  }

  // A machine comes out no more often than it went in.
  claim if puts_no_machine_twice(puts) {
    every name: Text {
      result.count(product => product.content.is_machine(name))
        <= inputs.count(input => input.is_machine(name))
    }
  }

  var piles = List.filled_by(inputs.size, source => {
    grams = inputs[source].grams()
    Pile { whole: grams, left: grams, rounding: rounding_of(source, puts, graduation) }
  })

  var products = List<Product>()
  spec uncut = piles
  spec var unreturned = inputs  // Each machine is struck out as it's put back.
  for at, put in puts {
    invariant are_cut_from(piles, uncut, portions_of(puts[..at]))
    invariant products.sum(product => product.content.grams()) + piles.sum(pile => pile.left)
      == inputs.sum(input => input.grams())

    invariant every source, input in inputs {
      unreturned[source] == input
        or any earlier in 0..at { puts[earlier].output == :machine(source) }
    }

    invariant if puts_no_machine_twice(puts) {
      every name: Text {
        products.count(product => product.content.is_machine(name))
            + unreturned.count(input => input.is_machine(name))
          == inputs.count(input => input.is_machine(name))
      }
    }

    spec fruitful = range_list(0, at).filter(each => is_fruitful(each, puts, inputs, graduation))

    invariant products.size == fruitful.size
    invariant every i, each in fruitful {
      is_as_put(products[i].content, products[i].place, each, puts, inputs, graduation)
    }

    invariant every i, each in fruitful {
      are_true_sources(products[i].sources, each, puts, inputs, graduation)
        and takes_after_its_sources(products[i].content, products[i].sources, each, puts, inputs)
    }

    proof piles_add_up(piles, at, puts, inputs, graduation)
    made = make(put, edit piles, inputs)
    prove are_cut_from(piles, uncut, portions_of(puts[..at + 1]))
    proof piles_add_up(piles, at + 1, puts, inputs, graduation)
    prove (made is not none) == is_fruitful(at, puts, inputs, graduation)
    prove if made is some(product) {
      is_as_put(product.content, product.place, at, puts, inputs, graduation)
    }

    prove if made is some(product) {
      are_true_sources(product.sources, at, puts, inputs, graduation)
        and takes_after_its_sources(product.content, product.sources, at, puts, inputs)
    }

    if take made is some(product) { products.push(product) }
    spec unreturned = if put.output is :machine(source) {
      unreturned.with_item_at(source, :waste(0))
    } else {
      unreturned
    }
  }

  proof piles_add_up(piles, puts.size, puts, inputs, graduation)
  products
}

// Cuts one put's token from the piles.
fn make(put: Put, edit piles: List<Pile>, inputs: [Content]) -> Product? {
  claim are_cut_from(piles, old piles, put.portions())
  claim (result?.content.grams() else 0) + piles.sum(pile => pile.left)
    == (old piles).sum(pile => pile.left)
  claim if result is some(product) { are_credited(product.sources, piles, old piles) }

  match put.output {
    :machine(source) => {
      :machine(name) = inputs[source] else panic("only a machine is put back as one")
      sources: List<Source> = [Source { position: source, grams: 0 }]
      Product { content: :machine(name), place: put.place, sources }
    }
    :batch(portions, grade) => {
      (grams, sources) = gather(edit piles, portions)
      if grams == 0 { return none }
      Product { content: :batch(blend(inputs, sources, grams, grade)), place: put.place, sources }
    }
    :waste(portions) => {
      (grams, sources) = gather(edit piles, portions)
      if grams == 0 { return none }
      Product { content: :waste(grams), place: put.place, sources }
    }
  }
}
