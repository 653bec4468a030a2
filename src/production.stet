// Works out the tokens that a step produces from the ones that it took.
import ./net { PlaceId, Portion, Put, Share }
import ./token { Content, Leaf }
import ./units { Grams, Percent, hundred_percent }

// `sources` are the positions, among the tokens that were taken, of those that went into it.
pub data Product { content: Content, place: PlaceId, sources: List<Size> }

// A batch that's being shared out.
data Pile { whole: Grams, left: Grams, percent_given: Percent = 0 }

// Takes a share off the pile, and returns its weight. It's the running total of the percentages
// that is rounded, and not each one, so shares that come to 100% leave nothing behind.
fn Pile.cut(edit self, share: Share) -> Grams {
  claim result + @left == old @left
  claim if share is :rest { @left == 0 }
  claim if share is :up_to(limit) { result == min(limit, old @left) }
  claim if share is :percent(percent) {
    @percent_given == old @percent_given + percent
      and @whole - @left == @whole * @percent_given / hundred_percent
  }

  claim if share is :percent(_) and @percent_given == hundred_percent { @left == 0 }

  grams: Grams = match share {
    :rest => @left
    :up_to(limit) => min(limit, @left)
    :percent(percent) => {
      @percent_given += percent
      @whole * @percent_given / hundred_percent - (@whole - @left)
    }
  }

  @left -= grams
  grams
}

// Returns the portions' weight together, and the sources that gave any of it.
fn gather(edit piles: List<Pile>, portions: [Portion]) -> (Grams, List<Size>) {
  claim result.0 + piles.sum(pile => pile.left) == (old piles).sum(pile => pile.left)

  var total: Grams = 0, sources = List<Size>()
  for portion in portions {
    grams = piles[portion.source].cut(portion.share)
    total += grams
    if grams > 0 { sources.push(portion.source) }
  }

  (total, sources)
}

// A blend is as old as the oldest leaf in it, so that blending can't make stale leaf fresh.
fn blend(inputs: [Content], sources: [Size], grams: Grams, grade: Text?) -> Leaf {
  claim result.grams == grams

  leaves = sources.map(source => inputs[source].leaf() else panic("a portion is of a batch"))
  oldest = leaves.min_by(leaf => leaf.plucked) else panic("leaf that has weight has a source")
  Leaf { grams, grade: grade else oldest.grade, plucked: oldest.plucked }
}

// A share that comes to less than a gram produces no token.
pub fn produce(puts: [Put], inputs: [Content]) -> List<Product> {
  // No leaf is made out of nothing.
  claim result.sum(product => product.content.grams()) <= inputs.sum(input => input.grams())

  // Stale leaf never comes out fresh: no batch is younger than any leaf that went into it.
  claim every product in result {
    every source in product.sources {
      if product.content is :batch(made) {
        inputs.get(source) is some(:batch(leaf)) and made.plucked <= leaf.plucked
      }
    }
  }

  var piles = inputs.map(input => Pile { whole: input.grams(), left: input.grams() })
  var products = List<Product>()
  for put in puts {
    invariant products.sum(product => product.content.grams()) + piles.sum(pile => pile.left)
      == inputs.sum(input => input.grams())

    match put.output {
      :machine(source) => {
        :machine(name) = inputs[source] else panic("only a machine is put back as one")
        products.push(Product { content: :machine(name), place: put.place, sources: [source] })
      }
      :batch(portions, grade) => {
        (grams, sources) = gather(edit piles, portions)
        if grams == 0 { continue }
        leaf = blend(inputs, sources, grams, grade)
        products.push(Product { content: :batch(leaf), place: put.place, sources })
      }
      :waste(portions) => {
        (grams, sources) = gather(edit piles, portions)
        if grams == 0 { continue }
        products.push(Product { content: :waste(grams), place: put.place, sources })
      }
    }
  }

  products
}
