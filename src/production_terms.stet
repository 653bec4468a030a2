// What a step's puts mean. The claims on a firing are written in these terms.
part of production

spec fn portions_of(puts: [Put]) -> [Portion] { puts.flat_map(put => put.portions()) }

spec fn shares_of(source: Int, portions: [Portion]) -> [Share] {
  portions.filter(portion => portion.source == source).map(portion => portion.share)
}

spec fn percent_in(shares: [Share]) -> Int {
  shares.sum(share => if share is :percent(percent) { percent } else { 0 })
}

// The weight that these shares take, in turn, from a batch that weighs `whole`.
spec fn given(whole: Int, shares: [Share]) -> Int {
  claim if whole >= 0 { result >= 0 }

  last = shares.last() else return 0
  match last {
    :rest => whole
    :up_to(limit) => min(given(whole, shares[..shares.size - 1]) + limit, whole)
    :percent(_) => whole * percent_in(shares) / 10_000
  }
}

// The weight that these puts ask for, out of all the inputs.
spec fn weight_put(puts: [Put], inputs: [Content]) -> Int {
  range_list(0, inputs.size).sum(source => {
    given(inputs[source].grams(), shares_of(source, portions_of(puts)))
  })
}

// The weight that one put asks for, after the earlier ones have had theirs.
spec fn weight_at(at: Int, puts: [Put], inputs: [Content]) -> Int {
  if not 0 <= at < puts.size { return 0 }
  weight_put(puts[..at + 1], inputs) - weight_put(puts[..at], inputs)
}

spec fn is_fruitful(at: Int, puts: [Put], inputs: [Content]) -> Bool {
  puts.get(at) is some(put) and (put.output is :machine(_) or weight_at(at, puts, inputs) != 0)
}

// The positions of the puts that make a token: all but those whose shares come to no grams.
pub spec fn fruitful_puts(puts: [Put], inputs: [Content]) -> [Int] {
  range_list(0, puts.size).filter(at => is_fruitful(at, puts, inputs))
}

// Whether a token has the place, the kind, the weight and any grade that the put at `at` names.
pub spec fn is_as_put(
  content: Content,
  place: PlaceId,
  at: Int,
  puts: [Put],
  inputs: [Content],
) -> Bool {
  put = puts.get(at) else return false
  place == put.place and match put.output {
    :machine(source) => content is :machine(_) and inputs.get(source) == content
    :waste(_) => content is :waste(grams) and grams == weight_at(at, puts, inputs)
    :batch(_, grade) => content is :batch(leaf)
      and leaf.grams == weight_at(at, puts, inputs)
      and (grade is none or grade == leaf.grade)
  }
}

spec fn are_exhaustive(shares: [Share]) -> Bool {
  shares.has(:rest) or percent_in(shares) == 10_000
}

// Whether the shares of each batch include its rest, or come to 100%.
pub spec fn puts_all_leaf(puts: [Put], inputs: [Content]) -> Bool {
  every source, input in inputs {
    input is :machine(_) or are_exhaustive(shares_of(source, portions_of(puts)))
  }
}
