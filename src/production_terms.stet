// What a step's puts mean. The claims on a firing are written in these terms.
part of production

spec fn portions_of(puts: [Put]) -> [Portion] { puts.flat_map(put => put.portions()) }

spec fn shares_of(source: Int, portions: [Portion]) -> [Share] {
  portions.filter(portion => portion.source == source).map(portion => portion.share)
}

spec fn percent_in(shares: [Share]) -> Int {
  shares.sum(share => if share is :percent(percent) { percent } else { 0 })
}

// A percentage of `whole`, as the scales read it.
spec fn reading(whole: Int, percent: Int, graduation: Graduation) -> Int {
  claim if whole >= 0 and percent >= 0 { result >= 0 }

  // It's a multiple of the graduation, and at most half of one away. Half-way goes up.
  claim result % graduation == 0
  claim -5000 * graduation < result * 10_000 - whole * percent <= 5000 * graduation

  (whole * percent + 5000 * graduation).floor_div(10_000 * graduation) * graduation
}

spec fn rounding_for(source: Int, puts: [Put], graduation: Graduation?) -> Rounding? {
  Rounding { graduation: try graduation, has_rest: shares_of(source, portions_of(puts)).has(:rest) }
}

spec fn expects_rest(rounding: Rounding?) -> Bool { rounding is some(scales) and scales.has_rest }

// The weight that these shares take, in turn, from a batch that weighs `whole`.
spec fn given(whole: Int, shares: [Share], rounding: Rounding?) -> Int {
  claim if whole >= 0 { result >= 0 }

  last = shares.last() else return 0
  before = given(whole, shares[..shares.size - 1], rounding)
  match last {
    :rest => whole
    :up_to(limit) => min(before + limit, whole)
    :percent(percent) => match rounding {
      none => whole * percent_in(shares) / 10_000
      some(scales) if percent_in(shares) == 10_000 and not scales.has_rest => whole
      some(scales) => min(before + reading(whole, percent, scales.graduation), whole)
    }
  }
}

// The weight that the first `count` puts ask of one input.
spec fn given_by(
  count: Int,
  source: Int,
  puts: [Put],
  inputs: [Content],
  graduation: Graduation?,
) -> Int {
  input = inputs.get(source) else return 0
  if not 0 <= count <= puts.size { return 0 }
  shares = shares_of(source, portions_of(puts[..count]))
  given(input.grams(), shares, rounding_for(source, puts, graduation))
}

// The weight that the first `count` puts ask for, out of all the inputs.
spec fn weight_put(count: Int, puts: [Put], inputs: [Content], graduation: Graduation?) -> Int {
  range_list(0, inputs.size).sum(source => given_by(count, source, puts, inputs, graduation))
}

// The weight that one put asks for, after the earlier ones have had theirs.
spec fn weight_at(at: Int, puts: [Put], inputs: [Content], graduation: Graduation?) -> Int {
  if not 0 <= at < puts.size { return 0 }
  weight_put(at + 1, puts, inputs, graduation) - weight_put(at, puts, inputs, graduation)
}

spec fn is_fruitful(at: Int, puts: [Put], inputs: [Content], graduation: Graduation?) -> Bool {
  puts.get(at) is some(put)
    and (put.output is :machine(_) or weight_at(at, puts, inputs, graduation) != 0)
}

// The positions of the puts that make a token: all but those whose shares come to no grams.
pub spec fn fruitful_puts(puts: [Put], inputs: [Content], graduation: Graduation?) -> [Int] {
  range_list(0, puts.size).filter(at => is_fruitful(at, puts, inputs, graduation))
}

// Whether a token has the place, the kind, the weight and any grade that the put at `at` names.
pub spec fn is_as_put(
  content: Content,
  place: PlaceId,
  at: Int,
  puts: [Put],
  inputs: [Content],
  graduation: Graduation?,
) -> Bool {
  put = puts.get(at) else return false
  place == put.place and match put.output {
    :machine(source) => content is :machine(_) and inputs.get(source) == content
    :waste(_) => content is :waste(grams) and grams == weight_at(at, puts, inputs, graduation)
    :batch(_, grade) => content is :batch(leaf)
      and leaf.grams == weight_at(at, puts, inputs, graduation)
      and (grade is none or grade == leaf.grade)
  }
}

// What the put at `at` asks of one input, after the earlier puts have had theirs.
spec fn asked_of(
  position: Int,
  at: Int,
  puts: [Put],
  inputs: [Content],
  graduation: Graduation?,
) -> Int {
  if not 0 <= at < puts.size { return 0 }
  given_by(at + 1, position, puts, inputs, graduation)
    - given_by(at, position, puts, inputs, graduation)
}

spec fn credited_to(position: Int, sources: [Source]) -> Int {
  sources.sum(source => if source.position == position { source.grams } else { 0 })
}

// Whether `sources` has just the batches that gave leaf to the put at `at`, with what each gave.
pub spec fn are_true_sources(
  sources: [Source],
  at: Int,
  puts: [Put],
  inputs: [Content],
  graduation: Graduation?,
) -> Bool {
  put = puts.get(at) else return false
  (put.output is :machine(_) or every source in sources { source.grams > 0 })
    and every position in 0..inputs.size {
      credited_to(position, sources) == asked_of(position, at, puts, inputs, graduation)
    }
}

// Whether a batch is just as old as its oldest source, and has that one's grade unless the put at
// `at` gives it another.
pub spec fn takes_after_its_sources(
  content: Content,
  sources: [Source],
  at: Int,
  puts: [Put],
  inputs: [Content],
) -> Bool {
  :batch(made) = content else return true
  puts.get(at) is some(put)
    and put.output is :batch(_, grade)
    and is_blend_of(made, sources, grade, inputs)
}

spec fn is_blend_of(made: Leaf, sources: [Source], grade: Text?, inputs: [Content]) -> Bool {
  (every source in sources {
    inputs.get(source.position) is some(:batch(leaf)) and made.plucked <= leaf.plucked
  })
    and any source in sources {
      inputs.get(source.position) is some(:batch(leaf))
        and made.plucked == leaf.plucked
        and (grade is not none or made.grade == leaf.grade)
    }
}

spec fn are_exhaustive(shares: [Share]) -> Bool {
  shares.has(:rest) or percent_in(shares) == 10_000
}

// Whether the shares of each batch include its rest, or come to 100%.
pub spec fn puts_all_leaf(puts: [Put], inputs: [Content]) -> Bool {
  every source, input in inputs {
    input is :machine(_) or are_exhaustive(shares_of(source, portions_of(puts)))
  }
}
