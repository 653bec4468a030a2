// Why what's gone from the piles is what the puts asked for.
part of production

// The first `count` puts have been cut from the piles.
proof fn piles_add_up(
  piles: [Pile],
  count: Int,
  puts: [Put],
  inputs: [Content],
  graduation: Graduation?,
) {
  require piles.size == inputs.size, 0 <= count <= puts.size
  require every source, pile in piles {
    pile.whole == inputs[source].grams()
      and pile.rounding == rounding_for(source, puts, graduation)
      and pile.shares == shares_of(source, portions_of(puts[..count]))
  }

  claim inputs.sum(input => input.grams()) - piles.sum(pile => pile.left)
    == weight_put(count, puts, inputs, graduation)
  claim if count == puts.size and puts_all_leaf(puts, inputs) { piles.sum(pile => pile.left) == 0 }
}
