// Why what's gone from the piles is what the puts asked for.
part of production

proof fn piles_add_up(piles: [Pile], puts: [Put], inputs: [Content]) {
  require piles.size == inputs.size
  require every source, pile in piles {
    pile.whole == inputs[source].grams() and pile.shares == shares_of(source, portions_of(puts))
  }

  claim inputs.sum(input => input.grams()) - piles.sum(pile => pile.left)
    == weight_put(puts, inputs)
  claim if puts_all_leaf(puts, inputs) { piles.sum(pile => pile.left) == 0 }
}
