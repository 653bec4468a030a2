// Why loading loses no leaf, and copies no machine.
part of floor

proof fn Floor.inputs_add_up(self, inputs: [Content], picks: [Pick]) {
  require @are_inputs(inputs, picks)
  decreases picks.size
  claim if @accounts_for_all(picks) {
    inputs.sum(input => input.grams()) + staying(picks) == tokens_in(picks).sum(id => @grams_of(id))
  }

  claim every name: Text {
    inputs.count(input => input.is_machine(name))
      <= tokens_in(picks).count(id => @is_machine(id, name))
  }

  if picks.size > 0 {
    last = picks.size - 1
    @inputs_add_up(inputs[..last], picks[..last])
  }
}
