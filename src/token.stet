// What lies in a place: a batch of leaf, an idle machine, or waste.
import ./units { Grams, Time }

pub data Leaf { grams: Grams, grade: Text, plucked: Time }

pub type Content = batch(Leaf) | machine(name: Text) | waste(Grams)

pub fn Leaf.age(self, now: Time) -> Int { now - @plucked }

pub fn Content.grams(self) -> Grams {
  match self {
    :batch(leaf) => leaf.grams
    :waste(grams) => grams
    :machine(_) => 0
  }
}

pub fn Content.leaf(self) -> read Leaf? {
  if self is :batch(leaf) { leaf } else { none }
}

pub spec fn Content.is_machine(self, name: Str) -> Bool { self is :machine(own) and own == name }
