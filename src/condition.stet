// What a step asks of a batch before it takes it.
import ./token { Leaf }
import ./units { Grams, Minutes, Time }

pub table Comparison | symbol: Str {
  at_least           | ">="
  above              | ">"
  at_most            | "<="
  below              | "<"
}

pub fn Comparison.holds(self, value: Int, limit: Int) -> Bool {
  match self {
    :at_least => value >= limit
    :above => value > limit
    :at_most => value <= limit
    :below => value < limit
  }
}

pub type Condition =
  | grade(one_of: List<Text>)
  | weight(Comparison, Grams)
  | age(Comparison, Minutes)

pub fn Condition.holds(self, leaf: Leaf, now: Time) -> Bool {
  match self {
    :grade(grades) => grades.has(leaf.grade)
    :weight(comparison, limit) => comparison.holds(leaf.grams, limit)
    :age(comparison, limit) => comparison.holds(leaf.age(now), limit)
  }
}

pub fn Condition.text(self) -> Text {
  match self {
    :grade(grades) => "grade is {grades.join(" or ")}"
    :weight(comparison, limit) => "weight {comparison.symbol} {units.weight_text(limit)}"
    :age(comparison, limit) => "age {comparison.symbol} {units.duration_text(limit)}"
  }
}
