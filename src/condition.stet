// What a step asks of a batch before it takes it.
import ./token { Leaf }
import ./units { Grams, Minutes, Time }

pub table Comparison | symbol: Str {
  at_least           | ">="
  above              | ">"
  at_most            | "<="
  below              | "<"
}

pub fn Comparison.holds(self, value: Int, limit: Int) -> Bool {
  match self {
    :at_least => value >= limit
    :above => value > limit
    :at_most => value <= limit
    :below => value < limit
  }
}

pub type Condition =
  | grade(one_of: List<Text>)
  | weight(Comparison, Grams)
  | age(Comparison, Minutes)

spec fn compares(value: Int, comparison: Comparison, limit: Int) -> Bool {
  if value < limit { return comparison is :below | :at_most }
  if value > limit { return comparison is :above | :at_least }
  comparison is :at_most | :at_least
}

// What a condition means. The claims use this, so that they don't share a slip with `holds`.
pub spec fn Condition.is_met_by(self, leaf: Leaf, time: Time) -> Bool {
  match self {
    :grade(grades) => any grade in grades { grade == leaf.grade }
    :weight(comparison, limit) => compares(leaf.grams, comparison, limit)
    :age(comparison, limit) => compares(time - leaf.plucked, comparison, limit)
  }
}

pub fn Condition.holds(self, leaf: Leaf, now: Time) -> Bool {
  claim result == @is_met_by(leaf, now)

  match self {
    :grade(grades) => grades.has(leaf.grade)
    :weight(comparison, limit) => comparison.holds(leaf.grams, limit)
    :age(comparison, limit) => comparison.holds(leaf.age(now), limit)
  }
}

pub fn Condition.text(self) -> Text {
  match self {
    :grade(grades) => "grade is {grades.join(" or ")}"
    :weight(comparison, limit) => "weight {comparison.symbol} {units.weight_text(limit)}"
    :age(comparison, limit) => "age {comparison.symbol} {units.duration_text(limit)}"
  }
}

// The ages that pass all of a take's conditions on age, including both ends.
pub data AgeRange { youngest: Int? = none, oldest: Int? = none }

pub spec fn AgeRange.has(self, age: Int) -> Bool {
  (@youngest else age) <= age <= (@oldest else age)
}

pub spec fn AgeRange.sums_up(self, conditions: [Condition]) -> Bool {
  every leaf: Leaf {
    every time: Time {
      @has(time - leaf.plucked) == every condition in conditions {
        if condition is :age(_, _) { condition.is_met_by(leaf, time) }
      }
    }
  }
}

pub fn age_range(conditions: [Condition]) -> AgeRange {
  claim result.sums_up(conditions)

  AgeRange {
    youngest: conditions
      .filter_map(condition => match condition {
        :age(:at_least, limit) => Int(limit)
        :age(:above, limit) => limit + 1
        else => none
      })
      .max(),
    oldest: conditions
      .filter_map(condition => match condition {
        :age(:at_most, limit) => Int(limit)
        :age(:below, limit) => limit - 1
        else => none
      })
      .min(),
  }
}

// Returns the first minute from `from` on at which leaf is old enough.
pub fn AgeRange.ripe_time(self, plucked: Time, from: Time) -> Time {
  youngest = @youngest else return from
  max(from, plucked + youngest)
}

// Returns when leaf becomes too old, which is the minute after it reaches the oldest age.
pub fn AgeRange.stale_time(self, plucked: Time) -> Time? { plucked + (try @oldest) + 1 }
