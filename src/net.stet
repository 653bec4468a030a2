// A factory as the manager describes it: places that hold tokens, and steps that move them.
import ./condition { Condition }
import ./token { Content }
import ./units { Graduation, Grams, Minutes, Percent, Time }

pub type PlaceId = index of Net.places
pub type StepId = index of Net.steps

// Waste is weight that has left the process, such as water. It has no grade, and no step takes it.
pub table Kind | plural: Str {
  batch        | "batches"
  machine      | "machines"
  waste        | "waste"
}

// `machine_count` is how many idle machines the place starts with.
pub data Place { name: Text, kind: Kind, machine_count: u16 = 0 }

// What a load may weigh. Once a batch has waited for `patience`, less than `least` will do.
pub data LoadLimits { least: Grams, most: Grams, patience: Minutes? = none } where 0 < least <= most

// One token that a step needs, or one load of leaf. Only a take of leaf has conditions.
pub data Take {
  name: Text,
  place: PlaceId,
  conditions: List<Condition> = [],
  load: LoadLimits? = none,
}

// Two takes ask for the same thing if they're equal without their names.
pub fn Take.without_name(self) -> Take { Take { ..self, name: "" } }

// Whether batches that are worth this much make the take's load ready, if it has one.
pub spec fn Take.is_load_ready_with(self, worth: Int) -> Bool {
  if @load is some(limits) { worth >= limits.least } else { true }
}

// Whether no load shares its place with another take.
pub spec fn are_loads_apart(takes: [Take]) -> Bool {
  every at, wanted in takes {
    every earlier in 0..at {
      if takes[earlier].place == wanted.place {
        takes[earlier].load is none and wanted.load is none
      }
    }
  }
}

// A percentage is of the batch as it was taken. The rest is what earlier puts have left of it.
pub type Share = percent(Percent) | up_to(Grams) | rest

// A `source` is a position among the step's takes.
pub data Portion { source: Size, share: Share }

// A batch with no grade of its own keeps the grade of its one source.
pub type Output =
  | machine(source: Size)
  | batch(portions: List<Portion>, grade: Text?)
  | waste(portions: List<Portion>)

// One token that a step produces.
pub data Put { output: Output, place: PlaceId }

pub spec fn Put.portions(self) -> [Portion] {
  match @output {
    :machine(_) => []
    :batch(portions, _) | :waste(portions) => portions
  }
}

pub fn Put.has_rest_of(self, source: Int) -> Bool {
  @output is :batch(portions, _) | :waste(portions)
    and portions.any(portion => portion.source == source and portion.share is :rest)
}

pub spec fn puts_no_machine_twice(puts: [Put]) -> Bool {
  every at, put in puts {
    if put.output is :machine(_) {
      every earlier in 0..at { puts[earlier].output != put.output }
    }
  }
}

// A higher priority goes first.
pub data Step {
  name: Text,
  delay: Minutes,
  priority: Int = 0,
  takes: List<Take> = [],
  puts: List<Put> = [],
}

pub type Measure = count | weight

// With no `places` it covers them all, and with no `grades` it covers any token.
pub data Total {
  name: Text,
  is_conserved: Bool,
  measure: Measure,
  places: List<PlaceId>?,
  grades: List<Text>? = none,
}

// With a `graduation`, every step's percentages are rounded to multiples of it.
pub data Net {
  grades: List<Text> = [],
  places: List<Place> = [],
  intake_place: PlaceId? = none,
  steps: List<Step> = [],
  totals: List<Total> = [],
  graduation: Graduation? = none,
}

pub spec fn Net.never_copies_a_machine(self) -> Bool {
  every step in @steps { puts_no_machine_twice(step.puts) }
}

pub spec fn Net.keeps_loads_apart(self) -> Bool {
  every step in @steps { are_loads_apart(step.takes) }
}

pub fn Net.find_place(self, name: Str) -> PlaceId? {
  PlaceId.at(@places, try @places.find_where(place => place.name == name))
}

// Returns what a token in `place` adds to the total, as a count or in grams.
pub fn Total.amount_of(self, content: Content, place: PlaceId) -> Grams {
  if @places is some(places) and not places.has(place) { return 0 }
  if @grades is some(grades) and not (content is :batch(leaf) and grades.has(leaf.grade)) {
    return 0
  }

  match @measure {
    :count => 1
    :weight => content.grams()
  }
}

// Returns whether a token that's in the take's place meets all its conditions.
pub fn Take.matches(self, content: Content, now: Time) -> Bool {
  @conditions.all(condition => content is :batch(leaf) and condition.holds(leaf, now))
}
