// A factory as the manager describes it: places that hold tokens, and steps that move them.
import ./condition { Condition }
import ./units { Grams, Minutes, Percent }

pub type PlaceId = index of Net.places
pub type StepId = index of Net.steps

// Waste is weight that has left the process, such as water. It has no grade, and no step takes it.
pub table Kind | plural: Str {
  batch        | "batches"
  machine      | "machines"
  waste        | "waste"
}

// `machine_count` is how many idle machines the place starts with.
pub data Place { name: Text, kind: Kind, machine_count: u16 = 0 }

// One token that a step needs. Only a take of a batch has conditions.
pub data Take { name: Text, place: PlaceId, conditions: List<Condition> = [] }

// A percentage is of the batch as it was taken. The rest is what earlier puts have left of it.
pub type Share = percent(Percent) | up_to(Grams) | rest

// A `source` is a position among the step's takes.
pub data Portion { source: Size, share: Share }

// A batch with no grade of its own keeps the grade of its one source.
pub type Output =
  | machine(source: Size)
  | batch(portions: List<Portion>, grade: Text?)
  | waste(portions: List<Portion>)

// One token that a step produces.
pub data Put { output: Output, place: PlaceId }

// A higher priority goes first.
pub data Step {
  name: Text,
  delay: Minutes,
  priority: Int = 0,
  takes: List<Take> = [],
  puts: List<Put> = [],
}

pub data Net {
  grades: List<Text> = [],
  places: List<Place> = [],
  intake_place: PlaceId? = none,
  steps: List<Step> = [],
}

pub fn Net.find_place(self, name: Str) -> PlaceId? {
  PlaceId.at(@places, try @places.find_where(place => place.name == name))
}
