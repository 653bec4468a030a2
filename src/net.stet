// A factory as the manager describes it: places that hold tokens, and steps that move them.
import ./condition { Condition }
import ./units { Minutes }

pub type PlaceId = index of Net.places
pub type StepId = index of Net.steps

// Waste is weight that has left the process, such as water. It has no grade, and no step takes it.
pub table Kind | plural: Str {
  batch        | "batches"
  machine      | "machines"
  waste        | "waste"
}

// `machine_count` is how many idle machines the place starts with.
pub data Place { name: Text, kind: Kind, machine_count: u16 = 0 }

// One token that a step needs. Only a take of a batch has conditions.
pub data Take { name: Text, place: PlaceId, conditions: List<Condition> = [] }

// A higher priority goes first.
pub data Step { name: Text, delay: Minutes, priority: Int = 0, takes: List<Take> = [] }

pub data Net {
  grades: List<Text> = [],
  places: List<Place> = [],
  intake_place: PlaceId? = none,
  steps: List<Step> = [],
}

pub fn Net.find_place(self, name: Str) -> PlaceId? {
  PlaceId.at(@places, try @places.find_where(place => place.name == name))
}
