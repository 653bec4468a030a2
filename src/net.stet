// A factory as the manager describes it: places that hold tokens, and steps that move them.

pub type PlaceId = index of Net.places

// Waste is weight that has left the process, such as water. It has no grade, and no step takes it.
pub table Kind | plural: Str {
  batch        | "batches"
  machine      | "machines"
  waste        | "waste"
}

// `machine_count` is how many idle machines the place starts with.
pub data Place { name: Text, kind: Kind, machine_count: u16 = 0 }

pub data Net { grades: List<Text> = [], places: List<Place> = [], intake_place: PlaceId? = none }

pub fn Net.find_place(self, name: Str) -> PlaceId? {
  PlaceId.at(@places, try @places.find_where(place => place.name == name))
}
