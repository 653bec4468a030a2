// The nets that the tests of the commands share. A test passes in just what's special about its
// own.
pub const factory: Str = embed "../../examples/factory.net"
pub const days_intake: Str = embed "../../examples/intake.csv"
pub const rolling_example: Str = embed "../../examples/rolling.net"
pub const rolling_intake: Str = embed "../../examples/rolling.csv"
pub const loading_example: Str = embed "../../examples/loading.net"
pub const loading_intake: Str = embed "../../examples/loading.csv"

pub const keep_all_leaf = "conserve all_leaf = weight of everything"

// Returns a net with a rolling room's places, and then `lines`, which are its steps and totals.
pub fn rolling_room(rollers: Int, lines: List<Text>) -> Text {
  """
    grades withered, coarse, fine, mixed
    place waiting holds batches
    place rolled holds batches
    place rollers holds {rollers} machines
    intake goes into waiting
    {lines.join("\n")}
    """
}

// Returns a step for a rolling room, which takes `leaf` and rolls `share` of it.
pub fn roll(leaf: Str = "leaf", share: Str = "rest", roller_into: Str = "rollers") -> Text {
  """
    step roll lasts 30m
      take {leaf} from waiting
      take roller from rollers
      put {share} of leaf into rolled as fine
      put roller into {roller_into}
    """
}

// Returns a rolling room whose rollers are washed after use, by a step that takes no leaf.
pub fn washing_room() -> Text {
  wash_and_mix = """
    place dirty holds 1 machines
    step wash lasts 10m
      take roller from dirty
      put roller into rollers
    step mix lasts 20m
      take any from waiting
      take best from waiting where grade is fine
      put rest of any + rest of best into rolled as mixed
    """
  keep_machines = "conserve machines = count of rollers, dirty"
  rolling_room(rollers: 1, lines: [wash_and_mix, roll(roller_into: "dirty"), keep_machines])
}

// Returns a net with two troughs, which take `leaf` and lose 45% of it as water, and then `lines`.
pub fn withering_room(leaf: Str, lines: List<Text>) -> Text {
  """
    grades green, withered
    place weighed holds batches
    place withered holds batches
    place troughs holds 2 machines
    place water holds waste
    step wither lasts 14h
      take {leaf} from weighed
      take trough from troughs
      put 45% of leaf into water
      put rest of leaf into withered as withered
      put trough into troughs
    {lines.join("\n")}
    """
}

// Returns the rows of an intake for a withering room. Sack1 is 20.1 kg and 2h old, and each of the
// others is 20 kg and a minute younger than the one before.
pub fn sacks(count: Size) -> List<Text> {
  List.filled_by(count, at => {
    kg = if at == 0 { "20.1" } else { "20" }
    "Sack{at + 1},06:00,{kg},green,{120 - at}m,weighed"
  })
}
