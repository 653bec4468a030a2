import ./intake { Delivery }
import ./parser
import ./run { Run }
import ./sample { Sample }

const declarations = """
  grades green, coarse, fine
  place shed holds batches
  place done holds batches
  place water holds waste
  place rollers holds 1 machine
  intake goes into shed
  """

// Starts a run of a small factory that has these steps. Each row is "batch,arrives,kg,grade,age".
pub fn start(steps: Str, rows: [Str]) -> (Run, List<Delivery>) {
  net = parser.parse("{declarations}\n{steps}")
  deliveries = intake.parse("batch,arrives,kg,grade,age\n{rows.join("\n")}", net)
  (Run.new(net, deliveries), deliveries)
}

pub fn start_sample(sample: Sample) -> (Run, List<Delivery>) {
  net = parser.parse(sample.net_text())
  deliveries = intake.parse(sample.intake_text(), net)
  (Run.new(net, deliveries), deliveries)
}

// Returns a step that holds the roller for an hour, and moves one batch from the shed to done.
pub fn rolling(name: Str, conditions: Str = "", priority: Int = 0) -> Text {
  """
    step {name} lasts 1h, priority {priority}
      take leaf from shed {conditions}
      take roller from rollers
      put leaf into done
      put roller into rollers

    """
}

// Returns a step that loads 4 to 6 kg from the shed. `ending` finishes its take.
pub fn loading(ending: Str = "") -> Text {
  """
    step load lasts 1h
      take 4 kg to 6 kg of leaf from shed {ending}
      put leaf into done as fine

    """
}
