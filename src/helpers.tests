import ./intake { Delivery }
import ./lineage { Lineage }
import ./parser
import ./run { Ending, Run }
import ./sample { Sample }
import ./units { Time }

const declarations = """
  grades green, coarse, fine
  place shed holds batches
  place done holds batches
  place water holds waste
  place rollers holds 1 machine
  intake goes into shed
  """

// Starts a run of a small factory that has these steps. Each row is "batch,arrives,kg,grade,age".
pub fn start(steps: Str, rows: [Str]) -> (Run, List<Delivery>) {
  net = parser.parse("{declarations}\n{steps}")
  deliveries = intake.parse("batch,arrives,kg,grade,age\n{rows.join("\n")}", net)
  (Run.new(net, deliveries), deliveries)
}

pub fn start_sample(sample: Sample) -> (Run, List<Delivery>) {
  net = parser.parse(sample.net_text())
  deliveries = intake.parse(sample.intake_text(), net)
  (Run.new(net, deliveries), deliveries)
}

// A run that has stopped, with all that a report on it needs.
pub data Played { run: Run, deliveries: List<Delivery>, ending: Ending }

pub fn Played.lineage(self) -> Lineage { Lineage.new(@run.floor, @deliveries) }

fn play_on(take started: (Run, List<Delivery>), until: Time?, max_firings: Int) -> Played {
  var (run, deliveries) = started
  ending = run.proceed(until, max_firings)
  Played { run, deliveries, ending }
}

// Runs the factory that `start` makes through the minute `until`, or else to its end.
pub fn play(steps: Str, rows: [Str], until: Time? = none) -> Played {
  play_on(start(steps, rows), until, max_firings: 100)
}

pub fn play_sample(sample: Sample, until: Time, max_firings: Int) -> Played {
  play_on(start_sample(sample), until, max_firings)
}

// Returns a step that holds the roller for an hour, and moves one batch from the shed to done.
pub fn rolling(name: Str, conditions: Str = "", priority: Int = 0) -> Text {
  """
    step {name} lasts 1h, priority {priority}
      take leaf from shed {conditions}
      take roller from rollers
      put leaf into done
      put roller into rollers

    """
}

// Returns a step that loads 4 to 6 kg from the shed. `ending` finishes its take.
pub fn loading(ending: Str = "") -> Text {
  """
    step load lasts 1h
      take 4 kg to 6 kg of leaf from shed {ending}
      put leaf into done as fine

    """
}
