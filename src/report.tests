import ./helpers { Played, play, play_sample, start_sample }
import ./sample { Sample, Small }
import ./units { Time }

const drying = """
  step dry lasts 1h
    take leaf from shed
    take roller from rollers
    put 25% of leaf into water
    put rest of leaf into done
    put roller into rollers
  conserve rollers = count of rollers
  conserve all = weight of everything
  total made = weight of done
  """

fn run_until(until: Time?) -> Run {
  play(drying, ["A,06:00,10,green,0m", "B,06:00,2,green,0m", "C,06:00,1,green,0m"], until).run
}

test "places and totals at the end of a run" {
  run = run_until(none)
  expect places_table(run) == """
    done     9.75 kg in 3 batches
    water    3.25 kg
    rollers  1 idle machine

    """
  expect totals_table(run) == """
    rollers        1  conserved
    all        13 kg  conserved
    made     9.75 kg

    """
}

test "while a step runs, what it will put is in the totals but not in the places" {
  run = run_until(7 * 60 + 30)
  expect places_table(run) == """
    shed   1 kg in 1 batch
    done   7.5 kg in 1 batch
    water  2.5 kg

    """
  expect totals_table(run) == """
    rollers      1  conserved, includes 1 still due
    all      13 kg  conserved, includes 2 kg still due
    made      9 kg  includes 1.5 kg still due

    """
}

test "at any minute, each step either can fire or is told what it lacks" (
  sample: Sample,
  minute: Small,
) {
  var (run, deliveries) = start_sample(sample)
  ending = run.pause_at(minute, 20)

  for report in [of_pause(run, deliveries, ending), of_run(run, deliveries, ending)] {
    for step in run.net.steps {
      expect report.text.lines().count(line => line.starts_with("  {step.name} ")) == 1
    }
  }
}

test "only a finished report says that waiting is in vain, and it does of all that's due" (
  sample: Sample,
) {
  Played { run, deliveries, ending } =
    play_sample(Sample { ..sample, conserved: [] }, until: each(3, 40), max_firings: 20)

  for report in [of_pause(run, deliveries, ending), of_run(run, deliveries, ending)] {
    for line in report.text.lines().filter(line => line.contains("due")) {
      expect line.ends_with(", but the step can't fire then")
        == report.verdict.starts_with("Finished")
    }
  }
}
