// Whole reports on generated factories, against what the model says they should be.
import server/scenarios { run_command, write_file }
import ../main { with_tool }
import ../model_report { Printout }
import ../sample { Sample }

fn printout(sample: Sample, command: Str, options: Str) -> Printout {
  write_file("sample.net", sample.net_text())
  write_file("sample.csv", sample.intake_text())
  result = run_command("{command} sample.net sample.csv {options}")
  Printout { exit_code: result.exit_code, lines: model_report.squeezed(result.stdout) }
}

// A conserved total stops most runs before they've loaded much.
fn variants(sample: Sample) -> List<Sample> {
  Set.of([sample.graduation, none]).keys().flat_map(graduation => {
    weighed = Sample { ..sample, graduation }
    [weighed.without_loads(), weighed, Sample { ..weighed, conserved: [] }]
  })
}

test "ready prints what the model does, for a generated factory" (drawn: Sample) with scenarios {
  sample = each(variants(drawn))
  with_tool(
    () => for minute in [0, 2, 5, 9] {
      expect printout(sample, "ready", "--at 00:0{minute} --max-firings 20")
        == model_report.of_ready(sample, minute, 20)
    }
  )
}

test "run prints what the model does, for a generated factory" (drawn: Sample) with scenarios {
  sample = each(variants(drawn))
  with_tool(
    () => for minute in [0, 4, 7, 25] {
      expect printout(sample, "run", "--until 00:{minute.zero_pad(2)} --max-firings 20")
        == model_report.of_run(sample, minute, 20)
    }
  )
}
