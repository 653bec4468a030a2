// These tests run the real main on a simulated machine. They show what each command does, and
// commands/ has a file of such tests for each subject.
import server/scenarios { CommandResult, run_command, write_file }
import ./commands/nets { days_intake, factory, loading_example, rolling_example, rolling_intake }
import ./model_report { Printout }
import ./sample { Sample }

pub fn with_tool(scene: fn()) {
  scenarios.run(main, autostart: false, files: [("net", factory), ("intake", days_intake)], scene)
}

// Writes f.net and day.csv. Each row is "batch,arrives,kg,grade,age,place".
pub fn write_day(net: Str, rows: List<Text>) {
  write_file("f.net", net)
  write_file("day.csv", "batch,arrives,kg,grade,age,place\n{rows.join("\n")}\n")
}

test "check accepts a good net, and says where a bad one goes wrong" with scenarios {
  with_tool(() => {
    write_file("good.net", "place shed holds batches\n")
    expect run_command("check good.net")
      == CommandResult { stdout: "The net is well formed, with 1 place and 0 steps.\n" }

    write_file("bad.net", "\nplace shed\n")
    expect run_command("check bad.net") == CommandResult {
      exit_code: 2,
      stderr: "teanet: bad.net:2: expected `holds`, but the line ends\n",
    }

    expect run_command("check x")
      == CommandResult { exit_code: 2, stderr: "teanet: x: no such file or folder\n" }
  })
}

test "a run prints histories, places, totals and stalled steps" with scenarios {
  with_tool(() => {
    write_file("rolling.net", rolling_example)
    write_file("rolling.csv", rolling_intake)
    expect run_command("run rolling.net rolling.csv") == CommandResult {
      stdout: """
        Batch histories
          BATCH  START  END    STEP      WAITED  WITH       RESULT
          Uva           06:00  (intake)                     200 kg withered in waiting, 16h old
                 06:00  06:30  roll              rollers#1  Uva.1: 140 kg fine in rolled; Uva.2: 60 kg coarse in waiting
          Uva.1         06:30  (made)            Uva        140 kg fine in rolled, 16h30m old
          Uva.2         06:30  (made)            Uva        60 kg coarse in waiting, 16h30m old
                 06:30  07:00  roll              rollers#1  Uva.3: 42 kg fine in rolled; Uva.4: 18 kg coarse in waiting
          Uva.3         07:00  (made)            Uva.2      42 kg fine in rolled, 17h old
          Uva.4         07:00  (made)            Uva.2      18 kg coarse in waiting, 17h old

        Places
          waiting  18 kg in 1 batch
          rolled   182 kg in 2 batches
          rollers  1 idle machine

        Totals
          rollers         1  conserved
          fine_leaf  182 kg

        Stalled steps
          roll  lacks leaf from waiting where weight >= 50 kg: Uva.4 weighs 18 kg

        Finished at 07:00, after 2 firings.

        """,
    }
  })
}

test "a run says how it ended, in its last line and its exit code" with scenarios {
  with_tool(() => {
    write_file("leaky", factory.replace("as fine\n  put roller into rollers\n", "as fine\n"))
    for (arguments, exit_code, verdict) in [
      ("net intake", 0, "Finished at 07:00+1, after 15 firings."),
      ("net intake --until 23:59", 0, "Cut off at 23:59, after 4 firings, with more to come."),
      (
        "leaky intake",
        1,
        "Stopped at 00:10+1: reroll (taking Uva.2, rollers#1) would change the conserved total rollers from 1 to 0.",
      ),
      (
        "net intake --max-firings 2",
        4,
        "Stopped at 13:00, at the limit of 2 firings. Look for a loop that never ends, or raise --max-firings.",
      ),
    ] {
      result = run_command("run {arguments}")
      expect result.exit_code == exit_code and result.stdout.lines().last() == verdict
      expect result.stderr == if exit_code == 0 { "" } else { "teanet: {verdict}\n" }
    }
  })
}

test "the last line counts a step under way, but not one that can never fire" with scenarios {
  dispatch = "step dispatch lasts 2h\ntake tea from packed"
  bulk = "step bulk lasts 1h\ntake a, b from packed where age >= 72h"
  with_tool(() => {
    write_file("uva", "batch,arrives,kg,grade,age\nUva,06:00,100,BOP,20h\n")
    for (step, options, verdict) in [
      (dispatch, "", "Finished at 08:00, after 1 firing."),
      (dispatch, "--until 07:00", "Cut off at 07:00, after 1 firing, with more to come."),
      (bulk, "", "Finished at 06:00, after 0 firings."),
      (bulk, "--until 12:00", "Finished at 06:00, after 0 firings."),
    ] {
      write_file("store", "grades BOP\nplace packed holds batches\nintake goes into packed\n{step}")
      result = run_command("run store uva {options}")
      expect result.exit_code == 0 and result.stdout.lines().last() == verdict
    }
  })
}

test "nothing runs if the intake or an option is wrong" with scenarios {
  with_tool(() => {
    write_file("bad", days_intake.replace("480.5", "lots"))
    expect run_command("run net bad") == CommandResult {
      exit_code: 2,
      stderr: "teanet: bad:3: `kg` should be a number such as 412.5, but is `lots`\n",
    }

    result = run_command("run net intake --until noon")
    expect result.exit_code == 2 and result.stderr.contains("must be a time such as 18:00")
  })
}

test "ready lists the steps that compete for the roller, and what the others lack" with scenarios {
  with_tool(() => {
    expect run_command("ready net intake --at 00:10+1") == CommandResult {
      stdout: """
        Steps that can fire, winner first
          reroll  priority 1  leaf 16h40m old  takes Uva.2, rollers#1
          roll    priority 0  leaf 17h25m old  takes Dimbula, rollers#1

        Stalled steps
          wither   lacks leaf from weighed where age <= 10h: Ruhuna is 11h40m old
          oxidize  lacks second from rolled where grade is fine: the step already needs Uva.1

        Idle steps
          dry  lacks leaf from oxidized: none is there

        At 00:10+1, 2 steps can fire.

        """,
    }
  })
}

test "ready looks at the first delivery, or any minute, unless the run stops sooner"
    with scenarios {
  with_tool(() => {
    write_file("midnight", days_intake.replace("09:30", "00:00"))
    write_file(
      "leaky",
      factory.replace("  put 45% of leaf into water\n  put rest of", "  put 55% of"),
    )
    for (arguments, exit_code, verdict) in [
      ("net intake", 0, "At 09:30, 1 step can fire."),
      ("net midnight", 0, "At 00:00, 1 step can fire."),
      ("net intake --at 09:31", 0, "At 09:31, 0 steps can fire."),
      ("net intake --at 12:00+9", 0, "At 12:00+9, 0 steps can fire."),
      (
        "leaky intake --at 12:00",
        1,
        "Stopped at 09:30: wither (taking Uva, troughs#1) would change the conserved total leaf_and_water from 1900.5 kg to 1630.5 kg.",
      ),
    ] {
      result = run_command("ready {arguments}")
      expect result.exit_code == exit_code and result.stdout.lines().last() == verdict
    }
  })
}

test "a day with no batches is over at midnight" with scenarios {
  with_tool(() => {
    write_file("empty", "batch,arrives,kg,grade,age\n")
    for (command, verdict) in [
      ("run", "Finished at 00:00, after 0 firings."),
      ("ready", "At 00:00, 0 steps can fire."),
    ] {
      result = run_command("{command} net empty")
      expect result.exit_code == 0 and result.stdout.lines().last() == verdict
    }
  })
}

fn printout(sample: Sample, command: Str, options: Str) -> Printout {
  write_file("sample.net", sample.net_text())
  write_file("sample.csv", sample.intake_text())
  result = run_command("{command} sample.net sample.csv {options}")
  Printout { exit_code: result.exit_code, lines: model_report.squeezed(result.stdout) }
}

// A conserved total stops most runs before they've loaded much.
fn variants(sample: Sample) -> List<Sample> {
  Set.of([sample.graduation, none]).keys().flat_map(graduation => {
    weighed = Sample { ..sample, graduation }
    [weighed.without_loads(), weighed, Sample { ..weighed, conserved: [] }]
  })
}

test "ready prints what the model does, for a generated factory" (drawn: Sample) with scenarios {
  sample = each(variants(drawn))
  with_tool(
    () => for minute in [0, 2, 5, 9] {
      expect printout(sample, "ready", "--at 00:0{minute} --max-firings 20")
        == model_report.of_ready(sample, minute, 20)
    }
  )
}

test "run prints what the model does, for a generated factory" (drawn: Sample) with scenarios {
  sample = each(variants(drawn))
  with_tool(
    () => for minute in [0, 4, 7, 25] {
      expect printout(sample, "run", "--until 00:{minute.zero_pad(2)} --max-firings 20")
        == model_report.of_run(sample, minute, 20)
    }
  )
}

test "a time zone isn't read as a number of days, in an intake or an option" with scenarios {
  with_tool(() => {
    write_file("f.net", rolling_example)
    write_file("day.csv", "batch,arrives,kg,grade,age\nUva,06:00+0530,200,withered,16h\n")
    expect run_command("run f.net day.csv") == CommandResult {
      exit_code: 2,
      stderr: "teanet: day.csv:2: `arrives` should be a time such as 06:30, but is `06:00+0530`\n",
    }

    for (command, option) in [("ready", "--at"), ("run", "--until")] {
      result = run_command("{command} net intake {option} 06:00+0530")
      expect result.exit_code == 2 and result.stdout.is_empty()
      expect result.stderr.contains(option) and result.stderr.contains("must be a time such as")
    }
  })
}

const night_shift = """
  grades withered, fine
  place waiting holds batches
  place rolled holds batches
  place rollers holds 1 machine
  intake goes into waiting
  step roll lasts 30m
    take leaf from waiting
    take roller from rollers
    put rest of leaf into rolled as fine
    put roller into rollers
  """

// Each arrival is "batch,arrives".
fn run_night_shift(arrivals: List<Text>) -> CommandResult {
  rows = arrivals.map(arrival => "{arrival},200,withered,16h\n")
  write_file("f.net", night_shift)
  write_file("day.csv", "batch,arrives,kg,grade,age\n{rows.join("")}")
  run_command("run f.net day.csv")
}

test "a time with no day is refused if it's over 18 hours before the row above" with scenarios {
  with_tool(() => {
    expect run_night_shift(["Uva,23:50", "Kandy,00:10"]) == CommandResult {
      exit_code: 2,
      stderr: "teanet: day.csv:3: `00:10` is more than 18h before the row above, so give its day,"
        + " as in `00:10+1` or `00:10+0`\n",
    }

    late = run_night_shift(["Uva,23:00", "Kandy,05:00", "Dimbula,00:10+1", "Ruhuna,06:09"])
    expect late.exit_code == 2 and late.stdout.is_empty() and late.stderr.contains("day.csv:5: ")
  })
}

test "a row may go back exactly 18 hours, or further if its day is written" with scenarios {
  with_tool(() => {
    result = run_night_shift([
      "Uva,23:00", "Kandy,05:00", "Dimbula,23:50", "Ruhuna,00:10+1", "Galle,00:10+0",
    ])
    lines = model_report.squeezed(result.stdout)
    expect result.exit_code == 0 and lines.last() == "Finished at 00:50+1, after 5 firings."
    for arrival in ["Kandy 05:00", "Ruhuna 00:10+1", "Galle 00:10"] {
      expect lines.has("{arrival} (intake) 200 kg withered in waiting, 16h old")
    }
  })
}

const mixing_room = """
  grades green, fine
  place shed holds batches
  place mixed holds batches
  intake goes into shed
  step mix lasts 30m
    take fresh from shed where age <= 1h
    take ripe from shed where age >= 2h
    put rest of fresh + rest of ripe into mixed as fine
  """

const mixing_intake =
  "batch,arrives,kg,grade,age\nUva,06:00,120,green,30m\nKandy,06:00,200,green,30m\n"

test "a finished run says that a step can't fire when its token is due" with scenarios {
  with_tool(() => {
    write_file("f.net", mixing_room)
    write_file("day.csv", mixing_intake)
    expect run_command("run f.net day.csv {each("", "--until 06:00")}") == CommandResult {
      stdout: """
        Batch histories
          BATCH  START  END    STEP      WAITED  WITH  RESULT
          Uva           06:00  (intake)                120 kg green in shed, 30m old
          Kandy         06:00  (intake)                200 kg green in shed, 30m old

        Places
          shed  320 kg in 2 batches

        Stalled steps
          mix  lacks ripe from shed where age >= 2h: Uva is 30m old, and no other batch there matches either; one is due at 07:30, but the step can't fire then

        Finished at 06:00, after 0 firings.

        """,
    }

    expect run_command("ready f.net day.csv --at 07:00").stdout.contains("one is due at 07:30\n")
  })
}

test "a finished run says that a step can't fire when its load is due" with scenarios {
  with_tool(() => {
    write_file("f.net", loading_example.replace("holds 2 machines", "holds machines"))
    write_file("day.csv", "batch,arrives,kg,grade,age,place\nUva,06:00,120,withered,15h,waiting\n")
    expect run_command("run f.net day.csv").stdout
      .contains("only 120 kg matches; one is due at 06:45, but the step can't fire then\n")
  })
}

// Only mix asks for a grade, and wash takes no leaf.
const washing_room = """
  grades withered, fine, mixed
  place waiting holds batches
  place rolled holds batches
  place rollers holds 1 machines
  place dirty holds 1 machines
  step wash lasts 10m, priority 0
    take roller from dirty
    put roller into rollers
  step mix lasts 20m, priority 0
    take any from waiting
    take best from waiting where grade is fine
    put rest of any + rest of best into rolled as mixed
  step roll lasts 30m, priority 0
    take leaf from waiting
    take roller from rollers
    put rest of leaf into rolled as fine
    put roller into dirty
  conserve machines = count of rollers, dirty
  """

test "check counts a net's places and steps" with scenarios {
  with_tool(() => {
    write_file("f.net", washing_room)
    expect run_command("check f.net")
      == CommandResult { stdout: "The net is well formed, with 4 places and 3 steps.\n" }
  })
}

test "steps that tie go in the net's order, but one that takes no leaf goes last" with scenarios {
  with_tool(() => {
    write_day(washing_room, [
      "Uva,00:00,100,fine,16h,waiting", "Kandy,00:00,80,withered,15h,waiting",
    ])
    expect run_command("ready f.net day.csv") == CommandResult {
      stdout: """
        Steps that can fire, winner first
          mix   priority 0  leaf 16h old  takes Kandy, Uva
          roll  priority 0  leaf 16h old  takes Uva, rollers#1
          wash  priority 0  no leaf       takes dirty#1

        At 00:00, 3 steps can fire.

        """,
    }
  })
}

test "a step that takes no leaf fires on a day with no batches" with scenarios {
  with_tool(() => {
    write_day(washing_room, [])
    expect run_command("run f.net day.csv") == CommandResult {
      stdout: """
        Batch histories
          The intake has no batches.

        Places
          rollers  2 idle machines

        Totals
          machines  2  conserved

        Idle steps
          wash  lacks roller from dirty: none is there
          mix   lacks any from waiting: none is there
                lacks best from waiting where grade is fine: none is there
          roll  lacks leaf from waiting: none is there

        Finished at 00:10, after 1 firing.

        """,
    }
  })
}

// Leaf only suits fire for an hour, and never gets too old for bulk.
const firing_room = """
  grades dhool, made
  place beds holds batches
  place racks holds batches
  place fired holds batches
  step fire lasts 20m, priority 0
    take a from beds where age > 2h and age <= 3h
    take b from beds where age > 2h and age <= 3h
    take c from beds where age > 2h and age <= 3h
    put rest of a + rest of b + rest of c into fired as made
  step bulk lasts 20m, priority 0
    take 100 kg to 120 kg of leaf from racks where age > 2h
    put rest of leaf into fired as made
  """

test "each take is due as its own leaf ripens, though the step fires later" with scenarios {
  with_tool(() => {
    write_day(firing_room, [
      "Uva,06:00,40,dhool,2h30m,beds",
      "Kandy,06:00,50,dhool,1h40m,beds",
      "Galle,06:00,60,dhool,1h30m,beds",
      "Dimbula,06:40,70,dhool,1h50m,beds",
      "Ruhuna,06:00,70,dhool,1h50m,racks",
      "Matale,06:00,60,dhool,1h20m,racks",
    ])
    expect run_command("ready f.net day.csv") == CommandResult {
      stdout: """
        Stalled steps
          fire  lacks b from beds where age > 2h and age <= 3h: the step already needs Uva; one is due at 06:21
                lacks c from beds where age > 2h and age <= 3h: the step already needs Uva; one is due at 06:31
          bulk  lacks 100 kg to 120 kg of leaf from racks where age > 2h: Ruhuna is 1h50m old, and no other batch there matches either; one is due at 06:41

        At 06:00, 0 steps can fire.

        """,
    }

    expect run_command("run f.net day.csv") == CommandResult {
      stdout: """
        Batch histories
          BATCH    START  END    STEP      WAITED  WITH                   RESULT
          Uva             06:00  (intake)                                 40 kg dhool in beds, 2h30m old
          Kandy           06:00  (intake)                                 50 kg dhool in beds, 1h40m old
                   06:51  07:11  fire      51m     Galle, Dimbula         blend.1: 180 kg made in fired
          Galle           06:00  (intake)                                 60 kg dhool in beds, 1h30m old
                   06:51  07:11  fire      51m     Kandy, Dimbula         blend.1: 180 kg made in fired
          Dimbula         06:40  (intake)                                 70 kg dhool in beds, 1h50m old
                   06:51  07:11  fire      11m     Kandy, Galle           blend.1: 180 kg made in fired
          Ruhuna          06:00  (intake)                                 70 kg dhool in racks, 1h50m old
                          06:41  (loaded)  41m                            70 kg into load.1
          Matale          06:00  (intake)                                 60 kg dhool in racks, 1h20m old
                          06:41  (loaded)  41m                            50 kg into load.1; 10 kg stays
          load.1          06:41  (made)            Ruhuna, Matale         120 kg from racks, 2h31m old
                   06:41  07:01  bulk                                     120 kg made in fired
          blend.1         07:11  (made)            Kandy, Galle, Dimbula  180 kg made in fired, 2h51m old

        Places
          beds   40 kg in 1 batch
          racks  10 kg in 1 batch
          fired  300 kg in 2 batches

        Stalled steps
          fire  lacks a from beds where age > 2h and age <= 3h: Uva is 3h41m old
                lacks b from beds where age > 2h and age <= 3h: Uva is 3h41m old
                lacks c from beds where age > 2h and age <= 3h: Uva is 3h41m old
          bulk  lacks 100 kg to 120 kg of leaf from racks where age > 2h: only 10 kg matches

        Finished at 07:11, after 2 firings.

        """,
    }
  })
}

test "a time with no day is offered the day after the last row that isn't blank" with scenarios {
  with_tool(() => {
    write_day(washing_room, [
      "Uva,23:50+2,100,withered,16h,waiting", ",,,,,", "Kandy,00:10,80,withered,15h,waiting",
    ])
    expect run_command("run f.net day.csv") == CommandResult {
      exit_code: 2,
      stderr: "teanet: day.csv:4: `00:10` is more than 18h before the row above, so give its day,"
        + " as in `00:10+3` or `00:10+0`\n",
    }
  })
}
