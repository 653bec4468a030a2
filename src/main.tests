// These tests run the real main on a simulated machine. They show what each command does, and
// commands/ has a file of such tests for each subject.
import server/scenarios { CommandResult, run_command, write_file }
import ./commands/nets { days_intake, factory, rolling_example, rolling_intake, washing_room }

pub fn with_tool(scene: fn()) {
  scenarios.run(main, autostart: false, files: [("net", factory), ("intake", days_intake)], scene)
}

// Writes f.net and day.csv. Each row is "batch,arrives,kg,grade,age,place".
pub fn write_day(net: Str, rows: List<Text>) {
  write_file("f.net", net)
  write_file("day.csv", "batch,arrives,kg,grade,age,place\n{rows.join("\n")}\n")
}

test "check accepts a good net, and says where a bad one goes wrong" with scenarios {
  with_tool(() => {
    write_file("good.net", "place shed holds batches\n")
    expect run_command("check good.net")
      == CommandResult { stdout: "The net is well formed, with 1 place and 0 steps.\n" }

    write_file("bad.net", "\nplace shed\n")
    expect run_command("check bad.net") == CommandResult {
      exit_code: 2,
      stderr: "teanet: bad.net:2: expected `holds`, but the line ends\n",
    }

    expect run_command("check x")
      == CommandResult { exit_code: 2, stderr: "teanet: x: no such file or folder\n" }
  })
}

test "check counts a net's places and steps" with scenarios {
  with_tool(() => {
    write_file("f.net", washing_room())
    expect run_command("check f.net")
      == CommandResult { stdout: "The net is well formed, with 4 places and 3 steps.\n" }
  })
}

test "a run prints histories, places, totals and stalled steps" with scenarios {
  with_tool(() => {
    write_file("rolling.net", rolling_example)
    write_file("rolling.csv", rolling_intake)
    expect run_command("run rolling.net rolling.csv") == CommandResult {
      stdout: """
        Batch histories
          BATCH  START  END    STEP      WAITED  WITH       RESULT
          Uva           06:00  (intake)                     200 kg withered in waiting, 16h old
                 06:00  06:30  roll              rollers#1  Uva.1: 140 kg fine in rolled; Uva.2: 60 kg coarse in waiting
          Uva.1         06:30  (made)            Uva        140 kg fine in rolled, 16h30m old
          Uva.2         06:30  (made)            Uva        60 kg coarse in waiting, 16h30m old
                 06:30  07:00  roll              rollers#1  Uva.3: 42 kg fine in rolled; Uva.4: 18 kg coarse in waiting
          Uva.3         07:00  (made)            Uva.2      42 kg fine in rolled, 17h old
          Uva.4         07:00  (made)            Uva.2      18 kg coarse in waiting, 17h old

        Places
          waiting  18 kg in 1 batch
          rolled   182 kg in 2 batches
          rollers  1 idle machine

        Totals
          rollers         1  conserved
          fine_leaf  182 kg

        Stalled steps
          roll  lacks leaf from waiting where weight >= 50 kg: Uva.4 weighs 18 kg

        Finished at 07:00, after 2 firings.

        """,
    }
  })
}

test "a run says how it ended, in its last line and its exit code" with scenarios {
  with_tool(() => {
    write_file("leaky", factory.replace("as fine\n  put roller into rollers\n", "as fine\n"))
    for (arguments, exit_code, verdict) in [
      ("net intake", 0, "Finished at 07:00+1, after 15 firings."),
      ("net intake --until 23:59", 0, "Cut off at 23:59, after 4 firings, with more to come."),
      (
        "leaky intake",
        1,
        "Stopped at 00:10+1: reroll (taking Uva.2, rollers#1) would change the conserved total rollers from 1 to 0.",
      ),
      (
        "net intake --max-firings 2",
        4,
        "Stopped at 13:00, at the limit of 2 firings. Look for a loop that never ends, or raise --max-firings.",
      ),
    ] {
      result = run_command("run {arguments}")
      expect result.exit_code == exit_code and result.stdout.lines().last() == verdict
      expect result.stderr == if exit_code == 0 { "" } else { "teanet: {verdict}\n" }
    }
  })
}

test "the last line counts a step under way, but not one that can never fire" with scenarios {
  dispatch = "step dispatch lasts 2h\ntake tea from packed"
  bulk = "step bulk lasts 1h\ntake a, b from packed where age >= 72h"
  with_tool(() => {
    write_file("uva", "batch,arrives,kg,grade,age\nUva,06:00,100,BOP,20h\n")
    for (step, options, verdict) in [
      (dispatch, "", "Finished at 08:00, after 1 firing."),
      (dispatch, "--until 07:00", "Cut off at 07:00, after 1 firing, with more to come."),
      (bulk, "", "Finished at 06:00, after 0 firings."),
      (bulk, "--until 12:00", "Finished at 06:00, after 0 firings."),
    ] {
      write_file("store", "grades BOP\nplace packed holds batches\nintake goes into packed\n{step}")
      result = run_command("run store uva {options}")
      expect result.exit_code == 0 and result.stdout.lines().last() == verdict
    }
  })
}

test "nothing runs if the intake or an option is wrong" with scenarios {
  with_tool(() => {
    write_file("bad", days_intake.replace("480.5", "lots"))
    expect run_command("run net bad") == CommandResult {
      exit_code: 2,
      stderr: "teanet: bad:3: `kg` should be a number such as 412.5, but is `lots`\n",
    }

    result = run_command("run net intake --until noon")
    expect result.exit_code == 2 and result.stderr.contains("must be a time such as 18:00")
  })
}

test "ready lists the steps that compete for the roller, and what the others lack" with scenarios {
  with_tool(() => {
    expect run_command("ready net intake --at 00:10+1") == CommandResult {
      stdout: """
        Steps that can fire, winner first
          reroll  priority 1  leaf 16h40m old  takes Uva.2, rollers#1
          roll    priority 0  leaf 17h25m old  takes Dimbula, rollers#1

        Stalled steps
          wither   lacks leaf from weighed where age <= 10h: Ruhuna is 11h40m old
          oxidize  lacks second from rolled where grade is fine: the step already needs Uva.1

        Idle steps
          dry  lacks leaf from oxidized: none is there

        At 00:10+1, 2 steps can fire.

        """,
    }
  })
}

test "steps that tie go in the net's order, but one that takes no leaf goes last" with scenarios {
  with_tool(() => {
    write_day(washing_room(), [
      "Uva,00:00,100,fine,16h,waiting", "Kandy,00:00,80,withered,15h,waiting",
    ])
    expect run_command("ready f.net day.csv") == CommandResult {
      stdout: """
        Steps that can fire, winner first
          mix   priority 0  leaf 16h old  takes Kandy, Uva
          roll  priority 0  leaf 16h old  takes Uva, rollers#1
          wash  priority 0  no leaf       takes dirty#1

        At 00:00, 3 steps can fire.

        """,
    }
  })
}

test "ready looks at the first delivery, or any minute, unless the run stops sooner"
    with scenarios {
  with_tool(() => {
    write_file("midnight", days_intake.replace("09:30", "00:00"))
    write_file(
      "leaky",
      factory.replace("  put 45% of leaf into water\n  put rest of", "  put 55% of"),
    )
    for (arguments, exit_code, verdict) in [
      ("net intake", 0, "At 09:30, 1 step can fire."),
      ("net midnight", 0, "At 00:00, 1 step can fire."),
      ("net intake --at 09:31", 0, "At 09:31, 0 steps can fire."),
      ("net intake --at 12:00+9", 0, "At 12:00+9, 0 steps can fire."),
      (
        "leaky intake --at 12:00",
        1,
        "Stopped at 09:30: wither (taking Uva, troughs#1) would change the conserved total leaf_and_water from 1900.5 kg to 1630.5 kg.",
      ),
    ] {
      result = run_command("ready {arguments}")
      expect result.exit_code == exit_code and result.stdout.lines().last() == verdict
    }
  })
}

test "a day with no batches is over at midnight" with scenarios {
  with_tool(() => {
    write_file("empty", "batch,arrives,kg,grade,age\n")
    for (command, verdict) in [
      ("run", "Finished at 00:00, after 0 firings."),
      ("ready", "At 00:00, 0 steps can fire."),
    ] {
      result = run_command("{command} net empty")
      expect result.exit_code == 0 and result.stdout.lines().last() == verdict
    }
  })
}

test "a step that takes no leaf fires on a day with no batches" with scenarios {
  with_tool(() => {
    write_day(washing_room(), [])
    expect run_command("run f.net day.csv") == CommandResult {
      stdout: """
        Batch histories
          The intake has no batches.

        Places
          rollers  2 idle machines

        Totals
          machines  2  conserved

        Idle steps
          wash  lacks roller from dirty: none is there
          mix   lacks any from waiting: none is there
                lacks best from waiting where grade is fine: none is there
          roll  lacks leaf from waiting: none is there

        Finished at 00:10, after 1 firing.

        """,
    }
  })
}
