// The mark on a listed step that would change a conserved total.
import server/scenarios { CommandResult, run_command }
import ../main { with_tool, write_day }
import ./nets { roll, rolling_room }

const keep_rollers = "conserve rollers = count of rollers"
const keep_leaf = "conserve leaf = weight of everything"

// In this room, crush loses both a roller and a tenth of its leaf.
fn write_crushing_room(crush_priority: Int, totals: [Str]) {
  crush = """
    step crush lasts 10m, priority {crush_priority}
      take leaf from waiting where weight < 200 kg
      take roller from rollers
      put 90% of leaf into rolled as fine
    """
  net = rolling_room(rollers: 2, lines: [roll(), crush, totals.join("\n")])
  write_day(net, ["Uva,06:00,200,withered,16h,waiting", "Kandy,06:00,180,withered,15h,waiting"])
}

test "a winner that would change a conserved total is marked, and stops the run" with scenarios {
  with_tool(() => {
    write_crushing_room(crush_priority: 1, totals: [keep_rollers, keep_leaf])
    expect run_command("ready f.net day.csv --at 06:00") == CommandResult {
      stdout: """
        Steps that can fire, winner first
          crush  priority 1  leaf 15h old  takes Kandy, rollers#1; would change the conserved total rollers from 2 to 1
          roll   priority 0  leaf 16h old  takes Uva, rollers#1

        At 06:00, 2 steps can fire.

        """,
    }

    verdict = "Stopped at 06:00: crush (taking Kandy, rollers#1) would change the conserved total rollers from 2 to 1."
    expect run_command("run f.net day.csv") == CommandResult {
      exit_code: 1,
      stdout: """
        Batch histories
          BATCH  START  END    STEP      WAITED  WITH  RESULT
          Uva           06:00  (intake)                200 kg withered in waiting, 16h old
          Kandy         06:00  (intake)                180 kg withered in waiting, 15h old

        Places
          waiting  380 kg in 2 batches
          rollers  2 idle machines

        Totals
          rollers       2  conserved
          leaf     380 kg  conserved

        Steps that can fire, winner first
          crush  priority 1  leaf 15h old  takes Kandy, rollers#1; would change the conserved total rollers from 2 to 1
          roll   priority 0  leaf 16h old  takes Uva, rollers#1

        {verdict}

        """,
      stderr: "teanet: {verdict}\n",
    }
  })
}

test "a step that loses is marked too, with the first total that it would change" with scenarios {
  with_tool(() => {
    write_crushing_room(crush_priority: 0, totals: [keep_leaf, keep_rollers])
    expect run_command("ready f.net day.csv --at 06:00") == CommandResult {
      stdout: """
        Steps that can fire, winner first
          roll   priority 0  leaf 16h old  takes Uva, rollers#1
          crush  priority 0  leaf 15h old  takes Kandy, rollers#1; would change the conserved total leaf from 380 kg to 362 kg

        At 06:00, 2 steps can fire.

        """,
    }

    expect run_command("run f.net day.csv") == CommandResult {
      stdout: """
        Batch histories
          BATCH  START  END    STEP      WAITED  WITH       RESULT
          Uva           06:00  (intake)                     200 kg withered in waiting, 16h old
                 06:00  06:30  roll              rollers#1  200 kg fine in rolled
          Kandy         06:00  (intake)                     180 kg withered in waiting, 15h old
                 06:00  06:30  roll              rollers#2  180 kg fine in rolled

        Places
          rolled   380 kg in 2 batches
          rollers  2 idle machines

        Totals
          leaf     380 kg  conserved
          rollers       2  conserved

        Idle steps
          roll   lacks leaf from waiting: none is there
          crush  lacks leaf from waiting where weight < 200 kg: none is there

        Finished at 06:30, after 2 firings.

        """,
    }
  })
}

test "a step isn't marked for a total that isn't conserved" with scenarios {
  with_tool(() => {
    write_crushing_room(crush_priority: 1, totals: ["total rollers = count of rollers"])
    expect run_command("ready f.net day.csv").stdout.lines()[1]
      == "  crush  priority 1  leaf 15h old  takes Kandy, rollers#1"
  })
}
