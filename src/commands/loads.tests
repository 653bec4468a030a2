// Loading by weight.
import server/scenarios { CommandResult, run_command, write_file }
import ../main { with_tool, write_day }
import ./nets {
  keep_all_leaf, loading_example, loading_intake, roll, rolling_room, sacks, withering_room,
}

test "check refuses a second take from a load's place, and a load with no grade" with scenarios {
  with_tool(() => {
    for (net, line) in [
      (loading_example.replace("from rollers\n", "from rollers\n  take more from waiting\n"), 8),
      (loading_example.replace(" as coarse", ""), 9),
    ] {
      write_file("f.net", net)
      result = run_command("check f.net")
      expect result.exit_code == 2 and result.stdout == ""
      expect result.stderr.starts_with("teanet: f.net:{line}: ")
    }
  })
}

test "a history shows a full load, and then a light one of what stayed" with scenarios {
  with_tool(() => {
    write_file("f.net", loading_example)
    write_file("day.csv", loading_intake)
    expect run_command("run f.net day.csv") == CommandResult {
      stdout: """
        Batch histories
          BATCH     START  END    STEP      WAITED  WITH        RESULT
          Uva              06:00  (intake)                      120 kg withered in waiting, 15h old
                           06:10  (loaded)  10m                 50 kg into load.1; 70 kg stays
                           06:45  (loaded)  45m                 70 kg into load.2
          Kandy            06:10  (intake)                      200 kg withered in waiting, 16h old
                           06:10  (loaded)                      200 kg into load.1
          load.1           06:10  (made)            Kandy, Uva  250 kg from waiting, 16h old
                    06:10  06:40  roll              rollers#1   load.1.1: 175 kg fine in rolled; load.1.2: 75 kg coarse in rolled
          load.1.1         06:40  (made)            load.1      175 kg fine in rolled, 16h30m old
          load.1.2         06:40  (made)            load.1      75 kg coarse in rolled, 16h30m old
          load.2           06:45  (made)            Uva         70 kg from waiting, 15h45m old
                    06:45  07:15  roll              rollers#2   load.2.1: 49 kg fine in rolled; load.2.2: 21 kg coarse in rolled
          load.2.1         07:15  (made)            load.2      49 kg fine in rolled, 16h15m old
          load.2.2         07:15  (made)            load.2      21 kg coarse in rolled, 16h15m old

        Places
          rolled   320 kg in 4 batches
          rollers  2 idle machines

        Totals
          all_leaf  320 kg  conserved

        Idle steps
          roll  lacks 200 kg to 250 kg of leaf from waiting: none is there

        Finished at 07:15, after 2 firings.

        """,
    }
  })
}

test "a large batch fills several loads, and one that's a gram short stalls" with scenarios {
  with_tool(() => {
    write_day(loading_example.replace(", or less after 45m", " where grade is withered"), [
      "Uva,06:00,600,withered,15h,waiting",
      "Galle,06:00,150,coarse,18h,waiting",
      "Kandy,07:00,100,withered,14h,waiting",
      "Ruhuna,08:00,199.999,withered,14h,waiting",
    ])
    expect run_command("run f.net day.csv") == CommandResult {
      stdout: """
        Batch histories
          BATCH     START  END    STEP      WAITED  WITH        RESULT
          Uva              06:00  (intake)                      600 kg withered in waiting, 15h old
                           06:00  (loaded)                      250 kg into load.1; 350 kg stays
                           06:00  (loaded)                      250 kg into load.2; 100 kg stays
                           07:00  (loaded)  1h                  100 kg into load.3
          Galle            06:00  (intake)                      150 kg coarse in waiting, 18h old
          Kandy            07:00  (intake)                      100 kg withered in waiting, 14h old
                           07:00  (loaded)                      100 kg into load.3
          Ruhuna           08:00  (intake)                      199.999 kg withered in waiting, 14h old
          load.1           06:00  (made)            Uva         250 kg from waiting, 15h old
                    06:00  06:30  roll              rollers#1   load.1.1: 175 kg fine in rolled; load.1.2: 75 kg coarse in rolled
          load.1.1         06:30  (made)            load.1      175 kg fine in rolled, 15h30m old
          load.1.2         06:30  (made)            load.1      75 kg coarse in rolled, 15h30m old
          load.2           06:00  (made)            Uva         250 kg from waiting, 15h old
                    06:00  06:30  roll              rollers#2   load.2.1: 175 kg fine in rolled; load.2.2: 75 kg coarse in rolled
          load.2.1         06:30  (made)            load.2      175 kg fine in rolled, 15h30m old
          load.2.2         06:30  (made)            load.2      75 kg coarse in rolled, 15h30m old
          load.3           07:00  (made)            Uva, Kandy  200 kg from waiting, 16h old
                    07:00  07:30  roll              rollers#1   load.3.1: 140 kg fine in rolled; load.3.2: 60 kg coarse in rolled
          load.3.1         07:30  (made)            load.3      140 kg fine in rolled, 16h30m old
          load.3.2         07:30  (made)            load.3      60 kg coarse in rolled, 16h30m old

        Places
          waiting  349.999 kg in 2 batches
          rolled   700 kg in 6 batches
          rollers  2 idle machines

        Totals
          all_leaf  1049.999 kg  conserved

        Stalled steps
          roll  lacks 200 kg to 250 kg of leaf from waiting where grade is withered: only 199.999 kg matches

        Finished at 08:00, after 3 firings.

        """,
    }
  })
}

test "two loads are blended, and another step takes what stays" with scenarios {
  net = """
    grades BOP, Dust, breakfast
    place high_grown holds batches
    place low_grown holds batches
    place chests holds batches
    place samples holds batches
    place floor holds waste
    step pack lasts 20m
      take 30 kg to 30 kg of high from high_grown
      take 20 kg to 20 kg of low from low_grown
      put 1% of high into floor
      put high + low into chests as breakfast
    step sample lasts 5m
      take leaf from high_grown where weight <= 5 kg
      put leaf into samples
    conserve all_tea = weight of everything
    """
  with_tool(() => {
    write_day(net, [
      "Uva,09:00,12,BOP,30h,high_grown",
      "Dimbula,09:10,22.5,Dust,28h,high_grown",
      "load.1,09:30,20,BOP,40h,low_grown",
    ])
    expect run_command("run f.net day.csv") == CommandResult {
      stdout: """
        Batch histories
          BATCH    START  END    STEP      WAITED  WITH            RESULT
          Uva             09:00  (intake)                          12 kg BOP in high_grown, 30h old
                          09:30  (loaded)  30m                     12 kg into load.2
          Dimbula         09:10  (intake)                          22.5 kg Dust in high_grown, 28h old
                          09:30  (loaded)  20m                     18 kg into load.2; 4.5 kg stays
                   09:30  09:35  sample    20m                     4.5 kg Dust in samples
          load.1          09:30  (intake)                          20 kg BOP in low_grown, 40h old
                          09:30  (loaded)                          20 kg into load.3
          load.2          09:30  (made)            Uva, Dimbula    30 kg from high_grown, 30h30m old
                   09:30  09:50  pack              load.3          0.3 kg in floor; blend.1: 49.7 kg breakfast in chests
          load.3          09:30  (made)            load.1          20 kg from low_grown, 40h old
                   09:30  09:50  pack              load.2          blend.1: 49.7 kg breakfast in chests
          blend.1         09:50  (made)            load.2, load.3  49.7 kg breakfast in chests, 40h20m old

        Places
          chests   49.7 kg in 1 batch
          samples  4.5 kg in 1 batch
          floor    0.3 kg

        Totals
          all_tea  54.5 kg  conserved

        Idle steps
          pack    lacks 30 kg to 30 kg of high from high_grown: none is there
                  lacks 20 kg to 20 kg of low from low_grown: none is there
          sample  lacks leaf from high_grown where weight <= 5 kg: none is there

        Finished at 09:50, after 2 firings.

        """,
    }
  })
}

test "a load of seven sacks names five, and so does a load of five" with scenarios {
  net = withering_room("80 kg to 130 kg of leaf", [keep_all_leaf])
  with_tool(() => {
    write_day(net, sacks(11))
    expect run_command("run f.net day.csv") == CommandResult {
      stdout: """
        Batch histories
          BATCH   START  END    STEP      WAITED  WITH                                          RESULT
          Sack1          06:00  (intake)                                                        20.1 kg green in weighed, 2h old
                         06:00  (loaded)                                                        20.1 kg into load.1
          Sack2          06:00  (intake)                                                        20 kg green in weighed, 1h59m old
                         06:00  (loaded)                                                        20 kg into load.1
          Sack3          06:00  (intake)                                                        20 kg green in weighed, 1h58m old
                         06:00  (loaded)                                                        20 kg into load.1
          Sack4          06:00  (intake)                                                        20 kg green in weighed, 1h57m old
                         06:00  (loaded)                                                        20 kg into load.1
          Sack5          06:00  (intake)                                                        20 kg green in weighed, 1h56m old
                         06:00  (loaded)                                                        20 kg into load.1
          Sack6          06:00  (intake)                                                        20 kg green in weighed, 1h55m old
                         06:00  (loaded)                                                        20 kg into load.1
          Sack7          06:00  (intake)                                                        20 kg green in weighed, 1h54m old
                         06:00  (loaded)                                                        9.9 kg into load.1; 10.1 kg stays
                         06:00  (loaded)                                                        10.1 kg into load.2
          Sack8          06:00  (intake)                                                        20 kg green in weighed, 1h53m old
                         06:00  (loaded)                                                        20 kg into load.2
          Sack9          06:00  (intake)                                                        20 kg green in weighed, 1h52m old
                         06:00  (loaded)                                                        20 kg into load.2
          Sack10         06:00  (intake)                                                        20 kg green in weighed, 1h51m old
                         06:00  (loaded)                                                        20 kg into load.2
          Sack11         06:00  (intake)                                                        20 kg green in weighed, 1h50m old
                         06:00  (loaded)                                                        20 kg into load.2
          load.1         06:00  (made)            Sack1, Sack2, Sack3, Sack4, Sack5 and 2 more  130 kg from weighed, 2h old
                  06:00  20:00  wither            troughs#1                                     58.5 kg in water; 71.5 kg withered in withered
          load.2         06:00  (made)            Sack7, Sack8, Sack9, Sack10, Sack11           90.1 kg from weighed, 1h54m old
                  06:00  20:00  wither            troughs#2                                     40.545 kg in water; 49.555 kg withered in withered

        Places
          withered  121.055 kg in 2 batches
          troughs   2 idle machines
          water     99.045 kg

        Totals
          all_leaf  220.1 kg  conserved

        Idle steps
          wither  lacks 80 kg to 130 kg of leaf from weighed: none is there

        Finished at 20:00, after 2 firings.

        """,
    }
  })
}

test "a load is due when enough leaf will have come" with scenarios {
  with_tool(() => {
    write_day(loading_example, [
      "Uva,06:00,80,withered,15h,waiting",
      "Kandy,06:20,70,withered,15h,waiting",
      "Galle,06:35,60,withered,15h,waiting",
    ])
    expect run_command("run f.net day.csv --until 06:10") == CommandResult {
      stdout: """
        Batch histories
          BATCH  START  END    STEP      WAITED  WITH  RESULT
          Uva           06:00  (intake)                80 kg withered in waiting, 15h old
          Kandy         06:20  (intake)                due: 70 kg withered in waiting, 15h old
          Galle         06:35  (intake)                due: 60 kg withered in waiting, 15h old

        Places
          waiting  80 kg in 1 batch
          rollers  2 idle machines

        Totals
          all_leaf  210 kg  conserved, includes 130 kg still due

        Stalled steps
          roll  lacks 200 kg to 250 kg of leaf from waiting: only 80 kg matches; one is due at 06:35

        Cut off at 06:10, after 0 firings, with more to come.

        """,
    }
  })
}

test "a listed step and a stopped run name a load's batches" with scenarios {
  by_hand = """
    step by_hand lasts 1h
      take leaf from waiting where weight >= 150 kg
      put leaf into rolled as fine
    """
  leaky_roll = roll(leaf: "200 kg to 250 kg of leaf", share: "90%")
  bulk = """
    step bulk lasts 10m, priority 1
      take 500 kg to 600 kg of leaf from waiting where age < 18h, or less after 1h
      put leaf into rolled as withered
    """
  net = rolling_room(rollers: 1, lines: [by_hand, leaky_roll, bulk, keep_all_leaf])
  with_tool(() => {
    write_day(net, [
      "Uva,06:00,120,withered,16h,waiting",
      "Kandy,06:10,200,withered,15h,waiting",
    ])
    expect run_command("ready f.net day.csv --at 06:10") == CommandResult {
      stdout: """
        Steps that can fire, winner first
          roll     priority 0  leaf 16h10m old  takes Uva, 130 kg of Kandy, rollers#1; would change the conserved total all_leaf from 320 kg to 295 kg
          by_hand  priority 0  leaf 15h old     takes Kandy

        Stalled steps
          bulk  lacks 500 kg to 600 kg of leaf from waiting where age < 18h: only 320 kg matches; one is due at 07:00

        At 06:10, 2 steps can fire.

        """,
    }

    expect run_command("run f.net day.csv") == CommandResult {
      exit_code: 1,
      stdout: """
        Batch histories
          BATCH  START  END    STEP      WAITED  WITH  RESULT
          Uva           06:00  (intake)                120 kg withered in waiting, 16h old
          Kandy         06:10  (intake)                200 kg withered in waiting, 15h old

        Places
          waiting  320 kg in 2 batches
          rollers  1 idle machine

        Totals
          all_leaf  320 kg  conserved

        Steps that can fire, winner first
          roll     priority 0  leaf 16h10m old  takes Uva, 130 kg of Kandy, rollers#1; would change the conserved total all_leaf from 320 kg to 295 kg
          by_hand  priority 0  leaf 15h old     takes Kandy

        Stalled steps
          bulk  lacks 500 kg to 600 kg of leaf from waiting where age < 18h: only 320 kg matches; one is due at 07:00

        Stopped at 06:10: roll (taking Uva, 130 kg of Kandy, rollers#1) would change the conserved total all_leaf from 320 kg to 295 kg.

        """,
      stderr: "teanet: Stopped at 06:10: roll (taking Uva, 130 kg of Kandy, rollers#1) would change the conserved total all_leaf from 320 kg to 295 kg.\n",
    }
  })
}
