// When something that a step lacks is said to be due.
import server/scenarios { CommandResult, run_command }
import ../main { with_tool, write_day }
import ./nets { loading_example }

test "each take is due as its own leaf ripens, though the step fires later" with scenarios {
  // Leaf only suits fire for an hour, and never gets too old for bulk.
  net = """
    grades dhool, made
    place beds holds batches
    place racks holds batches
    place fired holds batches
    step fire lasts 20m, priority 0
      take a from beds where age > 2h and age <= 3h
      take b from beds where age > 2h and age <= 3h
      take c from beds where age > 2h and age <= 3h
      put rest of a + rest of b + rest of c into fired as made
    step bulk lasts 20m, priority 0
      take 100 kg to 120 kg of leaf from racks where age > 2h
      put rest of leaf into fired as made
    """
  with_tool(() => {
    write_day(net, [
      "Uva,06:00,40,dhool,2h30m,beds",
      "Kandy,06:00,50,dhool,1h40m,beds",
      "Galle,06:00,60,dhool,1h30m,beds",
      "Dimbula,06:40,70,dhool,1h50m,beds",
      "Ruhuna,06:00,70,dhool,1h50m,racks",
      "Matale,06:00,60,dhool,1h20m,racks",
    ])
    expect run_command("ready f.net day.csv") == CommandResult {
      stdout: """
        Stalled steps
          fire  lacks b from beds where age > 2h and age <= 3h: the step already needs Uva; one is due at 06:21
                lacks c from beds where age > 2h and age <= 3h: the step already needs Uva; one is due at 06:31
          bulk  lacks 100 kg to 120 kg of leaf from racks where age > 2h: Ruhuna is 1h50m old, and no other batch there matches either; one is due at 06:41

        At 06:00, 0 steps can fire.

        """,
    }

    expect run_command("run f.net day.csv") == CommandResult {
      stdout: """
        Batch histories
          BATCH    START  END    STEP      WAITED  WITH                   RESULT
          Uva             06:00  (intake)                                 40 kg dhool in beds, 2h30m old
          Kandy           06:00  (intake)                                 50 kg dhool in beds, 1h40m old
                   06:51  07:11  fire      51m     Galle, Dimbula         blend.1: 180 kg made in fired
          Galle           06:00  (intake)                                 60 kg dhool in beds, 1h30m old
                   06:51  07:11  fire      51m     Kandy, Dimbula         blend.1: 180 kg made in fired
          Dimbula         06:40  (intake)                                 70 kg dhool in beds, 1h50m old
                   06:51  07:11  fire      11m     Kandy, Galle           blend.1: 180 kg made in fired
          Ruhuna          06:00  (intake)                                 70 kg dhool in racks, 1h50m old
                          06:41  (loaded)  41m                            70 kg into load.1
          Matale          06:00  (intake)                                 60 kg dhool in racks, 1h20m old
                          06:41  (loaded)  41m                            50 kg into load.1; 10 kg stays
          load.1          06:41  (made)            Ruhuna, Matale         120 kg from racks, 2h31m old
                   06:41  07:01  bulk                                     120 kg made in fired
          blend.1         07:11  (made)            Kandy, Galle, Dimbula  180 kg made in fired, 2h51m old

        Places
          beds   40 kg in 1 batch
          racks  10 kg in 1 batch
          fired  300 kg in 2 batches

        Stalled steps
          fire  lacks a from beds where age > 2h and age <= 3h: Uva is 3h41m old
                lacks b from beds where age > 2h and age <= 3h: Uva is 3h41m old
                lacks c from beds where age > 2h and age <= 3h: Uva is 3h41m old
          bulk  lacks 100 kg to 120 kg of leaf from racks where age > 2h: only 10 kg matches

        Finished at 07:11, after 2 firings.

        """,
    }
  })
}

test "a finished run says that a step can't fire when its token is due" with scenarios {
  net = """
    grades green, fine
    place shed holds batches
    place mixed holds batches
    intake goes into shed
    step mix lasts 30m
      take fresh from shed where age <= 1h
      take ripe from shed where age >= 2h
      put rest of fresh + rest of ripe into mixed as fine
    """
  with_tool(() => {
    write_day(net, ["Uva,06:00,120,green,30m,shed", "Kandy,06:00,200,green,30m,shed"])
    expect run_command("run f.net day.csv {each("", "--until 06:00")}") == CommandResult {
      stdout: """
        Batch histories
          BATCH  START  END    STEP      WAITED  WITH  RESULT
          Uva           06:00  (intake)                120 kg green in shed, 30m old
          Kandy         06:00  (intake)                200 kg green in shed, 30m old

        Places
          shed  320 kg in 2 batches

        Stalled steps
          mix  lacks ripe from shed where age >= 2h: Uva is 30m old, and no other batch there matches either; one is due at 07:30, but the step can't fire then

        Finished at 06:00, after 0 firings.

        """,
    }

    expect run_command("ready f.net day.csv --at 07:00").stdout.contains("one is due at 07:30\n")
  })
}

test "a finished run says that a step can't fire when its load is due" with scenarios {
  with_tool(() => {
    net = loading_example.replace("holds 2 machines", "holds machines")
    write_day(net, ["Uva,06:00,120,withered,15h,waiting"])
    expect run_command("run f.net day.csv").stdout
      .contains("only 120 kg matches; one is due at 06:45, but the step can't fire then\n")
  })
}
