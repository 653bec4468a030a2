// Rounding to the scales.
import server/scenarios { CommandResult, run_command, write_file }
import ../main { with_tool, write_day }
import ./nets { keep_all_leaf, loading_example, sacks, withering_room }

const half_kilos = "weigh to the nearest 0.5 kg"

test "check refuses to weigh to the nearest 0 kg, and a second weigh line" with scenarios {
  room = withering_room("leaf", [keep_all_leaf])
  with_tool(() => {
    for (net, mistake) in [
      (
        room.replace("place weighed", "weigh to the nearest 0 kg\nplace weighed"),
        "2: the weight to round to has to be more than 0",
      ),
      ("{half_kilos}\n{room}\n{half_kilos}", "14: the net already has a `weigh` line"),
    ] {
      write_file("f.net", net)
      expect run_command("check f.net")
        == CommandResult { exit_code: 2, stderr: "teanet: f.net:{mistake}\n" }
    }
  })
}

test "waste is rounded to the scales, and the rest is what it leaves" with scenarios {
  with_tool(() => {
    write_day("{half_kilos}\n" + withering_room("leaf", [keep_all_leaf]), [
      "Uva,06:00,991,green,1h,weighed",
      "Kandy,06:10,760.3,green,2h,weighed",
    ])
    expect run_command("run f.net day.csv") == CommandResult {
      stdout: """
        Batch histories
          BATCH  START  END    STEP      WAITED  WITH       RESULT
          Uva           06:00  (intake)                     991 kg green in weighed, 1h old
                 06:00  20:00  wither            troughs#1  446 kg in water; 545 kg withered in withered
          Kandy         06:10  (intake)                     760.3 kg green in weighed, 2h old
                 06:10  20:10  wither            troughs#2  342 kg in water; 418.3 kg withered in withered

        Places
          withered  963.3 kg in 2 batches
          troughs   2 idle machines
          water     788 kg

        Totals
          all_leaf  1751.3 kg  conserved

        Idle steps
          wither  lacks leaf from weighed: none is there

        Finished at 20:10, after 2 firings.

        """,
    }
  })
}

test "each share is rounded by itself, and conditions go by the rounded weights" with scenarios {
  net = """
    weigh to the nearest 1 kg
    grades made, BOP, BOPF, dust, coarse
    place fired holds batches
    place sorted holds batches
    place packed holds batches
    step sift lasts 20m
      take tea from fired
      put 25% of tea into sorted as BOP
      put 25% of tea into sorted as BOPF
      put 0.40% of tea into sorted as dust
      put rest of tea into sorted as coarse
    step pack lasts 10m
      take tea from sorted where grade is BOP or BOPF and weight >= 26 kg
      put rest of tea into packed
    conserve all_leaf = weight of everything
    total packed_tea = weight of packed
    """
  with_tool(() => {
    write_day(net, ["Uva,06:00,102,made,20h,fired"])
    expect run_command("run f.net day.csv") == CommandResult {
      stdout: """
        Batch histories
          BATCH  START  END    STEP      WAITED  WITH  RESULT
          Uva           06:00  (intake)                102 kg made in fired, 20h old
                 06:00  06:20  sift                    Uva.1: 26 kg BOP in sorted; Uva.2: 26 kg BOPF in sorted; Uva.3: 50 kg coarse in sorted
          Uva.1         06:20  (made)            Uva   26 kg BOP in sorted, 20h20m old
                 06:20  06:30  pack                    26 kg BOP in packed
          Uva.2         06:20  (made)            Uva   26 kg BOPF in sorted, 20h20m old
                 06:20  06:30  pack                    26 kg BOPF in packed
          Uva.3         06:20  (made)            Uva   50 kg coarse in sorted, 20h20m old

        Places
          sorted  50 kg in 1 batch
          packed  52 kg in 2 batches

        Totals
          all_leaf    102 kg  conserved
          packed_tea   52 kg

        Stalled steps
          pack  lacks tea from sorted where grade is BOP or BOPF and weight >= 26 kg: Uva.3 is coarse

        Idle steps
          sift  lacks tea from fired: none is there

        Finished at 06:30, after 3 firings.

        """,
    }
  })
}

test "rounded shares that come to 100% lose nothing, and those that fall short may" with scenarios {
  net = """
    grades made, BOP, BOPF, dust
    place fired holds batches
    place spare holds batches
    place bins holds batches
    step thirds lasts 20m, priority 0
      take tea from fired
      put 33.33% of tea into bins as BOP
      put 33.33% of tea into bins as BOPF
      put 33.33% of tea into bins as dust
    step halves lasts 20m, priority 0
      take tea from spare
      put 50.00% of tea into bins as BOP
      put 50.00% of tea into bins as BOPF
    total all_tea = weight of everything
    weigh to the nearest 1 kg
    """
  with_tool(() => {
    write_day(net, [
      "Uva,06:00,100,made,20h,fired",
      "Kandy,06:00,101,made,20h,spare",
      "Galle,06:00,100.8,made,20h,spare",
    ])
    expect run_command("run f.net day.csv") == CommandResult {
      stdout: """
        Batch histories
          BATCH    START  END    STEP      WAITED  WITH   RESULT
          Uva             06:00  (intake)                 100 kg made in fired, 20h old
                   06:00  06:20  thirds                   Uva.1: 33 kg BOP in bins; Uva.2: 33 kg BOPF in bins; Uva.3: 33 kg dust in bins; 1 kg put nowhere
          Uva.1           06:20  (made)            Uva    33 kg BOP in bins, 20h20m old
          Uva.2           06:20  (made)            Uva    33 kg BOPF in bins, 20h20m old
          Uva.3           06:20  (made)            Uva    33 kg dust in bins, 20h20m old
          Kandy           06:00  (intake)                 101 kg made in spare, 20h old
                   06:00  06:20  halves                   Kandy.1: 51 kg BOP in bins; Kandy.2: 50 kg BOPF in bins
          Kandy.1         06:20  (made)            Kandy  51 kg BOP in bins, 20h20m old
          Kandy.2         06:20  (made)            Kandy  50 kg BOPF in bins, 20h20m old
          Galle           06:00  (intake)                 100.8 kg made in spare, 20h old
                   06:00  06:20  halves                   Galle.1: 50 kg BOP in bins; Galle.2: 50.8 kg BOPF in bins
          Galle.1         06:20  (made)            Galle  50 kg BOP in bins, 20h20m old
          Galle.2         06:20  (made)            Galle  50.8 kg BOPF in bins, 20h20m old

        Places
          bins  300.8 kg in 7 batches

        Totals
          all_tea  300.8 kg

        Idle steps
          thirds  lacks tea from fired: none is there
          halves  lacks tea from spare: none is there

        Finished at 06:20, after 3 firings.

        """,
    }
  })
}

test "a blend's shares are rounded before they're added, and `up to` isn't" with scenarios {
  net = """
    grades BOP, BOPF, mixed
    place bins holds batches
    place blended holds batches
    place spare holds batches
    place packed holds batches
    step mix lasts 15m
      take a from bins where grade is BOP
      take b from bins where grade is BOPF
      put 30% of a + 30% of b into blended as mixed
      put rest of a into spare
      put rest of b into spare
    step pack lasts 10m
      take tea from blended
      put up to 20.2 kg of tea into packed
      put rest of tea into spare
    conserve all_leaf = weight of everything
    weigh to the nearest 1 kg
    """
  with_tool(() => {
    write_day(net, [
      "Uva,06:00,48,BOP,20h,bins",
      "Kandy,06:00,58,BOPF,21h,bins",
    ])
    expect run_command("run f.net day.csv") == CommandResult {
      stdout: """
        Batch histories
          BATCH      START  END    STEP      WAITED  WITH        RESULT
          Uva               06:00  (intake)                      48 kg BOP in bins, 20h old
                     06:00  06:15  mix               Kandy       blend.1: 31 kg mixed in blended; Uva.1: 34 kg BOP in spare
          Uva.1             06:15  (made)            Uva         34 kg BOP in spare, 20h15m old
          Kandy             06:00  (intake)                      58 kg BOPF in bins, 21h old
                     06:00  06:15  mix               Uva         blend.1: 31 kg mixed in blended; Kandy.1: 41 kg BOPF in spare
          Kandy.1           06:15  (made)            Kandy       41 kg BOPF in spare, 21h15m old
          blend.1           06:15  (made)            Uva, Kandy  31 kg mixed in blended, 21h15m old
                     06:15  06:25  pack                          blend.1.1: 20.2 kg mixed in packed; blend.1.2: 10.8 kg mixed in spare
          blend.1.1         06:25  (made)            blend.1     20.2 kg mixed in packed, 21h25m old
          blend.1.2         06:25  (made)            blend.1     10.8 kg mixed in spare, 21h25m old

        Places
          spare   85.8 kg in 3 batches
          packed  20.2 kg in 1 batch

        Totals
          all_leaf  106 kg  conserved

        Idle steps
          mix   lacks a from bins where grade is BOP: none is there
                lacks b from bins where grade is BOPF: none is there
          pack  lacks tea from blended: none is there

        Finished at 06:25, after 2 firings.

        """,
    }
  })
}

test "a load's shares are rounded, but not what goes into it" with scenarios {
  net = "{half_kilos}\n"
    + loading_example.replace("2 machines", "1 machine").replace("250 kg", "248.2 kg")
  with_tool(() => {
    write_day(net, [
      "Uva,06:00,120.3,withered,15h,waiting",
      "Kandy,06:10,200,withered,16h,waiting",
    ])
    expect run_command("run f.net day.csv") == CommandResult {
      stdout: """
        Batch histories
          BATCH     START  END    STEP      WAITED  WITH        RESULT
          Uva              06:00  (intake)                      120.3 kg withered in waiting, 15h old
                           06:10  (loaded)  10m                 48.2 kg into load.1; 72.1 kg stays
                           06:45  (loaded)  45m                 72.1 kg into load.2
          Kandy            06:10  (intake)                      200 kg withered in waiting, 16h old
                           06:10  (loaded)                      200 kg into load.1
          load.1           06:10  (made)            Kandy, Uva  248.2 kg from waiting, 16h old
                    06:10  06:40  roll              rollers#1   load.1.1: 173.5 kg fine in rolled; load.1.2: 74.7 kg coarse in rolled
          load.1.1         06:40  (made)            load.1      173.5 kg fine in rolled, 16h30m old
          load.1.2         06:40  (made)            load.1      74.7 kg coarse in rolled, 16h30m old
          load.2           06:45  (made)            Uva         72.1 kg from waiting, 15h45m old
                    06:45  07:15  roll              rollers#1   load.2.1: 50.5 kg fine in rolled; load.2.2: 21.6 kg coarse in rolled
          load.2.1         07:15  (made)            load.2      50.5 kg fine in rolled, 16h15m old
          load.2.2         07:15  (made)            load.2      21.6 kg coarse in rolled, 16h15m old

        Places
          rolled   320.3 kg in 4 batches
          rollers  1 idle machine

        Totals
          all_leaf  320.3 kg  conserved

        Idle steps
          roll  lacks 200 kg to 248.2 kg of leaf from waiting: none is there

        Finished at 07:15, after 2 firings.

        """,
    }
  })
}

test "a listed step names all of a large load, and its mark goes by the rounded weights"
    with scenarios {
  net = "{half_kilos}\n"
    + withering_room("100 kg to 150 kg of leaf", ["conserve leaf = weight of weighed, withered"])
  with_tool(() => {
    write_day(net, sacks(7))
    expect run_command("ready f.net day.csv --at 06:00") == CommandResult {
      stdout: """
        Steps that can fire, winner first
          wither  priority 0  leaf 2h old  takes Sack1, Sack2, Sack3, Sack4, Sack5, Sack6, Sack7, troughs#1; would change the conserved total leaf from 140.1 kg to 77.1 kg

        At 06:00, 1 step can fire.

        """,
    }
  })
}

test "a loop is endless once the share that leaves it rounds to nothing" with scenarios {
  net = """
    grades coarse, fine
    place waiting holds batches
    place rolled holds batches
    step roll lasts 30m, priority 0
      take leaf from waiting where weight >= 1 kg
      put 20.00% of leaf into rolled as fine
      put rest of leaf into waiting
    {half_kilos}
    """
  verdict = "Stopped at 07:30, at the limit of 3 firings. Look for a loop that never ends, or raise --max-firings."
  with_tool(() => {
    write_day(net, ["Uva,06:00,1.5,coarse,16h,waiting"])
    expect run_command("run f.net day.csv --max-firings 3") == CommandResult {
      exit_code: 4,
      stdout: """
        Batch histories
          BATCH  START  END    STEP      WAITED  WITH  RESULT
          Uva           06:00  (intake)                1.5 kg coarse in waiting, 16h old
                 06:00  06:30  roll                    Uva.1: 0.5 kg fine in rolled; Uva.2: 1 kg coarse in waiting
          Uva.1         06:30  (made)            Uva   0.5 kg fine in rolled, 16h30m old
          Uva.2         06:30  (made)            Uva   1 kg coarse in waiting, 16h30m old
                 06:30  07:00  roll                    1 kg coarse in waiting
                 07:00  07:30  roll                    1 kg coarse in waiting

        Places
          waiting  1 kg in 1 batch
          rolled   0.5 kg in 1 batch

        Steps that can fire, winner first
          roll  priority 0  leaf 17h30m old  takes Uva.2

        {verdict}

        """,
      stderr: "teanet: {verdict}\n",
    }
  })
}
