// A `#` in a net or an intake.
import server/scenarios { CommandResult, run_command, write_file }
import ../main { with_tool }
import ./nets { rolling_example }

test "every command refuses a net in which a # would cut a name short" with scenarios {
  with_tool(() => {
    write_file("lot.csv", "batch,arrives,kg,grade,age\nLot#7,06:00,100,made,20h\n")
    write_file(
      "dust.net",
      """
        grades made, Dust#1, Dust#2
        place fired holds batches
        place bins holds batches
        intake goes into fired
        step sift lasts 20m
          take tea from fired
          put 30% of tea into bins as Dust#1
          put rest of tea into bins as Dust#2
        total best = weight of bins where grade is Dust#1
        """,
    )
    write_file("roll.net", rolling_example.replace("from rollers", "from rollers#2"))

    message = "a name can't have a `#` in it, and a comment needs a space before it"
    for (file, line) in [("dust.net", 1), ("roll.net", 11)] {
      for command in ["check {file}", "run {file} lot.csv", "ready {file} lot.csv"] {
        expect run_command(command)
          == CommandResult { exit_code: 2, stderr: "teanet: {file}:{line}: {message}\n" }
      }
    }
  })
}

test "a comment and a batch's name may have # in them" with scenarios {
  with_tool(() => {
    write_file("lot.csv", "batch,arrives,kg,grade,age\nLot#7,06:00,100,made,20h\n")
    for byte_order_mark in ["", "\u{feff}"] {
      write_file(
        "dust.net",
        """
          {byte_order_mark}#Dust1 is sold as Dust#1.
          grades made, Dust1, Dust2 #not Dust#2
          place fired holds batches\t# after a tab
          place bins holds batches
          intake goes into fired
          step sift lasts 20m
            ## The fine mesh comes first.
            take tea from fired
            put 30% of tea into bins as Dust1
            put rest of tea into bins as Dust2 #
          total best = weight of bins where grade is Dust1
          """,
      )
      expect run_command("run dust.net lot.csv") == CommandResult {
        stdout: """
          Batch histories
            BATCH    START  END    STEP      WAITED  WITH   RESULT
            Lot#7           06:00  (intake)                 100 kg made in fired, 20h old
                     06:00  06:20  sift                     Lot#7.1: 30 kg Dust1 in bins; Lot#7.2: 70 kg Dust2 in bins
            Lot#7.1         06:20  (made)            Lot#7  30 kg Dust1 in bins, 20h20m old
            Lot#7.2         06:20  (made)            Lot#7  70 kg Dust2 in bins, 20h20m old

          Places
            bins  100 kg in 2 batches

          Totals
            best  30 kg

          Idle steps
            sift  lacks tea from fired: none is there

          Finished at 06:20, after 1 firing.

          """,
      }
    }
  })
}
