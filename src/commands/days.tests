// The day that a time is on.
import server/scenarios { CommandResult, run_command, write_file }
import ../main { with_tool, write_day }
import ../model_report
import ./nets { roll, rolling_example, rolling_room, washing_room }

// Each arrival is "batch,arrives".
fn run_night_shift(arrivals: List<Text>) -> CommandResult {
  rows = arrivals.map(arrival => "{arrival},200,withered,16h,waiting")
  write_day(rolling_room(rollers: 1, lines: [roll()]), rows)
  run_command("run f.net day.csv")
}

test "a time zone isn't read as a number of days, in an intake or an option" with scenarios {
  with_tool(() => {
    write_file("f.net", rolling_example)
    write_file("day.csv", "batch,arrives,kg,grade,age\nUva,06:00+0530,200,withered,16h\n")
    expect run_command("run f.net day.csv") == CommandResult {
      exit_code: 2,
      stderr: "teanet: day.csv:2: `arrives` should be a time such as 06:30, but is `06:00+0530`\n",
    }

    for (command, option) in [("ready", "--at"), ("run", "--until")] {
      result = run_command("{command} net intake {option} 06:00+0530")
      expect result.exit_code == 2 and result.stdout.is_empty()
      expect result.stderr.contains(option) and result.stderr.contains("must be a time such as")
    }
  })
}

test "a time with no day is refused if it's over 18 hours before the row above" with scenarios {
  with_tool(() => {
    expect run_night_shift(["Uva,23:50", "Kandy,00:10"]) == CommandResult {
      exit_code: 2,
      stderr: "teanet: day.csv:3: `00:10` is more than 18h before the row above, so give its day,"
        + " as in `00:10+1` or `00:10+0`\n",
    }

    late = run_night_shift(["Uva,23:00", "Kandy,05:00", "Dimbula,00:10+1", "Ruhuna,06:09"])
    expect late.exit_code == 2 and late.stdout.is_empty() and late.stderr.contains("day.csv:5: ")
  })
}

test "a time with no day is offered the day after the last row that isn't blank" with scenarios {
  with_tool(() => {
    write_day(washing_room(), [
      "Uva,23:50+2,100,withered,16h,waiting", ",,,,,", "Kandy,00:10,80,withered,15h,waiting",
    ])
    expect run_command("run f.net day.csv") == CommandResult {
      exit_code: 2,
      stderr: "teanet: day.csv:4: `00:10` is more than 18h before the row above, so give its day,"
        + " as in `00:10+3` or `00:10+0`\n",
    }
  })
}

test "a row may go back exactly 18 hours, or further if its day is written" with scenarios {
  with_tool(() => {
    result = run_night_shift([
      "Uva,23:00", "Kandy,05:00", "Dimbula,23:50", "Ruhuna,00:10+1", "Galle,00:10+0",
    ])
    lines = model_report.squeezed(result.stdout)
    expect result.exit_code == 0 and lines.last() == "Finished at 00:50+1, after 5 firings."
    for arrival in ["Kandy 05:00", "Ruhuna 00:10+1", "Galle 00:10"] {
      expect lines.has("{arrival} (intake) 200 kg withered in waiting, 16h old")
    }
  })
}
