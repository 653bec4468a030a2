// Returns "line: message" for a net that has a mistake.
fn mistake(text: Str) -> Text {
  _ = parse(text) catch e { return "{e.line}: {e.message}" }
  "no mistake"
}

test "grades, places and the intake's place are read" {
  net = parse("""
    grades green,fine  # A comment.

    place rollers holds 2 machines
    place shed holds batches
    place dirty holds machines
    place water holds waste
    intake goes into shed
    """)
  expect net.grades == ["green", "fine"]
  expect net.places == [
    Place { name: "rollers", kind: :machine, machine_count: 2 },
    Place { name: "shed", kind: :batch },
    Place { name: "dirty", kind: :machine },
    Place { name: "water", kind: :waste },
  ]
  expect net.intake_place == net.find_place("shed")
}

test "names may be in Sinhala or Tamil, and the file may come from Windows" {
  net = parse("\u{feff}grades ශ්‍රේණිය, தரம்\r\nplace\tදළු holds batches\r\n")
  expect net.grades == ["ශ්‍රේණිය", "தரம்"] and net.places[0].name == "දළු"
}

test "a mistake in a declaration is reported with its line" {
  expect mistake("\ngrades a, a") == "2: there is already a grade called `a`"
  expect mistake("grades a b") == "1: expected the end of the line, but found `b`"
  expect mistake("grades a,") == "1: expected a name for the grade, but the line ends"
  expect mistake("grades 1st") == "1: expected a name for the grade, but found `1st`"
  expect mistake("grades a\u{1b}") == "1: the line has a control character in it"
  expect mistake("place a holds waste\nplace a holds waste")
    == "2: there is already a place called `a`"
  expect mistake("place a holds 65536 machines")
    == "1: expected `batches`, `waste` or a number of machines up to 65535, but found `65536`"
  expect mistake("intake goes into a") == "1: no place called `a` is declared above"
  expect mistake("place a holds 1 machine\nintake goes into a")
    == "2: `a` holds machines, not batches"
  expect mistake("place a holds batches\nintake goes into a\nintake goes into a")
    == "3: the intake already has a place"
}

const declarations = """
  grades coarse, fine
  place shed holds batches
  place rollers holds 2 machines
  place water holds waste
  """

// These lines begin at line 5.
fn step_mistake(lines: Str) -> Text { mistake("{declarations}\n{lines}") }

test "a step has a delay, a priority and takes" {
  net = parse("""
    {declarations}
    step roll lasts 1h 30m, priority -2
      take a, b from shed where grade is coarse or fine and weight<=300 kg and age > 2h

      take roller from rollers
    step tip lasts 0m
      take leaf from shed where weight >= 1kg and weight < 2kg
    """)
  [roll, tip] = net.steps else panic("there are two steps")
  expect roll.name == "roll" and roll.delay == 90 and roll.priority == -2
  expect roll.takes.map(wanted => "{wanted.name} {net.places[wanted.place].name}")
    == ["a shed", "b shed", "roller rollers"]
  expect roll.takes[each(0, 1)].conditions
    == [:grade(["coarse", "fine"]), :weight(:at_most, 300_000), :age(:above, 120)]
  expect tip.delay == 0 and tip.priority == 0
  expect tip.takes[0].conditions == [:weight(:at_least, 1000), :weight(:below, 2000)]
}

test "a mistake in a step's heading or takes is reported with its line" {
  expect step_mistake("step roll lasts 1h") == "5: `roll` has no `take` line below it"
  expect step_mistake("step roll lasts 30")
    == "5: expected a length of time such as 1h30m, but found `30`"
  expect step_mistake("step roll lasts 1h, priority high")
    == "5: expected a whole number, but found `high`"
  expect step_mistake("step a lasts 1h\ntake x from shed\nstep a lasts 1h")
    == "7: there is already a step called `a`"

  for (line, message) in [
    ("take x, x from shed", "there is already a token in this step called `x`"),
    ("take x from water", "waste can't be taken"),
    ("take x from rollers where age < 1h", "a machine has no weight, grade or age to ask about"),
    ("take x from shed where grade is dust", "no grade called `dust` is declared above"),
    (
      "take x from shed where color is red",
      "expected `grade`, `weight` or `age`, but found `color`",
    ),
    ("take x from shed where age = 1h", "expected `<`, `<=`, `>` or `>=`, but found `=`"),
    (
      "take x from shed where weight < 3 00 kg",
      "expected a weight such as 12.5 kg, but found `3 00 kg`",
    ),
  ] {
    expect step_mistake("step a lasts 1h\n{line}") == "6: {message}"
  }
}
