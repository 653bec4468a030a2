// Returns "line: message" for a net that has a mistake.
fn mistake(text: Str) -> Text {
  _ = parse(text) catch e { return "{e.line}: {e.message}" }
  "no mistake"
}

test "grades, places and the intake's place are read" {
  net = parse("""
    grades green,fine  # A comment.

    place rollers holds 2 machines
    place shed holds batches
    place dirty holds machines
    place water holds waste
    intake goes into shed
    """)
  expect net.grades == ["green", "fine"]
  expect net.places == [
    Place { name: "rollers", kind: :machine, machine_count: 2 },
    Place { name: "shed", kind: :batch },
    Place { name: "dirty", kind: :machine },
    Place { name: "water", kind: :waste },
  ]
  expect net.intake_place == net.find_place("shed")
}

test "names may be in Sinhala or Tamil, and the file may come from Windows" {
  net = parse("\u{feff}grades ශ්‍රේණිය, தரம்\r\nplace\tදළු holds batches\r\n")
  expect net.grades == ["ශ්‍රේණිය", "தரம்"] and net.places[0].name == "දළු"
}

test "a mistake in a declaration is reported with its line" {
  expect mistake("\ngrades a, a") == "2: there is already a grade called `a`"
  expect mistake("grades a b") == "1: expected the end of the line, but found `b`"
  expect mistake("grades a,") == "1: expected a name for the grade, but the line ends"
  expect mistake("grades 1st") == "1: expected a name for the grade, but found `1st`"
  expect mistake("grades a\u{1b}") == "1: the line has a control character in it"
  expect mistake("place a holds waste\nplace a holds waste")
    == "2: there is already a place called `a`"
  expect mistake("place a holds 65536 machines")
    == "1: expected `batches`, `waste` or a number of machines up to 65535, but found `65536`"
  expect mistake("intake goes into a") == "1: no place called `a` is declared above"
  expect mistake("place a holds 1 machine\nintake goes into a")
    == "2: `a` holds machines, not batches"
  expect mistake("place a holds batches\nintake goes into a\nintake goes into a")
    == "3: the intake already has a place"
}
