import ./token { Content, Leaf }

// Returns "line: message" for a net that has a mistake.
fn mistake(text: Str) -> Text {
  _ = parse(text) catch e { return "{e.line}: {e.message}" }
  "no mistake"
}

test "grades, places and the intake's place are read" {
  net = parse("""
    grades green,fine  # A comment.

    place rollers holds 2 machines
    place shed holds batches
    place dirty holds machines
    place water holds waste
    intake goes into shed
    """)
  expect net.grades == ["green", "fine"]
  expect net.places == [
    Place { name: "rollers", kind: :machine, machine_count: 2 },
    Place { name: "shed", kind: :batch },
    Place { name: "dirty", kind: :machine },
    Place { name: "water", kind: :waste },
  ]
  expect net.intake_place == net.find_place("shed")
}

test "names may be in Sinhala or Tamil, and the file may come from Windows" {
  net = parse("\u{feff}grades ශ්‍රේණිය, தரம்\r\nplace\tදළු holds batches\r\n")
  expect net.grades == ["ශ්‍රේණිය", "தரம்"] and net.places[0].name == "දළු"
}

test "a mistake in a declaration is reported with its line" {
  expect mistake("\ngrades a, a") == "2: there is already a grade called `a`"
  expect mistake("grades a b") == "1: expected the end of the line, but found `b`"
  expect mistake("grades a,") == "1: expected a name for the grade, but the line ends"
  expect mistake("grades 1st") == "1: expected a name for the grade, but found `1st`"
  expect mistake("grades a\u{1b}") == "1: the line has a control character in it"
  expect mistake("place a holds waste\nplace a holds waste")
    == "2: there is already a place called `a`"
  expect mistake("place a holds 65536 machines")
    == "1: expected `batches`, `waste` or a number of machines up to 65535, but found `65536`"
  expect mistake("intake goes into a") == "1: no place called `a` is declared above"
  expect mistake("place a holds 1 machine\nintake goes into a")
    == "2: `a` holds machines, not batches"
  expect mistake("place a holds batches\nintake goes into a\nintake goes into a")
    == "3: the intake already has a place"
}

const declarations = """
  grades coarse, fine
  place shed holds batches
  place rollers holds 2 machines
  place water holds waste
  """

// These lines begin at line 5.
fn step_mistake(lines: Str) -> Text { mistake("{declarations}\n{lines}") }

test "a step has a delay, a priority and takes" {
  net = parse("""
    {declarations}
    step roll lasts 1h 30m, priority -2
      take a, b from shed where grade is coarse or fine and weight<=300 kg and age > 2h

      take roller from rollers
    step tip lasts 0m
      take leaf from shed where weight >= 1kg and weight < 2kg
    """)
  [roll, tip] = net.steps else panic("there are two steps")
  expect roll.name == "roll" and roll.delay == 90 and roll.priority == -2
  expect roll.takes.map(wanted => "{wanted.name} {net.places[wanted.place].name}")
    == ["a shed", "b shed", "roller rollers"]
  expect roll.takes[each(0, 1)].conditions
    == [:grade(["coarse", "fine"]), :weight(:at_most, 300_000), :age(:above, 120)]
  expect tip.delay == 0 and tip.priority == 0
  expect tip.takes[0].conditions == [:weight(:at_least, 1000), :weight(:below, 2000)]
}

test "a mistake in a step's heading or takes is reported with its line" {
  expect step_mistake("step roll lasts 1h") == "5: `roll` has no `take` line below it"
  expect step_mistake("step roll lasts 30")
    == "5: expected a length of time such as 1h30m, but found `30`"
  expect step_mistake("step roll lasts 1h, priority high")
    == "5: expected a whole number, but found `high`"
  expect step_mistake("step a lasts 1h\ntake x from shed\nstep a lasts 1h")
    == "7: there is already a step called `a`"

  for (line, message) in [
    ("take x, x from shed", "there is already a token in this step called `x`"),
    ("take 1st from shed", "expected a name for the token in this step, but found `1st`"),
    ("take x from water", "waste can't be taken"),
    ("take x from rollers where age < 1h", "a machine has no weight, grade or age to ask about"),
    ("take x from shed where grade is dust", "no grade called `dust` is declared above"),
    (
      "take x from shed where color is red",
      "expected `grade`, `weight` or `age`, but found `color`",
    ),
    ("take x from shed where age = 1h", "expected `<`, `<=`, `>` or `>=`, but found `=`"),
    (
      "take x from shed where weight < 3 00 kg",
      "expected a weight such as 12.5 kg, but found `3 00 kg`",
    ),
  ] {
    expect step_mistake("step a lasts 1h\n{line}") == "6: {message}"
  }
}

// The puts that follow this begin at line 8.
const roll_heading = "step roll lasts 1h\ntake a, b from shed\ntake roller from rollers"

test "a step puts back machines, and splits, blends and regrades leaf" {
  net = parse("""
    {declarations}
    {roll_heading}
      put 2.5% of a + up to 3 kg of b into shed as fine
      put 10 % of a into shed
      put rest of a+b into water
      put roller into rollers
    """)
  puts = net.steps[0].puts
  expect puts.map(put => copy net.places[put.place].name) == ["shed", "shed", "water", "rollers"]
  expect puts.map(put => copy put.output) == [
    :batch(
      [Portion { source: 0, share: :percent(250) }, Portion { source: 1, share: :up_to(3000) }],
      "fine",
    ),
    :batch([Portion { source: 0, share: :percent(1000) }], none),
    :waste([Portion { source: 0, share: :rest }, Portion { source: 1, share: :rest }]),
    :machine(2),
  ]
}

test "a step can't put back more than it took" {
  for (first, second, message) in [
    ("roller into rollers", "roller into rollers", "`roller` is already put somewhere"),
    ("a into shed", "1% of a into water", "nothing is left of `a` to put"),
    ("60% of a into water", "40.01% of a into shed", "the shares of `a` come to more than 100%"),
    (
      "up to 1 kg of a into shed",
      "1% of a into shed",
      "`a` can be split by percentages or by `up to`, but not by both",
    ),
    ("b into shed", "a + a into water", "`a` is named twice on this line"),
  ] {
    expect step_mistake("{roll_heading}\nput {first}\nput {second}") == "9: {message}"
  }
}

test "any other mistake in a put is reported with its line" {
  for (line, message) in [
    ("put c into shed", "this step takes no `c` above"),
    ("put roller into shed", "`shed` holds batches, not machines"),
    ("put a into rollers", "`rollers` holds machines, not leaf"),
    ("put 50% of roller into rollers", "a machine can't be split or blended"),
    ("put a + b into shed", "expected `as` and a grade for the blend, but the line ends"),
    ("put a into water as fine", "expected the end of the line, but found `as`"),
    ("take rest from shed", "expected a name that `put` doesn't use, but found `rest`"),
  ] {
    expect step_mistake("{roll_heading}\n{line}") == "8: {message}"
  }
}

test "a total counts or weighs the tokens in its places" {
  net = parse("""
    {declarations}
    conserve rollers = count of rollers
    conserve leaf = weight of everything
    total fine = weight of shed where grade is fine
    total tokens = count of shed, rollers
    """)
  expect net.totals.map(total => total.is_conserved) == [true, true, false, false]

  expect_amounts(net, :machine("R"), "rollers", [1, 0, 0, 1])
  expect_amounts(net, :waste(7), "water", [0, 7, 0, 0])
  expect_amounts(net, :batch(Leaf { grams: 5, grade: "fine", plucked: 0 }), "shed", [0, 5, 5, 1])
  expect_amounts(net, :batch(Leaf { grams: 5, grade: "coarse", plucked: 0 }), "shed", [0, 5, 0, 1])
}

fn expect_amounts(net: Net, content: Content, place_name: Str, expected: [Int]) {
  place = net.find_place(place_name) else panic("the place is declared")
  expect net.totals.map(total => Int(total.amount_of(content, place))) == expected
}

test "a mistake in a total is reported with its line" {
  for (line, message) in [
    ("total a = size of shed", "expected `count` or `weight`, but found `size`"),
    ("total a = weight of rollers", "`rollers` holds machines, so it has no weight"),
    ("total a = count of water", "`water` holds waste, so it has no count"),
    ("total a = count of shed, shed", "`shed` is named twice on this line"),
    ("total a = count of rollers where grade is fine", "only batches have a grade"),
    (
      "total a = count of everything",
      "name the places to count, since `everything` is only for weight",
    ),
    (
      "place everything holds waste",
      "expected a name that totals don't use, but found `everything`",
    ),
    (
      "take a from shed",
      "expected `grades`, `place`, `intake`, `step`, `total`, `conserve` or `weigh`, but found `take`",
    ),
  ] {
    expect step_mistake(line) == "5: {message}"
  }
}

test "a conserved total isn't lost in a comment that ends with a lone carriage return" {
  expect step_mistake("# No roller may go missing.\rconserve rollers = count of rollers")
    == "5: the line has a line break in it that isn't LF or CR LF"
}

// These are all the characters at which Unicode says that a line has to break.
test "a statement after any line break is read as a line of its own, or else refused" {
  line_break = each("\n", "\r\n", "\r", "\u{b}", "\u{c}", "\u{85}", "\u{2028}", "\u{2029}")
  above = each("", "# A comment.", "grades dust", "grades dust  # A comment.", "grades dust,")
  below = each("conserve rollers = count of rollers", "fannings")
  net = parse("{declarations}\n{above}{line_break}{below}") catch _ { return }
  expect net == parse("{declarations}\n{above}\n{below}")
}

const misplaced_hash = "a name can't have a `#` in it, and a comment needs a space before it"

test "a comment needs a space before it, even after an amount or a symbol" {
  line = each("step roll lasts 30m# slow", "grades dust,# more", "grades dust#", "grades a#1 # b")
  expect step_mistake(line) == "5: {misplaced_hash}"
}

test "a control character doesn't hide a mistake on an earlier line" {
  expect mistake("grades a, a\ngrades b\u{1b}") == "1: there is already a grade called `a`"
}

test "of two mistakes of any kinds, the earlier is reported" {
  mistakes = [
    "grades fine",
    "place loft",
    "step idle lasts 1h",
    "step roll lasts 1h\ntake leaf from nowhere",
    "step tip lasts 1h\ntake leaf from shed\u{1b}",
    "grades dust\u{1b}",
    "grades dust#1",
    "grades dust\rgrades fannings",
  ]
  first = each(mistakes)
  expect step_mistake(first) != "no mistake"
  expect step_mistake("{first}\n{each(mistakes)}") == step_mistake(first)
}

test "a step isn't said to have no take, when its take can't be read" {
  for (line, message) in [
    ("take# leaf from shed", misplaced_hash),
    ("ta\u{200e}ke leaf from shed", "the line has a control character in it"),
    ("# Any.\rtake leaf from shed", "the line has a line break in it that isn't LF or CR LF"),
  ] {
    expect step_mistake("step roll lasts 1h\n{line}") == "6: {message}"
  }
}

test "a load has two weights, and may have conditions and a wait" {
  for (ending, condition_count, patience) in [
    ("", 0, none),
    (", or less after 0m", 0, some(0)),
    ("where grade is coarse or fine", 1, none),
    ("where grade is fine and age < 2h,or less after 1h 30m", 2, some(90)),
  ] {
    net = parse("{declarations}\nstep roll lasts 1h\ntake 0.001 kg to 2kg of to from shed {ending}")
    [wanted] = net.steps[0].takes else panic("there is one take")
    limits = wanted.load else panic("it's a load")
    expect wanted.name == "to" and wanted.conditions.size == condition_count
    expect limits.least == 1 and limits.most == 2000 and limits.patience == patience
  }
}

test "a mistake in a load is reported with its line" {
  for (line, message) in [
    ("0 kg to 2 kg of a from shed", "a load's first weight has to be more than 0"),
    ("2.001 kg to 2 kg of a from shed", "a load's first weight can't be above its second"),
    ("1 kg to 2 kg of a from rollers", "machines can't be taken by weight"),
    ("1 kg to 2 kg of a from water", "waste can't be taken"),
    ("1 kg to 2 kg of a, b from shed", shared_shed),
    ("1 to 2 kg of a from shed", "expected a weight such as 12.5 kg, but found `1`"),
    ("1 kg of a from shed", "expected `to`, but found `of`"),
    ("1 kg to 2 kg a from shed", "expected `of`, but found `a`"),
    (
      "1 kg to 2 kg of a from shed or less after 1h",
      "expected the end of the line, but found `or`",
    ),
    (
      "1 kg to 2 kg of a from shed, or less after",
      "expected a length of time such as 1h30m, but the line ends",
    ),
    ("a from shed, or less after 1h", "only a load can have `or less after`"),
    ("a from shed where age < 1h, or less after 1h", "only a load can have `or less after`"),
    ("a from rollers, or less after 1h", "only a load can have `or less after`"),
  ] {
    expect step_mistake("step roll lasts 1h\ntake {line}") == "6: {message}"
  }
}

const shared_shed = "a step that loads from `shed` can't take from it twice"
const load_heading = "step roll lasts 1h\ntake 2 kg to 2 kg of leaf from shed"

test "a load shares its place with no other take of its step, and the later line is named" {
  other = each("take more from shed where grade is fine", "take 1 kg to 2 kg of more from shed")
  expect step_mistake("{load_heading}\ntake roller from rollers\n{other}") == "8: {shared_shed}"
  expect step_mistake("{roll_heading}\ntake 1 kg to 2 kg of c from shed") == "8: {shared_shed}"
  expect step_mistake("{load_heading}\nstep tip lasts 1h\n{other}") == "no mistake"
}

test "any share of a load needs a grade, unless it's waste" {
  put = "{load_heading}\nput {each("", "rest of", "0% of", "up to 1 kg of")} leaf into"
  expect step_mistake("{put} shed")
    == "7: expected `as` and a grade for the load, but the line ends"
  expect step_mistake("{put} {each("shed as fine", "water")}") == "no mistake"
}

test "a weigh line may stand before, between or after the steps" {
  weigh = "weigh to the nearest {each("0.5 kg", "0.500kg")}"
  tip = "step tip lasts 1h\ntake weigh from shed"
  plain = parse("{declarations}\n{roll_heading}\n{tip}")
  expect plain.graduation is none
  for text in [
    "{weigh}\n{declarations}\n{roll_heading}\n{tip}",
    "{declarations}\n{roll_heading}\n  {weigh}\n{tip}",
    "{declarations}\n{roll_heading}\n{tip}\n{weigh}",
  ] {
    expect parse(text) == Net { ..plain, graduation: 500 }
  }
}

test "a weigh line ends the step above it" {
  expect step_mistake("{roll_heading}\nweigh to the nearest 1 kg\nput a into shed")
    .starts_with("9: expected `grades`")
}

test "a mistake in a weigh line is reported with its line" {
  for (line, message) in [
    ("to the nearest 0 kg", "the weight to round to has to be more than 0"),
    ("to the nearest 0.0004 kg", "expected a weight such as 12.5 kg, but found `0.0004 kg`"),
    ("to the nearest -1 kg", "expected a weight such as 12.5 kg, but found `-1`"),
    ("to the nearest 0.5", "expected a weight such as 12.5 kg, but found `0.5`"),
    ("to the nearest", "expected a weight such as 12.5 kg, but the line ends"),
    ("to the nearest 1 kg up", "expected the end of the line, but found `up`"),
    ("0.5 kg", "expected `to the nearest`, but found `0.5`"),
    ("to the nearest 1 kg\u{1b}", "the line has a control character in it"),
  ] {
    expect step_mistake("weigh {line}") == "5: {message}"
  }
}
