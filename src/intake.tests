import ./parser

const places = """
  grades green, fine
  place shed holds batches
  place rolled holds batches
  place rollers holds 1 machine
  """

fn factory() -> Net { parser.parse("{places}\nintake goes into shed") }

// Returns "line: message" for an intake that has a mistake.
fn mistake_in(text: Str, net: Net) -> Text {
  _ = parse(text, net) catch e { return "{e.line}: {e.message}" }
  "no mistake"
}

test "rows are read as a spreadsheet saves them, with columns in any order" {
  net = factory()
  deliveries = parse(
    "\u{feff}Kg, Batch,arrives,grade,age,place\r\n"
      + "412.5,\"Upper, east\", 06:30,green,8h,\r\n,,,,,\r\n3,B,5:00,fine,0m,rolled\r\n",
    net,
  )
  expect deliveries.map(each => "{each.name}|{each.arrives}|{net.places[each.place].name}")
    == ["Upper, east|390|shed", "B|300|rolled"]
  expect deliveries[0].leaf == Leaf { grams: 412_500, grade: "green", plucked: -90 }
  expect parse("batch,arrives,kg,grade,age\n", net).is_empty()
}

test "a mistake in the heading is reported" {
  net = factory()
  expect mistake_in("", net) == "1: the heading has no `batch` column"
  expect mistake_in("batch,arrives,kg,grade", net) == "1: the heading has no `age` column"
  expect mistake_in("batch,arrives,kg,grade,age,plase", net)
    == "1: `plase` isn't one of the columns batch, arrives, kg, grade, age, place"
  expect mistake_in("batch,arrives,kg,grade,age,KG", net).starts_with("1: ")
}

test "a mistake in a row is reported with its line" {
  start = "batch,arrives,kg,grade,age,place\nA,06:00,1,green,0m,shed"
  for (row, message) in [
    ("A,06:00,1,green,0m,", "there is already a batch called `A`"),
    (",06:00,1,green,0m,", "`batch` should be a name on one line, but is ``"),
    ("B\u{1b},06:00,1,green,0m,", "`batch` should be a name on one line, but is `B\u{1b}`"),
    ("B,6am,1,green,0m,", "`arrives` should be a time such as 06:30, but is `6am`"),
    ("B,06:00,-1,green,0m,", "`kg` should be a number such as 412.5, but is `-1`"),
    ("B,06:00,0,green,0m,", "`kg` should be more than 0, but is `0`"),
    ("B,06:00,1000000000,green,0m,", "the intake weighs more than a million tonnes"),
    ("B,06:00,1,dust,0m,", "`grade` should be one of the net's grades, but is `dust`"),
    ("B,06:00,1,green,2,", "`age` should be a length of time such as 1h30m, but is `2`"),
    (
      "B,06:00,1,green,0m,rollers",
      "`place` should be a place that holds batches, but is `rollers`",
    ),
    ("\"B,06:00,1,green,0m,", "a quote isn't closed"),
  ] {
    expect mistake_in("{start}\n{row}", factory()) == "3: {message}"
  }

  expect mistake_in("{start}\nB,06:00,1,green,0m,", parser.parse(places))
    == "3: the row names no place, and the net has no `intake goes into` line"
}

// The vowel sign of කොළ and of கொழுந்து may be typed as one character or as two.
test "a name is the same however its letters were typed" {
  (composed, decomposed) =
    each(("ක\u{ddc}ළ", "ක\u{dd9}\u{dcf}ළ"), ("க\u{bca}ழுந்து", "க\u{bc6}\u{bbe}ழுந்து"))
  declared = each(composed, decomposed)
  used = each(composed, decomposed)
  net = parser.parse("grades {declared}\nplace {declared} holds batches\nintake goes into {used}")
  start = "batch,arrives,kg,grade,age,place\n{declared},06:00,1,{used},0m,{used}"
  expect mistake_in(start, net) == "no mistake"
  expect mistake_in("{start}\n{used},06:00,1,{used},0m,", net)
    == "3: there is already a batch called `{composed}`"
}

test "a no-break space around a cell doesn't make a new name" {
  start = "batch,arrives,kg,grade,age\nA,06:00,1,green,0m"
  expect mistake_in("{start}\nA\u{a0},06:00,1,green,0m", factory())
    == "3: there is already a batch called `A`"
  expect mistake_in("{start}\n\u{a0},06:00,1,green,0m", factory())
    == "3: `batch` should be a name on one line, but is ``"
  expect mistake_in(start.replace(",", "\u{a0},"), factory()) == "no mistake"
}

// Times are on the hour or a minute past it, so that two are often just about 18 hours apart.
type Hour = Int where 0 <= it <= 23
type Day = Int where 0 <= it <= 2
data Row { hour: Hour, is_past: Bool, day: Day?, follows_a_gap: Bool }

fn Row.clock(self) -> Text { "{@hour.zero_pad(2)}:0{if @is_past { 1 } else { 0 }}" }

fn Row.minute(self) -> Int {
  ((@day else 0) * 24 + @hour) * 60 + if @is_past { 1 } else { 0 }
}

test "arrivals are as written, up to the first that may have lost its day" (rows: List<Row>) {
  net = factory()
  var text = "batch,arrives,kg,grade,age\n"
  for at, row in rows {
    if row.follows_a_gap { text += ",,,,\n" }
    text += "B{at},{row.clock()}{row.day.map(day => "+{day}") else ""},1,green,0m\n"

    if at > 0 and row.day is none and rows[at - 1].minute() - row.minute() > 1080 {
      message = mistake_in(text, net)
      expect message.starts_with("{text.lines().size}: ")

      // One spelling keeps the row where it is, and the other brings it near the row above.
      near = [1, 2, 3].first_where(day => rows[at - 1].minute() - row.minute() - day * 1440 <= 1080)
      expect near is some(day) and message.ends_with("`{row.clock()}+{day}` or `{row.clock()}+0`")
      return
    }

    expect parse(text, net).map(each => each.arrives) == rows[..at + 1].map(each => each.minute())
  }
}
