// Reads a step: its heading, and the lines that follow it.
part of parser

// Consumes the step's body from the front of `lines`.
fn parse_step(edit heading: Line, edit lines: Deque<Line>, net: Net) -> Step {
  claim if succeeds {
    puts_no_machine_twice(result.puts) and are_loads_apart(result.takes)
  }

  var step = parse_heading(edit heading, net)

  // A line whose first word can't be read may belong to the step too.
  while lines.first() is some(next) and next.peek() is none | some("take" | "put") {
    var line = lines.pop_front() else panic("there is a first line")
    line.expect_no_flaw()
    if line.eat("take") {
      parse_takes(edit line, edit step, net)
    } else {
      line.expect_words("put")
      step.puts.push(parse_put(edit line, step, net))
    }

    line.expect_end()
  }

  // Such a step could fire without end in one minute.
  if step.takes.is_empty() {
    fail heading.error("`{step.name}` has no `take` line below it")
  }

  step
}

// step roll lasts 30m, priority 2
fn parse_heading(edit line: Line, net: Net) -> Step {
  name = new_name(edit line, "step", name => net.steps.any(step => step.name == name))
  line.expect_words("lasts")
  var step = Step { name, delay: parse_duration(edit line) }
  if line.eat(",") {
    line.expect_words("priority")
    step.priority = line.value("a whole number", word => word.to_int())
  }

  line.expect_end()
  step
}

// take first, second from rolled where grade is fine and age < 3h
// take 200 kg to 250 kg of leaf from waiting where grade is withered, or less after 45m
fn parse_takes(edit line: Line, edit step: Step, net: Net) {
  claim step.puts == old step.puts
  claim if are_loads_apart(old step.takes) { are_loads_apart(step.takes) }

  var load = parse_load_weights(edit line)
  var names = step.takes.map(wanted => copy wanted.name)
  loop {
    if line.peek() is some("rest" | "up") { fail line.expected("a name that `put` doesn't use") }
    names.push(new_name(edit line, "token in this step", name => names.has(name)))
    if not line.eat(",") { break }
  }

  line.expect_words("from")
  place = known_place(edit line, net)
  kind = net.places[place].kind
  if kind == :waste { fail line.error("waste can't be taken") }
  if kind == :machine and load is not none { fail line.error("machines can't be taken by weight") }

  var conditions = List<Condition>()
  if line.eat("where") {
    if kind == :machine {
      fail line.error("a machine has no weight, grade or age to ask about")
    }

    conditions.push(parse_condition(edit line, net))
    while line.eat("and") { conditions.push(parse_condition(edit line, net)) }
  }

  if line.eat(", or less after") {
    limits = load else fail line.error("only a load can have `or less after`")
    load = LoadLimits { ..limits, patience: parse_duration(edit line) }
  }

  for name in names.split_off(step.takes.size) {
    wanted = Take { name, place, conditions, load }
    if step.takes.any(other => other.place == place and (other.load else load) is not none) {
      fail line.error("a step that loads from `{net.places[place].name}` can't take from it twice")
    }

    step.takes.push(wanted)
  }
}

// Returns none for an ordinary take, even one whose name wrongly begins with a digit.
fn parse_load_weights(edit line: Line) -> LoadLimits? {
  if not (line.peek() is some(word) and word[0].is_digit()) { return none }
  if not line.has_ahead("to") and not line.has_ahead("of") { return none }

  least = parse_weight(edit line)
  line.expect_words("to")
  most = parse_weight(edit line)
  line.expect_words("of")
  if least == 0 {
    fail line.error("a load's first weight has to be more than 0")
  }

  if least > most {
    fail line.error("a load's first weight can't be above its second")
  }

  LoadLimits { least, most }
}

fn parse_condition(edit line: Line, net: Net) -> Condition {
  if line.eat("grade") { return :grade(parse_grade_choice(edit line, net)) }
  if line.eat("weight") {
    return :weight(parse_comparison(edit line), parse_weight(edit line))
  }

  if line.eat("age") {
    return :age(parse_comparison(edit line), parse_duration(edit line))
  }

  fail line.expected("`grade`, `weight` or `age`")
}

fn parse_comparison(edit line: Line) -> Comparison {
  if line.eat(">") {
    return if line.eat("=") { :at_least } else { :above }
  }

  if line.eat("<") {
    return if line.eat("=") { :at_most } else { :below }
  }

  fail line.expected("`<`, `<=`, `>` or `>=`")
}

fn parse_weight(edit line: Line) -> units.Grams {
  line.amount("a weight such as 12.5 kg", units.parse_weight)
}

fn parse_duration(edit line: Line) -> units.Minutes {
  line.amount("a length of time such as 1h30m", units.parse_duration)
}
